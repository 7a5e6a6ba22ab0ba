// Making teams, listing them, and who is in them.
import json
import tasks
import server/scenarios { checkpoint, consistently, kill, start }
import ./samples { one_driver }
import ./steps {
  add_engineer, add_team, address_of, invite, log_in, sign_up, with_server, with_team,
}

test "a team is made once for each idempotency key, even across a crash" with scenarios {
  with_server(() => {
    ann = sign_up("ann").with_header("idempotency-key", "k")
    first = ann.post("/teams", `{"name":"Routers"}`)
    expect first.status() == 201
    kill()
    start([])
    expect ann.post("/teams", `{"name":"Routers"}`).text_at("id") == first.text_at("id")
  })
}

test "an invited engineer edits the manifest, but doesn't manage the team" with scenarios {
  with_team((ann, team) => {
    (bo, _) = add_engineer(ann, team, "bo")
    cy_path = invite(ann, team, "cy")
    expect bo.get("/teams").text_at("teams.0.role") == "engineer"
    expect bo.get(team).text_at("owner") == "ann@example.com"
    expect bo.get(team).text_at("engineers.1") == "cy@example.com"
    expect bo.put("{team}/manifest", one_driver("wifi")).status() == 200
    expect ann.get("{team}/plan").text_at("chosen.0.name") == "wifi"

    since = checkpoint()
    expect bo.post("{team}/engineers", address_of("di")).status() == 403
    expect bo.delete(cy_path).status() == 403
    expect consistently(20s, () => since.outgoing_calls("MAIL di@example.com").is_empty())
  })
}

test "someone with an account is added once, and keeps their password" with scenarios {
  with_team((ann, team) => {
    bo = sign_up("bo")
    _ = add_team(bo)
    since = checkpoint()
    _ = simulate(only: [], () => tasks.map_index(2, i => invite(ann, team, ["bo", "BO"][i])))
    expect ann.get(team).int_at("engineers.size") == 1
    expect consistently(20s, () => since.outgoing_calls("MAIL").is_empty())

    first = log_in("bo").get("/teams?limit=1")
    second = bo.get("/teams?limit=1&from={first.text_at("next")}")
    expect [first, second].map(page => page.text_at("teams.0.role")).sorted()
      == ["engineer", "owner"]
    expect second.json_at("next") == "null"
  })
}

test "two teams of one name are told apart by their owners" with scenarios {
  with_server(() => {
    (ann, eve, bo) = (sign_up("ann"), sign_up("Eve"), sign_up("bo"))
    var entries = List<Text>()
    for (owner, address) in [(ann, "ann@example.com"), (eve, "eve@example.com")] {
      made = owner.post("/teams", `{"name":"Routers"}`)
      expect made.text_at("owner") == address
      id = made.text_at("id")
      _ = invite(owner, "/teams/{id}", "bo")
      entry = json.object().put("id", id).put("name", "Routers").put("role", "engineer")
      entries.push(entry.put("owner", address).finish())
    }

    expect bo.get("/teams").json_at("teams") == "[{entries.join(",")}]"
    first = bo.get("/teams?limit=1")
    second = bo.get("/teams?limit=1&from={first.text_at("next")}")
    expect [first, second].map(page => page.json_at("teams")) == entries.map(entry => "[{entry}]")
  })
}

type Person = ann | bo | cy

test "whoever makes teams and invites whom, each listed team has the address of its maker" (
  invitations: [(Person, Person); 4],
) with scenarios {
  with_server(() => {
    people = Person.all.map(person => sign_up(person.name.upper_ascii()))
    var makers = Map<Text, Text>()
    for (maker, invitee) in invitations {
      id = people[Int(maker)].post("/teams", `{"name":"Routers"}`).text_at("id")
      makers[id] = "{maker.name}@example.com"
      if invitee != maker { _ = invite(people[Int(maker)], "/teams/{id}", invitee.name) }
    }

    for person in Person.all {
      client = people[Int(person)]
      page = client.get("/teams")
      expect page.int_at("teams.size")
        == invitations.count(pair => pair.0 == person or pair.1 == person)
      for at in 0..page.int_at("teams.size") {
        (id, owner) = (page.text_at("teams.{at}.id"), page.text_at("teams.{at}.owner"))
        expect makers.get(id) == some(owner) and client.get("/teams/{id}").text_at("owner") == owner
      }
    }
  })
}

test "an engineer who leaves or is removed loses the team at once, and the owner can't leave"
    with scenarios {
  with_team((ann, team) => {
    (bo, bo_path) = add_engineer(ann, team, "bo")
    repeater = bo.with_header("idempotency-key", "k")
    expect repeater.put("{team}/manifest", one_driver("wifi")).status() == 200

    expect each(ann, bo).delete(bo_path).status() == 204
    for path in [team, "{team}/manifest", "{team}/plan"] { expect bo.get(path).status() == 404 }
    expect bo.put("{team}/manifest", one_driver("audio")).status() == 404
    expect repeater.put("{team}/manifest", one_driver("wifi")).status() == 409
    expect bo.get("/teams").int_at("teams.size") == 0

    expect ann.post("{team}/engineers", address_of("ann")).status() == 409
    expect ann.delete("{team}/engineers/ann@example.com").status() == 409
  })
}

test "a team's name has 1 to 200 bytes" with scenarios {
  with_server(() => {
    ann = sign_up("ann")
    longest = "é".repeat(100)
    expect ann.post("/teams", json.object().put("name", longest).finish()).status() == 201
    for name in ["", "{longest}a"] {
      refusal = ann.post("/teams", json.object().put("name", name).finish())
      expect refusal.status() == 400 and refusal.text_at("field") == "name"
    }
  })
}

test "a page has 50 teams, unless it asks for 1 to 200" with scenarios {
  with_team((ann, team) => {
    bo = sign_up("bo")
    for _ in 0..50 { _ = add_team(bo) }
    _ = invite(ann, team, "bo")
    first = bo.get("/teams")
    expect first.int_at("teams.size") == 50
    second = bo.get("/teams?from={first.text_at("next")}")
    expect second.int_at("teams.size") == 1 and second.json_at("next") == "null"

    for limit in ["0", "201", "x"] {
      refusal = bo.get("/teams?limit={limit}")
      expect refusal.status() == 400 and refusal.text_at("field") == "limit"
    }
  })
}

test "a removal that's refused depends only on who asks, and removes nobody" with scenarios {
  with_server(() => {
    (bo, cy) = (sign_up("bo"), sign_up("cy"))
    team = add_team(bo)
    (ann, _) = add_engineer(bo, team, "ann")
    paths = ["cy", "nobody", "bo"].map(name => "{team}/engineers/{name}@example.com")

    (outsider, unknown) = (bo.delete(paths[0]), bo.delete(paths[1]))
    expect outsider.status() == 404 and unknown.status() == 404 and outsider.body == unknown.body
    for path in paths {
      refusal = ann.delete(path)
      expect refusal.status() == 403 and refusal.text_at("error") == "owner_only"
      expect cy.delete(path).status() == 404
    }

    expect bo.get(team).json_at("engineers") == `["ann@example.com"]`
  })
}
