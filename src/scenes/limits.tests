// The limits on keys and teams, and those that answer 429. manifests.tests has a manifest's.
import tasks
import server/scenarios { TestClient, anonymous, checkpoint, consistently, wait }
import ../main
import ./samples { one_driver }
import ./steps {
  add_engineer, add_pipeline, add_team, address_of, invite, log_in, mail_settings, mailed_code,
  request_key, sign_up, with_server, with_team,
}

test "a team has at most 100 keys, even if two are asked for at once" with scenarios {
  with_team((ann, team) => {
    (_, key_path) = add_pipeline(ann, team)
    for _ in 1..99 {
      expect request_key(ann, team, "ann password").status() == 201
    }

    statuses = tasks.map_index(2, _ => request_key(ann, team, "ann password").status())
    expect statuses.sorted() == [201, 409]
    expect request_key(ann, team, "ann password").text_at("error") == "too_many_keys"
    expect ann.get("{team}/keys").int_at("keys.size") == 100

    // The limit is the team's own, and a stranger isn't told that it's been reached.
    expect request_key(ann, add_team(ann), "ann password").status() == 201
    expect request_key(sign_up("bo"), team, "bo password").status() == 404

    expect ann.delete(key_path).status() == 204
    expect request_key(ann, team, "ann password").status() == 201
  })
}

test "a person's 51st team is refused, but they can still be invited to one" with scenarios {
  with_server(() => {
    (ann, bo) = (sign_up("ann"), sign_up("bo"))
    for _ in 0..50 { _ = add_team(ann) }
    expect ann.post("/teams", `{"name":"Routers"}`).status() == 409
    _ = invite(bo, add_team(bo), "ann")
    expect ann.get("/teams?limit=200").int_at("teams.size") == 51
  })
}

// Runs the server behind a proxy, and gives the scene a client at each of two addresses.
fn with_two_addresses(scene: fn(TestClient, TestClient)) {
  proxy_settings: List<Text> = ["STET_BEHIND_PROXY=http", "HOSTS=127.0.0.1"]
  scenarios.run(main.main, settings: mail_settings() + proxy_settings, () => {
    office = anonymous().with_header("x-forwarded-for", "192.0.2.1")
    home = anonymous().with_header("x-forwarded-for", "192.0.2.2")
    scene(office, home)
  })
}

test "one client address may sign up 60 times an hour" with scenarios {
  with_two_addresses((office, home) => {
    for i in 0..60 {
      expect office.post("/signup", address_of("{i}")).status() == 202
    }

    expect office.post("/signup", address_of("ann")).status() == 429
    expect home.post("/signup", address_of("bo")).status() == 202
    wait(59m)
    expect office.post("/signup", address_of("ann")).status() == 429
    wait(2m)
    expect office.post("/signup", address_of("ann")).status() == 202
  })
}

test "one client address may ask for a reset 60 times an hour" with scenarios {
  with_server(() => {
    for i in 0..60 {
      expect anonymous().post("/forgot", address_of("{i}")).status() == 202
    }

    expect anonymous().post("/forgot", address_of("ann")).status() == 429
    wait(1m)  // It gets one back each minute.
    expect anonymous().post("/forgot", address_of("ann")).status() == 202
    expect anonymous().post("/forgot", address_of("ann")).status() == 429
    wait(61m)
    expect anonymous().post("/forgot", address_of("ann")).status() == 202
  })
}

test "a reset that's over the limit sends nothing, and another client address can still ask"
    with scenarios {
  with_two_addresses((office, home) => {
    _ = mailed_code("ann", () => { _ = home.post("/signup", address_of("ann")) })
    wait(11m)
    since = checkpoint()
    for i in 0..60 {
      expect office.post("/forgot", address_of("{i}")).status() == 202
    }

    expect office.post("/forgot", address_of("ann")).status() == 429
    expect consistently(20s, () => since.outgoing_calls("MAIL").is_empty())
    _ = mailed_code("ann", () => { _ = home.post("/forgot", address_of("ann")) })
  })
}

test "one person may invite 200 times an hour, over all of their teams" with scenarios {
  with_team((ann, team) => {
    bo = sign_up("bo")
    teams: List<Text> = [team, add_team(ann)]
    for i in 0..200 { _ = invite(ann, teams[i % 2], "bo") }
    wait(59m)
    since = checkpoint()
    expect log_in("ann").post("{teams[0]}/engineers", address_of("cy")).status() == 429
    expect ann.get(teams[0]).int_at("engineers.size") == 1
    _ = add_engineer(bo, add_team(bo), "di")
    expect since.outgoing_calls("MAIL cy@example.com").is_empty()

    wait(2m)
    _ = add_engineer(ann, teams[0], "cy")
  })
}

// Keeps `count` requests open by sending their bodies slowly, and runs `meanwhile`.
fn while_open(count: Int, clients: [TestClient], method: Str, path: Str, meanwhile: fn()) {
  (statuses, _) = tasks.all(
    () => tasks.map_index(count, i => {
      clients[i % clients.size].with_slow_body(10s).call(method, path, one_driver("wifi")).status()
    }),
    () => {
      wait(5s)
      meanwhile()
    },
  )
  expect statuses.all(status => status == 200)
}

test "one person may have 128 requests open at once" with scenarios {
  with_team((ann, team) => {
    bo = sign_up("bo")
    (count, status) = each((127, 200), (128, 429))
    while_open(count, [ann, log_in("ann")], "PUT", "{team}/manifest", () => {
      expect ann.get(team).status() == status
      expect bo.get("/teams").status() == 200
    })

    expect ann.get(team).status() == 200
  })
}

test "one team's keys may have 128 requests open at once" with scenarios {
  with_team((ann, team) => {
    other_team = add_team(ann)
    for path in [team, other_team] {
      expect ann.put("{path}/manifest", one_driver("wifi")).status() == 200
    }

    pipelines = [team, team, other_team].map(path => add_pipeline(ann, path).0)
    (count, status) = each((127, 200), (128, 429))
    while_open(count, pipelines[..2], "GET", "/plan", () => {
      expect pipelines[0].get("/plan").status() == status
      expect pipelines[2].get("/plan").status() == 200
      expect ann.get("{team}/plan").status() == 200
    })

    expect pipelines[0].get("/plan").status() == 200
  })
}
