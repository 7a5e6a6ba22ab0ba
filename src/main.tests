// These tests run the real server on a simulated network, disk and clock.
import json
import tasks
import server/access_test { Customer }
import server/request_search
import server/scenarios { TestClient, anonymous, as_user, kill, start }
import server/two_worlds

fn with_server(scene: fn()) { scenarios.run(main, scene) }

fn sign_up(name: Str) -> TestClient {
  as_user(name).with_login(anonymous().post("/join", "name={name}&password={name}+password", :form))
}

fn log_in(name: Str) -> TestClient {
  as_user(name)
    .with_login(anonymous().post("/login", "name={name}&password={name}+password", :form))
}

test "a team is made once for each idempotency key, even across a crash" with scenarios {
  with_server(() => {
    ann = sign_up("ann").with_header("idempotency-key", "k")
    first = ann.post("/teams", `{"name":"Routers"}`)
    expect first.status() == 201
    kill()
    start([])
    expect ann.post("/teams", `{"name":"Routers"}`).text_at("id") == first.text_at("id")
  })
}

// Returns the new team's path.
fn add_team(owner: TestClient) -> Text {
  id = owner.post("/teams", json.object().put("name", "{owner.name}'s team").finish()).text_at("id")
  "/teams/{id}"
}

fn manifest_with(drivers: Str) -> Text {
  `{"partition_size":8192,"block_size":4096,"drivers":[` + drivers + "]}"
}

fn one_driver(name: Str) -> Text {
  manifest_with(json.object().put("name", name).put("size", 1).put("priority", 1).finish())
}

// Has this driver, and a lower one that conflicts with it.
fn with_rival(name: Str) -> Text {
  drivers = `{"name":"NAME","size":1,"priority":2},{"name":"old","size":1,"priority":1,"conflicts":["NAME"]}`
  manifest_with(drivers.replace("NAME", name))
}

test "a manifest reads back as it was saved" with scenarios {
  with_server(() => {
    ann = sign_up("ann")
    path = "{add_team(ann)}/manifest"
    expect ann.get(path).status() == 404

    manifest = manifest_with(`{"name":"wifi","size":5000,"priority":-3,"conflicts":[]}`)
    saved = ann.put(path, manifest)
    expect ann.get(path).body == manifest
    expect ann.get(path).header("etag") == `"` + saved.text_at("revision") + `"`
  })
}

test "a bad manifest is refused with the field at fault, and changes nothing" with scenarios {
  with_server(() => {
    ann = sign_up("ann")
    path = "{add_team(ann)}/manifest"
    expect ann.put(path, one_driver("wifi")).status() == 200

    good = `{"name":"a","size":1,"priority":1}`
    for (manifest, field) in [
      (manifest_with(good).replace("4096", "0"), "block_size"),
      (manifest_with(good).replace("8192", "-1"), "partition_size"),
      (manifest_with(`{"name":"","size":1,"priority":1}`), "drivers[0].name"),
      (manifest_with(`{"name":"a","size":1000000000000001,"priority":1}`), "drivers[0].size"),
      (manifest_with(`{"name":"a","size":1}`), "drivers[0].priority"),
      (manifest_with("{good},{good}"), "drivers[1].name"),
      (manifest_with(`{"name":"a","size":1,"priority":1,"conflict":["b"]}`), "drivers[0].conflict"),
      (
        manifest_with(`{"name":"a","size":1,"priority":1,"conflicts":["a"]}`),
        "drivers[0].conflicts[0]",
      ),
      (
        manifest_with(good + `,{"name":"b","size":1,"priority":1,"conflicts":["a","A"]}`),
        "drivers[1].conflicts[1]",
      ),
    ] {
      refusal = ann.put(path, manifest)
      expect refusal.status() == 400 and refusal.text_at("field") == field
    }

    expect ann.get(path).text_at("drivers.0.name") == "wifi"
  })
}

test "of two edits to the same revision, only one is saved" with scenarios {
  with_server(() => {
    ann = sign_up("ann")
    path = "{add_team(ann)}/manifest"
    editor = ann.with_header("if-match", ann.put(path, one_driver("wifi")).header("etag"))
    statuses = simulate(
      only: [],
      () => tasks.map_index(2, i => editor.put(path, one_driver("{i}")).status()),
    )
    expect statuses.sorted() == [200, 412]
    expect ann.get(path).text_at("drivers.0.name") == if statuses[0] == 200 { "0" } else { "1" }
  })
}

test "whatever fails, a manifest is saved whole, and one that was acknowledged is kept"
    with scenarios {
  with_server(() => {
    ann = sign_up("ann")
    path = "{add_team(ann)}/manifest"
    expect ann.put(path, one_driver("old")).status() == 200
    reply = simulate(() => ann.put(path, one_driver("new")))
    kept = ann.get(path).text_at("drivers.0.name")
    expect kept == "new" or (kept == "old" and reply.end is not :status(200))
  })
}

test "the plan follows the latest manifest" with scenarios {
  with_server(() => {
    ann = sign_up("ann")
    team = add_team(ann)
    expect ann.get("{team}/plan").status() == 404
    expect ann.get("{team}/plan").text_at("error") == "no_manifest"

    for name in ["wifi", "audio"] {
      revision = ann.put("{team}/manifest", with_rival(name)).text_at("revision")
      plan = ann.get("{team}/plan")
      expect plan.text_at("revision") == revision
      expect plan.int_at("chosen.size") == 1 and plan.text_at("chosen.0.name") == name
      expect plan.text_at("left_out.0.conflicts_with") == name
    }
  })
}

// The generated tests below find each route by themselves, starting from this.
fn set_up_customer(name: Str) -> Customer {
  (owner, spare) = (sign_up(name), log_in(name))
  team = add_team(owner)
  expect owner.put("{team}/manifest", with_rival(name)).status() == 200
  Customer { people: [owner], leavers: [(spare, spare.new_request("POST", "/logout", ""))] }
}

test "each route keeps teams apart" with scenarios {
  set_time_limit(5m)
  access_test.run(with_server, set_up_customer)
}

test "no sequence of requests breaks a rule" (seed: request_search.Seed) with scenarios {
  request_search.run(with_server, seed, set_up_customer)
}

test "nobody else can tell that a team has a manifest" with scenarios {
  two_worlds.run(with_server, worlds => {
    (ann, bo) = (sign_up("ann"), set_up_customer("bo").people[0])
    team = add_team(ann)
    _ = worlds.secretly(
      owner: ann,
      outsiders: [bo, anonymous()],
      () => ann.put("{team}/manifest", one_driver("wifi")),
    )
  })
}
