// These tests run the real server on a simulated network, disk and clock.
import json
import tasks
import server/access_test { Customer }
import server/password_reset
import server/request_search
import server/scenarios {
  Reply, TestClient, anonymous, checkpoint, consistently, day, power_loss, set_disk_fault, start,
  wait,
}
import server/two_worlds
import server/verbs { Verbs }
import ./manifest { Manifest }
import ./model { Few, Sketch, Small, Wants }
import ./scenes/samples { one_driver, with_rival, with_rival_and_library }
import ./scenes/steps {
  add_engineer, add_pipeline, add_team, address_of, ask_for_code, invite, log_in, mail_settings,
  mailed_code, request_key, set_password, sign_up, submit_form, with_server,
}

test "the plan follows the latest manifest" with scenarios {
  with_server(() => {
    ann = sign_up("ann")
    team = add_team(ann)
    expect ann.get("{team}/plan").status() == 404
    expect ann.get("{team}/plan").text_at("error") == "no_manifest"

    for name in ["wifi", "audio"] {
      revision = ann.put("{team}/manifest", with_rival(name)).text_at("revision")
      plan = ann.get("{team}/plan")
      expect plan.text_at("revision") == revision
      expect plan.int_at("chosen.size") == 1 and plan.text_at("chosen.0.name") == name
      expect plan.text_at("left_out.0.conflicts_with") == name
    }
  })
}

test "a manifest with needs and marks reads back, and has the same plan after a restart"
    with scenarios {
  with_server(() => {
    ann = sign_up("ann")
    team = add_team(ann)
    manifest = `{"partition_size":70,"block_size":10,"drivers":[`
      + `{"name":"iwlmvm","size":25,"priority":90,"conflicts":[],"needs":["mac80211"]},`
      + `{"name":"audio","size":30,"priority":50,"conflicts":[]},`
      + `{"name":"mac80211","size":21,"priority":5,"conflicts":[],"needs":["cfg80211"],"only_if_needed":true},`
      + `{"name":"cfg80211","size":11,"priority":5,"conflicts":[],"only_if_needed":true},`
      + `{"name":"led","size":20,"priority":1,"conflicts":[]}]}`
    expect ann.put("{team}/manifest", manifest).status() == 200
    plan = ann.get("{team}/plan")
    expect plan.int_at("used") == 50 and plan.text_at("left_out.1.reason") == "not_needed"

    power_loss()
    start([])
    expect ann.get("{team}/manifest").body == manifest
    expect ann.get("{team}/plan").body == plan.body

    expect ann.put("{team}/manifest", manifest.replace(":70,", ":100,")).status() == 200
    expect ann.get("{team}/plan").json_at("chosen.1")
      == `{"name":"cfg80211","priority":5,"rounded_size":20,"needed_by":"iwlmvm"}`
  })
}

// Earlier builds took more addresses, and their accounts are still in the data. To make those, this
// server has a further route, which invites an address without checking it.
fn serve_with_unchecked_route() {
  mail_options = read_mail_settings()
  options = saved_state.Options { members: members.Options { names: :confirmed_emails } }
  with saved_state.Store = saved_state_disk.open(database, options), mail.Transport = open_relay() {
    http.serve("127.0.0.1", 8090, http.Config {}, sign_in, http.coded_errors, router => {
      add_routes(edit router, mail_options)
      router.write("POST /teams/:team/unchecked", add_unchecked)
    }, store: database.upkeep())
  }
}

data Unchecked is json.Json { email: Text }

fn add_unchecked(
  caller: http.SignedIn<Text>,
  request: http.Request,
  team: Str,
  new: Unchecked,
) -> http.Response {
  database.write(request, caller, (state, tx) => {
    member = tx.members.by_name(new.email)
      else password_reset.invite(edit tx, new.email, members.allowed_by_app(), database)
    state.add_engineer(team, member.id)
    http.empty(204)
  })
}

pub fn with_earlier_accounts(scene: fn()) {
  scenarios.run(() => {
    serve_with_unchecked_route() catch _ { return 1 }
    0
  }, settings: mail_settings(), scene)
}

test "a pipeline gets the model's report on whatever manifest was saved" (
  sketches: [Sketch],
  wants: [Wants],
  unwanted: [Few; 2],
  room: Small,
  block: Few,
) with scenarios {
  with_server(() => {
    ann = sign_up("ann")
    team = add_team(ann)
    (pipeline, _) = add_pipeline(ann, team)
    plain = model.valid_manifest(sketches, room, block)
    for manifest in [plain, model.valid_with_needs(sketches, wants, room, block)] {
      revision = ann.put("{team}/manifest", json.encode(manifest)).text_at("revision")
      for without in [model.names_at(unwanted, manifest), []] {
        values = without.map(name => "without={name}")
        query: Text = if without.is_empty() { "" } else { "?{values.join("&")}" }
        for reply in [pipeline.get("/plan{query}"), ann.get("{team}/plan{query}")] {
          expect reply.text_at("revision") == revision
          model.expect_right_report(reply.body, manifest, without)
        }
      }
    }
  })
}

// Whoever asks for a plan, and the route that they ask.
data Asker { client: TestClient, path: Text }

fn Asker.get(self, query: Str) -> Reply { @client.get("{@path}{query}") }

// A test that calls this runs once for each of the two plan routes.
fn each_asker(owner: TestClient, team: Str) -> Asker {
  (pipeline, _) = add_pipeline(owner, team)
  each(Asker { client: owner, path: "{team}/plan" }, Asker { client: pipeline, path: "/plan" })
}

// Saves the manifest for a new team.
fn asker_for(manifest: Str) -> Asker {
  ann = sign_up("ann")
  team = add_team(ann)
  expect ann.put("{team}/manifest", manifest).status() == 200
  each_asker(ann, team)
}

const five_drivers = `{"partition_size":100,"block_size":10,"drivers":[`
  + `{"name":"wifi","size":41,"priority":9,"conflicts":[]},`
  + `{"name":"wifi-old","size":30,"priority":7,"conflicts":["wifi"]},`
  + `{"name":"audio","size":40,"priority":5,"conflicts":[]},`
  + `{"name":"huge","size":101,"priority":3,"conflicts":[]},`
  + `{"name":"led","size":20,"priority":1,"conflicts":[]}]}`

// Describes a plan in one line, with the chosen drivers first.
fn outline(plan: Reply) -> Text {
  chosen = List.filled_by(plan.int_at("chosen.size"), i => plan.text_at("chosen.{i}.name"))
  left_out = List.filled_by(plan.int_at("left_out.size"), i => {
    "{plan.text_at("left_out.{i}.name")} {plan.text_at("left_out.{i}.reason")}"
  })

  "{chosen.join(", ")} use {plan.int_at("used")}; {left_out.join(", ")}"
}

test "other drivers can have an excluded one's room, and so can its rival" with scenarios {
  with_server(() => {
    asker = asker_for(five_drivers)
    no_audio = asker.get("?without=audio")
    expect outline(no_audio) == "wifi, led use 70; wifi-old conflict, audio excluded, huge too_big"
    expect no_audio.int_at("free") == 30
    expect no_audio.json_at("left_out.1")
      == `{"name":"audio","priority":5,"rounded_size":40,"reason":"excluded",`
        + `"explanation":"This request asked to leave it out."}`

    no_wifi = asker.get("?without=wifi")
    expect outline(no_wifi) == "wifi-old, audio, led use 90; wifi excluded, huge too_big"
    expect no_wifi.int_at("left_out.0.rounded_size") == 50
  })
}

test "the order of the excluded names makes no difference, nor does a repeat" with scenarios {
  with_server(() => {
    asker = asker_for(five_drivers)
    plan = asker.get("?without=huge&without=wifi-old&without=huge")
    expect outline(plan) == "wifi, audio use 90; wifi-old excluded, huge excluded, led outranked"
    expect not plan.contains("conflicts_with")
    expect plan.text_at("left_out.2.explanation")
      == "It needs 20 bytes, and the drivers that rank ahead of it leave 10."
    expect asker.get("?without=wifi-old&without=huge").body == plan.body
  })
}

test "one request's `without` changes nothing for the others, at the same time or later"
    with scenarios {
  with_server(() => {
    ann = sign_up("ann")
    team = add_team(ann)
    revision = ann.put("{team}/manifest", five_drivers).text_at("revision")
    asker = each_asker(ann, team)
    queries = ["", "?without=audio", "?without=wifi", "?without=huge&without=wifi-old&without=huge"]
    alone = queries.map(query => asker.get(query))
    expect outline(alone[0]) == "wifi, audio use 90; wifi-old conflict, huge too_big, led outranked"
    expect alone.all(plan => plan.text_at("revision") == revision)

    together = simulate(only: [], () => tasks.map_index(4, i => asker.get(queries[i]).body))
    expect together == alone.map(plan => plan.body)
    expect asker.get("").body == alone[0].body
    expect ann.get("{team}/manifest").body == five_drivers
    expect ann.get("{team}/manifest").header("etag") == `"` + revision + `"`
  })
}

test "`without` takes at most 20 values, each the exact name of a listed driver" with scenarios {
  with_server(() => {
    asker = asker_for(five_drivers)
    most = "?without=audio" + "&without=audio".repeat(19)
    expect asker.get(most).body == asker.get("?without=audio").body

    since = checkpoint()
    for query in [
      "?without=Wifi",
      "?without=",
      "?without",
      "?without=audio,led",
      "?without=audio&without=nothing",
      "?without=audio&without=",
      "?without=audio%20",
      "?without=%FF",
      "?without=%zz",
      "?without={"a".repeat(201)}",
      "{most}&without=audio",
    ] {
      refusal = asker.get(query)
      expect refusal.status() == 400 and refusal.text_at("field") == "without"
    }

    expect asker.get("?without=led&without=audiio").text_at("message")
      == "without: value 2 has to name a listed driver"
    expect since.places_reached("audiio").is_empty()
  })
}

const three_drivers = `{"partition_size":100,"block_size":10,"drivers":[`
  + `{"name":"wifi","size":41,"priority":9},{"name":"audio","size":40,"priority":5},`
  + `{"name":"led","size":20,"priority":1}]}`

test "a plan is refused if its query has any parameter but `without`" with scenarios {
  with_server(() => {
    (ann, bo) = (sign_up("ann"), sign_up("bo"))
    team = add_team(ann)
    expect ann.put("{team}/manifest", three_drivers).status() == 200
    asker = each_asker(ann, team)
    for query in [
      "?without[]=audio",
      "?without%5B%5D=audio",
      "?without[0]=audio",
      "?Without=audio",
      "?witout=audio",
      "?audio",
      "?=audio",
      "?=",
      "?%ff=1",
      "?build=1",
      "?build=1&build=%zz",
      "??without=audio",
      "?without=audio&exclude=wifi",
    ] {
      refusal = asker.get(query)
      expect refusal.status() == 400 and refusal.text_at("field") == "without"
      expect refusal.text_at("message") == "without: is the only parameter"

      (hidden, missing) = (bo.get("{team}/plan{query}"), bo.get("/teams/none/plan{query}"))
      expect hidden.status() == missing.status() and hidden.body == missing.body
    }
  })
}

// The ways to write one part of a query, and the driver that each asks to leave out.
table QueryPart | written: Str        | excludes: Str {
  stray         | ""                  | ""
  plain         | "without=audio"     | "audio"
  encoded       | "%77ith%6fut=%6Ced" | "led"
  last_encoded  | "withou%74=wifi"    | "wifi"
}

test "a plan leaves out what each parameter names, and one more of any other name is refused" (
  parts: [QueryPart; 3],
  prefix: [u8],
  suffix: [u8],
  has_value: Bool,
) with scenarios {
  with_server(() => {
    asker = asker_for(three_drivers)
    written = parts.map(part => "{part.written}")
    plan = asker.get("?{written.join("&")}")
    without = parts.filter(part => part is not :stray).map(part => "{part.excludes}")
    model.expect_right_report(plan.body, json.decode<Manifest>(three_drivers), without)

    for name in [
      concat([prefix, "without"]),
      concat(["without", suffix]),
      concat([prefix, suffix]),
    ] {
      if name == "without".bytes or (name.is_empty() and not has_value) { continue }
      for at in 0..=written.size {
        var all = copy written
        all.insert(at, name.percent_encode() + if has_value { "=audio" } else { "" })
        refusal = asker.get("?{all.join("&")}")
        expect refusal.status() == 400 and refusal.text_at("field") == "without"
      }
    }
  })
}

test "an empty query or a stray & still gets a plan, and other routes ignore other parameters"
    with scenarios {
  with_server(() => {
    asker = asker_for(three_drivers)
    for query in ["", "?", "?&"] {
      expect outline(asker.get(query)) == "wifi, audio use 90; led outranked"
    }

    for query in ["?without=audio", "?without=audio&", "?with%6Fut=audio"] {
      expect outline(asker.get(query)) == "wifi, led use 70; audio excluded"
    }

    expect log_in("ann").get("/teams?limit=1&x=1").status() == 200
  })
}

test "an excluded name is percent-encoded, and may have a comma" with scenarios {
  with_server(() => {
    asker = asker_for(
      `{"partition_size":30,"block_size":10,"drivers":[{"name":"snd,usb","size":10,"priority":3},`
        + `{"name":"c++ é","size":10,"priority":2},{"name":"snd","size":10,"priority":1}]}`
    )
    plan = asker.get("?without=snd%2Cusb&without=c%2B%2B%20%C3%A9")
    expect outline(plan) == "snd use 10; snd,usb excluded, c++ é excluded"
    expect asker.get("?without=snd,usb&without=c%2B%2B+%C3%A9").body == plan.body
    expect asker.get("?without=c++%20%C3%A9").status() == 400
  })
}

test "a driver that needs an excluded one isn't shipped" with scenarios {
  with_server(() => {
    plan = asker_for(with_rival_and_library("wifi")).get("?without=core")
    expect outline(plan) == "old use 4096; wifi needs_excluded, core excluded"
    expect plan.json_at("left_out.0")
      == `{"name":"wifi","priority":2,"rounded_size":4096,"reason":"needs_excluded","through":"core",`
        + `"explanation":"It needs core, which this request asked to leave out."}`
  })
}

test "`without` gets 404 if there's no manifest, and tells an outsider no names" with scenarios {
  with_server(() => {
    (ann, bo) = (sign_up("ann"), sign_up("bo"))
    team = add_team(ann)
    refusal = each_asker(ann, team).get("?without=audio")
    expect refusal.status() == 404 and refusal.text_at("error") == "no_manifest"

    expect ann.put("{team}/manifest", five_drivers).status() == 200
    for query in ["?without=audio", "?without=nothing", "?" + "without=audio&".repeat(21)] {
      hidden = bo.get("{team}/plan{query}")
      expect hidden.status() == 404 and hidden.body == bo.get("{team}/plan").body
      expect anonymous().get("/plan{query}").status() == 401
    }
  })
}

test "a build that runs during an edit gets the whole of one plan or the other" with scenarios {
  with_server(() => {
    ann = sign_up("ann")
    team = add_team(ann)
    (pipeline, _) = add_pipeline(ann, team)
    expect ann.put("{team}/manifest", with_rival("wifi")).status() == 200
    earlier = pipeline.get("/plan").body
    replies = simulate(only: [], () => tasks.map_index(3, i => {
      if i == 0 { ann.put("{team}/manifest", with_rival("audio")) } else { pipeline.get("/plan") }
    }))

    later = pipeline.get("/plan").body
    expect later != earlier
      and replies[1..].all(reply => reply.body == earlier or reply.body == later)
  })
}

test "a team has at most 100 keys, even if two are asked for at once" with scenarios {
  with_server(() => {
    ann = sign_up("ann")
    team = add_team(ann)
    (_, key_path) = add_pipeline(ann, team)
    for _ in 1..99 {
      expect request_key(ann, team, "ann password").status() == 201
    }

    statuses = tasks.map_index(2, _ => request_key(ann, team, "ann password").status())
    expect statuses.sorted() == [201, 409]
    expect request_key(ann, team, "ann password").text_at("error") == "too_many_keys"
    expect ann.get("{team}/keys").int_at("keys.size") == 100

    // The limit is the team's own, and a stranger isn't told that it's been reached.
    expect request_key(ann, add_team(ann), "ann password").status() == 201
    expect request_key(sign_up("bo"), team, "bo password").status() == 404

    expect ann.delete(key_path).status() == 204
    expect request_key(ann, team, "ann password").status() == 201
  })
}

test "a person's 51st team is refused, but they can still be invited to one" with scenarios {
  with_server(() => {
    (ann, bo) = (sign_up("ann"), sign_up("bo"))
    for _ in 0..50 { _ = add_team(ann) }
    expect ann.post("/teams", `{"name":"Routers"}`).status() == 409
    _ = invite(bo, add_team(bo), "ann")
    expect ann.get("/teams?limit=200").int_at("teams.size") == 51
  })
}

test "one client address may sign up 60 times an hour" with scenarios {
  proxy_settings: List<Text> = ["STET_BEHIND_PROXY=http", "HOSTS=127.0.0.1"]
  scenarios.run(main, settings: mail_settings() + proxy_settings, () => {
    office = anonymous().with_header("x-forwarded-for", "192.0.2.1")
    home = anonymous().with_header("x-forwarded-for", "192.0.2.2")
    for i in 0..60 {
      expect office.post("/signup", address_of("{i}")).status() == 202
    }

    expect office.post("/signup", address_of("ann")).status() == 429
    expect home.post("/signup", address_of("bo")).status() == 202
    wait(59m)
    expect office.post("/signup", address_of("ann")).status() == 429
    wait(2m)
    expect office.post("/signup", address_of("ann")).status() == 202
  })
}

test "one client address may ask for a reset 60 times an hour" with scenarios {
  with_server(() => {
    for i in 0..60 {
      expect anonymous().post("/forgot", address_of("{i}")).status() == 202
    }

    expect anonymous().post("/forgot", address_of("ann")).status() == 429
    wait(1m)  // It gets one back each minute.
    expect anonymous().post("/forgot", address_of("ann")).status() == 202
    expect anonymous().post("/forgot", address_of("ann")).status() == 429
    wait(61m)
    expect anonymous().post("/forgot", address_of("ann")).status() == 202
  })
}

test "a reset that's over the limit sends nothing, and another client address can still ask"
    with scenarios {
  proxy_settings: List<Text> = ["STET_BEHIND_PROXY=http", "HOSTS=127.0.0.1"]
  scenarios.run(main, settings: mail_settings() + proxy_settings, () => {
    office = anonymous().with_header("x-forwarded-for", "192.0.2.1")
    home = anonymous().with_header("x-forwarded-for", "192.0.2.2")
    _ = mailed_code("ann", () => { _ = home.post("/signup", address_of("ann")) })
    wait(11m)
    since = checkpoint()
    for i in 0..60 {
      expect office.post("/forgot", address_of("{i}")).status() == 202
    }

    expect office.post("/forgot", address_of("ann")).status() == 429
    expect consistently(20s, () => since.outgoing_calls("MAIL").is_empty())
    _ = mailed_code("ann", () => { _ = home.post("/forgot", address_of("ann")) })
  })
}

test "one person may invite 200 times an hour, over all of their teams" with scenarios {
  with_server(() => {
    (ann, bo) = (sign_up("ann"), sign_up("bo"))
    teams = [add_team(ann), add_team(ann)]
    for i in 0..200 { _ = invite(ann, teams[i % 2], "bo") }
    wait(59m)
    since = checkpoint()
    expect log_in("ann").post("{teams[0]}/engineers", address_of("cy")).status() == 429
    expect ann.get(teams[0]).int_at("engineers.size") == 1
    _ = add_engineer(bo, add_team(bo), "di")
    expect since.outgoing_calls("MAIL cy@example.com").is_empty()

    wait(2m)
    _ = add_engineer(ann, teams[0], "cy")
  })
}

// Keeps `count` requests open by sending their bodies slowly, and runs `meanwhile`.
fn while_open(count: Int, clients: [TestClient], method: Str, path: Str, meanwhile: fn()) {
  (statuses, _) = tasks.all(
    () => tasks.map_index(count, i => {
      clients[i % clients.size].with_slow_body(10s).call(method, path, one_driver("wifi")).status()
    }),
    () => {
      wait(5s)
      meanwhile()
    },
  )
  expect statuses.all(status => status == 200)
}

test "one person may have 128 requests open at once" with scenarios {
  with_server(() => {
    (ann, bo) = (sign_up("ann"), sign_up("bo"))
    team = add_team(ann)
    (count, status) = each((127, 200), (128, 429))
    while_open(count, [ann, log_in("ann")], "PUT", "{team}/manifest", () => {
      expect ann.get(team).status() == status
      expect bo.get("/teams").status() == 200
    })

    expect ann.get(team).status() == 200
  })
}

test "one team's keys may have 128 requests open at once" with scenarios {
  with_server(() => {
    ann = sign_up("ann")
    (team, other_team) = (add_team(ann), add_team(ann))
    for path in [team, other_team] {
      expect ann.put("{path}/manifest", one_driver("wifi")).status() == 200
    }

    pipelines = [team, team, other_team].map(path => add_pipeline(ann, path).0)
    (count, status) = each((127, 200), (128, 429))
    while_open(count, pipelines[..2], "GET", "/plan", () => {
      expect pipelines[0].get("/plan").status() == status
      expect pipelines[2].get("/plan").status() == 200
      expect ann.get("{team}/plan").status() == 200
    })

    expect pipelines[0].get("/plan").status() == 200
  })
}

// The generated tests below find each route by themselves, starting from this.
fn set_up_customer(name: Str) -> Customer {
  _ = sign_up(name)
  expect submit_form(ask_for_code("/forgot", name), "{name} password").status() == 200
  (owner, spare) = (log_in(name), log_in(name))
  team = add_team(owner)
  expect owner.put("{team}/manifest", with_rival_and_library(name)).status() == 200
  (engineer, _) = add_engineer(owner, team, "{name}-engineer")
  (leaver, leaver_path) = add_engineer(owner, team, "{name}-leaver")
  (pipeline, _) = add_pipeline(owner, team)
  (old_pipeline, old_key_path) = add_pipeline(owner, team)
  Customer {
    people: [owner, engineer, pipeline],
    refused: [
      (engineer, "POST DELETE /teams/:team/engineers/*"),
      (engineer, "/teams/:team/keys/*"),
      (pipeline, "/teams/*"),
    ],
    leavers: [
      (spare, spare.new_request("POST", "/logout", "")),
      (leaver, owner.new_request("DELETE", leaver_path, "")),
      (old_pipeline, owner.new_request("DELETE", old_key_path, "")),
    ],
  }
}

test "each route keeps teams apart" with scenarios {
  set_time_limit(5m)
  access_test.run(with_server, set_up_customer)
}

test "no sequence of requests breaks a rule" (seed: request_search.Seed) with scenarios {
  set_time_limit(5m)
  request_search.run(with_server, seed, set_up_customer)
}

test "nobody else can tell that a team has a manifest" with scenarios {
  two_worlds.run(with_server, worlds => {
    (ann, other_team) = (sign_up("ann"), set_up_customer("bo").people)
    team = add_team(ann)
    (removed, removed_path) = add_engineer(ann, team, "cy")
    expect ann.delete(removed_path).status() == 204
    _ = worlds.secretly(
      owner: ann,
      outsiders: other_team + [removed, anonymous()],
      () => ann.put("{team}/manifest", one_driver("wifi")),
    )
  })
}

// How far an account has got. The cases are in the order that they're set up, oldest first.
type Standing = invitation_expired | invited_earlier | has_password | resetting | just_invited

// The requests that name an address.
type Probe = sign_up | forgot | log_in | invite | remove

// A probe can change an account, so each one goes first on an address of its own.
fn target_of(standing: Standing, first: Probe) -> Text { "{standing.name}-{first.name}" }

fn make_accounts(owner: TestClient, team: Str, standing: Standing) {
  for first in Probe.all {
    // Its spelling could give an account away too.
    name = target_of(standing, first).upper_ascii()
    code = mailed_code(name, () => { _ = invite(owner, team, name) })
    if standing is :has_password | :resetting {
      expect set_password(code, "a secret password").status() == 204
    }

    if standing is :resetting { _ = ask_for_code("/forgot", name) }
  }

  if standing is :invitation_expired { wait(8 * day, jumps: 10) }
  if standing is :invited_earlier { wait(11m, jumps: 10) }
}

fn send_probe(owner: TestClient, team: Str, probe: Probe, name: Str, key: Str? = none) {
  _ = reply_to_probe(owner, team, probe, name, key)
  wait_for_next_second()
}

fn reply_to_probe(
  owner: TestClient,
  team: Str,
  probe: Probe,
  name: Str,
  key: Str? = none,
) -> Reply {
  var client = if probe is :invite | :remove { owner } else { anonymous() }
  if key is some(text) { client = client.with_header("idempotency-key", text) }
  guess = json.object().put("email", "{name}@example.com").put("password", "a guess").finish()

  match probe {
    :sign_up => client.post("/signup", address_of(name))
    :forgot => client.post("/forgot", address_of(name))
    :log_in => client.post("/login", guess)
    :invite => client.post("{team}/engineers", address_of(name))
    :remove => client.delete("{team}/engineers/{name}@example.com")
  }
}

// A request that saves more takes a little longer, which would show in later dates and ids. That
// isn't hidden (NOTES.md), so this brings the two worlds' clocks together again.
fn wait_for_next_second() { wait(Duration.from_ms(1000 - checkpoint().at % 1000)) }

test "no reply says whether an address has an account" with scenarios {
  set_time_limit(5m)

  // These take a different time in each world, so only the scene's own probes can compare them.
  probed_by_scene = ["POST /signup", "POST /forgot", "POST /teams/:team/engineers"]
  two_worlds.run(with_server, worlds => {
    (ann, bo) = (sign_up("ann"), sign_up("bo"))
    (ann_team, team) = (add_team(ann), add_team(bo))
    _ = worlds.secretly(owner: ann, outsiders: [bo, anonymous()], () => {
      for standing in Standing.all { make_accounts(ann, ann_team, standing) }
      ann.get(ann_team)
    })

    wait_for_next_second()
    for standing in Standing.all {
      for first in Probe.all {
        // Whether a key was used up could tell whether its request saved anything.
        target = target_of(standing, first)
        for name in [target, target, "nobody"] { send_probe(bo, team, first, name, key: target) }

        for step in 1..Probe.all.size {
          expect bo.get(team).status() == 200
          send_probe(bo, team, Probe.all[(Int(first) + step) % Probe.all.size], target)
        }
      }
    }
  }, except: probed_by_scene)
}

test "a sign-up on a full disk doesn't say whether the address has an account" with scenarios {
  with_server(() => {
    _ = sign_up("ann")
    set_disk_fault(:full)
    for name in ["nobody", "ann"] {
      expect anonymous().post("/signup", address_of(name)).status() == 507
    }
  })
}

// Returns a probe's status, and how many whole seconds it took.
fn outcome_of(owner: TestClient, team: Str, probe: Probe, name: Str) -> (Int, Int) {
  wait(20s)  // This lets earlier work finish with the disk.
  began = checkpoint().at
  status = reply_to_probe(owner, team, probe, name).status()
  (status, (checkpoint().at - began) / 1000)
}

// A request that saved something for only some addresses would be slower for those, or fail.
test "a slow or full disk doesn't show whether an address has an account" with scenarios {
  set_time_limit(5m)
  with_server(() => {
    (ann, bo) = (sign_up("ann"), sign_up("bo"))
    (ann_team, team) = (add_team(ann), add_team(bo))
    for standing in Standing.all { make_accounts(ann, ann_team, standing) }

    // Ann has invited each address already, and Bo none, so the same goes for the new addresses.
    (owner, probed_team, is_in_team) = each((bo, team, false), (ann, ann_team, true))
    if is_in_team {
      for probe in Probe.all { _ = invite(ann, ann_team, "nobody-{probe.name}") }
    }

    wait(20s)  // A mail's result that's waiting to be saved would delay some of the refusals.
    set_disk_fault(each(:slow(1s), :full))
    for probe in Probe.all {
      expected = outcome_of(owner, probed_team, probe, "nobody-{probe.name}")
      for standing in Standing.all {
        expect outcome_of(owner, probed_team, probe, target_of(standing, probe)) == expected
      }
    }
  })
}
