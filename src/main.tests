// These tests run the real server on a simulated network, disk and clock.
import json
import tasks
import server/access_test { Customer }
import server/password_reset
import server/request_search
import server/scenarios {
  Reply, TestClient, anonymous, checkpoint, consistently, day, set_disk_fault, wait,
}
import server/two_worlds
import server/verbs { Verbs }
import ./scenes/samples { one_driver, with_rival_and_library }
import ./scenes/steps {
  add_engineer, add_pipeline, add_team, address_of, ask_for_code, invite, log_in, mail_settings,
  mailed_code, request_key, set_password, sign_up, submit_form, with_server,
}

// Earlier builds took more addresses, and their accounts are still in the data. To make those, this
// server has a further route, which invites an address without checking it.
fn serve_with_unchecked_route() {
  mail_options = read_mail_settings()
  options = saved_state.Options { members: members.Options { names: :confirmed_emails } }
  with saved_state.Store = saved_state_disk.open(database, options), mail.Transport = open_relay() {
    http.serve("127.0.0.1", 8090, http.Config {}, sign_in, http.coded_errors, router => {
      add_routes(edit router, mail_options)
      router.write("POST /teams/:team/unchecked", add_unchecked)
    }, store: database.upkeep())
  }
}

data Unchecked is json.Json { email: Text }

fn add_unchecked(
  caller: http.SignedIn<Text>,
  request: http.Request,
  team: Str,
  new: Unchecked,
) -> http.Response {
  database.write(request, caller, (state, tx) => {
    member = tx.members.by_name(new.email)
      else password_reset.invite(edit tx, new.email, members.allowed_by_app(), database)
    state.add_engineer(team, member.id)
    http.empty(204)
  })
}

pub fn with_earlier_accounts(scene: fn()) {
  scenarios.run(() => {
    serve_with_unchecked_route() catch _ { return 1 }
    0
  }, settings: mail_settings(), scene)
}

test "a team has at most 100 keys, even if two are asked for at once" with scenarios {
  with_server(() => {
    ann = sign_up("ann")
    team = add_team(ann)
    (_, key_path) = add_pipeline(ann, team)
    for _ in 1..99 {
      expect request_key(ann, team, "ann password").status() == 201
    }

    statuses = tasks.map_index(2, _ => request_key(ann, team, "ann password").status())
    expect statuses.sorted() == [201, 409]
    expect request_key(ann, team, "ann password").text_at("error") == "too_many_keys"
    expect ann.get("{team}/keys").int_at("keys.size") == 100

    // The limit is the team's own, and a stranger isn't told that it's been reached.
    expect request_key(ann, add_team(ann), "ann password").status() == 201
    expect request_key(sign_up("bo"), team, "bo password").status() == 404

    expect ann.delete(key_path).status() == 204
    expect request_key(ann, team, "ann password").status() == 201
  })
}

test "a person's 51st team is refused, but they can still be invited to one" with scenarios {
  with_server(() => {
    (ann, bo) = (sign_up("ann"), sign_up("bo"))
    for _ in 0..50 { _ = add_team(ann) }
    expect ann.post("/teams", `{"name":"Routers"}`).status() == 409
    _ = invite(bo, add_team(bo), "ann")
    expect ann.get("/teams?limit=200").int_at("teams.size") == 51
  })
}

test "one client address may sign up 60 times an hour" with scenarios {
  proxy_settings: List<Text> = ["STET_BEHIND_PROXY=http", "HOSTS=127.0.0.1"]
  scenarios.run(main, settings: mail_settings() + proxy_settings, () => {
    office = anonymous().with_header("x-forwarded-for", "192.0.2.1")
    home = anonymous().with_header("x-forwarded-for", "192.0.2.2")
    for i in 0..60 {
      expect office.post("/signup", address_of("{i}")).status() == 202
    }

    expect office.post("/signup", address_of("ann")).status() == 429
    expect home.post("/signup", address_of("bo")).status() == 202
    wait(59m)
    expect office.post("/signup", address_of("ann")).status() == 429
    wait(2m)
    expect office.post("/signup", address_of("ann")).status() == 202
  })
}

test "one client address may ask for a reset 60 times an hour" with scenarios {
  with_server(() => {
    for i in 0..60 {
      expect anonymous().post("/forgot", address_of("{i}")).status() == 202
    }

    expect anonymous().post("/forgot", address_of("ann")).status() == 429
    wait(1m)  // It gets one back each minute.
    expect anonymous().post("/forgot", address_of("ann")).status() == 202
    expect anonymous().post("/forgot", address_of("ann")).status() == 429
    wait(61m)
    expect anonymous().post("/forgot", address_of("ann")).status() == 202
  })
}

test "a reset that's over the limit sends nothing, and another client address can still ask"
    with scenarios {
  proxy_settings: List<Text> = ["STET_BEHIND_PROXY=http", "HOSTS=127.0.0.1"]
  scenarios.run(main, settings: mail_settings() + proxy_settings, () => {
    office = anonymous().with_header("x-forwarded-for", "192.0.2.1")
    home = anonymous().with_header("x-forwarded-for", "192.0.2.2")
    _ = mailed_code("ann", () => { _ = home.post("/signup", address_of("ann")) })
    wait(11m)
    since = checkpoint()
    for i in 0..60 {
      expect office.post("/forgot", address_of("{i}")).status() == 202
    }

    expect office.post("/forgot", address_of("ann")).status() == 429
    expect consistently(20s, () => since.outgoing_calls("MAIL").is_empty())
    _ = mailed_code("ann", () => { _ = home.post("/forgot", address_of("ann")) })
  })
}

test "one person may invite 200 times an hour, over all of their teams" with scenarios {
  with_server(() => {
    (ann, bo) = (sign_up("ann"), sign_up("bo"))
    teams = [add_team(ann), add_team(ann)]
    for i in 0..200 { _ = invite(ann, teams[i % 2], "bo") }
    wait(59m)
    since = checkpoint()
    expect log_in("ann").post("{teams[0]}/engineers", address_of("cy")).status() == 429
    expect ann.get(teams[0]).int_at("engineers.size") == 1
    _ = add_engineer(bo, add_team(bo), "di")
    expect since.outgoing_calls("MAIL cy@example.com").is_empty()

    wait(2m)
    _ = add_engineer(ann, teams[0], "cy")
  })
}

// Keeps `count` requests open by sending their bodies slowly, and runs `meanwhile`.
fn while_open(count: Int, clients: [TestClient], method: Str, path: Str, meanwhile: fn()) {
  (statuses, _) = tasks.all(
    () => tasks.map_index(count, i => {
      clients[i % clients.size].with_slow_body(10s).call(method, path, one_driver("wifi")).status()
    }),
    () => {
      wait(5s)
      meanwhile()
    },
  )
  expect statuses.all(status => status == 200)
}

test "one person may have 128 requests open at once" with scenarios {
  with_server(() => {
    (ann, bo) = (sign_up("ann"), sign_up("bo"))
    team = add_team(ann)
    (count, status) = each((127, 200), (128, 429))
    while_open(count, [ann, log_in("ann")], "PUT", "{team}/manifest", () => {
      expect ann.get(team).status() == status
      expect bo.get("/teams").status() == 200
    })

    expect ann.get(team).status() == 200
  })
}

test "one team's keys may have 128 requests open at once" with scenarios {
  with_server(() => {
    ann = sign_up("ann")
    (team, other_team) = (add_team(ann), add_team(ann))
    for path in [team, other_team] {
      expect ann.put("{path}/manifest", one_driver("wifi")).status() == 200
    }

    pipelines = [team, team, other_team].map(path => add_pipeline(ann, path).0)
    (count, status) = each((127, 200), (128, 429))
    while_open(count, pipelines[..2], "GET", "/plan", () => {
      expect pipelines[0].get("/plan").status() == status
      expect pipelines[2].get("/plan").status() == 200
      expect ann.get("{team}/plan").status() == 200
    })

    expect pipelines[0].get("/plan").status() == 200
  })
}

// The generated tests below find each route by themselves, starting from this.
fn set_up_customer(name: Str) -> Customer {
  _ = sign_up(name)
  expect submit_form(ask_for_code("/forgot", name), "{name} password").status() == 200
  (owner, spare) = (log_in(name), log_in(name))
  team = add_team(owner)
  expect owner.put("{team}/manifest", with_rival_and_library(name)).status() == 200
  (engineer, _) = add_engineer(owner, team, "{name}-engineer")
  (leaver, leaver_path) = add_engineer(owner, team, "{name}-leaver")
  (pipeline, _) = add_pipeline(owner, team)
  (old_pipeline, old_key_path) = add_pipeline(owner, team)
  Customer {
    people: [owner, engineer, pipeline],
    refused: [
      (engineer, "POST DELETE /teams/:team/engineers/*"),
      (engineer, "/teams/:team/keys/*"),
      (pipeline, "/teams/*"),
    ],
    leavers: [
      (spare, spare.new_request("POST", "/logout", "")),
      (leaver, owner.new_request("DELETE", leaver_path, "")),
      (old_pipeline, owner.new_request("DELETE", old_key_path, "")),
    ],
  }
}

test "each route keeps teams apart" with scenarios {
  set_time_limit(5m)
  access_test.run(with_server, set_up_customer)
}

test "no sequence of requests breaks a rule" (seed: request_search.Seed) with scenarios {
  set_time_limit(5m)
  request_search.run(with_server, seed, set_up_customer)
}

test "nobody else can tell that a team has a manifest" with scenarios {
  two_worlds.run(with_server, worlds => {
    (ann, other_team) = (sign_up("ann"), set_up_customer("bo").people)
    team = add_team(ann)
    (removed, removed_path) = add_engineer(ann, team, "cy")
    expect ann.delete(removed_path).status() == 204
    _ = worlds.secretly(
      owner: ann,
      outsiders: other_team + [removed, anonymous()],
      () => ann.put("{team}/manifest", one_driver("wifi")),
    )
  })
}

// How far an account has got. The cases are in the order that they're set up, oldest first.
type Standing = invitation_expired | invited_earlier | has_password | resetting | just_invited

// The requests that name an address.
type Probe = sign_up | forgot | log_in | invite | remove

// A probe can change an account, so each one goes first on an address of its own.
fn target_of(standing: Standing, first: Probe) -> Text { "{standing.name}-{first.name}" }

fn make_accounts(owner: TestClient, team: Str, standing: Standing) {
  for first in Probe.all {
    // Its spelling could give an account away too.
    name = target_of(standing, first).upper_ascii()
    code = mailed_code(name, () => { _ = invite(owner, team, name) })
    if standing is :has_password | :resetting {
      expect set_password(code, "a secret password").status() == 204
    }

    if standing is :resetting { _ = ask_for_code("/forgot", name) }
  }

  if standing is :invitation_expired { wait(8 * day, jumps: 10) }
  if standing is :invited_earlier { wait(11m, jumps: 10) }
}

fn send_probe(owner: TestClient, team: Str, probe: Probe, name: Str, key: Str? = none) {
  _ = reply_to_probe(owner, team, probe, name, key)
  wait_for_next_second()
}

fn reply_to_probe(
  owner: TestClient,
  team: Str,
  probe: Probe,
  name: Str,
  key: Str? = none,
) -> Reply {
  var client = if probe is :invite | :remove { owner } else { anonymous() }
  if key is some(text) { client = client.with_header("idempotency-key", text) }
  guess = json.object().put("email", "{name}@example.com").put("password", "a guess").finish()

  match probe {
    :sign_up => client.post("/signup", address_of(name))
    :forgot => client.post("/forgot", address_of(name))
    :log_in => client.post("/login", guess)
    :invite => client.post("{team}/engineers", address_of(name))
    :remove => client.delete("{team}/engineers/{name}@example.com")
  }
}

// A request that saves more takes a little longer, which would show in later dates and ids. That
// isn't hidden (NOTES.md), so this brings the two worlds' clocks together again.
fn wait_for_next_second() { wait(Duration.from_ms(1000 - checkpoint().at % 1000)) }

test "no reply says whether an address has an account" with scenarios {
  set_time_limit(5m)

  // These take a different time in each world, so only the scene's own probes can compare them.
  probed_by_scene = ["POST /signup", "POST /forgot", "POST /teams/:team/engineers"]
  two_worlds.run(with_server, worlds => {
    (ann, bo) = (sign_up("ann"), sign_up("bo"))
    (ann_team, team) = (add_team(ann), add_team(bo))
    _ = worlds.secretly(owner: ann, outsiders: [bo, anonymous()], () => {
      for standing in Standing.all { make_accounts(ann, ann_team, standing) }
      ann.get(ann_team)
    })

    wait_for_next_second()
    for standing in Standing.all {
      for first in Probe.all {
        // Whether a key was used up could tell whether its request saved anything.
        target = target_of(standing, first)
        for name in [target, target, "nobody"] { send_probe(bo, team, first, name, key: target) }

        for step in 1..Probe.all.size {
          expect bo.get(team).status() == 200
          send_probe(bo, team, Probe.all[(Int(first) + step) % Probe.all.size], target)
        }
      }
    }
  }, except: probed_by_scene)
}

test "a sign-up on a full disk doesn't say whether the address has an account" with scenarios {
  with_server(() => {
    _ = sign_up("ann")
    set_disk_fault(:full)
    for name in ["nobody", "ann"] {
      expect anonymous().post("/signup", address_of(name)).status() == 507
    }
  })
}

// Returns a probe's status, and how many whole seconds it took.
fn outcome_of(owner: TestClient, team: Str, probe: Probe, name: Str) -> (Int, Int) {
  wait(20s)  // This lets earlier work finish with the disk.
  began = checkpoint().at
  status = reply_to_probe(owner, team, probe, name).status()
  (status, (checkpoint().at - began) / 1000)
}

// A request that saved something for only some addresses would be slower for those, or fail.
test "a slow or full disk doesn't show whether an address has an account" with scenarios {
  set_time_limit(5m)
  with_server(() => {
    (ann, bo) = (sign_up("ann"), sign_up("bo"))
    (ann_team, team) = (add_team(ann), add_team(bo))
    for standing in Standing.all { make_accounts(ann, ann_team, standing) }

    // Ann has invited each address already, and Bo none, so the same goes for the new addresses.
    (owner, probed_team, is_in_team) = each((bo, team, false), (ann, ann_team, true))
    if is_in_team {
      for probe in Probe.all { _ = invite(ann, ann_team, "nobody-{probe.name}") }
    }

    wait(20s)  // A mail's result that's waiting to be saved would delay some of the refusals.
    set_disk_fault(each(:slow(1s), :full))
    for probe in Probe.all {
      expected = outcome_of(owner, probed_team, probe, "nobody-{probe.name}")
      for standing in Standing.all {
        expect outcome_of(owner, probed_team, probe, target_of(standing, probe)) == expected
      }
    }
  })
}
