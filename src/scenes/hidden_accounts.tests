// No reply says whether an address has an account.
import json
import server/scenarios { Reply, TestClient, anonymous, checkpoint, day, set_disk_fault, wait }
import server/two_worlds
import ./steps {
  add_team, address_of, ask_for_code, invite, mailed_code, set_password, sign_up, with_server,
  with_team,
}

// How far an account has got. The cases are in the order that they're set up, oldest first.
type Standing = invitation_expired | invited_earlier | has_password | resetting | just_invited

// The requests that name an address.
type Probe = sign_up | forgot | log_in | invite | remove

// A probe can change an account, so each one goes first on an address of its own.
fn target_of(standing: Standing, first: Probe) -> Text { "{standing.name}-{first.name}" }

fn make_accounts(owner: TestClient, team: Str, standing: Standing) {
  for first in Probe.all {
    // Its spelling could give an account away too.
    name = target_of(standing, first).upper_ascii()
    code = mailed_code(name, () => { _ = invite(owner, team, name) })
    if standing is :has_password | :resetting {
      expect set_password(code, "a secret password").status() == 204
    }

    if standing is :resetting { _ = ask_for_code("/forgot", name) }
  }

  if standing is :invitation_expired { wait(8 * day, jumps: 10) }
  if standing is :invited_earlier { wait(11m, jumps: 10) }
}

fn send_probe(owner: TestClient, team: Str, probe: Probe, name: Str, key: Str? = none) {
  _ = reply_to_probe(owner, team, probe, name, key)
  wait_for_next_second()
}

fn reply_to_probe(
  owner: TestClient,
  team: Str,
  probe: Probe,
  name: Str,
  key: Str? = none,
) -> Reply {
  var client = if probe is :invite | :remove { owner } else { anonymous() }
  if key is some(text) { client = client.with_header("idempotency-key", text) }
  guess = json.object().put("email", "{name}@example.com").put("password", "a guess").finish()

  match probe {
    :sign_up => client.post("/signup", address_of(name))
    :forgot => client.post("/forgot", address_of(name))
    :log_in => client.post("/login", guess)
    :invite => client.post("{team}/engineers", address_of(name))
    :remove => client.delete("{team}/engineers/{name}@example.com")
  }
}

// A request that saves more takes a little longer, which would show in later dates and ids. That
// isn't hidden (NOTES.md), so this brings the two worlds' clocks together again.
fn wait_for_next_second() { wait(Duration.from_ms(1000 - checkpoint().at % 1000)) }

test "no reply says whether an address has an account" with scenarios {
  set_time_limit(5m)

  // These take a different time in each world, so only the scene's own probes can compare them.
  probed_by_scene = ["POST /signup", "POST /forgot", "POST /teams/:team/engineers"]
  two_worlds.run(with_server, worlds => {
    (ann, bo) = (sign_up("ann"), sign_up("bo"))
    (ann_team, team) = (add_team(ann), add_team(bo))
    _ = worlds.secretly(owner: ann, outsiders: [bo, anonymous()], () => {
      for standing in Standing.all { make_accounts(ann, ann_team, standing) }
      ann.get(ann_team)
    })

    wait_for_next_second()
    for standing in Standing.all {
      for first in Probe.all {
        // Whether a key was used up could tell whether its request saved anything.
        target = target_of(standing, first)
        for name in [target, target, "nobody"] { send_probe(bo, team, first, name, key: target) }

        for step in 1..Probe.all.size {
          expect bo.get(team).status() == 200
          send_probe(bo, team, Probe.all[(Int(first) + step) % Probe.all.size], target)
        }
      }
    }
  }, except: probed_by_scene)
}

test "a sign-up on a full disk doesn't say whether the address has an account" with scenarios {
  with_server(() => {
    _ = sign_up("ann")
    set_disk_fault(:full)
    for name in ["nobody", "ann"] {
      expect anonymous().post("/signup", address_of(name)).status() == 507
    }
  })
}

// Returns a probe's status, and how many whole seconds it took.
fn outcome_of(owner: TestClient, team: Str, probe: Probe, name: Str) -> (Int, Int) {
  wait(20s)  // This lets earlier work finish with the disk.
  began = checkpoint().at
  status = reply_to_probe(owner, team, probe, name).status()
  (status, (checkpoint().at - began) / 1000)
}

// A request that saved something for only some addresses would be slower for those, or fail.
test "a slow or full disk doesn't show whether an address has an account" with scenarios {
  set_time_limit(5m)
  with_team((ann, ann_team) => {
    bo = sign_up("bo")
    team = add_team(bo)
    for standing in Standing.all { make_accounts(ann, ann_team, standing) }

    // Ann has invited each address already, and Bo none, so the same goes for the new addresses.
    (owner, probed_team, is_in_team) = each((bo, team, false), (ann, ann_team, true))
    if is_in_team {
      for probe in Probe.all { _ = invite(ann, ann_team, "nobody-{probe.name}") }
    }

    wait(20s)  // A mail's result that's waiting to be saved would delay some of the refusals.
    set_disk_fault(each(:slow(1s), :full))
    for probe in Probe.all {
      expected = outcome_of(owner, probed_team, probe, "nobody-{probe.name}")
      for standing in Standing.all {
        expect outcome_of(owner, probed_team, probe, target_of(standing, probe)) == expected
      }
    }
  })
}
