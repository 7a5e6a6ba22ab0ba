// These tests break each rule in `State.rules` on purpose. The routes never do, so nothing else
// would notice if a rule were weakened or removed.
import ./manifest { Driver }

// Returns whether the rules let `user_id` make this edit, starting from a State in which Ann owns
// the team "red", whose engineers are Cy and Di.
fn is_allowed<E>(user_id: Str, make_edit: fn(edit State) fails E) -> Bool {
  var before = State {}
  before.teams.put("red", Team { ..team_of("ann"), engineers: ["cy", "di"] })
  var after = copy before, tx = saved_state.fake_tx(user_id, Moment.epoch())
  make_edit(edit after)
  saved_state.run_rules(before, after, edit tx)
  tx.broken_rule is none
}

fn team_of(owner: Str) -> Team { Team { name: "Routers", owner } }

test "only its owner changes a team" {
  expect is_allowed("ann", state => state.teams.remove("red"))
  expect not is_allowed("bo", state => state.teams.remove("red"))
  expect not is_allowed("bo", state => state.teams.put("red", team_of("bo")))
  expect not is_allowed("ann", state => state.teams.put("red", team_of("bo")))
  expect is_allowed("bo", state => state.teams.put("blue", team_of("bo")))
  expect not is_allowed("bo", state => state.teams.put("blue", team_of("ann")))
}

test "an engineer may leave, but can't add or remove anyone else" {
  expect is_allowed("ann", state => state.add_engineer("red", "bo"))
  expect is_allowed("ann", state => state.remove_engineer("red", "cy"))
  expect is_allowed("cy", state => state.remove_engineer("red", "cy"))
  expect not is_allowed("cy", state => state.remove_engineer("red", "di"))
  expect not is_allowed("cy", state => state.add_engineer("red", "bo"))
  expect not is_allowed("bo", state => state.add_engineer("red", "bo"))
  expect not is_allowed("cy", state => state.teams.remove("red"))
}

test "a team has at most 1,000 engineers" {
  for count in [1_000, 1_001] {
    team = Team { ..team_of("ann"), engineers: List.filled_by(count, i => "{i}") }
    expect is_allowed("ann", state => state.teams.put("red", team)) == (count == 1_000)
  }
}

fn revision_for(team_id: Str, take drivers: List<Driver> = []) -> Private<Revision> {
  manifest = Manifest { partition_size: 0, block_size: 1, drivers }
  Private(team_id, Revision { id: "1", manifest })
}

test "only a team's people change its manifest" {
  expect is_allowed("ann", state => state.manifests.put("red", revision_for("red")))
  expect is_allowed("cy", state => state.manifests.put("red", revision_for("red")))
  expect not is_allowed("bo", state => state.manifests.put("red", revision_for("red")))
  expect not is_allowed("ann", state => state.manifests.put("blue", revision_for("blue")))
}

test "a manifest belongs to the team that it's saved for" {
  expect not is_allowed("ann", state => state.manifests.put("red", revision_for("blue")))
}

fn may_save(drivers: [Driver]) -> Bool {
  is_allowed("ann", state => state.manifests.put("red", revision_for("red", drivers)))
}

test "only a valid manifest is saved" {
  wifi = Driver { name: "wifi", size: 1, priority: 1 }
  rival = Driver { name: "wifi-old", size: 1, priority: 1, conflicts: ["wifi"] }
  expect may_save([rival, wifi])
  expect not may_save([wifi, rival, wifi])
  expect not may_save([rival])
  expect not may_save([Driver { ..wifi, conflicts: ["wifi"] }])
  expect not may_save([Driver { ..wifi, needs: ["mac80211"] }])
  expect not may_save([Driver { ..wifi, needs: ["wifi-old"] }, rival])
}

test "a member owns at most 50 teams" {
  expect is_allowed("ann", state => for i in 1..50 { state.teams.put("{i}", team_of("ann")) })
  expect not is_allowed("ann", state => for i in 1..51 { state.teams.put("{i}", team_of("ann")) })
}
