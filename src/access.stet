// Who may do what. Handlers look inside a team's rows only through these functions.

import error
import server/api_keys
import server/http { SignedIn }
import server/members { Members }
import server/private_rows { Reader }
import server/saved_state { Tx }
import ./state { Revision, State, Team }

// The right to work with one team. A check can't be saved, so each read or change makes its own.
pub check Viewer { reader: Reader }

pub type Action = use_team | manage_team

spec fn may(state: State, member_id: Str, team_id: Str, action: Action) -> Bool {
  match action {
    :use_team => state.role(member_id, team_id) is not none
    :manage_team => state.role(member_id, team_id) == some(:owner)
  }
}

// Someone else's team gets 404, as if it didn't exist.
fn permit(state: State, member_id: Str, team_id: Str, action: Action) {
  role = error.found(state.role(member_id, team_id))
  if action is :manage_team and role is not :owner {
    fail error.forbidden("Only the team's owner may do that.", code: "owner_only")
  }
}

pub fn as_member(state: State, caller: SignedIn<Text>, team_id: Str, action: Action) -> Viewer {
  claim succeeds == may(state, caller.id, team_id, action)
  claim if succeeds { result.reader.owner == team_id }

  permit(state, caller.id, team_id, action)
  Viewer { reader: private_rows.read_as(team_id) }
}

// The same for whoever a change is for. Use this inside one, so that the proofs of `State.rules`
// know what was checked.
pub fn as_writer(state: State, tx: Tx, team_id: Str, action: Action) -> Viewer {
  claim succeeds == may(state, tx.user_id, team_id, action)
  claim if succeeds { result.reader.owner == team_id }

  permit(state, tx.user_id, team_id, action)
  Viewer { reader: private_rows.read_as(team_id) }
}

// A build pipeline acts for the team whose key it sent. Only the plan's route accepts a key.
pub fn as_pipeline(everyone: Members, caller: SignedIn<Text>) -> Viewer {
  claim succeeds == (api_keys.team_of(everyone, caller) is not none)
  claim if succeeds {
    api_keys.team_of(everyone, caller) == some(result.reader.owner)
  }

  team_id = api_keys.team_of(everyone, caller) else fail error.new(401, code: "key_revoked")
  Viewer { reader: private_rows.read_as(team_id) }
}

pub fn Viewer.team(self, state: State) -> Team { error.found(state.team(@reader)) }

pub spec fn Viewer.is_for(self, team_id: Str) -> Bool { @reader.owner == team_id }

pub spec fn Viewer.saved_revision(self, state: State) -> Revision? {
  if state.manifests.row(@reader.owner) is some(row) { row.read(@reader) } else { none }
}

// Returns none if the team hasn't saved a manifest yet.
pub fn Viewer.revision(self, state: State) -> Revision? {
  claim result == @saved_revision(state)

  stored = try state.manifests.get(@reader.owner)
  stored.read(@reader) else panic("a manifest belongs to the team that it's saved for")
}

// The same, but fails with 404 if there's none.
pub fn Viewer.required_revision(self, state: State) -> Revision {
  @revision(state) else fail error.new(404, "The team has no manifest yet.", code: "no_manifest")
}
