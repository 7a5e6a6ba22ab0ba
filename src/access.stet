// Who may do what. Handlers look inside a team's rows only through these functions.

import error
import server/http { SignedIn }
import server/private_rows { Reader }
import ./state { Revision, State }

// The right to work with one team. A check can't be saved, so each read or change makes its own.
pub check Viewer { reader: Reader }

// Someone else's team gets 404, as if it didn't exist.
pub fn as_member(state: State, caller: SignedIn<Text>, team_id: Str) -> Viewer {
  claim succeeds == state.is_in_team(caller.id, team_id)
  claim if succeeds { result.reader.owner == team_id }

  if not state.is_in_team(caller.id, team_id) { fail error.not_found() }
  Viewer { reader: private_rows.read_as(team_id) }
}

// Returns none if the team hasn't saved a manifest yet.
pub fn Viewer.revision(self, state: State) -> Revision? {
  stored = try state.manifests.get(@reader.owner)
  stored.read(@reader) else panic("a manifest belongs to the team that it's saved for")
}
