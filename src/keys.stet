// The routes for a team's keys, with which its build pipelines ask for the plan.
import json { Json }
import server/account
import server/api_keys
import server/http { Request, Response, SignedIn }
import server/members
import server/verbs { Verbs }
import ./access
import ./state { database }

pub fn add_routes(edit router: http.Router<Text>) {
  router.with(members.slow, group => group.write("POST /teams/:team/keys", create))
  router.read("GET /teams/:team/keys", list)
  router.write("DELETE /teams/:team/keys/:id", revoke)
}

data NewKey is Json { label: Text, password: account.Password }
data KeySummary is Json { id: Text, label: Text, created_at: Moment, last_used_at: Moment? }

fn summarize(key: api_keys.Key) -> KeySummary {
  KeySummary {
    id: key.id,
    label: key.label,
    created_at: key.created_at,
    last_used_at: key.last_used_at,
  }
}

// A key outlasts the session that made it, so this takes the owner's password. The library adds the
// key itself to the response, and that's the only time that it's shown.
fn create(caller: SignedIn<Text>, request: Request, team: Str, new: NewKey) -> Response {
  // Check this first too, or "too many keys" would tell a stranger about the team.
  _ = access.as_member(database.state(), caller, team, :manage_team)
  api_keys.create(
    request,
    caller,
    new.password,
    new.label,
    database,
    password_grace: 0s,
    rights: :team(team),
    (state, tx, key) => {
      _ = access.as_writer(state, tx, team, :manage_team)
      http.json_of(201, summarize(key))
    },
  )
}

data KeyList is Json { keys: List<KeySummary> }

fn list(caller: SignedIn<Text>, team: Str) -> KeyList {
  _ = access.as_member(database.state(), caller, team, :manage_team)
  KeyList { keys: api_keys.list(database.members(), :team(team)).map(summarize) }
}

fn revoke(caller: SignedIn<Text>, request: Request, team: Str, id: Str) -> Response {
  database.write(request, caller, (state, tx) => {
    _ = access.as_writer(state, tx, team, :manage_team)
    api_keys.revoke(edit tx, :team(team), id)
    http.empty(204)
  })
}
