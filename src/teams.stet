// The routes for teams and the people in them.
import error
import json { Json }
import server/http { Created, Reply, Request, Response, SignedIn }
import server/rate
import server/verbs { Verbs }
import ./access
import ./addresses { Addressee, shown_address }
import ./mailed_links
import ./state { database, Role, TeamName }

pub fn add_routes(edit router: http.Router<Text>) {
  router.write("POST /teams", create)
  router.read("GET /teams", list)
  router.read("GET /teams/:team", show)
  router.write("POST /teams/:team/engineers", invite)
  router.write("DELETE /teams/:team/engineers/:email*", remove_engineer)
}

data NewTeam is Json { name: TeamName }

// Anyone can add anyone to a team of any name, so only `owner` says whose it is.
data TeamSummary is Json { id: Text, name: Text, role: Role, owner: Text }

fn create(caller: SignedIn<Text>, request: Request, new: NewTeam) -> Response {
  database.write(request, caller, (state, tx) => {
    id = state.add_team(edit tx, new.name)
    owner = shown_address(tx.members, tx.user_id)
    Created(TeamSummary { id, name: new.name, role: :owner, owner }).respond()
  })
}

type PageSize = Int where 1 <= it <= 200
data Wanted is http.Query { from: Text = "", limit: PageSize = 50 }

data TeamPage { teams: List<TeamSummary>, next: Text? }
TeamPage is Json { writes_null = true }

fn list(caller: SignedIn<Text>, request: Request, wanted: Wanted) -> TeamPage {
  page = database.read(request, state => state.teams_of(caller, wanted.from, wanted.limit))

  // This is read second, so it has every team's owner.
  everyone = database.members()
  teams = page.items.map(((id, team)) => {
    role = team.role_of(caller.id) else panic("the index finds only a member's own teams")
    TeamSummary { id, name: team.name, role, owner: shown_address(everyone, team.owner) }
  })

  TeamPage { teams, next: page.next }
}

// People are shown by address. Anyone can invite any address, and an account's id would tell them
// whether it already had an account, since an id shows when it was made.
data TeamDetails is Json { id: Text, name: Text, owner: Text, engineers: List<Text> }

fn show(caller: SignedIn<Text>, team: Str) -> TeamDetails {
  state = database.state()
  found = access.as_member(state, caller, team, :use_team).team(state)

  // This is read second, so it has every account that the team names.
  everyone = database.members()
  TeamDetails {
    id: team,
    name: found.name,
    owner: shown_address(everyone, found.owner),
    engineers: found.engineers.map(id => shown_address(everyone, id)),
  }
}

// Each invitation may send a mail to an address of the caller's choosing.
const invitations = rate.Rate { name: "invitations", n: 200, per: 1h }

fn invite(caller: SignedIn<Text>, request: Request, team: Str, invitee: Addressee) -> Response {
  rate.enforce(invitations, caller.id)
  database.write(request, caller, (state, tx) => {
    _ = access.as_writer(state, tx, team, :manage_team)
    id = mailed_links.invite(edit state, edit tx, invitee.email)
    if id == tx.user_id { fail error.conflict("You own this team.", code: "is_owner") }
    state.add_engineer(team, id)
    http.empty(204)
  })
}

// The owner removes anyone, and an engineer may leave.
fn remove_engineer(
  caller: SignedIn<Text>,
  request: Request,
  team: Str,
  email: http.WithSlashes,
) -> Response {
  database.write(request, caller, (state, tx) => {
    member = tx.members.by_name(email.text)
    is_leaving = member is some(found) and found.id == tx.user_id
    _ = access.as_writer(state, tx, team, if is_leaving { :use_team } else { :manage_team })
    id = error.found(member).id
    state.remove_engineer(team, id)
    tx.withhold_stored_responses(id)
    http.empty(204)
  })
}
