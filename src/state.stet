// The stored data, and the rules that every change to it follows.
import error
import server/http
import server/members { Member, Members }
import server/private_rows { Private, Reader }
import server/saved_state { Tx }
import server/store
import ./manifest { Manifest }

pub type TeamName = Text where 1 <= it.size <= 200

// `owner` and `engineers` are members' ids.
pub data Team { name: TeamName, owner: Text, engineers: List<Text> = [] }

pub type Role = owner | engineer

pub fn Team.role_of(self, member_id: Str) -> Role? {
  claim (result == some(:owner)) == (@owner == member_id)
  claim (result is none) == (@owner != member_id and not @engineers.has(member_id))

  if @owner == member_id { :owner } else if @engineers.has(member_id) { :engineer } else { none }
}

fn Team.without(self, engineer_id: Str) -> Team {
  // The rule on leaving a team relies on this.
  claim result.owner == @owner and result.name == @name
  claim every id: Text {
    result.engineers.has(id) == (@engineers.has(id) and id != engineer_id)
  }

  Team { ..self, engineers: @engineers.filter(id => id != engineer_id) }
}

data TeamIndexes { owner: store.Index<Text>, person: store.Index<Text> }

TeamIndexes is store.Indexes<Text, Team> {
  fn add_keys(edit self, _id: Text, team: Team) {
    @owner.add(team.owner)
    @person.add(team.owner)
    for id in team.engineers { @person.add(id) }
  }
}

// Each saved manifest gets a new `id`, so that an edit or a plan can say which one it came from.
pub data Revision { id: Text, manifest: Manifest }

// Teams and manifests are keyed by the team's id, and the times by a member's. `reset_asked_at` has
// only the resets that haven't been used. Manifests are on disk, since a few accounts' worth would
// fill memory.
pub type State {
  teams: store.Table<Text, Team, store.InMemory, TeamIndexes> = store.Table(),
  pub manifests: store.Table<Text, Private<Revision>, store.OnDisk> = store.Table(),
  pub invited_at: store.Table<Text, Moment> = store.Table(),
  pub reset_asked_at: store.Table<Text, Moment> = store.Table(),
}

pub State is store.Tables

pub const database = saved_state.Database<State>.new()

// The id has to be one that came from the data, or a signed-in caller's.
pub fn member_with_id(everyone: Members, member_id: Str) -> Member {
  everyone.get(member_id) else panic("accounts are never removed")
}

const max_owned_teams = 50
const max_engineers = 1_000

pub fn State.role(self, member_id: Str, team_id: Str) -> Role? {
  // The access checks and the rules both rely on this.
  claim if @teams.row(team_id) is some(team) {
    result == team.role_of(member_id)
  } else {
    result is none
  }

  (try @teams.get(team_id)).role_of(member_id)
}

pub fn State.team(self, reader: Reader) -> Team? { @teams.get(reader.owner) }

// Returns a page of the teams that the caller is in, each with its id.
pub fn State.teams_of(
  self,
  caller: http.SignedIn<Text>,
  from: Str,
  limit: Int,
) -> store.Page<(Text, Team)> {
  @teams.all_with_key(it => it.person, caller.id).page(from, limit, (id, team) => (id, team))
}

// This does nothing if they're in the team already.
pub fn State.add_engineer(edit self, team_id: Str, member_id: Str) {
  var team = error.found(@teams.get(team_id))
  if team.role_of(member_id) is not none { return }
  team.engineers.push(member_id)
  @teams.put(team_id, team)
}

pub fn State.remove_engineer(edit self, team_id: Str, member_id: Str) {
  team = error.found(@teams.get(team_id))
  match error.found(team.role_of(member_id)) {
    :owner => fail error.conflict("A team can't lose its owner.", code: "is_owner")
    :engineer => @teams.put(team_id, team.without(member_id))
  }
}

// Adds a team that belongs to whoever the change is for, and returns its id.
pub fn State.add_team(edit self, edit tx: Tx, name: TeamName) -> Text {
  id = tx.new_id()
  @teams.insert(id, Team { name, owner: tx.user_id })
  id
}

pub State is saved_state.Stored {
  keeps_members = true
  keeps_jobs = true

  fn rules(before: State, after: State, edit tx: Tx) {
    // A new table won't compile until it's listed here.
    State { teams, manifests, invited_at: _, reset_asked_at: _ } = after

    by_owner = teams.all_changes(before.teams, (_, old_team, new_team) => {
      may_change_team(tx.user_id, old_team, new_team)
    })

    kept_by_owner =
      tx.keeps_rule("only its owner changes a team, except that an engineer may leave", by_owner)
    proved require kept_by_owner

    by_team = manifests.all_changes(
      before.manifests,
      (team_id, _, _) => before.role(tx.user_id, team_id) is not none,
    )
    kept_by_team = tx.keeps_rule("only a team's people change its manifest", by_team)
    proved require kept_by_team

    // A row's owner decides who can read it.
    readable_by_team = manifests.all_changes(before.manifests, (team_id, _, saved) => {
      if saved is some(row) { row.owner == team_id } else { true }
    })

    kept_readable_by_team =
      tx.keeps_rule("a manifest belongs to the team that it's saved for", readable_by_team)
    proved require kept_readable_by_team

    // A plan names drivers, so a repeated or mistyped name could let two rivals ship together.
    all_valid = manifests.all_changes(before.manifests, (_, _, saved) => {
      row = saved else return true
      row.read(private_rows.read_as(row.owner)) is some(revision) and revision.manifest.is_valid()
    })

    kept_valid = tx.keeps_rule("only a valid manifest is saved", all_valid)
    proved require kept_valid

    within_quota = teams.all_new_values(
      before.teams,
      team => team.owner,
      owner => teams.count_by(it => it.owner, owner) <= max_owned_teams,
    )

    tx.guard_rule(
      "a member owns at most 50 teams",
      within_quota,
      message: "You own too many teams.",
    )

    within_size = teams.all_new_values(
      before.teams,
      team => team.engineers.size,
      count => count <= max_engineers,
    )
    tx.guard_rule(
      "a team has at most 1,000 engineers",
      within_size,
      message: "The team has too many engineers.",
    )
  }
}

fn may_change_team(user_id: Str, old_team: Team?, new_team: Team?) -> Bool {
  match (old_team, new_team) {
    (some(was), some(now)) => if was.owner == user_id {
      now.owner == user_id
    } else {
      now == was.without(user_id)
    }
    (some(team), none) | (none, some(team)) => team.owner == user_id
    (none, none) => true
  }
}
