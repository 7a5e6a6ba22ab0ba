// The stored data, and the rules that every change to it follows.
import server/private_rows { Private }
import server/saved_state { Tx }
import server/store
import ./manifest { Manifest }

pub type TeamName = Text where 1 <= it.size <= 200

// `owner` is a member's id.
pub data Team { name: TeamName, owner: Text }

data TeamIndexes { owner: store.Index<Text> }

TeamIndexes is store.Indexes<Text, Team> {
  fn add_keys(edit self, _id: Text, team: Team) { @owner.add(team.owner) }
}

// Each saved manifest gets a new `id`, so that an edit or a plan can say which one it came from.
pub data Revision { id: Text, manifest: Manifest }

// Teams and manifests are keyed by the team's id, and `invited_at` by a member's.
pub type State {
  teams: store.Table<Text, Team, store.InMemory, TeamIndexes> = store.Table(),
  pub manifests: store.Table<Text, Private<Revision>> = store.Table(),
  pub invited_at: store.Table<Text, Moment> = store.Table(),
}

pub State is store.Tables

pub const database = saved_state.Database<State>.new()

const max_owned_teams = 50

pub fn State.is_in_team(self, member_id: Str, team_id: Str) -> Bool {
  @teams.get(team_id) is some(team) and team.owner == member_id
}

// Adds a team that belongs to whoever the change is for, and returns its id.
pub fn State.add_team(edit self, edit tx: Tx, name: TeamName) -> Text {
  id = tx.new_id()
  @teams.insert(id, Team { name, owner: tx.user_id })
  id
}

pub State is saved_state.Stored {
  keeps_members = true
  keeps_jobs = true

  fn rules(before: State, after: State, edit tx: Tx) {
    // A new table won't compile until it's listed here.
    State { teams, manifests, invited_at: _ } = after

    by_owner = teams.all_changes(before.teams, (_, old_team, new_team) => {
      may_change_team(tx.user_id, old_team, new_team)
    })

    tx.guard_rule("only its owner changes a team", by_owner)

    by_team = manifests.all_changes(
      before.manifests,
      (team_id, _, _) => before.is_in_team(tx.user_id, team_id),
    )
    tx.guard_rule("only a team's people change its manifest", by_team)

    // A row's owner decides who can read it.
    readable_by_team = manifests.all_changes(before.manifests, (team_id, _, saved) => {
      if saved is some(row) { row.owner == team_id } else { true }
    })

    tx.guard_rule("a manifest belongs to the team that it's saved for", readable_by_team)

    within_quota = teams.all_new_values(
      before.teams,
      team => team.owner,
      owner => { teams.count_by(it => it.owner, owner) <= max_owned_teams },
    )

    tx.guard_rule(
      "a member owns at most 50 teams",
      within_quota,
      message: "You own too many teams.",
    )
  }
}

fn may_change_team(user_id: Str, old_team: Team?, new_team: Team?) -> Bool {
  match (old_team, new_team) {
    (some(was), some(now)) => was.owner == user_id and now.owner == user_id
    (some(team), none) | (none, some(team)) => team.owner == user_id
    (none, none) => true
  }
}
