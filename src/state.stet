// The stored data, and the rules that every change to it follows.
import server/saved_state { Tx }
import server/store

pub type TeamName = Text where 1 <= it.size <= 200

// `owner` is a member's id.
pub data Team { name: TeamName, owner: Text }

data TeamIndexes { owner: store.Index<Text> }

TeamIndexes is store.Indexes<Text, Team> {
  fn add_keys(edit self, _id: Text, team: Team) { @owner.add(team.owner) }
}

pub type State { teams: store.Table<Text, Team, store.InMemory, TeamIndexes> = store.Table() }
pub State is store.Tables

pub const database = saved_state.Database<State>.new()

const max_owned_teams = 50

// Adds a team that belongs to whoever the change is for, and returns its id.
pub fn State.add_team(edit self, edit tx: Tx, name: TeamName) -> Text {
  id = tx.new_id()
  @teams.insert(id, Team { name, owner: tx.user_id })
  id
}

pub State is saved_state.Stored {
  keeps_members = true

  fn rules(before: State, after: State, edit tx: Tx) {
    // A new table won't compile until it's listed here.
    State { teams } = after

    by_owner = teams.all_changes(before.teams, (_, old_team, new_team) => {
      may_change_team(tx.user_id, old_team, new_team)
    })

    tx.guard_rule("only its owner changes a team", by_owner)

    within_quota = teams.all_new_values(
      before.teams,
      team => team.owner,
      owner => { teams.count_by(it => it.owner, owner) <= max_owned_teams },
    )

    tx.guard_rule(
      "a member owns at most 50 teams",
      within_quota,
      message: "You own too many teams.",
    )
  }
}

fn may_change_team(user_id: Str, old_team: Team?, new_team: Team?) -> Bool {
  match (old_team, new_team) {
    (some(was), some(now)) => was.owner == user_id and now.owner == user_id
    (some(team), none) | (none, some(team)) => team.owner == user_id
    (none, none) => true
  }
}
