// Proves that the routes which show a manifest or a plan tell an outsider nothing about a team's
// manifest, even whether it has one. Nothing calls this code.
import error
import server/api_keys
import server/http { Response, SignedIn }
import server/members { Members }
import server/private_rows { Private }
import ./access
import ./manifest_routes
import ./plan_routes
import ./report { Report }
import ./state { Revision, State }

// Each GET that reads a manifest, with its team's id and its query. Add a case for a new one.
pub type Get = manifest(Text) | plan(Text, List<Text>) | plan_for_build(List<Text>)

type Outcome = replied(Response) | planned(Report) | refused(error.Error)

fn outcome_of(state: State, everyone: Members, caller: SignedIn<Text>, get: Get) -> Outcome {
  match get {
    :manifest(team) => Outcome.replied(manifest_routes.manifest_reply(state, caller, team))
    :plan(team, without) => Outcome.planned(plan_routes.plan_reply(state, caller, team, without))
    :plan_for_build(without) => Outcome.planned(
      plan_routes.current_plan(state, access.as_pipeline(everyone, caller), without)
    )
  } catch refusal {
    :refused(refusal)
  }
}

// Saving, changing or removing a team's manifest makes no difference to a reply or a refusal,
// unless the caller is one of that team's people or keys.
pub fn hidden_manifest_changes_no_reply(
  edit state: State,
  everyone: Members,
  caller: SignedIn<Text>,
  get: Get,
  team: Str,
  other: Private<Revision>?,
) -> ProofOnly<Bool> fails nothing {
  claim result

  is_teams_key = api_keys.team_of(everyone, caller) is some(owner) and owner == team
  if is_teams_key or state.role(caller.id, team) is not none { return proof_only(true) }

  before = outcome_of(state, everyone, caller, get)
  if other is some(row) { state.manifests.put(team, row) } else { state.manifests.remove(team) }
  after = outcome_of(state, everyone, caller, get)
  proof_only(identical(before, after))
}
