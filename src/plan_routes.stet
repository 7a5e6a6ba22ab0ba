// The two routes that give a team's plan, one for its people and one for its keys, and the checks
// of their query.
import url
import server/api_keys
import server/http { Request, SignedIn }
import server/verbs { Verbs }
import ./access { Viewer }
import ./manifest { Manifest }
import ./refusals { bad_field }
import ./report { Report }
import ./state { database, State }

pub fn add_routes(edit router: http.Router<Text>) {
  router.read("GET /teams/:team/plan", show_plan)
  router.with(
    http.Options { caller_kinds: ["team_key"] },
    group => group.read("GET /plan", plan_for_build),
  )
}

// `without` names the drivers to leave out of this one plan.
data PlanQuery is http.Query { without: List<Text> = [] }

// A `PlanQuery` skips any other parameter, so a misspelled `without` would ship the driver.
fn refuse_other_parameters(request: Request) {
  query = request.target().cut('?').1 else ""
  if url.parse_query(query).any(parameter => parameter.name != "without") {
    fail bad_field("without", "is the only parameter")
  }
}

fn show_plan(caller: SignedIn<Text>, request: Request, team: Str, query: PlanQuery) -> Report {
  claim if succeeds {
    any current_plan(_, viewer, without) returned made {
      viewer.is_for(team) and without == query.without and made == result
    }
  }

  refuse_other_parameters(request)
  database.read(request, state => plan_reply(state, caller, team, query.without))
}

pub fn plan_reply(state: State, caller: SignedIn<Text>, team: Str, without: [Text]) -> Report {
  current_plan(state, access.as_member(state, caller, team, :use_team), without)
}

fn plan_for_build(caller: SignedIn<Text>, request: Request, query: PlanQuery) -> Report {
  claim if succeeds {
    any current_plan(_, viewer, without) returned made {
      without == query.without
        and made == result
        and any access.as_pipeline(everyone, _) returned _ {
          api_keys.team_of(everyone, caller) is some(team) and viewer.is_for(team)
        }
    }
  }

  pipeline = access.as_pipeline(database.members(), caller)
  refuse_other_parameters(request)
  database.read(request, state => current_plan(state, pipeline, query.without))
}

pub fn current_plan(state: State, viewer: Viewer, without: [Text]) -> Report {
  claim if viewer.saved_revision(state) is some(saved) and may_exclude(saved.manifest, without) {
    succeeds and result == report.report_on(saved.manifest, saved.id, without)
  } else {
    fails
  }

  revision = viewer.required_revision(state)
  validate_without(revision.manifest, without)
  report.report_on(revision.manifest, revision.id, without)
}

const max_without = 20

spec fn may_exclude(manifest: Manifest, without: [Text]) -> Bool {
  without.size <= 20 and every name in without {
    any driver in manifest.drivers { driver.name == name }
  }
}

// An unlisted name may be a typo, which would ship the driver that was meant to stay out. The
// refusal gives its position, since a message is logged.
fn validate_without(manifest: Manifest, without: [Text]) {
  if without.size > max_without { fail bad_field("without", "can have at most 20 values") }

  if without.find_where(name => not manifest.drivers.any(driver => driver.name == name))
      is some(bad) {
    fail bad_field("without", "value {bad + 1} has to name a listed driver")
  }
}
