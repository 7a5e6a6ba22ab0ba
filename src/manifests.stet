// The routes for a team's manifest and its plan. A manifest is replaced whole, so a build never
// sees half of an edit.
import error
import json { Json }
import url
import server/api_keys
import server/http { Request, Response, SignedIn }
import server/private_rows { Private }
import server/verbs { Verbs }
import ./access { Viewer }
import ./manifest { Manifest, max_json_bytes }
import ./refusals { bad_field }
import ./report { Report }
import ./state { database, Revision, State }

pub fn add_routes(edit router: http.Router<Text>) {
  router.read("GET /teams/:team/manifest", show)
  router.read("GET /teams/:team/plan", show_plan)
  router.with(
    http.Options { caller_kinds: ["team_key"] },
    group => group.read("GET /plan", plan_for_build),
  )
  router.with(http.Options { max_body: max_json_bytes, cpu: 1s }, group => {
    group.with_errors(
      refusals.reply_naming_rivals,
      inner => inner.write("PUT /teams/:team/manifest", replace_manifest),
    )
  })
}

fn current_revision(state: State, viewer: Viewer) -> Revision {
  viewer.revision(state)
    else fail error.new(404, "The team has no manifest yet.", code: "no_manifest")
}

fn version_of(revision_id: Str) -> http.Version { http.Version { tag: revision_id } }

fn show(caller: SignedIn<Text>, request: Request, team: Str) -> Response {
  database.read(request, state => manifest_reply(state, caller, team))
}

pub fn manifest_reply(state: State, caller: SignedIn<Text>, team: Str) -> Response {
  revision = current_revision(state, access.as_member(state, caller, team, :use_team))
  http.json_of(200, revision.manifest).header("etag", version_of(revision.id).etag())
}

data Saved is Json { revision: Text }

// With If-Match, an edit can't overwrite one that a colleague has made since it was read.
fn replace_manifest(
  caller: SignedIn<Text>,
  request: Request,
  team: Str,
  manifest: Manifest,
) -> Response {
  database.write(request, caller, (state, tx) => {
    manifest.validate()  // The proof of `State.rules` needs this inside the change.
    current = access.as_writer(state, tx, team, :use_team).revision(state)
    if request.check_preconditions(current.map(revision => version_of(revision.id))) is not :full {
      fail error.new(412, "The manifest has changed since you read it.", code: "stale")
    }

    id = tx.new_id()
    state.manifests.put(team, Private(team, Revision { id, manifest }))
    http.json_of(200, Saved { revision: id }).header("etag", version_of(id).etag())
  })
}

// `without` names the drivers to leave out of this one plan.
data PlanQuery is http.Query { without: List<Text> = [] }

// A `PlanQuery` skips any other parameter, so a misspelled `without` would ship the driver.
fn refuse_other_parameters(request: Request) {
  query = request.target().cut('?').1 else ""
  if url.parse_query(query).any(parameter => parameter.name != "without") {
    fail bad_field("without", "is the only parameter")
  }
}

fn show_plan(caller: SignedIn<Text>, request: Request, team: Str, query: PlanQuery) -> Report {
  claim if succeeds {
    any current_plan(_, viewer, without) returned made {
      viewer.is_for(team) and without == query.without and made == result
    }
  }

  refuse_other_parameters(request)
  database.read(request, state => plan_reply(state, caller, team, query.without))
}

pub fn plan_reply(state: State, caller: SignedIn<Text>, team: Str, without: [Text]) -> Report {
  current_plan(state, access.as_member(state, caller, team, :use_team), without)
}

fn plan_for_build(caller: SignedIn<Text>, request: Request, query: PlanQuery) -> Report {
  claim if succeeds {
    any current_plan(_, viewer, without) returned made {
      without == query.without
        and made == result
        and any access.as_pipeline(everyone, _) returned _ {
          api_keys.team_of(everyone, caller) is some(team) and viewer.is_for(team)
        }
    }
  }

  pipeline = access.as_pipeline(database.members(), caller)
  refuse_other_parameters(request)
  database.read(request, state => current_plan(state, pipeline, query.without))
}

pub fn current_plan(state: State, viewer: Viewer, without: [Text]) -> Report {
  claim if viewer.saved_revision(state) is some(saved) and may_exclude(saved.manifest, without) {
    succeeds and result == report.report_on(saved.manifest, saved.id, without)
  } else {
    fails
  }

  revision = current_revision(state, viewer)
  validate_without(revision.manifest, without)
  report.report_on(revision.manifest, revision.id, without)
}

const max_without = 20

spec fn may_exclude(manifest: Manifest, without: [Text]) -> Bool {
  without.size <= 20 and every name in without {
    any driver in manifest.drivers { driver.name == name }
  }
}

// An unlisted name may be a typo, which would ship the driver that was meant to stay out. The
// refusal gives its position, since a message is logged.
fn validate_without(manifest: Manifest, without: [Text]) {
  if without.size > max_without { fail bad_field("without", "can have at most 20 values") }

  if without.find_where(name => not manifest.drivers.any(driver => driver.name == name))
      is some(bad) {
    fail bad_field("without", "value {bad + 1} has to name a listed driver")
  }
}
