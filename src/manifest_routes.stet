// The routes that read and save a team's manifest. It's replaced whole, so a build never sees half
// of an edit.
import error
import json { Json }
import server/http { Request, Response, SignedIn }
import server/private_rows { Private }
import server/verbs { Verbs }
import ./access
import ./manifest { Manifest, max_json_bytes }
import ./refusals
import ./state { database, Revision, State }

pub fn add_routes(edit router: http.Router<Text>) {
  router.read("GET /teams/:team/manifest", show)
  router.with(http.Options { max_body: max_json_bytes, cpu: 1s }, group => {
    group.with_errors(
      refusals.reply_naming_rivals,
      inner => inner.write("PUT /teams/:team/manifest", replace_manifest),
    )
  })
}

fn version_of(revision_id: Str) -> http.Version { http.Version { tag: revision_id } }

fn show(caller: SignedIn<Text>, request: Request, team: Str) -> Response {
  database.read(request, state => manifest_reply(state, caller, team))
}

pub fn manifest_reply(state: State, caller: SignedIn<Text>, team: Str) -> Response {
  revision = access.as_member(state, caller, team, :use_team).required_revision(state)
  http.json_of(200, revision.manifest).header("etag", version_of(revision.id).etag())
}

data Saved is Json { revision: Text }

// With If-Match, an edit can't overwrite one that a colleague has made since it was read.
fn replace_manifest(
  caller: SignedIn<Text>,
  request: Request,
  team: Str,
  manifest: Manifest,
) -> Response {
  database.write(request, caller, (state, tx) => {
    manifest.validate()  // The proof of `State.rules` needs this inside the change.
    current = access.as_writer(state, tx, team, :use_team).revision(state)
    if request.check_preconditions(current.map(revision => version_of(revision.id))) is not :full {
      fail error.new(412, "The manifest has changed since you read it.", code: "stale")
    }

    id = tx.new_id()
    state.manifests.put(team, Private(team, Revision { id, manifest }))
    http.json_of(200, Saved { revision: id }).header("etag", version_of(id).etag())
  })
}
