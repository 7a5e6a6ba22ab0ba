// The scenes that try every route, and the set-up that needs main's private functions. The other
// scenes are in scenes/, by subject.
import json
import server/access_test { Customer }
import server/password_reset
import server/request_search
import server/scenarios { TestClient, anonymous }
import server/two_worlds
import server/verbs { Verbs }
import ./scenes/samples { one_driver, with_rival_and_library }
import ./scenes/steps {
  add_engineer, add_pipeline, add_team, as_new_owner, ask_for_code, log_in, mail_settings, sign_up,
  submit_form, with_server,
}

// The generated tests below find each route by themselves, starting from this.
fn set_up_customer(name: Str) -> Customer {
  _ = sign_up(name)
  expect submit_form(ask_for_code("/forgot", name), "{name} password").status() == 200
  (owner, spare) = (log_in(name), log_in(name))
  team = add_team(owner)
  expect owner.put("{team}/manifest", with_rival_and_library(name)).status() == 200
  (engineer, _) = add_engineer(owner, team, "{name}-engineer")
  (leaver, leaver_path) = add_engineer(owner, team, "{name}-leaver")
  (pipeline, _) = add_pipeline(owner, team)
  (old_pipeline, old_key_path) = add_pipeline(owner, team)
  Customer {
    people: [owner, engineer, pipeline],
    refused: [
      (engineer, "POST DELETE /teams/:team/engineers/*"),
      (engineer, "/teams/:team/keys/*"),
      (pipeline, "/teams/*"),
    ],
    leavers: [
      (spare, spare.new_request("POST", "/logout", "")),
      (leaver, owner.new_request("DELETE", leaver_path, "")),
      (old_pipeline, owner.new_request("DELETE", old_key_path, "")),
    ],
  }
}

test "each route keeps teams apart" with scenarios {
  set_time_limit(5m)
  access_test.run(with_server, set_up_customer)
}

test "no sequence of requests breaks a rule" (seed: request_search.Seed) with scenarios {
  set_time_limit(5m)
  request_search.run(with_server, seed, set_up_customer)
}

test "nobody else can tell that a team has a manifest" with scenarios {
  two_worlds.run(with_server, worlds => {
    (ann, other_team) = (sign_up("ann"), set_up_customer("bo").people)
    team = add_team(ann)
    (removed, removed_path) = add_engineer(ann, team, "cy")
    expect ann.delete(removed_path).status() == 204
    _ = worlds.secretly(
      owner: ann,
      outsiders: other_team + [removed, anonymous()],
      () => ann.put("{team}/manifest", one_driver("wifi")),
    )
  })
}

// Earlier builds took more addresses, and their accounts are still in the data. To make those, this
// server has a further route, which invites an address without checking it.
fn serve_with_unchecked_route() {
  mail_options = read_mail_settings()
  options = saved_state.Options { members: members.Options { names: :confirmed_emails } }
  with saved_state.Store = saved_state_disk.open(database, options), mail.Transport = open_relay() {
    http.serve("127.0.0.1", 8090, http.Config {}, sign_in, http.coded_errors, router => {
      add_routes(edit router, mail_options)
      router.write("POST /teams/:team/unchecked", add_unchecked)
    }, store: database.upkeep())
  }
}

data Unchecked is json.Json { email: Text }

fn add_unchecked(
  caller: http.SignedIn<Text>,
  request: http.Request,
  team: Str,
  new: Unchecked,
) -> http.Response {
  database.write(request, caller, (state, tx) => {
    member = tx.members.by_name(new.email)
      else password_reset.invite(edit tx, new.email, members.allowed_by_app(), database)
    state.add_engineer(team, member.id)
    http.empty(204)
  })
}

// Like `with_team`, on that server.
pub fn with_earlier_accounts(scene: fn(TestClient, Str)) {
  scenarios.run(
    () => {
      serve_with_unchecked_route() catch _ { return 1 }
      0
    },
    settings: mail_settings(),
    () => as_new_owner(scene),
  )
}
