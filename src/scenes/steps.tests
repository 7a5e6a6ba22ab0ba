// The steps that scenes share. A scene runs the real server on a simulated network, disk and clock.
// In these, someone's `name` is the part of their address before @example.com.
import json
import server/scenarios {
  Reply, TestClient, anonymous, as_user, becomes_true, checkpoint, last_as_reply,
  mail_relay_address,
}
import ../main

pub fn mail_settings() -> List<Text> {
  [
    "SMTP={mail_relay_address("smtp")}",
    "MAIL_FROM=planner@example.com",
    "PUBLIC_URL=https://planner.example.com",
  ]
}

pub fn with_server(scene: fn()) { scenarios.run(main.main, settings: mail_settings(), scene) }

pub fn addressee(email: Str) -> Text { json.object().put("email", email).finish() }

pub fn address_of(name: Str) -> Text { addressee("{name}@example.com") }

pub fn code_in(message: Reply) -> Text {
  (message.body.cut_text("https://planner.example.com/choose-password#").1
    else panic("there's no link")).trim()
}

// Runs `step`, and returns the code in the link that it has mailed to this address.
pub fn code_mailed_to(email: Str, step: fn()) -> Text {
  since = checkpoint()
  step()
  expect becomes_true(20s, () => not since.outgoing_calls("MAIL {email}").is_empty())
  code_in(last_as_reply(since.outgoing_calls("MAIL {email}")))
}

pub fn mailed_code(name: Str, step: fn()) -> Text { code_mailed_to("{name}@example.com", step) }

pub fn ask_for_code(path: Str, name: Str) -> Text {
  mailed_code(name, () => {
    expect anonymous().post(path, address_of(name)).status() == 202
  })
}

pub fn set_password(code: Str, password: Str) -> Reply {
  anonymous().post("/password", json.object().put("code", code).put("password", password).finish())
}

pub fn submit_form(code: Str, password: Str) -> Reply {
  anonymous().post("/choose-password", "code={code}&password={password.percent_encode()}", :form)
}

pub fn try_login_at(email: Str, password: Str) -> Reply {
  anonymous().post("/login", json.object().put("email", email).put("password", password).finish())
}

pub fn try_login(name: Str, password: Str) -> Reply { try_login_at("{name}@example.com", password) }

pub fn log_in(name: Str) -> TestClient {
  as_user(name).with_login(try_login(name, "{name} password"))
}

pub fn sign_up(name: Str) -> TestClient {
  expect set_password(ask_for_code("/signup", name), "{name} password").status() == 204
  log_in(name)
}

// Returns the new team's path.
pub fn add_team(owner: TestClient) -> Text {
  id = owner.post("/teams", json.object().put("name", "{owner.name}'s team").finish()).text_at("id")
  "/teams/{id}"
}

// Runs the server, and gives the scene Ann, who is logged in, and the path of a team that she owns.
pub fn with_team(scene: fn(TestClient, Str)) { with_server(() => as_new_owner(scene)) }

pub fn as_new_owner(scene: fn(TestClient, Str)) {
  ann = sign_up("ann")
  scene(ann, add_team(ann))
}

// Returns the engineer's path.
pub fn invite(owner: TestClient, team: Str, name: Str) -> Text {
  expect owner.post("{team}/engineers", address_of(name)).status() == 204
  "{team}/engineers/{name}@example.com"
}

// Invites someone who has no account, and has them set a password. Returns them and their path.
pub fn add_engineer(owner: TestClient, team: Str, name: Str) -> (TestClient, Text) {
  var path = ""
  code = mailed_code(name, () => { path = invite(owner, team, name) })
  expect set_password(code, "{name} password").status() == 204
  (log_in(name), path)
}

pub fn request_key(client: TestClient, team: Str, password: Str) -> Reply {
  client.post(
    "{team}/keys",
    json.object().put("label", "{client.name}'s CI").put("password", password).finish(),
  )
}

// Returns a pipeline that has a new key, and the key's path.
pub fn add_pipeline(owner: TestClient, team: Str) -> (TestClient, Text) {
  made = request_key(owner, team, "{owner.name} password")
  pipeline = as_user("{owner.name}-ci").with_header("authorization", "Bearer {made.text_at("key")}")
  (pipeline, "{team}/keys/{made.text_at("id")}")
}
