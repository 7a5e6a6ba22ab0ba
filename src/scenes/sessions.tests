// Logging in and out.
import server/scenarios { TestClient, wait }
import ./samples { one_driver }
import ./steps { add_pipeline, add_team, log_in, sign_up, with_server }

test "a 21st login ends the session that was used least recently" with scenarios {
  with_server(() => {
    var sessions: List<TestClient> = [sign_up("ann")]
    for _ in 1..20 { sessions.push(log_in("ann")) }
    wait(1h)
    expect sessions[0].get("/teams").status() == 200

    sessions.push(log_in("ann"))
    for at, session in sessions {
      expect session.get("/teams").status() == if at == 1 { 401 } else { 200 }
    }
  })
}

test "a logout ends that session, and no other session or key" with scenarios {
  with_server(() => {
    (first, second) = (sign_up("bo"), log_in("bo"))
    team = add_team(first)
    (pipeline, _) = add_pipeline(second, team)
    expect first.put("{team}/manifest", one_driver("wifi")).status() == 200

    expect second.post("/logout", "").status() == 204
    expect second.post("/teams", `{"name":"Routers"}`).status() == 401
    expect first.post("/teams", `{"name":"Routers"}`).status() == 201
    expect pipeline.get("/plan").text_at("chosen.0.name") == "wifi"
  })
}
