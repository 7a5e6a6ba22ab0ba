// Logging in and out.
import server/scenarios { TestClient, wait }
import ./steps { log_in, sign_up, with_server }

test "a 21st login ends the session that was used least recently" with scenarios {
  with_server(() => {
    var sessions: List<TestClient> = [sign_up("ann")]
    for _ in 1..20 { sessions.push(log_in("ann")) }
    wait(1h)
    expect sessions[0].get("/teams").status() == 200

    sessions.push(log_in("ann"))
    for at, session in sessions {
      expect session.get("/teams").status() == if at == 1 { 401 } else { 200 }
    }
  })
}
