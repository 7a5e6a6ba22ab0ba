// Making, using and revoking a team's keys.
import json
import server/scenarios {
  TestClient, anonymous, as_user, count_writes_containing, power_loss, start, wait,
}
import ./samples { one_driver, with_rival }
import ./steps {
  add_engineer, add_pipeline, add_team, ask_for_code, request_key, set_password, sign_up, try_login,
  with_team,
}

test "a key gets its own team's plan and nothing else, until it's revoked" with scenarios {
  with_team((ann, team) => {
    other_team = add_team(ann)
    (pipeline, key_path) = add_pipeline(ann, team)
    expect ann.put("{other_team}/manifest", one_driver("audio")).status() == 200
    expect pipeline.get("/plan").status() == 404
    expect ann.put("{team}/manifest", with_rival("wifi")).status() == 200

    power_loss()
    start([])
    expect pipeline.get("/plan").body == ann.get("{team}/plan").body
    expect pipeline.get("{team}/manifest").status() == 401
    expect pipeline.put("{team}/manifest", one_driver("audio")).status() == 401
    expect pipeline.post("/teams", `{"name":"Routers"}`).status() == 401
    expect anonymous().get("/plan").status() == 401 and ann.get("/plan").status() == 401

    expect ann.delete(key_path.replace(team, other_team)).status() == 404
    expect ann.delete(key_path).status() == 204
    expect pipeline.get("/plan").status() == 401
  })
}

test "only the owner makes a key, with their password, and it's shown once" with scenarios {
  with_team((ann, team) => {
    (bo, _) = add_engineer(ann, team, "bo")
    expect request_key(bo, team, "bo password").status() == 403
    expect request_key(sign_up("cy"), team, "cy password").status() == 404
    expect request_key(ann, team, "a wrong guess").status() == 403

    key = request_key(ann, team, "ann password").text_at("key")
    listed = ann.get("{team}/keys")
    expect listed.int_at("keys.size") == 1 and not listed.contains(key)
    expect count_writes_containing(key) == 0
  })
}

test "a reset of the owner's password leaves the team's keys working" with scenarios {
  with_team((ann, team) => {
    (pipeline, key_path) = add_pipeline(ann, team)
    expect ann.put("{team}/manifest", one_driver("wifi")).status() == 200

    expect set_password(ask_for_code("/forgot", "ann"), "a newer password").status() == 204
    expect ann.get("{team}/keys").status() == 401
    expect pipeline.get("/plan").text_at("chosen.0.name") == "wifi"

    // After a stolen password, the owner can still find the key and revoke it.
    ann_again = as_user("ann").with_login(try_login("ann", "a newer password"))
    expect key_path == "{team}/keys/{ann_again.get("{team}/keys").text_at("keys.0.id")}"
    expect ann_again.delete(key_path).status() == 204
    expect pipeline.get("/plan").status() == 401
  })
}

// Returns the names of the fields that the list of keys has for the one at this path.
fn listed_fields(owner: TestClient, team: Str, key_path: Str) -> List<Text> {
  keys = json.decode<List<Map<Text, Text>>>(owner.get("{team}/keys").json_at("keys"))
  key = keys.first_where(fields => key_path == "{team}/keys/{fields.get("id") else ""}")
    else panic("the key isn't listed")
  key.keys()
}

test "a key is listed with when it was last used, once it has been" with scenarios {
  with_team((ann, team) => {
    expect ann.put("{team}/manifest", one_driver("wifi")).status() == 200
    (pipeline, used) = add_pipeline(ann, team)
    (_, unused) = add_pipeline(ann, team)
    expect listed_fields(ann, team, used) == ["id", "label", "created_at"]

    expect pipeline.get("/plan").status() == 200
    wait(2m)
    expect listed_fields(ann, team, used) == ["id", "label", "created_at", "last_used_at"]
    expect listed_fields(ann, team, unused) == ["id", "label", "created_at"]
  })
}
