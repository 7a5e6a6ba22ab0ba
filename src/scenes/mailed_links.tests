// The links that set a password: who is mailed one, and how long it works.
import tasks
import server/scenarios {
  anonymous, checkpoint, consistently, day, last_as_reply, power_loss, set_peer, start, wait,
}
import ./steps {
  add_team, address_of, ask_for_code, code_in, invite, log_in, mailed_code, set_password, sign_up,
  submit_form, try_login, with_server, with_team,
}

test "an account opens only by its mailed link, which works once" with scenarios {
  with_server(() => {
    since = checkpoint()
    code = ask_for_code("/signup", "ann")
    expect try_login("ann", "ann password").status() == 401
    expect set_password("0".repeat(code.size), "ann password").status() == 403
    expect set_password(code, "short").status() == 400

    statuses = simulate(
      only: [],
      () => tasks.map_index(2, i => set_password(code, "ann password {i}").status()),
    )
    expect statuses.sorted() == [204, 403]
    for i, status in statuses {
      expect try_login("ann", "ann password {i}").status() == if status == 204 { 200 } else { 401 }
    }

    expect since.places_reached(code) == [:mail("ann@example.com")]
  })
}

test "signing up again doesn't fill an inbox or touch an account that's in use" with scenarios {
  with_server(() => {
    _ = sign_up("ann")
    wait(1h)
    code = ask_for_code("/signup", "bo")
    since = checkpoint()
    for name in ["ann", "ANN", "bo"] {
      expect anonymous().post("/signup", address_of(name)).status() == 202
    }

    expect consistently(20s, () => since.outgoing_calls("MAIL").is_empty())
    expect try_login("ann", "ann password").status() == 200
    expect set_password(code, "bo password").status() == 204
    expect anonymous().post("/signup", `{"email":"cy"}`).text_at("field") == "email"
  })
}

test "someone whose first link has expired can sign up again" with scenarios {
  with_server(() => {
    code = ask_for_code("/signup", "ann")
    wait(8 * day)
    expect set_password(code, "ann password").status() == 403
    _ = sign_up("ann")
  })
}

test "a reset for an address with no account sends nothing, and doesn't delay a sign-up"
    with scenarios {
  with_server(() => {
    since = checkpoint()
    reply = anonymous().post("/forgot", address_of("nobody"))
    expect reply.status() == 202 and reply.body == ""
    expect consistently(20s, () => since.outgoing_calls("MAIL").is_empty())
    _ = ask_for_code("/signup", "nobody")
  })
}

test "a reset link lasts an hour, and ends the old password and its sessions" with scenarios {
  with_server(() => {
    ann = sign_up("ann")
    late = ask_for_code("/forgot", "ann")
    wait(61m)
    expect set_password(late, "a newer password").status() == 403

    expect set_password(ask_for_code("/forgot", "ann"), "a newer password").status() == 204
    expect ann.post("/teams", `{"name":"Routers"}`).status() == 401
    expect try_login("ann", "ann password").status() == 401
    expect try_login("ann", "a newer password").status() == 200
    expect anonymous().post("/forgot", address_of("nobody")).status() == 202
  })
}

test "once a reset link is used, another can be asked for at once" with scenarios {
  with_server(() => {
    _ = sign_up("ann")
    expect set_password(ask_for_code("/forgot", "ann"), "a newer password").status() == 204
    expect submit_form(ask_for_code("/forgot", "ann"), "a third password").status() == 200
    _ = ask_for_code("/forgot", "ann")
  })
}

test "resets that are asked for at once send one link, even if the power then fails"
    with scenarios {
  with_server(() => {
    if each(true, false) { _ = sign_up("ann") } else { _ = ask_for_code("/signup", "ann") }
    wait(11m, jumps: 2)
    set_peer("smtp", :down, optional: true)  // The power may fail before the mail's first try.
    since = checkpoint()
    statuses = simulate(
      only: [],
      () => tasks.map_index(3, _ => anonymous().post("/forgot", address_of("ann")).status()),
    )
    expect statuses == [202, 202, 202]

    power_loss()
    set_peer("smtp", :ok)
    start([])
    wait(1m)
    mails = since.outgoing_calls("MAIL ann@example.com")
    expect mails.size == 1
    expect set_password(code_in(last_as_reply(mails)), "a newer password").status() == 204
  })
}

test "a first link works until its week is up, and a reset link until its hour is" with scenarios {
  with_server(() => {
    (ann_code, bo_code) = (ask_for_code("/signup", "ann"), ask_for_code("/signup", "bo"))
    wait(7 * day - 1m)
    expect set_password(ann_code, "ann password").status() == 204
    wait(2m)
    expect set_password(bo_code, "bo password").status() == 403

    reset_code = ask_for_code("/forgot", "ann")
    wait(59m)
    expect set_password(reset_code, "a newer password").status() == 204
  })
}

test "asking again sends nothing for ten minutes, and then a link that ends the older one"
    with scenarios {
  with_server(() => {
    (path, has_password) = each(("/signup", false), ("/forgot", false), ("/forgot", true))
    if has_password { _ = sign_up("ann") } else { _ = ask_for_code("/signup", "ann") }
    wait(11m)
    older = ask_for_code(path, "ann")

    wait(9m)
    since = checkpoint()
    expect anonymous().post(path, address_of("ann")).status() == 202
    expect consistently(20s, () => since.outgoing_calls("MAIL").is_empty())

    wait(1m)
    newer = ask_for_code(path, "ann")
    expect set_password(older, "a newer password").status() == 403
    expect set_password(newer, "a newer password").status() == 204
  })
}

test "the link's page sets a password, and says what went wrong" with scenarios {
  with_server(() => {
    code = ask_for_code("/signup", "ann")
    expect anonymous().get("/choose-password").contains("New password")

    // The form comes back with its code, so they can try again.
    too_short = submit_form(code, "short")
    expect too_short.status() == 400 and too_short.contains(code)

    expect submit_form(code, "ann password").contains("Your password is set.")
    used = submit_form(code, "another password")
    expect used.status() == 403 and used.contains("Ask for a new one.")
    expect try_login("ann", "ann password").status() == 200
  })
}

test "a second invitation ends the first link, but not the first team's invitation" with scenarios {
  with_team((ann, team) => {
    other_team = add_team(ann)
    older = mailed_code("bo", () => { _ = invite(ann, team, "bo") })
    wait(11m)
    newer = mailed_code("bo", () => { _ = invite(ann, other_team, "bo") })
    expect set_password(older, "bo password").status() == 403
    expect set_password(newer, "bo password").status() == 204
    expect log_in("bo").get("/teams").int_at("teams.size") == 2
  })
}

test "asking for a reset replaces an expired first link, and leaves their teams as they were"
    with scenarios {
  with_team((ann, team) => {
    at_first = checkpoint()
    expired = mailed_code("bo", () => { _ = invite(ann, team, "bo") })
    first_mail = last_as_reply(at_first.outgoing_calls("MAIL"))
    wait(8 * day)
    expect set_password(expired, "bo password").status() == 403
    is_removed = each(false, true)
    if is_removed {
      expect ann.delete("{team}/engineers/bo@example.com").status() == 204
    }

    since = checkpoint()
    code = ask_for_code("/forgot", "bo")
    new_mail = last_as_reply(since.outgoing_calls("MAIL"))
    expect new_mail.header("subject") == first_mail.header("subject")
    expect new_mail.body == first_mail.body.replace(expired, code)

    wait(5m)
    expect anonymous().post("/forgot", address_of("bo")).status() == 202
    wait(2 * day)
    expect since.outgoing_calls("MAIL").size == 1
    expect set_password(expired, "bo password").status() == 403
    expect set_password(code, "bo password").status() == 204

    bo = log_in("bo")
    expect bo.get("/teams").int_at("teams.size") == if is_removed { 0 } else { 1 }
    expect bo.get(team).status() == if is_removed { 404 } else { 200 }
  })
}

type LinkStep = sign_up | invite | forgot | use_link | wait_minutes | wait_days

// Returns the codes that this step has mailed.
fn codes_mailed_by(step: fn()) -> List<Text> {
  since = checkpoint()
  step()
  wait(5s)
  since.outgoing_calls("MAIL").map(call => code_in(last_as_reply([call])))
}

test "whatever came before, a reset gets anyone with an account a link that works" (
  history: [LinkStep; 6],
) with scenarios {
  set_time_limit(5m)
  with_team((ann, team) => {
    var has_account = false, has_password = false
    var newest: Text? = none, age = 0s  // This is Bo's newest link, until he uses it.
    for step in history[..] + [:wait_minutes, :forgot, :use_link] {
      codes = codes_mailed_by(() => match step {
        :sign_up => expect anonymous().post("/signup", address_of("bo")).status() == 202
        :invite => _ = invite(log_in("ann"), team, "bo")
        :forgot => expect anonymous().post("/forgot", address_of("bo")).status() == 202
        :use_link => if newest.take() is some(code) {
          works = age < if has_password { 1h } else { 7 * day }
          expect set_password(code, "bo password").status() == if works { 204 } else { 403 }
          has_password = has_password or works
        }
        :wait_minutes => {
          wait(11m, jumps: 2)
          age += 11m
        }
        :wait_days => {
          wait(8 * day, jumps: 2)
          age += 8 * day
        }
      })

      is_owed = match step {
        :sign_up | :invite => not has_password
        :forgot => has_account
        else => false
      }

      expect codes.size == if is_owed and (newest is none or age > 10m) { 1 } else { 0 }
      if codes.first() is some(code) { (has_account, newest, age) = (true, some(code), 0s) }
    }

    expect try_login("bo", "bo password").status() == if has_account { 200 } else { 401 }
  })
}

test "an invitation outlasts a relay that's down and a power failure" with scenarios {
  with_team((ann, team) => {
    set_peer("smtp", :down)
    _ = invite(ann, team, "bo")
    wait(1s)
    power_loss()
    code = mailed_code("bo", () => {
      set_peer("smtp", :ok)
      start([])
    })

    expect set_password(code, "bo password").status() == 204
    expect log_in("bo").get(team).status() == 200
  })
}
