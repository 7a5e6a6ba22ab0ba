// Which addresses are accepted, how they're shown, and that a look-alike lets nobody in.
import server/scenarios {
  Reply, TestClient, anonymous, as_user, becomes_true, checkpoint, consistently, wait,
}
import ../address_helpers { folding_pairs, recipient_of }
import ../addresses { NewEmail }
import ../main { with_earlier_accounts }
import ./samples { one_driver }
import ./steps {
  add_engineer, add_team, addressee, code_mailed_to, set_password, sign_up, try_login, try_login_at,
  with_server, with_team,
}

test "a team and a login show each address in lower case" with scenarios {
  with_team((ann, team) => {
    (_, path) = add_engineer(ann, team, "Bo")
    expect ann.get(team).text_at("engineers.0") == "bo@example.com"
    expect try_login("BO", "Bo password").text_at("email") == "bo@example.com"
    expect ann.delete(path).status() == 204
  })
}

fn remove_as_shown(owner: TestClient, team: Str, at: Int) -> Reply {
  shown = owner.get(team).text_at("engineers.{at}")
  owner.delete("{team}/engineers/{shown.percent_encode()}")
}

fn invite_unchecked(owner: TestClient, team: Str, email: Str) {
  expect owner.post("{team}/unchecked", addressee(email)).status() == 204
}

// Invites this address as an earlier build would, and has its holder set a password.
fn add_earlier_engineer(owner: TestClient, team: Str, email: Str) -> TestClient {
  code = code_mailed_to(email, () => invite_unchecked(owner, team, email))
  expect set_password(code, "an old password").status() == 204
  as_user("earlier").with_login(try_login_at(email, "an old password"))
}

test "an engineer whose address has a long s isn't mistaken for one with an s" with scenarios {
  with_earlier_accounts((ann, team) => {
    (sam, _) = add_engineer(ann, team, "sam")
    eve = add_earlier_engineer(ann, team, "ſam@example.com")
    expect remove_as_shown(ann, team, 1).status() == 204
    expect eve.get(team).status() == 404 and sam.get(team).status() == 200
  })
}

test "whatever its letters, an engineer's address is shown in one spelling, which removes them"
    with scenarios {
  with_earlier_accounts((ann, team) => {
    for pairs in folding_pairs().chunks(16) {
      typed = pairs.map(pair => "{pair.0}").join("")
      folded = pairs.map(pair => "{pair.1}").join("")
      invite_unchecked(ann, team, "{typed}@example.com")
      invite_unchecked(ann, team, "{folded}@example.com")
      listed = ann.get(team)
      count = listed.int_at("engineers.size")
      if count == 1 {
        expect listed.text_at("engineers.0") == "{folded}@example.com"
      }

      expect remove_as_shown(ann, team, 0).status() == 204
      if count == 2 {
        expect ann.delete("{team}/engineers/{folded.percent_encode()}@example.com").status() == 204
      }

      expect ann.get(team).int_at("engineers.size") == 0
    }
  })
}

test "an invitation doesn't let in someone whose mailbox is spelled alike" with scenarios {
  with_earlier_accounts((ann, team) => {
    bo = sign_up("bo")
    eve = add_earlier_engineer(bo, add_team(bo), "νικοσ@example.gr")
    _ = ann.post("{team}/engineers", addressee("νικος@example.gr"))
    expect eve.get(team).status() == 404
  })
}

test "an earlier account that isn't ASCII before its @ still works, but can't be invited"
    with scenarios {
  with_earlier_accounts((ann, team) => {
    other_team = add_team(ann)
    spellings = ["νικοσ@example.gr", "νικος@example.gr"]
    refusal = ann.post("{other_team}/engineers", addressee(spellings[0]))
    _ = add_earlier_engineer(ann, team, spellings[0])
    expect ann.put("{team}/manifest", one_driver("wifi")).status() == 200

    code = code_mailed_to(spellings[0], () => {
      expect anonymous().post("/forgot", addressee(spellings[0])).status() == 202
    })

    expect set_password(code, "a newer password").status() == 204
    nikos = as_user("nikos").with_login(try_login_at(spellings[0], "a newer password"))
    expect nikos.get("{team}/manifest").status() == 200

    for email in spellings {
      for reply in [
        ann.post("{other_team}/engineers", addressee(email)),
        anonymous().post("/signup", addressee(email)),
      ] {
        expect reply.status() == 400 and reply.body == refusal.body
      }
    }

    expect nikos.get(other_team).status() == 404
    expect remove_as_shown(each(ann, nikos), team, 0).status() == 204
    expect nikos.get(team).status() == 404
  })
}

test "a sign-up or an invitation is refused unless its address is ASCII before the @"
    with scenarios {
  with_team((ann, team) => {
    (client, path, accepted) = each((anonymous(), "/signup", 202), (ann, "{team}/engineers", 204))
    since = checkpoint()
    for email in [
      "νικοσ@example.gr", "νικος@example.gr", "ΝΙΚΟΣ@example.gr", "zoë@example.com",
      "ſam@example.com", "bo@σας.gr",
    ] {
      refusal = client.post(path, addressee(email))
      expect refusal.status() == 400 and refusal.text_at("field") == "email"
    }

    expect consistently(20s, () => since.outgoing_calls("MAIL").is_empty())
    expect ann.get(team).int_at("engineers.size") == 0

    for (email, recipient) in [
      ("bo@müller.de", "bo@xn--mller-kva.de"),
      ("Cy@Example.COM", "Cy@Example.COM"),
    ] {
      _ = code_mailed_to(recipient, () => {
        expect client.post(path, addressee(email)).status() == accepted
      })
    }
  })
}

// σας.gr and σασ.gr are two domains, xn--mxa8ab.gr and xn--mxa9ab.gr, though they differ only as a
// letter's two lower cases.
test "an invitation doesn't let in someone at another domain that's spelled alike" with scenarios {
  with_team((ann, team) => {
    code = code_mailed_to("bo@xn--mxa9ab.gr", () => {
      expect anonymous().post("/signup", addressee("bo@σασ.gr")).status() == 202
    })

    expect set_password(code, "eve password").status() == 204
    eve = as_user("eve").with_login(try_login_at("bo@σασ.gr", "eve password"))

    _ = ann.post("{team}/engineers", addressee("bo@σας.gr"))
    expect eve.get(team).status() == 404

    // The real Bo can be invited by the ASCII form of his domain.
    _ = code_mailed_to("bo@xn--mxa8ab.gr", () => {
      expect ann.post("{team}/engineers", addressee("bo@xn--mxa8ab.gr")).status() == 204
    })

    expect eve.get(team).status() == 404
  })
}

test "an invitation doesn't let in an earlier account whose domain is now refused" with scenarios {
  with_earlier_accounts((ann, team) => {
    bo = sign_up("bo")
    _ = code_mailed_to("cy@xn--mxa8ab.gr", () => invite_unchecked(bo, add_team(bo), "cy@σας.gr"))
    refusal = ann.post("{team}/engineers", addressee("cy@σασ.gr"))
    expect ann.get(team).int_at("engineers.size") == 0
    expect refusal.status() == 400 and refusal.text_at("field") == "email"

    _ = code_mailed_to("cy@xn--mxa9ab.gr", () => {
      expect ann.post("{team}/engineers", addressee("cy@xn--mxa9ab.gr")).status() == 204
    })
  })
}

test "whatever an earlier account's letters, no invitation of another mailbox lets it in"
    with scenarios {
  with_earlier_accounts((ann, team) => {
    earlier_team = add_team(ann)
    form = each("NAME@example.gr", "bo@NAME.gr")
    var tried = 0
    for at, (letter, folded) in folding_pairs() {
      (held, given) = (form.replace("NAME", "{letter}{at}"), form.replace("NAME", "{folded}{at}"))
      if NewEmail.of(given) is none or recipient_of(held) == recipient_of(given) { continue }

      invite_unchecked(ann, earlier_team, held)
      expect ann.post("{team}/engineers", addressee(given)).status() is 204 | 400
      expect ann.delete("{team}/engineers/{held.percent_encode()}").status() == 404
      tried += 1
      if tried % 200 == 0 { wait(61m, jumps: 10) }  // That's the limit on invitations.
    }

    expect tried > 0
  })
}

// Addresses with each ASCII character in each part, and some with odd shapes.
fn odd_addresses() -> List<Text> {
  var addresses: List<Text> = [
    "bo@example。com",
    "bo@example.com。",
    "bo@{"b".repeat(64)}.com",
    "=?bo?=@example.com",
    "..@example.com",
    "bo/../cy@example.com",
    "bo/.@example.com",
    "zoë@müller.de",
    "bo@müller.de",
  ]
  for byte in u8(32)..127 {
    if byte.is_letter() or byte.is_digit() { continue }
    mark = Char(byte)
    addresses += ["b{mark}o@example.com", "{mark}bo@example.com", "bo@{mark}example.com"]
  }

  addresses
}

test "an invitation is either mailed, or refused with the field at fault" with scenarios {
  with_team((ann, team) => {
    for email in odd_addresses() {
      since = checkpoint()
      reply = ann.post("{team}/engineers", addressee(email))
      if reply.status() == 204 {
        expect becomes_true(20s, () => since.outgoing_calls("MAIL").size == 1)
      } else {
        expect reply.status() == 400 and reply.text_at("field") == "email"
      }
    }
  })
}

test "a domain with no ASCII form can sign up or be invited" with scenarios {
  with_team((ann, team) => {
    (client, path, accepted) = each((anonymous(), "/signup", 202), (ann, "{team}/engineers", 204))
    expect client.post(path, addressee("bo@i❤.ws")).status() == accepted
  })
}

test "a reset takes any address that may have an account, and no other" with scenarios {
  with_server(() => {
    since = checkpoint()
    for email in ["cy", "cy@σας.gr"] {
      refusal = anonymous().post("/forgot", addressee(email))
      expect refusal.status() == 400 and refusal.text_at("field") == "email"
    }

    expect anonymous().post("/forgot", addressee("zoë@example.com")).status() == 202
    expect consistently(20s, () => since.outgoing_calls("MAIL").is_empty())
  })
}

// Rule 13 in NOTES.md makes an exception only for an invitation.
test "an earlier account at a look-alike domain doesn't show in a sign-up or a reset"
    with scenarios {
  with_earlier_accounts((ann, team) => {
    invite_unchecked(ann, team, "cy@σας.gr")
    for path in ["/signup", "/forgot"] {
      expect anonymous().post(path, addressee("cy@σασ.gr")).status() == 202
    }

    refusal = ann.post("{team}/engineers", addressee("cy@σασ.gr"))
    expect refusal.text_at("message")
      == "email: has to have its domain in ASCII, as in xn--mxa8ab.gr"
    expect refusal.body == ann.post("{team}/engineers", addressee("cy@σας.gr")).body
  })
}
