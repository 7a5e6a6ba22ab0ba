import ./address_helpers { folding_pairs, recipient_of }

test "any two addresses that could be one account have their mail sent to one domain" {
  mailbox = each("bo", "zoë")
  for (letter, folded) in folding_pairs() {
    for (one, other) in [("{letter}.gr", "{folded}.gr"), ("α{letter}.gr", "α{folded}.gr")] {
      if Email.of("{mailbox}@{one}") is not none and Email.of("{mailbox}@{other}") is not none {
        // A domain is converted only beside a mailbox that's ASCII.
        expect recipient_of("a@{one}") == recipient_of("a@{other}")
      }
    }
  }
}

// Returns none if a sign-up or an invitation would refuse this address.
fn recipient_if_accepted(email: Str) -> Text? {
  accepted = try json.try_decode<Addressee>(json.object().put("email", email).finish())
  recipient = recipient_of(accepted.email) else panic("it can't be mailed")
  recipient
}

test "two addresses that can be invited as one account are one mailbox, but for ASCII case" {
  for (letter, folded) in folding_pairs() {
    one = recipient_if_accepted("a{letter}@example.com") else continue
    other = recipient_if_accepted("a{folded}@example.com") else continue
    expect one == other
  }
}

test "any mailbox that can sign up or be invited is one that a relay takes without SMTPUTF8" (
  mailbox: [Char; 2],
) {
  domain = each("example.com", "müller.de")
  if recipient_if_accepted("{mailbox[0]}o{mailbox[1]}@{domain}") is some(recipient) {
    expect recipient.bytes.is_ascii()
  }
}

test "an account's address may be in any script and case" {
  for email in [
    "Ann@Example.COM", "zoë@MÜLLER.de", "οδυσσέας@ΑΘΗΝΑ.gr", "a@straße.de", "用户@例子.cn",
  ] {
    expect Email.of(email) is not none
  }
}
