import json
import smtp
import ./letters { folding_pairs }

// Returns the name that a relay looks up for this domain.
fn looked_up(domain: Str) -> Text? {
  (try smtp.Address.parse_international("a@{domain}")).with_ascii_domain().as_str().lower_ascii()
}

test "any two addresses that could be one account have their mail sent to one domain" {
  mailbox = each("bo", "zoë")
  for (letter, folded) in folding_pairs() {
    for (one, other) in [("{letter}.gr", "{folded}.gr"), ("α{letter}.gr", "α{folded}.gr")] {
      if Email.of("{mailbox}@{one}") is not none and Email.of("{mailbox}@{other}") is not none {
        expect looked_up(one) == looked_up(other)
      }
    }
  }
}

// Returns the recipient that a relay is given, or none if a sign-up or an invitation would refuse
// this address.
fn recipient_of(email: Str) -> Text? {
  accepted = try json.try_decode<Addressee>(json.object().put("email", email).finish())
  address = smtp.Address.parse_international(accepted.email) else panic("it can't be mailed")
  copy address.with_ascii_domain().as_str()
}

test "two addresses that can be invited as one account are one mailbox, but for ASCII case" {
  for (letter, folded) in folding_pairs() {
    one = recipient_of("a{letter}@example.com") else continue
    other = recipient_of("a{folded}@example.com") else continue
    expect one.lower_ascii() == other.lower_ascii()
  }
}

test "any mailbox that can sign up or be invited is one that a relay takes without SMTPUTF8" (
  mailbox: [Char; 2],
) {
  domain = each("example.com", "müller.de")
  if recipient_of("{mailbox[0]}o{mailbox[1]}@{domain}") is some(recipient) {
    expect recipient.bytes.is_ascii()
  }
}

test "an account's address may be in any script and case" {
  for email in [
    "Ann@Example.COM", "zoë@MÜLLER.de", "οδυσσέας@ΑΘΗΝΑ.gr", "a@straße.de", "用户@例子.cn",
  ] {
    expect Email.of(email) is not none
  }
}
