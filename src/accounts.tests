import smtp
import ./letters { folding_pairs }

// Returns the name that a relay looks up for this domain.
fn looked_up(domain: Str) -> Text? {
  (try smtp.Address.parse_international("a@{domain}")).with_ascii_domain().as_str().lower_ascii()
}

test "any two addresses that could be one account have their mail sent to one domain" {
  mailbox = each("bo", "zoë")
  for (letter, folded) in folding_pairs() {
    for (one, other) in [("{letter}.gr", "{folded}.gr"), ("α{letter}.gr", "α{folded}.gr")] {
      if Email.of("{mailbox}@{one}") is not none and Email.of("{mailbox}@{other}") is not none {
        expect looked_up(one) == looked_up(other)
      }
    }
  }
}

test "an address may be in any script and case" {
  for email in [
    "Ann@Example.COM", "zoë@MÜLLER.de", "οδυσσέας@ΑΘΗΝΑ.gr", "a@straße.de", "用户@例子.cn",
  ] {
    expect Email.of(email) is not none
  }
}
