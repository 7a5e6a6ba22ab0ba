// What an email address may be, and how an account's address is shown.
import json { Json }
import smtp
import unicode
import server/account
import server/members { Member, Members }
import ./refusals { bad_field }
import ./state { member_with_id }

// An address that may have an account.
pub type Email = Text
  where account.is_email(it), "has to be an email address",
    smtp.Address.parse_international(it) is not none, "isn't an address that mail can be sent to",
    has_unambiguous_domain(it), "has to have its domain in ASCII, as in xn--mxa8ab.gr"

// An address that may sign up or be invited. Beyond ASCII, nothing says which mailboxes a host
// keeps apart, and a relay may not take them. Some accounts are older than this rule.
pub type NewEmail = Email where it.cut('@').0.is_ascii(), "can have only ASCII before its @"

// Accounts are matched without case, and that joins a few letters that domain names keep apart,
// such as ς and σ. Someone at one domain could then hold the account of someone at the other.
fn has_unambiguous_domain(email: Str) -> Bool {
  domain = email.cut('@').1 else return false
  ascii_form(domain) == ascii_form(unicode.fold_simple(domain))
}

// The mailbox is a stand-in, since smtp converts a domain only beside one that's ASCII.
fn ascii_form(domain: Str) -> Text? {
  (try smtp.Address.parse_international("a@{domain}")).with_ascii_domain().as_str().lower_ascii()
}

// An account that's older than the rule on domains may be found by an address at another domain.
// This reads the account's own address as an `Email`, and fails as a request that sent it would.
pub fn refuse_look_alike(found: Member) {
  _ = json.decode<Email>(json.quote(found.name)) catch e {
    fail bad_field("email", e.reason_as_sentence())
  }
}

// Returns a member's address in lower case, since the spelling that it was first given in would
// tell whoever invites them that they had an account. Folding a letter such as ſ gives another
// account's address, so then only the ASCII letters are lowered.
pub fn shown_address(everyone: Members, member_id: Str) -> Text {
  member = member_with_id(everyone, member_id)
  folded = unicode.fold_simple(member.name)
  is_theirs = everyone.by_name(folded) is some(found) and found.id == member_id
  if is_theirs { folded } else { member.name.lower_ascii() }
}

pub data Addressee is Json { email: NewEmail }
