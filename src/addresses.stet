// What an email address may be, and how an account's address is shown.
import json { Json }
import smtp
import unicode
import server/account
import server/members { Members }
import ./refusals { bad_field }

// An address that may have an account.
pub type Email = Text
  where account.is_email(it), "has to be an email address",
    smtp.Address.parse_international(it) is not none, "isn't an address that mail can be sent to",
    has_unambiguous_domain(it), "has to have its domain in ASCII, as in xn--mxa8ab.gr"

// An address that may sign up or be invited. Beyond ASCII, nothing says which mailboxes a host
// keeps apart, and a relay may not take them. Some accounts are older than this rule.
pub type NewEmail = Email where it.cut('@').0.is_ascii(), "can have only ASCII before its @"

// Accounts are matched without case, and that joins a few letters that domain names keep apart,
// such as ς and σ. Someone at one domain could then hold the account of someone at the other.
fn has_unambiguous_domain(email: Str) -> Bool {
  domain = email.cut('@').1 else return false
  ascii_form(domain) == ascii_form(unicode.fold_simple(domain))
}

// An account that's older than that rule may be found by an address at another domain. Call this
// before an invitation lets it in.
pub fn refuse_look_alike(everyone: Members, member_id: Str) {
  member = everyone.get(member_id) else panic("accounts are never removed")
  if not has_unambiguous_domain(member.name) {
    fail bad_field("email", "has to have its domain in ASCII, as in xn--mxa8ab.gr")
  }
}

// The mailbox is a stand-in, since smtp converts a domain only beside one that's ASCII.
fn ascii_form(domain: Str) -> Text? {
  (try smtp.Address.parse_international("a@{domain}")).with_ascii_domain().as_str().lower_ascii()
}

// Returns a member's address in lower case, since the spelling that it was first given in would
// tell whoever invites them that they had an account. Folding a letter such as ſ gives another
// account's address, so then only the ASCII letters are lowered.
pub fn shown_address(everyone: Members, member_id: Str) -> Text {
  member = everyone.get(member_id) else panic("accounts are never removed")
  folded = unicode.fold_simple(member.name)
  is_theirs = everyone.by_name(folded) is some(found) and found.id == member_id
  if is_theirs { folded } else { member.name.lower_ascii() }
}

pub data Addressee is Json { email: NewEmail }
