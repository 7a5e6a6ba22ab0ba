// Helpers for the tests of addresses. They share no code with the checks that those test.
import smtp
import unicode

// Each letter that has another case, with the one that it folds to.
pub fn folding_pairs() -> List<(Char, Char)> {
  var pairs = List<(Char, Char)>()
  for number in 0..=0x10FFFF {
    letter = Char.of(u32(number)) else continue
    if unicode.fold_char(letter) != letter { pairs.push((letter, unicode.fold_char(letter))) }
  }

  pairs
}

// Returns the recipient that a relay is given, with its ASCII letters in lower case.
pub fn recipient_of(email: Str) -> Text? {
  (try smtp.Address.parse_international(email)).with_ascii_domain().as_str().lower_ascii()
}
