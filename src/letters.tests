// Letters for the tests of addresses.
import unicode

// Each letter that has another case, with the one that it folds to.
pub fn folding_pairs() -> List<(Char, Char)> {
  var pairs = List<(Char, Char)>()
  for number in 0..=0x10FFFF {
    letter = Char.of(u32(number)) else continue
    if unicode.fold_char(letter) != letter { pairs.push((letter, unicode.fold_char(letter))) }
  }

  pairs
}
