// These are the four ways to write an i, letters that hold one, and accents that may follow it.
const pieces = "IiıİíÍịỊïﬁjeß\u{307}\u{301}\u{323}\u{328}\u{345}\u{ad} ".char_list()

type Piece = Int where 0 <= it < pieces.size
type Pieces = List<Piece> where it.size <= 4

fn spell(drawn: [Piece]) -> Text { drawn.map(at => "{pieces[at]}").join("") }

test "I, i, ı and İ are one letter, whatever is beside them" (before: Pieces, after: Pieces) {
  (start, end) = (spell(before), spell(after))
  for letter in "Iıİ".chars {
    expect name_key("{start}{letter}{end}") == name_key("{start}i{end}")
  }

  for letter in "íịïl".chars {
    expect name_key("{start}{letter}{end}") != name_key("{start}i{end}")
  }
}

test "names that are the same by Unicode's default rules are the same name" (drawn: Pieces) {
  name = spell(drawn).replace("\u{ad}", "")
  expect name_key(unicode.name_key(name)) == name_key(name)
}

test "every letter is the same in upper and lower case" {
  for code in 0..0x2_0000 {  // No letter after these has a case.
    letter = Char.of(u32(code)) else continue
    if not (unicode.is_upper(letter) or unicode.is_lower(letter)) { continue }
    expect name_key(unicode.upper("{letter}")) == name_key("{letter}")
    expect name_key(unicode.lower("{letter}")) == name_key("{letter}")
  }
}

test "a dot above any other letter counts" {
  expect name_key("iż") != name_key("iz") and name_key("iė") != name_key("ie")
}
