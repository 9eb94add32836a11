// The ids, names and summaries that staff type, and when two names are the same.
//
// `Name` and `Summary` are stored, so they have to admit all that was ever saved. A request has the
// stricter `TypedName` and `TypedSummary`.
import unicode

// Staff choose each id, so that a chain of them can be read as it is.
pub type Id = Text
  where 1 <= it.size <= 40 and it.bytes.all(byte => byte is 'a'..='z' | '0'..='9' | '-'),
    "must be 1 to 40 lower-case letters, digits or hyphens"

pub type Name = Text
  where not unicode.trim(it).is_empty() and it.char_count() <= 200, "must be 1 to 200 characters"

pub type TypedName = Name
  where not looks_blank(it), "must be 1 to 200 characters",
    not it.chars.any(char => unicode.category(char) is :control), "can't have a control character"

pub type Summary = Text
  where not it.is_blank() and it.char_count() <= 2_000, "must be 1 to 2,000 characters"

pub type TypedSummary = Summary where not looks_blank(it), "must be 1 to 2,000 characters"

fn is_invisible(char: Char) -> Bool {
  char is '\u{ad}' | '\u{200b}'..='\u{200d}' | '\u{2060}' | '\u{feff}'
}

fn looks_blank(text: Str) -> Bool {
  text.chars.all(char => char.is_space() or is_invisible(char))
}

// Names with the same key are the same name.
pub fn name_key(name: Str) -> Text {
  var visible = ""
  for char in name.chars {
    if not is_invisible(char) { visible.push_char(char) }
  }

  with_one_i(unicode.name_key(unicode.words(visible).join(" ")))
}

// Unicode's default key keeps ı apart from i, and has İ as an i with a dot above. This has them all
// as i.
fn with_one_i(key: Str) -> Text {
  dot_above = '\u{307}'
  var merged = "", is_on_i = false
  for char in unicode.nfd(key.replace("ı", "i")).chars {
    if is_on_i and char == dot_above { continue }
    merged.push_char(char)

    // An accent that sorts before the dot, as one below the letter does, may come between them.
    is_on_i = char == 'i' or (is_on_i and unicode.nfd("{dot_above}{char}") == "{char}{dot_above}")
  }

  merged
}

// Whether another row's name stops the row with this id from having `name`. A row may keep its
// stored name, even one that clashes. `ids_with` finds rows by the key of their name.
pub fn is_name_taken(name: Str, id: Str, stored: Name?, ids_with: fn(Text) -> List<Text>) -> Bool {
  stored != name and ids_with(name_key(name)).any(other => other != id)
}
