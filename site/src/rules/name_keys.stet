// When two names count as the same, and when a search finds one.
import text_search
import unicode

// The text with one plain space for each run of spaces, and with straight quotes for curly ones.
fn plainly(text: Str) -> Text {
  var plain = "", is_after_space = false
  for letter in text.chars {
    match letter {
      '‘' | '’' => plain.add("'")
      '“' | '”' => plain.add(`"`)
      _ if letter.is_space() => if not is_after_space { plain.add(" ") }
      else => plain.push_char(letter)
    }

    is_after_space = letter.is_space()
  }

  plain
}

// Two names are the same just if they have the same key. It's never saved or shown.
pub fn name_key(name: Str) -> Text { unicode.name_key(plainly(name)) }

// A name's key, for proofs. It's none only if making the key would run out of memory.
pub spec fn key_of(name: Str) -> Text? {
  opaque
  if name_key(name) returns _ { some(name_key(name)) } else { none }
}

pub fn is_same_name(a: Str, b: Str) -> Bool {
  claim result == (key_of(a) == key_of(b))

  name_key(a) == name_key(b)
}

// Whether a search for what was typed finds this name. A search ignores accents too.
pub fn is_found(name: Str, typed: Str) -> Bool {
  text_search.contains(plainly(name), plainly(typed))
}
