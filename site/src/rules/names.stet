// Compares companies' names as they look.
import unicode

// Names count as the same if they differ only by their case, the width of their letters, the length
// of a run of spaces, or characters that can't be seen.
pub fn name_key(name: Str) -> Text {
  var seen = ""
  for letter in name.chars {
    if not has_no_width(letter) { seen.push_char(letter) }
  }

  unicode.name_key(unicode.words(unicode.nfkc(seen)).join(" "))
}

// An accent takes no room either, but it can be seen.
fn has_no_width(letter: Char) -> Bool {
  unicode.is_default_ignorable(letter)
    or (unicode.category(letter) is :control | :format and not letter.is_space())
}

pub fn is_blank_name(name: Str) -> Bool { name_key(name).is_empty() }
