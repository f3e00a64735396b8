// SVG can't end a line with an ellipsis by itself, so a name's width on its card is estimated.
import unicode

pub fn shortened(name: Str, room: F64) -> Text {
  if width_of(name) <= room { return name }

  var kept = ""
  for letter in unicode.graphemes(name) {
    if width_of("{kept}{letter}…") > room { break }
    kept.add(letter)
  }

  "{kept.trim()}…"
}

fn width_of(text: Str) -> F64 {
  var width = 0.0
  for letter in text.chars {
    width += match letter {
      'M' | 'W' | 'm' | 'w' | '…' => 14.0
      ' ' | 'I' | 'i' | 'l' | 't' | '.' | ',' => 4.5
      'A'..='Z' => 11.0
      else => 7.75 * F64(unicode.char_width(letter))
    }
  }

  width
}

expect shortened("Tsubame Motors", 140.0) == "Tsubame Motors"
expect shortened("KAIYO TRADING COMPANY", 140.0) == "KAIYO TRADING…"
expect shortened("海洋商事株式会社東京本店", 140.0) == "海洋商事株式会社…"
