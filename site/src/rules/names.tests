import ./group { Details, Group, Refusal }

table Glyph          | text: Str   | looks: Str {
  letter             | "a"         | "a"
  wide_capital       | "Ａ"        | "a"
  cyrillic           | "\u{430}"   | "z"
  accent             | "\u{301}"   | "'"
  space              | " "         | " "
  no_break_space     | "\u{a0}"    | " "
  wide_space         | "\u{3000}"  | " "
  tab                | "\t"        | " "
  zero_width_space   | "\u{200b}"  | ""
  word_joiner        | "\u{2060}"  | ""
  byte_order_mark    | "\u{feff}"  | ""
  soft_hyphen        | "\u{ad}"    | ""
  direction_mark     | "\u{200e}"  | ""
  variation_selector | "\u{e0100}" | ""
  control            | "\u{7f}"    | ""
}

test "a name of any four glyphs is taken or blank just when it looks so" {
  set_time_limit(120s)
  known: List<Text> = ["a", "aa", "a a", "a aa", "a'"]
  var group = Group()
  for name in known {
    group.add(Details { name: name.replace("a'", "á"), issued: 1 })
  }

  count = Glyph.all.size
  for choice in 0..count.pow(4) {
    glyphs = List.filled_by(4, at => Glyph.all[choice / count.pow(at) % count])
    name = glyphs.map(it => Text(it.text)).join("")
    looks = glyphs.map(it => Text(it.looks)).join("").words().list().join(" ")
    expect (name, group.find(name)) == (name, known.find(looks))

    var larger = copy group
    if looks == "" {
      expect larger.add(Details { name, issued: 1 }) fails Refusal.name_is_blank
    } else if known.has(looks) {
      expect larger.add(Details { name, issued: 1 }) fails Refusal.name_is_taken
    } else {
      expect larger.add(Details { name, issued: 1 }) succeeds
    }
  }
}
