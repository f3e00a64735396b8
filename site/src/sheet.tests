import ./rules/fraction { Fraction }
import ./rules/group { LotSize, Price, Terms }
import ./rules/helpers { Sketch, group_of, listed_group, with_drawn_terms, with_lots, with_terms }

const header = "Company,Issued,Profit"

fn problem_with(text: Str) -> Text {
  _ = read_group(text) catch bad { return bad.message }
  "none"
}

test "a group reads back as it was written" (sketch: Sketch) {
  expect read_group(write(sketch.group())) == sketch.group()
}

test "awkward names and a loss read back as they were written" {
  var group = Group()
  for name in ["=1+1", "Mori, \"Ltd\"", "海洋商事", "007", "Held by A", "'Tis", "A, -B", "a;b;c"] {
    group.add(Details { name, issued: 10, profit: -3 })
  }

  for owner in 1..group.size() { group.hold(owner, 0, 1) }
  expect read_group(write(group)) == group
}

table Piece  | text: Str {
  letter     | "A"
  digit      | "7"
  space      | " "
  wide_space | "\u{3000}"
  tab        | "\t"
  comma      | ","
  semicolon  | ";"
  bar        | "|"
  quote      | "\""
  apostrophe | "'"
  equals     | "="
  minus      | "-"
  at_sign    | "@"
  prefix     | "Held by "
  mark       | "\u{feff}"
}

test "any name that's made of three awkward pieces reads back as it was written" {
  for first in Piece.all {
    for second in Piece.all {
      for third in Piece.all {
        var group = group_of(1, [])
        name = "{first.text}{second.text}{third.text}"
        group.add(Details { name: name.trim(), issued: 10, profit: -3 }) catch _ { continue }
        group.hold(1, 0, 60)
        expect read_group(write(group)) == group
      }
    }
  }
}

test "names that are full of another separator don't hide the commas" {
  for separator in [";", "|", "\t"] {
    var group = Group()
    for name in ["A B C D", "E F G H"] {
      group.add(Details { name: name.replace(" ", separator), issued: 10 })
    }

    expect read_group(write(group)) == group
  }
}

test "a sheet made by hand may have percentages, gaps and owners in any order" {
  text = "company;Issued;Profit;C;A;\nA;100;1,000;0;0\n;;\nB;100;1000;25%;60\nC;100;1000\n"
  expect read_group(text) == group_of(3, [(2, 1, 25), (0, 1, 60)])
}

test "a sheet may have any usual separator, quotes and blank rows at the top" {
  for separator in [",", ";", "\t", "|"] {
    text = "\u{feff},,\n\n\"Company\",Issued,Profit,A\nA,100,1000\nB,100,1000,60\n"
    expect read_group(text.replace(",", separator)) == group_of(2, [(0, 1, 60)])
  }
}

test "a sheet that breaks a rule says where" {
  expect problem_with("{header},A,B\nA,100,0\nB,100,0\nC,100,0,60,41")
    == "B’s holding in C: That would exceed the issued shares. This holding can be 40 shares at most."
  expect problem_with("{header},Z\nA,100,0\n") == "Z: It has a column, but no row."
  expect problem_with("{header},A,a\nA,100,0\n") == "a: It has two columns."
  expect problem_with("{header}\nA,100,0\nA,5,0") == "A: Another company has that name."
  expect problem_with("{header}\nA,100,0,5") == "A: One of its holdings has no owner above it."
  expect problem_with("{header}\nA\n").starts_with("A: Issued shares")
  expect problem_with("{header}\n\"A") == "Line 2 isn’t valid CSV."
  expect problem_with("A,100,0").starts_with("Its columns have to begin with Company")
  expect problem_with("") == "It’s empty."
}

test "no text makes the reader panic" (text: Text) {
  for end in ["", "\n"] { _ = problem_with("{header},A\nA,1,1\n{text}{end}") }
}

test "a sheet whose figures are under other headings is refused, and isn't misread" {
  for text in [
    "Company,Issued shares,Held by A,Held by B\nA,100,,\nB,100,60,",
    "Company,Own profit (millions of yen),Issued shares,Held by A\nA,900,100\nB,900,100,60",
    "Company,Issued shares,Own profit (yen)\nA,100,5000000",
  ] {
    expect problem_with(text).starts_with("Its columns have to begin with Company")
  }
}

test "whichever columns a sheet has, in any order, each figure is read by its heading or not at all" {
  // Each column has its heading, and then its cells for A and B. Any of them could pass for
  // another.
  columns = [
    ("Issued shares", "100", "200"),
    ("Own profit (millions of yen)", "300", "400"),
    ("Held by A", "", "60"),
    ("Held by B", "5", ""),
    ("Revenue", "700", "800"),
  ]

  var opened = 0
  for count in 1..=4 {
    for choice in 0..5.pow(count) {
      picked = List.filled_by(count, at => choice / 5.pow(at) % 5)
      text = [
        "Company,{picked.map(at => Text(columns[at].0)).join(",")}",
        "A,{picked.map(at => Text(columns[at].1)).join(",")}",
        "B,{picked.map(at => Text(columns[at].2)).join(",")}",
      ].join("\n")
      group = read_group(text) catch _ { continue }
      expect group.companies.map(it => (it.issued, it.profit)) == [(100, 300), (200, 400)]
      expect group.held(0, 1) == if picked.has(2) { 60 } else { 0 }
      expect group.held(1, 0) == if picked.has(3) { 5 } else { 0 }
      opened += 1
    }
  }

  // Those have the two figures first, and then neither owner, either one, or both in either order.
  expect opened == 5
}

// Excel saves a number as it shows it, which is in 11 characters at most (stet doc csv).
fn saved_by_excel(text: Str) -> Text {
  var out = csv.Writer.for_programs(',')
  for row in csv.rows(text, ',') catch _ { panic("it isn't CSV") } {
    out.write_row(row.map(cell => if cell.size > 11 and cell.to_float() is not none {
      "{cell.first_bytes(1)}.{cell[1..6]}E+{cell.size - 1}"
    } else {
      cell
    }))
  }

  out.take_text()
}

test "figures of any length outlast being saved by Excel" {
  for digits in 0..=12 {
    (issued, profit) = (10.pow(digits), -(10.pow(min(digits, 9))))
    var group = group_of(2, [(0, 1, issued - 1), (1, 0, 1)], issued: issued)
    terms = Terms { price: Price.of(issued - 1), not_for_sale: issued - 1 }
    group.amend(0, Details { name: "A", issued, profit, terms })
    expect read_group(saved_by_excel(write(group))) == group
  }
}

fn sheet_with(holding: Str, issued: Int) -> Text { "{header},A\nA,100,0\nB,{issued},0,{holding}" }

test "a percentage that rounding would change is refused, with the whole shares on either side" {
  for (percent, issued, sides) in [
    ("50.4%", 100, "50 and 51"),
    ("0.5%", 100, "0 and 1"),
    ("33.33%", 300, "99 and 100"),
    ("25.01%", 100, "25 and 26"),
    ("50.00001%", 1_000_000, "500,000 and 500,001"),
    ("0.001%", 100, "0 and 1"),
  ] {
    expect problem_with(sheet_with(percent, issued))
      == "A’s holding in B: That’s between {sides} shares, and rounding down would change it. Give the number of shares."
  }
}

test "a percentage that rounding hardly touches is opened" {
  for (percent, issued, shares) in [
    ("25.009%", 100, 25),
    ("66.67%", 3, 2),
    ("27.5%", 1_506_288_107, 414_229_229),
    ("100%", 200, 200),
    ("0%", 200, 0),
    ("50%", 1_000_001, 500_000),
  ] {
    expect read_group(sheet_with(percent, issued)).held(0, 1) == shares
  }
}

test "a hair over 100% isn't taken for all the shares" {
  for percent in ["100.001%", "100.4%"] {
    expect problem_with(sheet_with(percent, 200))
      == "A’s holding in B: That would exceed the issued shares. This holding can be 200 shares at most."
  }
}

// Works in exact parts of the company, and so shares no arithmetic with the reader.
fn expect_faithful(millionths: Int, issued: Issued) {
  (stated, half) = (Fraction(millionths, 100_000_000), Fraction(1, 2))
  nearest = stated.times_whole(issued).rounded()
  below = if stated.is_less_than(Fraction(nearest, issued)) { nearest - 1 } else { nearest }
  kept = Fraction(below, issued)
  is_faithful = stated.minus(kept).is_less_than(Fraction(1, 10_000))
    and half.is_less_than(stated) == half.is_less_than(kept)
    and stated.is_zero() == kept.is_zero()

  text = sheet_with("{millionths / 1_000_000}.{(millionths % 1_000_000).zero_pad(6)}%", issued)
  if Fraction(1).is_less_than(stated) {
    expect problem_with(text).starts_with("A’s holding in B: ")
  } else if is_faithful {
    expect read_group(text).held(0, 1) == below
  } else {
    expect problem_with(text).contains(" {below.with_commas()} and {(below + 1).with_commas()} ")
  }
}

test "a percentage is opened just when whole shares say the same" (
  large: Issued,
  small: u8,
  drawn: u32,
) {
  for issued in [large, Int(small) + 1] {
    for shares in [0, 1, issued / 2, issued / 2 + 1, issued, Int(drawn) % issued] {
      millionths = Fraction(shares, issued).times_whole(100_000_000).rounded()
      for nudge in [-1, 0, 1, 9_999, 10_000, 10_001] {
        expect_faithful(max(millionths + nudge, 0), issued)
      }
    }
  }
}

test "prices, shares not for sale and lot sizes read back as they were written" (
  sketch: Sketch,
  seed: u16,
  price: Price,
  lot_sizes: [LotSize; 5],
) {
  priced = with_terms(with_drawn_terms(sketch.group(), seed), 0, price)
  for group in [priced, with_lots(priced, lot_sizes)] { expect read_group(write(group)) == group }
}

test "the price, the shares not for sale and the lot size are written after the first three columns" {
  rows = csv.rows(write(with_terms(listed_group(), 3, 1200_50, 2499)), ',')
  expect rows.map(row => row.join(",")) == [
    "Company,Issued shares,Own profit (millions of yen),Share price (yen),Not for sale,Lot size,Held by P,Held by H,Held by K,Held by T",
    "P,1000,100,,,,,,,",
    "H,1000,200,50000,,100,400,,,",
    "K,100000,-300,20,,100,45000,,,",
    "T,10000,5000,1200.50,2499,100,3000,2500,1500,",
  ]
}

test "a column of terms is read anywhere after the first three" {
  columns = [
    ("Share price (yen)", "12.5"), (" not for SALE", "25%"), ("A", "60"), ("", ""),
    ("lot SIZE ", "10"),
  ]
  for choice in 0..5.pow(5) {
    picked = Set.of(List.filled_by(5, at => choice / 5.pow(at) % 5))
    var top = Text(header), row = "B,100,1000"
    for at in picked {
      top.add(",{columns[at].0}")
      row.add(",{columns[at].1}")
    }

    held = group_of(2, [(0, 1, if picked.has(2) { 60 } else { 0 })])
    expect read_group("{top}\nA,100,1000\n{row}") == with_terms(
      with_lots(held, [1, if picked.has(4) { 10 } else { 1 }]),
      1,
      if picked.has(0) { 12_50 } else { none },
      if picked.has(1) { 25 } else { 0 },
    )
  }
}

test "a bad price or count is refused by its company and column" {
  start = "{header},Not for sale,Share price (yen),A\nA,100,0\nB,100,0"
  for price in ["0", "−5", "-5", "1.234", "\"100,000,000.01\""] {
    expect problem_with("{start},,{price}\n") == "B, Share price (yen): {words.unreadable_price}"
  }

  for (cells, problem) in [
    (
      "50.4%",
      "That’s between 50 and 51 shares, and rounding down would change it. Give the number of shares.",
    ),
    ("some", "Type a whole number of shares, or a percentage such as 25%."),
    (
      "41,,60",
      "At most 40 shares can be not for sale, since the group holds 60 of the 100 issued.",
    ),
    (
      "100.001%",
      "At most 100 shares can be not for sale, since the group holds 0 of the 100 issued.",
    ),
  ] {
    expect problem_with("{start},{cells}\n") == "B, Not for sale: {problem}"
  }

  expect problem_with("{header},Not for sale,Not for sale\nA,1,1\n")
    == "Not for sale: It has two columns."
}

test "a lot size that isn't a whole number from 1 to 1,000 is refused by its company and column" {
  start = "{header},A,Lot size\nA,100,1000\nB,100,1000,60"
  for cell in ["0", "−100", "-100", "2.5", "50%", "1001", "\"1,001\""] {
    expect problem_with("{start},{cell}") == "B, Lot size: {words.unreadable_lot_size}"
  }

  for (cell, size) in [("", 1), ("\u{3000}", 1), ("1", 1), ("1000", 1000), ("\"1,000\"", 1000)] {
    expect read_group("{start},{cell}") == with_lots(group_of(2, [(0, 1, 60)]), [1, size])
  }

  expect problem_with("{header},Lot size,Lot size\nA,1,1\n") == "Lot size: It has two columns."
}

test "a company that's named like a column of terms keeps its holdings, in a new file or an older one" {
  name = each("Not for sale", "Share price (yen)", "Lot size")
  var group = group_of(1, [])
  group.add(Details { name, issued: 100, profit: 1000 })
  group.hold(1, 0, 60)
  for heading in [Text(name), "Held by {name}"] {
    expect read_group("{header},{heading}\nA,100,1000,60\n{name},100,1000\n") == group
  }

  priced = with_lots(with_terms(group, 0, 5, 7), [10, 1])
  expect read_group(write(priced)) == priced
}

test "a refusal for rounding names the company whose majority was lost, and not one that it controls" {
  text = "{header},P,S,T\nP,1000,0\nS,1000,0,100%\nU,10001,0,,,60%\nT,9999,0,30.01%,20%\n"
  expect problem_with(text).starts_with("T: As written, P controls it")
}

test "a share that's written twice over doesn't open a closed circle" {
  // The share that rounding frees in A is also X's, so none is left outside.
  text = "{header},A,B,C,X\nX,10,0\nA,1000001,0,,60%,40%,1\nB,10,0,10\nC,10,0,10\n"
  expect problem_with(text).starts_with("A: As written, a closed circle holds all its shares")
  expect problem_with(text.replace("C,10,0,10", "C,10,0,9")) == "none"
}

test "a name or a heading that can't be seen is blank" {
  unseen = each("\u{200b}", "\u{200e} \u{ad}")
  expect problem_with("{header}\n{unseen},100,0\n") == "Give the company a name."
  expect read_group("{header},{unseen}\nA,100,1000,\n") == group_of(1, [])
}

test "a short row is taken for a cut only if it's the last, and no line break follows it" {
  start = "{header},A,B\nA,100,1000\nB,100,1000,60"
  for end in ["\n", "\r\n", "\r", ",", "\n  ", "\n,,"] {
    expect read_group("{start}{end}") == group_of(2, [(0, 1, 60)])
  }

  for text in [start, "{start} ", "{header}\nA,100", "{header}\n\"A\n\"", "{header},\nA,100,10"] {
    expect problem_with(text).starts_with("It seems to be cut short")
  }

  expect read_group(header) == Group()
}

test "a download that's cut anywhere after its headings is refused, or opens as the same group" (
  sketch: Sketch,
  seed: u16,
  last_name: Piece,
) {
  var named = listed_group()
  named.add(Details {
    name: "Z{last_name.text}商",
    issued: 1000,
    profit: -5,
    terms: Terms { price: 1200_50, not_for_sale: 10, lot_size: 100 },
  })

  named.hold(3, 4, 250)
  for group in [with_drawn_terms(sketch.group(), seed), named] {
    whole = write(group)
    for size in (whole.find('\r') else panic("it has a row of headings"))..=whole.size {
      opened = read_group(whole.first_bytes(size)) catch _ { continue }
      expect opened == group
    }
  }
}
