import unicode

expect read_issued(" 1,200,000 ") == 1_200_000
expect read_issued("１２，０００") == 12_000
expect read_profit("") == 0
expect read_holding("1,500", 10) == 1500
expect read_holding("12.5 %", 1000) == 125
expect read_holding("５０％", 101) == 50

test "what isn't a count of shares is refused" {
  for text in ["", "0", "-5", "1.5", "1,5", ",100", "1000,000", "12x", "1,000,000,000,001"] {
    expect read_issued(text) is none
  }

  expect read_issued("9".repeat(30)) is none
}

test "a loss may have any of its usual signs" {
  for sign in ["-", "−", "－", "▲", "△"] { expect read_profit("{sign}1,200") == -1200 }
  expect read_profit("--5") is none and read_profit("-") is none
}

test "a percentage can't be negative or vast" {
  for text in ["-1%", "%", "9000000000000%"] { expect read_holding(text, 1_000_000) is none }
}

test "a number reads back as the page writes it" (issued: Issued, profit: Profit) {
  expect read_issued(issued.with_commas()) == issued
  expect read_profit(profit.with_commas()) == profit
}

test "a percentage is rounded down, so that half is never a majority" (
  issued: Issued,
  hundredths: u16,
) {
  expect read_holding("50%", issued) == issued / 2
  expect read_holding("100%", issued) == issued
  expect read_holding("{hundredths % 100}.{(hundredths / 100 % 100).zero_pad(2)}%", issued)
    == issued * Int(hundredths % 100 * 100 + hundredths / 100 % 100) / 10_000
}

test "a percentage with too many decimals is refused, and isn't rounded up" {
  expect read_holding("49.999999%", 1_000_000_000) == 499_999_990
  expect read_holding("49.9999999%", 1_000_000_000) is none
}

test "a price is from a sen to a hundred million yen, with two decimals at most" {
  for (text, sen) in [
    ("0.01", 1), ("20", 20_00), ("1,200.5", 1200_50), (" １２００．０５ ", 1200_05),
    ("100,000,000.00", 100_000_000_00),
  ] {
    expect read_price(text) == sen
  }

  for text in [
    "", "0", "0.00", "-5", "−5", "1.234", "1.500", "100,000,000.01", "1,5", "1.", "1.-5", "1.2.3",
    "5%",
  ] {
    expect read_price(text) is none
  }

  expect read_price("9".repeat(18)) is none
}

test "a lot size is a whole number from 1 to 1,000" {
  for (text, size) in [("1", 1), (" １００ ", 100), ("1000", 1000), ("1,000", 1000)] {
    expect read_lot_size(text) == size
  }

  for text in ["", "0", "-100", "−100", "2.5", "50%", "1,001", "1,00", "9".repeat(30)] {
    expect read_lot_size(text) is none
  }
}

// What each kind of field makes of a whole number, leaving out those that refuse it. With 100
// shares issued, a percentage comes to as many shares.
fn readings_of(text: Str) -> List<Int> {
  readings: List<Int?> = [
    read_issued(text),
    read_profit(text)?.abs(),
    read_price("{text}.00").map(sen => sen / 100),
    read_lot_size(text),
    read_holding(text, 100),
    read_holding("{text}.0%", 100),
  ]
  readings.filter_map(it => it)
}

fn is_read_as_written(mark: Char) -> Bool {
  (before, after) = (readings_of("{mark}6"), readings_of("6{mark}"))
  if "0123456789０１２３４５６７８９".chars.list().find(mark) is some(at) {
    return before == List.filled(6, at % 10 * 10 + 6) and after == List.filled(6, 60 + at % 10)
  }

  // Any other numeral is refused, even after the point, and alone it doesn't pass for a blank.
  if unicode.category(mark) is :decimal_number | :letter_number | :other_number {
    return before + after + readings_of("{mark}") == []
      and read_price("6.5{mark}") is none
      and read_holding("6.5{mark}%", 1000) is none
      and not is_blank("{mark}")
  }

  // A space or a sign may be passed over.
  (before + after).all(it => it == 6)
}

test "of all the characters, only ordinary and full-width digits are read as digits" {
  set_time_limit(120s)
  var misread = ""
  for code in 0..=0x10ffff {
    mark = Char.of(u32(code)) else continue
    if unicode.category(mark) is :unassigned | :private_use { continue }
    if not is_read_as_written(mark) { misread.push_char(mark) }
  }

  expect misread == ""
}
