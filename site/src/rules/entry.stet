// Reads numbers as an analyst would type them, including from a Japanese keyboard.
import unicode
import ./group { Issued, Profit, Shares }

type Percent = Decimal(6)

pub fn read_issued(text: Str) -> Issued? { Issued.of(try read_whole(plain(text))) }

// Japanese accounts mark a loss with a triangle. A blank is no profit.
pub fn read_profit(text: Str) -> Profit? {
  typed = plain(text)
  if typed.is_empty() { return 0 }

  for sign in ["-", "−", "▲", "△"] {
    if typed.strip_prefix(sign) is some(digits) { return Profit.of(-(try read_whole(digits))) }
  }

  Profit.of(try read_whole(typed))
}

// Reads a number of shares, or a percentage of those issued, which is rounded down to whole shares.
pub fn read_holding(text: Str, issued: Issued) -> Shares? {
  // No more than the whole company passes for a holding that it has room for.
  claim if percent_in(text) is some(percent) and result is some(shares) {
    (shares > issued) == (percent > 100)
  }

  typed = plain(text)
  number = typed.strip_suffix("%") else return Shares.of(try read_whole(typed))
  percent = try Percent.read(number.trim())
  if percent < 0 { return none }
  Shares.of(try percent.units.mul_div(issued, 100_000_000, :down))
}

fn percent_in(text: Str) -> Percent? { Percent.read((try plain(text).strip_suffix("%")).trim()) }

fn plain(text: Str) -> Text { unicode.nfkc(text).trim() }

// Commas have to come between thousands, so that "1,5" isn't taken for fifteen.
fn read_whole(text: Str) -> Int? {
  groups = text.split(',').list()
  if groups.size > 1
      and (groups[0].size is not 1..=3 or groups[1..].any(group => group.size != 3)) {
    return none
  }

  groups.join("").parse_digits(10)
}
