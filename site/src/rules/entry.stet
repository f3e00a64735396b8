// Reads numbers as an analyst would type them, including from a Japanese keyboard.
import unicode
import ./group { Issued, LotSize, Price, Profit, Shares, max_price }

type Percent = Decimal(6)

// These are in a Percent's units.
const whole_company = 100_000_000
const hundredth_of_a_point = 10_000

// A Percent's unit is one of `whole_company` equal parts of every share. So if a share is cut into
// just that many parts, a percentage's units times the issued shares is its exact size in parts.
pub const parts_per_share = whole_company

// The parts of a share that rounding took from one figure.
pub type Sliver = Int where 0 <= it < parts_per_share

// A figure in a file, exactly as it was written.
pub data Amount { shares: Shares = 0, sliver: Sliver = 0 }

// The percentage comes to more than `below` shares, and less than one more.
pub data BetweenShares { below: Shares }

pub fn read_issued(text: Str) -> Issued? { Issued.of(try read_whole(plain(text))) }

// Japanese accounts mark a loss with a triangle. A blank is no profit.
pub fn read_profit(text: Str) -> Profit? {
  typed = plain(text)
  if typed.is_empty() { return 0 }

  for sign in ["-", "−", "▲", "△"] {
    if typed.strip_prefix(sign) is some(digits) { return Profit.of(-(try read_whole(digits))) }
  }

  Profit.of(try read_whole(typed))
}

// Reads yen, with two decimals at most.
pub fn read_price(text: Str) -> Price? {
  typed = plain(text)
  (before_point, after_point) = typed.cut('.')
  (yen, decimals) = (try read_whole(before_point), after_point else "0")
  if yen > max_price / 100 or decimals.size is not 1..=2 { return none }
  Price.of(100 * yen + try decimals.pad_end(2, '0').parse_digits(10))
}

pub fn read_lot_size(text: Str) -> LotSize? { LotSize.of(try read_whole(plain(text))) }

// Reads a number of shares, or a percentage of those issued, which is rounded down to whole shares.
// One over 100% is rounded up, so that it's refused like any other holding that's too large.
pub fn read_holding(text: Str, issued: Issued) -> Shares? {
  // No more than the whole company passes for a holding that it has room for.
  claim if percent_in(text) is some(percent) and result is some(shares) {
    (shares > issued) == (percent > 100)
  }

  claim if percent_in(text) is some(percent) and 0 <= percent <= 100 {
    result is some(shares) and shares == percent.units * issued / whole_company
  }

  whole_shares(percent_in(text) else return read_count(text), issued)
}

// Nobody sees a file's counts before they're saved, so this fails if rounding would matter.
pub fn read_filed_holding(text: Str, issued: Issued) -> Amount? fails BetweenShares {
  claim if succeeds { result?.shares == read_holding(text, issued) }
  claim fails
    == (percent_in(text) is some(percent)
      and read_holding(text, issued) is some(shares)
      and (percent.units * issued - shares * whole_company >= hundredth_of_a_point * issued
        or (percent > 50 and 2 * shares <= issued)
        or (percent > 0 and shares == 0)))

  // It's more than half just when the file says so, and nothing just when the file says so.
  claim if succeeds and result?.shares is some(shares) and percent_in(text) is some(percent) {
    (2 * shares > issued) == (percent > 50) and (shares == 0) == (percent == 0)
  }

  // The sliver is exactly what was rounded off.
  claim if succeeds and result is some(amount) and percent_in(text) is none { amount.sliver == 0 }
  claim if succeeds
      and result is some(amount)
      and percent_in(text) is some(percent)
      and percent <= 100 {
    (amount.shares * parts_per_share + amount.sliver) * whole_company
      == percent.units * issued * parts_per_share
  }

  percent = percent_in(text) else return Amount { shares: try read_count(text) }
  shares = try whole_shares(percent, issued)
  parts = i128(percent.units) * issued
  if parts - i128(shares) * parts_per_share >= hundredth_of_a_point * issued
      or (percent > 50 and 2 * shares <= issued)
      or (percent > 0 and shares == 0) {
    fail BetweenShares { below: shares }
  }

  Amount { shares, sliver: Sliver(parts.floor_mod(parts_per_share)) }
}

fn read_count(text: Str) -> Shares? { Shares.of(try read_whole(plain(text))) }

fn whole_shares(percent: Percent, issued: Issued) -> Shares? {
  if percent < 0 { return none }
  rounding: Round = if percent > 100 { :up } else { :down }
  Shares.of(try percent.units.mul_div(issued, whole_company, rounding))
}

// A Japanese keyboard's wide space is a blank too.
pub fn is_blank(text: Str) -> Bool { plain(text).is_empty() }

fn percent_in(text: Str) -> Percent? { Percent.read((try plain(text).strip_suffix("%")).trim()) }

// NFKC narrows wide digits and signs, but would also turn 600¹ into 6001. So a figure with such a
// numeral is left as it is, for its reader to refuse.
fn plain(text: Str) -> Text {
  if text.chars.any(is_other_numeral) { text } else { unicode.nfkc(text).trim() }
}

fn is_other_numeral(letter: Char) -> Bool {
  letter is not '0'..='9' | '０'..='９'
    and unicode.category(letter) is :decimal_number | :other_number
}

// Commas have to come between thousands, so that "1,5" isn't taken for fifteen.
fn read_whole(text: Str) -> Int? {
  groups = text.split(',').list()
  if groups.size > 1
      and (groups[0].size is not 1..=3 or groups[1..].any(group => group.size != 3)) {
    return none
  }

  groups.join("").parse_digits(10)
}
