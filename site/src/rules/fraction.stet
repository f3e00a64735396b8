// Exact fractions, whose parts may be of any size.
import big { Integer }

// It's always in its lowest terms, so `==` compares values.
pub type Fraction { pub readonly numerator: Integer, pub readonly denominator: Integer }
  claim @denominator.value() > 0

pub spec fn Fraction.top(self) -> Int { @numerator.value() }

pub spec fn Fraction.bottom(self) -> Int { @denominator.value() }

// Whether it's worth exactly `top` divided by `bottom`.
pub spec fn Fraction.is_ratio(self, top: Int, bottom: Int) -> Bool {
  bottom > 0 and @top() * bottom == top * @bottom()
}

pub fn Fraction.reduced(numerator: Integer, denominator: Integer) -> Fraction {
  require denominator.sign() > 0
  claim result.is_ratio(numerator.value(), denominator.value())

  common = numerator.magnitude.gcd(denominator.magnitude).to_integer()
  Fraction {
    numerator: divide_exactly(numerator, common),
    denominator: divide_exactly(denominator, common),
  }
}

pub fn divide_exactly(number: Integer, divisor: Integer) -> Integer {
  claim result.value() * divisor.value() == number.value()

  division = number.div_rem_truncated(divisor) else panic("the divisor is zero")
  if not division.remainder.is_zero() { panic("the division leaves a remainder") }
  division.quotient
}

pub fn Fraction.new(numerator: Int, denominator: Int = 1) -> Fraction {
  require denominator > 0
  claim result.is_ratio(numerator, denominator)

  Fraction.reduced(Integer.from_int(numerator), Integer.from_int(denominator))
}

pub fn Fraction.plus(self, other: Fraction) -> Fraction {
  claim result.is_ratio(
    @top() * other.bottom() + other.top() * @bottom(),
    @bottom() * other.bottom(),
  )

  Fraction.reduced(
    @numerator.mul(other.denominator).add(other.numerator.mul(@denominator)),
    @denominator.mul(other.denominator),
  )
}

pub fn Fraction.minus(self, other: Fraction) -> Fraction {
  claim result.is_ratio(
    @top() * other.bottom() - other.top() * @bottom(),
    @bottom() * other.bottom(),
  )

  @plus(Fraction { ..other, numerator: other.numerator.neg() })
}

pub fn Fraction.times(self, other: Fraction) -> Fraction {
  claim result.is_ratio(@top() * other.top(), @bottom() * other.bottom())

  Fraction.reduced(@numerator.mul(other.numerator), @denominator.mul(other.denominator))
}

pub fn Fraction.times_whole(self, number: Int) -> Fraction {
  claim result.is_ratio(@top() * number, @bottom())

  Fraction.reduced(@numerator.mul_int(number), @denominator)
}

pub fn total(fractions: [Fraction]) -> Fraction {
  claim result.is_total_of(fractions)

  var sum = Fraction(0)
  for at, fraction in fractions {
    invariant sum.is_total_of(fractions[..at])

    spec (top, bottom) = unreduced_total(fractions[..at])
    proof adds_alike(sum, top, bottom, fraction, sum.plus(fraction))
    sum = sum.plus(fraction)
  }

  sum
}

pub fn Fraction.is_zero(self) -> Bool {
  claim result == (@top() == 0)

  @numerator.is_zero()
}

pub fn Fraction.is_less_than(self, other: Fraction) -> Bool {
  claim result == (@top() * other.bottom() < other.top() * @bottom())

  @numerator.mul(other.denominator).compare(other.numerator.mul(@denominator)) < 0
}

// The nearest whole number, where a half is rounded away from zero.
pub fn Fraction.rounded(self) -> Int {
  spec twice_the_error = 2 * (result * @bottom() - @top())
  claim if @top() >= 0 { -@bottom() < twice_the_error <= @bottom() }
  claim if @top() < 0 { -@bottom() <= twice_the_error < @bottom() }

  @numerator.div_rounded(@denominator, :half_up)?.to_int() else panic("it's too large to round")
}

// This is for drawing and for sorting, and never for an answer.
pub fn Fraction.to_float(self) -> F64 {
  @numerator.divide_to_float(@denominator) else panic("it's too large for a float")
}

pub fn Fraction.text(self) -> Text {
  if @denominator == Integer.from_int(1) { "{@numerator}" } else { "{@numerator}/{@denominator}" }
}

// Gives up to two decimals. A share is never rounded to nothing, a half or the whole, since each of
// those means something that its neighbors don't.
pub fn Fraction.percent(self) -> Text {
  claim (result == "0%") == @is_ratio(0, 1)
  claim (result == "50%") == @is_ratio(1, 2)
  claim (result == "100%") == @is_ratio(1, 1)

  // A hair short of a majority is never shown as one, nor the other way round.
  claim if result == "<50%" { 2 * @top() < @bottom() }
  claim if result == ">50%" { 2 * @top() > @bottom() }

  scaled = @times_whole(10_000)
  hundredths = scaled.rounded()
  shown = Fraction(hundredths, 10_000)
  proof compares_alike(shown, hundredths, 10_000, @top(), @bottom())
  proof compares_alike(scaled, @top() * 10_000, @bottom(), 5000, 1)
  proof compares_alike(scaled, @top() * 10_000, @bottom(), 10_000, 1)
  if not @is_less_than(shown) and not shown.is_less_than(self) { return percent_text(hundredths) }

  match hundredths {
    0 => "<0.01%"
    5000 => if @is_less_than(shown) { "<50%" } else { ">50%" }
    10_000 => ">99.99%"
    else => percent_text(hundredths)
  }
}

fn percent_text(hundredths: Int) -> Text {
  claim (result == "0%") == (hundredths == 0)
  claim (result == "50%") == (hundredths == 5000)
  claim (result == "100%") == (hundredths == 10_000)
  claim result != "<50%" and result != ">50%"

  (whole, rest) = (hundredths / 100, hundredths % 100)
  if rest == 0 { return "{whole}%" }
  if rest % 10 == 0 { "{whole}.{rest / 10}%" } else { "{whole}.{rest.zero_pad(2)}%" }
}

pub spec fn Fraction.is_total_of(self, fractions: [Fraction]) -> Bool {
  (top, bottom) = unreduced_total(fractions)
  @is_ratio(top, bottom)
}

// The top and the bottom of a sum, over the product of all its denominators.
spec fn unreduced_total(fractions: [Fraction]) -> (Int, Int) {
  last = fractions.last() else return (0, 1)
  (top, bottom) = unreduced_total(fractions[..fractions.size - 1])
  (top * last.bottom() + last.top() * bottom, bottom * last.bottom())
}

// Any way of writing a fraction compares with `other_top / other_bottom` as the fraction does.
proof fn compares_alike(
  fraction: Fraction,
  top: Int,
  bottom: Int,
  other_top: Int,
  other_bottom: Int,
) {
  require fraction.is_ratio(top, bottom) and other_bottom > 0

  spec gap = fraction.top() * other_bottom - other_top * fraction.bottom()
  spec written_gap = top * other_bottom - other_top * bottom
  claim (gap < 0) == (written_gap < 0) and (gap > 0) == (written_gap > 0)
}

// A sum is the same, however its first term is written.
proof fn adds_alike(first: Fraction, top: Int, bottom: Int, second: Fraction, sum: Fraction) {
  spec sum_top = first.top() * second.bottom() + second.top() * first.bottom()
  spec sum_bottom = first.bottom() * second.bottom()
  spec written_top = top * second.bottom() + second.top() * bottom

  require first.is_ratio(top, bottom) and sum.is_ratio(sum_top, sum_bottom)

  claim sum.is_ratio(written_top, bottom * second.bottom())
}

pub spec fn is_nearest(whole: Int, top: Int, bottom: Int) -> Bool {
  -bottom <= 2 * (whole * bottom - top) <= bottom
}

// A fraction has the same nearest whole number, however it's written.
pub proof fn rounds_alike(fraction: Fraction, top: Int, bottom: Int, whole: Int) {
  require fraction.is_ratio(top, bottom) and is_nearest(whole, fraction.top(), fraction.bottom())
  claim is_nearest(whole, top, bottom)

  compares_alike(fraction, top, bottom, 2 * whole - 1, 2)
  compares_alike(fraction, top, bottom, 2 * whole + 1, 2)
}
