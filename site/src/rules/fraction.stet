// Exact fractions, whose parts may be of any size.
import big { Integer }

// It's always in its lowest terms, so `==` compares values.
pub type Fraction { pub readonly numerator: Integer, pub readonly denominator: Integer }
  claim @denominator.value() > 0

pub fn Fraction.reduced(numerator: Integer, denominator: Integer) -> Fraction {
  require denominator.sign() > 0
  claim result.numerator.value() * denominator.value()
    == numerator.value() * result.denominator.value()

  common = numerator.magnitude.gcd(denominator.magnitude).to_integer()
  Fraction {
    numerator: divide_exactly(numerator, common),
    denominator: divide_exactly(denominator, common),
  }
}

pub fn divide_exactly(number: Integer, divisor: Integer) -> Integer {
  claim result.value() * divisor.value() == number.value()

  division = number.div_rem_truncated(divisor) else panic("the divisor is zero")
  if not division.remainder.is_zero() { panic("the division leaves a remainder") }
  division.quotient
}

pub fn Fraction.new(numerator: Int, denominator: Int = 1) -> Fraction {
  require denominator > 0

  Fraction.reduced(Integer.from_int(numerator), Integer.from_int(denominator))
}

pub fn Fraction.plus(self, other: Fraction) -> Fraction {
  Fraction.reduced(
    @numerator.mul(other.denominator).add(other.numerator.mul(@denominator)),
    @denominator.mul(other.denominator),
  )
}

pub fn Fraction.minus(self, other: Fraction) -> Fraction { @plus(other.times(Fraction(-1))) }

pub fn Fraction.times(self, other: Fraction) -> Fraction {
  Fraction.reduced(@numerator.mul(other.numerator), @denominator.mul(other.denominator))
}

pub fn total(fractions: [Fraction]) -> Fraction {
  var sum = Fraction(0)
  for fraction in fractions { sum = sum.plus(fraction) }
  sum
}

pub fn Fraction.is_zero(self) -> Bool { @numerator.is_zero() }

pub fn Fraction.is_less_than(self, other: Fraction) -> Bool {
  @numerator.mul(other.denominator).compare(other.numerator.mul(@denominator)) < 0
}

// The nearest whole number, where a half is rounded away from zero.
pub fn Fraction.rounded(self) -> Int {
  @numerator.div_rounded(@denominator, :half_up)?.to_int() else panic("it's too large to round")
}

// This is for drawing and for sorting, and never for an answer.
pub fn Fraction.to_float(self) -> F64 {
  @numerator.divide_to_float(@denominator) else panic("it's too large for a float")
}

pub fn Fraction.text(self) -> Text {
  if @denominator == Integer.from_int(1) { "{@numerator}" } else { "{@numerator}/{@denominator}" }
}

// Gives up to two decimals. A share is never rounded to nothing, a half or the whole, since each of
// those means something that its neighbors don't.
pub fn Fraction.percent(self) -> Text {
  hundredths = @times(Fraction(10_000)).rounded()
  shown = Fraction(hundredths, 10_000)
  if shown == self { return percent_text(hundredths) }

  match hundredths {
    0 => "<0.01%"
    5000 => if @is_less_than(shown) { "<50%" } else { ">50%" }
    10_000 => ">99.99%"
    else => percent_text(hundredths)
  }
}

fn percent_text(hundredths: Int) -> Text {
  (whole, rest) = (hundredths / 100, hundredths % 100)
  if rest == 0 { return "{whole}%" }
  if rest % 10 == 0 { "{whole}.{rest / 10}%" } else { "{whole}.{rest.zero_pad(2)}%" }
}
