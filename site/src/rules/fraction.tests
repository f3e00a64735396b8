expect Fraction(6, 8).text() == "3/4"
expect Fraction(0, 8).text() == "0"
expect Fraction(-8, 4).text() == "-2"
expect Fraction(1, 3).plus(Fraction(1, 6)) == Fraction(1, 2)
expect Fraction(1, 3).minus(Fraction(1, 2)) == Fraction(-1, 6)
expect total([Fraction(1, 2), Fraction(1, 3), Fraction(1, 6)]) == Fraction(1)
expect Fraction(5, 2).rounded() == 3 and Fraction(-5, 2).rounded() == -3

test "a product stays exact beyond 64 bits" {
  small = Fraction(7, 1_000_000_000_000)
  expect small.times(small).text() == "49/1000000000000000000000000"
}

test "a percentage has only the decimals that it needs" {
  shares = [Fraction(0), Fraction(1, 2), Fraction(1, 8), Fraction(2, 3), Fraction(101, 2000)]
  expect shares.map(share => share.percent()) == ["0%", "50%", "12.5%", "66.67%", "5.05%"]
}

test "a percentage never passes for nothing, a half or the whole" {
  shares = [1, 499_999, 500_001, 999_999].map(count => Fraction(count, 1_000_000))
  expect shares.map(share => share.percent()) == ["<0.01%", "<50%", ">50%", ">99.99%"]
}

test "subtracting undoes adding" (a: i32, b: u16, c: i32, d: u16) {
  (first, second) = (Fraction(a, Int(b) + 1), Fraction(c, Int(d) + 1))
  expect first.plus(second).minus(second) == first
}

test "a fraction is written in its lowest terms" (top: i8, bottom: u8) {
  var (least_top, least_bottom) = (Int(top), Int(bottom) + 1)
  for factor in reverse 2..=256 {
    if least_top % factor == 0 and least_bottom % factor == 0 {
      (least_top, least_bottom) = (least_top / factor, least_bottom / factor)
    }
  }

  expect Fraction(top, Int(bottom) + 1).text()
    == if least_bottom == 1 { "{least_top}" } else { "{least_top}/{least_bottom}" }
}

type TwoDecimals = Decimal(2)

test "every percentage of two decimals is written as it is" {
  for hundredths in 0..=10_000 {
    number = Fraction(hundredths, 10_000).percent().strip_suffix("%") else panic("it has no sign")
    expect TwoDecimals.read(number)?.units == hundredths
  }
}

test "any other percentage is rounded to the nearest, and a tie goes up" {
  shares = [123_449, 123_450, 49, 50, 499_949, 499_950, 500_049, 500_050, 999_949, 999_950]
  expect shares.map(count => Fraction(count, 1_000_000).percent()) == [
    "12.34%", "12.35%", "<0.01%", "0.01%", "49.99%", "<50%", ">50%", "50.01%", "99.99%", ">99.99%",
  ]
}
