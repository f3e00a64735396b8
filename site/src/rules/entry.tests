expect read_issued(" 1,200,000 ") == 1_200_000
expect read_issued("１２，０００") == 12_000
expect read_profit("") == 0
expect read_holding("1,500", 10) == 1500
expect read_holding("12.5 %", 1000) == 125
expect read_holding("５０％", 101) == 50

test "what isn't a count of shares is refused" {
  for text in ["", "0", "-5", "1.5", "1,5", ",100", "1000,000", "12x", "1,000,000,000,001"] {
    expect read_issued(text) is none
  }

  expect read_issued("9".repeat(30)) is none
}

test "a loss may have any of its usual signs" {
  for sign in ["-", "−", "－", "▲", "△"] { expect read_profit("{sign}1,200") == -1200 }
  expect read_profit("--5") is none and read_profit("-") is none
}

test "a percentage can't be negative or vast" {
  for text in ["-1%", "%", "9000000000000%"] { expect read_holding(text, 1_000_000) is none }
}

test "a number reads back as the page writes it" (issued: Issued, profit: Profit) {
  expect read_issued(issued.with_commas()) == issued
  expect read_profit(profit.with_commas()) == profit
}
