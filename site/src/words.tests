import ./rules/entry
import ./rules/group { Details, Price, Profit, Shares }
import ./rules/helpers { group_of, report_of, web_of }
import ./rules/study { Study }

expect yen(-1200) == "−¥1,200m" and yen(0) == "¥0m"
expect cost(1) == "¥0.01" and cost(100_020_00) == "¥100,020" and cost(701_470_50) == "¥701,470.50"
expect cost(i128(500_000_000_001) * 99_999_999_99) == "¥49,999,999,995,099,999,999.99"
expect shares(1) == "1 share" and votes(1000) == "1,000 votes"
expect names(group_of(3, []), [1]) == "B"
expect names(group_of(3, []), [0, 1, 2]) == "A, B and C"

fn finding_for(holdings: [(Size, Size, Shares)], profit: Profit = 1000) -> Text {
  var group = group_of(3, holdings)
  group.amend(2, Details { name: "C", issued: 100, profit })
  finding(report_of(Study(group, 0, 2)))
}

test "the finding fits the share and the votes" {
  expect finding_for([(0, 1, 51), (1, 2, 51)])
    == "A controls C while earning less than half of its profit."
  expect finding_for([(0, 1, 80), (1, 2, 75)]) == "A controls C, and earns 60% of its profit."
  expect finding_for([(0, 2, 50)])
    == "A has exactly half of the votes in C, and half is not control."
  expect finding_for([(0, 1, 50), (1, 2, 60), (0, 2, 40)])
    == "A earns most of the profit of C, yet doesn’t control it."
  expect finding_for([(0, 1, 50), (1, 2, 100)])
    == "A earns 50% of the profit of C, and doesn’t control it."
  expect finding_for([(2, 0, 50)]) == "A owns no part of C, by any chain."
  expect finding_for([(1, 2, 100), (2, 1, 100)])
    == "A doesn’t control C, but its share of the profit can’t be worked out."
}

test "half of the profit is neither less than half nor most" {
  expect finding_for([(0, 1, 80), (1, 2, 60), (0, 2, 2)])
    == "A controls C, and earns 50% of its profit."
  expect finding_for([(0, 1, 80), (1, 2, 60), (0, 2, 1)])
    == "A controls C while earning less than half of its profit."
}

test "control is still found in an unsolvable group" {
  expect finding_for([(0, 2, 100), (2, 0, 100)])
    == "A controls C, but its share of the profit can’t be worked out."
}

test "the finding says that the parent bears a loss" {
  expect finding_for([(0, 1, 51), (1, 2, 51)], profit: -1)
    == "A controls C while bearing less than half of its loss."
  expect finding_for([(0, 1, 50), (1, 2, 60), (0, 2, 40)], profit: -1)
    == "A bears most of the loss of C, yet doesn’t control it."
  expect finding_for([(0, 2, 100), (2, 0, 100)], profit: -1)
    == "A controls C, but its share of the loss can’t be worked out."
}

test "no finding speaks of profit for a target with a loss, or of a loss for any other" {
  for seed in 0..300 {
    report = report_of(Study(web_of(4, seed)))
    wrong = if report.target.company.profit < 0 { ["earn", "profit"] } else { ["bear", "loss"] }
    expect not wrong.any(word => finding(report).contains(word))
  }
}

test "a price reads back as the form shows it" (price: Price) {
  expect entry.read_price(amount(price)) == price
}
