import test_tabs { css, open_tab }
import ./page_helpers { figures, open_with }
import ./rules/helpers { group_of }

with test_tabs

test "the first screen answers a question about the trading house" {
  tab = open_tab("/")
  expect figures(tab) == ["52.04%", "38%", "1,000,001"]
  expect tab.texts(css(".answer .aside")) == ["exactly 497/955", "no control"]
  expect tab.texts(css(".answer .note")) == [
    "¥10,929m of its own profit of ¥21,000m",
    "22,800,000 of 60,000,000 votes",
    "in Minato Shipping",
  ]
  expect tab.is_visible(
    "Kaiyo Trading earns most of the profit of Tsubame Motors, yet doesn’t control it."
  )
}

test "another target or parent gets its own answers, which outlast a reload" {
  tab = open_tab("/")
  tab.type("Target", "Kita Mining")
  expect figures(tab) == ["28.6%", "52%", "None"]
  expect tab.texts(css(".answer .aside")) == ["exactly 143/500", "Control"]
  tab.type("Parent", "Hokuto Steel")
  tab.reload()
  expect figures(tab) == ["52%", "52%", "None"]
}

test "swapping asks the question the other way round" {
  tab = open_with(group_of(2, [(0, 1, 60), (1, 0, 5)]))
  tab.click("Swap the parent and the target")
  expect figures(tab) == ["5%", "5%", "46"]
}

test "exactly half is shown as no control, and a hair more as control" {
  tab = open_with(group_of(3, [(0, 1, 500_001), (0, 2, 500_000)], issued: 1_000_000))
  expect figures(tab) == ["50%", "50%", "1"]
  expect tab.texts(css(".answer .aside")) == ["exactly 1/2", "no control"]
  tab.type("Target", "B")
  expect figures(tab) == [">50%", ">50%", "None"]
}

test "a share of a loss is a loss" {
  tab = open_tab("/")
  tab.type("Target", "Sakura Foods")
  expect tab.is_visible("−¥450m of its own loss of −¥900m")
}

test "a closed circle has no share of profit" {
  tab = open_with(group_of(3, [(1, 2, 100), (2, 1, 100)]))
  expect figures(tab) == ["Unsolvable", "0%", "Out of reach"]
}
