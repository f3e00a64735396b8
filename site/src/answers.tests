// The three answers, and the sentence under the headline.
import test_tabs { css, open_tab }
import ./page_helpers { figures, look_at, open_with, opened }
import ./rules/group { Details }
import ./rules/helpers { group_of }

with test_tabs

test "the first screen answers a question about the trading house" {
  tab = open_tab("/")
  expect figures(tab) == ["52.04%", "38%", "1,000,001"]
  expect tab.texts(css(".answer .aside")) == ["exactly 497/955", "no control"]
  expect tab.texts(css(".answer .note")) == [
    "¥10,929m of its own profit of ¥21,000m",
    "22,800,000 of 60,000,000 votes",
    "in Minato Shipping, or 7,200,001 directly",
  ]
  expect tab.is_visible(
    "Kaiyo Trading earns most of the profit of Tsubame Motors, yet doesn’t control it."
  )
}

test "the README's example gives the answers that it shows" {
  tab = opened("""
    Company,Issued,Profit,Share price (yen),Kaiyo,Minato,Tsubame
    Kaiyo,1000,100,,,,
    Minato,1000,200,500,450,,200
    Tsubame,1000,900,800,300,400,
    """)

  expect figures(tab) == ["52.17%", "30%", "¥25,500"]
  expect tab.texts(css(".answer .aside")) == ["exactly 12/23", "no control"]
  expect tab.texts(css(".answer .note"))
    == ["¥470m of its own profit of ¥900m", "300 of 1,000 votes", "51 shares in Minato"]
  expect tab.texts(css(".chains b")) == ["30%", "18%", "4.17%", "52.17%"]
  look_at(tab, "takeover")
  expect tab.texts(css(".count b")) == ["51", "201"]
  expect tab.texts(css(".bill strong")) == ["¥25,500", "¥160,800"]
  tab.click("Buy the cheapest")
  expect figures(tab)[1..] == ["70%", "None"]
}

test "exactly half is shown as no control, and a hair more as control" {
  tab = open_with(group_of(3, [(0, 1, 500_001), (0, 2, 500_000)], issued: 1_000_000))
  expect figures(tab) == ["50%", "50%", "1"]
  expect tab.texts(css(".answer .aside")) == ["exactly 1/2", "no control"]
  tab.type("Target", "B")
  expect figures(tab) == [">50%", ">50%", "None"]
}

test "a share of a loss is a loss" {
  tab = open_tab("/")
  tab.type("Target", "Sakura Foods")
  expect tab.is_visible("−¥450m of its own loss of −¥900m")
}

test "the sentence under the headline calls a loss a loss, and nothing else" {
  (shares, profit, sentence) = each(
    (60, -500, "A controls B, and bears 60% of its loss."),
    (30, -500, "A bears 30% of the loss of B, and doesn’t control it."),
    (60, 0, "A controls B, and earns 60% of its profit."),
    (30, 0, "A earns 30% of the profit of B, and doesn’t control it."),
  )

  var group = group_of(2, [(0, 1, shares)])
  group.amend(1, Details { name: "B", issued: 100, profit })
  expect open_with(group).texts(css(".finding")) == [sentence]
}

test "a closed circle has no share of profit" {
  tab = open_with(group_of(3, [(1, 2, 100), (2, 1, 100)]))
  expect figures(tab) == ["Unsolvable", "0%", "Out of reach"]
}
