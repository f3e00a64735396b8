// The working for the share of profit: its chains, its equations and any closed circle.
import test_tabs { css, open_tab }
import ./page_helpers { arrows, figures, look_at, open_with }
import ./rules/helpers { group_of, with_mutual_holdings }

with test_tabs

test "the chains and the circle add up to the effective share" {
  tab = open_tab("/")
  expect tab.texts(css(".chains li")) == [
    "Through Minato Shipping 46% × 45% 20.7%",
    "Directly 18% 18%",
    "Through Hokuto Steel 55% × 20% 11%",
    "Round the circles Every further lap, added up 2.34%",
    "Effective share 52.04%",
  ]
}

test "the working lists eight chains, and then the rest" {
  tab = open_with(with_mutual_holdings(group_of(6, []), 6, (_, _) => 10))
  expect figures(tab) == ["16.67%", "10%", "41"] and tab.count(css(".chain")) == 8
  expect tab.texts(css(".chains li"))[8..]
    == ["The rest Smaller chains, and any laps of a circle 2.37%", "Effective share 16.67%"]
}

test "the working gives each equation and its exact answer" {
  expect open_tab("/").texts(css(".equations li")) == [
    "Hokuto Steel = 11/20",
    "Minato Shipping = 23/50 + 1/10 × Tsubame Motors = 489/955",
    "Tsubame Motors = 9/50 + 1/5 × Hokuto Steel + 9/20 × Minato Shipping = 497/955",
  ]
}

test "pointing at a chain lights it alone, until the pointer leaves or the question changes" {
  tab = open_tab("/")
  tab.hover(css(".chain:first-child"))
  expect arrows(tab, ".lit") == ["46%", "45%"]
  tab.hover(css(".finding"))
  expect arrows(tab, ".lit").size == 6
  tab.hover(css(".chain:first-child"))
  tab.type("Target", "Kita Mining")
  expect arrows(tab, ".lit") == ["55%", "52%"]
}

test "a company that the parent has no part of says so" {
  tab = open_with(group_of(2, []))
  expect tab.texts(css(".panel h3")) == ["No chain"]
  look_at(tab, "votes")
  expect tab.is_visible("Nothing. It has no majority in any company.")
}

test "a closed circle is reported by name" {
  tab = open_with(group_of(4, [(0, 3, 10), (1, 2, 100), (2, 1, 100)]))
  expect tab.texts(css(".panel .alert"))
    == ["B and C hold every share in each other, and have no outside owner."]
}
