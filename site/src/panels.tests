import test_tabs { css, open_tab }
import ./page_helpers { arrows, figures, look_at, open_with }
import ./rules/helpers { group_of }

with test_tabs

test "the chains and the circle add up to the effective share" {
  tab = open_tab("/")
  expect tab.texts(css(".chains li")) == [
    "Through Minato Shipping 46% × 45% 20.7%",
    "Directly 18% 18%",
    "Through Hokuto Steel 55% × 20% 11%",
    "Round the circles Every further lap, added up 2.34%",
    "Effective share 52.04%",
  ]
}

test "the working gives each equation and its exact answer" {
  expect open_tab("/").texts(css(".equations li")) == [
    "Hokuto Steel = 11/20",
    "Minato Shipping = 23/50 + 1/10 × Tsubame Motors = 489/955",
    "Tsubame Motors = 9/50 + 1/5 × Hokuto Steel + 9/20 × Minato Shipping = 497/955",
  ]
}

test "pointing at a chain lights it alone, until the pointer leaves or the question changes" {
  tab = open_tab("/")
  tab.hover(css(".chain:first-child"))
  expect arrows(tab, ".lit") == ["46%", "45%"]
  tab.hover(css(".finding"))
  expect arrows(tab, ".lit").size == 6
  tab.hover(css(".chain:first-child"))
  tab.type("Target", "Kita Mining")
  expect arrows(tab, ".lit") == ["55%", "52%"]
}

test "a company that the parent has no part of says so" {
  tab = open_with(group_of(2, []))
  expect tab.texts(css(".panel h3")) == ["No chain"]
  look_at(tab, "votes")
  expect tab.is_visible("Nothing. It has no majority in any company.")
}

test "a closed circle is reported by name" {
  tab = open_with(group_of(4, [(0, 3, 10), (1, 2, 100), (2, 1, 100)]))
  expect tab.texts(css(".panel .alert"))
    == ["B and C hold every share in each other, and have no outside owner."]
}

test "the votes are listed by side, and control by its steps" {
  tab = open_with(group_of(5, [
    (0, 2, 60), (0, 3, 21), (2, 3, 30), (1, 4, 35), (3, 4, 15), (0, 4, 10),
  ]))
  look_at(tab, "votes")
  expect tab.texts(css(".voters li")) == [
    "A The parent 10%",
    "D Controlled, so all its votes count 15%",
    "B Not controlled, so none count 35%",
    "Outside shareholders 40 shares 40%",
  ]
  expect tab.attribute(css(".ballot .theirs"), "style") == "width: 35%;"
  expect tab.is_visible("Control takes more than half, which is 51 votes.")
  expect tab.texts(css(".spread li"))
    == ["C Step 1, by the votes of A 60%", "D Step 2, by the votes of A and C 51%"]
}

test "a holder's votes don't count at exactly half, and do at one vote more" {
  tab = open_with(group_of(4, [(0, 1, 50), (0, 2, 51), (1, 3, 60), (2, 3, 40)]))
  look_at(tab, "votes")
  expect tab.texts(css(".voters li"))
    == ["C Controlled, so all its votes count 40%", "B Not controlled, so none count 60%"]
  expect tab.texts(css(".voters b.ours")) == ["40%"]
}

test "the fewest shares are bought in a holder, and give control" {
  tab = open_tab("/")
  look_at(tab, "takeover")
  expect tab.texts(css(".plan li"))
    == ["Minato Shipping Outsiders have 11,000,000 1,000,001 No price"]
  expect tab.texts(css(".company:has(.to-buy) .name")) == ["Minato Shipping"]
  expect tab.texts(css(".to-buy")) == ["Buy 1,000,001"]
  expect tab.texts(css(".offer b")) == ["53.93%", "64.61%"]
  tab.click("Buy these")
  expect figures(tab) == ["53.93%", "83%", "None"]
  expect tab.texts(css(".panel h3")) == ["Nothing to buy"]
}

test "buying directly takes just enough to pass half" {
  tab = open_tab("/")
  look_at(tab, "takeover")
  expect tab.texts(css(".direct li")) == [
    "A majority of 60,000,000 votes 30,000,001",
    "Less those commanded 22,800,000",
    "Shares to buy 7,200,001",
  ]
  tab.click("Buy directly")

  // Tsubame's own 10% then tips Minato, whose 45% of Tsubame comes round to the parent as well.
  expect figures(tab) == ["64.61%", "95%", "None"]
  look_at(tab, "votes")
  expect tab.texts(css(".spread b")) == ["55%", "52%", ">50%", "56%"]
}

test "too few outside shares can't be bought directly" {
  tab = open_with(group_of(3, [(1, 2, 50)]))
  look_at(tab, "takeover")
  expect tab.is_visible("Outsiders have 50 shares, which is 1 too few.")
  expect tab.texts(css(".answer .note"))[2] == "in B and C"
  expect figures(tab)[2] == "52" and tab.texts(css(".offer button")) == ["Buy these"]
}

test "a target that's out of reach offers nothing to buy" {
  tab = open_with(group_of(3, [(1, 2, 50), (2, 1, 50)]))
  look_at(tab, "takeover")
  expect tab.count(css(".offer")) == 0
  expect tab.has_text(css(".panel"), "A company in the group would have to sell.")
}

test "a purchase that would close a circle says so first" {
  tab = open_with(group_of(2, [(0, 1, 1), (1, 0, 2)], issued: 2))
  look_at(tab, "takeover")
  expect tab.is_visible("There would be a circle with no outside owner.")
}

test "the parent that's picked is the one that buys, down to the last outside share" {
  tab = open_with(group_of(3, [(0, 2, 49), (1, 0, 45)]))
  tab.type("Parent", "B")
  expect tab.texts(css(".answer .note"))[2] == "in A and C, or 51 directly"
  look_at(tab, "takeover")
  tab.click("Buy directly")
  expect tab.texts(css(".holdings tbody tr")) == ["A C 49 49%", "B A 45 45%", "B C 51 51%"]
}

test "an offer gives the share that the picked parent would have, and then has" {
  tab = open_with(group_of(3, [(0, 2, 30), (1, 0, 45), (1, 2, 10)]))
  tab.type("Parent", "B")
  look_at(tab, "takeover")

  // That's 51% × 30% + 21% through A, or 45% × 30% + 51% directly.
  expect tab.texts(css(".offer b")) == ["36.3%", "64.5%"]
  tab.click("Buy these")
  expect figures(tab) == ["36.3%", "51%", "None"]
  expect tab.has_text(css(".toast"), "Bought 17 shares.")
}

test "a step names only the votes that came in time for it" {
  tab = open_with(group_of(3, [(0, 1, 51), (0, 2, 51), (1, 2, 20)]))
  look_at(tab, "votes")
  expect tab.texts(css(".spread li"))[1] == "C Step 1, by the votes of A 51%"
}
