// What to buy for control and what it costs, in the third answer, its panel and the diagram.
import test_tabs { BrowserTab, css, open_tab }
import ./page_helpers {
  figures, look_at, lot_size_of, open_example, open_with, set_lot_size, set_not_for_sale, set_price,
}
import ./rules/group { Details, Group, Terms, max_shares }
import ./rules/helpers { group_of, listed_group, priced_group, with_lots, with_terms }

with test_tabs

fn open_panel(group: Group) -> BrowserTab {
  tab = open_with(group)
  look_at(tab, "takeover")
  tab
}

fn answer(tab: BrowserTab) -> List<Text> {
  tab.texts(css(".answer[data-lens=takeover] :is(.title, .figure, .aside, .note)"))
}

fn headings(tab: BrowserTab) -> List<Text> { tab.texts(css(".panel :is(h3, .also)")) }

fn totals(tab: BrowserTab) -> List<Text> { tab.texts(css(".bill strong")) }

fn named(tab: BrowserTab) -> List<Text> { tab.texts(css(".missing button")) }

test "the fewest shares are bought in a holder, and give control" {
  tab = open_tab("/")
  look_at(tab, "takeover")
  expect tab.texts(css(".plan li"))
    == ["Minato Shipping Outsiders have 11,000,000 1,000,001 No price"]
  expect tab.texts(css(".company:has(.to-buy) .name")) == ["Minato Shipping"]
  expect tab.texts(css(".to-buy")) == ["Buy 1,000,001"]
  expect tab.texts(css(".offer b")) == ["53.93%", "64.61%"]
  tab.click("Buy these")
  expect figures(tab) == ["53.93%", "83%", "None"]
  expect tab.texts(css(".panel h3")) == ["Nothing to buy"]
}

test "buying directly takes just enough to pass half" {
  tab = open_tab("/")
  look_at(tab, "takeover")
  expect tab.texts(css(".direct li")) == [
    "A majority of 60,000,000 votes 30,000,001",
    "Less those commanded 22,800,000",
    "Shares to buy 7,200,001",
  ]
  tab.click("Buy directly")

  // Tsubame's own 10% then tips Minato, whose 45% of Tsubame comes round to the parent as well.
  expect figures(tab) == ["64.61%", "95%", "None"]
  look_at(tab, "votes")
  expect tab.texts(css(".spread b")) == ["55%", "52%", ">50%", "56%"]
}

test "too few outside shares can't be bought directly" {
  tab = open_panel(group_of(3, [(1, 2, 50)]))
  expect tab.is_visible("Outsiders have 50 shares, which is 1 too few.")
  expect tab.texts(css(".answer .note"))[2] == "in B and C"
  expect figures(tab)[2] == "52" and tab.texts(css(".offer button")) == ["Buy these"]
}

test "a target that's out of reach offers nothing to buy" {
  tab = open_panel(group_of(3, [(1, 2, 50), (2, 1, 50)]))
  expect tab.count(css(".offer")) == 0
  expect tab.has_text(css(".panel"), "A company in the group would have to sell.")
}

test "a purchase that would close a circle says so first" {
  tab = open_panel(group_of(2, [(0, 1, 1), (1, 0, 2)], issued: 2))
  expect tab.is_visible("There would be a circle with no outside owner.")
}

test "the parent that's picked is the one that buys, down to the last outside share" {
  tab = open_with(group_of(3, [(0, 2, 49), (1, 0, 45)]))
  tab.type("Parent", "B")
  expect tab.texts(css(".answer .note"))[2] == "in A and C, or 51 directly"
  look_at(tab, "takeover")
  tab.click("Buy directly")
  expect tab.texts(css(".holdings tbody tr")) == ["A C 49 49%", "B A 45 45%", "B C 51 51%"]
}

test "an offer gives the share that the picked parent would have, and then has" {
  tab = open_with(group_of(3, [(0, 2, 30), (1, 0, 45), (1, 2, 10)]))
  tab.type("Parent", "B")
  look_at(tab, "takeover")

  // That's 51% × 30% + 21% through A, or 45% × 30% + 51% directly.
  expect tab.texts(css(".offer b")) == ["36.3%", "64.5%"]
  tab.click("Buy these")
  expect figures(tab) == ["36.3%", "51%", "None"]
  expect tab.has_text(css(".toast"), "Bought 17 shares.")
}

const through_k: List<Text> = ["Cost of control", "¥701,470.50", "5,502 shares in K and T"]

test "three plans are offered, with their costs and what they'd do to the profit" {
  tab = open_panel(priced_group())
  expect answer(tab) == through_k and tab.count(css(".missing")) == 0
  expect headings(tab) == ["The cheapest plan", "The fewest shares", "Buying T directly"]
  expect tab.texts(css(".plan b, .direct .total b")) == ["5,001", "501", "101", "2,001"]
  expect tab.texts(css(".cost")) == [
    "At ¥20 a share ¥100,020",
    "At ¥1,200.50 a share ¥601,450.50",
    "At ¥50,000 a share ¥5,050,000",
    "At ¥1,200.50 a share ¥2,402,200.50",
  ]
  expect totals(tab) == ["¥701,470.50", "¥5,050,000", "¥2,402,200.50"]
  expect tab.texts(css(".promise b")) == ["52.51%", "49.28%", "66.76%"]
  expect tab.texts(css(".gain")) == [
    "P’s total profit would go up ¥273m.",
    "P’s total profit would go up ¥146m.",
    "P’s total profit would go up ¥1,001m.",
  ]
  expect tab.texts(css(".company:has(.to-buy) .name")) == ["K", "T"]
  expect tab.texts(css(".to-buy")) == ["Buy 5,001", "Buy 501"]
}

test "buying the cheapest gives control, leaves what's not for sale, and is one step to undo" {
  (not_for_sale, row) = each((0, "T 10,000 2,499 0 "), (2499, "T 10,000 2,499 2,499 "))
  tab = open_panel(with_terms(priced_group(), 3, 1200_50, not_for_sale))
  expect answer(tab) == through_k and figures(tab)[..2] == ["46.75%", "30%"]
  tab.click("Buy the cheapest")
  holdings = tab.texts(css(".holdings tbody tr"))
  expect holdings.has("P K 50,001 >50%") and holdings.has("P T 3,501 35.01%")
  expect tab.texts(css(".companies tbody tr"))[3].starts_with(row)
  expect answer(tab) == ["Shares to buy for control", "None", "It has control already"]
  expect headings(tab) == ["Nothing to buy"]
  tab.click("Undo")
  expect answer(tab) == through_k and tab.is_disabled("Undo")
}

test "shares that are not for sale close one way after another" {
  tab = open_panel(priced_group())
  set_not_for_sale(tab, "T", "2,500")
  expect answer(tab) == ["Cost of control", "¥5,050,000", "101 shares in H"]
  expect headings(tab)
    == ["The cheapest plan", "This also takes the fewest shares.", "Buying T directly"]
  expect tab.count(css(".offer")) == 1 and figures(tab)[..2] == ["46.75%", "30%"]
  expect tab.is_visible("Outsiders have 3,000 shares, with 500 for sale, which is 1,501 too few.")
  set_not_for_sale(tab, "H", "50%")
  expect figures(tab) == ["46.75%", "30%", "Out of reach"] and tab.count(css(".offer")) == 0
  expect answer(tab)[2] == "Every share for sale wouldn’t be enough"
}

test "a missing price is named, and its name opens its form" {
  tab = open_panel(with_terms(priced_group(), 2, none))
  expect answer(tab) == ["Cost of control", "¥2,402,200.50", "may be less", "2,001 shares in T"]
  expect headings(tab)
    == ["Buying T directly", "This is also the cheapest plan.", "The fewest shares"]
  expect named(tab) == ["K"]
  tab.click(css(".missing button"))
  expect tab.value("Name") == "K"
  tab.type("Share price, in yen", "20")
  tab.click("Save")
  expect answer(tab) == through_k and named(tab).is_empty()
}

test "an offer has no total without its prices, and with no cheapest plan the answer is in shares" {
  tab = open_panel(with_terms(priced_group(), 1, none))
  expect answer(tab) == ["Cost of control", "¥701,470.50", "may be less", "5,502 shares in K and T"]
  expect named(tab) == ["H"] and tab.count(css(".offer")) == 3
  expect totals(tab) == ["¥701,470.50", "¥2,402,200.50"]
    and tab.texts(css(".cost"))[2] == "No price"
  set_price(tab, "T", "")
  expect answer(tab) == ["Shares to buy for control", "101", "in H, or 2,001 directly"]
  expect named(tab) == ["H", "T"] and totals(tab).is_empty()
  expect tab.texts(css(".to-buy")) == ["Buy 101"]
}

test "on equal cost, the cheapest plan is the one with fewer shares" {
  tab = open_panel(with_terms(with_terms(priced_group(), 2, none), 3, 101_00))
  set_price(tab, "H", "2,001")
  expect totals(tab) == ["¥202,101", "¥202,101"] and answer(tab)[3] == "101 shares in H"
  set_price(tab, "H", "2,001.01")
  expect totals(tab) == ["¥202,101", "¥202,102.01"] and answer(tab)[3] == "2,001 shares in T"
}

test "a company with no price and nothing for sale is won by votes, and isn't named" {
  var group = priced_group()
  group.add(Details { name: "M", issued: 100 })
  for (owner, company, shares) in [(2, 4, 100), (2, 3, 0), (4, 3, 1500)] {
    group.hold(owner, company, shares)
  }

  tab = open_panel(group)
  tab.type("Target", "T")
  expect answer(tab) == through_k and named(tab).is_empty()
}

test "a purchase that closes a circle has a cost, and no change in profit" {
  var group = group_of(2, [(1, 0, 100), (0, 1, 1)])
  group.amend(1, Details { name: "B", issued: 2, profit: 1000, terms: Terms { price: 500_00 } })
  tab = open_panel(group)
  expect answer(tab) == ["Cost of control", "¥500", "1 share in B"]
  expect headings(tab)
    == ["Buying B directly", "This is also the cheapest plan, and takes the fewest shares."]
  expect tab.texts(css(".effects")) == ["There would be a circle with no outside owner."]
  set_not_for_sale(tab, "B", "1")
  expect figures(tab) == ["50%", "50%", "Out of reach"]
}

test "buying a loss takes the total profit down" {
  (profit, change) =
    each((-1000, "would go down ¥510m."), (0, "would be the same, to the nearest million."))
  var group = group_of(2, [])
  group.amend(1, Details { name: "B", issued: 100, profit })
  expect open_panel(group).texts(css(".gain")) == ["A’s total profit {change}"]
}

test "the largest cost is exact, and is on one line and whole at any width" {
  var group = group_of(2, [(1, 0, 100)])
  group.amend(1, Details {
    name: "B",
    issued: max_shares,
    profit: 1000,
    terms: Terms { price: 99_999_999_99 },
  })

  tab = open_panel(group)
  expect answer(tab)
    == ["Cost of control", "¥49,999,999,995,099,999,999.99", "500,000,000,001 shares in B"]
  for width in [320, 360, 760, 1280] {
    tab.resize(width, 740)
    card = tab.bounding_box(css(".answer[data-lens=takeover]"))
    figure = tab.bounding_box(css(".answer[data-lens=takeover] .figure"))
    expect figure.x + figure.width <= card.x + card.width and figure.height < 30.0
    for part in ["html", ".panel", ".answer[data-lens=takeover]"] {
      expect not tab.overflows_horizontally(css(part))
    }
  }
}

test "the takeover bid example has three plans that all differ" {
  tab = open_tab("/")
  open_example(tab, "A takeover bid")
  look_at(tab, "takeover")

  // The cheapest is 3,200,001 at ¥310.50 and 1,200,001 at ¥1,240.
  expect answer(tab) == [
    "Cost of control",
    "¥2,481,601,550.50",
    "4,400,002 shares in Tenryu Logistics and Hida Chemical",
  ]
  expect tab.texts(css(".plan b, .direct .total b"))
    == ["3,200,001", "1,200,001", "160,001", "4,800,001"]
  expect totals(tab) == ["¥2,481,601,550.50", "¥7,680,048,000", "¥5,952,001,240"]
}

fn lots(tab: BrowserTab) -> List<Text> { tab.texts(css(".panel .lots")) }

// What follows the majority and the votes commanded.
fn working(tab: BrowserTab) -> List<Text> { tab.texts(css(".direct li"))[2..] }

const in_lots: List<Text> = ["Cost of control", "¥822,300", "5,700 shares in K and T"]

test "every offer is rounded up to whole lots, and so are its costs, effects and marks" {
  tab = open_panel(listed_group())
  expect answer(tab) == in_lots and figures(tab)[..2] == ["46.75%", "30%"]
  expect tab.texts(css(".company:has(.to-buy) .name")) == ["K", "T"]
  expect tab.texts(css(".to-buy")) == ["Buy 5,100", "Buy 600"]
  expect headings(tab) == ["The cheapest plan", "The fewest shares", "Buying T directly"]
  expect tab.texts(css(".count b")) == ["5,100", "600", "200", "2,100"]
  expect lots(tab) == ["51 lots of 100", "6 lots of 100", "2 lots of 100", "21 lots of 100"]
  expect working(tab) == ["Votes short 2,001", "Shares to buy 2,100 21 lots of 100"]
  expect tab.texts(css(".cost > :last-child"))
    == ["¥102,000", "¥720,300", "¥10,000,000", "¥2,521,050"]
  expect totals(tab) == ["¥822,300", "¥10,000,000", "¥2,521,050"]
  expect tab.texts(css(".promise b")) == ["53.52%", "51.75%", "67.75%"]
  expect tab.texts(css(".gain"))
    == ["323", "290", "1,050"].map(gain => "P’s total profit would go up ¥{gain}m.")
}

test "buying the cheapest takes the rounded counts, keeps the lot sizes, and is one step to undo" {
  tab = open_panel(listed_group())
  tab.click("Buy the cheapest")
  holdings = tab.texts(css(".holdings tbody tr"))
  expect holdings.has("P K 50,100 50.1%") and holdings.has("P T 3,600 36%")
  expect figures(tab) == ["53.52%", "51%", "None"] and headings(tab) == ["Nothing to buy"]
  for name in ["H", "K", "T"] { expect lot_size_of(tab, name) == "100" }
  tab.click("Undo")
  expect answer(tab) == in_lots and tab.is_disabled("Undo")
}

test "it's the purchase that's in whole lots, and not the holding" {
  (typed, short, row) =
    each(("3,001", "2,000", "P T 5,001 50.01%"), ("3,030", "1,971", "P T 5,030 50.3%"))
  tab = open_panel(listed_group())
  tab.click("Edit P’s holding in T")
  tab.type("Shares, or a percentage", typed)
  tab.click("Save")
  expect working(tab) == ["Votes short {short}", "Shares to buy 2,000 20 lots of 100"]
  expect totals(tab)[2] == "¥2,401,000"
  tab.click("Buy directly")
  expect tab.texts(css(".holdings tbody tr")).has(row)
}

test "an offer gives the lots only where a lot is more than one share" {
  tab = open_panel(listed_group())
  for (name, size) in [("K", "1,000"), ("H", ""), ("T", "")] {
    set_lot_size(tab, name, size)
    expect figures(tab)[..2] == ["46.75%", "30%"]
  }

  expect answer(tab) == ["Cost of control", "¥721,450.50", "6,501 shares in K and T"]
  expect tab.texts(css(".count")) == ["6,000 6 lots of 1,000", "501", "101", "2,001"]
  expect working(tab) == ["Shares to buy 2,001"] and tab.has_text(css(".panel"), "lot")
  set_lot_size(tab, "K", "")
  expect answer(tab) == through_k and figures(tab)[..2] == ["46.75%", "30%"]
  expect not tab.has_text(css(".panel"), "lot")
}

test "with prices missing, the answers are still in whole lots" {
  tab = open_panel(with_terms(with_terms(listed_group(), 1, none), 2, none))
  expect answer(tab) == ["Cost of control", "¥2,521,050", "may be less", "2,100 shares in T"]
  expect named(tab) == ["H", "K"]
  set_price(tab, "T", "")
  expect answer(tab) == ["Shares to buy for control", "200", "in H, or 2,100 directly"]
  expect lots(tab) == ["2 lots of 100", "21 lots of 100"]
}

test "enough shares for sale are too few if they don't fill the last lot" {
  tab = open_panel(listed_group())
  set_not_for_sale(tab, "T", "900")
  expect tab.is_visible("Buy directly")
  set_not_for_sale(tab, "T", "901")
  expect not tab.is_visible("Buy directly") and answer(tab) == in_lots
  expect tab.texts(css(".panel .alert"))
    == ["Outsiders have 3,000 shares, with 2,099 for sale, which is 1 too few for 21 lots of 100."]
}

test "the answer and its panel agree on what puts control out of reach" {
  (not_for_sale, lot_size, sold, advice) = each(
    (0, 1, "outside share", ""),
    (10, 1, "share for sale", ", or more shares be put up for sale"),
    (0, 7, "whole lot for sale", ", or the lots be smaller"),
    (10, 7, "whole lot for sale", ", or more shares be put up for sale, or the lots be smaller"),
  )

  locked = group_of(3, [(1, 2, 50), (2, 1, 50)])
  tab = open_panel(with_lots(with_terms(locked, 2, none, not_for_sale), [1, 1, lot_size]))
  expect answer(tab)[1..] == ["Out of reach", "Every {sold} wouldn’t be enough"]
  expect tab.is_visible(
    "Buying into its holders wouldn’t help. A company in the group would have to sell{advice}."
  )
}

test "if lots put control out of reach, the page doesn't say that every share would be too few" {
  tab = open_panel(with_lots(group_of(2, [(0, 1, 40)]), [1, 100]))
  expect answer(tab)[1..] == ["Out of reach", "Every whole lot for sale wouldn’t be enough"]
  expect tab.texts(css(".panel .alert"))
    == ["Outsiders have 60 shares, which is 40 too few for 1 lot of 100."]
  expect tab.has_text(css(".panel"), "would have to sell, or the lots be smaller.")
  expect tab.count(css(".offer")) == 0
}
