// Entering a company's price, its shares that are not for sale, and its lot size.
import test_tabs { BrowserTab, css, open_tab }
import ./page_helpers {
  edit_company, figures, fill_company, lot_size_of, open_with, opened, problems, set_lot_size,
  set_not_for_sale, set_price,
}
import ./rules/helpers { group_of, listed_group, priced_group, with_terms }

with test_tabs

// The shares held outside, those not for sale, and the price.
fn last_terms(tab: BrowserTab) -> List<Text> {
  tab.texts(css(".companies tbody tr:last-child > *"))[2..5]
}

test "a price and the shares not for sale are entered, shown, kept by other edits, and cleared" {
  tab = open_with(group_of(1, []))
  tab.click(css(".welcome button"))
  tab.type("Share price, in yen", "1200.5")
  tab.type("Issued shares", "10,001")
  tab.type("Not for sale", "25%")
  expect tab.texts(css(".kept"))
    == ["That’s 2,500 shares that can’t be bought, and 7,501 are left for sale."]
  fill_company(tab, "B", "10,001", "")
  expect last_terms(tab) == ["10,001", "2,500", "¥1,200.50"]

  tab.click("Edit B")
  expect (tab.value("Share price, in yen"), tab.value("Not for sale")) == ("1,200.50", "2,500")
  fill_company(tab, "B", "20,000", "5")
  expect last_terms(tab) == ["20,000", "2,500", "¥1,200.50"]
  set_price(tab, "B", "")
  set_not_for_sale(tab, "B", "\u{3000}")
  expect last_terms(tab) == ["20,000", "0", "—"]
}

test "a price and the shares not for sale are saved, undone and shared between tabs, and count as one's own work" {
  (first, second) = (open_tab("/"), open_tab("/"))
  is_price = each(true, false)
  if is_price {
    set_price(first, "Tsubame Motors", "7")
  } else {
    set_not_for_sale(first, "Tsubame Motors", "7")
  }

  changed: List<Text> = if is_price { ["10,200,000", "0", "¥7"] } else { ["10,200,000", "7", "—"] }
  expect last_terms(second) == changed
  first.click("Undo")
  expect last_terms(second) == ["10,200,000", "0", "—"]
  first.click("Redo")
  first.reload()
  expect last_terms(first) == changed
  first.click("New group")
  expect first.has_text(css("dialog"), "Replace your group?")
}

test "a price that's out of range, or too fine, is refused" {
  tab = open_with(priced_group())
  for price in ["0", "−5", "1.234", "100,000,000.01"] {
    set_price(tab, "T", price)
    expect problems(tab) == [
      "A share price has to be from 0.01 to 100,000,000 yen, with two decimals at most. Leave it blank if it’s unknown.",
    ]
    tab.click("Cancel")
  }

  expect tab.is_disabled("Undo")
}

test "only outside shares can be not for sale" {
  tab = open_with(priced_group())
  for typed in ["3,001", "100.001%"] {
    set_not_for_sale(tab, "T", typed)
    expect problems(tab) == [
      "At most 3,000 shares can be not for sale, since the group holds 7,000 of the 10,000 issued.",
    ]
    tab.click("Cancel")
  }

  set_not_for_sale(tab, "T", "-1")
  expect problems(tab)
    == ["Those not for sale have to be a whole number of shares, or a percentage up to 100%."]
  tab.click("Cancel")
  set_not_for_sale(tab, "T", "3,000")
  expect last_terms(tab) == ["3,000", "3,000", "¥1,200.50"]
  expect figures(tab)[..2] == ["46.75%", "30%"]
}

test "what's left for sale follows the holdings, and the issued shares as they're typed" {
  tab = open_with(priced_group())
  tab.click("Edit T")
  for (issued, typed, said) in [
    ("10,000", "500", "500 shares that can’t be bought, and 2,500 are left for sale"),
    ("10,000", "30%", "3,000 shares that can’t be bought, and 0 are left for sale"),
    ("10,001", "30%", "3,000 shares that can’t be bought, and 1 is left for sale"),
    ("10,000", "3,001", "3,001 shares that can’t be bought, which is more than outsiders have"),
  ] {
    tab.type("Issued shares", issued)
    tab.type("Not for sale", typed)
    expect tab.texts(css(".kept")) == ["That’s {said}."]
  }
}

test "the form rounds a percentage not for sale down, and says what that leaves for sale" {
  tab = opened("Company,Issued,Profit,Not for sale,P\nP,1000,0\nT,1000001,100,500001,50%\n")
  expect figures(tab)[2] == "Out of reach"
  tab.click("Edit T")
  tab.type("Not for sale", "50%")
  expect tab.texts(css(".kept"))
    == ["That’s 500,000 shares that can’t be bought, and 1 is left for sale."]
  tab.click("Save")
  expect figures(tab)[2] == "1"
}

test "a holding can't take shares that are not for sale, and its slider stops short of them" {
  tab = open_with(with_terms(priced_group(), 3, none, 2500))
  tab.click("Edit P’s holding in T")
  expect tab.has_text(css(".room"), "outsiders have 3,000, with 500 for sale.")
  tab.type("Shares, or a percentage", "3,501")
  tab.click("Save")
  expect problems(tab) == [
    "With 2,500 shares not for sale, that would exceed the issued shares. This holding can be 3,500 shares at most.",
  ]
  tab.type("Size of the holding", "1000")
  expect tab.value("Shares, or a percentage") == "3,500"
  tab.click("Save")
  expect last_terms(tab) == ["2,500", "2,500", "—"]
}

test "the issued shares have to cover those not for sale" {
  tab = open_with(with_terms(priced_group(), 3, none, 2500))
  edit_company(tab, "T", "Issued shares", "9,499")
  expect problems(tab) == [
    "With 7,000 shares held in the group and 2,500 not for sale, at least 9,500 have to be issued.",
  ]
  fill_company(tab, "T", "9,500", "5,000")
  expect last_terms(tab) == ["2,500", "2,500", "—"]
}

test "a lot size is entered, kept by other edits, and blank when it's 1" {
  tab = open_with(group_of(1, []))
  tab.click(css(".welcome button"))
  expect tab.value("Lot size") == ""
  tab.type("Lot size", "1000")
  fill_company(tab, "B", "10,001", "")
  set_price(tab, "B", "7")
  expect lot_size_of(tab, "B") == "1,000"
  set_lot_size(tab, "B", each("1", "", "\u{3000}"))
  expect problems(tab).is_empty() and lot_size_of(tab, "B") == ""
}

test "a lot size is saved, undone and shared between tabs, and counts as one's own work" {
  (first, second) = (open_tab("/"), open_tab("/"))
  set_lot_size(first, "Tsubame Motors", "100")
  expect lot_size_of(second, "Tsubame Motors") == "100"
  first.click("Undo")
  expect lot_size_of(second, "Tsubame Motors") == ""
  first.click("Redo")
  first.reload()
  expect lot_size_of(first, "Tsubame Motors") == "100"
  first.click("New group")
  expect first.has_text(css("dialog"), "Replace your group?")
}

test "a lot size that isn't a whole number from 1 to 1,000 is refused, with that range" {
  tab = open_with(listed_group())
  for typed in ["0", "−100", "2.5", "50%", "1,001"] {
    set_lot_size(tab, "T", typed)
    expect problems(tab)
      == ["A lot size has to be a whole number, from 1 to 1,000. Leave it blank for 1."]
    tab.click("Cancel")
  }

  expect tab.is_disabled("Undo") and lot_size_of(tab, "T") == "100"
}
