// The table of companies, and a company's form. Its terms are in terms.tests.
import test_tabs { css, open_tab }
import ./page_helpers {
  add_company, edit_company, figures, fill_company, open_with, problems, remove_company,
}
import ./rules/group { Details, Terms, max_price, max_profit, max_shares }
import ./rules/helpers { group_of }
import ./words

with test_tabs

test "the table has each company's figures, and the parent's whole profit" {
  tab = open_tab("/")
  expect tab.texts(css(".companies tbody tr")) == [
    "Kaiyo Trading 200,000,000 196,000,000 0 — ¥48,000m ¥48,000m — — Parent",
    "Hokuto Steel 40,000,000 18,000,000 0 — ¥12,400m ¥6,820m 55% 55% Controlled",
    "Minato Shipping 25,000,000 11,000,000 0 — ¥8,600m ¥4,404m 51.2% 46% Minority",
    "Sakura Foods 8,000,000 4,000,000 0 — −¥900m −¥450m 50% 50% Exactly half",
    "Kita Mining 10,000,000 4,800,000 0 — ¥3,200m ¥915m 28.6% 52% Controlled",
    "Tsubame Motors 60,000,000 10,200,000 0 — ¥21,000m ¥10,929m 52.04% 38% Minority",
  ]
  expect tab.texts(css(".sum b")) == ["¥70,618m"]
  expect tab.attribute(css("tr:nth-child(5) circle.profit"), "cx") == "45.76"
  expect tab.attribute(css("tr:nth-child(5) circle.votes"), "cx") == "83.2"
}

test "a sorted table's buttons follow their companies, and it keeps its order after a removal" {
  tab = open_tab("/")
  tab.click(css(".companies th button", text: "Profit share"))
  by_share: List<Text> = [
    "Kita Mining", "Sakura Foods", "Minato Shipping", "Tsubame Motors", "Hokuto Steel",
    "Kaiyo Trading",
  ]
  expect tab.texts(css(".company-name")) == by_share
  tab.click(css(".companies tbody tr:first-child button"))
  expect tab.texts(css("dialog h2")) == ["Edit Kita Mining"]
  tab.click("Remove")
  expect tab.texts(css(".company-name")) == by_share[1..]
  expect figures(tab) == ["52.04%", "38%", "1,000,001"]
}

test "an unsolvable group has no total" {
  expect open_with(group_of(2, [(0, 1, 100), (1, 0, 100)])).count(css(".sum")) == 0
}

test "a group is begun from nothing" {
  tab = open_with(group_of(0, []))
  expect tab.is_visible("Start with the parent")
  add_company(tab, " Mori ", "1,000", "")
  expect tab.is_visible("Now add a company that it might own")
  add_company(tab, "Hayashi", "400", "▲20")
  expect tab.is_visible("Mori owns no part of Hayashi, by any chain.")
  expect figures(tab) == ["0%", "0%", "201"]
}

test "a mistake in a company's form is explained, and the form keeps what was typed" {
  tab = open_with(group_of(2, [(0, 1, 60)]))
  tab.click("Edit B")
  fill_company(tab, "B", "59", "7")
  expect problems(tab)
    == ["The group already holds 60 shares, so at least that many have to be issued."]
  expect tab.value("Issued shares") == "59"
  fill_company(tab, "a", "120", "7")
  expect problems(tab) == ["Another company has that name."]
  fill_company(tab, "B", "1.5", "7")
  expect problems(tab) == ["Issued shares have to be a whole number, from 1 to a trillion."]
  fill_company(tab, "B", "120", "lots")
  expect problems(tab) == ["Profit has to be a whole number of millions, up to a billion of them."]
  fill_company(tab, "B", "120", "7")
  expect figures(tab) == ["50%", "50%", "1"] and tab.count(css("dialog")) == 0
}

test "a company's form refuses its mistakes one at a time, and the name last" {
  tab = open_tab("/")
  tab.click("Edit Kita Mining")
  fields = [
    ("Share price, in yen", "0", words.unreadable_price, "7"),
    ("Not for sale", "some", words.unreadable_not_for_sale, "40"),
    ("Lot size", "0", words.unreadable_lot_size, "10"),
    ("Name", "Sakura Foods", "Another company has that name.", "Kita Mining"),
  ]
  for (field, mistake, _, _) in fields { tab.type(field, mistake) }
  for (field, _, problem, correction) in fields {
    tab.click("Save")
    expect problems(tab) == [problem]
    tab.type(field, correction)
  }

  tab.click("Save")
  expect tab.count(css("dialog")) == 0
}

test "a form that's left half filled, or saved as it was, changes nothing" {
  tab = open_with(group_of(2, [(0, 1, 60)]))
  tab.click("Edit B")
  tab.type("Issued shares", "600")
  tab.press("escape")
  tab.click("Edit B")
  expect tab.value("Issued shares") == "100"
  tab.click("Save")
  expect tab.is_disabled("Undo") and tab.count(css("dialog")) == 0
}

test "a removed company takes its holdings with it, until Undo" {
  tab = open_tab("/")
  remove_company(tab, "Hokuto Steel")
  expect figures(tab) == ["40.52%", "18%", "1,000,001"]
  tab.click("Undo")
  expect figures(tab)[0] == "52.04%"
}

test "a full group takes no more companies" {
  expect open_with(group_of(20, [])).is_disabled(css(".companies header button"))
}

test "the table fits at 1280 wide, with its edit buttons in sight" {
  (name, issued, profit, price) = each(
    ("Mitsuba Chemical Logistics", 1_506_288_107, 480_000, 12_345_50),
    ("W".repeat(40), max_shares, -max_profit, max_price - 1),
  )

  var group = group_of(3, [(0, 1, issued / 2), (0, 2, issued - 1)], issued: issued)
  group.amend(0, Details { name, issued, profit, terms: Terms { price, not_for_sale: issued } })
  tab = open_with(group)
  tab.resize(1280, 800)
  (frame, button) = (tab.bounding_box(css(".companies .sheet")), tab.bounding_box("Edit {name}"))
  expect button.x + button.width <= frame.x + frame.width
  expect not tab.overflows_horizontally(css(".companies .sheet"))
}

test "a figure with a footnote mark is refused, in any field" {
  (field, typed, problem) = each(
    ("Issued shares", "10000¹", words.unreadable_issued),
    ("Own profit, in millions of yen", "5000¹", words.unreadable_profit),
    ("Share price, in yen", "1200²", words.unreadable_price),
    ("Not for sale", "100¹", words.unreadable_not_for_sale),
    ("Lot size", "10²", words.unreadable_lot_size),
  )

  tab = open_with(group_of(2, [(0, 1, 600)], issued: 10_000))
  edit_company(tab, "B", field, typed)
  expect problems(tab) == [problem] and tab.is_disabled("Undo")
}

test "a loss can be typed in full-width digits" {
  tab = open_with(group_of(2, [(0, 1, 600)], issued: 10_000))
  edit_company(tab, "B", "Own profit, in millions of yen", "▲５，０００")
  expect tab.is_visible("−¥300m of its own loss of −¥5,000m")
}

test "a name that looks the same as another is taken, and one that can't be seen is blank" {
  tab = open_with(group_of(0, []))
  add_company(tab, "Aoba Bank", "100", "")
  tab.click(css(".welcome button"))
  for (name, problem) in [
    ("Aoba  Bank", "Another company has that name."),
    ("Aoba Ba\u{200b}nk", "Another company has that name."),
    ("\u{200b}", "Give the company a name."),
  ] {
    fill_company(tab, name, "100", "")
    expect problems(tab) == [problem]
  }

  fill_company(tab, "AobaBank", "100", "")
  expect tab.is_visible("Aoba Bank owns no part of AobaBank, by any chain.")
}
