// The table of holdings, and a holding's form.
import test_tabs { BrowserTab, css, open_tab }
import ./page_helpers { figures, open_with, problems }
import ./rules/helpers { group_of, with_mutual_holdings }

with test_tabs

const amount = "Shares, or a percentage"

fn begin_holding(tab: BrowserTab, owner: Str, company: Str, shares: Str) {
  tab.click(css(".holdings header button"))
  tab.type("Owner", owner)
  tab.type("Holds shares in", company)
  tab.type(amount, shares)
}

fn listed(tab: BrowserTab) -> List<Text> { tab.texts(css(".holdings tbody tr")) }

test "holdings are entered as shares or as percentages" {
  tab = open_with(group_of(3, [], issued: 2000))
  expect tab.is_visible("No company holds another yet.")
  begin_holding(tab, "A", "B", "1,200")
  tab.click("Save")
  begin_holding(tab, "B", "C", "52.54%")
  expect tab.texts(css(".room"))
    == ["That’s 1,050 shares, or 52.5%. It holds 0 now, and outsiders have 2,000."]
  tab.click("Save")
  expect listed(tab) == ["A B 1,200 60%", "B C 1,050 52.5%"]
  expect figures(tab) == ["31.5%", "52.5%", "None"]
}

test "a holding that would exceed the issued shares isn't saved" {
  tab = open_with(group_of(3, [(1, 2, 70)]))
  begin_holding(tab, "A", "C", "31")
  tab.click("Save")
  expect problems(tab)
    == ["That would exceed the issued shares. This holding can be 30 shares at most."]
  tab.type(amount, "30")
  tab.click("Save")
  expect listed(tab) == ["A C 30 30%", "B C 70 70%"]
}

test "a holding of a hair over 100% isn't saved" {
  tab = open_with(group_of(2, [], issued: 200))
  begin_holding(tab, "A", "B", "100.001%")
  tab.click("Save")
  expect problems(tab)
    == ["That would exceed the issued shares. This holding can be 200 shares at most."]
  tab.type(amount, "100%")
  tab.click("Save")
  expect listed(tab) == ["A B 200 100%"]
}

test "a holding that isn't a number, or is in the owner itself, is refused with the reason" {
  tab = open_with(group_of(2, []))
  begin_holding(tab, "A", "B", "some")
  expect problems(tab).is_empty()
  tab.click("Save")
  expect problems(tab) == ["Type a whole number of shares, or a percentage such as 25%."]
  tab.type("Owner", "B")
  tab.type(amount, "5")
  tab.click("Save")
  expect problems(tab)
    == ["A company can’t hold itself. Leave treasury shares out of its issued shares."]
  tab.click("Cancel")
  expect tab.is_disabled("Undo")
}

test "the slider previews a change, and stops at the last outside share" {
  tab = open_tab("/")
  tab.click("Kaiyo Trading holds 46% of Minato Shipping")
  expect tab.value(amount) == "11,500,000"
  tab.type("Size of the holding", "500")
  expect tab.texts(css(".preview b")) == ["53.93%", "38%, no control"]
  tab.type("Size of the holding", "501")
  expect tab.texts(css(".preview .votes")) == ["Votes 38%, no control → 83%, control"]
  tab.type("Size of the holding", "1000")
  expect tab.value(amount) == "22,500,000"
  tab.press("escape")
  expect figures(tab) == ["52.04%", "38%", "1,000,001"]
}

test "the preview calls exactly half no control, and one vote more control" {
  tab = open_with(group_of(2, [(0, 1, 60)], issued: 1_000_000))
  tab.click("Edit A’s holding in B")
  tab.type(amount, "50%")
  expect tab.texts(css(".preview b")) == ["50%", "50%, no control"]
  tab.type(amount, "500,001")
  expect tab.texts(css(".preview b")) == [">50%", ">50%, control"]
  tab.type(amount, "500,000")
  tab.click("Save")
  tab.click("Edit A’s holding in B")
  tab.type(amount, "499,999")
  expect tab.texts(css(".preview .votes")) == ["Votes 50%, no control → <50%, no control"]
}

test "a holding is changed and removed from its row" {
  tab = open_with(group_of(3, [(0, 2, 10), (2, 1, 20)]))
  tab.click("Edit C’s holding in B")
  tab.type(amount, "25")
  tab.press("enter")
  tab.click("Edit A’s holding in C")
  tab.click("Remove")
  expect listed(tab) == ["C B 25 25%"]
}

test "the table has 25 holdings to a page, and the next page's buttons open its own" {
  tab = open_with(with_mutual_holdings(group_of(6, []), 6, (_, _) => 10))
  expect listed(tab).size == 25
  tab.click("Next page")
  expect listed(tab) == ["A", "B", "C", "D", "E"].map(company => "F {company} 10 10%")
  tab.click(css(".holdings tbody tr:first-child button"))
  expect tab.texts(css("dialog h2")) == ["F’s holding in A"]
}

test "adding a holding that's there already says so, and replaces it" {
  tab = open_with(group_of(2, [(0, 1, 60)]))
  begin_holding(tab, "A", "B", "70")
  expect tab.has_text(css(".room"), "It holds 60 now")
  tab.click("Save")
  expect listed(tab) == ["A B 70 70%"]
}

test "selling one share makes a closed circle solvable" {
  tab = open_with(group_of(2, [(0, 1, 100), (1, 0, 100)]))
  tab.click("B holds 100% of A")
  tab.type(amount, "99")
  expect tab.texts(css(".preview .profit")) == ["Profit unsolvable → 100%"]
  tab.click("Save")
  expect figures(tab)[0] == "100%"
}

test "the slider keeps each step, however many shares are issued" {
  for (issued, shares) in [(7, "3"), (1999, "6")] {
    tab = open_with(group_of(2, [(0, 1, 1)], issued: issued))
    tab.click("Edit A’s holding in B")
    tab.type("Size of the holding", "3")
    expect (tab.value("Size of the holding"), tab.value(amount)) == ("3", shares)
    tab.close()
  }
}

test "a holding with a footnote mark isn't saved" {
  tab = open_with(group_of(2, [], issued: 10_000))
  begin_holding(tab, "A", "B", "600¹")
  tab.click("Save")
  expect problems(tab) == ["Type a whole number of shares, or a percentage such as 25%."]
  expect tab.is_disabled("Undo")
}
