// The largest and most tangled group that the page allows.
import test_tabs { css, wait }
import ./page_helpers { figures, look_at, open_with }
import ./rules/group { Details, Group, LotSize, max_companies, max_lot_size, max_price }
import ./rules/helpers { group_of, with_lots, with_mutual_holdings, with_terms }

with test_tabs

// Each company holds 2% of every other. The target is so large that no set of holders is too dear
// for the search to try.
fn tangle() -> Group {
  var group = group_of(max_companies, [], issued: 1_000_000)
  group.amend(max_companies - 1, Details { name: "Giant", issued: 1_000_000_000_000, profit: 1000 })
  with_mutual_holdings(group, max_companies, (_, company) => group.companies[company].issued / 50)
}

test "the largest and most tangled group is worked out" {
  set_time_limit(120s)
  tab = open_with(tangle())

  // By symmetry x = 2% + 18 × 2% × x, which is 1/32. The holders cost 48%, 46%, … 14% of a million
  // shares, and then the target costs 12% of a trillion, each with one share more.
  expect figures(tab) == ["3.13%", "2%", "120,005,580,019"]
  look_at(tab, "takeover")
  expect tab.count(css(".plan li")) == 19
  tab.click("Edit A’s holding in B")
  expect tab.texts(css(".preview b")) == ["3.13%", "2%, no control"]
  tab.type("Shares, or a percentage", "7")
  expect tab.count(css(".preview")) == 1
  tab.click("Save")
  expect tab.count(css(".holdings tbody tr")) == 25
}

test "the largest group's cost is worked out at the highest price" {
  set_time_limit(120s)
  var group = tangle()
  for at in group.positions() { group = with_terms(group, at, max_price) }
  tab = open_with(group)
  look_at(tab, "takeover")
  expect figures(tab)[2] == "¥12,000,558,001,900,000,000"
  expect tab.texts(css(".bill strong"))
    == ["¥12,000,558,001,900,000,000", "¥48,000,000,000,100,000,000"]
}

test "the largest group's cost is worked out in the largest lots, and fits a phone" {
  set_time_limit(120s)
  var group = with_lots(tangle(), List.filled(max_companies, LotSize(max_lot_size)))
  for at in group.positions() { group = with_terms(group, at, max_price) }
  tab = open_with(group)
  look_at(tab, "takeover")

  // Each of the nineteen purchases takes a whole lot to pass half, in place of one share.
  expect tab.texts(css(".bill strong"))
    == ["¥12,000,559,900,000,000,000", "¥48,000,000,100,000,000,000"]
  expect tab.texts(css(".lots"))[18..] == ["120,000,001 lots of 1,000", "480,000,001 lots of 1,000"]
  tab.resize(320, 740)
  for part in ["html", ".panel"] { expect not tab.overflows_horizontally(css(part)) }
}

test "on a phone, even the largest group starts at full size" {
  set_time_limit(120s)
  tab = open_with(tangle())
  tab.resize(360, 740)
  wait(1s)
  expect (tab.bounding_box(css(".target .face")).height - 72.0).abs() < 2.0
}
