// Picking the parent and the target.
import test_tabs { BrowserTab, css, open_tab }
import ./page_helpers { figures, open_with }
import ./rules/helpers { group_of, letter }

with test_tabs

fn offered(tab: BrowserTab, list: Str) -> List<Text> {
  tab.texts(css("select[aria-label={list}] option"))
}

// The parent's position and the target's, as the lists have them.
fn picks(tab: BrowserTab) -> (Text, Text) { (tab.value("Parent"), tab.value("Target")) }

test "another target or parent gets its own answers, which outlast a reload" {
  tab = open_tab("/")
  tab.type("Target", "Kita Mining")
  expect figures(tab) == ["28.6%", "52%", "None"]
  expect tab.texts(css(".answer .aside")) == ["exactly 143/500", "Control"]
  tab.type("Parent", "Hokuto Steel")
  tab.reload()
  expect figures(tab) == ["52%", "52%", "None"]
}

test "swapping asks the question the other way round" {
  tab = open_with(group_of(2, [(0, 1, 60), (1, 0, 5)]))
  tab.click("Swap the parent and the target")
  expect figures(tab) == ["5%", "5%", "46"]
}

test "the arrow keys pass over the parent in the Target list" {
  tab = open_tab("/")
  tab.type("Parent", "Hokuto Steel")
  tab.type("Target", "Kaiyo Trading")

  // Measuring moves the test to Chromium, whose keys these are.
  expect tab.bounding_box("Target").width > 0.0
  tab.press_in("Target", "down")
  expect picks(tab) == ("1", "2")
  tab.press("down")
  expect picks(tab) == ("1", "3")
  expect tab.is_visible("Hokuto Steel owns no part of Sakura Foods, by any chain.")
  expect offered(tab, "Parent")
    == ["Kaiyo Trading", "Hokuto Steel", "Minato Shipping", "Kita Mining", "Tsubame Motors"]
  tab.click("Swap the parent and the target")
  expect picks(tab) == ("3", "1")
}

test "from any question, a list offers all but the other's pick, and never changes that pick" {
  (list, other) = each(("Target", "Parent"), ("Parent", "Target"))
  group = group_of(each(2, 4), [])
  tab = open_with(group)
  for fixed in group.positions() {
    // The swap button reaches the one company that the other list doesn't offer.
    if tab.value(list) == "{fixed}" { tab.click("Swap the parent and the target") }
    tab.type(other, letter(fixed))
    rest = group.positions().filter(company => company != fixed)
    expect offered(tab, list) == rest.map(letter)
    for company in rest {
      tab.type(list, letter(company))
      expect (tab.value(list), tab.value(other)) == ("{company}", "{fixed}")
    }
  }
}

test "the parent's card swaps the parent and the target" {
  tab = open_tab("/")
  tab.click("Make Kaiyo Trading the target")
  expect picks(tab) == ("5", "0")
}
