// The two lists in the headline.
import test_tabs { BrowserTab, css, open_tab }

with test_tabs

fn offered(tab: BrowserTab, list: Str) -> List<Text> {
  tab.texts(css("select[aria-label={list}] option"))
}

// The parent's position and the target's, as the lists have them.
fn picks(tab: BrowserTab) -> (Text, Text) { (tab.value("Parent"), tab.value("Target")) }

test "the arrow keys pass over the parent in the Target list" {
  tab = open_tab("/")
  tab.type("Parent", "Hokuto Steel")
  tab.type("Target", "Kaiyo Trading")

  // Measuring moves the test to Chromium, whose keys these are.
  expect tab.bounding_box("Target").width > 0.0
  tab.press_in("Target", "down")
  expect picks(tab) == ("1", "2")
  tab.press("down")
  expect picks(tab) == ("1", "3")
  expect tab.is_visible("Hokuto Steel owns no part of Sakura Foods, by any chain.")
  expect offered(tab, "Parent")
    == ["Kaiyo Trading", "Hokuto Steel", "Minato Shipping", "Kita Mining", "Tsubame Motors"]
  tab.click("Swap the parent and the target")
  expect picks(tab) == ("3", "1")
}
