// A saved study that can't be read is never passed over in silence.
import test_tabs { BrowserTab, TabStorageArea, css, open_tab, wait }

with test_tabs

const broken = `{"group":`

fn open_after_storing(area: TabStorageArea, key: Str, text: Str) -> BrowserTab {
  tab = open_tab("/")
  tab.store(area, key, text, is_heard: false)
  tab.reload()
  tab
}

fn has_notice(tab: BrowserTab) -> Bool { tab.count(css(".unread")) > 0 }

// The texts that the notice's buttons download.
fn on_offer(tab: BrowserTab) -> List<Text> {
  before = tab.downloads().size
  for label in tab.texts(css(".unread .download")) { tab.click(label) }
  wait(2s)
  tab.downloads()[before..].map(file => file.text())
}

test "an unreadable study gets a notice and a download, until that's dismissed" {
  tab = open_after_storing(:unsent, "study", broken)
  expect tab.is_visible("Your saved study couldn’t be read, and what’s shown here isn’t it.")
  expect on_offer(tab) == [broken]
  tab.type("Target", "Kita Mining")
  tab.reload()
  expect on_offer(tab) == [broken]
  tab.click("Dismiss")
  expect not has_notice(tab)
  tab.reload()
  expect not has_notice(tab) and tab.stored(:unsent, "study.unread") == broken
}

test "a first visit has no notice, and stores nothing" {
  tab = open_tab("/")
  expect not has_notice(tab) and tab.stored_keys(:unsent).is_empty()
  tab.type("Target", "Kita Mining")
  tab.reload()
  expect not has_notice(tab)
}
