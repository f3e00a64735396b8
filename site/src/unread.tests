// A saved study that can't be read is never passed over in silence.
import json
import test_tabs { BrowserTab, TabStorageArea, css, open_tab, wait }
import ./page_helpers { figures, open_with }
import ./rules/examples { Example }
import ./rules/helpers { group_of }

with test_tabs

const broken = `{"group":`

fn open_after_storing(area: TabStorageArea, key: Str, text: Str) -> BrowserTab {
  tab = open_tab("/")
  tab.store(area, key, text, is_heard: false)
  tab.reload()
  tab
}

fn has_notice(tab: BrowserTab) -> Bool { tab.count(css(".unread")) > 0 }

fn click_dismiss(tab: BrowserTab) { tab.click(css(".unread button", text: "Dismiss")) }

// The texts that the notice's buttons download.
fn on_offer(tab: BrowserTab) -> List<Text> {
  before = tab.downloads().size
  for label in tab.texts(css(".unread .download")) { tab.click(label) }
  wait(2s)
  tab.downloads()[before..].map(file => file.text())
}

test "an unreadable study gets a notice and a download, until that's dismissed" {
  tab = open_after_storing(:unsent, "study", broken)
  expect tab.is_visible("Your saved study couldn’t be read, and what’s shown here isn’t it.")
  expect on_offer(tab) == [broken]
  tab.type("Target", "Kita Mining")
  tab.reload()
  expect on_offer(tab) == [broken]
  click_dismiss(tab)
  expect not has_notice(tab)
  tab.reload()
  expect not has_notice(tab) and tab.stored(:unsent, "study.unread") == broken
}

test "a saved study that breaks the rules is set aside" {
  tab = open_with(group_of(2, [(0, 1, 60)]))
  saved = tab.stored(:unsent, "study") else panic("it was saved")
  tab.store(:unsent, "study", saved.replace("[60,0]", "[160,0]"))
  tab.reload()
  expect figures(tab)[0] == "52.04%"
}

test "a first visit has no notice, and stores nothing" {
  tab = open_tab("/")
  expect not has_notice(tab) and tab.stored_keys(:unsent).is_empty()
  tab.type("Target", "Kita Mining")
  tab.reload()
  expect not has_notice(tab)
}

fn is_kept(tab: BrowserTab, text: Str) -> Bool {
  [(TabStorageArea.unsent, "study"), (:unsent, "study.unread"), (:local, "study")].any(
    ((area, key)) => tab.stored(area, key) == text
  )
}

// These are all the ways in which the page can meet such a text.
type Arrival =
  | at_opening
  | over_an_older_study
  | from_an_earlier_release
  | set_aside_earlier
  | heard
  | unheard

fn tab_that_met(text: Str, arrival: Arrival) -> BrowserTab {
  match arrival {
    :at_opening => open_after_storing(:unsent, "study", text)
    :from_an_earlier_release => open_after_storing(:local, "study", text)
    :set_aside_earlier => open_after_storing(:unsent, "study.unread", text)
    :over_an_older_study => {
      tab = open_after_storing(:local, "study", json.encode(Example.pyramid.study()))
      tab.store(:unsent, "study", text, is_heard: false)
      tab.reload()
      tab
    }
    :heard | :unheard => {
      tab = open_tab("/")
      tab.store(:unsent, "study", text, is_heard: arrival == :heard)
      if arrival == :unheard { tab.click("Swap the parent and the target") }
      tab
    }
  }
}

test "however an unreadable text arrives, its notice lasts until it's dismissed, and the text lasts longer" {
  set_time_limit(120s)
  tab = tab_that_met(broken, each(Arrival.all))
  dismissed_at = each(0, 3)
  for step in 0..=4 {
    if step == dismissed_at { click_dismiss(tab) }
    match step {
      1 => tab.click("Swap the parent and the target")
      2 => tab.click("New group")
      else => tab.reload()
    }

    expect on_offer(tab) == if step < dismissed_at { [broken] } else { [] }
    expect is_kept(tab, broken)
  }
}

test "any text that isn't a study is offered just as it was stored" {
  saved = json.encode(Example.pyramid.study())
  text = each(
    "",
    "null",
    " \u{feff}海洋商事\r\n\t\\n\"\u{0}😀 ",
    saved.first_bytes(200),
    saved.replace("2040000", "4000001"),
    saved.replace(`"target":3`, `"target":0`),
  )

  tab = open_after_storing(:unsent, "study", text)
  tab.type("Target", "Kita Mining")
  tab.reload()
  expect on_offer(tab) == [text]
}

test "a second unreadable study doesn't push out the first" {
  tab = open_after_storing(:unsent, "study", broken)
  tab.type("Target", "Kita Mining")
  tab.store(:unsent, "study", "[")
  tab.type("Target", "Sakura Foods")
  tab.reload()
  expect on_offer(tab) == ["[", broken]
  click_dismiss(tab)
  expect not has_notice(tab)
}

test "a dismissal doesn't cover the next study that's lost, even if it leaves the same text" {
  tab = open_after_storing(:unsent, "study", broken)
  click_dismiss(tab)
  tab.type("Target", "Kita Mining")
  text = each(broken, "[")
  tab.store(:unsent, "study", text, is_heard: false)
  tab.reload()
  expect on_offer(tab) == [text]
}

test "tabs share the notice of an unreadable study, and its dismissal" {
  (first, second) = (open_tab("/"), open_tab("/"))
  first.store(:unsent, "study", broken)
  second.type("Target", "Kita Mining")
  expect on_offer(first) == [broken] and has_notice(second)
  click_dismiss(first)
  second.type("Target", "Sakura Foods")
  expect not has_notice(first) and not has_notice(second)
}

test "an earlier release's text needs no notice behind a study that can be read" {
  tab = open_tab("/")
  tab.type("Target", "Kita Mining")
  tab.store(:local, "study", broken)
  tab.reload()
  expect figures(tab)[0] == "28.6%" and not has_notice(tab)
}

test "the notice of an unreadable study works even if the browser won't save" {
  tab = open_tab("/")
  tab.store(:unsent, "study", broken, is_heard: false)
  tab.set_storage_full(true)
  tab.reload()
  tab.type("Target", "Kita Mining")
  expect on_offer(tab) == [broken]
  tab.reload()
  expect on_offer(tab) == [broken]
  click_dismiss(tab)
  expect not has_notice(tab) and is_kept(tab, broken)
}
