// Tabs share one study, and none saves over another's work.
import json
import test_tabs { BrowserTab, css, open_tab }
import ./page_helpers { figures, look_at, open_example, open_with, remove_company }
import ./rules/helpers { group_of }
import ./rules/study { Study }

with test_tabs

test "two tabs show the same study, and neither can undo the other's work" {
  (first, second) = (open_tab("/"), open_tab("/"))
  open_example(first, "A pyramid")
  open_example(second, "A joint venture")
  expect figures(first) == ["46%", "50%", "1"] and first.is_disabled("Undo")
}

test "a form closes if another tab changes the group under it" {
  (first, second) = (open_tab("/"), open_tab("/"))
  first.click("Edit Tsubame Motors")
  remove_company(second, "Hokuto Steel")
  expect first.count(css("dialog")) == 0 and figures(first)[0] == "40.52%"
}

test "looking something up in another tab leaves a half-filled form and Undo alone" {
  (first, second) = (open_tab("/"), open_tab("/"))
  open_example(first, "A pyramid")
  first.click(css(".companies header button"))
  first.type("Name", "Half typed")
  second.type("Target", "Asama Capital")
  expect first.count(css("dialog")) == 1 and first.value("Name") == "Half typed"
  first.press("escape")
  first.click("Undo")
  expect figures(first)[0] == "52.04%"
}

table Move | changes_the_group: Bool {
  target   | false
  parent   | false
  swap     | false
  card     | false
  same     | false
  company  | true
  holding  | true
  removal  | true
  purchase | true
  example  | true
  undo     | true
  redo     | true
}

// The untouched trading house, with a step to undo and one to redo.
fn tab_with_history() -> BrowserTab {
  tab = open_tab("/")
  for title in ["A pyramid", "A trading house", "A keiretsu"] { open_example(tab, title) }
  tab.click("Undo")
  tab
}

// These are all the ways in which the page saves.
fn make(tab: BrowserTab, move: Move) {
  match move {
    :target => tab.type("Target", "Kita Mining")
    :parent => tab.type("Parent", "Kita Mining")
    :swap => tab.click("Swap the parent and the target")
    :card => tab.click("Make Kita Mining the target")
    :same | :company => {
      tab.click("Edit Kita Mining")
      if move == :company { tab.type("Name", "Minami Mining") }
      tab.click("Save")
    }
    :holding => {
      tab.click("Kaiyo Trading holds 46% of Minato Shipping")
      tab.click("Remove")
    }
    :removal => { remove_company(tab, "Kita Mining") }
    :purchase => {
      look_at(tab, "takeover")
      tab.click("Buy these")
    }
    :example => open_example(tab, "A joint venture")
    :undo => tab.click("Undo")
    :redo => tab.click("Redo")
  }
}

test "a tab gives up its form just when another changes the group" {
  set_time_limit(120s)
  move = each(Move.all)
  other = tab_with_history()
  tab = open_tab("/")
  tab.click("Edit Hokuto Steel")
  tab.type("Name", "Half typed")
  make(other, move)
  expect (tab.count(css("dialog")) == 0) == move.changes_the_group
  expect figures(tab) == figures(other)
}

test "a pick doesn't write over work that the tab hasn't heard of" {
  tab = open_with(group_of(3, [(0, 1, 60)]))
  newer = Study(group_of(3, [(0, 1, 60), (0, 2, 77)]), 0, 2)
  tab.store(:unsent, "study", json.encode(newer), is_heard: false)
  tab.type("Target", "B")
  tab.reload()
  expect tab.texts(css(".holdings tbody tr")) == ["A B 60 60%", "A C 77 77%"]
}

test "no way of saving writes over unheard work, and the tab catches up and says so" {
  set_time_limit(120s)
  move = each(Move.all)
  tab = tab_with_history()
  newer = json.encode(Study(group_of(2, [(0, 1, 77)])))
  tab.store(:unsent, "study", newer, is_heard: false)
  make(tab, move)
  expect tab.stored(:unsent, "study") == newer
  expect figures(tab) == ["77%", "77%", "None"]
  expect tab.is_disabled("Undo") and tab.is_disabled("Redo") and tab.count(css("dialog")) == 0
  expect tab.has_text(css(".toast"), "Another tab had changed the group")
  expect not tab.has_text(css(".toast"), "Removed") and not tab.has_text(css(".toast"), "Bought")
}
