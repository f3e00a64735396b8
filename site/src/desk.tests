// Nothing that a person makes in the page should be lost.
import json
import test_tabs { BrowserTab, css, open_tab }
import ./page_helpers { figures, open_example, open_with }
import ./rules/helpers { group_of }

with test_tabs

test "a group of one's own isn't lost to an example, a new group or a file, without a yes" {
  for way in ["example", "new", "file"] {
    tab = open_with(group_of(2, [(0, 1, 60)]))
    match way {
      "example" => open_example(tab, "A pyramid")
      "new" => tab.click("New group")
      else => {
        tab.add_file("other.csv", "text/csv", "Company,Issued,Profit\nX,1,1\nY,1,1".bytes)
        tab.type(css("input[type=file]"), "other.csv")
      }
    }

    tab.press("escape")
    tab.reload()
    expect figures(tab) == ["60%", "60%", "None"]
    tab.close()
  }
}

test "an example is replaced at once until it's been changed, and Undo still takes back a yes" {
  tab = open_tab("/")
  tab.type("Target", "Kita Mining")
  open_example(tab, "A pyramid")
  expect figures(tab)[0] == "13.27%"
  page_helpers.remove_company(tab, "Zao Electric")
  open_example(tab, "A joint venture")
  expect tab.has_text(css("dialog"), "Replace your group?")
  tab.click("Replace it")
  expect figures(tab)[0] == "46%"
  tab.click("Undo")
  expect tab.count(css(".companies tbody tr")) == 3
}

test "looking something up in another tab leaves a half-filled form and Undo alone" {
  (first, second) = (open_tab("/"), open_tab("/"))
  open_example(first, "A pyramid")
  first.click(css(".companies header button"))
  first.type("Name", "Half typed")
  second.type("Target", "Asama Capital")
  expect first.count(css("dialog")) == 1 and first.value("Name") == "Half typed"
  first.press("escape")
  first.click("Undo")
  expect figures(first)[0] == "52.04%"
}

table Move | changes_the_group: Bool {
  target   | false
  parent   | false
  swap     | false
  card     | false
  same     | false
  company  | true
  holding  | true
  removal  | true
  purchase | true
  example  | true
  undo     | true
  redo     | true
}

// The untouched trading house, with a step to undo and one to redo.
fn tab_with_history() -> BrowserTab {
  tab = open_tab("/")
  for title in ["A pyramid", "A trading house", "A keiretsu"] { open_example(tab, title) }
  tab.click("Undo")
  tab
}

// These are all the ways in which the page saves.
fn make(tab: BrowserTab, move: Move) {
  match move {
    :target => tab.type("Target", "Kita Mining")
    :parent => tab.type("Parent", "Kita Mining")
    :swap => tab.click("Swap the parent and the target")
    :card => tab.click("Make Kita Mining the target")
    :same | :company => {
      tab.click("Edit Kita Mining")
      if move == :company { tab.type("Name", "Minami Mining") }
      tab.click("Save")
    }
    :holding => {
      tab.click("Kaiyo Trading holds 46% of Minato Shipping")
      tab.click("Remove")
    }
    :removal => { page_helpers.remove_company(tab, "Kita Mining") }
    :purchase => {
      page_helpers.look_at(tab, "takeover")
      tab.click("Buy these")
    }
    :example => open_example(tab, "A joint venture")
    :undo => tab.click("Undo")
    :redo => tab.click("Redo")
  }
}

test "a tab gives up its form just when another changes the group" {
  set_time_limit(120s)
  move = each(Move.all)
  other = tab_with_history()
  tab = open_tab("/")
  tab.click("Edit Hokuto Steel")
  tab.type("Name", "Half typed")
  make(other, move)
  expect (tab.count(css("dialog")) == 0) == move.changes_the_group
  expect figures(tab) == figures(other)
}

test "a pick doesn't write over work that the tab hasn't heard of" {
  tab = open_with(group_of(3, [(0, 1, 60)]))
  newer = Study(group_of(3, [(0, 1, 60), (0, 2, 77)]), 0, 2)
  tab.store(:unsent, "study", json.encode(newer), is_heard: false)
  tab.type("Target", "B")
  tab.reload()
  expect tab.texts(css(".holdings tbody tr")) == ["A B 60 60%", "A C 77 77%"]
}

test "nor does any other way of saving, and the tab catches up and says so" {
  set_time_limit(120s)
  move = each(Move.all)
  tab = tab_with_history()
  newer = json.encode(Study(group_of(2, [(0, 1, 77)])))
  tab.store(:unsent, "study", newer, is_heard: false)
  make(tab, move)
  expect tab.stored(:unsent, "study") == newer
  expect figures(tab) == ["77%", "77%", "None"]
  expect tab.is_disabled("Undo") and tab.is_disabled("Redo") and tab.count(css("dialog")) == 0
  expect tab.has_text(css(".toast"), "Another tab had changed the group")
  expect not tab.has_text(css(".toast"), "Removed") and not tab.has_text(css(".toast"), "Bought")
}

// A test can't kill its browser. Of Stet's areas, only this one is sure to outlast that.
test "a change is saved where a crash can't take it" {
  tab = open_tab("/")
  open_example(tab, "A pyramid")
  expect tab.stored(:unsent, "study") == json.encode(Example.pyramid.study())
}
