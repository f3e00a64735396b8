// Nothing that a person makes in the page should be lost.
import json
import test_tabs { css, open_tab }
import ./page_helpers { figures, open_example, open_with, remove_company }
import ./rules/helpers { group_of }

with test_tabs

test "a group of one's own isn't lost to an example, a new group or a file, without a yes" {
  for way in ["example", "new", "file"] {
    tab = open_with(group_of(2, [(0, 1, 60)]))
    match way {
      "example" => open_example(tab, "A pyramid")
      "new" => tab.click("New group")
      else => {
        tab.add_file("other.csv", "text/csv", "Company,Issued,Profit\nX,1,1\nY,1,1".bytes)
        tab.type(css("input[type=file]"), "other.csv")
      }
    }

    tab.press("escape")
    tab.reload()
    expect figures(tab) == ["60%", "60%", "None"]
    tab.close()
  }
}

test "an example is replaced at once until it's been changed, and Undo still takes back a yes" {
  tab = open_tab("/")
  tab.type("Target", "Kita Mining")
  open_example(tab, "A pyramid")
  expect figures(tab)[0] == "13.27%"
  remove_company(tab, "Zao Electric")
  open_example(tab, "A joint venture")
  expect tab.has_text(css("dialog"), "Replace your group?")
  tab.click("Replace it")
  expect figures(tab)[0] == "46%"
  tab.click("Undo")
  expect tab.count(css(".companies tbody tr")) == 3
}

// A test can't kill its browser. Of Stet's areas, only this one is sure to outlast that.
test "a change is saved where a crash can't take it" {
  tab = open_tab("/")
  open_example(tab, "A pyramid")
  expect tab.stored(:unsent, "study") == json.encode(Example.pyramid.study())
}

test "the page goes on working if the browser won't save" {
  tab = open_tab("/")
  tab.set_storage_full(true)
  open_example(tab, "A pyramid")
  expect figures(tab)[0] == "13.27%"
  tab.type("Target", "Nasu Industries")
  expect figures(tab)[0] == "26.01%"
  tab.set_storage_full(false)
  tab.type("Target", "Asama Capital")
  tab.reload()
  expect figures(tab)[0] == "51%"
}
