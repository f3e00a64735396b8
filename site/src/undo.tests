// What Undo and Redo do to the question.
import test_tabs { BrowserTab, css, open_tab }
import ./page_helpers { figures, fill_company, open_example }

with test_tabs

fn question(tab: BrowserTab) -> Text {
  tab.texts(css("[data-grip=parent] .name")).join("")
    + " in "
    + tab.texts(css(".target .name")).join("")
}

fn remove(tab: BrowserTab, name: Str) {
  tab.click("Edit {name}")
  tab.click("Remove")
}

fn add(tab: BrowserTab, name: Str) {
  tab.click(css(".welcome button, .companies header button"))
  fill_company(tab, name, "100", "")
}

test "Undo and Redo of a holding keep a target that was picked since" {
  tab = open_tab("/")
  tab.click("Edit Kaiyo Trading’s holding in Hokuto Steel")
  tab.type("Shares, or a percentage", "40%")
  tab.click("Save")
  tab.type("Target", "Kita Mining")
  expect figures(tab)[0] == "20.8%"
  tab.click("Undo")
  expect question(tab) == "Kaiyo Trading in Kita Mining"
    and figures(tab) == ["28.6%", "52%", "None"]
  tab.click("Redo")
  expect question(tab) == "Kaiyo Trading in Kita Mining" and figures(tab)[0] == "20.8%"
}

test "so does bringing back a company that's listed before it" {
  tab = open_tab("/")
  remove(tab, "Sakura Foods")
  tab.type("Target", "Kita Mining")
  tab.click("Undo")
  expect tab.is_visible("Edit Sakura Foods")
  expect question(tab) == "Kaiyo Trading in Kita Mining" and figures(tab)[0] == "28.6%"
}

test "a target that was removed comes back as the target" {
  tab = open_tab("/")
  remove(tab, "Tsubame Motors")
  tab.click("Undo")
  expect question(tab) == "Kaiyo Trading in Tsubame Motors" and figures(tab)[0] == "52.04%"
}

test "if Undo takes the target away, the step's own comes back" {
  tab = open_tab("/")
  add(tab, "Mori")
  tab.type("Target", "Mori")
  tab.click("Undo")
  expect question(tab) == "Kaiyo Trading in Tsubame Motors"
}

test "a group that was replaced comes back with its own question" {
  tab = open_tab("/")
  open_example(tab, "A pyramid")
  tab.type("Target", "Asama Capital")
  tab.click("Undo")
  expect question(tab) == "Kaiyo Trading in Tsubame Motors"
}
