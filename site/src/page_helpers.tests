// Steps and readings that the page's tests share.
import json
import test_tabs { BrowserTab, css, open_tab }
import ./rules/group { Group }
import ./rules/study { Study }

// Opens the page with the first company as the parent, and the last as the target.
pub fn open_with(group: Group) -> BrowserTab {
  tab = open_tab("/")
  tab.store(:unsent, "study", json.encode(Study(group, 0, max(group.size() - 1, 0))))
  tab.reload()
  tab
}

pub fn open_file(tab: BrowserTab, content: [u8]) {
  tab.add_file("group.csv", "text/csv", content)
  tab.type(css("input[type=file]"), "group.csv")
}

// Opens the page and then the file, which has to be accepted.
pub fn opened(text: Str) -> BrowserTab {
  tab = open_tab("/")
  open_file(tab, text)
  expect tab.has_text(css(".toast"), "Opened group.csv.")
  tab
}

pub fn open_example(tab: BrowserTab, title: Str) {
  tab.click("Examples")
  tab.click(title)
}

// The share of profit, the votes and the shares to buy.
pub fn figures(tab: BrowserTab) -> List<Text> { tab.texts(css(".answer .figure")) }

// The percentages on the arrows that match this selector.
pub fn arrows(tab: BrowserTab, selector: Str) -> List<Text> { tab.texts(css("{selector} .stake")) }

pub fn look_at(tab: BrowserTab, lens: Str) { tab.click(css(".answer[data-lens={lens}]")) }

pub fn fill_company(tab: BrowserTab, name: Str, issued: Str, profit: Str) {
  tab.type("Name", name)
  tab.type("Issued shares", issued)
  tab.type("Own profit, in millions of yen", profit)
  tab.click("Save")
}

pub fn add_company(tab: BrowserTab, name: Str, issued: Str, profit: Str) {
  is_welcomed = tab.count(css(".welcome")) > 0
  tab.click(css(if is_welcomed { ".welcome button" } else { ".companies header button" }))
  fill_company(tab, name, issued, profit)
}

pub fn remove_company(tab: BrowserTab, name: Str) {
  tab.click("Edit {name}")
  tab.click("Remove")
}

pub fn problems(tab: BrowserTab) -> List<Text> { tab.texts(css("dialog .alert")) }

pub fn edit_company(tab: BrowserTab, name: Str, field: Str, text: Str) {
  tab.click("Edit {name}")
  tab.type(field, text)
  tab.click("Save")
}

pub fn set_price(tab: BrowserTab, name: Str, text: Str) {
  edit_company(tab, name, "Share price, in yen", text)
}

pub fn set_not_for_sale(tab: BrowserTab, name: Str, text: Str) {
  edit_company(tab, name, "Not for sale", text)
}

pub fn set_lot_size(tab: BrowserTab, name: Str, text: Str) {
  edit_company(tab, name, "Lot size", text)
}

// What the company's form shows.
pub fn lot_size_of(tab: BrowserTab, name: Str) -> Text {
  tab.click("Edit {name}")
  shown = tab.value("Lot size")
  tab.click("Cancel")
  shown
}
