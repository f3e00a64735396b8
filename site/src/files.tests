// A file opens with the figures that were written in it, or else is refused.
import test_tabs { BrowserTab, css, open_tab }
import ./page_helpers { figures, open_file }
import ./words

with test_tabs

fn opened(text: Str) -> BrowserTab {
  tab = open_tab("/")
  open_file(tab, text)
  expect tab.has_text(css(".toast"), "Opened group.csv.")
  tab
}

// Expects that the file changes nothing, and returns the reason that's given.
fn refusal_of(text: Str) -> Text {
  tab = open_tab("/")
  open_file(tab, text)
  expect figures(tab) == ["52.04%", "38%", "1,000,001"] and tab.is_disabled("Undo")
  notice = tab.texts(css(".toast")).join("").replace(" ×", "")
  notice.cut_text("group.csv wasn’t opened. ").1 else notice
}

fn file_with(holding: Str) -> Text { "Company,Issued,Profit,P\nP,1000,0\nT,10000,500,{holding}\n" }

test "a holding with a footnote mark is refused" {
  expect refusal_of(file_with(each("600¹", "600①", "600₁", "6¹%", "600*")))
    == "P’s holding in T: {words.unreadable_holding}"
}

test "one in full-width digits is opened" {
  expect figures(opened(file_with(each("６００", "６％")))) == ["6%", "6%", "4,401"]
}
