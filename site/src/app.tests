import test_tabs { BrowserTab, css, open_tab }
import ./page_helpers { arrows, figures, look_at, open_example, open_file, open_with }
import ./rules/helpers { group_of, listed_group, priced_group, with_terms }
import ./rules/group { Terms }

with test_tabs

test "the first screen answers a question about the trading house" {
  tab = open_tab("/")
  expect figures(tab) == ["52.04%", "38%", "1,000,001"]
  expect tab.texts(css(".answer .aside")) == ["exactly 497/955", "no control"]
  expect tab.texts(css(".answer .note")) == [
    "¥10,929m of its own profit of ¥21,000m",
    "22,800,000 of 60,000,000 votes",
    "in Minato Shipping, or 7,200,001 directly",
  ]
  expect tab.is_visible(
    "Kaiyo Trading earns most of the profit of Tsubame Motors, yet doesn’t control it."
  )
}

test "another target or parent gets its own answers, which outlast a reload" {
  tab = open_tab("/")
  tab.type("Target", "Kita Mining")
  expect figures(tab) == ["28.6%", "52%", "None"]
  expect tab.texts(css(".answer .aside")) == ["exactly 143/500", "Control"]
  tab.type("Parent", "Hokuto Steel")
  tab.reload()
  expect figures(tab) == ["52%", "52%", "None"]
}

test "swapping asks the question the other way round" {
  tab = open_with(group_of(2, [(0, 1, 60), (1, 0, 5)]))
  tab.click("Swap the parent and the target")
  expect figures(tab) == ["5%", "5%", "46"]
}

test "exactly half is shown as no control, and a hair more as control" {
  tab = open_with(group_of(3, [(0, 1, 500_001), (0, 2, 500_000)], issued: 1_000_000))
  expect figures(tab) == ["50%", "50%", "1"]
  expect tab.texts(css(".answer .aside")) == ["exactly 1/2", "no control"]
  tab.type("Target", "B")
  expect figures(tab) == [">50%", ">50%", "None"]
}

test "a share of a loss is a loss" {
  tab = open_tab("/")
  tab.type("Target", "Sakura Foods")
  expect tab.is_visible("−¥450m of its own loss of −¥900m")
}

test "the sentence under the headline calls a loss a loss, and nothing else" {
  (shares, profit, sentence) = each(
    (60, -500, "A controls B, and bears 60% of its loss."),
    (30, -500, "A bears 30% of the loss of B, and doesn’t control it."),
    (60, 0, "A controls B, and earns 60% of its profit."),
    (30, 0, "A earns 30% of the profit of B, and doesn’t control it."),
  )

  var group = group_of(2, [(0, 1, shares)])
  group.amend(1, "B", 100, profit, Terms {})
  expect open_with(group).texts(css(".finding")) == [sentence]
}

test "a closed circle has no share of profit" {
  tab = open_with(group_of(3, [(1, 2, 100), (2, 1, 100)]))
  expect figures(tab) == ["Unsolvable", "0%", "Out of reach"]
}

test "the diagram has every holding, and each company's profit and votes" {
  tab = open_tab("/")
  expect arrows(tab, ".arrow") == ["55%", "46%", "50%", "18%", "52%", "20%", "45%", "2%", "10%"]
  expect tab.texts(css(".bar.profit .amount")) == ["55%", "51.2%", "50%", "28.6%", "52.04%"]
  expect tab.texts(css(".bar.votes .amount")) == ["55%", "46%", "50%", "52%", "38%"]
  expect tab.texts(css(".company:has(.seal) .name")) == ["Hokuto Steel", "Kita Mining"]
  expect tab.attribute(css(".target .votes .filled"), "width") == "25.84"
}

test "each answer lights the holdings that it rests on" {
  tab = open_tab("/")
  expect arrows(tab, ".lit") == ["55%", "46%", "18%", "20%", "45%", "10%"]
  look_at(tab, "votes")
  expect arrows(tab, ".lit") == ["55%", "46%", "50%", "18%", "52%", "20%"]
  look_at(tab, "takeover")
  expect arrows(tab, ".lit") == ["55%", "46%", "18%", "20%", "45%"]
}

test "the diagram marks the holdings of a closed circle" {
  tab = open_with(group_of(3, [(0, 1, 100), (1, 0, 100), (1, 2, 30)]))
  expect arrows(tab, ".closed") == ["100%", "100%"]
  expect tab.texts(css(".bar.profit .amount")) == ["—", "—"]
}

test "a click or a key on a company makes it the target" {
  tab = open_tab("/")

  // Measuring moves the test to Chromium, where the frame could swallow the click.
  expect tab.bounding_box("Make Kita Mining the target").width > 100.0
  tab.click("Make Kita Mining the target")
  expect tab.texts(css(".target .name")) == ["Kita Mining"]
  tab.press_in("Make Sakura Foods the target", "enter")
  expect figures(tab) == ["50%", "50%", "1"]
}

test "an example replaces the group, and Undo and Redo go back and forth" {
  tab = open_tab("/")
  expect tab.is_disabled("Undo")
  open_example(tab, "A pyramid")
  expect figures(tab) == ["13.27%", "51%", "None"]
  tab.click("Undo")
  expect figures(tab)[0] == "52.04%"
  tab.press("ctrl+shift+z")
  expect figures(tab)[0] == "13.27%" and tab.is_disabled("Redo")
  tab.press("ctrl+z")
  expect figures(tab)[0] == "52.04%"
}

test "two tabs show the same study, and neither can undo the other's work" {
  (first, second) = (open_tab("/"), open_tab("/"))
  open_example(first, "A pyramid")
  open_example(second, "A joint venture")
  expect figures(first) == ["46%", "50%", "1"] and first.is_disabled("Undo")
}

test "a group is downloaded, cleared away and opened again" {
  tab = open_with(group_of(2, [(0, 1, 60)]))
  tab.click("Download as CSV")
  text = "\u{feff}Company,Issued shares,Own profit (millions of yen),Share price (yen),Not for sale,Lot size,Held by A,Held by B\r\nA,100,1000,,,,,\r\nB,100,1000,,,,60,\r\n"
  expect tab.downloads().map(file => file.body.utf8_lossy()) == [text]
  tab.click("New group")
  tab.click("Replace it")
  expect tab.is_visible("Start with the parent")
  open_file(tab, text)
  expect figures(tab) == ["60%", "60%", "None"]
}

test "so is one with prices, shares not for sale and lots" {
  tab = open_with(with_terms(each(priced_group(), listed_group()), 3, 1200_50, 2499))
  saved = tab.stored(:unsent, "study")
  tab.click("Download as CSV")
  tab.click("New group")
  tab.click("Replace it")
  open_file(tab, tab.downloads()[0].text())
  expect tab.stored(:unsent, "study") == saved
}

test "a file that breaks a rule leaves the group as it was" {
  tab = open_tab("/")
  open_file(tab, "Company,Issued,Profit,A\nA,10,0\nB,10,0,11")
  expect tab.has_text(css(".toast"), "group.csv wasn’t opened. A’s holding in B: That would exceed")
  expect figures(tab)[0] == "52.04%" and tab.is_disabled("Undo")
}

test "a file's majority isn't opened as exactly half, nor its half as a majority" {
  tab = open_tab("/")
  open_file(tab, "Company,Issued,Profit,A\nA,100,0\nB,100,0,50.4%")
  expect figures(tab)[0] == "52.04%" and tab.is_disabled("Undo")
  expect tab.has_text(css(".toast"), "A’s holding in B: That’s between 50 and 51 shares")
  open_file(tab, "Company,Issued,Profit,A\nA,100,0\nB,1000001,0,50%")
  expect figures(tab) == ["<50%", "<50%", "1"]
}

test "the page fits a phone, even with the longest names and numbers" {
  var group =
    group_of(3, [(0, 1, 333_333_333_333), (1, 2, 400_000_000_001)], issued: 999_999_999_999)
  for at, letter in ["W", "M", "Q"] {
    group.amend(at, letter.repeat(40), 999_999_999_999, -1_000_000_000, Terms {})
  }

  tab = open_with(group)
  tab.resize(360, 740)
  for lens in ["profit", "votes", "takeover"] {
    look_at(tab, lens)
    expect not tab.overflows_horizontally(css("html"))
  }
}

test "an arrow's head points into the company that's held, from above or from below" {
  tab = open_with(group_of(2, [(0, 1, 60), (1, 0, 5)]))
  expect tab.attribute(css(".arrow.lit .head"), "d")?.ends_with(" 150 l -5.5 -9 h 11 z") == true
  expect tab.attribute(css(".arrow:not(.lit) .head"), "d")?.ends_with(" 72 l -5.5 9 h 11 z") == true
}
