// Studies and files that earlier releases wrote still open.
import json
import test_tabs { css, open_blank_tab, open_tab }
import ./page_helpers { figures, fill_company, lot_size_of, open_file, problems }
import ./rules/helpers { group_of }
import ./rules/study { Study }

with test_tabs

test "a study that an earlier release saved is opened, and can be worked on" {
  tab = open_blank_tab()
  tab.store(:local, "study", json.encode(Study(group_of(3, [(0, 1, 60), (0, 2, 7)]))))
  tab.visit("/")
  expect figures(tab) == ["60%", "60%", "None"]
  tab.type("Target", "C")
  tab.reload()
  expect figures(tab) == ["7%", "7%", "44"]
}

// This is the text that the release before prices saved.
const saved_before_prices = `{"group":{"companies":[{"name":"P","issued":1000,"profit":100,"held_by":[0,0,0,0]},{"name":"H","issued":1000,"profit":200,"held_by":[400,0,0,0]},{"name":"K","issued":100000,"profit":-300,"held_by":[45000,0,0,0]},{"name":"T","issued":10000,"profit":5000,"held_by":[3000,2500,1500,0]}]},"parent":0,"target":3}`

test "a study from before prices opens with no notice, and with the same answers" {
  tab = open_tab("/")
  tab.store(:unsent, "study", saved_before_prices, is_heard: false)
  tab.reload()
  expect figures(tab) == ["46.75%", "30%", "101"] and tab.count(css(".unread, .toast")) == 0
  companies = json.decode<Study>(saved_before_prices).group.companies
  expect companies.all(it => it.terms.price is none and it.terms.not_for_sale == 0)
}

const saved_before_lots = `{"group":{"companies":[{"name":"P","issued":1000,"profit":100,"held_by":[0,0,0,0],"terms":{"not_for_sale":0}},{"name":"H","issued":1000,"profit":200,"held_by":[400,0,0,0],"terms":{"price":5000000,"not_for_sale":0}},{"name":"K","issued":100000,"profit":-300,"held_by":[45000,0,0,0],"terms":{"price":2000,"not_for_sale":0}},{"name":"T","issued":10000,"profit":5000,"held_by":[3000,2500,1500,0],"terms":{"price":120050,"not_for_sale":0}}]},"parent":0,"target":3}`

test "a study that was saved before lots opens with no notice, and with every lot 1" {
  tab = open_tab("/")
  tab.store(:unsent, "study", saved_before_lots)
  tab.reload()
  expect figures(tab) == ["46.75%", "30%", "¥701,470.50"] and tab.count(css(".unread")) == 0
  for name in ["P", "H", "K", "T"] { expect lot_size_of(tab, name) == "" }
}

const saved_with_twins = `{"group":{"companies":[{"name":"Aoba Bank","issued":100,"profit":5,"held_by":[0,0,0]},{"name":"\u200b","issued":100,"profit":0,"held_by":[0,0,0]},{"name":"Aoba  Bank","issued":100,"profit":5,"held_by":[60,0,0]}]},"parent":0,"target":2}`

test "a study that was saved with blank or look-alike names opens with no notice, and they can be put right" {
  tab = open_tab("/")
  tab.store(:unsent, "study", saved_with_twins)
  tab.reload()
  expect figures(tab) == ["60%", "60%", "None"] and tab.count(css(".unread, .toast")) == 0
  expect tab.count(css(".companies tbody tr")) == 3
  tab.click(css(".companies tbody tr:last-child button"))
  fill_company(tab, "Aoba Trust", "100", "5")
  expect tab.is_visible("Aoba Bank controls Aoba Trust, and earns 60% of its profit.")
}

const saved_with_two_banks = `{"group":{"companies":[{"name":"Aoba Bank","issued":100,"profit":5,"held_by":[0,0]},{"name":"Aoba  Bank","issued":100,"profit":5,"held_by":[60,0]}]},"parent":0,"target":1}`

test "of two saved names that look alike, the later one's form is refused, and so is the download" {
  tab = open_tab("/")
  tab.store(:unsent, "study", saved_with_two_banks)
  tab.reload()
  tab.click(css(".companies tbody tr:first-child button"))
  tab.click("Save")
  expect tab.count(css("dialog")) == 0
  tab.click(css(".companies tbody tr:last-child button"))
  tab.click("Save")
  expect problems(tab) == ["Another company has that name."]
  tab.click("Cancel")
  tab.click("Download as CSV")
  open_file(tab, tab.downloads()[0].text())
  expect tab.has_text(css(".toast"), "wasn’t opened. Aoba Bank: Another company has that name.")
}

test "a file from before prices opens with the same answers" {
  tab = open_tab("/")
  open_file(
    tab,
    "\u{feff}Company,Issued shares,Own profit (millions of yen),Held by P,Held by H,Held by K,Held by T\r\nP,1000,100,,,,\r\nH,1000,200,400,,,\r\nK,100000,-300,45000,,,\r\nT,10000,5000,3000,2500,1500,\r\n",
  )
  expect figures(tab) == ["46.75%", "30%", "101"] and tab.count(css(".unread")) == 0
}

test "a file from before lots opens with the same cost" {
  tab = open_tab("/")
  open_file(
    tab,
    "\u{feff}Company,Issued shares,Own profit (millions of yen),Share price (yen),Not for sale,Held by P,Held by H,Held by K,Held by T\r\nP,1000,100,,,,,,\r\nH,1000,200,50000,,400,,,\r\nK,100000,-300,20,,45000,,,\r\nT,10000,5000,1200.50,,3000,2500,1500,\r\n",
  )
  expect figures(tab) == ["46.75%", "30%", "¥701,470.50"] and tab.count(css(".unread")) == 0
}
