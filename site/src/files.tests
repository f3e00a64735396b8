// Downloading and opening. A file opens with the figures that were written in it, or else is
// refused.
import test_tabs { css, open_tab }
import ./page_helpers { figures, open_file, open_with, opened }
import ./rules/helpers { group_of, listed_group, priced_group, with_terms }
import ./words

with test_tabs

// Expects that the file changes nothing, and returns the reason that's given.
fn refusal_of(content: [u8]) -> Text {
  tab = open_tab("/")
  open_file(tab, content)
  expect figures(tab) == ["52.04%", "38%", "1,000,001"] and tab.is_disabled("Undo")
  notice = tab.texts(css(".toast")).join("").replace(" ×", "")
  notice.cut_text("group.csv wasn’t opened. ").1 else notice
}

test "a group is downloaded, cleared away and opened again" {
  tab = open_with(group_of(2, [(0, 1, 60)]))
  tab.click("Download as CSV")
  text = "\u{feff}Company,Issued shares,Own profit (millions of yen),Share price (yen),Not for sale,Lot size,Held by A,Held by B\r\nA,100,1000,,,,,\r\nB,100,1000,,,,60,\r\n"
  expect tab.downloads().map(file => file.body.utf8_lossy()) == [text]
  tab.click("New group")
  tab.click("Replace it")
  expect tab.is_visible("Start with the parent")
  open_file(tab, text)
  expect figures(tab) == ["60%", "60%", "None"]
}

test "a download with prices, shares not for sale and lots opens as the same study" {
  tab = open_with(with_terms(each(priced_group(), listed_group()), 3, 1200_50, 2499))
  saved = tab.stored(:unsent, "study")
  tab.click("Download as CSV")
  tab.click("New group")
  tab.click("Replace it")
  open_file(tab, tab.downloads()[0].text())
  expect tab.stored(:unsent, "study") == saved
}

test "a file that breaks a rule leaves the group as it was" {
  tab = open_tab("/")
  open_file(tab, "Company,Issued,Profit,A\nA,10,0\nB,10,0,11")
  expect tab.has_text(css(".toast"), "group.csv wasn’t opened. A’s holding in B: That would exceed")
  expect figures(tab)[0] == "52.04%" and tab.is_disabled("Undo")
}

fn file_with_terms(cells: Str) -> Text {
  "Company,Issued,Profit,Not for sale,Lot size,Share price (yen),P\nP,1000,0\nT,100,5,{cells}\n"
}

test "a row is refused for its holdings, then its price, its lot size and its shares not for sale" {
  (cells, place) = each(
    ("some,0,0,101", "P’s holding in T: "),
    ("some,0,0,60", "T, Share price (yen): "),
    ("some,0,7,60", "T, Lot size: "),
    ("some,10,7,60", "T, Not for sale: "),
  )

  expect refusal_of(file_with_terms(cells)).starts_with(place)
}

test "a row with a holding and all three terms is opened" {
  expect figures(opened(file_with_terms("40,10,7,60"))) == ["60%", "60%", "None"]
}

const priced_file =
  "Company,Issued,Profit,Share price (yen),P\nP,1000,0\nT,10000,500,\"0,600\",600\n"

test "a comma in a figure separates thousands, even after a 0" {
  expect figures(opened(priced_file)) == ["6%", "6%", "¥2,640,600"]
}

test "a zero-width space is blank as a holding" {
  expect figures(opened(priced_file.replace(",600\n", ",\u{200b}\n")))[..2] == ["0%", "0%"]
}

test "a zero-width space is refused as a price" {
  expect refusal_of(priced_file.replace("0,600", "\u{200b}"))
    == "T, Share price (yen): {words.unreadable_price}"
}

fn filled_out(text: Str, size: Size) -> Text { text + "\n".repeat(size - text.size) }

test "a file of 1,000,000 bytes is opened" {
  set_time_limit(120s)
  expect figures(opened(filled_out(priced_file, 1_000_000))) == ["6%", "6%", "¥2,640,600"]
}

test "a file of one byte more is refused" {
  expect refusal_of(filled_out(priced_file, 1_000_001)) == "It’s too large to be a group."
}

test "a file in Shift JIS is refused" {
  name: [u8; 2] = [0x8a, 0x43]
  expect refusal_of(priced_file.bytes.replace("T", name)) == "Save it as CSV in UTF-8."
}

fn file_with(holding: Str) -> Text { "Company,Issued,Profit,P\nP,1000,0\nT,10000,500,{holding}\n" }

test "a holding with a footnote mark is refused" {
  expect refusal_of(file_with(each("600¹", "600①", "600₁", "6¹%", "600*")))
    == "P’s holding in T: {words.unreadable_holding}"
}

test "a holding in full-width digits is opened" {
  expect figures(opened(file_with(each("６００", "６％")))) == ["6%", "6%", "4,401"]
}

test "a file's majority isn't opened as exactly half, nor its half as a majority" {
  tab = open_tab("/")
  open_file(tab, "Company,Issued,Profit,A\nA,100,0\nB,100,0,50.4%")
  expect figures(tab)[0] == "52.04%" and tab.is_disabled("Undo")
  expect tab.has_text(css(".toast"), "A’s holding in B: That’s between 50 and 51 shares")
  open_file(tab, "Company,Issued,Profit,A\nA,100,0\nB,1000001,0,50%")
  expect figures(tab) == ["<50%", "<50%", "1"]
}

fn circle(issued: Int, rest: Str) -> Text {
  "Company,Issued,Profit,A,B,C\nA,{issued},100,,60%,{rest}\nB,{issued},100,60%,,{rest}\nC,{issued},100,60%,{rest},\n"
}

test "a circle isn't given an outside owner by rounding" {
  expect refusal_of(circle(1_000_001, "40%"))
    == "A: As written, none of its shares is held outside, but rounding down would leave some. Give counts of shares in place of its percentages."
}

test "a circle that rounding leaves closed, or that was written open, is opened" {
  (issued, rest, answers) =
    each((1_000_000, "40%", "Unsolvable 100%"), (1_000_001, "39%", "98.36% 99%"))

  expect figures(opened(circle(issued, rest)))[..2].join(" ") == answers
}

const narrow_majority =
  "Company,Issued,Profit,P,S\nP,1000,0\nS,1000,0,100%\nT,9999,100,30.01%,20%\n"

test "a majority that several holders make up isn't lost by rounding, whoever is the parent" {
  text = narrow_majority.replace(
    "P,1000,0\nS,1000,0,100%",
    each("P,1000,0\nS,1000,0,100%", "S,1000,0,100%\nP,1000,0"),
  )
  expect refusal_of(text)
    == "T: As written, P controls it, but rounding down would lose that majority. Give counts of shares in place of its percentages."
}

test "a file opens if rounding keeps its majority, or if nobody has one" {
  (from, to, answers) = each(
    ("9999", "10000", "50.01% 50.01% None"),
    ("30.01%", "31%", "50.99% 50.99% None"),
    ("100%", "40%", "38% 30% 102"),
  )

  expect figures(opened(narrow_majority.replace(from, to))).join(" ") == answers
}

test "a share isn't put up for sale by rounding" {
  expect refusal_of("Company,Issued,Profit,Not for sale,P\nP,1000,0\nT,1000001,100,50%,50%\n")
    == "T: As written, none of its shares is for sale, but rounding down would leave some. Give counts of shares in place of its percentages."
}

const all_but_the_end = "Company,Issued,Profit,P,S,T\nP,1000,0\nS,1000,0,600\nT,10000,500,"

test "a file that's cut short in its last row is refused" {
  expect refusal_of("{all_but_the_end}3000,25")
    == "It seems to be cut short, since its last row has fewer cells than there are headings. If it’s whole, a line break at the end will open it."
}

test "a full last row needs no line break, and a short one opens with a line break" {
  (end, answers) = each(
    ("3000,2500,", "45% 55% None"),
    ("3000,2500,\n", "45% 55% None"),
    ("3000,25\n", "30.15% 30.25% 1,976"),
  )

  expect figures(opened("{all_but_the_end}{end}")).join(" ") == answers
}

test "a row whose name looks the same as another's is refused, and so is one that can't be seen" {
  start = "Company,Issued,Profit\nAoba Bank,100,5\n"
  (name, problem) = each(
    ("Aoba  Bank", "Another company has that name."),
    ("Aoba Ba\u{200b}nk", "Another company has that name."),
    ("\u{200b}", "Give the company a name."),
  )

  expect refusal_of("{start}{name},100,5\n").ends_with(problem)
}

test "a column belongs to the company whose name looks the same" {
  heading = each("Aoba  Bank", "Held by Aoba  Bank", "Aoba Ba\u{200b}nk")
  tab = opened("Company,Issued,Profit,{heading}\nAoba Bank,100,5\nAobaBank,100,5,60\n")
  expect tab.is_visible("Aoba Bank controls AobaBank, and earns 60% of its profit.")
}
