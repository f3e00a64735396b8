// What the diagram draws and lights, and whether it can be read.
import test_tabs { BoundingBox, BrowserTab, css, open_tab, wait }
import ./page_helpers { arrows, figures, look_at, open_example, open_with, opened }
import ./rules/examples { Example }
import ./rules/helpers { conglomerate, group_of }

with test_tabs

fn cards(tab: BrowserTab) -> List<Text> { tab.texts(css(".company .name")) }

fn left_out(tab: BrowserTab) -> List<Text> { tab.texts(css(".left-out")) }

test "the diagram has every holding, and each company's profit and votes" {
  tab = open_tab("/")
  expect arrows(tab, ".arrow") == ["55%", "46%", "50%", "18%", "52%", "20%", "45%", "2%", "10%"]
  expect tab.texts(css(".bar.profit .amount")) == ["55%", "51.2%", "50%", "28.6%", "52.04%"]
  expect tab.texts(css(".bar.votes .amount")) == ["55%", "46%", "50%", "52%", "38%"]
  expect tab.texts(css(".company:has(.seal) .name")) == ["Hokuto Steel", "Kita Mining"]
  expect tab.attribute(css(".target .votes .filled"), "width") == "25.84"
}

test "each answer lights the holdings that it rests on" {
  tab = open_tab("/")
  expect arrows(tab, ".lit") == ["55%", "46%", "18%", "20%", "45%", "10%"]
  look_at(tab, "votes")
  expect arrows(tab, ".lit") == ["55%", "46%", "50%", "18%", "52%", "20%"]
  look_at(tab, "takeover")
  expect arrows(tab, ".lit") == ["55%", "46%", "18%", "20%", "45%"]
}

test "with nothing to buy, the third answer lights the holdings that give control" {
  tab = open_tab("/")
  tab.type("Target", "Kita Mining")
  look_at(tab, "takeover")
  expect arrows(tab, ".lit") == ["55%", "52%"] and tab.count(css(".to-buy")) == 0
}

test "the diagram marks the holdings of a closed circle" {
  tab = open_with(group_of(3, [(0, 1, 100), (1, 0, 100), (1, 2, 30)]))
  expect arrows(tab, ".closed") == ["100%", "100%"]
  expect tab.texts(css(".bar.profit .amount")) == ["—", "—"]
}

test "an arrow's head points into the company that's held, from above or from below" {
  tab = open_with(group_of(2, [(0, 1, 60), (1, 0, 5)]))
  expect tab.attribute(css(".arrow.lit .head"), "d")?.ends_with(" 150 l -5.5 -9 h 11 z") == true
  expect tab.attribute(css(".arrow:not(.lit) .head"), "d")?.ends_with(" 72 l -5.5 9 h 11 z") == true
}

test "a click or a key on a company makes it the target" {
  tab = open_tab("/")

  // Measuring moves the test to Chromium, where the frame could swallow the click.
  expect tab.bounding_box("Make Kita Mining the target").width > 100.0
  tab.click("Make Kita Mining the target")
  expect tab.texts(css(".target .name")) == ["Kita Mining"]
  tab.press_in("Make Sakura Foods the target", "enter")
  expect figures(tab) == ["50%", "50%", "1"]
}

test "a large group is drawn in part or whole, with the same answers and tables" {
  set_time_limit(120s)
  tab = open_with(conglomerate())
  expect cards(tab) == ["P", "Retail", "Foods", "Bank", "T"]
  expect arrows(tab, ".arrow") == ["50%", "51%", "34%", "12%", "10%"]
  expect left_out(tab) == ["15 companies are left out"]
  tables = tab.texts(css("tbody tr"))
  expect tables.size == 20 + 22
  for (card_count, arrow_count) in [(20, 22), (5, 5)] {
    tab.click("Whole group")
    expect (cards(tab).size, arrows(tab, ".arrow").size) == (card_count, arrow_count)
    expect left_out(tab).is_empty() == (card_count == 20)
    expect figures(tab) == ["23.12%", "12%", "6"] and tab.texts(css("tbody tr")) == tables
    tab.click(css(".stake", text: "34%"))
    expect tab.texts(css("dialog h2")) == ["Retail’s holding in T"]
    tab.press("escape")
  }
}

test "a holder of a subsidiary is drawn, though it carries no profit and needs no price" {
  tab = opened("""
    Company,Issued,Profit,Share price (yen),P,S,X
    P,100,0
    S,100,0,,60,,20
    X,100,0
    U1,100,0
    U2,100,0
    U3,100,0
    U4,100,0
    U5,100,0
    T,100,0,10,,30

    """)

  expect figures(tab) == ["18%", "30%", "¥210"]
  expect cards(tab) == ["P", "S", "X", "T"] and left_out(tab) == ["5 companies are left out"]
  expect tab.texts(css(".equations li")) == ["S = 3/5", "T = 3/10 × S = 9/50"]
  look_at(tab, "takeover")
  expect tab.count(css(".missing")) == 0 and not tab.is_visible("may be less")
}

test "the part that's drawn follows the target" {
  tab = open_with(conglomerate())
  tab.click("Make Bank the target")
  expect cards(tab) == ["P", "Bank"] and arrows(tab, ".arrow").is_empty()
  tab.type("Target", "S3")
  expect cards(tab) == ["P", "S3"] and arrows(tab, ".arrow") == ["60%"]
  tab.type("Target", "S2")
  expect cards(tab) == ["P", "S2", "Retail", "Foods", "Bank", "T"]
  expect arrows(tab, ".arrow").size == 7 and figures(tab)[0] == "62.31%"
}

test "the Whole group switch keeps its setting through picks and changes, and isn't a step to undo" {
  set_time_limit(120s)
  tab = open_with(conglomerate())
  tab.click("Whole group")
  expect tab.is_disabled("Undo")
  tab.click("Make S3 the target")
  tab.click("Retail holds 34% of T")
  tab.click("Remove")
  expect tab.texts(css(".target .name")) == ["S3"] and arrows(tab, ".arrow").size == 21
  tab.click("Undo")
  expect tab.is_checked("Whole group") and arrows(tab, ".arrow").size == 22
}

test "eight companies are drawn whole" {
  tab = open_with(group_of(8, []))
  expect cards(tab).size == 8 and tab.count(css("[role=switch]")) == 0
}

test "nine companies are drawn in part, with the number that's left out" {
  (holders, said) = each((0, "7 companies are left out"), (6, "1 company is left out"), (7, ""))
  tab = open_with(group_of(9, List.filled_by(holders, at => (at + 1, 8, 1))))
  expect cards(tab).size == 2 + holders and left_out(tab).join("") == said
  expect tab.count(css("[role=switch]")) == 1
}

test "no answer or working depends on which companies are drawn" {
  set_time_limit(120s)
  tab = open_with(conglomerate())
  for lens in ["profit", "votes", "takeover"] {
    look_at(tab, lens)
    shown = css(".question, .answer, .panel, .sum, .company.target")
    before = tab.texts(shown)
    tab.click("Whole group")
    expect tab.texts(shown) == before
  }
}

test "a closed circle that's left out still counts, and the panel says how to see it" {
  hint = "Switch the diagram to the whole group to see them all."
  tab = open_with(group_of(9, [(0, 8, 60), (1, 2, 100), (2, 1, 100)]))
  expect figures(tab)[0] == "Unsolvable" and cards(tab) == ["A", "I"] and tab.is_visible(hint)
  tab.click("Whole group")
  expect arrows(tab, ".closed") == ["100%", "100%"] and not tab.is_visible(hint)
}

test "the companies that make the answer can be read on the first screen" {
  tab = open_with(conglomerate())
  tab.resize(1280, 800)
  frame = tab.bounding_box(css(".frame"))
  for card in tab.bounding_boxes(css(".face")) {
    expect card.height >= 0.85 * 72.0
    expect card.y + card.height <= min(frame.y + frame.height, 800.0)
    expect frame.x <= card.x and card.x + card.width <= frame.x + frame.width
  }
}

fn is_inside(box: BoundingBox, frame: BoundingBox) -> Bool {
  frame.x <= box.x
    and box.x + box.width <= frame.x + frame.width
    and frame.y <= box.y
    and box.y + box.height <= frame.y + frame.height
}

// The cards that can be seen whole, once the drawing has come to rest.
fn in_frame(tab: BrowserTab, selector: Str = ".face") -> List<BoundingBox> {
  wait(1s)
  frame = tab.bounding_box(css(".frame"))
  tab.bounding_boxes(css(selector)).filter(card => is_inside(card, frame))
}

fn starts_at_the_top(tab: BrowserTab) -> Bool {
  seen = in_frame(tab)
  top = tab.bounding_box(css(".frame")).y
  seen.any(card => card.y - top <= 22.0)
    and tab.bounding_boxes(css(".face")).all(card => card.y >= top)
}

fn is_readable(tab: BrowserTab) -> Bool { in_frame(tab).any(card => 71.0 <= card.height <= 91.0) }

test "the whole group starts at the top of its frame" {
  tab = open_with(conglomerate())
  tab.click("Whole group")
  expect starts_at_the_top(tab) and in_frame(tab).size == 20
}

test "on a phone, the first example starts at a readable size, and can be panned or shown whole" {
  tab = open_tab("/")
  tab.resize(390, 800)
  tab.reload()
  expect is_readable(tab) and in_frame(tab, "[data-grip=parent] .face").size == 1
  expect in_frame(tab, ".target .face").is_empty()
  tab.finger_down(css(".frame"), 20.0, 20.0)
  tab.finger_move(css(".frame"), 140.0, 20.0)
  tab.finger_up()
  expect in_frame(tab, ".target .face").size == 1
  tab.click("Show all")
  expect in_frame(tab).size == 6
}

test "every new drawing starts at the top, however the last was zoomed, and is readable on a phone" {
  set_time_limit(120s)
  (width, height, is_phone) = each((1280, 800, false), (360, 740, true), (844, 390, true))
  tab = open_with(conglomerate())
  tab.resize(width, height)
  for step in 0..4 + Example.all.size {
    match step {
      0 => tab.reload()
      1 | 2 => tab.click("Whole group")
      3 => tab.type("Target", "S3")
      else => {
        open_example(tab, Example.all[step - 4].title)
        if step == 4 { tab.click("Replace it") }
      }
    }

    expect starts_at_the_top(tab) and (is_readable(tab) or not is_phone)
    expect not tab.overflows_horizontally(css("html"))
    tab.press_in(css(".frame [aria-label='Zoom in']"), "enter")
  }
}

test "zooming in on a wide drawing doesn't lose it above the frame" {
  tab = open_with(conglomerate())
  tab.click("Whole group")
  for _ in 0..2 {
    tab.click("Zoom in")
    expect not in_frame(tab).is_empty()
  }
}

test "a pick, a changed holding or a phone's toolbar doesn't move a drawing that's been zoomed" {
  (width, height) = each((1280, 800), (390, 800))
  tab = open_tab("/")
  tab.resize(width, height)
  tab.click("Zoom in")
  wait(1s)
  before = tab.bounding_box(css("[data-grip=parent] .face"))
  tab.type("Target", "Kita Mining")
  tab.click("Edit Kaiyo Trading’s holding in Hokuto Steel")
  tab.type("Shares, or a percentage", "56%")
  tab.click("Save")
  if width < 400 { tab.resize(width, height - 60) }
  wait(1s)
  after = tab.bounding_box(css("[data-grip=parent] .face"))
  expect (after.x - before.x).abs() < 1.0 and (after.width - before.width).abs() < 1.0
}
