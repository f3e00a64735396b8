// What Undo and Redo do to the group and to the question.
import json
import random
import test_tabs { BrowserTab, css, open_tab, wait }
import ./page_helpers {
  add_company, edit_company, figures, look_at, open_example, open_file, open_with, opened,
  remove_company,
}
import ./rules/examples { Example }
import ./rules/group { Group }
import ./rules/helpers { group_of }
import ./rules/study { Study }
import ./sheet

with test_tabs

fn question(tab: BrowserTab) -> Text {
  tab.texts(css("[data-grip=parent] .name")).join("")
    + " in "
    + tab.texts(css(".target .name")).join("")
}

test "an example replaces the group, and Undo and Redo go back and forth" {
  tab = open_tab("/")
  expect tab.is_disabled("Undo")
  open_example(tab, "A pyramid")
  expect figures(tab) == ["13.27%", "51%", "None"]
  tab.click("Undo")
  expect figures(tab)[0] == "52.04%"
  tab.press("ctrl+shift+z")
  expect figures(tab)[0] == "13.27%" and tab.is_disabled("Redo")
  tab.press("ctrl+z")
  expect figures(tab)[0] == "52.04%"
}

test "a notice offers Undo just when Undo would take that step back" {
  (first, second) = (each(Example.all), each(Example.all))
  tab = open_tab("/")
  open_example(tab, first.title)
  wait(10s)
  open_example(tab, second.title)
  is_offered = tab.has_text(css(".toast"), "Undo takes that back")
  expect is_offered == (first != second)
  if is_offered {
    tab.click("Undo")
    expect tab.stored(:unsent, "study") == json.encode(first.study())
  }
}

// Returns how many times the button could be pressed.
fn press_to_the_end(tab: BrowserTab, button: Str) -> Int {
  var presses = 0
  while not tab.is_disabled(button) {
    tab.click(button)
    presses += 1
  }

  presses
}

test "Undo and Redo go through the last 200 changes" {
  set_time_limit(300s)
  tab = opened("Company,Issued,Profit\nP,1000,0\nT,1000,0\n")
  for shares in 1..=201 {
    tab.click(css(".holdings header button"))
    tab.type("Shares, or a percentage", "{shares}")
    tab.click("Save")
  }

  expect press_to_the_end(tab, "Undo") == 200 and figures(tab) == ["0.1%", "0.1%", "500"]
  expect press_to_the_end(tab, "Redo") == 200 and figures(tab) == ["20.1%", "20.1%", "300"]
}

test "Undo and Redo of a holding keep a target that was picked since" {
  tab = open_tab("/")
  tab.click("Edit Kaiyo Trading’s holding in Hokuto Steel")
  tab.type("Shares, or a percentage", "40%")
  tab.click("Save")
  tab.type("Target", "Kita Mining")
  expect figures(tab)[0] == "20.8%"
  tab.click("Undo")
  expect question(tab) == "Kaiyo Trading in Kita Mining"
    and figures(tab) == ["28.6%", "52%", "None"]
  tab.click("Redo")
  expect question(tab) == "Kaiyo Trading in Kita Mining" and figures(tab)[0] == "20.8%"
}

test "a target that was picked since is kept when Undo brings back a company before it" {
  tab = open_tab("/")
  remove_company(tab, "Sakura Foods")
  tab.type("Target", "Kita Mining")
  tab.click("Undo")
  expect tab.is_visible("Edit Sakura Foods")
  expect question(tab) == "Kaiyo Trading in Kita Mining" and figures(tab)[0] == "28.6%"
}

test "a target that was removed comes back as the target" {
  tab = open_tab("/")
  remove_company(tab, "Tsubame Motors")
  tab.click("Undo")
  expect question(tab) == "Kaiyo Trading in Tsubame Motors" and figures(tab)[0] == "52.04%"
}

test "if Undo takes the target away, the step's own comes back" {
  tab = open_tab("/")
  add_company(tab, "Mori", "100", "")
  tab.type("Target", "Mori")
  tab.click("Undo")
  expect question(tab) == "Kaiyo Trading in Tsubame Motors"
}

test "a group that was replaced comes back with its own question" {
  tab = open_tab("/")
  open_example(tab, "A pyramid")
  tab.type("Target", "Asama Capital")
  tab.click("Undo")
  expect question(tab) == "Kaiyo Trading in Tsubame Motors"
}

// The model gives each company a number that no other ever has, whatever its name or position.
data Scene { group: Group, numbers: List<Int>, picked: List<Int> }

fn scene_in(tab: BrowserTab, numbers: [Int]) -> Scene {
  study = json.decode<Study>(tab.stored(:unsent, "study") else panic("it was saved"))
  expect study.group.size() == numbers.size
  if study.has_question() {
    expect question(tab) == "{study.group.name(study.parent)} in {study.group.name(study.target)}"
  }

  Scene {
    group: study.group,
    numbers,
    picked: [study.parent, study.target].filter_map(at => numbers.get(at)),
  }
}

// Expects what Undo or Redo should make of `now`, given how things stood on the step's other side.
fn expect_return(tab: BrowserTab, now: Scene, then: Scene) -> Scene {
  is_gone = now.picked.any(it => not then.numbers.has(it))
  comes_back = then.picked.any(it => not now.numbers.has(it))
  shown = scene_in(tab, then.numbers)
  expect shown.group == then.group
  expect shown.picked == if is_gone or comes_back { then.picked } else { now.picked }
  shown
}

type Move = add | remove | rename | hold | buy | replace

// Returns the companies' numbers afterwards. A move that can't be made does nothing.
fn make(tab: BrowserTab, move: Move, now: Scene, at: Size, fresh: Int) -> List<Int> {
  var numbers = copy now.numbers
  match move {
    :add => {
      add_company(tab, "N{fresh}", "100", "")
      numbers.push(fresh)
    }
    :remove if at < numbers.size => {
      remove_company(tab, now.group.name(at))
      _ = numbers.remove(at)
    }
    :rename if at < numbers.size => edit_company(tab, now.group.name(at), "Name", "N{fresh}")
    :hold if numbers.size >= 2 => {
      tab.click(css(".holdings header button"))
      tab.type("Shares, or a percentage", "{at}")
      tab.click("Save")
    }
    :buy if tab.is_visible("Buy these") => tab.click("Buy these")
    :replace => {
      // It has the names that the group began with, which aren't the same companies for all that.
      open_file(tab, sheet.write(group_of(4, [], issued: 100 + fresh)))
      if tab.is_visible("Replace it") { tab.click("Replace it") }
      numbers = List.filled_by(4, position => fresh + position)
    }
    else => {}
  }

  numbers
}

test "after any changes and picks, Undo and Redo keep the same two companies unless they can't" {
  set_time_limit(120s)
  var dice = random.new(each(0..12))
  tab = open_with(group_of(4, []))
  look_at(tab, "takeover")
  var now = scene_in(tab, [0, 1, 2, 3]), past = List<Scene>(), future = List<Scene>()
  for turn in 1..=50 {
    at = dice.below(max(now.numbers.size, 1))
    match dice.below(4) {
      0 => if past.pop() is some(then) {
        tab.click("Undo")
        future.push(now)
        now = expect_return(tab, now, then)
      }
      1 if future.pop() is some(then) => {
        tab.click("Redo")
        past.push(now)
        now = expect_return(tab, now, then)
      }
      2 if now.numbers.size >= 2 => {
        if tab.value("Parent") != "{at}" { tab.type("Target", now.group.name(at)) }
        if dice.below(2) == 0 { tab.click("Swap the parent and the target") }
        now = scene_in(tab, now.numbers)
      }
      else => {
        next = scene_in(tab, make(tab, Move.all[dice.below(Move.all.size)], now, at, 10 * turn))
        if next.group != now.group {
          past.push(now)
          future.clear()
        }

        now = next
      }
    }
  }
}
