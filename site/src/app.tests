// What holds for the page as a whole. Each of its subjects has a file of its own.
import test_tabs { css, open_tab }
import ./page_helpers { look_at, open_with }
import ./rules/helpers { group_of }
import ./rules/group { Details }

with test_tabs

test "the page fits a phone, even with the longest names and numbers" {
  var group =
    group_of(3, [(0, 1, 333_333_333_333), (1, 2, 400_000_000_001)], issued: 999_999_999_999)
  for at, letter in ["W", "M", "Q"] {
    group.amend(at, Details {
      name: letter.repeat(40),
      issued: 999_999_999_999,
      profit: -1_000_000_000,
    })
  }

  tab = open_with(group)
  tab.resize(360, 740)
  for lens in ["profit", "votes", "takeover"] {
    look_at(tab, lens)
    expect not tab.overflows_horizontally(css("html"))
  }
}

test "a click beside a form doesn't throw away what's been typed" {
  (button, field) = each(
    (css(".companies header button"), "Name"),
    ("Edit Kita Mining", "Name"),
    (css(".holdings header button"), "Shares, or a percentage"),
    ("Kaiyo Trading holds 46% of Minato Shipping", "Shares, or a percentage"),
  )

  tab = open_tab("/")
  tab.click(button)
  tab.type(field, "123")
  tab.point_at(css("dialog"), -30.0, -30.0)
  tab.pointer_down()
  tab.pointer_up()
  expect tab.count(css("dialog")) == 1 and tab.value(field) == "123"
  tab.press("escape")
  expect tab.count(css("dialog")) == 0
}

test "no run of clicks and keys makes the page panic" {
  set_time_limit(120s)
  open_tab("/").run_random_steps(100)
}
