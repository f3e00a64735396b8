// The working for the votes: who casts the target's, and how control spreads from the parent.
import test_tabs { css }
import ./page_helpers { look_at, open_with }
import ./rules/helpers { group_of }

with test_tabs

test "the votes are listed by side, and control by its steps" {
  tab = open_with(group_of(5, [
    (0, 2, 60), (0, 3, 21), (2, 3, 30), (1, 4, 35), (3, 4, 15), (0, 4, 10),
  ]))
  look_at(tab, "votes")
  expect tab.texts(css(".voters li")) == [
    "A The parent 10%",
    "D Controlled, so all its votes count 15%",
    "B Not controlled, so none count 35%",
    "Outside shareholders 40 shares 40%",
  ]
  expect tab.attribute(css(".ballot .theirs"), "style") == "width: 35%;"
  expect tab.is_visible("Control takes more than half, which is 51 votes.")
  expect tab.texts(css(".spread li"))
    == ["C Step 1, by the votes of A 60%", "D Step 2, by the votes of A and C 51%"]
}

test "a holder's votes don't count at exactly half, and do at one vote more" {
  tab = open_with(group_of(4, [(0, 1, 50), (0, 2, 51), (1, 3, 60), (2, 3, 40)]))
  look_at(tab, "votes")
  expect tab.texts(css(".voters li"))
    == ["C Controlled, so all its votes count 40%", "B Not controlled, so none count 60%"]
  expect tab.texts(css(".voters b.ours")) == ["40%"]
}

test "a step of control names only the votes that came in time for it" {
  tab = open_with(group_of(3, [(0, 1, 51), (0, 2, 51), (1, 2, 20)]))
  look_at(tab, "votes")
  expect tab.texts(css(".spread li"))[1] == "C Step 1, by the votes of A 51%"
}
