import json
import ./helpers { Sketch, group_of, priced_group, with_drawn_terms, with_terms }

test "holdings may add up to the issued shares, and no more" {
  var group = group_of(3, [(0, 2, 60)])
  expect group.hold(1, 2, 41) fails Refusal.more_than_issued(40, 0)
  group.hold(1, 2, 40)
  expect group.companies[2].outside_shares() == 0
}

test "a changed holding replaces the old one" {
  var group = group_of(2, [(0, 1, 60)])
  group.hold(0, 1, 100)
  expect group.holdings() == [Holding { owner: 0, company: 1, shares: 100 }]
  group.hold(0, 1, 0)
  expect group.holdings().is_empty()
}

test "a company can't hold itself" {
  var group = group_of(1, [])
  expect group.hold(0, 0, 1) fails Refusal.holds_itself
}

test "issued shares can't fall below those that are held" {
  var group = group_of(3, [(0, 2, 60), (1, 2, 10)])
  expect group.amend(2, Details { name: "C", issued: 69 }) fails Refusal.fewer_than_held(70, 0)
  group.amend(2, Details { name: "C", issued: 70, profit: -5 })
  expect group.companies[2] == Company { name: "C", issued: 70, profit: -5, held_by: [60, 10, 0] }
}

test "each company has a name of its own" {
  var group = group_of(2, [])
  expect group.add(Details { name: " ", issued: 1 }) fails Refusal.name_is_blank
  expect group.add(Details { name: "x".repeat(41), issued: 1 }) fails Refusal.name_is_too_long
  expect group.add(Details { name: "a", issued: 1 }) fails Refusal.name_is_taken
  expect group.amend(1, Details { name: "Ａ", issued: 100 }) fails Refusal.name_is_taken
  group.amend(1, Details { name: "b", issued: 100 })
  group.add(Details { name: "商".repeat(40), issued: 1 })
}

test "a group has room for twenty companies" {
  var group = group_of(20, [])
  expect group.add(Details { name: "One more", issued: 1 }) fails Refusal.group_is_full
}

test "removing a company leaves the other holdings with their owners" {
  var group = group_of(4, [(0, 1, 10), (1, 3, 20), (2, 3, 30), (3, 0, 40)])
  group.remove(1)
  listed = group.holdings().map(it => "{group.name(it.owner)}{group.name(it.company)} {it.shares}")
  expect listed == ["CD 30", "DA 40"]
}

test "a group reads back as it was saved" (sketch: Sketch) {
  expect json.decode<Group>(json.encode(sketch.group())) == sketch.group()
}

test "a saved group that breaks the rules isn't read" {
  saved = json.encode(group_of(2, [(0, 1, 60)]))
  for damaged in ["[101,0]", "[60,1]", "[60]", "[-1,0]"] {
    expect json.try_decode<Group>(saved.replace("[60,0]", damaged)) is none
  }
}

test "holdings and the shares not for sale may add up to those issued, and no more" {
  var group = priced_group()
  expect with_terms(group, 3, none, 3001) fails Refusal.more_than_outside(7000, 3000)
  expect with_terms(group, 3, none, 3000).companies[3].shares_for_sale() == 0

  group = with_terms(group, 3, none, 2500)
  target = group.companies[3].details()
  expect group.amend(3, Details { ..target, issued: 9499 }) fails Refusal.fewer_than_held(
    7000,
    2500,
  )
  below_the_holdings = Details { ..target, issued: 6999, terms: Terms { not_for_sale: 1 } }
  expect group.amend(3, below_the_holdings) fails Refusal.fewer_than_held(7000, 1)
  expect group.hold(0, 3, 3501) fails Refusal.more_than_issued(3500, 2500)
  group.hold(0, 3, 3500)
  group.hold(0, 3, 3000)
  group.amend(3, Details { ..target, issued: 9500 })

  added = Details { name: "New", issued: 10, terms: Terms { not_for_sale: 11 } }
  expect group.add(added) fails Refusal.more_than_outside(0, 10)
  group.add(Details { ..added, terms: Terms { not_for_sale: 10 } })
}

test "a removed company's holdings are for sale" {
  var group = with_terms(priced_group(), 3, none, 2500)
  group.remove(2)
  expect group.companies[2].shares_for_sale() == 2000
}

test "terms read back as they were saved" (sketch: Sketch, seed: u16) {
  group = with_drawn_terms(sketch.group(), seed)
  expect json.decode<Group>(json.encode(group)) == group
}

test "saved terms that break the rules aren't read" {
  saved = json.encode(with_terms(group_of(2, [(0, 1, 60)]), 1, 777, 40))
  expect json.try_decode<Group>(saved) is not none
  for (good, damaged) in [
    (":40", ":41"), (":40", ":-1"), (":777", ":0"), (":777", ":10000000001"),
  ] {
    expect json.try_decode<Group>(saved.replace(good, damaged)) is none
  }
}
