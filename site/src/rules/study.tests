import json
import ./helpers { group_of }

fn picks(study: Study) -> Text {
  study.group.name(study.parent) + study.group.name(study.target)
}

test "picking the other side's company swaps the two" {
  study = Study(group_of(3, []), 0, 2)
  expect picks(study.with_parent(2)) == "CA"
  expect picks(study.with_target(0)) == "CA"
  expect picks(study.with_parent(1)) == "BC"
  expect picks(study.with_target(1)) == "AB"
}

test "a pick stays with its company when another is removed" {
  study = Study(group_of(4, []), 3, 1)
  after_removing =
    List.filled_by(4, at => picks(study.after(:remove_company(at)) catch _ { panic("refused") }))
  expect after_removing == ["DB", "DA", "DB", "AB"]
}

test "a removed pick is replaced by a company that isn't the other pick" {
  expect picks(Study(group_of(3, []), 1, 0).after(:remove_company(1))) == "CA"
  expect picks(Study(group_of(3, []), 0, 1).after(:remove_company(1))) == "AC"
}

test "a group can be emptied and filled again" {
  var study = Study(group_of(2, []), 1, 0)
  for _ in 0..2 { study = study.after(:remove_company(0)) }
  expect not study.has_question()
  for name in ["X", "Y"] {
    study = study.after(:add_company(Details { name, issued: 1 }))
  }

  expect picks(study) == "XY"
}

test "a saved study needs two different companies of its group" {
  saved = json.encode(Study(group_of(3, []), 0, 2))
  expect json.try_decode<Study>(saved) is not none
  for target in [0, 3, -1] {
    expect json.try_decode<Study>(saved.replace(`"target":2`, "\"target\":{target}")) is none
  }
}
