import ./control { trace }
import ./effective

fn answers(example: Example) -> (Text?, Bool) {
  study = example.study()
  share = effective.solve(study.group, study.parent).map(it => it.share_of(study.target).text())
  (share, trace(study.group, study.parent).has(study.target))
}

test "each example teaches what it says" {
  expect answers(:trading_house) == (some("497/955"), false)
  expect answers(:pyramid) == (some("132651/1000000"), true)
  expect answers(:joint_venture) == (some("23/50"), false)
  expect answers(:keiretsu).0 is not none
  expect answers(:closed_circle) == (none, true)
}
