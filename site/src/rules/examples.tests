import ./helpers { with_terms }
import ./study { Change }
import ./control { trace }
import ./effective

fn answers(example: Example) -> (Text?, Bool) {
  study = example.study()
  share = effective.solve(study.group, study.parent).map(it => it.share_of(study.target).text())
  (share, trace(study.group, study.parent).has(study.target))
}

test "each example teaches what it says" {
  expect answers(:trading_house) == (some("497/955"), false)
  expect answers(:pyramid) == (some("132651/1000000"), true)
  expect answers(:joint_venture) == (some("23/50"), false)
  expect answers(:keiretsu).0 is not none
  expect answers(:closed_circle) == (none, true)
}

test "an example is nobody's work, until any of its figures is changed" {
  expect not is_own_work(Group())
  for example in Example.all {
    study = example.study()
    first = study.group.companies[0].details()
    expect not is_own_work(study.group)
    for change in [
      Change.add_company(Details { name: "Mine", issued: 1 }),
      :amend_company(0, Details { ..first, name: "Mine" }),
      :amend_company(0, Details { ..first, issued: first.issued + 1 }),
      :amend_company(0, Details { ..first, profit: first.profit + 1 }),
      :amend_company(0, Details { ..first, terms: Terms { ..first.terms, price: 7 } }),
      :remove_company(0),
      :hold(0, 1, 1),
    ] {
      expect is_own_work(study.after(change).group)
    }
  }
}

test "shares that are not for sale make an example somebody's work" {
  expect is_own_work(with_terms(Example.pyramid.study().group, 0, none, 1))
}
