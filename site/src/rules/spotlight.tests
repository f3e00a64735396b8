import ./helpers { Position, Sketch, group_of, report_of }
import ./study { Study }
import ./takeover { fewest_plan }

fn lit(study: Study, lens: Lens) -> List<(Size, Size)> {
  plan = fewest_plan(study.group, study.parent, study.target)
  holdings_that_matter(report_of(study), lens, plan).map(it => (it.owner, it.company))
}

test "the holdings that are lit start from the parent, wherever it stands in the group" {
  group = group_of(5, [(0, 1, 5), (2, 3, 45), (2, 4, 60), (3, 1, 30), (4, 1, 15)])
  study = Study(group, 2, 1)
  expect lit(study, :profit) == [(2, 3), (2, 4), (3, 1), (4, 1)]
  expect lit(study, :votes) == [(2, 3), (2, 4), (4, 1)]
  expect lit(study, :takeover) == [(2, 3), (2, 4), (3, 1), (4, 1)]
}

test "a holding is lit for profit just when selling it would change the share" (
  sketch: Sketch,
  parent: Position,
  target: Position,
) {
  study = Study(sketch.group(), parent, target)
  share = report_of(study).target.share else return
  for holding in study.group.holdings() {
    sold = study.after(:hold(holding.owner, holding.company, 0))
    expect lit(study, :profit).has((holding.owner, holding.company))
      == (report_of(sold).target.share != share)
  }
}
