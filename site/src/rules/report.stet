// Gathers what the rules say about one parent, for the page to show.
import ./circles { closed_circles }
import ./control { Control, cast_by, majority_of, trace, votes_in }
import ./effective
import ./fraction { Fraction, is_nearest, rounds_alike, total }
import ./group { Company, Group }
import ./study { Study }
import ./takeover { Purchase }

pub table Grip | label: Str {
  parent       | "Parent"
  controlled   | "Controlled"
  half         | "Exactly half"
  minority     | "Minority"
  no_votes     | "No votes"
}

// How one company stands with the parent. `share` is none if the group is unsolvable, and `votes`
// counts those of the parent and of the companies that it controls.
pub type Standing {
  pub readonly key position: Size,
  pub readonly company: Company,
  pub readonly share: Fraction?,
  pub readonly votes: Int,
  pub readonly grip: Grip,
}
  claim 0 <= @votes <= @company.issued
  claim match @grip {
    :parent => true
    :controlled => 2 * @votes > @company.issued
    :half => 2 * @votes == @company.issued
    :minority => 0 < 2 * @votes < @company.issued
    :no_votes => @votes == 0
  }

pub type Report {
  pub readonly group: Group,
  pub readonly parent: Standing,
  pub readonly target: Standing,
  pub readonly standings: List<Standing>,
  pub readonly control: Control,
  pub readonly circles: List<List<Size>>,
}
  claim @standings.size == @group.size() and @control.bloc().size == @group.size()
  claim @parent.position != @target.position
  claim @parent.position < @standings.size and identical(@parent, @standings[@parent.position])
  claim @target.position < @standings.size and identical(@target, @standings[@target.position])
  claim every at, standing in @standings {
    standing.position == at
      and identical(standing.company, @group.companies[at])
      and standing.votes == cast_by(@control.bloc(), standing.company.held_by)
      and (standing.grip == :parent) == (at == @parent.position)
      and (standing.grip is :parent | :controlled) == @control.has(at)
      and (standing.share is none) == (@parent.share is none)
  }

pub fn Report.of(study: Study) -> Report? {
  claim (result is none) == (study.group.size() < 2)

  // The rules reach the page unchanged: each standing agrees with the trace and with the solver.
  claim if result is some(report) {
    report.standings.size == study.group.size() and every at, standing in report.standings {
      (standing.grip == :controlled)
          == (at != study.parent and trace(study.group, study.parent).has(at))
        and standing.share == effective.solve(study.group, study.parent)?.share_of(at)
    }
  }

  claim if result is some(report) {
    identical(report.group, study.group)
      and (report.parent.position, report.target.position) == (study.parent, study.target)
      and identical(report.control, trace(study.group, study.parent))
      and report.circles == closed_circles(study.group)
  }

  // All of the parent's own profit is its own.
  claim if result?.parent.share is some(share) { share.is_ratio(1, 1) }

  if not study.has_question() { return none }

  (group, parent) = (study.group, study.parent)
  stakes = effective.solve(group, parent)
  control = trace(group, parent)
  standings = List.filled_by(group.size(), position => {
    company = group.companies[position]
    votes = votes_in(company, control.bloc())
    grip = if position == parent { Grip.parent } else { grip_on(company, votes) }
    Standing { position, company, share: stakes?.share_of(position), votes, grip }
  })

  Report {
    group,
    parent: standings[parent],
    target: standings[study.target],
    standings,
    control,
    circles: closed_circles(group),
  }
}

fn grip_on(company: Company, votes: Int) -> Grip {
  claim (result == :controlled) == (2 * votes > company.issued)
  claim (result == :half) == (2 * votes == company.issued)

  if votes >= majority_of(company) { return :controlled }
  if 2 * votes == company.issued { return :half }
  if votes > 0 { :minority } else { :no_votes }
}

pub fn Standing.name(self) -> Str { @company.name }

pub fn Standing.vote_share(self) -> Fraction {
  claim result.is_ratio(@votes, @company.issued)

  Fraction(@votes, @company.issued)
}

// The parent's part of this company's own profit, in millions of yen.
pub fn Standing.earnings(self) -> Fraction? {
  claim (result is none) == (@share is none)
  claim if result is some(earnings) and @share is some(share) {
    earnings.is_ratio(share.top() * @company.profit, share.bottom())
  }

  @share?.times_whole(@company.profit)
}

// The parent's own profit, and its part of every other company's.
pub fn Report.earnings(self) -> Fraction? {
  claim (result is none) == (@parent.share is none)
  claim if result is some(sum) {
    sum.is_total_of(@standings.filter_map(standing => standing.earnings()))
  }

  if @parent.share is none { return none }
  total(@standings.filter_map(standing => standing.earnings()))
}

// How things would stand once the parent had made these purchases, which have to be for sale.
pub fn Report.after(self, purchases: [Purchase]) -> Report {
  // It's what the page will show if they're made.
  claim if Study(@group, @parent.position, @target.position).after(:buy(purchases)) returns study {
    if Report.of(study) returns shown { shown is some(report) and identical(result, report) }
  }

  study = Study(@group, @parent.position, @target.position).after(:buy(purchases)) catch _ {
    panic("those shares aren't for sale")
  }

  Report.of(study) else panic("a purchase removes no company")
}

// How much more the parent's total profit is than it was, to the nearest million.
pub fn Report.gain_since(self, before: Report) -> Int? {
  claim (result is none) == (@parent.share is none or before.parent.share is none)

  // It's the exact difference that's rounded, and not the two totals.
  claim if result is some(gain) and @earnings() is some(now) and before.earnings() is some(then) {
    is_nearest(
      gain,
      now.top() * then.bottom() - then.top() * now.bottom(),
      now.bottom() * then.bottom(),
    )
  }

  (after, earlier) = (try @earnings(), try before.earnings())
  difference = after.minus(earlier)
  proof rounds_alike(
    difference,
    after.top() * earlier.bottom() - earlier.top() * after.bottom(),
    after.bottom() * earlier.bottom(),
    difference.rounded(),
  )
  difference.rounded()
}
