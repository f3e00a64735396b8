// Gathers what the rules say about one parent, for the page to show.
import ./circles { closed_circles }
import ./control { Control, majority_of, trace, votes_in }
import ./effective
import ./fraction { Fraction, total }
import ./group { Company, Group }
import ./study { Study }

pub table Grip | label: Str {
  parent       | "Parent"
  controlled   | "Controlled"
  half         | "Exactly half"
  minority     | "Minority"
  no_votes     | "No votes"
}

// How one company stands with the parent. `share` is none if the group is unsolvable, and `votes`
// counts those of the parent and of the companies that it controls.
pub data Standing { key position: Size, company: Company, share: Fraction?, votes: Int, grip: Grip }

pub data Report {
  group: Group,
  parent: Standing,
  target: Standing,
  standings: List<Standing>,
  control: Control,
  circles: List<List<Size>>,
}

pub fn Report.of(study: Study) -> Report? {
  claim (result is none) == (study.group.size() < 2)

  // The rules reach the page unchanged: each standing agrees with the trace and with the solver.
  claim if result is some(report) {
    report.standings.size == study.group.size() and every at, standing in report.standings {
      (standing.grip == :controlled)
          == (at != study.parent and trace(study.group, study.parent).has(at))
        and standing.share == effective.solve(study.group, study.parent)?.share_of(at)
    }
  }

  claim if result is some(report) { report.target == report.standings[study.target] }

  if not study.has_question() { return none }

  (group, parent) = (study.group, study.parent)
  stakes = effective.solve(group, parent)
  control = trace(group, parent)
  standings = List.filled_by(group.size(), position => {
    company = group.companies[position]
    votes = votes_in(company, control.bloc())
    grip = if position == parent { Grip.parent } else { grip_on(company, votes) }
    Standing { position, company, share: stakes?.share_of(position), votes, grip }
  })

  Report {
    group,
    parent: standings[parent],
    target: standings[study.target],
    standings,
    control,
    circles: closed_circles(group),
  }
}

fn grip_on(company: Company, votes: Int) -> Grip {
  claim (result == :controlled) == (2 * votes > company.issued)
  claim (result == :half) == (2 * votes == company.issued)

  if votes >= majority_of(company) { return :controlled }
  if 2 * votes == company.issued { return :half }
  if votes > 0 { :minority } else { :no_votes }
}

pub fn Standing.name(self) -> Str { @company.name }

pub fn Standing.vote_share(self) -> Fraction { Fraction(@votes, @company.issued) }

// The parent's part of this company's own profit, in millions of yen.
pub fn Standing.earnings(self) -> Fraction? { @share?.times(Fraction(@company.profit)) }

// The parent's own profit, and its part of every other company's.
pub fn Report.earnings(self) -> Fraction? {
  if @parent.share is none { return none }
  total(@standings.filter_map(standing => standing.earnings()))
}
