// Whether a file's group is still the one that was written, once its percentages have been rounded
// down to whole shares.
import ./circles { is_closed, ownerless }
import ./control { Bloc, cast_by, is_complete, is_within, trace, votes_in }
import ./entry { Amount, Sliver, parts_per_share }
import ./group { Company, Details, Group, LotSize, Price, Terms }

// What rounding took from each of a company's figures.
data Slivers { held_by: List<Sliver>, not_for_sale: Sliver = 0 }

// A group exactly as a file gives it, which is its whole shares and what was rounded off them.
pub type WrittenGroup { pub readonly group: Group, slivers: List<Slivers> }
  claim @slivers.size == @group.size()
  claim every lost in @slivers { lost.held_by.size == @group.size() }

pub type Effect = outside_shares | shares_for_sale | lost_majority(parent: Size) | opened_circle

// It's the shares of `company` that are at fault.
pub data Distortion { company: Size, effect: Effect }

// Nothing has been rounded off it yet.
pub fn WrittenGroup.of(group: Group) -> WrittenGroup {
  none_lost = Slivers { held_by: List.filled(group.size(), 0) }
  WrittenGroup { group, slivers: List.filled(group.size(), none_lost) }
}

pub fn WrittenGroup.hold(edit self, owner: Size, company: Size, amount: Amount) {
  @group.hold(owner, company, amount.shares)
  @slivers[company].held_by[owner] = amount.sliver
}

pub fn WrittenGroup.set_terms(
  edit self,
  company: Size,
  price: Price?,
  not_for_sale: Amount,
  lot_size: LotSize,
) {
  terms = Terms { price, not_for_sale: not_for_sale.shares, lot_size }
  @group.amend(company, Details { ..@group.companies[company].details(), terms })
  @slivers[company].not_for_sale = not_for_sale.sliver
}

pub fn WrittenGroup.check(self) fails Distortion {
  claim succeeds == (@keeps_totals() and @keeps_control() and @keeps_solvability())

  @check_totals()
  @check_control()
  @check_circles()
}

fn WrittenGroup.check_totals(self) fails Distortion {
  claim succeeds == @keeps_totals()

  for at, company in @group.companies {
    held = @slivers[at].held_by.sum(sliver => Int(sliver))
    if 0 < company.outside_shares() <= held / parts_per_share {
      fail Distortion { company: at, effect: :outside_shares }
    }

    if 0 < company.shares_for_sale() <= (held + @slivers[at].not_for_sale) / parts_per_share {
      fail Distortion { company: at, effect: :shares_for_sale }
    }
  }
}

fn WrittenGroup.check_control(self) fails Distortion {
  claim succeeds == @keeps_control()

  for parent in 0..@group.size() {
    if @lost_majority(parent) is some(company) {
      fail Distortion { company, effect: :lost_majority(parent) }
    }
  }
}

// Only the first majority that's lost is at fault, and not those that it would have led to. So this
// counts the votes of the companies that are still controlled.
fn WrittenGroup.lost_majority(self, parent: Size) -> Size? {
  require parent < @group.size()
  claim (result is none) == @keeps_control_by(parent)
  claim if result is some(company) {
    @controls_as_written(parent, company) and not trace(@group, parent).has(company)
  }

  control = trace(@group, parent)
  for at, company in @group.companies {
    votes = written_votes(company, @slivers[at], control.bloc())
    if not control.has(at) and 2 * votes > i128(company.issued) * parts_per_share {
      proof @majority_gives_control(parent, at)
      return at
    }
  }

  // The same companies have no further majority as written, so control stops where it did.
  prove @is_complete_as_written(control.bloc())
  none
}

// The totals miss a circle if the share that rounding frees is one that the file also gives to
// another company.
fn WrittenGroup.check_circles(self) fails Distortion {
  claim succeeds == @keeps_solvability()

  if ownerless(@group).has(true) { return }
  bloc = @ownerless_as_written()
  for at, company in @group.companies {
    if bloc[at] and votes_in(company, bloc) < company.issued {
      fail Distortion { company: at, effect: :opened_circle }
    }
  }

  prove is_closed(@group, bloc)
}

fn WrittenGroup.ownerless_as_written(self) -> Bloc {
  claim terminates
  claim @is_closed_as_written(result)
  claim every other: Bloc {
    if @is_closed_as_written(other) { is_within(other, result) }
  }

  var bloc = List.filled(@group.size(), true)
  loop {
    decreases bloc.count(is_member => is_member)

    narrower = List.filled_by(@group.size(), at => {
      company = @group.companies[at]
      bloc[at]
        and written_votes(company, @slivers[at], bloc) >= i128(company.issued) * parts_per_share
    })

    if narrower == bloc { return bloc }
    bloc = narrower
  }
}

// This is in parts of a share.
fn written_votes(company: Company, slivers: Slivers, bloc: [Bool]) -> i128 {
  require bloc.size == company.held_by.size and bloc.size == slivers.held_by.size
  claim result == cast_as_written(bloc, company, slivers)

  var lost = 0
  for owner, sliver in slivers.held_by {
    if bloc[owner] { lost += sliver }
  }

  i128(votes_in(company, bloc)) * parts_per_share + lost
}

proof fn WrittenGroup.majority_gives_control(self, parent: Size, at: Size) {
  require parent < @group.size() and at < @group.size()

  spec (side, company) = (trace(@group, parent).bloc(), @group.companies[at])

  require 2 * cast_as_written(side, company, @slivers[at]) > company.issued * parts_per_share

  claim @controls_as_written(parent, at)

  prove every bloc: Bloc {
    if @is_complete_as_written(bloc) and bloc[parent] { bloc[at] }
  } by {
    if @is_complete_as_written(bloc) and bloc[parent] {
      prove is_complete(@group, bloc)

      // Rounding only takes votes away, so what's controlled afterwards was as written too.
      prove is_within(side, bloc)
      prove cast_by(side, @slivers[at].held_by) <= cast_by(bloc, @slivers[at].held_by)
    }
  }
}

spec fn cast_as_written(bloc: [Bool], company: Company, slivers: Slivers) -> Int {
  cast_by(bloc, company.held_by) * parts_per_share + cast_by(bloc, slivers.held_by)
}

// Figures that come to all of a company's shares as written still do.
spec fn WrittenGroup.keeps_totals(self) -> Bool {
  every at, company in @group.companies {
    (held, lost) = (company.held_by.sum(), @slivers[at].held_by.sum())
    stays_full(company.issued, held, lost)
      and stays_full(
        company.issued,
        held + company.terms.not_for_sale,
        lost + @slivers[at].not_for_sale,
      )
  }
}

spec fn stays_full(issued: Int, shares: Int, lost: Int) -> Bool {
  (shares * parts_per_share + lost >= issued * parts_per_share) == (shares >= issued)
}

spec fn WrittenGroup.keeps_control(self) -> Bool {
  every parent in 0..@group.size() { @keeps_control_by(parent) }
}

spec fn WrittenGroup.keeps_control_by(self, parent: Size) -> Bool {
  every at in 0..@group.size() {
    trace(@group, parent).has(at) == @controls_as_written(parent, at)
  }
}

// The company is in every bloc round the parent that has all the companies in which it has a
// majority.
spec fn WrittenGroup.controls_as_written(self, parent: Int, company: Int) -> Bool {
  every bloc: Bloc {
    if @is_complete_as_written(bloc) and bloc[parent] { bloc[company] }
  }
}

spec fn WrittenGroup.is_complete_as_written(self, bloc: [Bool]) -> Bool {
  bloc.size == @group.size() and every at, company in @group.companies {
    bloc[at] or 2 * cast_as_written(bloc, company, @slivers[at]) <= company.issued * parts_per_share
  }
}

spec fn WrittenGroup.keeps_solvability(self) -> Bool {
  ownerless(@group).has(true) == any bloc: Bloc { @is_closed_as_written(bloc) and bloc.has(true) }
}

// As written, its members hold all the shares in each other, or more.
spec fn WrittenGroup.is_closed_as_written(self, bloc: [Bool]) -> Bool {
  bloc.size == @group.size() and every at, company in @group.companies {
    not bloc[at] or cast_as_written(bloc, company, @slivers[at]) >= company.issued * parts_per_share
  }
}
