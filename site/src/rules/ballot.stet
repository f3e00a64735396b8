// Sorts the votes in the target by who casts them.
import ./report { Report }

pub type Caster = parent | controlled(holder: Size) | independent(holder: Size) | outsiders

pub data Voter { caster: Caster, votes: Int }

pub fn Voter.is_ours(self) -> Bool { @caster is :parent | :controlled(_) }

// The parent's side comes first, so that a bar of them shows whether it passes the halfway line.
pub fn voters_of(report: Report) -> List<Voter> {
  claim every voter in result { voter.votes > 0 and is_true_of(report, voter) }

  // Every vote is listed, and those on the parent's side are the ones that it's said to command.
  claim result.sum(voter => voter.votes) == report.target.company.issued
  claim our_votes(result) == report.target.votes

  company = report.target.company
  var voters = List<Voter>()
  for holder, votes in company.held_by {
    invariant every voter in voters { voter.votes > 0 and is_true_of(report, voter) }
    invariant our_votes(voters)
      == range_list(0, holder).sum(owner => if report.control.bloc().get(owner) == true {
        company.held_by[owner]
      } else {
        0
      })

    if votes > 0 {
      voters.push(Voter { caster: caster_at(report, holder), votes })
    }
  }

  voters.sort_by(voter => not voter.is_ours())
  outside = company.outside_shares()
  if outside > 0 { voters.push(Voter { caster: :outsiders, votes: outside }) }
  voters
}

fn caster_at(report: Report, holder: Size) -> Caster {
  match report.standings[holder].grip {
    :parent => :parent
    :controlled => :controlled(holder)
    :half | :minority | :no_votes => :independent(holder)
  }
}

spec fn our_votes(voters: [Voter]) -> Int {
  voters.sum(voter => if voter.is_ours() { voter.votes } else { 0 })
}

// A holder is controlled just when the parent commands more than half of that holder's own votes.
spec fn is_true_of(report: Report, voter: Voter) -> Bool {
  company = report.target.company
  match voter.caster {
    :parent => voter.votes == company.held_by[report.parent.position]
    :controlled(at) | :independent(at) => at < report.standings.size
      and at != report.parent.position
      and voter.votes == company.held_by[at]
      and (voter.caster is :controlled(_))
        == (2 * report.standings[at].votes > report.standings[at].company.issued)
    :outsiders => voter.votes == company.issued - company.held_by.sum()
  }
}
