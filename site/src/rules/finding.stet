// Sets the parent's share of the target's profit against its power there.
import ./fraction { Fraction }
import ./report { Report, Standing }

pub type Finding =
  | unsolvable(is_controlled: Bool)
  | control_on_less_than_half
  | control(share: Fraction)
  | half_of_the_votes
  | most_without_control
  | no_part
  | part(share: Fraction)

pub fn finding_of(report: Report) -> Finding {
  claim fits(report.target, result)

  target = report.target
  is_controlled = target.grip == :controlled
  share = target.share else return :unsolvable(is_controlled)
  half = Fraction(1, 2)
  if is_controlled {
    return if share.is_less_than(half) { :control_on_less_than_half } else { :control(share) }
  }

  if target.grip == :half { return :half_of_the_votes }
  if half.is_less_than(share) { return :most_without_control }
  if share.is_zero() { :no_part } else { :part(share) }
}

// What has to be so for each finding to be given. No two of them can fit at once.
spec fn fits(target: Standing, finding: Finding) -> Bool {
  (ours, theirs) = (target.votes, target.company.issued - target.votes)
  share = target.share else return finding == :unsolvable(ours > theirs)
  (earned, rest) = (share.top(), share.bottom() - share.top())
  match finding {
    :unsolvable(_) => false
    :control_on_less_than_half => ours > theirs and earned < rest
    :control(shown) => ours > theirs and earned >= rest and shown == share
    :half_of_the_votes => ours == theirs
    :most_without_control => ours < theirs and earned > rest
    :no_part => ours < theirs and earned == 0
    :part(shown) => ours < theirs and earned != 0 and earned <= rest and shown == share
  }
}
