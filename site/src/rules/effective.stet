// A parent's effective share of each company: the part of that company's own profit which reaches
// the parent, if every company passes all that it gets to its shareholders. Profit is counted once,
// when it first reaches the parent, even if some then goes round to the parent again.
import big { Integer }
import ./circles { is_closed, ownerless }
import ./control { Bloc }
import ./fraction { Fraction }
import ./group { Company, Group }
import ./linear { Solution }

pub type Stakes { solution: Solution }
  claim @solution.whole.value() > 0
  // Whatever the circles do, nobody gets less than none of a company or more than all of it.
  claim every part in @solution.parts { 0 <= part.value() <= @solution.whole.value() }

pub fn Stakes.share_of(self, company: Size) -> Fraction {
  require company < @solution.parts.size
  claim result.numerator.value() * @solution.whole.value()
    == @solution.parts[company].value() * result.denominator.value()

  Fraction.reduced(@solution.parts[company], @solution.whole)
}

// Returns none if the group is unsolvable, because it has a circle with no outside owner.
pub fn solve(group: Group, parent: Size) -> Stakes? {
  require parent < group.size()
  claim (result is none) == any bloc: Bloc { is_closed(group, bloc) and bloc.has(true) }
  claim if result is some(stakes) { is_balanced(group, parent, stakes.solution) }

  if ownerless(group).has(true) { return none }

  // The elimination isn't proved, so its answer is put back into the equations.
  solution = linear.solve(List.filled_by(group.size(), at => equation(group, parent, at)))
  if not is_in_range(solution) or not balances(group, parent, solution) {
    panic("the effective shares don't fit their equations")
  }

  Stakes { solution }
}

// The parent has all of itself. Its share of any other company is the sum, over that company's
// holders, of its share of the holder times the holder's part of the issued shares.
spec fn is_balanced(group: Group, parent: Int, solution: Solution) -> Bool {
  parts = solution.parts
  parts.size == group.size()
    and parts[parent].value() == solution.whole.value()
    and every at, company in group.companies {
      at == parent or parts[at].value() * company.issued == weighted(company.held_by, parts)
    }
}

spec fn weighted(held_by: [Int], parts: [Integer]) -> Int {
  range_list(0, min(held_by.size, parts.size)).sum(owner => parts[owner].value() * held_by[owner])
}

fn equation(group: Group, parent: Size, at: Size) -> List<Int> {
  if at == parent {
    return List.filled_by(group.size(), other => Int(other == parent)) + [1]
  }

  company = group.companies[at]
  var row: List<Int> = company.held_by.map(shares => -shares)
  row[at] = company.issued
  row + [0]
}

fn is_in_range(solution: Solution) -> Bool {
  zero = Integer.from_int(0)
  solution.whole.compare(zero) > 0
    and solution.parts.all(part => part.compare(zero) >= 0 and part.compare(solution.whole) <= 0)
}

fn balances(group: Group, parent: Size, solution: Solution) -> Bool {
  require parent < group.size()
  claim result == is_balanced(group, parent, solution)

  parts = solution.parts
  if parts.size != group.size() or parts[parent].compare(solution.whole) != 0 { return false }
  for at, company in group.companies {
    if at == parent { continue }
    if parts[at].mul_int(company.issued).compare(through_holders(company, parts)) != 0 {
      return false
    }
  }

  true
}

fn through_holders(company: Company, parts: [Integer]) -> Integer {
  require parts.size == company.held_by.size
  claim result.value() == weighted(company.held_by, parts)

  var sum = Integer.from_int(0)
  for owner, shares in company.held_by { sum = sum.add(parts[owner].mul_int(shares)) }
  sum
}
