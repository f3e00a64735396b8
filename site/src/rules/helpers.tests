// Small groups for tests, whose companies are named A, B, C and so on.
import random
import ./group { Group, Issued, Shares }

pub fn letter(position: Size) -> Text { "{Char(u8(65 + position))}" }

// Every company has `issued` shares. A holding is its owner, its company and its shares.
pub fn group_of(size: Size, holdings: [(Size, Size, Shares)], issued: Issued = 100) -> Group {
  var group = Group()
  for position in 0..size { group.add(letter(position), issued, 1000) }
  for (owner, company, shares) in holdings { group.hold(owner, company, shares) }
  group
}

pub type Position = Int where 0 <= it < 5
pub type FewShares = Int where 1 <= it <= 6

// With so few shares, ties and wholly owned companies are common.
pub data Sketch { issued: [FewShares; 5], holdings: List<(Position, Position, FewShares)> }

pub fn Sketch.group(self) -> Group {
  var group = Group()
  for position, issued in @issued { group.add(letter(position), issued, 1000) }
  for (owner, company, shares) in @holdings {
    if owner != company {
      group.hold(owner, company, min(shares, group.most_for(owner, company)))
    }
  }

  group
}

// A denser group than a sketch tends to be. Each company has up to three holders, and up to three
// outside shares, so that control is often a few shares away, by a long road.
pub fn web_of(size: Size, seed: Int) -> Group {
  var dice = random.new(seed), group = Group()
  for position in 0..size {
    group.add(letter(position), 1 + dice.below(8), dice.below(9000) - 2000)
  }

  for company in 0..size {
    holders = List.filled_by(3, _ => (company + 1 + dice.below(size - 1)) % size)
    for _ in dice.below(4)..group.companies[company].issued {
      owner = holders[dice.below(3)]
      group.hold(owner, company, group.held(owner, company) + 1)
    }
  }

  group
}

// Twenty companies, from P to T. Besides P, only Retail, Foods and Bank have a chain to T that
// avoids P.
pub fn conglomerate() -> Group {
  subsidiaries = List.filled_by(15, at => "S{at + 1}")
  var group = Group()
  for name in ["P"] + subsidiaries + ["Retail", "Foods", "Bank", "T"] { group.add(name, 100, 1000) }
  for subsidiary in 1..=15 { group.hold(0, subsidiary, 60) }
  for (owner, company, shares) in [
    (0, 16, 50), (0, 17, 51), (16, 19, 34), (17, 19, 12), (18, 16, 10), (1, 0, 5), (19, 2, 10),
  ] {
    group.hold(owner, company, shares)
  }

  group
}
