// Small groups for tests, whose companies are named A, B, C and so on.
import ./group { Group, Issued, Shares }

pub fn letter(position: Size) -> Text { "{Char(u8(65 + position))}" }

// Every company has `issued` shares. A holding is its owner, its company and its shares.
pub fn group_of(size: Size, holdings: [(Size, Size, Shares)], issued: Issued = 100) -> Group {
  var group = Group()
  for position in 0..size { group.add(letter(position), issued, 1000) }
  for (owner, company, shares) in holdings { group.hold(owner, company, shares) }
  group
}

pub type Position = Int where 0 <= it < 5
pub type FewShares = Int where 1 <= it <= 6

// With so few shares, ties and wholly owned companies are common.
pub data Sketch { issued: [FewShares; 5], holdings: List<(Position, Position, FewShares)> }

pub fn Sketch.group(self) -> Group {
  var group = Group()
  for position, issued in @issued { group.add(letter(position), issued, 1000) }
  for (owner, company, shares) in @holdings {
    if owner != company {
      group.hold(owner, company, min(shares, group.most_for(owner, company)))
    }
  }

  group
}
