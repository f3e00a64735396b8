// Small groups for tests, whose companies are named A, B, C and so on.
import random
import ./group { Details, Group, Issued, LotSize, Price, Shares, Terms }
import ./report { Report }
import ./study { Study }

pub fn letter(position: Size) -> Text { "{Char(u8(65 + position))}" }

// Every company has `issued` shares. A holding is its owner, its company and its shares.
pub fn group_of(size: Size, holdings: [(Size, Size, Shares)], issued: Issued = 100) -> Group {
  var group = Group()
  for position in 0..size {
    group.add(Details { name: letter(position), issued, profit: 1000 })
  }

  for (owner, company, shares) in holdings { group.hold(owner, company, shares) }
  group
}

// Each of the first `count` companies holds every other, with `shares_for(owner, company)` shares.
pub fn with_mutual_holdings(
  group: Group,
  count: Size,
  shares_for: fn(Size, Size) -> Shares,
) -> Group {
  var changed = copy group
  for owner in 0..count {
    for company in 0..count {
      if owner != company { changed.hold(owner, company, shares_for(owner, company)) }
    }
  }

  changed
}

pub fn report_of(study: Study) -> Report { Report.of(study) else panic("it has two companies") }

pub fn with_terms(group: Group, at: Size, price: Price?, not_for_sale: Shares = 0) -> Group {
  var changed = copy group
  company = group.companies[at]
  terms = Terms { ..company.terms, price, not_for_sale }
  changed.amend(at, Details { ..company.details(), terms })
  changed
}

// There's a lot size for each company.
pub fn with_lots(group: Group, sizes: [LotSize]) -> Group {
  var changed = copy group
  for at, company in group.companies {
    terms = Terms { ..company.terms, lot_size: sizes[at] }
    changed.amend(at, Details { ..company.details(), terms })
  }

  changed
}

// Most companies get a price, from so few that costs often tie, and some keep shares back.
pub fn with_drawn_terms(group: Group, seed: Int) -> Group {
  var dice = random.new(seed), changed = copy group
  for at, company in group.companies {
    not_for_sale = if dice.below(4) == 0 { dice.below(company.outside_shares() + 1) } else { 0 }
    changed =
      with_terms(changed, at, Price.of([0, 50, 50, 100, 150, 700][dice.below(6)]), not_for_sale)
  }

  changed
}

// The lots are as small as the test groups' counts, so they often overshoot or can't be filled.
pub fn with_drawn_lots(group: Group, seed: Int) -> Group {
  var dice = random.new(-1 - seed)
  with_lots(group, List.filled_by(group.size(), _ => [1, 1, 2, 2, 3][dice.below(5)]))
}

// P, H, K and T, in which the cheapest plan, the fewest shares and buying directly all differ.
pub fn priced_group() -> Group {
  var group = Group()
  group.add(Details { name: "P", issued: 1000, profit: 100 })
  group.add(Details { name: "H", issued: 1000, profit: 200, terms: Terms { price: 50_000_00 } })
  group.add(Details { name: "K", issued: 100_000, profit: -300, terms: Terms { price: 20_00 } })
  group.add(Details { name: "T", issued: 10_000, profit: 5000, terms: Terms { price: 1200_50 } })
  for (owner, company, shares) in [
    (0, 1, 400), (0, 2, 45_000), (0, 3, 3000), (1, 3, 2500), (2, 3, 1500),
  ] {
    group.hold(owner, company, shares)
  }

  group
}

// The same, with every company but P in lots of 100.
pub fn listed_group() -> Group { with_lots(priced_group(), [1, 100, 100, 100]) }

pub type Position = Int where 0 <= it < 5
pub type FewShares = Int where 1 <= it <= 6

// With so few shares, ties and wholly owned companies are common.
pub data Sketch { issued: [FewShares; 5], holdings: List<(Position, Position, FewShares)> }

pub fn Sketch.group(self) -> Group {
  var group = Group()
  for position, issued in @issued {
    group.add(Details { name: letter(position), issued, profit: 1000 })
  }

  for (owner, company, shares) in @holdings {
    if owner != company {
      group.hold(owner, company, min(shares, group.most_for(owner, company)))
    }
  }

  group
}

// A denser group than a sketch tends to be. Each company has up to three holders, and up to three
// outside shares, so that control is often a few shares away, by a long road.
pub fn web_of(size: Size, seed: Int) -> Group {
  var dice = random.new(seed), group = Group()
  for position in 0..size {
    group.add(Details {
      name: letter(position),
      issued: 1 + dice.below(8),
      profit: dice.below(9000) - 2000,
    })
  }

  for company in 0..size {
    holders = List.filled_by(3, _ => (company + 1 + dice.below(size - 1)) % size)
    for _ in dice.below(4)..group.companies[company].issued {
      owner = holders[dice.below(3)]
      group.hold(owner, company, group.held(owner, company) + 1)
    }
  }

  group
}

// Twenty companies, from P to T. Besides P, only Retail, Foods and Bank have a chain to T that
// avoids P.
pub fn conglomerate() -> Group {
  subsidiaries = List.filled_by(15, at => "S{at + 1}")
  var group = Group()
  for name in ["P"] + subsidiaries + ["Retail", "Foods", "Bank", "T"] {
    group.add(Details { name, issued: 100, profit: 1000 })
  }

  for subsidiary in 1..=15 { group.hold(0, subsidiary, 60) }
  for (owner, company, shares) in [
    (0, 16, 50), (0, 17, 51), (16, 19, 34), (17, 19, 12), (18, 16, 10), (1, 0, 5), (19, 2, 10),
  ] {
    group.hold(owner, company, shares)
  }

  group
}
