// A group of companies, and the shares that they hold in each other. A company is known by its
// position in the group.
import json { Json }
import ./fraction { Fraction }
import ./names { is_blank_name, name_key }

// The search for a plan can take twice as long with each company that's added.
pub const max_companies = 20
pub const max_shares = 1_000_000_000_000
pub const max_profit = 1_000_000_000
pub const max_price = 10_000_000_000
pub const max_lot_size = 1000
pub const max_name_length = 40

pub type Shares = Int where 0 <= it <= max_shares
pub type Issued = Int where 1 <= it <= max_shares

// This is in millions of yen, and is negative for a loss.
pub type Profit = Int where -max_profit <= it <= max_profit

// This is for one share, in sen, which are hundredths of a yen.
pub type Price = Int where 1 <= it <= max_price

pub type LotSize = Int where 1 <= it <= max_lot_size

// The terms on which outsiders sell. No price means that it's unknown. A purchase has to be a
// multiple of the lot size, but a holding can be any number.
pub data Terms { price: Price? = none, not_for_sale: Shares = 0, lot_size: LotSize = 1 }

pub Terms is Json

// All that's entered about a company, apart from who holds it.
pub data Details { name: Text, issued: Issued, profit: Profit = 0, terms: Terms = Terms {} }

// `held_by[owner]` is how many of its shares the company at that position holds. The rest belong to
// outsiders. Each share has one vote, and an equal part of the profit. The details are fields of
// its own, since saved studies have them so.
pub type Company {
  pub readonly name: Text,
  pub readonly issued: Issued,
  pub readonly profit: Profit,
  pub readonly held_by: List<Shares>,
  pub readonly terms: Terms = Terms {},
}
  claim @held_by.sum() + @terms.not_for_sale <= @issued

pub Company is Json

pub type Group { pub readonly companies: List<Company> = [] }
  claim @companies.size <= max_companies
  claim every at, company in @companies {
    company.held_by.size == @companies.size and company.held_by[at] == 0
  }

pub Group is Json

pub data Holding { owner: Size, company: Size, shares: Shares }

pub type Refusal =
  | group_is_full
  | name_is_blank
  | name_is_too_long
  | name_is_taken
  | fewer_than_held(held: Int, not_for_sale: Int)
  | more_than_outside(held: Int, most: Int)
  | holds_itself
  | more_than_issued(most: Int, not_for_sale: Int)
  | part_of_a_lot(lot_size: Int)

fn Company.of(details: Details, held_by: [Shares]) -> Company {
  require held_by.sum() + details.terms.not_for_sale <= details.issued

  Details { name, issued, profit, terms } = details
  Company { name, issued, profit, held_by, terms }
}

pub fn Company.details(self) -> Details {
  claim @has_details(result)

  Details { name: @name, issued: @issued, profit: @profit, terms: @terms }
}

pub fn Company.outside_shares(self) -> Shares {
  claim result + @held_by.sum() == @issued

  @issued - @held_by.sum()
}

pub fn Company.shares_for_sale(self) -> Shares {
  claim result + @terms.not_for_sale + @held_by.sum() == @issued

  @outside_shares() - @terms.not_for_sale
}

pub fn Group.new() -> Group { Group {} }

pub fn Group.size(self) -> Size { @companies.size }

pub fn Group.name(self, company: Size) -> Str { @companies[company].name }

pub fn Group.held(self, owner: Size, company: Size) -> Shares { @companies[company].held_by[owner] }

pub fn Group.is_all_for_sale(self) -> Bool {
  @companies.all(company => company.terms.not_for_sale == 0)
}

// Whether any shares for sale are left over from the last whole lot.
pub fn Group.has_odd_lots(self) -> Bool {
  @companies.any(company => company.shares_for_sale() % company.terms.lot_size != 0)
}

// The part of the company's issued shares that `owner` holds itself.
pub fn Group.stake(self, owner: Size, company: Size) -> Fraction {
  require owner < @size() and company < @size()
  claim result.is_ratio(@held(owner, company), @companies[company].issued)

  Fraction(@held(owner, company), @companies[company].issued)
}

// The largest holding that `owner` could have, given what the other companies hold and what isn't
// for sale.
pub fn Group.most_for(self, owner: Size, company: Size) -> Int {
  @held(owner, company) + @companies[company].shares_for_sale()
}

// Why `owner` can't hold more than that.
pub fn Group.refusal_of_more(self, owner: Size, company: Size) -> Refusal {
  :more_than_issued(@most_for(owner, company), @companies[company].terms.not_for_sale)
}

pub fn Group.holdings(self) -> List<Holding> {
  var found = List<Holding>()
  for owner in 0..@size() {
    for company in 0..@size() {
      shares = @held(owner, company)
      if shares > 0 { found.push(Holding { owner, company, shares }) }
    }
  }

  found
}

pub fn Group.positions(self) -> List<Size> { List.filled_by(@size(), at => at) }

pub fn Group.holders_of(self, company: Size) -> List<Size> {
  require company < @size()
  claim every owner: Size {
    result.has(owner) == (owner < @size() and @held(owner, company) > 0)
  }

  @positions().filter(owner => @held(owner, company) > 0)
}

pub fn Group.investees_of(self, owner: Size) -> List<Size> {
  @positions().filter(company => @held(owner, company) > 0)
}

pub fn Group.find(self, name: Str) -> Size? {
  wanted = name_key(name)
  @companies.find_where(company => name_key(company.name) == wanted)
}

fn Group.check_name(self, name: Str, position: Size) {
  if is_blank_name(name) { fail Refusal.name_is_blank }
  if name.char_count() > max_name_length { fail Refusal.name_is_too_long }
  if @find(name) is some(other) and other != position { fail Refusal.name_is_taken }
}

// The new company goes last, and outsiders have all its shares.
pub fn Group.add(edit self, details: Details) {
  claim succeeds == (old self).can_add(details)
  claim if fails { identical(self, old self) } else { @is_after_adding(old self, details) }

  if @size() == max_companies { fail Refusal.group_is_full }
  @check_name(details.name, @size())
  if details.terms.not_for_sale > details.issued {
    fail Refusal.more_than_outside(0, details.issued)
  }

  added = Company.of(details, List.filled(@size() + 1, 0))
  @companies =
    @companies.map(company => Company { ..company, held_by: company.held_by + [0] }) + [added]
}

pub fn Group.amend(edit self, company: Size, details: Details) {
  require company < @size()
  claim succeeds == (old self).can_amend(company, details)
  claim if fails {
    identical(self, old self)
  } else {
    @is_after_amending(old self, company, details)
  }

  @check_name(details.name, company)
  held_by = copy @companies[company].held_by
  (issued, held, not_for_sale) = (details.issued, held_by.sum(), details.terms.not_for_sale)
  if held + not_for_sale > issued {
    // The refusal gives the limit of the figure that was changed.
    if held <= issued and not_for_sale != @companies[company].terms.not_for_sale {
      fail Refusal.more_than_outside(held, issued - held)
    }

    fail Refusal.fewer_than_held(held, not_for_sale)
  }

  @companies[company] = Company.of(details, held_by)
}

// The shares that the company held go to outsiders, and are for sale.
pub fn Group.remove(edit self, company: Size) {
  require company < @size()
  claim @is_after_removing(old self, company)

  var others = copy @companies
  _ = others.remove(company)
  @companies = others.map(other => other.without_owner(company))
}

fn Company.without_owner(self, owner: Size) -> Company {
  require owner < @held_by.size

  var held_by = copy @held_by
  _ = held_by.remove(owner)
  Company { ..self, held_by }
}

// Sets a holding, by buying from outsiders or selling to them.
pub fn Group.hold(edit self, owner: Size, company: Size, shares: Shares) {
  require owner < @size() and company < @size()
  claim succeeds == (old self).can_hold(owner, company, shares)
  claim if fails {
    identical(self, old self)
  } else {
    @is_after_holding(old self, owner, company, shares)
  }

  if owner == company { fail Refusal.holds_itself }
  if shares > @most_for(owner, company) { fail @refusal_of_more(owner, company) }
  @companies[company].held_by[owner] = shares
}

pub spec fn Group.can_add(self, details: Details) -> Bool {
  @size() < max_companies
    and details.terms.not_for_sale <= details.issued
    and @check_name(details.name, @size()) succeeds
}

pub spec fn Group.can_amend(self, company: Size, details: Details) -> Bool {
  company < @size()
    and details.issued >= @companies[company].held_by.sum() + details.terms.not_for_sale
    and @check_name(details.name, company) succeeds
}

pub spec fn Group.can_hold(self, owner: Size, company: Size, shares: Int) -> Bool {
  if owner == company or max(owner, company) >= @size() { return false }
  held_by_others = @companies[company].held_by.sum() - @held(owner, company)
  held_by_others + shares + @companies[company].terms.not_for_sale <= @companies[company].issued
}

// What each change does. Each of these gives the whole group, so nothing else can have changed.

pub spec fn Group.is_after_adding(self, before: Group, details: Details) -> Bool {
  last = before.size()
  @size() == last + 1
    and @companies[last].has_details(details)
    and (every at in 0..=last { @held(at, last) == 0 and @held(last, at) == 0 })
    and every at, company in before.companies {
      @companies[at].is_like(company)
        and every owner, shares in company.held_by { @held(owner, at) == shares }
    }
}

pub spec fn Group.is_after_amending(self, before: Group, amended: Int, details: Details) -> Bool {
  @size() == before.size() and every at, company in before.companies {
    @companies[at].held_by == company.held_by
      and if at == amended {
        @companies[at].has_details(details)
      } else {
        @companies[at].is_like(company)
      }
  }
}

pub spec fn Group.is_after_removing(self, before: Group, removed: Int) -> Bool {
  @size() == before.size() - 1 and every at, company in @companies {
    former = before.companies[position_before(at, removed)]
    company.is_like(former) and every owner, shares in company.held_by {
      shares == former.held_by[position_before(owner, removed)]
    }
  }
}

pub spec fn Group.is_after_holding(
  self,
  before: Group,
  owner: Int,
  company: Int,
  shares: Int,
) -> Bool {
  @has_the_companies_of(before) and every at, former in before.companies {
    every holder, held in former.held_by {
      @held(holder, at) == if holder == owner and at == company { shares } else { held }
    }
  }
}

// Where the company at this position was, before another was removed.
pub spec fn position_before(position: Int, removed: Int) -> Int {
  if position < removed { position } else { position + 1 }
}

// The two differ at most in their holdings.
pub spec fn Group.has_the_companies_of(self, other: Group) -> Bool {
  @size() == other.size()
    and every at, company in other.companies { @companies[at].is_like(company) }
}

pub spec fn Company.is_like(self, other: Company) -> Bool { @has_details(other.details()) }

pub spec fn Company.has_details(self, details: Details) -> Bool {
  @name == details.name
    and @issued == details.issued
    and @profit == details.profit
    and @terms == details.terms
}
