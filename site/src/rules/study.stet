// A group, with the parent and the target that have been picked from it.
import json { Json }
import ./group { Details, Group, Shares, position_before }
import ./takeover { Purchase, after_buying, is_after_buying, is_for_sale }

// Until there are two companies, the picks wait at the first two positions.
pub type Study { pub readonly group: Group, pub readonly parent: Size, pub readonly target: Size }
  claim @parent != @target and max(@parent, @target) < max(@group.companies.size, 2)

pub Study is Json

pub type Change =
  | add_company(Details)
  | amend_company(company: Size, details: Details)
  | remove_company(company: Size)
  | hold(owner: Size, company: Size, shares: Shares)
  | buy(List<Purchase>)

// What a step did to the list of companies. This reads the same forwards and backwards.
pub type Step = same_companies | added_or_removed(company: Size) | replaced_group

// A pick that isn't possible is replaced by the first that is.
pub fn Study.new(group: Group, parent: Size = 0, target: Size = 1) -> Study {
  claim identical(result.group, group)
  claim if result.has_question() and parent < group.size() { result.parent == parent }
  claim if result.has_question() and target < group.size() and target != parent {
    result.target == target
  }

  count = group.size()
  if count < 2 { return Study { group, parent: 0, target: 1 } }

  first = if parent < count { parent } else { first_other_than(target) }
  second = if target < count and target != first { target } else { first_other_than(first) }
  Study { group, parent: first, target: second }
}

pub fn Study.has_question(self) -> Bool { @group.size() >= 2 }

// Picking the target as the parent swaps the two, and so does picking the parent as the target.
pub fn Study.with_parent(self, company: Size) -> Study {
  claim identical(result.group, @group)
  claim if @has_question() and company < @group.size() {
    result.parent == company and result.target == if company == @target { @parent } else { @target }
  }

  Study(@group, company, if company == @target { @parent } else { @target })
}

pub fn Study.with_target(self, company: Size) -> Study {
  claim identical(result.group, @group)
  claim if @has_question() and company < @group.size() {
    result.target == company and result.parent == if company == @parent { @target } else { @parent }
  }

  Study(@group, if company == @parent { @target } else { @parent }, company)
}

pub fn Study.after(self, change: Change) -> Study {
  claim succeeds == @allows(change)
  claim if succeeds { @leads_to(result.group, change) }

  // The question stays about the same two companies, unless one of them is removed.
  claim if succeeds and result.has_question() {
    keeps_pick(@parent, result.parent, change) and keeps_pick(@target, result.target, change)
  }

  var group = copy @group
  match change {
    :add_company(details) => group.add(details)
    :amend_company(company, details) => group.amend(company, details)
    :remove_company(company) => {
      group.remove(company)
      return @after_removal(company, group)
    }
    :hold(owner, company, shares) => group.hold(owner, company, shares)
    :buy(purchases) => group = after_buying(group, @parent, purchases)
  }

  Study(group, @parent, @target)
}

pub fn Study.step_for(self, change: Change) -> Step {
  match change {
    :add_company(_) => :added_or_removed(@group.size())
    :remove_company(company) => :added_or_removed(company)
    :amend_company(_, _) | :hold(_, _, _) | :buy(_) => :same_companies
  }
}

// Undoes or redoes a step. `other` is the study as it was last seen on the step's other side.
pub fn Study.back_to(self, other: Study, step: Step) -> Study {
  claim identical(result.group, other.group)
  claim if step == :replaced_group { identical(result, other) }

  // The same two companies stay picked, unless the one that comes or goes is among the picks.
  claim if step is :added_or_removed(company)
      and other.group.size() == @group.size() - 1
      and company < @group.size() {
    if company == @parent or company == @target {
      identical(result, other)
    } else {
      @asks_the_same_without(company, result)
    }
  }

  claim if step is :added_or_removed(company)
      and other.group.size() == @group.size() + 1
      and company < other.group.size() {
    if company == other.parent or company == other.target {
      identical(result, other)
    } else {
      result.asks_the_same_without(company, self)
    }
  }

  match step {
    :same_companies => Study(other.group, @parent, @target)
    :added_or_removed(company) if other.group.size() < @group.size() => {
      if @has_picked(company) { return other }
      @after_removal(company, other.group)
    }
    :added_or_removed(company) => {
      if other.has_picked(company) { return other }
      Study(other.group, making_room(@parent, company), making_room(@target, company))
    }
    :replaced_group => other
  }
}

// Whatever has been picked since, undoing or redoing a holding, a purchase or an edit keeps it.
pub proof fn undoing_keeps_the_question(before: Study, change: Change, now: Study, other: Study) {
  require now.has_question() and change is :hold(_, _, _) | :buy(_) | :amend_company(_, _)
  claim if before.after(change) returns after
      and ((identical(now.group, after.group) and identical(other.group, before.group))
        or (identical(now.group, before.group) and identical(other.group, after.group))) {
    shown = now.back_to(other, before.step_for(change))
    shown.parent == now.parent and shown.target == now.target
  }
}

fn Study.has_picked(self, company: Size) -> Bool { company == @parent or company == @target }

fn making_room(position: Size, added: Size) -> Size {
  if position >= added { position + 1 } else { position }
}

// Asks the same question of `rest`, which is the group without that company. If it was picked, the
// first company that's free takes its place.
fn Study.after_removal(self, removed: Size, rest: Group) -> Study {
  (parent, target) = (renumbered(@parent, removed), renumbered(@target, removed))
  Study(rest, parent else first_other_than(target), target else first_other_than(parent))
}

// It's none for the company that was removed.
fn renumbered(position: Size, removed: Size) -> Size? {
  if position == removed { return none }
  if position > removed { position - 1 } else { position }
}

fn first_other_than(pick: Size?) -> Size {
  if pick == 0 { 1 } else { 0 }
}

spec fn Study.allows(self, change: Change) -> Bool {
  match change {
    :add_company(details) => @group.can_add(details)
    :amend_company(company, details) => @group.can_amend(company, details)
    :remove_company(_) => true
    :hold(owner, company, shares) => @group.can_hold(owner, company, shares)
    :buy(purchases) => is_for_sale(@group, @parent, purchases)
  }
}

spec fn Study.leads_to(self, after: Group, change: Change) -> Bool {
  match change {
    :add_company(details) => after.is_after_adding(@group, details)
    :amend_company(company, details) => after.is_after_amending(@group, company, details)
    :remove_company(company) => after.is_after_removing(@group, company)
    :hold(owner, company, shares) => after.is_after_holding(@group, owner, company, shares)
    :buy(purchases) => is_after_buying(@group, after, @parent, purchases)
  }
}

spec fn Study.asks_the_same_without(self, company: Size, smaller: Study) -> Bool {
  not smaller.has_question()
    or (@parent == position_before(smaller.parent, company)
      and @target == position_before(smaller.target, company))
}

spec fn keeps_pick(before: Int, after: Int, change: Change) -> Bool {
  if change is :remove_company(removed) {
    before == removed or before == position_before(after, removed)
  } else {
    before == after
  }
}
