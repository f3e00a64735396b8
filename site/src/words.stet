// How figures and findings are put into words.
import ./rules/finding { finding_of }
import ./rules/fraction { Fraction }
import ./rules/group { Company, Group, LotSize, Refusal, max_companies, max_name_length }
import ./rules/offers { Offer }
import ./rules/outlook { Obstacles }
import ./rules/report { Report }
import ./rules/rounding { Effect }

pub fn yen(millions: Int) -> Text {
  if millions < 0 { "−¥{millions.abs().with_commas()}m" } else { "¥{millions.with_commas()}m" }
}

// An exact amount of yen, with two decimals only if it isn't whole.
pub fn cost(sen: i128) -> Text { "¥{amount(sen)}" }

pub fn amount(sen: i128) -> Text {
  require sen >= 0

  (whole, rest) = (with_commas(sen / 100), Int(sen % 100))
  if rest == 0 { whole } else { "{whole}.{rest.zero_pad(2)}" }
}

fn with_commas(number: i128) -> Text {
  if number < 1000 { return "{number}" }
  "{with_commas(number / 1000)},{Int(number % 1000).zero_pad(3)}"
}

pub fn shares(count: Int) -> Text { counted(count, "share") }

pub fn votes(count: Int) -> Text { counted(count, "vote") }

pub fn lots(count: Int, lot_size: LotSize) -> Text {
  require count % lot_size == 0

  "{counted(count / lot_size, "lot")} of {lot_size.with_commas()}"
}

fn counted(count: Int, noun: Str) -> Text {
  if count == 1 { "1 {noun}" } else { "{count.with_commas()} {noun}s" }
}

// Stands for a figure that an unsolvable group doesn't have, or a price that's unknown.
pub const no_figure = "—"

pub fn percent(share: Fraction?) -> Text { share?.percent() else no_figure }

pub fn names(group: Group, companies: [Size]) -> Text {
  listed: List<Text> = companies.map(company => group.name(company))
  [.., _, last] = listed else return listed.join("")
  "{listed[..listed.size - 1].join(", ")} and {last}"
}

// This follows the count of a company's outside shares, and is empty if they're all for sale.
pub fn with_for_sale(company: Company) -> Text {
  if company.terms.not_for_sale == 0 { return "" }
  ", with {company.shares_for_sale().with_commas()} for sale"
}

pub fn gain(parent: Str, millions: Int) -> Text {
  if millions == 0 {
    return "{parent}’s total profit would be the same, to the nearest million."
  }

  "{parent}’s total profit would go {if millions > 0 { "up" } else { "down" }} {yen(millions.abs())}."
}

// An offer is headed as direct, or else as the cheapest, or else as the fewest shares. This says
// which others it is.
pub fn what_else(offer: Offer) -> Str? {
  match (offer.is_direct, offer.is_cheapest, offer.is_fewest) {
    (true, true, true) => "This is also the cheapest plan, and takes the fewest shares."
    (true, true, false) => "This is also the cheapest plan."
    (true, false, true) | (false, true, true) => "This also takes the fewest shares."
    else => none
  }
}

pub fn out_of_reach(obstacles: Obstacles) -> Str {
  if obstacles.has_odd_lots { return "Every whole lot for sale wouldn’t be enough" }
  if obstacles.has_shares_not_for_sale { return "Every share for sale wouldn’t be enough" }
  "Every outside share wouldn’t be enough"
}

pub fn way_to_reach(obstacles: Obstacles) -> Text {
  var advice = "Buying into its holders wouldn’t help. A company in the group would have to sell"
  if obstacles.has_shares_not_for_sale { advice.add(", or more shares be put up for sale") }
  if obstacles.has_odd_lots { advice.add(", or the lots be smaller") }
  advice + "."
}

pub const unreadable_issued = "Issued shares have to be a whole number, from 1 to a trillion."

pub const unreadable_profit =
  "Profit has to be a whole number of millions, up to a billion of them."

pub const unreadable_price = "A share price has to be from 0.01 to 100,000,000 yen, with two decimals at most. Leave it blank if it’s unknown."

pub const unreadable_not_for_sale =
  "Those not for sale have to be a whole number of shares, or a percentage up to 100%."

pub const unreadable_lot_size =
  "A lot size has to be a whole number, from 1 to 1,000. Leave it blank for 1."

pub const unreadable_holding = "Type a whole number of shares, or a percentage such as 25%."

pub fn between_shares(below: Int) -> Text {
  "That’s between {below.with_commas()} and {(below + 1).with_commas()} shares, and rounding down would change it. Give the number of shares."
}

pub fn distortion(group: Group, effect: Effect) -> Text {
  change: Text = match effect {
    :outside_shares => "none of its shares is held outside, but rounding down would leave some"
    :shares_for_sale => "none of its shares is for sale, but rounding down would leave some"
    :lost_majority(parent) =>
      "{group.name(parent)} controls it, but rounding down would lose that majority"
    :opened_circle => "a closed circle holds all its shares, but rounding down would change that"
  }

  "As written, {change}. Give counts of shares in place of its percentages."
}

pub fn refusal(reason: Refusal) -> Text {
  match reason {
    :group_is_full => "A group can have {max_companies} companies at most."
    :name_is_blank => "Give the company a name."
    :name_is_too_long => "A name can have {max_name_length} characters at most."
    :name_is_taken => "Another company has that name."
    :fewer_than_held(held, 0) =>
      "The group already holds {shares(held)}, so at least that many have to be issued."
    :fewer_than_held(held, not_for_sale) => "With {shares(held)} held in the group and {not_for_sale.with_commas()} not for sale, at least {(held + not_for_sale).with_commas()} have to be issued."
    :more_than_outside(held, most) => "At most {shares(most)} can be not for sale, since the group holds {held.with_commas()} of the {(held + most).with_commas()} issued."
    :holds_itself => "A company can’t hold itself. Leave treasury shares out of its issued shares."
    :more_than_issued(most, 0) =>
      "That would exceed the issued shares. This holding can be {shares(most)} at most."
    :more_than_issued(most, not_for_sale) => "With {shares(not_for_sale)} not for sale, that would exceed the issued shares. This holding can be {shares(most)} at most."
    :part_of_a_lot(lot_size) => "Those shares are sold only in lots of {lot_size.with_commas()}."
  }
}

// One sentence that sets the parent's profit or loss against its power.
pub fn finding(report: Report) -> Text {
  (parent, target) = (report.parent.name(), report.target.name())
  (earns, earning, profit) = if report.target.company.profit < 0 {
    ("bears", "bearing", "loss")
  } else {
    ("earns", "earning", "profit")
  }

  match finding_of(report) {
    :unsolvable(is_controlled) => {
      verb = if is_controlled { "controls" } else { "doesn’t control" }
      "{parent} {verb} {target}, but its share of the {profit} can’t be worked out."
    }
    :control_on_less_than_half =>
      "{parent} controls {target} while {earning} less than half of its {profit}."
    :control(share) => "{parent} controls {target}, and {earns} {share.percent()} of its {profit}."
    :half_of_the_votes =>
      "{parent} has exactly half of the votes in {target}, and half is not control."
    :most_without_control =>
      "{parent} {earns} most of the {profit} of {target}, yet doesn’t control it."
    :no_part => "{parent} owns no part of {target}, by any chain."
    :part(share) =>
      "{parent} {earns} {share.percent()} of the {profit} of {target}, and doesn’t control it."
  }
}

// The votes that the parent commands in the target, and whether they're enough.
pub fn votes_and_verdict(report: Report) -> Text {
  claim result
    == "{report.target.vote_share().percent()}, "
      + if 2 * report.target.votes > report.target.company.issued {
        "control"
      } else {
        "no control"
      }

  verdict = if report.target.grip == :controlled { "control" } else { "no control" }
  "{report.target.vote_share().percent()}, {verdict}"
}
