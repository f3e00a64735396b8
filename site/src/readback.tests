// No claim says what a view draws. So these tests ask many questions of many groups, and compare
// what the page shows with the proved report. With so few shares, exactly half comes up often.
import json
import test_tabs { BrowserTab, css, open_tab }
import ./page_helpers { figures, look_at }
import ./rules/fraction { Fraction }
import ./rules/helpers { report_of, web_of, with_drawn_lots, with_drawn_terms }
import ./rules/offers { missing_prices, offers_for }
import ./rules/report { Report, Standing }
import ./rules/study { Study }
import ./rules/takeover { cheapest_plan, cost_of, fewest_plan, shares_in }
import ./words

with test_tabs

// Every company of a group of three, four or five takes its turn as the parent and as the target.
// From 90 on they have prices and shares that are not for sale, and from 150 on they have lots too.
fn study_for(seed: Int) -> Study {
  size = 3 + seed % 3
  parent = seed / 3 % size
  var group = web_of(size, seed)
  if seed >= 90 { group = with_drawn_terms(group, seed) }
  if seed >= 150 { group = with_drawn_lots(group, seed) }
  Study(group, parent, (parent + 1 + seed / 15 % (size - 1)) % size)
}

// Few of those with lots have an offer that goes through a holder, so twenty are picked that do.
fn studies() -> List<Study> {
  roundabout = List
    .filled_by(400, at => study_for(170 + at))
    .filter(it => offers_for(it.group, it.parent, it.target).any(offer => not offer.is_direct))
  List.filled_by(170, study_for) + roundabout[..20]
}

fn has_majority(standing: Standing) -> Bool { 2 * standing.votes > standing.company.issued }

fn has_half(standing: Standing) -> Bool { 2 * standing.votes == standing.company.issued }

fn part_of(standing: Standing, votes: Int) -> Text {
  Fraction(votes, standing.company.issued).percent()
}

fn others(report: Report) -> List<Standing> {
  report.standings.filter(it => it.position != report.parent.position)
}

fn figures_for(study: Study) -> List<Text> {
  target = report_of(study).target
  to_buy =
    fewest_plan(study.group, study.parent, study.target).map(plan => shares_in(plan).with_commas())
  cost = cheapest_plan(study.group, study.parent, study.target)
    .map(plan => words.cost(cost_of(study.group, plan) else panic("it has prices")))
  [
    target.share?.percent() else "Unsolvable",
    part_of(target, target.votes),
    if has_majority(target) { "None" } else { cost else to_buy else "Out of reach" },
  ]
}

// The page takes each study as another tab's change, which is quicker than opening it afresh.
fn for_each_page(check: fn(BrowserTab, Study, Report)) {
  tab = open_tab("/")
  for study in studies() {
    tab.store(:unsent, "study", json.encode(study))
    check(tab, study, report_of(study))
  }
}

test "the studies that are read back have each case that could be mistaken for another" {
  reports = studies().map(report_of)
  expect reports.count(it => has_half(it.target)) >= 3
  expect reports.count(it => has_majority(it.target)) >= 3
  expect reports.count(it => it.target.share is none) >= 1
  expect studies().count(it => figures_for(it)[2] == "Out of reach") >= 3
  expect studies().count(it => figures_for(it)[2].starts_with("¥")) >= 10
  expect reports.count(
    it => others(it)
      .any(holder => has_half(holder) and it.target.company.held_by[holder.position] > 0)
  ) >= 3
}

test "the answers and the cards are those of the report" {
  set_time_limit(120s)
  for_each_page((tab, study, report) => {
    expect figures(tab) == figures_for(study)
    expect tab.texts(css(".answer[data-lens=votes] .aside"))
      == [if has_majority(report.target) { "Control" } else { "no control" }]
    expect tab.texts(css(".finding")) == [words.finding(report)]
    expect tab.texts(css(".target .name")) == [report.target.name()]
    expect tab.texts(css(".bar.profit .amount"))
      == others(report).map(it => words.percent(it.share))
    expect tab.texts(css(".bar.votes .amount")) == others(report).map(it => part_of(it, it.votes))
    expect tab.texts(css(".company:has(.seal) .name"))
      == others(report).filter(has_majority).map(it => it.company.name)
  })
}

fn row_for(report: Report, standing: Standing) -> Text {
  company = standing.company
  outside = company.issued - company.held_by.sum()
  price = company.terms.price.map(sen => words.cost(sen)) else "—"
  earned =
    standing.share.map(share => words.yen(share.times(Fraction(company.profit)).rounded())) else "—"
  start = "{company.name} {company.issued} {outside} {company.terms.not_for_sale} {price} {words.yen(company.profit)} {earned}"
  if standing.position == report.parent.position { return "{start} — — Parent" }

  grip = if has_majority(standing) {
    "Controlled"
  } else if has_half(standing) {
    "Exactly half"
  } else if standing.votes > 0 {
    "Minority"
  } else {
    "No votes"
  }

  "{start} {words.percent(standing.share)} {part_of(standing, standing.votes)} {grip}"
}

test "the tables of companies and holdings are those of the report" {
  set_time_limit(120s)
  for_each_page((tab, study, report) => {
    expect tab.texts(css(".companies tbody tr")) == report.standings.map(it => row_for(report, it))
    expect tab.texts(css(".sum b")).first()
      == report.earnings().map(sum => words.yen(sum.rounded()))
    var holdings = List<Text>()
    for owner in report.standings {
      for held in report.standings {
        shares = study.group.held(owner.position, held.position)
        if shares > 0 {
          holdings.push("{owner.name()} {held.name()} {shares} {part_of(held, shares)}")
        }
      }
    }

    expect tab.texts(css(".holdings tbody tr")) == holdings
  })
}

test "the working ends in the target's exact share, or names each closed circle" {
  set_time_limit(120s)
  for_each_page((tab, study, report) => {
    expect tab.texts(css(".panel .alert")).map(text => Text(text.cut_text(" hold every").0))
      == report.circles.map(circle => words.names(study.group, circle))
    share = report.target.share else return
    if share.is_zero() { return }
    expect tab.texts(css(".chains .total b")) == [share.percent()]
    expect tab.texts(css(".equations li")).any(
      line => line.starts_with("{report.target.name()} =") and line.ends_with("= {share.text()}")
    )
  })
}

test "a holder's votes count just when the parent has more than half of that holder's" {
  set_time_limit(120s)
  for_each_page((tab, _, report) => {
    var ours = List<Text>(), theirs = List<Text>()
    for holder in report.standings {
      votes = report.target.company.held_by[holder.position]
      if votes == 0 { continue }
      (name, part) = (holder.name(), part_of(report.target, votes))
      if holder.position == report.parent.position {
        ours.push("{name} The parent {part}")
      } else if has_majority(holder) {
        ours.push("{name} Controlled, so all its votes count {part}")
      } else {
        theirs.push("{name} Not controlled, so none count {part}")
      }
    }

    look_at(tab, "votes")
    expect tab.texts(css(".voters li:not(:has(.outside))")) == ours + theirs
    expect (tab.count(css(".ballot .ours")), tab.count(css(".ballot .theirs")))
      == (ours.size, theirs.size)
    expect tab.texts(css(".spread li")).map(line => Text(line.cut(' ').0)).sorted()
      == others(report).filter(has_majority).map(it => it.company.name)
  })
}

test "each offer gives control and the share that it promised, and Undo takes it back" {
  set_time_limit(480s)
  var taken = 0
  for_each_page((tab, study, report) => {
    look_at(tab, "takeover")
    (before, company) = (figures(tab), report.target.company)
    var needed = company.issued / 2 + 1 - report.target.votes
    while needed > 0 and needed % company.terms.lot_size != 0 { needed += 1 }
    labels = tab.texts(css(".offer button"))
    expect tab.texts(css(".direct .total b")) == if needed > 0 { ["{needed}"] } else { [] }
    expect labels.has("Buy directly")
      == (0 < needed <= company.issued - company.held_by.sum() - company.terms.not_for_sale)
    expect labels.is_empty() == (before[2] is "None" | "Out of reach")
    for at, promise in tab.texts(css(".offer .promise")) {
      tab.click(labels[at])
      after = figures(tab)
      expect after[2] == "None" and tab.is_visible(css(".answer .seal"))
      expect promise
        == if after[0] == "Unsolvable" {
          "There would be a circle with no outside owner."
        } else {
          "The share of profit would be {after[0]}."
        }

      expect tab.value("Parent") == "{study.parent}"
      tab.click("Undo")
      expect figures(tab) == before
      taken += 1
    }
  })

  expect taken >= 20
}

test "the offers' totals and gains, the marks and the missing prices are those of the rules" {
  set_time_limit(120s)
  for_each_page((tab, study, report) => {
    look_at(tab, "takeover")
    (group, parent, target) = (study.group, study.parent, study.target)
    plans =
      offers_for(group, parent, target).map(it => it.purchases).filter(it => not it.is_empty())
    expect tab.texts(css(".bill strong"))
      == plans.filter_map(plan => cost_of(group, plan)).map(words.cost)
    expect tab.texts(css(".gain"))
      == plans
        .filter_map(plan => report.after(plan).gain_since(report))
        .map(gain => words.gain(report.parent.name(), gain))
    expect tab.texts(css(".to-buy"))
      == (plans.first() else []).sorted_by(it => it.company).map(it => "Buy {it.shares}")
    missing = missing_prices(group, parent, target)
    expect tab.texts(css(".missing button")) == missing.map(at => Text(group.name(at)))
    expect tab.is_visible("may be less")
      == (figures(tab)[2].starts_with("¥") and not missing.is_empty())
  })
}

test "every count in an offer is a whole number of its company's lots, and says how many" {
  set_time_limit(120s)
  var in_lots = 0
  for_each_page((tab, study, _) => {
    look_at(tab, "takeover")
    var counts = List<Text>()
    for offer in offers_for(study.group, study.parent, study.target) {
      if offer.is_direct { continue }
      for purchase in offer.purchases {
        size = study.group.companies[purchase.company].terms.lot_size
        lots = (purchase.shares / size).with_noun("lot", "lots")
        expect purchase.shares % size == 0
        counts.push(
          if size == 1 { "{purchase.shares}" } else { "{purchase.shares} {lots} of {size}" }
        )
        if size > 1 { in_lots += 1 }
      }
    }

    expect tab.texts(css(".plan .count")) == counts
  })

  expect in_lots >= 10
}

test "a preview shows what saving the holding then does" {
  set_time_limit(480s)
  for_each_page((tab, study, _) => {
    (parent, target) = (study.parent, study.target)
    shares = min(study.group.companies[target].issued / 2, study.group.most_for(parent, target))
    saved = study.after(:hold(parent, target, shares)) catch _ { panic("those shares are outside") }
    shown = report_of(saved).target
    verdict = if has_majority(shown) { "control" } else { "no control" }

    tab.click(css(".holdings header button"))
    tab.type("Shares, or a percentage", "{shares}")
    expect tab.texts(css(".preview b"))
      == [shown.share?.percent() else "unsolvable", "{part_of(shown, shown.votes)}, {verdict}"]
    tab.click("Save")
    expect figures(tab) == figures_for(saved)
  })
}
