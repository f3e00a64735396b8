// The three answers, each of which is also the tab for its own explanation.
import widgets/tabs
import ../desk
import ../rules/group { Group }
import ../rules/offers { Offer }
import ../rules/report { Report, Standing }
import ../rules/spotlight { Lens }
import ../rules/takeover { cost_of, shares_in }
import ../words

pub view Answers(report: Report) {
  <tabs.Tabs
    id="answers"
    class="answers"
    aria-label="Answers"
    items={Lens.all}
    selected={desk.lens}
    on.select={desk.look_at(value)}
  >
    view label(lens) {
      match lens {
        :profit => <ProfitAnswer target={report.target}/>
        :votes => <VotesAnswer target={report.target}/>
        :takeover => <TakeoverAnswer group={report.group}/>
      }
    }
  </tabs.Tabs>
}

view Answer(lens: Lens, title: Str, figure: Str, note: Str, children: view()) {
  <span class="answer" data-lens={lens.name}>
    <span class="title">{title}</span>
    <span class="line">
      <strong class="figure" style.--length="{figure.char_count()}">{figure}</strong> children()
    </span>
    <span class="note">{note}</span>
  </span>
}

view ProfitAnswer(target: Standing) {
  if target.share is some(share) and target.earnings() is some(earnings) {
    outcome = if target.company.profit < 0 { "loss" } else { "profit" }
    <Answer
      lens={:profit}
      title="Share of profit"
      figure={share.percent()}
      note="{words.yen(earnings.rounded())} of its own {outcome} of {words.yen(target.company.profit)}"
    >
      // The panel has room for a longer fraction.
      if share.text().size <= 13 and share.text().has('/') {
        <span class="aside">"exactly {share.text()}"</span>
      }
    </Answer>
  } else {
    <Answer
      lens={:profit}
      title="Share of profit"
      figure="Unsolvable"
      note="A circle has no outside owner"
    />
  }
}

view VotesAnswer(target: Standing) {
  <Answer
    lens={:votes}
    title="Votes commanded"
    figure={target.vote_share().percent()}
    note="{target.votes.with_commas()} of {words.votes(target.company.issued)}"
  >
    if target.grip == :controlled {
      <span class="aside seal">"Control"</span>
    } else {
      <span class="aside">"no control"</span>
    }
  </Answer>
}

view TakeoverAnswer(group: Group) {
  outlook = desk.outlook else return
  title = "Shares to buy for control"

  match outlook {
    :has_control => <Answer
      lens={:takeover}
      title={title}
      figure="None"
      note="It has control already"
    />
    :out_of_reach(_, obstacles) => <Answer
      lens={:takeover}
      title={title}
      figure="Out of reach"
      note={words.out_of_reach(obstacles)}
    />
    :within_reach(_, offers) => {
      plan = offers[0].purchases
      companies = words.names(group, plan.map(purchase => purchase.company))
      if offers[0].is_cheapest and cost_of(group, plan) is some(cost) {
        <Answer
          lens={:takeover}
          title="Cost of control"
          figure={words.cost(cost)}
          note="{words.shares(shares_in(plan))} in {companies}"
        >
          if not desk.unpriced.is_empty() { <span class="aside">"may be less"</span> }
        </Answer>
      } else {
        <Answer
          lens={:takeover}
          title={title}
          figure={shares_in(plan).with_commas()}
          note="in {companies}{direct_instead(offers[1..])}"
        />
      }
    }
  }
}

// Mentions the target's own shares, if they're among the other offers.
fn direct_instead(others: [Offer]) -> Text {
  direct = others.first_where(offer => offer.is_direct) else return ""
  ", or {shares_in(direct.purchases).with_commas()} directly"
}
