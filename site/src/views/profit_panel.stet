// Explains the share of profit, by its chains and by the equations that were solved.
import ../desk
import ../rules/chains { Chain, break_down, carriers_of }
import ../rules/fraction { Fraction }
import ../rules/group { Group }
import ../rules/report { Report }
import ../words

pub view ProfitPanel(report: Report) {
  match report.target.share {
    none => <Unsolvable report={report}/>
    some(share) if share.is_zero() => {
      <h3>"No chain"</h3>
      <p>
        "No chain of holdings leads from {report.parent.name()} to {report.target.name()}, so none of its profit arrives."
      </p>
    }
    some(share) => {
      <Chains report={report} share={share}/>
      <Equations report={report}/>
    }
  }
}

view Unsolvable(report: Report) {
  <h3>"This group is unsolvable"</h3>
  for at, circle in report.circles key at {
    <p class="alert danger">
      "{words.names(report.group, circle)} hold every share in each other, and have no outside owner."
    </p>
  }
  <p>
    "Profit that enters such a circle goes round for ever. Reduce one of the dashed holdings, so that an outsider has at least one share."
  </p>
  if report.circles.any(circle => circle.any(company => not desk.drawn.has(company))) {
    <p class="hint">"Switch the diagram to the whole group to see them all."</p>
  }
}

view Chains(report: Report, share: Fraction) {
  live breakdown = break_down(report.group, report.parent.position, report.target.position, share)

  <h3>"How the profit arrives"</h3>
  <ul class="ledger chains">
    for chain in @breakdown.chains key chain.companies {
      <li
        class="chain"
        tabindex="0"
        on.pointerenter={desk.follow(chain.companies)}
        on.pointerleave={desk.follow([])}
        on.focus={desk.follow(chain.companies)}
        on.blur={desk.follow([])}
      >
        <span>
          {route_of(report.group, chain)} <small>{product_of(report.group, chain)}</small>
        </span>
        <b>{chain.share.percent()}</b>
      </li>
    }
    if not @breakdown.rest.is_zero() {
      <li>
        if @breakdown.has_every_chain {
          <span>"Round the circles" <small>"Every further lap, added up"</small></span>
        } else {
          <span>"The rest" <small>"Smaller chains, and any laps of a circle"</small></span>
        }
        <b>{@breakdown.rest.percent()}</b>
      </li>
    }
    <li class="total"><span>"Effective share"</span> <b>{share.percent()}</b></li>
  </ul>
}

fn route_of(group: Group, chain: Chain) -> Text {
  between = chain.companies[1..chain.companies.size - 1]
  if between.is_empty() { return "Directly" }
  "Through {between.map(company => Text(group.name(company))).join(" → ")}"
}

fn product_of(group: Group, chain: Chain) -> Text {
  List
    .filled_by(
      chain.companies.size - 1,
      at => group.stake(chain.companies[at], chain.companies[at + 1]).percent(),
    )
    .join(" × ")
}

view Equations(report: Report) {
  live carriers = carriers_of(report.group, report.parent.position, report.target.position)

  <h3>"The exact working"</h3>
  <p class="hint">"A name stands for the parent’s effective share of that company."</p>
  <ul class="equations">
    for company in @carriers {
      if company == report.parent.position { continue }
      share = report.standings[company].share else continue
      terms = terms_of(report, @carriers, company)
      <li>
        <span>{report.group.name(company)}</span>
        if terms != [share.text()] {
          for at, term in terms key at {
            " "
            <span>
              if at == 0 { "= {term}" } else { "+ {term}" }
            </span>
          }
        }
        " " <span>"= " <b>{share.text()}</b></span>
      </li>
    }
  </ul>
}

fn terms_of(report: Report, carriers: [Size], company: Size) -> List<Text> {
  owners = report.group.holders_of(company).filter(owner => carriers.has(owner))
  owners.map(owner => {
    stake = report.group.stake(owner, company).text()
    if owner == report.parent.position { stake } else { "{stake} × {report.group.name(owner)}" }
  })
}
