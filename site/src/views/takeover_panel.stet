// Works back from a majority to the shares that have to be bought, and offers to buy them.
import ../desk
import ../rules/control { majority_of }
import ../rules/report { Report }
import ../rules/takeover { Purchase, direct_plan, is_direct, shortfall }
import ../words

pub view TakeoverPanel(report: Report) {
  target = report.target
  needed = shortfall(report.group, report.parent.position, target.position)

  if needed == 0 {
    <h3>"Nothing to buy"</h3>
    <p>
      "{report.parent.name()} already commands {words.votes(target.votes)} in {target.name()}, and a majority is {majority_of(target.company).with_commas()}."
    </p>
    return
  }

  if desk.plan is some(plan) and not is_direct(plan, target.position) {
    <Roundabout report={report} plan={plan}/>
  }
  <Direct report={report} needed={needed}/>
  if desk.plan is none {
    <p>"Buying into its holders wouldn’t help. A company in the group would have to sell."</p>
  }
}

view Roundabout(report: Report, plan: List<Purchase>) {
  <h3>"The fewest shares"</h3>
  <p class="hint">"A holder that’s won brings all its votes with it. Prices aren’t compared."</p>
  <ul class="ledger plan">
    for purchase in plan key purchase.company {
      company = report.group.companies[purchase.company]
      <li>
        <span>
          {company.name} <small>"Outsiders have {company.outside_shares().with_commas()}"</small>
        </span>
        <b>{purchase.shares.with_commas()}</b>
      </li>
    }
  </ul>
  <Offer report={report} purchases={plan} label="Buy these"/>
}

view Direct(report: Report, needed: Int) {
  company = report.target.company
  outside = company.outside_shares()

  <h3>"Buying {company.name} directly"</h3>
  <ul class="ledger direct">
    <li>
      <span>"A majority of {words.votes(company.issued)}"</span> {
        majority_of(company).with_commas()
      }
    </li>
    <li><span>"Less those commanded"</span> {report.target.votes.with_commas()}</li>
    <li class="total"><span>"Shares to buy"</span> <b>{needed.with_commas()}</b></li>
  </ul>
  if direct_plan(report.group, report.parent.position, report.target.position) is some(plan) {
    <p class="hint">"Outsiders have {words.shares(outside)}."</p>
    <Offer report={report} purchases={plan} label="Buy directly"/>
  } else {
    <p class="alert warning">
      "Outsiders have {words.shares(outside)}, which is {(needed - outside).with_commas()} too few."
    </p>
  }
}

view Offer(report: Report, purchases: List<Purchase>, label: Str) {
  <div class="offer">
    <span>
      if report.after(purchases).target.share is some(share) {
        "The share of profit would be " <b>{share.percent()}</b> "."
      } else {
        "There would be a circle with no outside owner."
      }
    </span>
    <button class="small" on.click={desk.buy(purchases)}>{label}</button>
  </div>
}
