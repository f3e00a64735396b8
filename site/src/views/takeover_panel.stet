// Works back from a majority to the shares that have to be bought, and offers to buy them.
import ../desk
import ../rules/control { majority_of }
import ../rules/group { Group, LotSize }
import ../rules/offers { Offer }
import ../rules/outlook { Gap }
import ../rules/report { Report }
import ../rules/takeover { Purchase, cost_of }
import ../words

pub view TakeoverPanel(report: Report) {
  outlook = desk.outlook else return
  target = report.target

  if not desk.unpriced.is_empty() { <MissingPrices group={report.group}/> }
  match outlook {
    :has_control => {
      <h3>"Nothing to buy"</h3>
      <p>
        "{report.parent.name()} already commands {words.votes(target.votes)} in {target.name()}, and a majority is {majority_of(target.company).with_commas()}."
      </p>
    }
    :within_reach(gap, offers) => {
      for at, offer in offers key at {
        if offer.is_direct {
          <Direct report={report} gap={gap} offer={offer}/>
        } else {
          <Roundabout report={report} offer={offer}/>
        }
      }
      if not offers.any(offer => offer.is_direct) {
        <Direct report={report} gap={gap} offer={none}/>
      }
    }
    :out_of_reach(gap, obstacles) => {
      <Direct report={report} gap={gap} offer={none}/>
      <p>{words.way_to_reach(obstacles)}</p>
    }
  }
}

view MissingPrices(group: Group) {
  <p class="missing">
    if desk.unpriced.size == 1 { "A price is missing: " } else { "Prices are missing: " }
    for at, company in desk.unpriced key company {
      if at > 0 { ", " }
      <button class="link" on.click={desk.open_form(:company(company))}>
        {group.name(company)}
      </button>
    }
  </p>
}

view Roundabout(report: Report, offer: Offer) {
  <h3>
    if offer.is_cheapest { "The cheapest plan" } else { "The fewest shares" }
  </h3>
  <Also offer={offer}/>
  <p class="hint">"A holder that’s won brings all its votes with it."</p>
  <ul class="ledger plan">
    for purchase in offer.purchases key purchase.company {
      company = report.group.companies[purchase.company]
      <li>
        <span>
          {company.name}
          <small>
            "Outsiders have {company.outside_shares().with_commas()}{words.with_for_sale(company)}"
          </small>
        </span>
        <Count shares={purchase.shares} lot_size={company.terms.lot_size}/>
        <Cost group={report.group} purchase={purchase}/>
      </li>
    }
  </ul>
  <Outcome
    report={report}
    purchases={offer.purchases}
    label={if offer.is_cheapest { "Buy the cheapest" } else { "Buy these" }}
  />
}

// There's no offer if too few shares are for sale.
view Direct(report: Report, gap: Gap, offer: Offer?) {
  company = report.target.company
  lot_size = company.terms.lot_size
  outsiders =
    "Outsiders have {words.shares(company.outside_shares())}{words.with_for_sale(company)}"

  <h3>"Buying {company.name} directly"</h3>
  if offer is some(it) { <Also offer={it}/> }
  <ul class="ledger direct">
    <li>
      <span>"A majority of {words.votes(company.issued)}"</span> {
        majority_of(company).with_commas()
      }
    </li>
    <li><span>"Less those commanded"</span> {report.target.votes.with_commas()}</li>
    if lot_size > 1 {
      <li><span>"Votes short"</span> {gap.votes.with_commas()}</li>
    }
    <li class="total">
      <span>"Shares to buy"</span> <Count shares={gap.shares} lot_size={lot_size}/>
    </li>
  </ul>
  if offer is some(it) {
    for purchase in it.purchases key purchase.company {
      <Cost group={report.group} purchase={purchase}/>
    }
    <p class="hint">"{outsiders}."</p>
    <Outcome report={report} purchases={it.purchases} label="Buy directly"/>
  } else {
    <p class="alert warning">
      "{outsiders}, which is {(gap.shares - company.shares_for_sale()).with_commas()} too few"
      if lot_size > 1 { " for {words.lots(gap.shares, lot_size)}" }
      "."
    </p>
  }
}

view Also(offer: Offer) {
  if words.what_else(offer) is some(sentence) { <p class="also">{sentence}</p> }
}

view Count(shares: Int, lot_size: LotSize) {
  <div class="count">
    <b>{shares.with_commas()}</b>
    if lot_size > 1 { <small class="lots">{words.lots(shares, lot_size)}</small> }
  </div>
}

view Cost(group: Group, purchase: Purchase) {
  <div class="cost">
    if group.companies[purchase.company].terms.price is some(price)
        and cost_of(group, [purchase]) is some(cost) {
      <div>"At {words.cost(price)} a share"</div> <div>{words.cost(cost)}</div>
    } else {
      "No price"
    }
  </div>
}

view Outcome(report: Report, purchases: List<Purchase>, label: Str) {
  after = report.after(purchases)

  <div class="offer">
    if cost_of(report.group, purchases) is some(cost) {
      <div class="bill">"Total " <strong>{words.cost(cost)}</strong></div>
    }
    <div class="effects">
      <div class="promise">
        if after.target.share is some(share) {
          "The share of profit would be " <b>{share.percent()}</b> "."
        } else {
          "There would be a circle with no outside owner."
        }
      </div>
      if after.gain_since(report) is some(gain) {
        <div class="gain">{words.gain(report.parent.name(), gain)}</div>
      }
    </div>
    <button class="small" on.click={desk.buy(purchases)}>{label}</button>
  </div>
}
