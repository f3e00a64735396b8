// Explains the votes: who casts the target's, and how control spreads out from the parent.
import ../rules/control { majority_of, votes_in }
import ../rules/fraction { Fraction }
import ../rules/report { Report }
import ../words

data Voter { name: Text, note: Text, votes: Int, kind: Literal }

pub view VotesPanel(report: Report) {
  company = report.target.company
  voters = voters_of(report)

  <h3>"Who votes in {company.name}"</h3>
  <div class="ballot" aria-hidden="true">
    for at, voter in voters key at {
      <span
        class={voter.kind}
        style.width="{100.0 * F64(voter.votes) / F64(company.issued)}%"
      ></span>
    }
  </div>
  <p class="hint">"Control takes more than half, which is {words.votes(majority_of(company))}."</p>
  <ul class="ledger voters">
    for at, voter in voters key at {
      <li>
        <i class="swatch {voter.kind}"></i>
        <span>{voter.name} <small>{voter.note}</small></span>
        <b class={voter.kind}>{Fraction(voter.votes, company.issued).percent()}</b>
      </li>
    }
  </ul>
  <Spread report={report}/>
}

// The parent's side comes first, so that the bar shows whether it passes the halfway line.
fn voters_of(report: Report) -> List<Voter> {
  company = report.target.company
  var voters = report.group.holders_of(report.target.position).map(owner => {
    holder = report.standings[owner]
    (name, votes) = (holder.name(), company.held_by[owner])
    match holder.grip {
      :parent => Voter { name, note: "The parent", votes, kind: "ours" }
      :controlled => Voter { name, note: "Controlled, so all its votes count", votes, kind: "ours" }
      else => Voter { name, note: "Not controlled, so none count", votes, kind: "theirs" }
    }
  })

  voters.sort_by(voter => voter.kind != "ours")
  outside = company.outside_shares()
  if outside > 0 {
    voters.push(Voter {
      name: "Outside shareholders",
      note: words.shares(outside),
      votes: outside,
      kind: "outside",
    })
  }

  voters
}

view Spread(report: Report) {
  rounds = report.control.rounds

  <h3>"What {report.parent.name()} controls"</h3>
  if rounds.size == 1 { <p>"Nothing. It has no majority in any company."</p> }
  <ul class="ledger spread">
    for round in 1..rounds.size {
      for standing in report.standings {
        if report.control.round_of(standing.position) != round { continue }
        bloc = rounds[round - 1]
        backers = report.group.holders_of(standing.position).filter(owner => bloc[owner])
        <li>
          <span>
            {standing.name()} <small>
              "Step {round}, by the votes of {words.names(report.group, backers)}"
            </small>
          </span>
          <b>{Fraction(votes_in(standing.company, bloc), standing.company.issued).percent()}</b>
        </li>
      }
    }
  </ul>
}
