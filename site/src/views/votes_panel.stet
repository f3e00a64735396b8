// Explains the votes: who casts the target's, and how control spreads out from the parent.
import ../rules/ballot { Voter, voters_of }
import ../rules/control { majority_of, votes_in }
import ../rules/fraction { Fraction }
import ../rules/report { Report }
import ../words

data Line { name: Text, note: Text, votes: Int, kind: Literal }

pub view VotesPanel(report: Report) {
  company = report.target.company
  lines = voters_of(report).map(voter => line_for(report, voter))

  <h3>"Who votes in {company.name}"</h3>
  <div class="ballot" aria-hidden="true">
    for at, line in lines key at {
      <span class={line.kind} style.width="{100.0 * F64(line.votes) / F64(company.issued)}%"></span>
    }
  </div>
  <p class="hint">"Control takes more than half, which is {words.votes(majority_of(company))}."</p>
  <ul class="ledger voters">
    for at, line in lines key at {
      <li>
        <i class="swatch {line.kind}"></i>
        <span>{line.name} <small>{line.note}</small></span>
        <b class={line.kind}>{Fraction(line.votes, company.issued).percent()}</b>
      </li>
    }
  </ul>
  <Spread report={report}/>
}

fn line_for(report: Report, voter: Voter) -> Line {
  votes = voter.votes
  match voter.caster {
    :parent => Line { name: report.parent.name(), note: "The parent", votes, kind: "ours" }
    :controlled(holder) => Line {
      name: report.group.name(holder),
      note: "Controlled, so all its votes count",
      votes,
      kind: "ours",
    }
    :independent(holder) => Line {
      name: report.group.name(holder),
      note: "Not controlled, so none count",
      votes,
      kind: "theirs",
    }
    :outsiders => Line {
      name: "Outside shareholders",
      note: words.shares(votes),
      votes,
      kind: "outside",
    }
  }
}

view Spread(report: Report) {
  rounds = report.control.rounds

  <h3>"What {report.parent.name()} controls"</h3>
  if rounds.size == 1 { <p>"Nothing. It has no majority in any company."</p> }
  <ul class="ledger spread">
    for round in 1..rounds.size {
      for standing in report.standings {
        if report.control.round_of(standing.position) != round { continue }
        bloc = rounds[round - 1]
        backers = report.group.holders_of(standing.position).filter(owner => bloc[owner])
        <li>
          <span>
            {standing.name()} <small>
              "Step {round}, by the votes of {words.names(report.group, backers)}"
            </small>
          </span>
          <b>{Fraction(votes_in(standing.company, bloc), standing.company.issued).percent()}</b>
        </li>
      }
    }
  </ul>
}
