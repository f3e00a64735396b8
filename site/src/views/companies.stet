// The table of companies, which sets the parent's profit in each against its votes.
import fields
import icons { Icon }
import extra/data_table { column }
import ../desk
import ../rules/group { max_companies }
import ../rules/report { Standing }
import ../words

// The table sorts by these fields. The exact figures that it shows come from the standing.
data Row {
  position: Int,
  name: Text,
  issued: Int,
  outside: Int,
  not_for_sale: Int,
  price: Int?,
  profit: Int,
  share: F64?,
  votes: F64?,
  earnings: Int?,
}

Row is fields.Fields

live columns = [
  column("name", "Company", cell_class: "wrap"),
  column("issued", "Issued shares"),
  column("outside", "Held outside"),
  column("not_for_sale", "Not for sale"),
  column("price", "Share price"),
  column("profit", "Own profit"),
  column("earnings", "Parent’s part"),
  column("share", "Profit share"),
  column("gap", "Profit against votes", cell_class: "wide-only", has_data: false),
  column("votes", "Votes"),
  column("grip", "Standing", has_data: false),
  data_table.actions_column("Edit"),
]

live rows = List.filled_by(desk.group.size(), position => {
  company = desk.group.companies[position]
  standing = investee_at(position)
  Row {
    position,
    name: company.name,
    issued: company.issued,
    outside: company.outside_shares(),
    not_for_sale: company.terms.not_for_sale,
    price: company.terms.price,
    profit: company.profit,
    share: standing?.share?.to_float(),
    votes: standing?.vote_share().to_float(),
    earnings: standing_at(position)?.earnings()?.rounded(),
  }
})

fn standing_at(position: Int) -> Standing? { desk.report?.standings.get(position) }

// The parent has no share of itself to show.
fn investee_at(position: Int) -> Standing? {
  standing = try standing_at(position)
  if standing.grip == :parent { none } else { standing }
}

pub view Companies() {
  live table = data_table.table(@rows, row => "{row.position}", @columns)

  <section class="register companies">
    <header>
      <h2>"Companies"</h2>
      <AddCompany/>
    </header>
    <data_table.Table table={@table} class="sheet" label="Companies">
      view cell(row, field) { <Cell row={row} field={field}/> }
    </data_table.Table>
    if desk.report is some(report) and report.earnings() is some(earnings) {
      <p class="sum">
        "With its own, the profit that belongs to {report.parent.name()} comes to "
        <b>{words.yen(earnings.rounded())}</b> "."
      </p>
    }
  </section>
}

pub view AddCompany(...button) {
  is_full = desk.group.size() == max_companies
  <button disabled={is_full} on.click={desk.open_form(:new_company)} ...>
    if is_full {
      "Full at {max_companies} companies"
    } else {
      <Icon name={icons.plus}/> "Add a company"
    }
  </button>
}

view Cell(row: Row, field: Str) {
  standing = investee_at(row.position)

  match field {
    "name" => <b class="company-name">{row.name}</b>
    "issued" => "{row.issued.with_commas()}"
    "outside" => "{row.outside.with_commas()}"
    "not_for_sale" => "{row.not_for_sale.with_commas()}"
    "price" => "{row.price.map(sen => words.cost(sen)) else words.no_figure}"
    "profit" => "{words.yen(row.profit)}"
    "earnings" => "{row.earnings.map(words.yen) else words.no_figure}"
    "share" => <b class="profit">{words.percent(standing?.share)}</b>
    "votes" => <b class="votes">{words.percent(standing?.vote_share())}</b>
    "gap" => if row.share is some(share) and row.votes is some(votes) {
      <Gap share={share} votes={votes}/>
    }
    "grip" => if standing_at(row.position) is some(it) {
      <span class="badge grip" data-grip={it.grip.name}>{it.grip.label}</span>
    }
    else => <button
      class="ghost icon small"
      aria-label="Edit {row.name}"
      on.click={desk.open_form(:company(row.position))}
    >
      <Icon name={icons.pencil}/>
    </button>
  }
}

// A scale from nothing to all, with a dot for the profit and a ring for the votes.
view Gap(share: F64, votes: F64) {
  (share_x, votes_x) = (160.0 * share, 160.0 * votes)

  <svg class="gap" viewBox="-8 -9 176 18" width="176" height="18" aria-hidden="true">
    <path class="scale" d="M 0 0 H 160 M 0 -3 v 6 M 80 -8 v 16 M 160 -3 v 6"/>
    <path class="span" d="M {share_x} 0 H {votes_x}"/>
    <circle class="votes" cx={votes_x} r="6"/>
    <circle class="profit" cx={share_x} r="4"/>
  </svg>
}
