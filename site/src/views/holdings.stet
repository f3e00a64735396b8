// The table of holdings.
import fields
import icons { Icon }
import extra/data_table { column }
import ../desk
import ../rules/fraction { Fraction }

data Row {
  owner_at: Size,
  company_at: Size,
  owner: Text,
  company: Text,
  shares: Int,
  issued: Int,
  stake: F64,
}

Row is fields.Fields

live columns = [
  column("owner", "Owner"),
  column("company", "Holds shares in"),
  column("shares", "Shares"),
  column("stake", "Part of those issued"),
  data_table.actions_column("Edit"),
]

live rows = desk.group.holdings().map(holding => Row {
  owner_at: holding.owner,
  company_at: holding.company,
  owner: desk.group.name(holding.owner),
  company: desk.group.name(holding.company),
  shares: holding.shares,
  issued: desk.group.companies[holding.company].issued,
  stake: desk.group.stake(holding.owner, holding.company).to_float(),
})

pub view Holdings() {
  live table = data_table.table(@rows, row => "{row.owner_at} {row.company_at}", @columns)

  <section class="register holdings">
    <header>
      <h2>"Holdings"</h2>
      <AddHolding/>
    </header>
    <data_table.Table
      table={@table}
      class="sheet"
      label="Holdings"
      empty="No company holds another yet."
    >
      view cell(row, field) { <Cell row={row} field={field}/> }
    </data_table.Table>
    if @table.page_count > 1 { <data_table.Footer table={@table}/> }
  </section>
}

pub view AddHolding(...button) {
  <button on.click={desk.open_form(:new_holding)} ...>
    <Icon name={icons.plus}/> "Add a holding"
  </button>
}

view Cell(row: Row, field: Str) {
  match field {
    "owner" => <b>{row.owner}</b>
    "company" => "{row.company}"
    "shares" => "{row.shares.with_commas()}"
    "stake" => "{Fraction(row.shares, row.issued).percent()}"
    else => <button
      class="ghost icon small"
      aria-label="Edit {row.owner}’s holding in {row.company}"
      on.click={desk.open_form(:holding(row.owner_at, row.company_at))}
    >
      <Icon name={icons.pencil}/>
    </button>
  }
}
