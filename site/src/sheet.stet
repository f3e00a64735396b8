// A group as a spreadsheet, with a row for each company and a column for each owner.
import csv
import ./reading
import ./rules/entry { Amount }
import ./rules/group { Details, Group, Issued, Shares }
import ./rules/names { is_blank_name }
import ./rules/rounding { WrittenGroup }
import ./words

const headings: List<Text> = ["Company", "Issued shares", "Own profit (millions of yen)"]
const short_headings: List<List<Text>> = [[], ["Issued"], ["Own profit", "Profit"]]
const price_heading = "Share price (yen)"
const not_for_sale_heading = "Not for sale"
const lot_size_heading = "Lot size"
const owner_prefix = "Held by "

// Excel needs this to read the file as UTF-8.
const byte_order_mark = "\u{feff}"

pub data BadSheet { message: Text }

// What a column after the first three holds.
type Column = price | not_for_sale | lot_size | held_by(owner: Size) | no_heading

// A row's terms, before they're read. One that has no cell is blank.
data TermCells { price: Text = "", not_for_sale: Text = "", lot_size: Text = "" }

pub fn write(group: Group) -> Text {
  // As words, counts of 12 digits or more get a ' in front, without which Excel would round them.
  formats: List<csv.ColumnFormat> = [:words, :words, :general, :general, :words, :general]
  var out = csv.Writer.for_people(',', formats + List.filled(group.size(), csv.ColumnFormat.words))
  owners = group.companies.map(company => "{owner_prefix}{company.name}")
  out.write_row(headings + [price_heading, not_for_sale_heading, lot_size_heading] + owners)
  for company in group.companies {
    figures: List<Text> = [
      company.name,
      "{company.issued}",
      "{company.profit}",
      company.terms.price.map(sen => words.amount(sen).replace(",", "")) else "",
      cell_for(company.terms.not_for_sale),
      if company.terms.lot_size == 1 { "" } else { "{company.terms.lot_size}" },
    ]
    out.write_row(figures + company.held_by.map(cell_for))
  }

  byte_order_mark + out.take_text()
}

fn cell_for(shares: Shares) -> Text {
  if shares == 0 { "" } else { "{shares}" }
}

// The columns after the first three may be in any order, and one that would be blank isn't needed.
pub fn read_group(text: Str) -> Group fails BadSheet {
  all_rows = rows_of(text)
  rows = all_rows.filter(has_content).map(tidied)
  header = rows.first() else fail BadSheet { message: "It’s empty." }
  if not begins_with_headings(header) {
    fail BadSheet {
      message: "Its columns have to begin with {headings.join(", ")}. Download a group to see one.",
    }
  }

  if is_cut_short(text, all_rows[all_rows.size - 1], header) {
    fail BadSheet {
      message: "It seems to be cut short, since its last row has fewer cells than there are headings. If it’s whole, a line break at the end will open it.",
    }
  }

  // A heading may name any row's company, so the companies are added before the rest is read.
  var group = Group()
  for row in rows[1..] { add_company(edit group, row) }
  columns = columns_in(group, header[headings.size..])
  var written = WrittenGroup.of(group)
  for company, row in rows[1..] {
    read_cells(edit written, company, columns, row[headings.size..])
  }

  written.check() catch distortion {
    fail about(group.name(distortion.company), words.distortion(group, distortion.effect))
  }

  written.group
}

// The figures are read by position, and any column of numbers could pass for another.
fn begins_with_headings(header: [Text]) -> Bool {
  for column, heading in headings {
    known = short_headings[column] + [heading]
    if not known.any(it => header[column].trim().equals_no_case_ascii(it)) { return false }
  }

  true
}

// It's whichever follows the first heading. Counting them would be misled by the names.
fn separator_of(text: Str) -> csv.Separator {
  for byte in text.trim().bytes {
    if byte is ',' | ';' | '\t' | '|' { return byte }
  }

  ','
}

fn rows_of(text: Str) -> List<List<Text>> {
  csv.rows(text, separator_of(text)) catch error {
    fail BadSheet { message: "Line {error.line} isn’t valid CSV." }
  }
}

fn has_content(row: [Text]) -> Bool { row.any(cell => not cell.is_blank()) }

// A short row is filled out with blank cells.
fn tidied(row: [Text]) -> List<Text> {
  var cells = row.map(cell => csv.unescape_formula(cell))
  cells.grow_by(max(headings.size - cells.size, 0), "")
  cells
}

// Sheets that are made by hand have short rows too, so only the missing line break tells.
fn is_cut_short(text: Str, last_row: [Text], header: [Text]) -> Bool {
  has_content(last_row)
    and last_row.size < header.size
    and not (text.ends_with("\n") or text.ends_with("\r"))
}

fn add_company(edit group: Group, row: [Text]) {
  name = Text(row[0].trim())
  issued = reading.issued(row[1]) catch bad { fail about(name, bad.message) }
  profit = reading.profit(row[2]) catch bad { fail about(name, bad.message) }
  group.add(Details { name, issued, profit }) catch refusal {
    fail about(name, words.refusal(refusal))
  }
}

fn columns_in(group: Group, header: [Text]) -> List<Column> {
  var columns = List<Column>()
  for heading in header {
    name = owner_name(heading)
    column =
      column_for(group, heading, header) else fail about(name, "It has a column, but no row.")
    if column != :no_heading and columns.has(column) { fail about(name, "It has two columns.") }
    columns.push(column)
  }

  columns
}

fn owner_name(heading: Str) -> Text { heading.strip_prefix(owner_prefix) else heading }

fn column_for(group: Group, heading: Str, header: [Text]) -> Column? {
  if is_blank_name(heading) { return :no_heading }
  owner = group.find(owner_name(heading))

  // An owner's name can be its whole heading, even if it's "Not for sale", unless it has another.
  if owner is none
      or header.any(it => it.starts_with(owner_prefix) and group.find(owner_name(it)) == owner) {
    if heading.trim().equals_no_case_ascii(price_heading) { return :price }
    if heading.trim().equals_no_case_ascii(not_for_sale_heading) { return :not_for_sale }
    if heading.trim().equals_no_case_ascii(lot_size_heading) { return :lot_size }
  }

  :held_by(try owner)
}

// The terms wait for the holdings, so that too many shares not for sale are blamed on their own
// cell.
fn read_cells(edit written: WrittenGroup, company: Size, columns: [Column], cells: [Text]) {
  var terms = TermCells {}
  for at, cell in cells {
    match columns.get(at) else Column.no_heading {
      :price => terms.price = cell
      :not_for_sale => terms.not_for_sale = cell
      :lot_size => terms.lot_size = cell

      // A zero-width space is a blank here. In a term it's a mistake, as it is in the form.
      :held_by(_) | :no_heading if cell.is_blank() => {}
      :held_by(owner) => add_holding(edit written, owner, company, cell)
      :no_heading =>
        fail about(written.group.name(company), "One of its holdings has no owner above it.")
    }
  }

  add_terms(edit written, company, terms)
}

fn add_holding(edit written: WrittenGroup, owner: Size, company: Size, cell: Str) {
  place = "{written.group.name(owner)}’s holding in {written.group.name(company)}"
  issued = written.group.companies[company].issued
  amount = reading.filed_amount(cell, issued) catch bad { fail about(place, bad.message) }

  // A sheet may have a 0 where a company's row meets its own column.
  if amount.shares == 0 { return }
  written.hold(owner, company, amount) catch refusal { fail about(place, words.refusal(refusal)) }
}

fn add_terms(edit written: WrittenGroup, company: Size, cells: TermCells) {
  Details { name, issued, .. } = written.group.companies[company].details()
  price = reading.price(cells.price) catch bad {
    fail about("{name}, {price_heading}", bad.message)
  }

  lot_size = reading.lot_size(cells.lot_size) catch bad {
    fail about("{name}, {lot_size_heading}", bad.message)
  }

  place = "{name}, {not_for_sale_heading}"
  not_for_sale = if entry.is_blank(cells.not_for_sale) {
    Amount {}
  } else {
    reading.filed_amount(cells.not_for_sale, issued) catch bad { fail about(place, bad.message) }
  }

  written.set_terms(company, price, not_for_sale, lot_size) catch refusal {
    fail about(place, words.refusal(refusal))
  }
}

fn about(place: Str, problem: Str) -> BadSheet {
  BadSheet {
    message: if is_blank_name(place) { problem } else { "{place.first_bytes(300)}: {problem}" },
  }
}
