// A group as a spreadsheet, with a row for each company and a column for each owner.
import csv
import ./reading
import ./rules/entry
import ./rules/group { Details, Group, Issued, Shares, Terms }
import ./rules/names { is_blank_name }
import ./rules/rounding { Sliver, Slivers }
import ./words

const headings: List<Text> = ["Company", "Issued shares", "Own profit (millions of yen)"]
const short_headings: List<List<Text>> = [[], ["Issued"], ["Own profit", "Profit"]]
const price_heading = "Share price (yen)"
const not_for_sale_heading = "Not for sale"
const lot_size_heading = "Lot size"
const owner_prefix = "Held by "

// Excel needs this to read the file as UTF-8.
const byte_order_mark = "\u{feff}"

pub data BadSheet { message: Text }

// What a column after the first three holds.
type Column = price | not_for_sale | lot_size | held_by(owner: Size) | no_heading

pub fn write(group: Group) -> Text {
  // As words, counts of 12 digits or more get a ' in front, without which Excel would round them.
  formats: List<csv.ColumnFormat> = [:words, :words, :general, :general, :words, :general]
  var out = csv.Writer.for_people(',', formats + List.filled(group.size(), csv.ColumnFormat.words))
  owners = group.companies.map(company => "{owner_prefix}{company.name}")
  out.write_row(headings + [price_heading, not_for_sale_heading, lot_size_heading] + owners)
  for company in group.companies {
    figures: List<Text> = [
      company.name,
      "{company.issued}",
      "{company.profit}",
      company.terms.price.map(sen => words.amount(sen).replace(",", "")) else "",
      cell_for(company.terms.not_for_sale),
      if company.terms.lot_size == 1 { "" } else { "{company.terms.lot_size}" },
    ]
    out.write_row(figures + company.held_by.map(cell_for))
  }

  byte_order_mark + out.take_text()
}

fn cell_for(shares: Shares) -> Text {
  if shares == 0 { "" } else { "{shares}" }
}

// The columns after the first three may be in any order, and one that would be blank isn't needed.
pub fn read_group(text: Str) -> Group fails BadSheet {
  written = rows_of(text)
  rows = written.filter(has_content).map(tidied)
  header = rows.first() else fail BadSheet { message: "It’s empty." }
  if not begins_with_headings(header) {
    fail BadSheet {
      message: "Its columns have to begin with {headings.join(", ")}. Download a group to see one.",
    }
  }

  if is_cut_short(text, written[written.size - 1], header) {
    fail BadSheet {
      message: "It seems to be cut short, since its last row has fewer cells than there are headings. If it’s whole, a line break at the end will open it.",
    }
  }

  var group = Group()
  for row in rows[1..] { add_company(edit group, row) }
  columns = columns_in(group, header[headings.size..])
  var slivers = List<Slivers>()
  for company, row in rows[1..] {
    // The holdings go first, so that too many shares not for sale are blamed on their own cell.
    add_holdings(edit group, company, columns, row[headings.size..])
    add_terms(edit group, company, columns, row[headings.size..])
    slivers.push(slivers_in(group, company, columns, row[headings.size..]))
  }

  rounding.check(group, slivers) catch distortion {
    fail about(group.name(distortion.company), words.distortion(group, distortion.effect))
  }

  group
}

// The figures are read by position, and any column of numbers could pass for another.
fn begins_with_headings(header: [Text]) -> Bool {
  for column, heading in headings {
    known = short_headings[column] + [heading]
    if not known.any(it => header[column].trim().equals_no_case_ascii(it)) { return false }
  }

  true
}

// It's whichever follows the first heading. Counting them would be misled by the names.
fn separator_of(text: Str) -> csv.Separator {
  for byte in text.trim().bytes {
    if byte is ',' | ';' | '\t' | '|' { return byte }
  }

  ','
}

fn rows_of(text: Str) -> List<List<Text>> {
  csv.rows(text, separator_of(text)) catch error {
    fail BadSheet { message: "Line {error.line} isn’t valid CSV." }
  }
}

fn has_content(row: [Text]) -> Bool { row.any(cell => not cell.is_blank()) }

// A short row is filled out with blank cells.
fn tidied(row: [Text]) -> List<Text> {
  var cells = row.map(cell => csv.unescape_formula(cell))
  cells.grow_by(max(headings.size - cells.size, 0), "")
  cells
}

// Sheets that are made by hand have short rows too, so only the missing line break tells.
fn is_cut_short(text: Str, last_row: [Text], header: [Text]) -> Bool {
  has_content(last_row)
    and last_row.size < header.size
    and not (text.ends_with("\n") or text.ends_with("\r"))
}

fn add_company(edit group: Group, row: [Text]) {
  name = Text(row[0].trim())
  issued = reading.issued(row[1]) catch bad { fail about(name, bad.message) }
  profit = reading.profit(row[2]) catch bad { fail about(name, bad.message) }
  group.add(Details { name, issued, profit }) catch refusal {
    fail about(name, words.refusal(refusal))
  }
}

fn columns_in(group: Group, header: [Text]) -> List<Column> {
  var columns = List<Column>()
  for heading in header {
    name = owner_name(heading)
    column =
      column_for(group, heading, header) else fail about(name, "It has a column, but no row.")
    if column != :no_heading and columns.has(column) { fail about(name, "It has two columns.") }
    columns.push(column)
  }

  columns
}

fn owner_name(heading: Str) -> Text { heading.strip_prefix(owner_prefix) else heading }

fn column_for(group: Group, heading: Str, header: [Text]) -> Column? {
  if is_blank_name(heading) { return :no_heading }
  owner = group.find(owner_name(heading))

  // An owner's name can be its whole heading, even if it's "Not for sale", unless it has another.
  if owner is none
      or header.any(it => it.starts_with(owner_prefix) and group.find(owner_name(it)) == owner) {
    if heading.trim().equals_no_case_ascii(price_heading) { return :price }
    if heading.trim().equals_no_case_ascii(not_for_sale_heading) { return :not_for_sale }
    if heading.trim().equals_no_case_ascii(lot_size_heading) { return :lot_size }
  }

  :held_by(try owner)
}

fn add_holdings(edit group: Group, company: Size, columns: [Column], cells: [Text]) {
  name = Text(group.name(company))
  for at, cell in cells {
    column = columns.get(at) else Column.no_heading
    if cell.is_blank() or column is :price | :not_for_sale | :lot_size { continue }
    :held_by(owner) = column else fail about(name, "One of its holdings has no owner above it.")
    place = "{group.name(owner)}’s holding in {name}"
    shares = shares_in(cell, group.companies[company].issued, place)
    if shares == 0 { continue }
    group.hold(owner, company, shares) catch refusal { fail about(place, words.refusal(refusal)) }
  }
}

fn add_terms(edit group: Group, position: Size, columns: [Column], cells: [Text]) {
  company = copy group.companies[position]
  var terms = Terms {}
  if filled_cell(:price, columns, cells) is some(cell) {
    terms.price = reading.price(cell) catch bad {
      fail about("{company.name}, {price_heading}", bad.message)
    }
  }

  if filled_cell(:lot_size, columns, cells) is some(cell) {
    terms.lot_size = reading.lot_size(cell) catch bad {
      fail about("{company.name}, {lot_size_heading}", bad.message)
    }
  }

  place = "{company.name}, {not_for_sale_heading}"
  if filled_cell(:not_for_sale, columns, cells) is some(cell) {
    terms.not_for_sale = shares_in(cell, company.issued, place)
  }

  group.amend(position, Details { ..company.details(), terms }) catch refusal {
    fail about(place, words.refusal(refusal))
  }
}

fn slivers_in(group: Group, company: Size, columns: [Column], cells: [Text]) -> Slivers {
  issued = group.companies[company].issued
  Slivers {
    held_by: group.positions().map(owner => sliver_in(:held_by(owner), columns, cells, issued)),
    not_for_sale: sliver_in(:not_for_sale, columns, cells, issued),
  }
}

fn sliver_in(column: Column, columns: [Column], cells: [Text], issued: Issued) -> Sliver {
  entry.sliver_of(filled_cell(column, columns, cells) else return 0, issued)
}

fn filled_cell(column: Column, columns: [Column], cells: [Text]) -> Text? {
  cell = try cells.get(try columns.find(column))
  if entry.is_blank(cell) { none } else { cell }
}

fn shares_in(cell: Str, issued: Issued, place: Str) -> Shares {
  found = entry.read_filed_holding(cell, issued) catch between {
    fail about(place, words.between_shares(between.below))
  }

  found else fail about(place, words.unreadable_holding)
}

fn about(place: Str, problem: Str) -> BadSheet {
  BadSheet {
    message: if is_blank_name(place) { problem } else { "{place.first_bytes(300)}: {problem}" },
  }
}
