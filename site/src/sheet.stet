// A group as a spreadsheet, with a row for each company and a column for each owner.
import csv
import ./rules/entry
import ./rules/group { Group }
import ./words

const headings: List<Text> = ["Company", "Issued shares", "Own profit (millions of yen)"]
const short_headings: List<List<Text>> = [[], ["Issued"], ["Own profit", "Profit"]]
const owner_prefix = "Held by "

// Excel needs this to read the file as UTF-8.
const byte_order_mark = "\u{feff}"

pub data BadSheet { message: Text }

pub fn write(group: Group) -> Text {
  // As words, counts of 12 digits or more get a ' in front, without which Excel would round them.
  formats: List<csv.ColumnFormat> = [:words, :words, :general]
  var out = csv.Writer.for_people(',', formats + List.filled(group.size(), csv.ColumnFormat.words))
  out.write_row(headings + group.companies.map(company => "{owner_prefix}{company.name}"))
  for company in group.companies {
    figures: List<Text> = [company.name, "{company.issued}", "{company.profit}"]
    out.write_row(
      figures + company.held_by.map(shares => if shares == 0 { "" } else { "{shares}" })
    )
  }

  byte_order_mark + out.take_text()
}

// The owners' columns may be in any order, and a company that owns nothing needs none.
pub fn read_group(text: Str) -> Group fails BadSheet {
  rows = rows_of(text)
  header = rows.first() else fail BadSheet { message: "It’s empty." }
  if not begins_with_headings(header) {
    fail BadSheet {
      message: "Its columns have to begin with {headings.join(", ")}. Download a group to see one.",
    }
  }

  var group = Group()
  for row in rows[1..] { add_company(edit group, row) }
  owners = owners_in(group, header[headings.size..])
  for company, row in rows[1..] {
    add_holdings(edit group, company, owners, row[headings.size..])
  }

  group
}

// The figures are read by position, and any column of numbers could pass for another.
fn begins_with_headings(header: [Text]) -> Bool {
  for column, heading in headings {
    known = short_headings[column] + [heading]
    if not known.any(it => header[column].trim().equals_no_case_ascii(it)) { return false }
  }

  true
}

// It's whichever follows the first heading. Counting them would be misled by the names.
fn separator_of(text: Str) -> csv.Separator {
  for byte in text.trim().bytes {
    if byte is ',' | ';' | '\t' | '|' { return byte }
  }

  ','
}

// Blank rows are dropped, and short ones are filled out with blank cells.
fn rows_of(text: Str) -> List<List<Text>> {
  var rows = csv.rows(text, separator_of(text)) catch error {
    fail BadSheet { message: "Line {error.line} isn’t valid CSV." }
  }

  rows.retain(row => row.any(cell => not cell.is_blank()))
  for edit row in rows {
    row = row.map(cell => csv.unescape_formula(cell))
    row.grow_by(max(headings.size - row.size, 0), "")
  }

  rows
}

fn add_company(edit group: Group, row: [Text]) {
  name = Text(row[0].trim())
  issued = entry.read_issued(row[1]) else fail about(name, words.unreadable_issued)
  profit = entry.read_profit(row[2]) else fail about(name, words.unreadable_profit)
  group.add(name, issued, profit) catch refusal { fail about(name, words.refusal(refusal)) }
}

// A column with no heading has no owner.
fn owners_in(group: Group, header: [Text]) -> List<Size?> {
  var owners = List<Size?>()
  for heading in header {
    name = Text(heading.strip_prefix(owner_prefix) else heading)
    owner = group.find(name)
    if owner is none and not heading.is_blank() { fail about(name, "It has a column, but no row.") }
    if owner is not none and owners.has(owner) { fail about(name, "It has two columns.") }
    owners.push(owner)
  }

  owners
}

fn add_holdings(edit group: Group, company: Size, owners: [Size?], cells: [Text]) {
  name = Text(group.name(company))
  for column, cell in cells {
    if cell.is_blank() { continue }
    some(some(owner)) =
      owners.get(column) else fail about(name, "One of its holdings has no owner above it.")
    place = "{group.name(owner)}’s holding in {name}"
    found = entry.read_filed_holding(cell, group.companies[company].issued) catch between {
      fail about(place, words.between_shares(between.below))
    }

    shares = found else fail about(place, words.unreadable_holding)
    if shares == 0 { continue }
    group.hold(owner, company, shares) catch refusal { fail about(place, words.refusal(refusal)) }
  }
}

fn about(place: Str, problem: Str) -> BadSheet {
  BadSheet {
    message: if place.is_blank() { problem } else { "{place.first_bytes(300)}: {problem}" },
  }
}
