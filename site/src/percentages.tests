// Files of percentages, against a slow model that works with their figures exactly as written.
import random
import ./rules/helpers { letter }
import ./sheet

// The model counts in ten-thousandths of a share.
const share = 10_000

// A percentage is in hundredths of a point.
type Cell = percent(Int) | count(Int)

// There's a cell for each owner, and then one for the shares that are not for sale.
data Row { issued: Int, cells: List<Cell> }

fn Row.exact(self) -> List<Int> {
  @cells.map(cell => match cell {
    :percent(hundredths) => hundredths * @issued
    :count(shares) => shares * share
  })
}

fn Row.rounded(self) -> Row {
  Row { ..self, cells: @exact().map(amount => Cell.count(amount / share)) }
}

// A set has a bit for each cell.
fn Row.total(self, set: Int) -> Int {
  var total = 0
  for at, amount in @exact() {
    if is_in(set, at) { total += amount }
  }

  total
}

fn Row.is_filled_by(self, set: Int) -> Bool { @total(set) >= @issued * share }

fn is_in(set: Int, at: Int) -> Bool { (set >> at) % 2 == 1 }

fn side_of(rows: [Row], parent: Size) -> Int {
  var side = 1 << parent
  for _ in rows {
    for at, row in rows {
      if 2 * row.total(side) > row.issued * share { side = side | (1 << at) }
    }
  }

  side
}

fn is_unsolvable(rows: [Row]) -> Bool {
  for set in 1..(1 << rows.size) {
    if positions(rows).all(at => not is_in(set, at) or rows[at].is_filled_by(set)) { return true }
  }

  false
}

fn positions(rows: [Row]) -> List<Size> { List.filled_by(rows.size, at => at) }

fn rounding_matters(rows: [Row]) -> Bool {
  rounded = rows.map(row => row.rounded())
  (holdings, all_cells) = ((1 << rows.size) - 1, (2 << rows.size) - 1)
  is_unsolvable(rows) != is_unsolvable(rounded) or positions(rows).any(at => {
    side_of(rows, at) != side_of(rounded, at)
      or [holdings, all_cells].any(
        set => rows[at].is_filled_by(set) != rounded[at].is_filled_by(set)
      )
  })
}

// These are refused whatever their rounding does to the group. No other rule on one cell applies to
// so many shares.
fn Row.is_unfit(self) -> Bool {
  rounded = @rounded().exact()
  rounded.sum() > @issued * share
    or (2 * (@exact().max() else 0) > @issued * share
      and 2 * (rounded.max() else 0) <= @issued * share)
}

// Most rows come to exactly 100%, in parts that are often just enough for a majority.
fn drawn_rows(seed: Int) -> List<Row> {
  var dice = random.new(seed), rows = List<Row>()
  size = 2 + dice.below(3)
  for company in 0..size {
    var parts = List.filled(size + 1, 0), rest = 100_00
    for _ in 0..4 {
      part = min([20_00, 30_00, 30_01, 40_00, 50_00, 60_00, rest][dice.below(7)], rest)
      parts[dice.below(size + 1)] += part
      rest -= part
    }

    issued = [10_000, 10_000, 10_001, 10_004, 19_999, 999_999_999_999][dice.below(6)]
    var cells = parts.map(part => Cell.percent(part))
    at = dice.below(size + 1)
    if dice.below(2) == 0 {
      cells[at] = :count(parts[at] * issued / share + dice.below(2))
    }

    cells[company] = :count(0)
    rows.push(Row { issued, cells })
  }

  rows
}

fn text_of(rows: [Row]) -> Text {
  var text = "Company,Issued,Profit,{positions(rows).map(letter).join(",")},Not for sale\n"
  for at, row in rows {
    cells = row.cells.map(cell => match cell {
      :percent(hundredths) => "{hundredths / 100}.{(hundredths % 100).zero_pad(2)}%"
      :count(shares) => "{shares}"
    })

    text.add("{letter(at)},{row.issued},0,{cells.join(",")}\n")
  }

  text
}

// Returns whether the file was opened.
fn expect_as_written(rows: [Row]) -> Bool {
  text = text_of(rows)
  is_unfit = rows.any(row => row.is_unfit())
  group = sheet.read_group(text) catch bad {
    if is_unfit { return false }
    expect rounding_matters(rows)
    named = rows[Int(bad.message[0] - 'A')]
    expect named.exact() != named.rounded().exact() and bad.message.contains("Give counts")
    return false
  }

  expect not is_unfit and not rounding_matters(rows)
  for at, company in group.companies {
    counts = company.held_by + [company.terms.not_for_sale]
    expect counts.map(count => count * share) == rows[at].rounded().exact()
  }

  true
}

test "a file is opened just when rounding leaves its control, circles and shares for sale alone" {
  set_time_limit(120s)
  opened = List.filled_by(20_000, seed => expect_as_written(drawn_rows(seed))).count(it => it)
  expect 5000 < opened < 15_000
}
