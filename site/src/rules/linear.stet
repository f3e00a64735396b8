// Solves linear equations exactly, by Bareiss's method, in which every step stays a whole number.
import big { Integer }
import ./fraction { divide_exactly }

// Each unknown is its part divided by `whole`.
pub data Solution { parts: List<Integer>, whole: Integer }

// A row has a coefficient for each unknown, and then what they add up to. The rows are never
// swapped, so each leading minor has to be positive, as it is for a group with outside owners.
pub fn solve(equations: [List<Int>]) -> Solution {
  var rows = equations.map(row => row.map(Integer.from_int))
  whole = eliminate(edit rows)
  Solution { parts: substitute(rows, whole), whole }
}

// Leaves a triangle on and above the diagonal, and returns the determinant.
fn eliminate(edit rows: List<List<Integer>>) -> Integer {
  var last_pivot = Integer.from_int(1)
  for step in 0..rows.size {
    pivot_row = copy rows[step]
    for row in step + 1..rows.size {
      factor = copy rows[row][step]
      for column in step + 1..=rows.size {
        crossed = rows[row][column].mul(pivot_row[step]).sub(factor.mul(pivot_row[column]))
        rows[row][column] = divide_exactly(crossed, last_pivot)
      }
    }

    last_pivot = pivot_row[step]
  }

  last_pivot
}

fn substitute(rows: [List<Integer>], whole: Integer) -> List<Integer> {
  var parts = List.filled(rows.size, Integer.from_int(0))
  for step, row in reverse rows {
    var rest = row[rows.size].mul(whole)
    for column in step + 1..rows.size { rest = rest.sub(row[column].mul(parts[column])) }
    parts[step] = divide_exactly(rest, row[step])
  }

  parts
}
