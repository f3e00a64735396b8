// Spreads slots along their rows, so that none overlap and each is near those that it's joined to.

const gap = 16.0
const sweeps = 6

pub data Slot { row: Int, width: F64, x: F64 = 0.0, above: List<Size> = [], below: List<Size> = [] }

pub type Grid { pub readonly slots: List<Slot> = [], rows: List<List<Size>> = [] }

pub fn Grid.new() -> Grid { Grid {} }

pub fn Grid.row_count(self) -> Size { @rows.size }

pub fn Grid.add(edit self, row: Int, width: F64) -> Size {
  while @rows.size <= row { @rows.push([]) }
  @rows[row].push(@slots.size)
  @slots.push(Slot { row, width })
  @slots.size - 1
}

pub fn Grid.join(edit self, upper: Size, lower: Size) {
  @slots[upper].below.push(lower)
  @slots[lower].above.push(upper)
}

// Afterward the leftmost slot begins at 0. Returns the width that they take up.
pub fn Grid.arrange(edit self) -> F64 {
  for _ in 0..sweeps {
    for row in 0..@rows.size { @settle(row, slot => copy slot.above) }
    for row in reverse 0..@rows.size { @settle(row, slot => copy slot.below) }
  }

  for _ in 0..2 * sweeps {
    for row in 0..@rows.size { @settle(row, slot => slot.above + slot.below) }
  }

  left = @slots.map(slot => slot.x - slot.width / 2.0).min() else 0.0
  for edit slot in @slots { slot.x -= left }
  @slots.map(slot => slot.x + slot.width / 2.0).max() else 0.0
}

// Moves each of a row's slots toward the middle of its neighbors.
fn Grid.settle(edit self, row: Int, neighbors_of: fn(Slot) -> List<Size>) {
  var wishes = @rows[row].map(at => {
    neighbors = neighbors_of(@slots[at])
    x = if neighbors.is_empty() {
      @slots[at].x
    } else {
      neighbors.sum(other => @slots[other].x) / F64(neighbors.size)
    }

    Wish { slot: at, x, width: @slots[at].width + gap }
  })

  wishes.sort_with((first, second) => first.x < second.x)
  @rows[row] = wishes.map(wish => wish.slot)
  for at, x in pack(wishes) { @slots[wishes[at].slot].x = x }
}

data Wish { slot: Size, x: F64, width: F64 }

// A run of slots that touch, and so move as one.
data Run { count: Int, left: F64, width: F64 }

// Gives the middle of each slot. Slots that would overlap share the distance that they have to
// move.
fn pack(wishes: [Wish]) -> List<F64> {
  var runs = List<Run>()
  for wish in wishes {
    var run = Run { count: 1, left: wish.x - wish.width / 2.0, width: wish.width }
    while runs.last() is some(last) and last.left + last.width > run.left {
      run = last.merged(run)
      _ = runs.pop()
    }

    runs.push(run)
  }

  var middles = List<F64>()
  for run in runs {
    var left = run.left
    for wish in wishes[middles.size..middles.size + run.count] {
      middles.push(left + wish.width / 2.0)
      left += wish.width
    }
  }

  middles
}

fn Run.merged(self, next: Run) -> Run {
  count = @count + next.count
  left = (@left * F64(@count) + (next.left - @width) * F64(next.count)) / F64(count)
  Run { count, left, width: @width + next.width }
}
