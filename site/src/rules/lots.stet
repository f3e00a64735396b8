// Rounds a number of shares to whole lots.
import ./group { LotSize }

// The smallest purchase that has at least this many shares.
pub fn rounded_up(shares: Int, lot_size: LotSize) -> Int {
  require shares >= 0
  claim result % lot_size == 0 and shares <= result < shares + lot_size
  claim result == in_whole_lots(shares, lot_size)

  rounded_down(shares + lot_size - 1, lot_size)
}

// The largest purchase that can be made from this many shares.
pub fn rounded_down(shares: Int, lot_size: LotSize) -> Int {
  require shares >= 0
  claim result % lot_size == 0 and shares - lot_size < result <= shares

  shares - shares % lot_size
}

// What it takes to get this many more votes, which is nothing if none are needed.
pub spec fn in_whole_lots(votes: Int, lot_size: LotSize) -> Int {
  if votes <= 0 { 0 } else { (votes + lot_size - 1) / lot_size * lot_size }
}

// No purchase in whole lots brings that many votes and is smaller.
pub proof fn rounding_up_is_least(votes: Int, bought: Int, lot_size: LotSize) {
  require max(votes, 0) <= bought and bought % lot_size == 0
  claim in_whole_lots(votes, lot_size) <= bought
}

expect [0, 1, 100, 101].map(shares => rounded_up(shares, 100)) == [0, 100, 100, 200]
expect [0, 99, 100, 199].map(shares => rounded_down(shares, 100)) == [0, 0, 100, 100]
