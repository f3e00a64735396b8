// Reads a company's figures, for its form and for a file's row. Each reader knows what a blank
// means, and fails with the sentence to show. The caller chooses the order, and so which of several
// mistakes is refused first.
import ./rules/entry { Amount }
import ./rules/group { Issued, LotSize, Price, Profit, Shares }
import ./words

pub data Unreadable { message: Text }

pub fn issued(text: Str) -> Issued fails Unreadable {
  entry.read_issued(text) else fail Unreadable { message: words.unreadable_issued }
}

pub fn profit(text: Str) -> Profit fails Unreadable {
  entry.read_profit(text) else fail Unreadable { message: words.unreadable_profit }
}

pub fn price(text: Str) -> Price? fails Unreadable {
  if entry.is_blank(text) { return none }
  some(entry.read_price(text) else fail Unreadable { message: words.unreadable_price })
}

pub fn lot_size(text: Str) -> LotSize fails Unreadable {
  if entry.is_blank(text) { return 1 }
  entry.read_lot_size(text) else fail Unreadable { message: words.unreadable_lot_size }
}

// This is for the form, which shows what a percentage is rounded down to. A file is stricter.
pub fn not_for_sale(text: Str, issued_shares: Issued) -> Shares fails Unreadable {
  if entry.is_blank(text) { return 0 }
  entry.read_holding(text, issued_shares)
    else fail Unreadable { message: words.unreadable_not_for_sale }
}

// A file's holding, or its shares not for sale.
pub fn filed_amount(text: Str, issued_shares: Issued) -> Amount fails Unreadable {
  found = entry.read_filed_holding(text, issued_shares) catch between {
    fail Unreadable { message: words.between_shares(between.below) }
  }

  found else fail Unreadable { message: words.unreadable_holding }
}
