// How the views put amounts and quotes into words, for the board that's open.
import ./savings { Quote }
import ./session

pub fn amount(units: Int) -> Text { session.board.currency.format(units) }

// How the design would stand against its budget after these cuts and switches.
pub fn outlook_after(quote: Quote) -> Text {
  excess = session.total - quote.saving - session.board.budget
  if excess > 0 { "{amount(excess)} over budget" } else { "{amount(-excess)} to spare" }
}
