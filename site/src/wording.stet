// How the views put amounts and quotes into words, for the board that's open.
import locale
import ./savings { Quote }
import ./session

pub fn amount(units: Int) -> Text { session.board.currency.format(units) }

// How the design would stand against its budget after these cuts and switches.
pub fn outlook_after(quote: Quote) -> Text {
  excess = session.total - quote.saving - session.board.budget
  if excess > 0 { "{amount(excess)} over budget" } else { "{amount(-excess)} to spare" }
}

pub view SwitchesAndCuts(quote: Quote) {
  if not quote.switches.is_empty() { <p>"Switch {switch_names(quote)}."</p> }
  if not quote.cuts.is_empty() { <p>"Cut {cut_names(quote)}."</p> }
}

pub fn cut_names(quote: Quote) -> Text { locale.list(quote.cuts.map(feature => feature.name)) }

fn switch_names(quote: Quote) -> Text {
  locale.list(
    quote.switches.filter_map(card => card.fallback.map(it => "{card.name} to {it.name}"))
  )
}
