// What the page says once it has changed the board, or refused to.
import widgets/toasts
import ./costing { Feature }
import ./money { Currency }
import ./savings { Quote }

pub fn followed(quote: Quote, currency: Currency) {
  what = if quote.switches.is_empty() {
    "Cut {name_or_count(quote.cuts)}"
  } else if quote.cuts.is_empty() {
    "Switched {name_or_count(quote.switches)}"
  } else {
    "Switched {name_or_count(quote.switches)} and cut {name_or_count(quote.cuts)}"
  }

  verb = if quote.saving < 0 { "added" } else { "saved" }
  toasts.show("{what}, which {verb} {currency.format(quote.saving.abs())}.")
}

fn name_or_count(features: [Feature]) -> Text {
  if features is [only] { only.name } else { "{features.size} features" }
}

pub fn deleted(name: Str) { toasts.show("Deleted {name}. Undo brings it back.") }

// `not_done` is a word such as "restored".
pub fn out_of_date(not_done: Str) {
  warn("The board has just changed, so nothing was {not_done}.")
}

pub fn other_budget() {
  warn("That plan was for another budget, so nothing was cut or switched.")
}

pub fn nothing_to_undo() {
  warn("Another tab has changed the board, so there's nothing to undo or redo.")
}

fn warn(text: Str) { toasts.show(text, kind: :warning) }
