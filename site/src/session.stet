// The board that's open, which is saved in the browser. Every change to it goes through here.
import storage
import widgets/toasts
import ./board { Board }
import ./costing { Column, Id }
import ./example { example_board }
import ./funding { funding_line }
import ./money { Money }
import ./savings { Quote, accept }
import ./suggestions { Suggestion }

live saved = storage.slot("board", example_board())

pub live board = @saved.value
pub live total = @board.total()
pub live line = funding_line(@board)

pub fn amount(units: Int) -> Text { @board.currency.format(units) }

// How the design would stand against its budget after this cut.
pub fn outlook_after(cut: Quote) -> Text {
  excess = @total - cut.saving - @board.budget
  if excess > 0 { "{amount(excess)} over budget" } else { "{amount(-excess)} to spare" }
}

pub fn set_budget(budget: Money) { @saved.change(board => board.budget = budget) }

pub fn move(id: Id, column: Column, before: Id?) {
  @saved.change(board => board.move(id, column, before))
}

pub fn restore(id: Id) { @saved.change(board => board.restore(id)) }

pub fn cut(shown: Quote) {
  report_cut(shown, @saved.change(board => accept(edit board, shown)))
}

pub fn follow(suggestion: Suggestion) {
  report_cut(suggestion.quote, @saved.change(board => suggestions.follow(edit board, suggestion)))
}

fn report_cut(shown: Quote, is_done: Bool) {
  if not is_done {
    toasts.show("The board has just changed, so nothing was cut.", kind: :warning)
    return
  }

  what = if shown.features is [only] { only.name } else { "{shown.features.size} features" }
  toasts.show("Cut {what}, which saved {amount(shown.saving)}.")
}
