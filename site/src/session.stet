// The board that's open, which is saved in the browser. Every change to it goes through here.
import storage
import extra/undo as undoing { History }
import widgets/toasts
import ./board { Board }
import ./costing { Column, Feature, Groundwork, Id }
import ./edits { save_feature_form, save_groundwork_form }
import ./example { example_board }
import ./funding { funding_line }
import ./money { Currency, Money }
import ./saved_board { SavedBoard }
import ./savings { Quote }
import ./suggestions { Suggestion }

var history = History<Board>.new()

// Undo would erase another tab's work, so its change clears the history.
live saved = storage.slot("board", SavedBoard(example_board()), on.outside_change: @history.clear())

live opened = @saved.value.open()

pub live board = @opened.board
pub live total = @board.total()
pub live line = funding_line(@board)
pub live is_unreadable = @saved.is_unreadable
pub live repair_warning = @opened.warning()
pub live can_undo = @history.can_undo()
pub live can_redo = @history.can_redo()

pub fn amount(units: Int) -> Text { @board.currency.format(units) }

// How the design would stand against its budget after this cut.
pub fn outlook_after(cut: Quote) -> Text {
  excess = @total - cut.saving - @board.budget
  if excess > 0 { "{amount(excess)} over budget" } else { "{amount(-excess)} to spare" }
}

// Changes the newest saved board, which this tab may not have heard of, and gives it as it was.
fn save<R: Owned, E>(make_change: pure fn(edit Board) -> R fails E) -> (Board, R) fails E {
  @saved.change(newest => {
    var changed = newest.open().board
    made = (copy changed, make_change(edit changed))
    newest = SavedBoard(changed)
    made
  })
}

// Saves a change, as one step for Undo.
fn change<R: Owned, E>(make_change: pure fn(edit Board) -> R fails E) -> R fails E {
  (before, outcome) = save(make_change)
  if before != @board { @history.record(before) }
  outcome
}

pub fn undo() {
  var earlier = copy @board
  if @history.undo(edit earlier) { step_to(earlier) }
}

pub fn redo() {
  var later = copy @board
  if @history.redo(edit later) { step_to(later) }
}

// The history leads only from the board that this tab has seen.
fn step_to(target: Board) {
  seen = copy @board
  (newest, _) = save(board => if board == seen { board = copy target })
  if newest != seen {
    toasts.show(
      "Another tab has changed the board, so there's nothing to undo or redo.",
      kind: :warning,
    )
  }
}

pub fn replace_board(other: Board) { change(board => board = copy other) }

pub fn set_currency(currency: Currency) { change(board => board.currency = currency) }

pub fn set_budget(budget: Money) { change(board => board.budget = budget) }

pub fn save_feature(original: Feature?, edited: Feature) {
  change(board => save_feature_form(edit board, original, edited))
}

pub fn delete_feature(feature: Feature) {
  change(board => board.delete_feature(feature.id))
  toasts.show("Deleted {feature.name}. Undo brings it back.")
}

pub fn save_groundwork(original: Groundwork?, edited: Groundwork) {
  change(board => save_groundwork_form(edit board, original, edited))
}

pub fn delete_groundwork(work: Groundwork) {
  change(board => board.delete_groundwork(work.id))
  toasts.show("Deleted {work.name}. Undo brings it back.")
}

pub fn move(id: Id, column: Column, before: Id?) { change(board => board.move(id, column, before)) }

pub fn restore(id: Id) { change(board => board.restore(id)) }

pub fn follow(suggestion: Suggestion) {
  if try_to_follow(suggestion) {
    report_cut(suggestion.quote)
  } else {
    toasts.show("The board has just changed, so nothing was cut.", kind: :warning)
  }
}

fn try_to_follow(suggestion: Suggestion) -> Bool {
  change(board => suggestions.follow(edit board, suggestion))
}

fn report_cut(shown: Quote) {
  what = if shown.features is [only] { only.name } else { "{shown.features.size} features" }
  toasts.show("Cut {what}, which saved {amount(shown.saving)}.")
}
