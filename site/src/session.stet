// The board that's open, which is saved in the browser. Every change to it goes through here.
import router
import storage
import extra/undo as undoing { History }
import widgets/toasts
import ./board_state { BoardState }
import ./costing { Column, Feature, Groundwork, Id }
import ./edits { save_feature_form, save_groundwork_form }
import ./example { example_board }
import ./funding { funding_line }
import ./money { Currency, Money }
import ./saved_board { SavedBoard }
import ./savings { Quote, RestoreQuote, SwitchQuote, accept_restore, accept_switch }
import ./suggestions { Suggestion }

pub const board_key = "board"

var history = History<BoardState>.new()

// Undo would erase another tab's work, so its change clears the history.
live saved = storage.slot(
  board_key,
  SavedBoard(BoardState { board: example_board() }),
  on.outside_change: @history.clear(),
)

pub live state = @saved.value.open()
pub live board = @state.board
pub live total = @board.total()
pub live line = funding_line(@board)
pub live is_unreadable = @saved.is_unreadable
pub live can_undo = @history.can_undo()
pub live can_redo = @history.can_redo()

task guard_unsaved_changes {
  run while @saved.has_failed

  await router.ask_before_leaving("Leave without saving?")
}

// Changes the newest saved board, which this tab may not have heard of, and gives it as it was.
fn save<R: Owned, E>(make_change: pure fn(edit BoardState) -> R fails E) -> (BoardState, R)
    fails E {
  @saved.change(newest => {
    var changed = newest.open()
    made = (copy changed, make_change(edit changed))
    newest = SavedBoard(changed)
    made
  })
}

// Saves a change, as one step for Undo.
fn change<R: Owned, E>(make_change: pure fn(edit BoardState) -> R fails E) -> R fails E {
  (before, outcome) = save(make_change)
  if before != @state { @history.record(before) }
  outcome
}

pub fn undo() {
  var earlier = copy @state
  if @history.undo(edit earlier) { step_to(earlier) }
}

pub fn redo() {
  var later = copy @state
  if @history.redo(edit later) { step_to(later) }
}

// The history leads only from the board that this tab has seen.
fn step_to(target: BoardState) {
  seen = copy @state
  (newest, _) = save(it => if it == seen { it = copy target })
  if newest != seen {
    toasts.show(
      "Another tab has changed the board, so there's nothing to undo or redo.",
      kind: :warning,
    )
  }
}

pub fn replace_board(other: BoardState) { change(it => it = copy other) }

pub fn dismiss_repairs() {
  shown = copy @state.repairs
  change(it => it.repairs.retain(repair => not shown.has(repair)))
}

pub fn set_currency(currency: Currency) { change(it => it.board.currency = currency) }

pub fn set_budget(budget: Money) { change(it => it.board.budget = budget) }

pub fn save_feature(original: Feature?, edited: Feature) {
  change(it => save_feature_form(edit it.board, original, edited))
}

pub fn delete_feature(feature: Feature) {
  change(it => it.board.delete_feature(feature.id))
  toasts.show("Deleted {feature.name}. Undo brings it back.")
}

pub fn save_groundwork(original: Groundwork?, edited: Groundwork) {
  change(it => save_groundwork_form(edit it.board, original, edited))
}

pub fn delete_groundwork(work: Groundwork) {
  change(it => it.board.delete_groundwork(work.id))
  toasts.show("Deleted {work.name}. Undo brings it back.")
}

pub fn move(id: Id, column: Column, before: Id?) { change(it => it.move(id, column, before)) }

pub fn restore(shown: RestoreQuote) {
  if not change(it => accept_restore(edit it.board, shown)) {
    toasts.show("The board has just changed, so nothing was restored.", kind: :warning)
  }
}

pub fn switch(shown: SwitchQuote) {
  if not change(it => accept_switch(edit it.board, shown)) {
    toasts.show("The board has just changed, so nothing was switched.", kind: :warning)
  }
}

pub fn follow(suggestion: Suggestion) {
  if try_to_follow(suggestion) {
    report_saving(suggestion.quote)
  } else if not suggestion.suits(@board.budget) {
    toasts.show("That plan was for another budget, so nothing was cut or switched.", kind: :warning)
  } else {
    what = if suggestion.quote.switches.is_empty() { "cut" } else { "cut or switched" }
    toasts.show("The board has just changed, so nothing was {what}.", kind: :warning)
  }
}

fn try_to_follow(suggestion: Suggestion) -> Bool {
  change(it => suggestions.follow(edit it.board, suggestion))
}

fn report_saving(shown: Quote) {
  what = if shown.switches.is_empty() {
    "Cut {name_or_count(shown.cuts)}"
  } else if shown.cuts.is_empty() {
    "Switched {name_or_count(shown.switches)}"
  } else {
    "Switched {name_or_count(shown.switches)} and cut {name_or_count(shown.cuts)}"
  }

  verb = if shown.saving < 0 { "added" } else { "saved" }
  toasts.show("{what}, which {verb} {@board.currency.format(shown.saving.abs())}.")
}

fn name_or_count(features: [Feature]) -> Text {
  if features is [only] { only.name } else { "{features.size} features" }
}
