// The board that's open. It's saved in the browser, and each change to it is a step for Undo.
import router
import storage
import extra/undo as undoing { History }
import ./board_state { BoardState }
import ./example { example_board }
import ./funding { funding_line }
import ./notices
import ./saved_board { SavedBoard }

pub const board_key = "board"

var history = History<BoardState>.new()

// Undo would erase another tab's work, so its change clears the history.
live saved = storage.slot(
  board_key,
  SavedBoard(BoardState { board: example_board() }),
  on.outside_change: @history.clear(),
)

pub live state = @saved.value.open()
pub live board = @state.board
pub live total = @board.total()
pub live line = funding_line(@board)
pub live is_unreadable = @saved.is_unreadable
pub live can_undo = @history.can_undo()
pub live can_redo = @history.can_redo()

task guard_unsaved_changes {
  run while @saved.has_failed

  await router.ask_before_leaving("Leave without saving?")
}

// Changes the newest saved board, which this tab may not have heard of, and gives it as it was.
fn save<R: Owned, E>(make_change: pure fn(edit BoardState) -> R fails E) -> (BoardState, R)
    fails E {
  @saved.change(newest => {
    var changed = newest.open()
    made = (copy changed, make_change(edit changed))
    newest = SavedBoard(changed)
    made
  })
}

// Saves a change, as one step for Undo. Only those in changes.stet may call this.
pub fn change<R: Owned, E>(make_change: pure fn(edit BoardState) -> R fails E) -> R fails E {
  (before, outcome) = save(make_change)
  if before != @state { @history.record(before) }
  outcome
}

pub fn undo() {
  var earlier = copy @state
  if @history.undo(edit earlier) { step_to(earlier) }
}

pub fn redo() {
  var later = copy @state
  if @history.redo(edit later) { step_to(later) }
}

// The history leads only from the board that this tab has seen.
fn step_to(target: BoardState) {
  seen = copy @state
  (newest, _) = save(it => if it == seen { it = copy target })
  if newest != seen { notices.nothing_to_undo() }
}
