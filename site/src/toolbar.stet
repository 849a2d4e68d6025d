// The bar that stays at the top of the window, so that the total is always in sight.
import icons { Icon }
import ./session

pub view Toolbar() {
  <p class="running-total wide-only" class.over={session.total > session.board.budget}>
    "{session.amount(session.total)} of {session.amount(session.board.budget)}"
  </p>
  <div class="tools">
    <button
      class="ghost icon"
      aria-label="Undo"
      data-tip="Undo"
      disabled={not session.can_undo}
      on.click={session.undo()}
    >
      <Icon name={icons.undo_2}/>
    </button>
    <button
      class="ghost icon"
      aria-label="Redo"
      data-tip="Redo"
      disabled={not session.can_redo}
      on.click={session.redo()}
    >
      <Icon name={icons.redo_2}/>
    </button>
  </div>
}
