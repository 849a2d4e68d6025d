// The bar that stays at the top of the window, so that the total is always in sight.
import icons { Icon }
import ./board_menu { BoardMenu }
import ./feature_form { add_feature }
import ./session
import ./wording { amount }

pub view RunningTotal() {
  <p class="running-total" class.over={session.total > session.board.budget}>
    "{amount(session.total)} of {amount(session.board.budget)}"
  </p>
}

pub view Toolbar() {
  <div class="tools">
    <button
      class="ghost icon"
      aria-label="Undo"
      data-tip="Undo"
      data-press="always"
      disabled={not session.can_undo}
      on.click={session.undo()}
    >
      <Icon name={icons.undo_2}/>
    </button>
    <button
      class="ghost icon"
      aria-label="Redo"
      data-tip="Redo"
      data-press="always"
      disabled={not session.can_redo}
      on.click={session.redo()}
    >
      <Icon name={icons.redo_2}/>
    </button>
    <BoardMenu/>
    <button
      class="primary small"
      aria-label="Add feature"
      data-press="always"
      on.click={add_feature()}
    >
      <Icon name={icons.plus}/>
      <span class="wide-only">"Add feature"</span>
    </button>
  </div>
}
