import browser
import widgets/dialog
import widgets/shortcuts
import widgets/toasts
import widgets/tooltips
import ./advice { Advice }
import ./board
import ./board_menu { BoardOpener }
import ./card
import ./changes
import ./columns { Columns }
import ./cost_bar { CostBar }
import ./example
import ./feature_form { FeatureEditor }
import ./groundwork_table { GroundworkTable }
import ./hall { Hall }
import ./notices
import ./presses
import ./savings
import ./session
import ./suggestions
import ./summary { Summary }
import ./toolbar { RunningTotal, Toolbar }
import ./trial { TrialTray }

// These hold for every handler on the page, including any that's added later.
//
// Whatever is saved starts from the newest saved board, and is a change in changes.stet or the
// undoing of one.
claim never uses Storage.set except [session.save]
claim never uses session.save except [session.change, session.step_to]
claim never uses session.step_to except [session.undo, session.redo]

claim never uses session.change except [
  changes.follow, changes.restore, changes.move, changes.save_feature, changes.delete_feature,
  changes.save_groundwork, changes.delete_groundwork, changes.set_budget, changes.set_currency,
  changes.replace_board, changes.dismiss_repairs, changes.switch,
]

// So a button can cut cards only by `changes.follow`, which checks the quote and spares the musts.
claim never uses board.Board.cut_and_switch except [suggestions.follow, board.Board.move]

// The other ways to take a card out of the design belong to dragging, its form and the menu.
claim never uses changes.move except [columns.drop_card]
claim never uses changes.save_feature except [feature_form.FeatureForm]
claim never uses changes.delete_feature except [feature_form.FeatureForm]
claim never uses changes.replace_board except [board_menu.start_again, board_menu.OpenDialog]
claim never uses board_menu.start_again except [board_menu.BoardMenu]

// Nor can another of those changes, such as setting the budget, do those jobs on the side.
claim never uses board.Board.move except [changes.move, changes.save_feature, columns.as_if_dropped]
claim never uses board.Board.save_feature except [changes.save_feature, example.example_board]
claim never uses board.Board.delete_feature except [changes.delete_feature]

// A card is switched back, and a must is switched at all, only by the button on that card.
claim never uses board.Board.switch except [changes.switch, board.Board.switch_saving]
claim never uses changes.switch except [card.Switch]

// A button restores a card only by `accept_restore`, which checks what it was shown to add.
claim never uses board.Board.restore except [savings.accept_restore, board.Board.cost_to_restore]

// A saving is announced only after its suggestion has been followed.
claim before notices.followed(_, _) { changes.try_to_follow returned true }

type Command = undo | redo

const commands = [
  shortcuts.Command { id: Command.undo, label: "Undo", keys: "mod+z" },
  shortcuts.Command { id: Command.redo, label: "Redo", keys: "mod+shift+z" },
  shortcuts.Command { id: Command.redo, label: "Redo", keys: "mod+y" },
]

fn run(command: Command) {
  match command {
    :undo => session.undo()
    :redo => session.redo()
  }
}

view Page() {
  var listener = shortcuts.Listener()

  <div
    class="page"
    on.mount={presses.guard(element)}
    on.keydown={if @listener.press(event, commands) is some(command) { run(command) }}
  >
    <header class="masthead dark">
      <div class="brand-and-total"><h1>"Must Should Could"</h1><RunningTotal/></div>
      <Toolbar/>
    </header>
    <main>
      if session.is_unreadable {
        <p class="alert warning" role="alert">
          "The board that was saved here can't be read, so another is shown in its place. "
          "Yours is kept, and you can download it from the menu."
        </p>
      }
      if not session.state.repairs.is_empty() { <Repairs/> }
      <section class="overview dark" aria-label="Budget and total">
        <div class="standing"><Summary/><CostBar/></div>
        <Hall/>
      </section>
      <div class="workspace"><Columns/><Advice/><GroundworkTable/></div>
      <TrialTray/>
    </main>
    <FeatureEditor/>
    <BoardOpener/>
    <dialog.ConfirmDialog/>
    <toasts.ToastList/>
    <tooltips.Tooltips/>
  </div>
}

view Repairs() {
  <div class="alert warning repairs" role="alert">
    <p>"This board had to be mended, so check it."</p>
    <ul>
      for at, repair in session.state.repairs key at { <li>{repair}</li> }
    </ul>
    <button class="small" on.click={changes.dismiss_repairs()}>"I've checked these"</button>
  </div>
}
