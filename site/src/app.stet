import widgets/dialog
import widgets/shortcuts
import widgets/toasts
import widgets/tooltips
import ./advice { Advice }
import ./board_menu { BoardOpener }
import ./columns { Columns }
import ./cost_bar { CostBar }
import ./feature_form { FeatureEditor }
import ./groundwork_table { GroundworkTable }
import ./hall { Hall }
import ./session
import ./summary { Summary }
import ./toolbar { RunningTotal, Toolbar }
import ./trial { TrialTray }

type Command = undo | redo

const commands = [
  shortcuts.Command { id: Command.undo, label: "Undo", keys: "mod+z" },
  shortcuts.Command { id: Command.redo, label: "Redo", keys: "mod+shift+z" },
  shortcuts.Command { id: Command.redo, label: "Redo", keys: "mod+y" },
]

fn run(command: Command) {
  match command {
    :undo => session.undo()
    :redo => session.redo()
  }
}

view Page() {
  var listener = shortcuts.Listener()

  <div
    class="page"
    on.keydown={if @listener.press(event, commands) is some(command) { run(command) }}
  >
    <header class="masthead dark">
      <div class="brand-and-total"><h1>"Must Should Could"</h1><RunningTotal/></div>
      <Toolbar/>
    </header>
    <main>
      if session.is_unreadable {
        <p class="alert warning" role="alert">
          "The board that was saved here can't be read, so this is the example."
        </p>
      }
      if session.repair_warning is some(warning) {
        <p class="alert warning" role="alert">{warning}</p>
      }
      <section class="overview dark" aria-label="Budget and total">
        <div class="standing"><Summary/><CostBar/></div>
        <Hall/>
      </section>
      <div class="workspace"><Columns/><Advice/><GroundworkTable/></div>
      <TrialTray/>
    </main>
    <FeatureEditor/>
    <BoardOpener/>
    <dialog.ConfirmDialog/>
    <toasts.ToastList/>
    <tooltips.Tooltips/>
  </div>
}
