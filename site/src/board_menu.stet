// What can be done with the board as a whole: files, printing, its currency, and starting again.
import browser
import icons { Icon }
import uploads
import widgets/dialog
import widgets/menus
import ./board { Board }
import ./board_state { BoardState }
import ./changes
import ./example { example_board }
import ./money { Currency }
import ./saved_board { file_text, open_file }
import ./session
import ./unread_boards

// This is some 600 features. A larger file may be someone's only copy, so it's never refused.
const large_file_size = 200_000

const undo_caveat =
  "Undo brings it back, but only until you leave the page or another tab changes " + "the board."

var is_opening = false

pub view BoardMenu() {
  <menus.Menu
    class="ghost icon"
    aria-label="Board menu"
    data-tip="Files and settings"
    data-press="always"
  >
    view label() { <Icon name={icons.ellipsis}/> }
    <menus.MenuItem on.click={download()}>"Download this board"</menus.MenuItem>
    if unread_boards.are_any {
      <menus.MenuItem on.click={download_unread()}>"Download what couldn't be read"</menus.MenuItem>
    }
    <menus.MenuItem on.click={@is_opening = true}>"Open a board…"</menus.MenuItem>
    <menus.MenuItem on.click={Window.print()}>"Print"</menus.MenuItem>
    <menus.Submenu>
      view label() { "Currency sign" }
      for currency in Currency.all {
        <menus.RadioItem
          checked={currency == session.board.currency}
          on.click={changes.set_currency(currency)}
        >
          "{currency.symbol} {currency.label}"
        </menus.RadioItem>
      }
    </menus.Submenu>
    <menus.MenuItem on.click={start_again(emptied(session.board))}>
      "Start an empty board"
    </menus.MenuItem>
    <menus.MenuItem on.click={start_again(example_board())}>
      "Go back to the example"
    </menus.MenuItem>
  </menus.Menu>
}

fn download() {
  Files.download(File([file_text(session.state)], "board.json"))
}

fn download_unread() {
  for text in unread_boards.texts() { Files.download(File([text], "unread-board.json")) }
}

fn emptied(board: Board) -> Board {
  var empty = Board(board.budget)
  empty.currency = board.currency
  empty
}

action start_again(fresh: Board) {
  skip if running

  has_work = session.board != example_board() and session.board != emptied(session.board)
  if not has_work
      or await dialog.confirm("Replace this board?", detail: undo_caveat, accept: "Replace") {
    changes.replace_board(BoardState { board: fresh })
  }
}

pub view BoardOpener() {
  if @is_opening { <OpenDialog on.close={@is_opening = false}/> }
}

view OpenDialog(on.close) {
  var problem: Text? = none

  action open(files: List<File>) {
    restart if running

    file = files.first() else return
    @problem = none
    if Files.size(file) > large_file_size
        and not await dialog.confirm(
          "Open this large file?",
          detail: "It's large, and may make the page slow.",
          accept: "Open it",
          decline: "Don't open",
        ) {
      return
    }

    if await Files.read_text(file) is some(text) and open_file(text) is some(state) {
      changes.replace_board(state)
      await on.close()
    } else {
      @problem = "That file isn't a board from this page, so nothing has changed."
    }
  }

  <dialog.Dialog aria-label="Open a board" class="form-dialog" on.close={on.close()}>
    <h2>"Open a board"</h2>
    <uploads.DropZone class="empty" on.files={open(value)}>
      <p>"Drop a board that you've downloaded. It takes the place of this one. {undo_caveat}"</p>
      <uploads.FileButton accept=".json" multiple={false} on.files={open(value)}>
        "Choose a file"
      </uploads.FileButton>
    </uploads.DropZone>
    if @problem is some(message) { <p class="alert danger" role="alert">{message}</p> }
    <footer><button on.click={on.close()}>"Cancel"</button></footer>
  </dialog.Dialog>
}
