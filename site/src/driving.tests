// Ways for the page tests to set up a board, and to read one back from the screen.
import test_tabs { BrowserTab, css, open_blank_tab }
import ./board { Board }
import ./samples { saved_text }

pub fn open_board(board: Board) -> BrowserTab { open_saved(saved_text(board)) }

pub fn open_saved(text: Str) -> BrowserTab {
  tab = open_blank_tab()
  tab.store(:local, "board", text)
  tab.visit("/")
  tab
}

// Another tab saves this board.
pub fn save_heard(tab: BrowserTab, board: Board) { tab.store(:local, "board", saved_text(board)) }

// The same, but this tab isn't told, as happens while it's frozen in the background.
pub fn save_unheard(tab: BrowserTab, board: Board) {
  tab.store(:local, "board", saved_text(board), is_heard: false)
}

pub fn cards_in(tab: BrowserTab, column: Str) -> List<Text> {
  tab.texts(css(".lane[data-column={column}] h3"))
}

// The texts of some part of a feature's card.
pub fn on_card(tab: BrowserTab, name: Str, part: Str) -> List<Text> {
  tab.texts(css(".feature[aria-label='{name}'] {part}"))
}

pub fn unfunded(tab: BrowserTab) -> List<Text> { tab.texts(css(".feature.unfunded h3")) }

// All that the groups or the plans say.
pub fn offer_texts(tab: BrowserTab) -> List<Text> {
  tab.texts(css(".offer :is(h3, p, dd, footer span)"))
}

// The selector for a piece of groundwork's row in the table.
pub fn row_of(name: Str) -> Text { ".groundwork tr:has([aria-label='Edit groundwork {name}'])" }

// Lifts a card by its handle and presses these keys, but doesn't drop it.
pub fn carry(tab: BrowserTab, name: Str, keys: [Str]) {
  tab.press_in("Move {name}", "space")
  for key in keys { tab.press(key) }
}

pub fn shown_total(tab: BrowserTab) -> Text { tab.texts(css(".figures .total")).join("") }

// The top bar's total and budget.
pub fn running_total(tab: BrowserTab) -> Text { tab.texts(css(".running-total")).join("") }

pub fn type_budget(tab: BrowserTab, typed: Str) {
  tab.type("Budget", typed)
  tab.press("enter")
}
