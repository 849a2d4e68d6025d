import test_tabs { BrowserTab, css, open_blank_tab, open_tab, role }
import ./costing { Feature }
import ./driving { cards_in, carry, open_board, open_saved, save_heard, shown_total }
import ./samples { board_of, feature, groundwork, pit_or_beam, saved_text, small_hall }

with test_tabs

fn choose(tab: BrowserTab, item: Str) {
  tab.click("Board menu")
  tab.click(item)
}

fn drop_file(tab: BrowserTab, contents: [u8]) {
  tab.add_file("board.json", "application/json", contents)
  tab.drop_files(css(".drop-zone"), ["board.json"])
}

test "a downloaded board opens in another browser, and Undo brings back the one before" {
  first = open_board(small_hall())
  first.click("Cut Bar")
  choose(first, "Download this board")

  second = open_tab("/", browser: "other")
  choose(second, "Open a board…")
  drop_file(second, first.downloads()[0].body)
  expect shown_total(second) == "£1,570" and second.count(role(:dialog)) == 0
  second.click("Undo")
  expect shown_total(second) == "£20,400,000"
}

test "a download opens in another browser with its cards switched, and no warning" {
  first = open_board(pit_or_beam())
  first.click("Fit the budget")
  first.click("Follow this plan: Lose the least value")
  choose(first, "Download this board")

  second = open_tab("/", browser: "other")
  choose(second, "Open a board…")
  drop_file(second, first.downloads()[0].body)
  expect second.texts(css(".in-use .version-name span")) == ["Fallback: Hoist", "Fallback: Benches"]
  expect shown_total(second) == "£250" and second.count(css(".alert")) == 0
}

test "a download keeps the order within Cut, and the rank that Restore gives back" {
  first = open_tab("/")
  first.click("Cut Pipe organ")
  carry(first, "Pipe organ", ["down", "space"])
  first.click("Cut Stage lift")
  choose(first, "Download this board")

  second = open_tab("/", browser: "other")
  choose(second, "Open a board…")
  drop_file(second, first.downloads()[0].body)
  expect cards_in(second, "cut") == ["Plaza fountain", "Pipe organ", "Stage lift"]
  expect shown_total(second) == "£18,120,000" and second.count(css(".alert")) == 0
  second.click("Restore Pipe organ")
  expect cards_in(second, "should").first() == "Pipe organ"
  expect shown_total(second) == "£20,020,000"
}

test "a file that isn't a board changes nothing" {
  tab = open_board(small_hall())
  choose(tab, "Open a board…")
  drop_file(tab, each("hello", `{"budget": 5}`, saved_text(small_hall()).replace("400", "-400")))
  expect tab.is_visible("That file isn't a board from this page, so nothing has changed.")
  drop_file(tab, " ".repeat(300_000))
  expect tab.count(css(".alert")) == 0
  tab.click("Open it")
  expect tab.is_visible("That file isn't a board from this page, so nothing has changed.")
  expect shown_total(tab) == "£1,640"
}

// All but the first ten of its features are cut.
fn long_board(size: Size) -> Board {
  features = List.filled_by(size, at => Feature {
    ..feature("f{at + 1}", :could, 1_000, 5),
    name: "Feature {at + 1}",
    is_cut: at >= 10,
  })

  Board.from_lists(1_000_000_000, :pound, features, []) else panic("its names all differ")
}

fn download_of(board: Board) -> List<u8> {
  tab = open_board(board)
  choose(tab, "Download this board")
  tab.downloads()[0].body
}

const large_file_question = "Open this large file?"

test "a download of 1,500 features opens again, but only once that's been accepted" {
  set_time_limit(300s)
  file = download_of(long_board(1_500))
  tab = open_tab("/", browser: "other")
  choose(tab, "Open a board…")
  drop_file(tab, file)
  expect tab.is_visible(large_file_question)
  expect tab.has_text(css("body"), "may make the page slow")
  tab.click("Don't open")
  expect shown_total(tab) == "£20,400,000" and tab.stored(:local, "board") is none

  drop_file(tab, file)
  tab.click("Open it")
  expect shown_total(tab) == "£10,000" and tab.texts(css(".figures dd")).last() == "50 of 7500"
  tab.click("Undo")
  expect shown_total(tab) == "£20,400,000"
}

// The download of a small board, which a long id pads to this many bytes.
fn download_of_size(size: Size) -> Text {
  text = file_text(BoardState { board: small_hall() })
  text.replace(`"id": "Dome"`, "\"id\": \"Dome{"e".repeat(size - text.size)}\"")
}

// The largest is more than a browser will store.
test "a download of any size opens unchanged, and only one of over 200 KB asks first" {
  set_time_limit(120s)
  size = each(199_999, 200_000, 200_001, 1_500_000, 12_000_000)
  file = download_of_size(size)
  tab = open_tab("/")
  choose(tab, "Open a board…")
  drop_file(tab, file)
  expect tab.is_visible(large_file_question) == (size > 200_000)
  if size > 200_000 { tab.click("Open it") }
  choose(tab, "Download this board")
  expect file.size == size and tab.downloads()[0].text() == file
}

test "a large file that was declined, by Escape too, can be chosen again" {
  tab = open_tab("/")
  tab.add_file("board.json", "application/json", download_of_size(250_000))
  choose(tab, "Open a board…")
  tab.type(css("input[type=file]"), "board.json")
  tab.press("escape")
  expect shown_total(tab) == "£20,400,000" and not tab.is_visible(large_file_question)
  tab.type(css("input[type=file]"), "board.json")
  tab.click("Open it")
  expect shown_total(tab) == "£1,640" and tab.count(role(:dialog)) == 0
}

test "starting again asks first if there's work to lose" {
  tab = open_board(small_hall())
  choose(tab, "Start an empty board")
  tab.click("Cancel")
  expect shown_total(tab) == "£1,640"

  choose(tab, "Start an empty board")
  tab.click("Replace")
  expect shown_total(tab) == "£0" and tab.value("Budget") == "£1,500"
  expect tab.is_visible("The board is empty. Set the budget, and then add the first feature.")
  choose(tab, "Go back to the example")
  expect shown_total(tab) == "£20,400,000"
}

test "another currency changes the sign and not the amounts" {
  tab = open_board(small_hall())
  choose(tab, "Currency sign")
  tab.click("€ Euros")
  expect shown_total(tab) == "€1,640" and tab.value("Budget") == "€1,500"
  choose(tab, "Start an empty board")
  tab.click("Replace")
  expect shown_total(tab) == "€0"
}

test "a saved board that can't be read is owned up to" {
  tab = open_blank_tab()
  tab.store(:local, "board", "torn")
  tab.visit("/")
  expect tab.texts(css(".alert")) == [
    "The board that was saved here can't be read, so another is shown in its place. "
      + "Yours is kept, and you can download it from the menu.",
  ]

  save_heard(tab, small_hall())
  tab.click("Board menu")
  expect tab.count(css(".alert")) == 0 and not tab.is_visible("Download what couldn't be read")
}

fn faulty_hall() -> Text {
  saved_text(small_hall()).replace(`["Grid"]`, `["Gird"]`).replace(`"name":"Bar"`, `"name":"seats"`)
}

const repairs: List<Text> = [
  "Hall needed “Gird”, which isn't on the board, so isn't charged.",
  "Lights needed “Gird”, which isn't on the board, so isn't charged.",
  "The name seats was used twice, so one is now seats (2).",
]

fn shown_repairs(tab: BrowserTab) -> List<Text> { tab.texts(css(".repairs li")) }

test "a saved board that breaks a rule is mended, with a warning that lasts until it's dismissed" {
  tab = open_saved(faulty_hall())
  tab.reload()
  expect shown_repairs(tab) == repairs
  expect cards_in(tab, "could") == ["Seats", "seats (2)"] and shown_total(tab) == "£1,560"
  tab.click("Cut seats (2)")
  expect shown_total(tab) == "£1,490" and shown_repairs(tab) == repairs
  tab.click("I've checked these")
  tab.reload()
  expect shown_total(tab) == "£1,490" and tab.count(css(".repairs")) == 0
}

test "a file that breaks a rule is mended, with a warning that doesn't fade" {
  tab = open_tab("/")
  choose(tab, "Open a board…")
  drop_file(tab, faulty_hall())
  test_tabs.wait(1m)
  expect shown_repairs(tab) == repairs and shown_total(tab) == "£1,560"
  choose(tab, "Download this board")
  expect tab.downloads()[0].text().contains(repairs[0])
  tab.click("Undo")
  expect tab.count(css(".repairs")) == 0
}

test "putting one mended card right doesn't hide that another's groundwork is uncharged" {
  tab = open_saved(faulty_hall())
  tab.click("Edit Hall")
  tab.type(css("#needs"), "gr")
  tab.click(role(:option, "Grid · £80"))
  tab.click("Save feature")
  expect tab.has_text(css("body"), "Lights needed “Gird”")
}

test "every card that lost a need is named, wherever the board came from and whatever is done next" {
  set_time_limit(120s)
  cards = List.filled_by(7, at => feature("f{at}", :could, 1, 1, needs: ["Pit"]))
  text = saved_text(board_of(0, cards, [groundwork("Pit", 400)])).replace(`["Pit"]`, `["Pti"]`)
  is_file = each(true, false)
  tab = if is_file { open_tab("/") } else { open_saved(text) }
  if is_file {
    choose(tab, "Open a board…")
    drop_file(tab, text)
  }

  for step in each(
    [],
    ["Cut f0"],
    ["Cut f0", "Undo"],
    ["Board menu", "Start an empty board", "Replace", "Undo"],
  ) {
    tab.click(step)
  }

  tab.reload()
  for card in cards { expect tab.has_text(css("body"), "{card.name} needed “Pti”") }
}

test "a file whose needs are misspelled doesn't open with a lower total and no warning" {
  tab = open_tab("/")
  choose(tab, "Open a board…")
  drop_file(tab, saved_text(small_hall()).replace(`"needs"`, `"need"`))
  expect shown_total(tab) == "£1,160" and tab.has_text(css("body"), "features[0]")
}

test "a saved board that can't be read isn't lost to a click on the example" {
  text = saved_text(small_hall()).replace(`"id":"Bar"`, `"id":"Lift"`)
  tab = open_saved(text)
  tab.click("Cut Stage lift")
  choose(tab, "Download what couldn't be read")
  expect tab.downloads().map(file => file.text()) == [text]
}

test "every text that couldn't be read can be downloaded, whatever has been done since" {
  set_time_limit(120s)
  texts: List<Text> = ["torn", saved_text(small_hall()).replace("should", "would")]
  tab = open_saved(texts[0])
  tab.click("Cut Stage lift")
  tab.store(:local, "board", texts[1])
  for step in each(
    [],
    ["Cut Pipe organ", "Undo"],
    ["Board menu", "Start an empty board", "Replace"],
  ) {
    tab.click(step)
  }

  tab.reload()
  choose(tab, "Download what couldn't be read")
  expect tab.downloads().map(file => file.text()).sorted() == texts
}

test "each way of replacing the board says when the old one is lost for good" {
  tab = open_board(small_hall())
  choose(tab, each("Start an empty board", "Go back to the example", "Open a board…"))
  expect tab.has_text(css("dialog"), "until you leave the page or another tab changes the board.")
}
