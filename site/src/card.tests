import test_tabs { BrowserTab, css, open_tab }
import ./driving { cards_in, on_card, open_board, shown_total, unfunded }
import ./samples { board_of, feature, pit_or_beam, with_fallback }

with test_tabs

fn switch_line(tab: BrowserTab, name: Str) -> Text { on_card(tab, name, ".switch p").join("") }

fn in_use(tab: BrowserTab, name: Str) -> List<Text> {
  on_card(tab, name, ".in-use :is(.version-name > *, .facts > span, .need > span)")
}

test "the example's three fallbacks are shown, unused, with what switching saves or adds" {
  tab = open_tab("/")
  expect tab.texts(css(".version:not(.in-use) :is(.version-name, .facts > span, .need)")) == [
    "Fallback: Fixed reflectors", "£500,000", "Value 7",
    "Fallback: Digital organ", "£200,000", "Value 6",
    "Fallback: Portable staging", "£420,000", "Value 3",
  ]
  expect shown_total(tab) == "£20,400,000"
  expect switch_line(tab, "Pipe organ") == "Switch saves £1,700,000"
  expect switch_line(tab, "Acoustic canopy") == "Switch saves £400,000"
  expect switch_line(tab, "Stage lift") == "Switch adds £40,000"
  expect on_card(tab, "Auditorium", ":is(.version, .switch)").is_empty()
  tab.click("Cut Extra seating")
  expect switch_line(tab, "Stage lift") == "Switch saves £1,360,000"
}

test "once a card is switched, every figure goes by its fallback" {
  tab = open_tab("/")
  shoulds = cards_in(tab, "should")
  expect in_use(tab, "Pipe organ")
    == ["Full version", "In use", "£1,900,000", "Value 9", "Choir gallery", "£600,000"]
  tab.click("Switch Pipe organ")
  expect in_use(tab, "Pipe organ") == ["Fallback: Digital organ", "In use", "£200,000", "Value 6"]
  expect cards_in(tab, "should") == shoulds
  expect tab.texts(css(".figures dd"))[1..] == ["£18,700,000", "£16,740,000", "87 of 92"]
  expect tab.texts(css(".tally")) == ["33 points", "32 points", "22 points", "2 points"]
  expect unfunded(tab).first() == "Foyer café"
  expect tab.texts(css(".ledger .users")).has("Choir stalls")
  expect on_card(tab, "Choir stalls", ".effect") == ["Cut saves £840,000 with Choir gallery"]
  expect tab.count(css(".piece[data-tip='Pipe organ, as Digital organ: £200,000']")) == 1
  expect tab.count(css("[aria-label='Cut Pipe organ and Choir stalls together']")) == 0
  expect switch_line(tab, "Pipe organ") == "Switch adds £1,700,000"
}

test "a cut card keeps its version, and switching it changes only what restoring it adds" {
  tab = open_tab("/")
  tab.click("Switch Pipe organ")
  expect on_card(tab, "Pipe organ", ".effect") == ["Cut saves £200,000"]
  tab.click("Cut Pipe organ")
  expect on_card(tab, "Pipe organ", ".effect") == ["Adds £200,000"]
  expect switch_line(tab, "Pipe organ") == "Switch saves nothing while it's cut"
  tab.click("Switch Pipe organ")
  expect shown_total(tab) == "£18,500,000" and cards_in(tab, "cut").has("Pipe organ")
  expect on_card(tab, "Pipe organ", ".effect") == ["Adds £1,900,000"]
  tab.click("Restore Pipe organ")
  expect shown_total(tab) == "£20,400,000"
}

test "a switch adds while another card needs the groundwork that it gives up, and is one step" {
  tab = open_board(pit_or_beam())
  expect shown_total(tab) == "£510" and tab.texts(css(".ledger .status"))[1] == "Not charged"
  expect tab.texts(css(".switch p")) == ["Switch adds £60", "Switch adds £80"]
  tab.click("Switch Lift")
  expect shown_total(tab) == "£570" and tab.texts(css(".ledger .users")) == ["Seats", "Lift"]
  expect tab.texts(css(".switch p")) == ["Switch saves £60", "Switch saves £320"]
  tab.reload()
  tab.click("Switch Seats")
  expect shown_total(tab) == "£250"
  tab.click("Undo")
  expect shown_total(tab) == "£570" and tab.is_disabled("Undo")
}

test "a person can switch a must, and switch it back" {
  tab = open_board(
    board_of(100, [with_fallback(feature("Hall", :must, 200, 10), "Tent", 50, 4)], [])
  )
  tab.click("Switch Hall")
  expect shown_total(tab) == "£50" and tab.count(css(".musts-over")) == 0
  tab.click("Switch Hall")
  expect shown_total(tab) == "£200" and cards_in(tab, "must") == ["Hall"]
}
