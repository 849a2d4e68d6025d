import test_tabs { BrowserTab, css, open_tab, role }
import ./driving { on_card, open_board, row_of, save_unheard, shown_total }
import ./example { example_board }
import ./samples {
  board_of, feature, groundwork, pit_and_duct, pit_or_beam, ramp_or_crane, saved_text, small_hall,
  with_fallback,
}

with test_tabs

fn rows(tab: BrowserTab) -> List<Text> {
  facts = tab.texts(css(".groundwork tbody tr:has(.link) > :nth-child(-n + 4)"))
  facts.chunks(4).map(cells => cells.join(" | "))
}

test "the table says what needs each piece of groundwork, and whether it's charged" {
  tab = open_board(small_hall())
  tab.click("Cut Lights")
  expect rows(tab) == [
    "Pit | £400 | Seats, Lift | Below the line",
    "Grid | £80 | Hall | Funded",
    "Dome | £900 | Nothing in the design | Not charged",
  ]
}

test "a new cost for shared groundwork changes the total once" {
  tab = open_board(small_hall())
  tab.click("Edit groundwork Pit")
  tab.type("Cost", "1k")
  tab.click("Save groundwork")
  expect shown_total(tab) == "£2,240"
  expect on_card(tab, "Seats", ".need > *") == ["Pit", "£1,000"]
}

test "new groundwork needs its own name and a cost, and isn't charged until it's needed" {
  tab = open_board(small_hall())
  tab.click("Add groundwork")
  tab.click("Save groundwork")
  expect tab.texts(css(".field small"))
    == ["Give it a name.", "Write a whole amount, like 450,000 or 1.2m."]
  tab.type("Groundwork name", " pit ")
  tab.type("Cost", "50")
  tab.click("Save groundwork")
  expect tab.texts(css(".field small")) == ["That name is already on the board."]
  tab.type("Groundwork name", "Drain")
  tab.press("enter")
  expect rows(tab).last() == "Drain | £50 | Nothing in the design | Not charged"
  expect shown_total(tab) == "£1,640"
}

test "deleted groundwork leaves the cards, and Undo brings it back" {
  tab = open_board(small_hall())
  tab.click("Edit groundwork Pit")
  tab.click("Delete")
  expect shown_total(tab) == "£1,240" and on_card(tab, "Seats", ".need").is_empty()
  tab.click("Undo")
  expect shown_total(tab) == "£1,640"
}

test "Escape asks before it throws away what was typed" {
  tab = open_board(small_hall())
  tab.click("Edit groundwork Pit")
  tab.press("escape")
  expect tab.count(role(:dialog)) == 0

  tab.click("Edit groundwork Pit")
  tab.type("Cost", "7")
  tab.press("escape")
  tab.click("Keep editing")
  expect tab.value("Cost") == "7"
  tab.press("escape")
  tab.click("Discard")
  expect tab.count(role(:dialog)) == 0 and shown_total(tab) == "£1,640"
}

test "two tabs that edit different fields of some groundwork both keep their work" {
  first = open_board(small_hall())
  second = open_tab("/")
  for tab in [first, second] { tab.click("Edit groundwork Pit") }
  first.type("Groundwork name", "Well")
  second.type("Cost", "500")
  (early, late) = each((first, second), (second, first))
  early.click("Save groundwork")
  expect late.has_text(role(:dialog), "This has changed since you opened it.")
  late.click("Save groundwork")
  expect rows(first).first() == "Well | £500 | Seats, Lift | Below the line"
}

test "groundwork that another tab has deleted isn't brought back" {
  first = open_board(small_hall())
  second = open_tab("/")
  for tab in [first, second] { tab.click("Edit groundwork Pit") }
  second.click("Delete")
  first.click("Save groundwork")
  expect first.is_visible("This has been deleted since you opened it, so it wasn't saved.")
  expect rows(second).size == 2 and not first.is_visible("Delete")
}

// What a piece's row says about going without it.
fn way_without(tab: BrowserTab, name: Str) -> List<Text> { tab.texts(css("{row_of(name)} p")) }

fn is_uncharged_with_no_suggestion(tab: BrowserTab, name: Str) -> Bool {
  tab.texts(css("{row_of(name)} .status")) == ["Not charged"]
    and way_without(tab, name).is_empty()
    and not tab.is_visible("Go without {name}")
}

test "going without the pit switches one card and cuts another, as one step for Undo" {
  tab = open_tab("/")
  expect way_without(tab, "Understage pit") == [
    "Switch Stage lift to Portable staging.",
    "Cut Extra seating.",
    "Saves £1,580,000 and loses 6 points.",
  ]
  tab.click("Go without Understage pit")
  expect tab.is_visible("Switched Stage lift and cut Extra seating, which saved £1,580,000.")
  expect shown_total(tab) == "£18,820,000" and tab.is_visible("84 of 92")
  expect is_uncharged_with_no_suggestion(tab, "Understage pit")
  if each(true, false) { tab.click("Undo") } else { tab.press("ctrl+z") }
  expect shown_total(tab) == "£20,400,000" and tab.is_disabled("Undo")
}

test "a suggestion follows the versions that the cards are in" {
  tab = open_tab("/")
  expect way_without(tab, "Quiet basement")
    == ["Cut Rehearsal room and Recording studio.", "Saves £2,150,000 and loses 13 points."]
  expect way_without(tab, "Choir gallery") == [
    "Switch Pipe organ to Digital organ.",
    "Cut Choir stalls.",
    "Saves £2,540,000 and loses 9 points.",
  ]
  tab.click("Switch Pipe organ")
  expect way_without(tab, "Choir gallery")
    == ["Cut Choir stalls.", "Saves £840,000 and loses 6 points."]
}

test "a table that's sorted by cost keeps its order when a piece goes" {
  tab = open_tab("/")
  by_cost: List<Text> = [
    "Lift shaft", "Choir gallery", "Rigging grid", "Strengthened roof", "Quiet basement",
    "Understage pit",
  ]
  tab.click(role(:button, "Cost"))
  expect tab.texts(css(".ledger .link")) == by_cost
  tab.click("Go without Strengthened roof")
  expect shown_total(tab) == "£18,750,000" and tab.texts(css(".ledger .link")) == by_cost
  expect tab.texts(css(".ledger .status")).map(it => it == "Not charged")
    == [false, false, false, true, false, false]
}

test "going without one piece can bring in another, which then has a suggestion" {
  tab = open_board(pit_or_beam())
  expect is_uncharged_with_no_suggestion(tab, "Beam")
  expect way_without(tab, "Pit")
    == ["Switch Lift to Hoist and Seats to Benches.", "Saves £260 and loses 2 points."]
  tab.click("Go without Pit")
  expect is_uncharged_with_no_suggestion(tab, "Pit") and shown_total(tab) == "£250"
  expect way_without(tab, "Beam") == ["Cut Lift and Seats.", "Saves £150 and loses 9 points."]
  tab.click("Go without Beam")
  expect is_uncharged_with_no_suggestion(tab, "Beam") and shown_total(tab) == "£100"
}

test "a suggestion that adds to the total says so, and isn't called a saving afterwards" {
  tab = open_board(ramp_or_crane())
  expect shown_total(tab) == "£170"
  expect way_without(tab, "Ramp") == ["Switch Balcony to Stand.", "Adds £450 and loses 2 points."]
  tab.click("Go without Ramp")
  expect shown_total(tab) == "£620"
  expect tab.texts(css(".toast")) == ["Switched Balcony, which added £450. ×"]
}

test "a card that's already cut keeps its version when its groundwork goes" {
  tab = open_board(pit_and_duct())
  expect shown_total(tab) == "£500"
  expect way_without(tab, "Duct") == ["Switch Lift to Hoist.", "Saves £80 and loses 1 point."]
  expect way_without(tab, "Pit") == ["Cut Lift.", "Saves £400 and loses 6 points."]
  tab.click("Go without Pit")
  expect on_card(tab, "Seats", ".in-use .version-name span") == ["Full version"]
  expect on_card(tab, "Seats", ".effect") == ["Adds £350"]
}

test "a suggestion that has gone out of date is refused, and is then brought up to date" {
  tab = open_tab("/")
  var newer = example_board()
  lift = newer.feature("stage_lift") else panic("the example has a stage lift")
  newer.save_feature(with_fallback(lift, "Portable staging", 500_000, 3))
  save_unheard(tab, newer)
  expect way_without(tab, "Understage pit").last() == "Saves £1,580,000 and loses 6 points."
  tab.click("Go without Understage pit")
  expect tab.texts(css(".toast"))
    == ["The board has just changed, so nothing was cut or switched. ×"]
  expect tab.stored(:local, "board") == saved_text(newer) and tab.is_disabled("Undo")
  expect way_without(tab, "Understage pit").last() == "Saves £1,500,000 and loses 6 points."
}

test "two tabs can each go without a piece, and see the other's change" {
  first = open_tab("/")
  second = open_tab("/")
  first.click("Go without Understage pit")
  second.click("Go without Quiet basement")
  for tab in [first, second] {
    expect shown_total(tab) == "£16,670,000"
    expect ["Understage pit", "Quiet basement"].all(it => is_uncharged_with_no_suggestion(tab, it))
  }
}

test "a piece that a must needs names the must, and has no suggestion until that's switched" {
  tab = open_tab("/")
  expect way_without(tab, "Rigging grid")
    == ["No suggestion, since a must needs it: Acoustic canopy."]
  expect not tab.is_visible("Go without Rigging grid")
  tab.click("Switch Acoustic canopy")
  expect way_without(tab, "Rigging grid")
    == ["Cut Concert lighting.", "Saves £1,070,000 and loses 8 points."]
  expect tab.is_visible("Go without Rigging grid")
}

test "a piece that several musts need names them all" {
  var board = small_hall()
  board.move("Lights", :must, none)
  expect way_without(open_board(board), "Grid")
    == ["No suggestion, since musts need it: Hall and Lights."]
}

test "a suggestion lights up its cards, the bar and the drawing, until it's left" {
  tab = open_tab("/")
  button = "Go without Understage pit"
  if each(true, false) { tab.hover(button) } else { tab.focus(button) }
  expect tab.texts(css(".feature.lit h3")) == ["Stage lift", "Extra seating"]
  expect tab.texts(css(".proposed .version-name")) == ["Fallback: Portable staging"]
  expect tab.count(css(".piece.lit")) == 3 and tab.count(css(".hall .lit")) == 3
  tab.click("Budget")
  expect tab.count(css(".lit")) == 0
}

// This uses the keyboard, since the next row's suggestion would move under a pointer and light up.
test "a suggestion that's followed leaves nothing lit" {
  tab = open_tab("/")
  tab.focus("Go without Understage pit")
  expect tab.count(css(".feature.lit")) == 2
  tab.press("enter")
  expect shown_total(tab) == "£18,820,000" and tab.count(css(".lit")) == 0
}

test "a double click doesn't also follow the suggestion that moves under the pointer" {
  tab = open_tab("/")
  tab.resize(1280, 800)
  tab.double_click("Go without Understage pit")
  expect shown_total(tab) == "£18,820,000"
}

test "a suggestion fits a phone, upright or on its side, and has its card's whole width" {
  (width, height, least) = each((390, 800, 300.0), (844, 390, 140.0))
  tab = open_tab("/")
  tab.resize(width, height)
  expect not tab.overflows_horizontally(css("html, .ledger, .way"))
  for box in tab.bounding_boxes(css(".way")) {
    expect box.width >= least and box.x + box.width <= F64(width)
  }
}

test "a long name wraps in its column, and isn't cut off" {
  name = "W".repeat(80)
  tab = open_board(board_of(5, [feature(name, :could, 5, 3, needs: [name])], [groundwork(name, 7)]))
  tab.resize(each(360, 900), 800)
  expect not tab.overflows_horizontally(css(".ledger, .ledger tbody tr > *, .ledger .link, .way"))
}
