import random
import test_tabs { BrowserTab, css, open_tab }
import ./board { Board }
import ./costing { Priority }
import ./driving { cards_in, on_card, open_board, row_of, running_total, shown_total, unfunded }
import ./money { parse_money }
import ./plain_model { plain_total }
import ./samples { board_of, feature, groundwork, with_fallback }

with test_tabs

test "a first visit opens on a concert hall that's over budget" {
  tab = open_tab("/")
  expect cards_in(tab, "must")
    == ["Auditorium", "Acoustic canopy", "Step-free foyer", "Dressing rooms"]
  expect unfunded(tab).first() == "Rehearsal room"
}

test "README.md's example brings the hall within its budget, as it says" {
  tab = open_tab("/")
  expect running_total(tab) == "£20,400,000 of £16,800,000"
  expect tab.texts(css(".summary h2")) == ["£3,600,000 over budget"]
  expect on_card(tab, "Stage lift", ".effect") == ["Cut saves £380,000"]
  expect on_card(tab, "Extra seating", ".effect") == ["Cut saves £220,000"]
  expect tab.texts(css(".offer:first-child :is(h3, .real dd, button)"))
    == ["Stage lift and Extra seating", "£2,000,000", "Cut both"]
  tab.click("Cut Stage lift and Extra seating together")
  expect shown_total(tab) == "£18,400,000"
  expect on_card(tab, "Pipe organ", ".switch p") == ["Switch saves £1,700,000"]
  tab.click("Switch Pipe organ")
  expect shown_total(tab) == "£16,700,000" and tab.is_visible("78 of 92")
  expect tab.texts(css(".summary h2")) == ["£100,000 to spare"]
}

test "the page fits a phone, even with a long name and the largest costs" {
  name = "W".repeat(80)
  features = [
    feature(name, :could, 999_999_999_999, 1, needs: [name]),
    with_fallback(feature("A", :could, 0, 1), name, 999_999_999_999, 1, needs: [name]),
    feature("B", :could, 0, 1, needs: [name]),
  ]
  tab = if each(true, false) {
    open_tab("/")
  } else {
    open_board(board_of(5, features, [groundwork(name, 999_999_999_999)]))
  }

  tab.resize(360, 800)
  expect not tab.overflows_horizontally(css("html"))
}

fn amount_in(texts: [Text]) -> Int {
  [text] = texts else panic("expected one amount, and found {texts.size}")
  parse_money(text) else panic("{text} isn't an amount")
}

fn total(tab: BrowserTab) -> Int { amount_in([shown_total(tab)]) }

// Seven features share four pieces of groundwork. The budget rises with the seed, from nothing.
fn tangled_board(seed: Size) -> Board {
  var dice = random.new(seed)
  works = List.filled_by(4, at => groundwork("w{at}", 100 + dice.below(200)))
  features = List.filled_by(7, at => {
    needs = List.filled_by(1 + dice.below(2), _ => "w{dice.below(4)}")
    priority: Priority = if at == 0 { :must } else if at < 4 { :should } else { :could }
    feature("f{at}", priority, dice.below(60), 1 + dice.below(10), needs: needs)
  })

  board_of(seed * 180, features, works)
}

// Presses each offer's button in turn, and undoes it.
fn check_offers(tab: BrowserTab) {
  (before, musts) = (total(tab), cards_in(tab, "must"))
  for at, saving in tab.texts(css(".offer .real dd")) {
    tab.click(css(".offer:nth-of-type({at + 1}) button"))
    expect before - total(tab) == amount_in([saving])
    expect cards_in(tab, "must") == musts
    tab.click("Undo")
  }
}

// A run takes seconds, so this tries a few boards and leaves the thousands to the rules' own tests.
test "each saving that's shown is the change in the total that's shown" {
  set_time_limit(120s)
  board = tangled_board(each(0..6))
  tab = open_board(board)
  before = total(tab)
  expect before == plain_total(board)

  for name in cards_in(tab, "should") + cards_in(tab, "could") {
    saving = amount_in(on_card(tab, name, ".effect strong"))
    tab.click("Cut {name}")
    expect before - total(tab) == saving
    expect amount_in(on_card(tab, name, ".effect strong")) == saving
    tab.click("Restore {name}")
  }

  check_offers(tab)
  tab.click("Fit the budget")
  expect tab.count(css(".offer")) > 0 or before <= board.budget
  check_offers(tab)
}

// That board, with fallbacks for its first five features.
fn tangled_board_with_fallbacks(seed: Size) -> Board {
  var board = tangled_board(seed), dice = random.new(seed)
  for card in copy board.features[..5] {
    needs: List<Text> = ["w{dice.below(4)}"]
    board.save_feature(
      with_fallback(card, "Spare", dice.below(40), max(card.value - 1, 1), needs: needs)
    )
  }

  board
}

test "what each switch or plan is shown to save or add is the change in the total that's shown" {
  set_time_limit(120s)
  board = tangled_board_with_fallbacks(each(1, 3, 5))
  tab = open_board(board)
  tab.click("Fit the budget")
  check_offers(tab)
  for card in board.features[..5] {
    (before, shown) = (total(tab), amount_in(on_card(tab, card.name, ".switch strong")))
    adds = on_card(tab, card.name, ".switch p")[0].starts_with("Switch adds")
    tab.click("Switch {card.name}")
    expect total(tab) - before == if adds { shown } else { -shown }
  }

  expect total(tab) == plain_total(board, switching: ["f0", "f1", "f2", "f3", "f4"])
  check_offers(tab)
}

test "what going without a piece is shown to save or add is the change in the total that's shown" {
  set_time_limit(120s)
  tab = open_board(tangled_board_with_fallbacks(each(1, 3, 5)))
  (before, musts) = (total(tab), cards_in(tab, "must"))
  pieces = tab.texts(css(".groundwork tr:has(.way) .link"))
  expect not pieces.is_empty()
  for name in pieces {
    row = row_of(name)
    shown = amount_in(tab.texts(css("{row} strong")))
    adds = tab.texts(css("{row} footer p"))[0].starts_with("Adds")
    tab.click("Go without {name}")
    expect total(tab) - before == if adds { shown } else { -shown }
    expect tab.texts(css("{row} .status")) == ["Not charged"] and cards_in(tab, "must") == musts
    tab.click("Undo")
  }
}

test "clicking and typing at random never breaks the page" {
  set_time_limit(120s)
  open_tab("/").run_random_steps(150)
}

test "leaving a bad budget by a click doesn't move what's being clicked" {
  tab = open_tab("/")
  tab.resize(1280, 800)
  place = tab.bounding_box("Fit the budget")
  tab.type("Budget", each("lots", "5"))
  tab.click("Fit the budget")
  expect tab.bounding_box("Fit the budget") == place
}

test "no field for an amount takes a decimal comma" {
  set_time_limit(120s)
  (opener, field) = each(
    (none, "Budget"),
    (some("Edit Pipe organ"), "Own cost, without groundwork"),
    (some("Edit Pipe organ"), "Fallback's own cost"),
    (some("Edit groundwork Understage pit"), "Cost"),
  )
  tab = open_tab("/")
  if opener is some(button) { tab.click(button) }
  for typed in ["0,750m", "1,250m", "€1,250M", "0,750k", "0,750"] {
    tab.type(field, typed)
    tab.press("enter")
    expect tab.stored(:local, "board") is none and tab.attribute(field, "aria-invalid") == "true"
  }

  tab.type(field, "0")
  tab.press("enter")
  expect tab.is_enabled("Undo") and tab.count(css("[aria-invalid=true]")) == 0
}
