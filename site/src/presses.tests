import test_tabs { css, open_tab, wait }
import ./driving { cards_in, open_board, running_total, save_heard }
import ./samples { pit_or_beam, saved_text }

with test_tabs

test "a press does nothing if its card changes before it's let go" {
  tab = open_board(pit_or_beam())
  var newer = pit_or_beam()
  newer.switch("Lift")
  tab.hover("Switch Lift")
  tab.pointer_down()
  save_heard(tab, newer)
  tab.pointer_up()
  expect tab.stored(:local, "board") == saved_text(newer)
  expect tab.texts(css(".toast")) == ["The page had just changed, so that press did nothing. ×"]

  tab.click("Switch Lift")
  expect tab.stored(:local, "board") == saved_text(pit_or_beam())
}

test "a tab that was hidden during a change, and so drew no frames, takes presses again" {
  first = open_tab("/")
  second = open_tab("/")
  first.hide()
  second.click("Cut Pipe organ")
  wait(1m)
  first.show()
  first.click("Cut Stage lift")
  expect cards_in(first, "cut") == ["Pipe organ", "Stage lift", "Plaza fountain"]
}

test "a press that drops a card isn't said to have done nothing" {
  tab = open_board(pit_or_beam())
  place = css("[aria-label=Lift] h3")
  match each("drag", "click", "tap") {
    "drag" => tab.drag("Move Seats", place)
    "click" => for target in ["Move Seats", place] { tab.click(target) }
    else => for target in ["Move Seats", place] { tab.tap(target) }
  }

  expect cards_in(tab, "could").is_empty() and tab.count(css(".toast")) == 0
}

test "going without a piece enters a typed budget first, as a step of its own" {
  tab = open_tab("/")
  tab.type("Budget", "15m")
  tab.click("Go without Understage pit")
  expect running_total(tab) == "£18,820,000 of £15,000,000"
  tab.click("Undo")
  expect running_total(tab) == "£20,400,000 of £15,000,000"
  tab.click("Undo")
  expect running_total(tab) == "£20,400,000 of £16,800,000"
}

test "cutting the ticked cards enters a typed budget too" {
  tab = open_tab("/")
  for name in ["Roof terrace", "Solar panels"] { tab.click("Try cutting {name}") }
  tab.type("Budget", "15m")
  tab.click("Cut the ticked cards")
  expect running_total(tab) == "£18,750,000 of £15,000,000"
}

test "a plan is followed, as one step, if what's typed leaves the budget as it was" {
  tab = open_tab("/")
  tab.click("Fit the budget")
  tab.type("Budget", each("16.8m", "lots"))
  tab.click("Follow this plan: Lose the least value")
  expect running_total(tab) == "£16,700,000 of £16,800,000"
  tab.click("Undo")
  expect running_total(tab) == "£20,400,000 of £16,800,000" and tab.is_disabled("Undo")
}
