import test_tabs { BrowserTab, css, open_tab, wait }
import ./board { Board }
import ./driving { cards_in, open_board, running_total, save_heard, save_unheard, shown_total }
import ./example { example_board }
import ./money { Money }
import ./samples { pit_or_beam, saved_text }

with test_tabs

// Presses on a page that's changing. test/busy_page.py has those on one that's too busy to draw.

test "a press does nothing if its card changes before it's let go" {
  tab = open_board(pit_or_beam())
  var newer = pit_or_beam()
  newer.switch("Lift")
  tab.hover("Switch Lift")
  tab.pointer_down()
  save_heard(tab, newer)
  tab.pointer_up()
  expect tab.stored(:local, "board") == saved_text(newer)
  expect tab.texts(css(".toast")) == ["The page had just changed, so that press did nothing. ×"]

  tab.click("Switch Lift")
  expect tab.stored(:local, "board") == saved_text(pit_or_beam())
}

test "a tab that was hidden during a change, and so drew no frames, takes presses again" {
  first = open_tab("/")
  second = open_tab("/")
  first.hide()
  second.click("Cut Pipe organ")
  wait(1m)
  first.show()
  first.click("Cut Stage lift")
  expect cards_in(first, "cut") == ["Pipe organ", "Stage lift", "Plaza fountain"]
}

test "a press that drops a card isn't said to have done nothing" {
  tab = open_board(pit_or_beam())
  place = css("[aria-label=Lift] h3")
  match each("drag", "click", "tap") {
    "drag" => tab.drag("Move Seats", place)
    "click" => for target in ["Move Seats", place] { tab.click(target) }
    else => for target in ["Move Seats", place] { tab.tap(target) }
  }

  expect cards_in(tab, "could").is_empty() and tab.count(css(".toast")) == 0
}

// Presses while the budget changes.

const first_plan = "Follow this plan: Lose the least value"
const other_budget = "That plan was for another budget, so nothing was cut or switched. ×"

fn open_plans(width: Int, height: Int) -> BrowserTab {
  tab = open_tab("/")
  tab.resize(width, height)
  tab.click("Fit the budget")
  tab
}

fn example_with(budget: Money) -> Board {
  var board = example_board()
  board.budget = budget
  board
}

// The ways that a budget can change after a person has read a button, and before it acts.
type Race =
  | typed_then_click
  | typed_then_tap
  | unheard_then_click
  | unheard_then_enter
  | heard_under_mouse
  | heard_under_space

fn press_in_race(tab: BrowserTab, button: Str, race: Race, budget: Money) {
  match race {
    :typed_then_click => {
      tab.type("Budget", "{budget}")
      tab.click(button)
    }
    :typed_then_tap => {
      tab.type("Budget", "{budget}")
      tab.tap(button)
    }
    :unheard_then_click => {
      save_unheard(tab, example_with(budget))
      tab.click(button)
    }
    :unheard_then_enter => {
      save_unheard(tab, example_with(budget))
      tab.press_in(button, "enter")
    }
    :heard_under_mouse => {
      tab.hover(button)
      tab.pointer_down()
      save_heard(tab, example_with(budget))
      tab.pointer_up()
    }
    :heard_under_space => {
      tab.focus(button)
      tab.key_down("space")
      save_heard(tab, example_with(budget))
      tab.key_up("space")
    }
  }
}

fn expect_no_card_changed(tab: BrowserTab, budget: Money) {
  expect running_total(tab) == "£20,400,000 of £{budget.with_commas()}"
  expect cards_in(tab, "cut") == ["Plaza fountain"]
}

// The budgets leave the first plan the same, change it, and leave no plan at all.
test "however and whenever the budget changes, a plan that was shown before it changes no card" {
  set_time_limit(120s)
  (race, budget) = (each(Race.all), Money(each(16_750_000, 15_000_000, 25_000_000)))
  tab = open_plans(1024, 768)
  press_in_race(tab, first_plan, race, budget)
  expect_no_card_changed(tab, budget)

  // Another tab's change may take the button from under a press, which then ends on nothing.
  if race is not :heard_under_mouse | :heard_under_space or budget == 16_750_000 {
    expect tab.texts(css(".toast")) == [other_budget]
  }
}

test "either plan is refused in a wide window or on a phone, where the plans are laid out differently" {
  (width, height, race, budget, button) = each(
    (1440, 900, Race.typed_then_click, 17_100_000, first_plan),
    (1440, 900, Race.typed_then_click, 18_000_000, "Cut these: Cut at the line"),
    (390, 800, Race.typed_then_tap, 17_500_000, first_plan),
  )
  tab = open_plans(width, height)
  press_in_race(tab, button, race, Money(budget))
  expect_no_card_changed(tab, Money(budget))
  expect tab.texts(css(".toast")) == [other_budget]
}

test "once a plan has been refused, the new budget's plan can be followed" {
  tab = open_plans(1024, 768)
  press_in_race(tab, first_plan, :typed_then_click, 15_000_000)
  expect tab.texts(css(".offer :is(.real dd, footer span)"))[..2]
    == ["£5,770,000", "Loses 22 points"]
  tab.click(first_plan)
  expect shown_total(tab) == "£14,630,000"
}

test "a plan is followed, as one step, if what's typed leaves the budget as it was" {
  tab = open_plans(1280, 800)
  tab.type("Budget", each("16.8m", "lots"))
  tab.click(first_plan)
  expect running_total(tab) == "£16,700,000 of £16,800,000"
  tab.click("Undo")
  expect running_total(tab) == "£20,400,000 of £16,800,000" and tab.is_disabled("Undo")
}

test "a new budget doesn't stop a button whose saving doesn't depend on it" {
  set_time_limit(120s)
  (button, total) = each(
    ("Cut Pipe organ", "£18,500,000"),
    ("Cut Stage lift and Extra seating together", "£18,400,000"),
  )
  tab = open_tab("/")
  press_in_race(tab, button, each(Race.all), 15_000_000)
  expect running_total(tab) == "{total} of £15,000,000"
}

test "going without a piece enters a typed budget first, as a step of its own" {
  tab = open_tab("/")
  tab.type("Budget", "15m")
  tab.click("Go without Understage pit")
  expect running_total(tab) == "£18,820,000 of £15,000,000"
  tab.click("Undo")
  expect running_total(tab) == "£20,400,000 of £15,000,000"
  tab.click("Undo")
  expect running_total(tab) == "£20,400,000 of £16,800,000"
}

test "cutting the ticked cards enters a typed budget too" {
  tab = open_tab("/")
  for name in ["Roof terrace", "Solar panels"] { tab.click("Try cutting {name}") }
  tab.type("Budget", "15m")
  tab.click("Cut the ticked cards")
  expect running_total(tab) == "£18,750,000 of £15,000,000"
}
