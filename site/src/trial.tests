import test_tabs { css, open_tab }
import ./driving { cards_in, carry, open_board, shown_total }
import ./samples { small_hall }

with test_tabs

test "ticked cards are quoted together, and cutting them saves what was quoted" {
  tab = open_board(small_hall())
  tab.click("Try cutting Lift")
  expect tab.texts(css(".tray p")) == [
    "Cutting 1 card saves £30, and leaves £110 over budget.",
    "Frees no groundwork. Loses 5 points.",
  ]

  tab.click("Try cutting Seats")
  tab.click("Try cutting Bar")
  tab.click("Try cutting Lights")
  tab.click("Try cutting Bar")
  expect tab.texts(css(".tray p")) == [
    "Cutting 3 cards saves £490, and leaves £350 to spare.",
    "Each alone adds up to £90. Frees Pit. Loses 17 points.",
  ]
  expect shown_total(tab) == "£1,640"

  tab.click("Cut the ticked cards")
  expect shown_total(tab) == "£1,150" and tab.count(css(".tray")) == 0
}

test "a ticked card that's cut by itself or made a must leaves the trial for good" {
  tab = open_board(small_hall())
  for name in ["Lift", "Seats", "Lights"] { tab.click("Try cutting {name}") }
  tab.click("Cut Lift")
  carry(tab, "Lights", ["left", "space"])
  expect tab.texts(css(".tray strong")) == ["£420"]
  expect not tab.is_visible("Try cutting Lights")

  tab.click("Restore Lift")
  expect not tab.is_checked("Try cutting Lift") and tab.texts(css(".tray strong")) == ["£20"]
  tab.click("Clear")
  expect tab.count(css(".tray")) == 0 and not tab.is_checked("Try cutting Seats")
}

test "the keyboard lights up what a trial cut would free, as the pointer does" {
  tab = open_board(small_hall())
  for name in ["Lift", "Seats"] { tab.press_in("Try cutting {name}", "space") }
  tab.focus("Cut the ticked cards")
  expect tab.count(css(".piece.lit")) == 3
  tab.focus("Budget")
  expect tab.count(css(".lit")) == 0
}

test "whatever offers a cut lights up the same things for the keyboard as for the pointer" {
  tab = open_board(small_hall())
  for name in ["Lift", "Seats"] { tab.press_in("Try cutting {name}", "space") }
  (topic, button) = each(
    ("Cut together", "Cut the ticked cards"),
    ("Cut together", "Cut Seats and Lift together"),
    ("Fit the budget", "Cut these: Cut at the line"),
  )
  tab.press_in(topic, "enter")
  tab.focus(button)
  by_keyboard = tab.texts(css(".lit"))
  tab.focus("Budget")
  tab.hover(button)
  expect tab.texts(css(".lit")) == by_keyboard and not by_keyboard.is_empty()
}

test "the ticks only cut, and go by the version in use" {
  tab = open_tab("/")
  tab.click("Switch Pipe organ")
  for name in ["Pipe organ", "Stage lift"] { tab.click("Try cutting {name}") }
  expect tab.texts(css(".tray strong")) == ["£580,000"]
    and tab.has_text(css(".tray"), "Loses 11 points.")
  tab.click("Cut the ticked cards")
  expect cards_in(tab, "cut") == ["Pipe organ", "Stage lift", "Plaza fountain"]
  expect shown_total(tab) == "£18,120,000"
}
