import test_tabs { css }
import ./driving { cards_in, on_card, open_board, save_unheard, shown_total }
import ./samples { pit_or_beam, saved_text, small_hall }

with test_tabs

test "a saving that this tab's board is too old to give is refused, and isn't announced" {
  tab = open_board(small_hall())
  var newer = small_hall()
  newer.cut_and_switch(["Lift"], [])
  save_unheard(tab, newer)
  tab.click("Cut Seats")
  expect tab.texts(css(".toast")) == ["The board has just changed, so nothing was cut. ×"]
  expect cards_in(tab, "cut") == ["Lift"] and shown_total(tab) == "£1,610"
}

test "a plan that has gone out of date is refused, and switches nothing" {
  tab = open_board(pit_or_beam())
  tab.click("Fit the budget")
  var newer = pit_or_beam()
  newer.switch("Seats")
  save_unheard(tab, newer)
  tab.click("Follow this plan: Lose the least value")
  expect tab.texts(css(".toast"))
    == ["The board has just changed, so nothing was cut or switched. ×"]
  expect shown_total(tab) == "£590"
}

test "a switch is refused if this tab hasn't heard that the card or its saving has changed" {
  tab = open_board(pit_or_beam())
  var newer = pit_or_beam()
  newer.switch(each("Lift", "Seats"))
  save_unheard(tab, newer)
  tab.click("Switch Lift")
  expect tab.texts(css(".toast")) == ["The board has just changed, so nothing was switched. ×"]
  expect tab.stored(:local, "board") == saved_text(newer)
}

test "a Restore that would add more than it shows is refused" {
  tab = open_board(small_hall())
  tab.click("Cut Lift")
  var newer = small_hall()
  newer.cut_and_switch(["Lift", "Seats"], [])
  save_unheard(tab, newer)
  expect on_card(tab, "Lift", ".effect") == ["Adds £30"]
  tab.click("Restore Lift")
  expect cards_in(tab, "cut") == ["Seats", "Lift"]
  expect tab.is_visible("The board has just changed, so nothing was restored.")
  tab.click("Restore Lift")
  expect shown_total(tab) == "£1,620"
}
