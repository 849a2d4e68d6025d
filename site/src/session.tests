import json
import test_tabs { BrowserTab, css, open_tab }
import ./driving {
  cards_in, carry, open_board, running_total, save_unheard, shown_total, type_budget,
}
import ./samples { feature, small_hall }
import ./saved_board { SavedBoard }

with test_tabs

test "a group is undone and redone as one step" {
  tab = open_board(small_hall())
  tab.click("Cut Bar")
  tab.click("Cut Seats and Lift together")
  expect running_total(tab) == "£1,120 of £1,500"
  tab.click("Undo")
  expect cards_in(tab, "cut") == ["Bar"]
  tab.press("ctrl+z")
  expect shown_total(tab) == "£1,640" and tab.is_disabled("Undo")
  tab.press("ctrl+shift+z")
  tab.click("Redo")
  expect shown_total(tab) == "£1,120" and tab.is_disabled("Redo")
}

test "undoing a budget updates its field, and a budget that's the same isn't a step" {
  tab = open_board(small_hall())
  type_budget(tab, "2000")
  type_budget(tab, "2k")
  tab.click("Undo")
  expect tab.value("Budget") == "£1,500" and tab.is_disabled("Undo")
}

test "two tabs share the board, and neither can undo the other's work" {
  first = open_board(small_hall())
  second = open_tab("/")
  first.click("Cut Lift")
  second.click("Cut Seats")
  expect second.is_visible("Cut Seats, which saved £420.")
  expect shown_total(first) == "£1,190" and first.is_disabled("Undo")
}

test "a held card survives another tab's change" {
  first = open_board(small_hall())
  second = open_tab("/")
  carry(first, "Lift", ["up"])
  second.click("Cut Lights")
  first.press("space")
  expect cards_in(first, "should") == ["Lift"] and cards_in(first, "cut") == ["Lights"]
}

fn add_shop_unheard(tab: BrowserTab) {
  text = tab.stored(:local, "board") else panic("the board is saved")
  var newer = (json.try_decode<SavedBoard>(text) else panic("it can be read")).open().board
  newer.save_feature(feature("Shop", :could, 7, 1))
  save_unheard(tab, newer)
}

test "Undo doesn't erase another tab's work that this tab hasn't heard of" {
  tab = open_board(small_hall())
  tab.click("Cut Bar")
  add_shop_unheard(tab)
  tab.click("Undo")
  expect cards_in(tab, "could") == ["Seats", "Shop"] and cards_in(tab, "cut") == ["Bar"]
  expect tab.is_visible("Another tab has changed the board, so there's nothing to undo or redo.")
  expect tab.is_disabled("Undo") and tab.is_disabled("Redo")
}

table Change | clicks: List<Text> {
  undo       | ["Undo"]
  redo       | ["Redo"]
  cut        | ["Cut Lights"]
  group      | ["Cut Seats and Lift together"]
  restore    | ["Restore Bar"]
  form       | ["Edit Lift", "Save feature"]
  delete     | ["Edit Lift", "Delete"]
  groundwork | ["Edit groundwork Pit", "Delete"]
  currency   | ["Board menu", "Currency sign", "€ Euros"]
}

test "whatever is changed, and then undone or redone, another tab's unheard work is kept" {
  set_time_limit(120s)
  tab = open_board(small_hall())
  for step in ["Cut Bar", "Cut Lights", "Undo"] { tab.click(step) }
  add_shop_unheard(tab)
  for step in each(Change.all).clicks { tab.click(step) }
  for key in ["ctrl+z", "ctrl+z", "ctrl+y"] {
    expect (tab.stored(:local, "board") else "").contains("Shop")
    tab.press(key)
  }

  expect cards_in(tab, "could").has("Shop")
}

test "the browser asks before leaving only while a change couldn't be saved" {
  tab = open_board(small_hall())
  tab.set_storage_full(true)
  tab.click("Cut Bar")
  tab.set_storage_full(false)
  tab.click("Cut Lift")
  tab.reload()
  expect cards_in(tab, "cut") == ["Lift", "Bar"] and tab.browser_messages().is_empty()

  tab.set_storage_full(true)
  tab.click("Cut Lights")
  tab.reload()
  expect tab.browser_messages() == ["Leave site?"]
}
