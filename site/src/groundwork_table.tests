import test_tabs { BrowserTab, css, open_tab, role }
import ./driving { on_card, open_board, shown_total }
import ./samples { small_hall }

with test_tabs

fn rows(tab: BrowserTab) -> List<Text> {
  tab.texts(css(".groundwork tbody tr:has(.link) > *")).chunks(4).map(cells => cells.join(" | "))
}

test "the table says what needs each piece of groundwork, and whether it's charged" {
  tab = open_board(small_hall())
  tab.click("Cut Lights")
  expect rows(tab) == [
    "Pit | £400 | Seats, Lift | Below the line",
    "Grid | £80 | Hall | Funded",
    "Dome | £900 | Nothing in the design | Not charged",
  ]
}

test "a new cost for shared groundwork changes the total once" {
  tab = open_board(small_hall())
  tab.click("Edit groundwork Pit")
  tab.type("Cost", "1k")
  tab.click("Save groundwork")
  expect shown_total(tab) == "£2,240"
  expect on_card(tab, "Seats", ".need > *") == ["Pit", "£1,000"]
}

test "new groundwork needs its own name and a cost, and isn't charged until it's needed" {
  tab = open_board(small_hall())
  tab.click("Add groundwork")
  tab.click("Save groundwork")
  expect tab.texts(css(".field small"))
    == ["Give it a name.", "Write a whole amount, like 450,000 or 1.2m."]
  tab.type("Groundwork name", " pit ")
  tab.type("Cost", "50")
  tab.click("Save groundwork")
  expect tab.texts(css(".field small")) == ["That name is already on the board."]
  tab.type("Groundwork name", "Drain")
  tab.press("enter")
  expect rows(tab).last() == "Drain | £50 | Nothing in the design | Not charged"
  expect shown_total(tab) == "£1,640"
}

test "deleted groundwork leaves the cards, and Undo brings it back" {
  tab = open_board(small_hall())
  tab.click("Edit groundwork Pit")
  tab.click("Delete")
  expect shown_total(tab) == "£1,240" and on_card(tab, "Seats", ".need").is_empty()
  tab.click("Undo")
  expect shown_total(tab) == "£1,640"
}

test "Escape asks before it throws away what was typed" {
  tab = open_board(small_hall())
  tab.click("Edit groundwork Pit")
  tab.press("escape")
  expect tab.count(role(:dialog)) == 0

  tab.click("Edit groundwork Pit")
  tab.type("Cost", "7")
  tab.press("escape")
  tab.click("Keep editing")
  expect tab.value("Cost") == "7"
  tab.press("escape")
  tab.click("Discard")
  expect tab.count(role(:dialog)) == 0 and shown_total(tab) == "£1,640"
}

test "two tabs that edit different fields of some groundwork both keep their work" {
  first = open_board(small_hall())
  second = open_tab("/")
  for tab in [first, second] { tab.click("Edit groundwork Pit") }
  first.type("Groundwork name", "Well")
  second.type("Cost", "500")
  (early, late) = each((first, second), (second, first))
  early.click("Save groundwork")
  expect late.has_text(role(:dialog), "This has changed since you opened it.")
  late.click("Save groundwork")
  expect rows(first).first() == "Well | £500 | Seats, Lift | Below the line"
}

test "groundwork that another tab has deleted isn't brought back" {
  first = open_board(small_hall())
  second = open_tab("/")
  for tab in [first, second] { tab.click("Edit groundwork Pit") }
  second.click("Delete")
  first.click("Save groundwork")
  expect first.is_visible("This has been deleted since you opened it, so it wasn't saved.")
  expect rows(second).size == 2 and not first.is_visible("Delete")
}
