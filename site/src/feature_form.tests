import test_tabs { css, role }
import ./driving { cards_in, on_card, open_board, shown_total }
import ./samples { small_hall }

with test_tabs

test "a new feature that shares groundwork adds only its own cost" {
  tab = open_board(small_hall())
  tab.click("Add feature")
  tab.type("Name", " Trapdoor ")
  tab.type("Own cost, without groundwork", "£25")
  tab.type(css("input[type=range]"), "2")
  tab.click(role(:button, "Could"))
  tab.type(css("#needs"), "pi")
  tab.click(role(:option, "Pit · £400"))
  tab.click("Save feature")
  expect cards_in(tab, "could") == ["Seats", "Bar", "Trapdoor"]
  expect on_card(tab, "Trapdoor", ".facts > span") == ["£25", "Value 2"]
  expect shown_total(tab) == "£1,665"
  expect tab.texts(css(".offer dd")) == ["£75", "£475"]
}

test "groundwork can be made without leaving a half-filled feature" {
  tab = open_board(small_hall())
  tab.click("Edit Bar")
  tab.type("Name", "Wine bar")
  tab.click("New groundwork")
  tab.type("Groundwork name", "Cellar")
  tab.type("Cost", "200")
  tab.click("Save groundwork")
  tab.click("Save feature")
  expect on_card(tab, "Wine bar", ".effect") == ["Cut saves £270 with Cellar"]
  expect shown_total(tab) == "£1,840"
}

test "a feature with a taken name or a bad cost isn't saved, and Cancel forgets it" {
  tab = open_board(small_hall())
  tab.click("Add feature")
  tab.type("Name", "LIFT")
  tab.type("Own cost, without groundwork", "5")
  tab.click("Save feature")
  expect tab.texts(css(".field small")) == ["That name is already on the board."]
  tab.type("Name", "Shop")
  tab.type("Own cost, without groundwork", "-5")
  tab.click("Save feature")
  expect tab.texts(css(".field small")) == ["Write a whole amount, like 450,000 or 1.2m."]
  tab.click("Cancel")
  expect tab.is_disabled("Undo")
  tab.click("Add feature")
  expect tab.value("Name") == ""
}

test "an edit keeps a card's rank, unless it changes its column" {
  tab = open_board(small_hall())
  tab.click("Edit Lights")
  tab.type("Own cost, without groundwork", "45")
  tab.click("Save feature")
  tab.click("Edit Seats")
  tab.click(role(:button, "Should"))
  tab.click("Save feature")
  expect cards_in(tab, "should") == ["Lights", "Lift", "Seats"] and shown_total(tab) == "£1,645"
}

test "a deleted feature is gone from every column" {
  tab = open_board(small_hall())
  tab.click("Edit Bar")
  tab.click("Delete")
  expect tab.texts(css(".feature h3")) == ["Hall", "Lights", "Lift", "Seats"]
  expect shown_total(tab) == "£1,570"
}
