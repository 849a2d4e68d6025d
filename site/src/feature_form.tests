import test_tabs { BoundingBox, BrowserTab, css, open_tab, role }
import ./driving { cards_in, on_card, open_board, shown_total }
import ./samples { pit_or_beam, small_hall }

with test_tabs

test "a new feature that shares groundwork adds only its own cost" {
  tab = open_board(small_hall())
  tab.click("Add feature")
  tab.type("Name", " Trapdoor ")
  tab.type("Own cost, without groundwork", "£25")
  tab.type(css("input[type=range]"), "2")
  tab.click(role(:button, "Could"))
  tab.type(css("#needs"), "pi")
  tab.click(role(:option, "Pit · £400"))
  tab.click("Save feature")
  expect cards_in(tab, "could") == ["Seats", "Bar", "Trapdoor"]
  expect on_card(tab, "Trapdoor", ".facts > span") == ["£25", "Value 2"]
  expect shown_total(tab) == "£1,665"
  expect tab.texts(css(".offer dd")) == ["£75", "£475"]
}

test "groundwork can be made without leaving a half-filled feature" {
  tab = open_board(small_hall())
  tab.click("Edit Bar")
  tab.type("Name", "Wine bar")
  tab.click("New groundwork")
  tab.type("Groundwork name", "Cellar")
  tab.type("Cost", "200")
  tab.click("Save groundwork")
  tab.click("Save feature")
  expect on_card(tab, "Wine bar", ".effect") == ["Cut saves £270 with Cellar"]
  expect shown_total(tab) == "£1,840"
}

test "a feature with a taken name or a bad cost isn't saved, and Cancel forgets it" {
  tab = open_board(small_hall())
  tab.click("Add feature")
  tab.type("Name", "LIFT")
  tab.type("Own cost, without groundwork", "5")
  tab.click("Save feature")
  expect tab.texts(css(".field small")) == ["That name is already on the board."]
  tab.type("Name", "Shop")
  tab.type("Own cost, without groundwork", "-5")
  tab.click("Save feature")
  expect tab.texts(css(".field small")) == ["Write a whole amount, like 450,000 or 1.2m."]
  tab.click("Cancel")
  expect tab.is_disabled("Undo")
  tab.click("Add feature")
  expect tab.value("Name") == ""
}

test "an edit keeps a card's rank, unless it changes its column" {
  tab = open_board(small_hall())
  tab.click("Edit Lights")
  tab.type("Own cost, without groundwork", "45")
  tab.click("Save feature")
  tab.click("Edit Seats")
  tab.click(role(:button, "Should"))
  tab.click("Save feature")
  expect cards_in(tab, "should") == ["Lights", "Lift", "Seats"] and shown_total(tab) == "£1,645"
}

test "a deleted feature is gone from every column" {
  tab = open_board(small_hall())
  tab.click("Edit Bar")
  tab.click("Delete")
  expect tab.texts(css(".feature h3")) == ["Hall", "Lights", "Lift", "Seats"]
  expect shown_total(tab) == "£1,570"
}

const changed_note = "This has changed since you opened it. Only what you edit here will be saved."

test "renaming a feature doesn't undo another tab's cut of it" {
  first = open_tab("/")
  second = open_tab("/")
  first.click("Edit Stage lift")
  expect not first.is_visible(changed_note)
  second.click("Cut Stage lift")
  expect first.is_visible(changed_note)
  first.type("Name", "Piano lift")
  first.click("Save feature")
  for tab in [first, second] {
    expect shown_total(tab) == "£20,020,000"
    expect cards_in(tab, "cut") == ["Piano lift", "Plaza fountain"]
  }
}

// The first tab has Lift's form open.
fn two_tabs() -> (BrowserTab, BrowserTab) {
  first = open_board(small_hall())
  first.click("Edit Lift")
  (first, open_tab("/"))
}

test "two tabs that edit different fields of a feature both keep their work" {
  (first, second) = two_tabs()
  second.click("Edit Lift")
  first.type("Name", "Hoist")
  second.type("Own cost, without groundwork", "35")
  second.click(role(:button, "Must"))
  for tab in each([first, second], [second, first]) { tab.click("Save feature") }
  expect cards_in(first, "must") == ["Hall", "Hoist"] and shown_total(first) == "£1,645"
}

test "a feature that another tab has deleted isn't brought back" {
  (first, second) = two_tabs()
  second.click("Edit Lift")
  second.click("Delete")
  first.type("Name", "Hoist")
  first.click("Save feature")
  expect first.is_visible("This has been deleted since you opened it, so it wasn't saved.")
  expect first.value("Name") == "Hoist" and not first.is_visible("Delete")
  expect cards_in(second, "should") == ["Lights"]
}

test "groundwork that another tab has deleted isn't needed again" {
  (first, second) = two_tabs()
  first.type(css("#needs"), "do")
  first.click(role(:option, "Dome · £900"))
  for name in ["Pit", "Dome"] {
    second.click("Edit groundwork {name}")
    second.click("Delete")
  }

  first.type("Name", "Hoist")
  first.click("Save feature")
  expect on_card(second, "Hoist", ".effect") == ["Cut saves £30"]
  saved = first.stored(:local, "board") else panic("the board is saved")
  expect saved.contains("Grid") and not saved.contains("Pit") and not saved.contains("Dome")
}

test "a part of the drawing that another tab has just taken is refused" {
  (first, second) = two_tabs()
  second.click("Edit Bar")
  for tab in [first, second] { tab.type("In the drawing", "Café") }
  for tab in [second, first] { tab.click("Save feature") }
  expect first.is_visible("Something else has just taken that part of the drawing.")
  first.type("In the drawing", "Stage lift")
  first.click("Save feature")
  expect second.attribute(css("[data-part=cafe]"), "data-tip") == "Bar"
  expect second.attribute(css("[data-part=stage_lift]"), "data-tip") == "Lift"
}

test "the browser asks before leaving only while a form has something typed in it" {
  (button, field) = each(("Add feature", "Name"), ("Edit groundwork Pit", "Cost"))
  tab = open_board(small_hall())
  tab.click(button)
  tab.reload()
  tab.click(button)
  tab.type(field, "7")
  tab.click("Cancel")
  tab.reload()
  expect tab.browser_messages().is_empty()

  tab.click(button)
  tab.type(field, "7")
  tab.reload()
  expect tab.browser_messages() == ["Leave site?"]
}

const full_slider = ".fields > label input[type=range]"
const fallback_slider = ".fallback-fields input[type=range]"

test "a feature is given a fallback, with groundwork of its own, and starts in full" {
  tab = open_board(small_hall())
  tab.click("Edit Lift")
  tab.click("It has a fallback")
  tab.type("Fallback's name", " Ramp ")
  tab.type("Fallback's own cost", "1k")
  tab.type(css(fallback_slider), "2")
  tab.type(css("#fallback-needs"), "gr")
  tab.click(role(:option, "Grid · £80"))
  tab.click("New groundwork for the fallback")
  tab.type("Groundwork name", "Slab")
  tab.type("Cost", "7")
  tab.click("Save groundwork")
  tab.click("Save feature")
  expect on_card(tab, "Lift", ":is(.version-name > *, .facts > span, .need, .switch p)") == [
    "Full version", "In use", "£30", "Value 5", "Pit £400",
    "Fallback: Ramp", "£1,000", "Value 2", "Grid £80", "Slab £7",
    "Switch adds £977",
  ]
  expect shown_total(tab) == "£1,640"
}

test "a fallback with a blank name or a bad cost isn't saved, and a new one isn't worth too much" {
  tab = open_board(small_hall())
  tab.click("Edit Lift")
  tab.type(css(full_slider), "3")
  tab.click("It has a fallback")
  tab.type("Fallback's name", " ")
  tab.click("Save feature")
  expect tab.texts(css(".field small"))
    == ["Give it a name.", "Write a whole amount, like 450,000 or 1.2m."]
  expect tab.is_disabled("Undo") and tab.value(css(fallback_slider)) == "3"
  expect tab.is_focused("Fallback's name")
}

test "a save that would leave the fallback worth more is refused, with the reason" {
  (slider, typed, reason) = each(
    (full_slider, "4", "Hoist is worth 5 and the full version 4"),
    (fallback_slider, "7", "Hoist is worth 7 and the full version 6"),
  )
  tab = open_board(pit_or_beam(is_switched: true))
  tab.click("Edit Lift")
  tab.type(css(slider), typed)
  tab.click("Save feature")
  expect tab.texts(css("form .alert"))
    == ["A fallback can't be worth more than the full version. {reason}, so this wasn't saved."]
  expect tab.is_disabled("Undo") and tab.is_focused(css("form .alert"))
}

test "removing a fallback that's in use puts the card back in full" {
  tab = open_board(pit_or_beam(is_switched: true))
  tab.click("Edit Lift")
  tab.click("It has a fallback")
  tab.click("Save feature")
  expect shown_total(tab) == "£590" and on_card(tab, "Lift", ".version").is_empty()
  tab.click("Edit groundwork Beam")
  tab.click("Delete")
  expect shown_total(tab) == "£490" and on_card(tab, "Seats", ".need") == ["Pit £300"]
}

test "a form that was open while another tab switched the card doesn't undo that" {
  (is_switched, total) = each((false, "£575"), (true, "£590"))
  first = open_board(pit_or_beam(is_switched: is_switched))
  second = open_tab("/")
  first.click("Edit Lift")
  second.click("Switch Lift")
  expect first.is_visible(changed_note)
  first.type("Fallback's own cost", "25")
  first.click("Save feature")
  expect on_card(second, "Lift", ".own-cost") == ["£60", "£25"] and shown_total(second) == total
}

test "a fallback that another tab has removed isn't brought back by editing it" {
  first = open_board(pit_or_beam())
  second = open_tab("/")
  for tab in [first, second] { tab.click("Edit Lift") }
  for step in ["It has a fallback", "Save feature"] { second.click(step) }
  first.type("Own cost, without groundwork", "65")
  first.type("Fallback's name", "Winch")
  first.click("Save feature")
  expect first.has_text(css("form .alert"), "The fallback has been removed")
  for step in ["It has a fallback", "Save feature"] { first.click(step) }
  expect on_card(second, "Lift", ".own-cost") == ["£65"]
}

fn lies_within(inner: BoundingBox, outer: BoundingBox) -> Bool {
  inner.x >= outer.x
    and inner.y >= outer.y
    and inner.x + inner.width <= outer.x + outer.width
    and inner.y + inner.height <= outer.y + outer.height
}

fn is_in_view(tab: BrowserTab, target: Str, width: Int, height: Int) -> Bool {
  window = BoundingBox { x: 0.0, y: 0.0, width: F64(width), height: F64(height) }
  box = tab.bounding_box(target)
  lies_within(box, window) and lies_within(box, tab.bounding_box(role(:dialog)))
}

test "a tall form's buttons stay in view, and each of its fields scrolls clear of them" {
  (width, height) = each((1440, 900), (390, 800), (844, 390))
  tab = open_tab("/")
  tab.resize(width, height)
  tab.click("Edit Pipe organ")
  controls = css(".fields :is(input, select, button)")
  var was_clear = List.filled(tab.count(controls), false)
  for step in 0..12 {
    expect ["Save feature", "Cancel"].all(button => is_in_view(tab, button, width, height))
    (pane, buttons) = (tab.bounding_box(css(".fields")), tab.bounding_box(css("form footer")))
    for at, box in tab.bounding_boxes(controls) {
      if lies_within(box, pane) and not box.overlaps(buttons) { was_clear[at] = true }
    }

    expect step > 0 or was_clear.has(false)
    tab.scroll_by(css(".fields"), 0.0, 100.0)
  }

  expect not was_clear.has(false)
}

test "a tall form's notice is in view beside its buttons" {
  first = open_tab("/")
  second = open_tab("/")
  first.resize(390, 800)
  first.click("Edit Pipe organ")
  second.click("Switch Pipe organ")
  expect [css("form .alert"), "Save feature"].all(target => is_in_view(first, target, 390, 800))
}

const pick_or_clear = "Pick a piece from the list, or clear the text."

test "groundwork that's typed and not picked keeps the form open, until it's picked" {
  tab = open_tab("/")
  tab.click("Add feature")
  tab.type("Name", "Orchestra lift")
  tab.type("Own cost, without groundwork", "100k")
  tab.type(css("#needs"), "Understage pit")
  tab.press("tab")
  tab.click("Save feature")
  expect tab.texts(css(".field small")) == [pick_or_clear] and shown_total(tab) == "£20,400,000"
  expect ["Name", "Own cost, without groundwork", css("#needs")].map(field => tab.value(field))
    == ["Orchestra lift", "100k", "Understage pit"]

  tab.click(css("#needs"))
  tab.click(role(:option, "Understage pit · £1,400,000"))
  tab.click("Save feature")
  expect shown_total(tab) == "£20,500,000"
  for name in ["Stage lift", "Extra seating"] { tab.click("Try cutting {name}") }
  expect tab.texts(css(".tray strong")) == ["£600,000"]
}

// The message is within the fields' pane, next to this field, and clear of its list.
fn expect_message_beside(tab: BrowserTab, field: Str) {
  message = css(".field:has({field}) small")
  expect tab.texts(css(".field small")) == [pick_or_clear] and tab.is_focused(css(field))
  for target in [message, css(field)] {
    expect lies_within(tab.bounding_box(target), tab.bounding_box(css(".fields")))
  }

  // This fails if anything covers it.
  tab.point_at(message, 20.0, 8.0)
}

test "groundwork that isn't on the board is refused in view, unless its fallback is turned off" {
  set_time_limit(120s)
  (width, height) = each((1440, 900), (390, 800), (844, 390))
  tab = open_tab("/")
  tab.resize(width, height)
  tab.click("Edit Pipe organ")
  tab.type(css("#needs"), "Crane")
  tab.press("enter")
  expect_message_beside(tab, "#needs")

  tab.type(css("#needs"), "")
  tab.type(css("#fallback-needs"), "Crane")
  tab.press("enter")
  expect_message_beside(tab, "#fallback-needs")
  tab.press("tab")
  tab.scroll_by(css(".fields"), 0.0, -2_000.0)
  tab.click("Save feature")
  expect_message_beside(tab, "#fallback-needs")

  for step in ["It has a fallback", "Save feature"] { tab.click(step) }
  expect tab.count(role(:dialog)) == 0 and on_card(tab, "Pipe organ", ".version").is_empty()
  expect on_card(tab, "Pipe organ", ".need") == ["Choir gallery £600,000"]
}

const text_fields = "dialog input:not([type=range], [type=checkbox], [type=hidden])"

// Tabs from the form's first text field to a later one.
fn go_to_field(tab: BrowserTab, place: Int) {
  for _ in 0..place {
    tab.press("tab")
    while tab.count(css("{text_fields}:focus")) == 0 { tab.press("tab") }
  }
}

// It finds the fields on the page, so it covers any that are added later.
test "whatever field is typed in, a form saves it, or else stays open and says why" {
  set_time_limit(120s)
  (opener, saver) = each(("Edit Lift", "Save feature"), ("Edit groundwork Pit", "Save groundwork"))
  tab = open_board(pit_or_beam())
  tab.click(opener)
  field = css("{text_fields}:focus")
  for place in 0..tab.count(css(text_fields)) {
    go_to_field(tab, place)
    typed = if place == 0 { tab.value(field) + "7" } else { "7" }
    tab.type(field, typed)
    tab.press("tab")
    tab.click(saver)
    if tab.count(role(:dialog)) > 0 {
      expect tab.value(field) == typed and tab.texts(css("dialog [role=alert]")).size == 1
    } else {
      tab.click(if place == 0 { "{opener}7" } else { opener })
      go_to_field(tab, place)
      expect tab.value(field).ends_with(typed)
    }

    tab.click("Cancel")
    tab.press("ctrl+z")
    tab.click(opener)
  }
}

test "Enter on a match picks it, and spaces alone don't keep the form open" {
  tab = open_board(small_hall())
  tab.click("Edit Bar")
  tab.type(css("#needs"), "dome")
  tab.press("enter")
  tab.type(css("#needs"), each("  ", "\u{a0}"))
  tab.press("enter")
  expect on_card(tab, "Bar", ".need") == ["Dome £900"]
}

test "text in a fallback's groundwork field is gone once the fallback is turned off and on" {
  tab = open_board(pit_or_beam())
  tab.click("Edit Lift")
  tab.type(css("#fallback-needs"), "Crane")
  if each(true, false) { tab.press("enter") }
  for step in ["It has a fallback", "It has a fallback"] { tab.click(step) }
  expect tab.value(css("#fallback-needs")) == "" and not tab.is_visible(pick_or_clear)
  tab.click("Save feature")
  expect tab.count(role(:dialog)) == 0
}

test "Escape asks before it loses groundwork that's typed and not picked" {
  tab = open_board(small_hall())
  tab.click("Edit Bar")
  tab.type(css("#needs"), "Crane")
  for key in ["tab", "escape"] { tab.press(key) }
  tab.click("Keep editing")
  expect tab.value(css("#needs")) == "Crane"
}

test "Escape doesn't ask about spaces, or about text that went with its fallback" {
  tab = open_board(small_hall())
  tab.click("Edit Bar")
  tab.type(css("#needs"), "  ")
  tab.click("It has a fallback")
  tab.type(css("#fallback-needs"), "Crane")
  tab.click("It has a fallback")
  tab.press("escape")
  expect tab.count(css("dialog")) == 0
}
