import test_tabs { BrowserTab, css, open_tab, role }
import ./driving { cards_in, carry, on_card, open_board, shown_total, unfunded }
import ./samples { small_hall }

with test_tabs

test "a card lists its cost, value, groundwork and what cutting it saves" {
  tab = open_board(small_hall())
  expect cards_in(tab, "should") == ["Lights", "Lift"]
  expect tab.texts(css(".tally")) == ["10 points", "13 points", "7 points", "0 points"]
  expect on_card(tab, "Lift", ".facts > span") == ["£30", "Value 5"]
  expect on_card(tab, "Lift", ".need > *") == ["Pit", "£400"]
  expect tab.attribute(css("[aria-label=Lift] .need"), "data-tip") == "Shared with Seats"
  expect on_card(tab, "Lift", ".effect") == ["Cut saves £30"]
  expect tab.is_visible("Cut Lift") and not tab.is_visible("Cut Hall")
}

test "the line is drawn above the first card that isn't funded" {
  tab = open_board(small_hall())
  expect tab.texts(css(".funding-line")) == ["Funding line · £380 left"]
  expect tab.texts(css(".funding-line + .feature h3")) == ["Lift"]
  expect unfunded(tab) == ["Lift", "Seats", "Bar"]
}

test "cutting and restoring change what the other cards would save" {
  tab = open_board(small_hall())
  tab.click("Cut Lift")
  expect tab.is_visible("Cut Lift, which saved £30.")
  expect on_card(tab, "Seats", ".effect") == ["Cut saves £420 with Pit"]
  expect tab.attribute(css("[aria-label=Seats] .need"), "data-tip")
    == "Nothing else in the design needs it"
  tab.click("Cut Seats")
  expect on_card(tab, "Lift", ".effect") == ["Adds £430"]
  expect unfunded(tab).is_empty()
  expect tab.texts(css(".feature[aria-label=Bar] + .funding-line")) == ["Funding line · £310 left"]

  tab.click("Restore Lift")
  tab.reload()
  expect cards_in(tab, "should") == ["Lights", "Lift"] and cards_in(tab, "cut") == ["Seats"]
}

test "the line follows a held card, and goes back if the move is called off" {
  tab = open_board(small_hall())
  carry(tab, "Lift", ["up"])
  expect tab.texts(css(".funding-line + .feature h3")) == ["Lift"]

  // A held card keeps its place in the document until it's dropped.
  expect unfunded(tab) == ["Lights", "Lift", "Seats", "Bar"]
  tab.press("escape")
  expect unfunded(tab) == ["Lift", "Seats", "Bar"]

  carry(tab, "Bar", ["left", "space"])
  expect cards_in(tab, "should") == ["Lights", "Bar", "Lift"]
  expect tab.texts(css(".funding-line")) == ["Funding line · £310 left"]
}

test "a must can be dragged to Cut by hand" {
  tab = open_board(small_hall())
  tab.drag("Move Hall", css(".lane[data-column=cut] ul"))
  expect cards_in(tab, "cut") == ["Hall"]
}

test "a double click cuts one card, and not the one that takes its place" {
  tab = open_tab("/")
  tab.double_click("Cut Extra seating")
  expect cards_in(tab, "cut") == ["Extra seating", "Plaza fountain"]
}

// Drags a card to the top or the bottom edge of another.
fn drag_beside(tab: BrowserTab, name: Str, other: Str, is_below: Bool) {
  target = css(".feature[aria-label='{other}']")
  tab.hover("Move {name}")
  tab.pointer_down()
  tab.point_at(target, 40.0, if is_below { tab.bounding_box(target).height + 4.0 } else { 2.0 })
  tab.pointer_up()
}

fn cut_by_form(tab: BrowserTab, name: Str) {
  for step in ["Edit {name}", role(:button, "Cut"), "Save feature"] { tab.click(step) }
}

type Way = dragged | keys | form | button_and_moved

test "however the top should is cut, Restore makes it the top should again" {
  set_time_limit(120s)
  tab = open_tab("/")
  tab.resize(1440, 1400)
  way = each(Way.all)
  match way {
    :dragged => drag_beside(tab, "Pipe organ", "Plaza fountain", true)
    :keys => carry(tab, "Pipe organ", ["right", "right", "down", "space"])
    :form => cut_by_form(tab, "Pipe organ")
    :button_and_moved => {
      tab.click("Cut Pipe organ")
      carry(tab, "Pipe organ", ["down", "space"])
    }
  }

  if each(true, false) { tab.reload() }
  expect way == :form or cards_in(tab, "cut") == ["Plaza fountain", "Pipe organ"]
  tab.click("Restore Pipe organ")
  expect cards_in(tab, "should")
    == ["Pipe organ", "Stage lift", "Rehearsal room", "Concert lighting", "Choir stalls"]
  expect tab.texts(css(".figures dd"))[2] == "£15,410,000"
}

test "a must is restored to its rank too, and a card that's dragged out of Cut lands where it's dropped" {
  tab = open_tab("/")
  tab.resize(1440, 1400)
  cut_by_form(tab, "Auditorium")
  tab.click("Restore Auditorium")
  expect cards_in(tab, "must").first() == "Auditorium"

  tab.click("Cut Pipe organ")
  drag_beside(tab, "Pipe organ", "Foyer café", true)
  expect cards_in(tab, "could")[2..5] == ["Foyer café", "Pipe organ", "Roof terrace"]
}

test "a cut card whose form chooses Should goes to the bottom of Should" {
  tab = open_tab("/")
  for step in ["Cut Pipe organ", "Edit Pipe organ", role(:button, "Should"), "Save feature"] {
    tab.click(step)
  }

  expect cards_in(tab, "should")
    == ["Stage lift", "Rehearsal room", "Concert lighting", "Choir stalls", "Pipe organ"]
  expect tab.texts(css(".figures dd"))[1..3] == ["£20,400,000", "£15,980,000"]
}

test "a new feature that starts in Cut costs nothing, and is restored as the last should" {
  tab = open_tab("/")
  tab.click("Add feature")
  tab.type("Name", "Box office")
  tab.type("Own cost, without groundwork", "150k")
  tab.type(css("input[type=range]"), "5")
  for step in [role(:button, "Cut"), "Save feature"] { tab.click(step) }
  expect shown_total(tab) == "£20,400,000" and tab.is_visible("90 of 97")
  expect on_card(tab, "Box office", ".effect") == ["Adds £150,000"]

  tab.click("Restore Box office")
  expect cards_in(tab, "should").last() == "Box office"
  expect shown_total(tab) == "£20,550,000" and tab.is_visible("95 of 97")
}

test "a card lands in whichever gap of Cut it's dropped in, and Undo takes it back" {
  set_time_limit(120s)
  var board = small_hall()
  board.cut_and_switch(["Seats", "Lift", "Bar"], [])
  tab = open_board(board)
  tab.resize(1440, 1400)
  name = each("Lights", "Lift")
  others = cards_in(tab, "cut").filter(other => other != name)
  for gap in 0..=others.size {
    if name == "Lift" and gap == 1 { continue }
    drag_beside(tab, name, others[max(gap - 1, 0)], gap > 0)
    expect cards_in(tab, "cut") == others[..gap] + ["{name}"] + others[gap..]
    tab.click("Undo")
    expect cards_in(tab, "cut") == ["Seats", "Lift", "Bar"]
  }
}
