import test_tabs { BrowserTab, css, open_tab }
import ./costing { Feature, Groundwork }
import ./driving { open_board, save_heard }
import ./samples { small_hall }

with test_tabs

fn drawn_as(tab: BrowserTab, class: Str) -> List<Part> {
  Part.all.filter(part => tab.count(css(".hall .{class}[data-part={part.name}]")) == 1)
}

test "the pit is filled in only when the last feature that needs it is cut" {
  tab = open_tab("/")
  expect tab.count(css(".hall [data-part]")) == Part.all.size
  tab.click("Cut Stage lift")
  expect drawn_as(tab, "gone") == [:stage_lift, :fountain]
  tab.click("Cut Extra seating")
  expect drawn_as(tab, "gone") == [:pit, :stage_lift, :seating, :fountain]
}

test "pointing at a group lights up what would go" {
  tab = open_tab("/")
  tab.hover(css(".offer", showing: "Roof terrace"))
  expect drawn_as(tab, "lit") == [:roof, :terrace, :solar]
}

test "pointing at a part lights up its card, and the groundwork that cutting it would free" {
  tab = open_tab("/")
  lift = css(".hall [data-part=stage_lift]")
  tab.hover(lift)
  expect tab.texts(css(".feature.lit h3")) == ["Stage lift"]
  expect tab.count(css(".piece.lit")) == 1 and drawn_as(tab, "lit") == [:stage_lift]

  tab.click("Cut Extra seating")
  tab.hover(lift)
  expect tab.count(css(".piece.lit")) == 2 and drawn_as(tab, "lit") == [:pit, :stage_lift]
  tab.hover("Budget")
  expect tab.count(css(".lit")) == 0
}

test "a board with nothing to draw has no drawing" {
  expect open_board(small_hall()).count(css(".hall")) == 0
}

test "a feature or groundwork can be given any part of its kind that's free" {
  tab = open_board(small_hall())
  tab.click("Edit Bar")
  tab.type("In the drawing", "Café")
  tab.click("Save feature")
  tab.click("Edit groundwork Dome")
  tab.type("In the drawing", "Roof trusses")
  tab.click("Save groundwork")
  expect tab.attribute(css("[data-part=cafe]"), "data-tip") == "Bar"
  expect tab.attribute(css("[data-part=roof]"), "data-tip") == "Dome: not in the design"

  tab.click("Edit Lift")
  offered = ["stage_lift", "cafe", "pit"].map(part => tab.count(css("option[value={part}]")))
  expect offered == [1, 0, 0]
}

test "a feature or groundwork that's renamed keeps its part" {
  tab = open_tab("/")
  tab.click("Edit Pipe organ")
  tab.type("Name", "Great organ")
  tab.click("Save feature")
  tab.click("Edit groundwork Understage pit")
  tab.type("Groundwork name", "Orchestra pit")
  tab.click("Save groundwork")
  expect tab.attribute(css("[data-part=organ]"), "data-tip") == "Great organ"
  expect tab.attribute(css("[data-part=pit]"), "data-tip") == "Orchestra pit"
}

test "groundwork is drawn even if no feature is" {
  tab = open_board(small_hall())
  tab.click("Edit groundwork Pit")
  tab.type("In the drawing", "Pit")
  tab.click("Save groundwork")
  expect tab.count(css(".hall [data-part=pit]")) == 1
}

test "any part is drawn when it's the only one that's chosen" {
  tab = open_board(small_hall())
  for part in Part.all {
    var board = small_hall()
    if part.is_groundwork {
      board.save_groundwork(Groundwork { ..board.groundwork[0], part })
    } else {
      board.save_feature(Feature { ..board.features[0], part })
    }

    save_heard(tab, board)
    expect tab.count(css(".hall [data-part]")) == 1
    expect tab.count(css(".hall [data-part={part.name}]")) == 1
  }
}

test "a switched part is drawn apart from a full one and a cut one" {
  tab = open_tab("/")
  expect drawn_as(tab, "switched").is_empty()
  tab.click("Switch Pipe organ")
  expect drawn_as(tab, "switched") == [:organ] and drawn_as(tab, "gone") == [:fountain]
  expect tab.attribute(css("[data-part=organ]"), "data-tip")
    == "Pipe organ: switched to Digital organ"
  tab.click("Cut Choir stalls")
  tab.click("Cut Pipe organ")
  expect drawn_as(tab, "switched").is_empty()
  expect drawn_as(tab, "gone") == [:gallery, :organ, :choir, :fountain]
}
