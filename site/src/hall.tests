import test_tabs { BrowserTab, css, open_tab }
import ./driving { open_board }
import ./samples { small_hall }

with test_tabs

fn drawn_as(tab: BrowserTab, class: Str) -> List<Part> {
  Part.all.filter(part => tab.count(css(".hall .{class}[data-part={part.name}]")) == 1)
}

test "the pit is filled in only when the last feature that needs it is cut" {
  tab = open_tab("/")
  expect tab.count(css(".hall [data-part]")) == Part.all.size
  tab.click("Cut Stage lift")
  expect drawn_as(tab, "gone") == [:stage_lift, :fountain]
  tab.click("Cut Extra seating")
  expect drawn_as(tab, "gone") == [:pit, :stage_lift, :seating, :fountain]
}

test "pointing at a group lights up what would go" {
  tab = open_tab("/")
  tab.hover(css(".offer", showing: "Roof terrace"))
  expect drawn_as(tab, "lit") == [:roof, :terrace, :solar]
}

test "a board with nothing to draw has no drawing" {
  expect open_board(small_hall()).count(css(".hall")) == 0
}
