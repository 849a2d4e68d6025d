import test_tabs { css }
import ./driving { open_board }
import ./samples { pit_or_beam, saved_text }

with test_tabs

test "a press does nothing if its card changes before it's let go" {
  tab = open_board(pit_or_beam())
  var newer = pit_or_beam()
  newer.switch("Lift")
  tab.hover("Switch Lift")
  tab.pointer_down()
  tab.store(:local, "board", saved_text(newer))
  tab.pointer_up()
  expect tab.stored(:local, "board") == saved_text(newer)
  expect tab.texts(css(".toast")) == ["The page had just changed, so that press did nothing. ×"]

  tab.click("Switch Lift")
  expect tab.stored(:local, "board") == saved_text(pit_or_beam())
}
