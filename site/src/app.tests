import test_tabs { css, open_tab }
import ./driving { cards_in, open_board, unfunded }
import ./samples { board_of, feature, groundwork }

with test_tabs

test "a first visit opens on a concert hall that's over budget" {
  tab = open_tab("/")
  expect cards_in(tab, "must")
    == ["Auditorium", "Acoustic canopy", "Step-free foyer", "Dressing rooms"]
  expect unfunded(tab).first() == "Rehearsal room"
}

test "the page fits a phone, even with a long name and the largest costs" {
  name = "W".repeat(80)
  features = [
    feature(name, :could, 999_999_999_999, 1, needs: [name]),
    feature("B", :could, 0, 1, needs: [name]),
  ]
  tab = if each(true, false) {
    open_tab("/")
  } else {
    open_board(board_of(5, features, [groundwork(name, 999_999_999_999)]))
  }

  tab.resize(360, 800)
  expect not tab.overflows_horizontally(css("html"))
}
