import test_tabs { open_tab }
import ./driving { cards_in, unfunded }

with test_tabs

test "a first visit opens on a concert hall that's over budget" {
  tab = open_tab("/")
  expect cards_in(tab, "must")
    == ["Auditorium", "Acoustic canopy", "Step-free foyer", "Dressing rooms"]
  expect unfunded(tab).first() == "Rehearsal room"
}
