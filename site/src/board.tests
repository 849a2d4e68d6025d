import ./costing { ids_of }
import ./funding { ranking }
import ./generators { MixedSketch, Sketch }
import ./plain_model { plain_total }
import ./samples { feature, groundwork, pit_or_beam, small_hall, with_fallback }

test "shared groundwork is charged once, and unused groundwork not at all" {
  expect small_hall().total() == 1_640
  expect Board(0).total() == 0
}

test "groundwork is charged until the last feature that needs it has gone" {
  var board = small_hall()
  board.delete_feature("Lift")
  expect board.total() == 1_610
  board.delete_feature("Seats")
  expect board.total() == 1_190
}

test "saving replaces in place, or adds at the end" {
  var board = small_hall()
  board.save_feature(feature("Lift", :should, 35, 5, needs: ["Dome", "Dome"]))
  board.save_feature(feature("Shop", :could, 7, 1))
  board.save_groundwork(groundwork("Pit", 300))
  expect board.features.map(it => it.id) == ["Seats", "Hall", "Lights", "Lift", "Bar", "Shop"]
  expect board.total() == 1_640 + 5 + 900 + 7 - 100
}

test "deleted groundwork is no longer needed by anything" {
  var board = small_hall()
  board.delete_groundwork("Pit")
  expect board.total() == 1_240
  expect board.features.flat_map(it => it.needs) == ["Grid", "Grid"]
}

test "a name that's taken, or groundwork that isn't there, is refused" {
  var board = small_hall()
  expect board.save_feature(feature("LIFT", :could, 1, 1)) fails Refusal.name_is_taken
  expect board.save_groundwork(groundwork("pit ", 1)) fails Refusal.name_is_taken
  expect board.save_feature(feature("Lift", :could, 1, 1, needs: [
    "Pit", "Pti",
  ])) fails Refusal.unknown_groundwork
  expect board == small_hall()
  expect board.save_feature(feature("Pit", :could, 1, 1)) succeeds
}

test "the total agrees with building one feature at a time" (sketch: Sketch) {
  expect sketch.board().total() == plain_total(sketch.board())
}

test "a feature moves within its column, or to another" {
  var board = small_hall()
  board.move("Lift", :should, "Lights")
  board.move("Seats", :should, none)
  expect ids_of(board.column(:should)) == ["Lift", "Lights", "Seats"]
  expect ids_of(board.column(:could)) == ["Bar"]
  expect board.total() == 1_640
}

test "a cut feature goes back where it was, unless it's moved somewhere else" {
  var board = small_hall()
  board.cut_and_switch(["Lights", "Seats"], [])
  board.restore("Lights")
  board.move("Seats", :must, "Hall")
  expect ids_of(board.column(:should)) == ["Lights", "Lift"]
  expect ids_of(board.column(:must)) == ["Seats", "Hall"]
  expect board.column(:cut).is_empty()
}

test "moving a feature that has gone changes nothing" {
  var board = small_hall()
  board.move("Moat", each(Column.cut, Column.must), "Hall")
  expect board == small_hall()
}

test "only the groundwork of the version in use is charged" {
  expect pit_or_beam().total() == 510
  expect pit_or_beam(is_switched: true).total() == 250
}

test "with fallbacks, the total agrees with building each version in use" (sketch: MixedSketch) {
  expect sketch.board().total() == plain_total(sketch.board())
}

test "deleted groundwork is dropped from fallbacks too" {
  var board = pit_or_beam(is_switched: true)
  board.delete_groundwork("Beam")
  expect board.total() == 150
  expect board.features.filter_map(it => it.fallback).map(it => it.needs.size) == [0, 0]
  expect board.features.flat_map(it => it.needs) == ["Pit", "Pit"]
}

test "a fallback may cost anything, but can't be worth more, or need unknown groundwork" {
  var board = small_hall()
  bar = feature("Bar", :could, 70, 3)
  expect board.save_feature(with_fallback(bar, "Urn", 1, 4)) fails Refusal.fallback_is_worth_more(
    "Urn",
    4,
    3,
  )
  expect board.save_feature(with_fallback(bar, "Urn", 1, 1, needs: [
    "Pti",
  ])) fails Refusal.unknown_groundwork
  expect board.save_feature(Feature { ..bar, is_switched: true }) fails Refusal.fallback_is_gone
  expect board == small_hall()
  expect board.save_feature(with_fallback(bar, "Urn", 9_000, 3)) succeeds
}

test "cards that are moved to Cut or within it, and then restored, are ranked as they were" (
  sketch: Sketch,
  moves: List<(u8, u8?)>,
) {
  var board = sketch.board()
  for (card, before) in moves {
    board.move("f{card % 9}", :cut, before.map(at => "f{at % 9}"))
  }

  for card in sketch.board().kept() { board.restore(card.id) }
  expect ranking(board) == ranking(sketch.board())
}
