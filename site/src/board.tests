import json
import ./samples { Sketch, feature, groundwork, plain_total, small_hall }

test "shared groundwork is charged once, and unused groundwork not at all" {
  expect small_hall().total() == 1_640
  expect Board(0).total() == 0
}

test "groundwork is charged until the last feature that needs it has gone" {
  var board = small_hall()
  board.delete_feature("Lift")
  expect board.total() == 1_610
  board.delete_feature("Seats")
  expect board.total() == 1_190
}

test "saving replaces in place, or adds at the end" {
  var board = small_hall()
  board.save_feature(feature("Lift", :should, 35, 5, needs: ["Dome", "Dome"]))
  board.save_feature(feature("Shop", :could, 7, 1))
  board.save_groundwork(groundwork("Pit", 300))
  expect board.features.map(it => it.id) == ["Seats", "Hall", "Lights", "Lift", "Bar", "Shop"]
  expect board.total() == 1_640 + 5 + 900 + 7 - 100
}

test "deleted groundwork is no longer needed by anything" {
  var board = small_hall()
  board.delete_groundwork("Pit")
  expect board.total() == 1_240
  expect board.features.flat_map(it => it.needs) == ["Grid", "Grid"]
}

test "a board that lists something twice can't be read" {
  saved = json.encode(small_hall())
  expect json.try_decode<Board>(saved) == small_hall()
  expect json.try_decode<Board>(saved.replace(`"id":"Dome"`, `"id":"Pit"`)) is none
  expect json.try_decode<Board>(saved.replace(`"id":"Bar"`, `"id":"Lift"`)) is none
}

test "the total agrees with building one feature at a time" (sketch: Sketch) {
  expect sketch.board().total() == plain_total(sketch.board())
}
