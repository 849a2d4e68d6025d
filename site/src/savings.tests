import ./samples { Sketch, plain_total, small_hall }

test "one feature alone doesn't free the groundwork that it shares" {
  lift = quote(small_hall(), ["Lift"])
  expect lift.saving == 30 and lift.freed.is_empty()
}

test "together, the features that share groundwork free it" {
  both = quote(small_hall(), ["Lift", "Seats"])
  expect both.saving == 450 and both.value_lost() == 9
  expect both.freed.map(work => work.name) == ["Pit"]
  expect savings_alone(small_hall(), ["Lift", "Seats"]) == 50
}

test "the last feature that needs groundwork carries all of it, coming or going" {
  var board = small_hall()
  board.cut(["Lift"])
  expect quote(board, ["Seats"]).saving == 420
  expect board.cost_to_restore("Lift") == 30
  board.cut(["Seats"])
  expect board.cost_to_restore("Lift") == 430
}

test "a feature that's named twice, already cut or unknown saves nothing more" {
  var board = small_hall()
  board.cut(["Bar"])
  found = quote(board, ["Lift", "Lift", "Bar", "Moat"])
  expect found.saving == 30 and found.ids() == ["Lift"]
}

test "a quote is the change in the plain total" (sketch: Sketch, picks: [Bool; 9]) {
  var board = sketch.board()
  ids = ids_of(board.features.filter(feature => picks[feature.id[1] - '0']))
  (before, saving) = (plain_total(board), quote(board, ids).saving)
  board.cut(ids)
  expect saving == before - plain_total(board)
}

test "a fresh quote is always accepted" (sketch: Sketch, picks: [Bool; 9]) {
  var board = sketch.board()
  shown = quote(board, ids_of(board.features.filter(feature => picks[feature.id[1] - '0'])))
  expect accept(edit board, shown)
}

test "a quote is refused once its saving or its features have changed" {
  var board = small_hall()
  (seats, bar) = (quote(board, ["Seats"]), quote(board, ["Bar"]))
  board.cut(["Lift"])
  board.move("Bar", :must, none)
  expect not accept(edit board, seats) and not accept(edit board, bar)
  expect board.total() == 1_610
}
