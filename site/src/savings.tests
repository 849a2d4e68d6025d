import ./generators { MixedSketch, Sketch }
import ./plain_model { plain_total }
import ./samples { small_hall }

test "one feature alone doesn't free the groundwork that it shares" {
  lift = quote(small_hall(), ["Lift"])
  expect lift.saving == 30 and lift.freed.is_empty()
}

test "together, the features that share groundwork free it" {
  both = quote(small_hall(), ["Lift", "Seats"])
  expect both.saving == 450 and both.value_lost() == 9
  expect both.freed.map(work => work.name) == ["Pit"]
  expect savings_alone(small_hall(), ["Lift", "Seats"]) == 50
}

test "the last feature that needs groundwork carries all of it, coming or going" {
  var board = small_hall()
  board.cut_and_switch(["Lift"], [])
  expect quote(board, ["Seats"]).saving == 420
  expect board.cost_to_restore("Lift") == 30
  board.cut_and_switch(["Seats"], [])
  expect board.cost_to_restore("Lift") == 430
}

test "a feature that's named twice, already cut or unknown saves nothing more" {
  var board = small_hall()
  board.cut_and_switch(["Bar"], [])
  found = quote(board, ["Lift", "Lift", "Bar", "Moat"])
  expect found.saving == 30 and found.cut_ids() == ["Lift"]
}

test "a quote is the change in the plain total" (sketch: Sketch, picks: [Bool; 9]) {
  var board = sketch.board()
  ids = ids_of(board.features.filter(feature => picks[feature.id[1] - '0']))
  (before, saving) = (plain_total(board), quote(board, ids).saving)
  board.cut_and_switch(ids, [])
  expect saving == before - plain_total(board)
}

test "a fresh quote is always accepted" (sketch: Sketch, picks: [Bool; 9]) {
  var board = sketch.board()
  shown = quote(board, ids_of(board.features.filter(feature => picks[feature.id[1] - '0'])))
  expect accept(edit board, shown)
}

test "a quote is refused once its saving or its features have changed" {
  var board = small_hall()
  (seats, bar) = (quote(board, ["Seats"]), quote(board, ["Bar"]))
  board.cut_and_switch(["Lift"], [])
  board.move("Bar", :must, none)
  expect not accept(edit board, seats) and not accept(edit board, bar)
  expect board.total() == 1_610
}

test "what a cut card adds is the rise in the plain total" (sketch: Sketch) {
  var board = sketch.board()
  for card in sketch.board().column(:cut) {
    (before, shown) = (plain_total(board), board.cost_to_restore(card.id))
    board.restore(card.id)
    expect shown == plain_total(board) - before
    expect board.feature(card.id) == Feature { ..card, is_cut: false }
  }
}

test "each alone counts the groundwork that a card frees by itself" {
  var board = small_hall()
  board.cut_and_switch(["Lift"], [])
  expect savings_alone(board, ["Seats", "Bar"]) == 420 + 70
}

test "cards never save less together than each alone" (sketch: Sketch, picks: [Bool; 9]) {
  board = sketch.board()
  found = quote(board, ids_of(board.features.filter(feature => picks[feature.id[1] - '0'])))
  expect 0 <= savings_alone(board, found.cut_ids()) <= found.saving
}

test "a fresh switch is accepted, changes the plain total as quoted, and can be switched back" (
  sketch: MixedSketch,
) {
  var board = sketch.board()
  for card in sketch.board().features.filter(it => it.fallback is not none) {
    shown = switch_quote(board, card)
    expect accept_switch(edit board, shown)
    expect board.feature(card.id) == Feature { ..card, is_switched: not card.is_switched }
    expect shown.saving == plain_total(sketch.board()) - plain_total(board)
    expect not accept_switch(edit board, shown)
    board.switch(card.id)
    expect board == sketch.board()
  }
}
