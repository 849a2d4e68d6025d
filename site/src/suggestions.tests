import ./generators { MixedSketch, Sketch }
import ./plain_model { plain_total, possible_cuts, possible_mixes }
import ./samples { pit_or_beam, small_hall }

test "a must is left out of a suggestion, however far over budget the musts are" {
  suggestion = suggest(small_hall(budget: 0), ["Hall", "Lights"])
  expect suggestion.quote.cut_ids() == ["Lights"]
  expect suggestion.quote.saving == 40
}

test "a suggestion isn't followed once one of its features has become a must" {
  var board = small_hall()
  suggestion = suggest(board, ["Lift", "Seats"])
  board.move("Lift", :must, none)
  expect not follow(edit board, suggestion)
  expect board.column(:cut).is_empty()
}

test "a fresh suggestion is always followed" (sketch: Sketch) {
  for ids in possible_cuts(sketch.board()) {
    var board = sketch.board()
    expect follow(edit board, suggest(sketch.board(), ids))
    expect board.total() == plain_total(sketch.board(), without: ids)
  }
}

test "a fresh suggestion of cuts and switches saves and loses what the plain model says" (
  sketch: MixedSketch,
  pick: u16,
) {
  var board = sketch.board()
  mixes = possible_mixes(board)
  mix = mixes[Int(pick) % mixes.size]
  suggestion = suggest(board, mix.cuts, switches: mix.switches)
  expect (suggestion.quote.cut_ids(), suggestion.quote.switch_ids()) == (mix.cuts, mix.switches)
  expect suggestion.quote.saving == plain_total(board) - mix.total(board)
  expect suggestion.quote.value_lost() == mix.loss(board)
  expect follow(edit board, suggestion)
  expect plain_total(board) == mix.total(sketch.board())
}

test "a suggestion doesn't switch a must, a card that it cuts, or one that's switched already" {
  var board = pit_or_beam()
  expect suggest(board, ["Seats"], switches: ["Hall", "Lift", "Seats"]).quote.switch_ids()
    == ["Lift"]
  board.move("Lift", :must, none)
  board.switch("Seats")
  expect suggest(board, [], switches: ["Lift", "Seats"]).quote.switches.is_empty()
}

test "a suggestion isn't followed once a card that it switches has changed" {
  var board = pit_or_beam()
  suggestion = suggest(board, [], switches: ["Lift", "Seats"])
  match each(0..3) {
    0 => board.move("Lift", :must, none)
    1 => board.switch("Lift")
    else => board.cut_and_switch(["Lift"], [])
  }

  before = copy board
  expect not follow(edit board, suggestion) and board == before
}
