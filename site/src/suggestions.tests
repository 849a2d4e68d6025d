import ./samples { Sketch, plain_total, possible_cuts, small_hall }

test "a must is left out of a suggestion, however far over budget the musts are" {
  suggestion = suggest(small_hall(budget: 0), ["Hall", "Lights"])
  expect suggestion.quote.ids() == ["Lights"]
  expect suggestion.quote.saving == 40
}

test "a suggestion isn't followed once one of its features has become a must" {
  var board = small_hall()
  suggestion = suggest(board, ["Lift", "Seats"])
  board.move("Lift", :must, none)
  expect not follow(edit board, suggestion)
  expect board.column(:cut).is_empty()
}

test "a fresh suggestion is always followed" (sketch: Sketch) {
  for ids in possible_cuts(sketch.board()) {
    var board = sketch.board()
    expect follow(edit board, suggest(sketch.board(), ids))
    expect board.total() == plain_total(sketch.board(), without: ids)
  }
}
