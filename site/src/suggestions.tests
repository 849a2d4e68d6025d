import ./samples { small_hall }

test "a must is left out of a suggestion, however far over budget the musts are" {
  suggestion = suggest(small_hall(budget: 0), ["Hall", "Lights"])
  expect suggestion.quote.ids() == ["Lights"]
  expect suggestion.quote.saving == 40
}

test "a suggestion isn't followed once one of its features has become a must" {
  var board = small_hall()
  suggestion = suggest(board, ["Lift", "Seats"])
  board.move("Lift", :must, none)
  expect not follow(edit board, suggestion)
  expect board.column(:cut).is_empty()
}
