import ./funding { funding_line, musts_total }
import ./generators { MixedSketch, Recipe }
import ./plain_model { mix_of, possible_mixes }
import ./samples { small_hall }

fn trimmed_cuts(board: Board, cuts: List<Id>) -> List<Id> {
  suggestion_of(board, trimmed(board, Mix { cuts })).quote.cut_ids()
}

test "trimming puts back the best value for money first, and mends a proposal that doesn't fit" {
  expect trimmed_cuts(small_hall(budget: 1_160), ["Bar", "Lights", "Lift", "Seats"])
    == ["Seats", "Lift", "Bar"]

  // The seats go back first, and with their pit they spend the budget exactly.
  expect trimmed_cuts(small_hall(), ["Hall", "Bar"]) == ["Lights", "Lift", "Bar"]
}

test "settling leaves a poor cut fitting, losing no more, and with no better neighbor" (
  recipe: Recipe,
) {
  set_time_limit(120s)
  board = recipe.board()
  if musts_total(board) > board.budget { return }
  draft = trimmed(board, Mix { cuts: ids_of(funding_line(board).below) })
  (poor, mix) =
    (mix_of(suggestion_of(board, draft)), mix_of(suggestion_of(board, settled(board, draft))))
  expect mix.total(board) <= board.budget and mix.better_neighbors(board) == []
  expect mix == poor or mix.loss(board) < poor.loss(board)
}

test "any mix, once it's settled, fits, has no needless change, and has no better neighbor" (
  sketch: MixedSketch,
  pick: u16,
) {
  board = sketch.board()
  if musts_total(board) > board.budget { return }
  mixes = possible_mixes(board)
  start = mixes[Int(pick) % mixes.size]
  draft = settled(board, trimmed(board, Mix { cuts: start.cuts, switches: start.switches }))
  mix = mix_of(suggestion_of(board, draft))
  expect mix.total(board) <= board.budget
  expect mix.needless_changes(board) == [] and mix.better_neighbors(board) == []
  expect start.total(board) > board.budget or mix.loss(board) <= start.loss(board)
}
