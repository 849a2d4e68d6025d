import ./generators { MixedSketch, Recipe }
import ./plain_model { PlainMix, least_loss, possible_mixes }

test "on a few dozen features, a search that ran in full finds a mix that loses the least" (
  recipe: Recipe,
) {
  set_time_limit(120s)
  board = each(recipe.board(), recipe.mixed_board())
  least = least_loss(board) else return
  found = most_valuable(board)
  if not found.is_best { return }
  mix = PlainMix { cuts: found.mix.cuts, switches: found.mix.switches }
  expect mix.loss(board) == least and found.loss == least
}

// `plans` breaks a tie by this.
test "a search that ran in full finds the cheapest of the mixes that lose the least" (
  sketch: MixedSketch,
) {
  board = sketch.board()
  fitting = possible_mixes(board).filter(mix => mix.total(board) <= board.budget)
  best = fitting.map(mix => (mix.loss(board), mix.total(board))).min() else return
  found = most_valuable(board)
  mix = PlainMix { cuts: found.mix.cuts, switches: found.mix.switches }
  expect found.is_best and (mix.loss(board), mix.total(board)) == best
}
