import ./costing { ids_of }
import ./generators { Recipe }
import ./plain_model { least_loss, plain_total }
import ./savings { quote }

// With nine pieces of groundwork or fewer, it has time to try every outline.
test "starting from a cut of everything, it finds one that fits and loses the least" (
  recipe: Recipe,
) {
  set_time_limit(120s)
  board = each(recipe.board(), recipe.mixed_board())
  least = least_loss(board) else return
  everything = quote(board, ids_of(negotiable(board)))
  mix = reworked(board, everything) else Mix { cuts: everything.cut_ids() }
  found = quote(board, mix.cuts, switches: mix.switches)
  expect plain_total(board, without: mix.cuts, switching: mix.switches) <= board.budget
  expect found.value_lost() == least
  expect reworked(board, found) is none
}
