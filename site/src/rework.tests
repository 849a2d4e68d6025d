import ./costing { ids_of }
import ./samples { Recipe, least_loss, plain_total }
import ./savings { quote }

// With nine pieces of groundwork or fewer, it has time to try every outline.
test "starting from a cut of everything, it finds one that fits and loses the least" (
  recipe: Recipe,
) {
  set_time_limit(120s)
  board = recipe.board()
  least = least_loss(board) else return
  everything = quote(board, ids_of(negotiable(board)))
  found = quote(board, reworked(board, everything) else everything.ids())
  expect plain_total(board, without: found.ids()) <= board.budget and found.value_lost() == least
  expect reworked(board, found) is none
}
