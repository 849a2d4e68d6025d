// How the design could go without one piece of groundwork.
import ./board { Board }
import ./costing { Feature, Groundwork, Id, exact_points, ids_of }
import ./suggestions { Suggestion, suggest }

// No suggestion touches a must, and the piece would still be charged if only the other cards went.
// So a piece that a must needs has no suggestion.
pub type Prospect = not_charged | needed_by_musts(List<Feature>) | possible(Suggestion)

// What going without a piece should do to one card.
spec fn card_without(card: Feature, work: Groundwork) -> Feature {
  if not card.relies_on(work.id) { return card }
  if not card.is_switched and card.fallback is some(fallback) and not fallback.needs.has(work.id) {
    Feature { ..card, is_switched: true }
  } else {
    Feature { ..card, is_cut: true }
  }
}

pub fn going_without(board: Board, work: Groundwork) -> Prospect {
  spec is_needed = any card in board.features { card.relies_on(work.id) }
  spec must_needs_it = any card in board.features {
    card.relies_on(work.id) and card.priority == :must
  }

  claim (result is :not_charged) == not is_needed
  claim (result is :possible(_)) == (is_needed and not must_needs_it)
  claim if result is :possible(suggestion) {
    identical(suggestion.quote.outcome(board), board.features.map(card => card_without(card, work)))
  }

  claim if result is :possible(suggestion) {
    suggestion.quote.value_lost()
      == exact_points(board.features) - exact_points(suggestion.quote.outcome(board))
  }

  // So `follow` leaves the piece uncharged, or else refuses.
  claim if result is :possible(suggestion) and board.groundwork.has(work) {
    suggestion.quote.freed.has(work)
  }

  users = board.features.filter(card => card.relies_on(work.id))
  if users.is_empty() { return :not_charged }

  musts = users.filter(card => card.priority == :must)
  if not musts.is_empty() { return :needed_by_musts(musts) }

  :possible(way_without(board, work))
}

fn way_without(board: Board, work: Groundwork) -> Suggestion {
  proved require every card in board.features {
    not card.relies_on(work.id) or card.priority != :must
  }

  claim identical(result.quote.outcome(board), board.features.map(card => card_without(card, work)))
  claim result.quote.value_lost()
    == exact_points(board.features) - exact_points(result.quote.outcome(board))
  claim result.quote.lists_all_it_frees(board)
  claim every card in result.quote.outcome(board) { not card.relies_on(work.id) }

  // A card is cut if switching it wouldn't help, and a cut card isn't switched as well.
  cuts = ids_where(board, card => card.relies_on(work.id) and card.treated(:switch).uses(work.id))
  switches = ids_where(board, card => card.relies_on(work.id))
  suggest(board, cuts, switches: switches)
}

fn ids_where(board: Board, is_chosen: pure fn(Feature) -> Bool) -> List<Id> {
  claim every card in board.features { result.has(card.id) == is_chosen(card) }

  ids_of(board.features.filter(is_chosen))
}
