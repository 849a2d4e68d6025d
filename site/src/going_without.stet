// How the design could go without one piece of groundwork.
import ./board { Board }
import ./costing { Feature, Groundwork, ids_of }
import ./suggestions { Suggestion, suggest }

// No suggestion touches a must, and the piece would still be charged if only the other cards went.
// So a piece that a must needs has no suggestion.
pub type Prospect = not_charged | needed_by_musts(List<Feature>) | possible(Suggestion)

pub fn going_without(board: Board, work: Groundwork) -> Prospect {
  users = board.features.filter(card => card.relies_on(work.id))
  if users.is_empty() { return :not_charged }

  musts = users.filter(card => card.priority == :must)
  if not musts.is_empty() { return :needed_by_musts(musts) }

  // A card that would still need the piece once switched has no other way to do without it.
  cuts = users.filter(card => card.treated(:switch).uses(work.id))
  switches = users.filter(card => not card.treated(:switch).uses(work.id))
  :possible(suggest(board, ids_of(cuts), switches: ids_of(switches)))
}
