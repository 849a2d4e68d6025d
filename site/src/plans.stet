// Whole plans for bringing the design within its budget.
import ./board { Board }
import ./costing { Id, ids_of }
import ./funding { funding_line, musts_total }
import ./search { most_valuable, usual_width }
import ./suggestions { Suggestion, negotiable, suggest }

pub type Approach =
  | least_loss   // No plan that fits loses less value.
  | less_loss    // It beats the line, but the board was too tangled to rule out a better plan.
  | at_the_line  // It cuts what's below the funding line.
  | only_musts   // Nothing fits, and this comes closest.

pub data Plan { approach: Approach, suggestion: Suggestion }

// There are no plans if the design fits, or if it has nothing but musts.
pub fn plans(board: Board, width: Size = usual_width) -> List<Plan> {
  if board.total() <= board.budget or negotiable(board).is_empty() { return [] }

  below = suggest(board, ids_of(funding_line(board).below))
  if musts_total(board) > board.budget {
    return [Plan { approach: :only_musts, suggestion: below }]
  }

  found = most_valuable(board, width: width)
  searched = trimmed(board, ids_of(negotiable(board)).filter(id => not found.kept.has(id)))
  past_the_line = trimmed(board, below.quote.ids())
  line_plan = Plan { approach: :at_the_line, suggestion: below }
  is_search_better = searched.quote.value_lost() < past_the_line.quote.value_lost()
  if not is_search_better and past_the_line == below { return [line_plan] }

  approach: Approach = if found.is_best { :least_loss } else { :less_loss }
  suggestion = if found.is_best or is_search_better { searched } else { past_the_line }
  [Plan { approach, suggestion }, line_plan]
}

// Suggests the proposed cuts, less those that the money left over would pay for. A search that's
// cut short can leave a lot. The features that cost least for their value are put back first.
fn trimmed(board: Board, proposed: [Id]) -> Suggestion {
  // A proposal isn't trusted to fit. If it doesn't, this starts from just the musts.
  offered = negotiable(board).filter(feature => proposed.has(feature.id))
  does_fit = board.total_without(ids_of(offered)) <= board.budget
  candidates = if does_fit { offered } else { negotiable(board) }

  var cuts = ids_of(candidates)
  for feature in candidates.sorted_by(it => it.cost / it.value) {
    fewer = cuts.filter(id => id != feature.id)
    if board.total_without(fewer) <= board.budget { cuts = fewer }
  }

  suggest(board, cuts)
}
