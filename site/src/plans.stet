// Whole plans for bringing the design within its budget.
import ./board { Board }
import ./costing { ids_of }
import ./funding { funding_line, musts_total }
import ./search { most_valuable, usual_width }
import ./suggestions { Suggestion, negotiable, suggest }

pub type Approach =
  | least_loss   // No plan that fits loses less value.
  | less_loss    // It beats the line, but the board was too tangled to rule out a better plan.
  | at_the_line  // It cuts what's below the funding line.
  | only_musts   // Nothing fits, and this comes closest.

pub data Plan { approach: Approach, suggestion: Suggestion }

// There are no plans if the design fits, or if it has nothing but musts.
pub fn plans(board: Board, width: Size = usual_width) -> List<Plan> {
  if board.total() <= board.budget or negotiable(board).is_empty() { return [] }

  below = suggest(board, ids_of(funding_line(board).below))
  if musts_total(board) > board.budget {
    return [Plan { approach: :only_musts, suggestion: below }]
  }

  found = most_valuable(board, width: width)
  searched = suggest(board, ids_of(negotiable(board)).filter(id => not found.kept.has(id)))
  line_plan = Plan { approach: :at_the_line, suggestion: below }
  if searched.quote.value_lost() >= below.quote.value_lost() { return [line_plan] }

  approach: Approach = if found.is_best { :least_loss } else { :less_loss }
  [Plan { approach, suggestion: searched }, line_plan]
}
