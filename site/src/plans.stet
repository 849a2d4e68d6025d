// Whole plans for bringing the design within its budget.
import ./board { Board }
import ./costing { Feature, Groundwork, Id, cost_of, ids_of }
import ./funding { exact_musts_total, funding_line, musts_total, ranking }
import ./rework { reworked }
import ./savings { Quote }
import ./search { most_valuable, no_cut_loses_less, usual_width }
import ./suggestions { Suggestion, negotiable, suggest }

part proofs/plans

pub type Approach =
  | least_loss   // No plan that fits loses less value.
  | less_loss    // It beats the line, but the board was too tangled to rule out a better plan.
  | at_the_line  // It cuts what's below the funding line.
  | only_musts   // Nothing fits, and this comes closest.

pub data Plan { approach: Approach, suggestion: Suggestion }

// The design is within its budget once these features are cut.
spec fn fits(board: Board, ids: [Id]) -> Bool { board.exact_total_without(ids) <= board.budget }

// The money that these cuts leave over wouldn't pay for this one of them.
spec fn is_needed(board: Board, ids: [Id], id: Id) -> Bool {
  not fits(board, ids.filter(other => other != id))
}

spec fn are_all_needed(board: Board, ids: [Id]) -> Bool {
  every id in ids { is_needed(board, ids, id) }
}

// The quote is up to date, its cut fits, and none of its cards could be kept.
spec fn is_trim(board: Board, cut: Quote) -> Bool {
  ids = cut.features.map(it => it.id)
  cut.total_after(board) == board.exact_total_without(ids)
    and fits(board, ids)
    and are_all_needed(board, ids)
}

// The budget wouldn't allow keeping `spared` by cutting a less valuable should or could instead.
spec fn cannot_be_swapped(board: Board, ids: [Id], spared: Feature) -> Bool {
  every other in board.features {
    if not other.is_cut
        and other.priority != :must
        and not ids.has(other.id)
        and other.value_in_use() < spared.value_in_use() {
      not fits(board, ids.filter(id => id != spared.id) + [other.id])
    }
  }
}

spec fn no_swap_loses_less(board: Board, cut: Quote) -> Bool {
  every spared in cut.features {
    cannot_be_swapped(board, cut.features.map(it => it.id), spared)
  }
}

// Keeping any one of these cards would cost something.
spec fn all_save_money(board: Board, ids: [Id]) -> Bool {
  every id in ids {
    board.exact_total_without(ids.filter(other => other != id)) > board.exact_total_without(ids)
  }
}

// There are no plans if the design fits, or if it costs no more than its musts.
pub fn plans(board: Board, width: Size = usual_width) -> List<Plan> {
  claim result.is_empty() == (board.total() <= max(board.budget, exact_musts_total(board)))

  // Every plan fits if the musts do. If they don't, the plan says so, and leaves just their cost.
  claim every plan in result {
    if exact_musts_total(board) <= board.budget {
      plan.approach != :only_musts and plan.suggestion.quote.total_after(board) <= board.budget
    } else {
      plan.approach == :only_musts
        and plan.suggestion.quote.total_after(board) == exact_musts_total(board)
    }
  }

  // The first plan cuts nothing needlessly, however soon the search gave up.
  claim if result.first() is some(first) { are_all_needed(board, first.suggestion.quote.ids()) }

  // If the musts fit, it can't be bettered by swapping one of its cards for one that it keeps.
  claim if result.first() is some(first) and exact_musts_total(board) <= board.budget {
    no_swap_loses_less(board, first.suggestion.quote)
  }

  // It doesn't give up a card for nothing, even if the budget can't be met.
  claim if result.first() is some(first) { all_save_money(board, first.suggestion.quote.ids()) }

  // No cut that fits and spares the musts loses less than the plan that's called the best.
  claim every plan in result {
    if plan.approach == :least_loss { no_cut_loses_less(board, plan.suggestion.quote.value_lost()) }
  }

  if board.total() <= max(board.budget, musts_total(board)) { return [] }

  if musts_total(board) > board.budget {
    return [Plan { approach: :only_musts, suggestion: only_musts(board) }]
  }

  below = at_the_line(board)
  found = most_valuable(board, width: width)
  searched = trimmed(board, ids_of(negotiable(board)).filter(id => not found.kept.has(id)))
  past_the_line = trimmed(board, below.quote.ids())

  // In a tie, the line's own cut comes first, and then that of a search which ran in full.
  var suggestion = if found.is_best and past_the_line != below {
    better_of(searched, past_the_line)
  } else {
    better_of(past_the_line, searched)
  }

  if not found.is_best and reworked(board, suggestion.quote) is some(ids) {
    suggestion = better_of(suggestion, trimmed(board, ids))
  }

  suggestion = after_swaps(board, suggestion)
  line_plan = Plan { approach: :at_the_line, suggestion: below }
  if suggestion == below { return [line_plan] }

  is_least = found.is_best and suggestion.quote.value_lost() == found.loss
  approach: Approach = if is_least { :least_loss } else { :less_loss }
  [Plan { approach, suggestion }, line_plan]
}

fn better_of(first: Suggestion, second: Suggestion) -> Suggestion {
  if second.quote.value_lost() < first.quote.value_lost() { second } else { first }
}

fn only_musts(board: Board) -> Suggestion {
  proved require exact_musts_total(board) > board.budget
  claim result.quote.total_after(board) == exact_musts_total(board)
  claim are_all_needed(board, result.quote.ids())
  claim all_save_money(board, result.quote.ids())

  musts = board.column(:must)
  unpaid = board.groundwork.filter(work => work.cost > 0 and not work.is_needed_by(musts))
  costly = negotiable(board).filter(feature => adds_cost(feature, unpaid))
  cuts = costly.filter(feature => adds_cost(feature.treated(:switch), unpaid))
  proof only_free_cards_are_left(board, unpaid, costly)
  proof too_few_cuts_are_all_needed(board, ids_of(costly))
  suggest(board, ids_of(cuts), switches: ids_of(costly))
}

fn adds_cost(feature: Feature, unpaid: [Groundwork]) -> Bool {
  feature.cost_in_use() > 0 or unpaid.any(work => feature.uses(work.id))
}

fn at_the_line(board: Board) -> Suggestion {
  proved require exact_musts_total(board) <= board.budget
  claim result.quote.total_after(board) == funding_line(board).funded_total

  line = funding_line(board)
  prove every feature in line.below { ranking(board).has(feature) }
  prove every feature in line.below { negotiable(board).has(feature) }
  suggest_all(board, ids_of(line.below))
}

// Suggests the proposed cuts, less those that the money left over would pay for. A search that's
// cut short can leave a lot. The features that cost least for their value are put back first.
fn trimmed(board: Board, proposed: [Id]) -> Suggestion {
  proved require exact_musts_total(board) <= board.budget
  claim is_trim(board, result.quote)

  // A proposal isn't trusted to fit. If it doesn't, this starts from just the musts.
  offered = negotiable(board).filter(feature => proposed.has(feature.id))
  does_fit = board.total_without(ids_of(offered)) <= board.budget
  candidates = if does_fit { offered } else { negotiable(board) }
  proof only_musts_are_left(board, negotiable(board))
  suggest_all(board, needed_cuts(board, candidates))
}

fn needed_cuts(board: Board, candidates: [Feature]) -> List<Id> {
  proved require fits(board, ids_of(candidates))
  claim fits(board, result) and are_all_needed(board, result)
  claim every id in result { ids_of(candidates).has(id) }

  queue = ids_of(candidates.sorted_by(it => it.cost_in_use() / it.value_in_use()))
  var cuts = ids_of(candidates)
  prove every id in cuts { queue.has(id) }
  for at, next in queue {
    // A card that didn't fit in its turn can't fit later, so one pass is enough.
    invariant every id in cuts { queue[at..].has(id) or is_needed(board, cuts, id) }

    fewer = cuts.filter(id => id != next)
    if board.total_without(fewer) <= board.budget {
      proof needed_cuts_stay_needed(board, cuts, fewer)
      cuts = fewer
    }
  }

  cuts
}

// Each swap loses less than the plan before it, so they come to an end.
fn after_swaps(board: Board, take suggestion: Suggestion) -> Suggestion {
  proved require exact_musts_total(board) <= board.budget and is_trim(board, suggestion.quote)
  claim is_trim(board, result.quote) and no_swap_loses_less(board, result.quote)

  loop {
    ids = better_swap(board, suggestion.quote) else return suggestion
    suggestion = trimmed(board, ids)
  }
}

// The cuts after a swap that fits and loses less, if there is one.
fn better_swap(board: Board, cut: Quote) -> List<Id>? {
  claim if result is none { no_swap_loses_less(board, cut) }

  ids = cut.ids()
  for at, spared in cut.features {
    invariant every tried in cut.features[..at] { cannot_be_swapped(board, ids, tried) }

    fewer = ids.filter(id => id != spared.id)
    if stand_in(board, fewer, spared.value_in_use()) is some(other) { return fewer + [other.id] }
  }

  none
}

// A should or could that's worth less than `value`, and fits the design if it's cut with `ids`.
fn stand_in(board: Board, ids: [Id], value: Int) -> Feature? {
  claim if result is none {
    every other in board.features {
      if not other.is_cut
          and other.priority != :must
          and not ids.has(other.id)
          and other.value_in_use() < value {
        not fits(board, ids + [other.id])
      }
    }
  } by {
    cutting_one_more(board, ids, other)
  }

  left = board.kept_without(ids)
  excess = cost_of(left, board.groundwork) - board.budget
  left.first_where(
    other => other.priority != :must
      and other.value_in_use() < value
      and saving_among(left, other, board.groundwork) >= excess
  )
}

// There are thousands of swaps to try, and this is far quicker than a whole new total for each.
fn saving_among(features: [Feature], feature: Feature, groundwork: [Groundwork]) -> Int {
  freed = groundwork.filter(
    work => feature.uses(work.id)
      and not features.any(other => other.id != feature.id and other.uses(work.id))
  )
  feature.cost_in_use() + freed.sum(work => work.cost)
}

// `suggest` passes over musts, so what holds for some cuts holds for it only if they spare those.
fn suggest_all(board: Board, ids: [Id]) -> Suggestion {
  proved require every id in ids { ids_of(negotiable(board)).has(id) }
  claim result.quote.total_after(board) == board.exact_total_without(ids)
  claim result.quote.total_after(board) == board.exact_total_without(result.quote.ids())
  claim if are_all_needed(board, ids) { are_all_needed(board, result.quote.ids()) }
  claim if all_save_money(board, ids) { all_save_money(board, result.quote.ids()) }

  suggestion = suggest(board, ids)
  spec quoted = suggestion.quote.ids()
  prove every feature in negotiable(board) {
    if ids.has(feature.id) { quoted.has(feature.id) }
  }

  proof board.cutting_more_costs_no_more(ids, quoted)
  proof board.cutting_more_costs_no_more(quoted, ids)
  prove every id in quoted {
    board.exact_total_without(quoted.filter(other => other != id))
      >= board.exact_total_without(ids.filter(other => other != id))
  } by {
    board.cutting_more_costs_no_more(
      quoted.filter(other => other != id),
      ids.filter(other => other != id),
    )
  }

  suggestion
}
