// Whole plans for bringing the design within its budget.
//
// If the musts fit, the first plan is made in these steps. `best_found` takes the first four.
//
// 1. search.stet proposes the mix of cuts and switches that loses least, or the best that it has
//    found if the board is so tangled that it's cut short. The line's cut is a second proposal.
// 2. drafts.stet trims each one, by putting back the cards that the money left over would pay for.
//    The draft that keeps more points goes on.
// 3. If the search was cut short, rework.stet tries dropping other groundwork than that draft does.
//    What it proposes is trimmed too, and goes on if it keeps more points.
// 4. drafts.stet settles the draft, by changing one or two cards at a time until that's no help.
// 5. If any card could be switched, those steps are taken again with cuts alone, and the better of
//    the two drafts is the plan.
//
// No proposal is trusted. That the plan fits and needs each of its changes is proved in
// drafts.stet. The search's own proof is needed only to say that no plan could lose less.
import ./board { Board }
import ./costing {
  Feature, Groundwork, Treatment, cards_that_count_alike_total_alike,
  design_cost_is_outlay_and_dues, exact_design_cost, exact_points, ids_of,
}
import ./drafts {
  Mix, are_all_needed, drafted, fits, is_draft_of, is_milder, may_treat, no_two_cards_do_better,
  points_of, settled, suggestion_of, trimmed,
}
import ./funding {
  exact_musts_total, funding_line, is_free, musts_and_free_cards_cost_the_musts, musts_total,
  ranking,
}
import ./rework { reworked }
import ./search { most_valuable, no_mix_loses_less, usual_width }
import ./suggestions { Suggestion, is_negotiable, negotiable, suggest }

part proofs/plans

pub type Approach =
  | least_loss   // No plan that fits loses less value.
  | less_loss    // It beats the line, but the board was too tangled to rule out a better plan.
  | at_the_line  // It cuts what's below the funding line.
  | only_musts   // Nothing fits, and this comes closest.

pub data Plan { approach: Approach, suggestion: Suggestion }

// `best_found` is all that the first plan comes from on a board with no switches to make.
spec fn does_as_well_as_cuts_alone(board: Board, width: Size, draft: [Feature]) -> Bool {
  plain = board.without_spare_fallbacks()
  exact_musts_total(plain) <= plain.budget
    and exact_points(draft) >= exact_points(best_found(plain, width).draft)
}

// There are no plans if the design fits, or if it costs no more than its musts.
pub fn plans(board: Board, width: Size = usual_width) -> List<Plan> {
  claim result.is_empty() == (board.total() <= max(board.budget, exact_musts_total(board)))

  // Every plan fits if the musts do. If they don't, the plan says so, and leaves just their cost.
  claim every plan in result {
    if exact_musts_total(board) <= board.budget {
      plan.approach != :only_musts and plan.suggestion.quote.total_after(board) <= board.budget
    } else {
      plan.approach == :only_musts
        and plan.suggestion.quote.total_after(board) == exact_musts_total(board)
    }
  }

  // However soon the search gave up, no card of the first plan could stay as it is within the
  // budget, and none that it cuts could stay in its fallback.
  claim if result.first() is some(first) {
    are_all_needed(board, first.suggestion.quote.outcome(board), board.budget)
  }

  // If the musts fit, it can't be bettered by treating one or two cards differently.
  claim if result.first() is some(first) and exact_musts_total(board) <= board.budget {
    no_two_cards_do_better(board, first.suggestion.quote.outcome(board))
  }

  // It doesn't give up a card or a version for nothing, even if the budget can't be met.
  claim if result.first() is some(first) {
    are_all_needed(
      board,
      first.suggestion.quote.outcome(board),
      first.suggestion.quote.total_after(board),
    )
  }

  // Having switches to choose from never makes it worse.
  claim if result.first() is some(first) and exact_musts_total(board) <= board.budget {
    if has_switches(board) {
      does_as_well_as_cuts_alone(board, width, first.suggestion.quote.outcome(board))
    } else {
      identical(first.suggestion.quote.outcome(board), best_found(board, width).draft)
    }
  }

  // No mix that fits and spares the musts loses less than the plan that's called the best.
  claim every plan in result {
    if plan.approach == :least_loss { no_mix_loses_less(board, plan.suggestion.quote.value_lost()) }
  }

  // So `follow` refuses every plan once the budget has changed.
  claim every plan in result { plan.suggestion.budget == board.budget }

  // The line's plan only cuts.
  claim every plan in result {
    plan.approach != :at_the_line or plan.suggestion.quote.switches.is_empty()
  }

  if board.total() <= max(board.budget, musts_total(board)) { return [] }

  if musts_total(board) > board.budget {
    return [Plan { approach: :only_musts, suggestion: only_musts(board).only_for(board.budget) }]
  }

  var best = best_found(board, width)
  if has_switches(board) {
    // Switches crowd a search that's cut short, and can hide a cut that it would have found.
    best.draft = better_of(best.draft, from_cuts_alone(board, width))
  }

  suggestion = suggestion_of(board, best.draft).only_for(board.budget)
  line_plan = Plan { approach: :at_the_line, suggestion: at_the_line(board).only_for(board.budget) }
  if suggestion == line_plan.suggestion { return [line_plan] }

  is_least = suggestion.quote.value_lost() == best.least_loss
  approach: Approach = if is_least { :least_loss } else { :less_loss }
  [Plan { approach, suggestion }, line_plan]
}

fn has_switches(board: Board) -> Bool { board.features.any(card => may_treat(card, :switch)) }

// `least_loss` is what no plan can beat, and is known only if the search ran in full.
data Best { draft: List<Feature>, least_loss: Int? }

fn best_found(board: Board, width: Size) -> Best {
  proved require exact_musts_total(board) <= board.budget
  claim is_draft_of(board, result.draft) and fits(board, result.draft)
  claim are_all_needed(board, result.draft, board.budget)
    and no_two_cards_do_better(board, result.draft)
  claim if result.least_loss is some(loss) { no_mix_loses_less(board, loss) }

  below = Mix { cuts: ids_of(funding_line(board).below) }
  found = most_valuable(board, width: width)
  (searched, past_the_line) = (trimmed(board, found.mix), trimmed(board, below))

  // A tie goes to the line, which follows the team's own ranking and leaves just one plan to show.
  // But once a card has been put back, there will be two plans anyway. A search that ran in full
  // then wins, since its mix is the cheapest of those that lose least. One that was cut short can't
  // promise that.
  var draft = if found.is_best and past_the_line != drafted(board, below) {
    better_of(searched, past_the_line)
  } else {
    better_of(past_the_line, searched)
  }

  if not found.is_best and reworked(board, suggestion_of(board, draft).quote) is some(mix) {
    draft = better_of(draft, trimmed(board, mix))
  }

  Best { draft: settled(board, draft), least_loss: if found.is_best { found.loss } else { none } }
}

// The first plan that there would be with no switches to choose from, and then any that better it.
fn from_cuts_alone(board: Board, width: Size) -> List<Feature> {
  proved require exact_musts_total(board) <= board.budget
  claim is_draft_of(board, result) and fits(board, result)
  claim are_all_needed(board, result, board.budget) and no_two_cards_do_better(board, result)
  claim does_as_well_as_cuts_alone(board, width, result)

  plain = board.without_spare_fallbacks()
  proof the_musts_cost_the_same(board, plain)
  cuts_alone = best_found(plain, width).draft
  draft = List.filled_by(cuts_alone.size, at => Feature {
    ..board.features[at],
    is_cut: cuts_alone[at].is_cut,
  })

  proof the_same_cuts_do_as_well(board, plain, cuts_alone, draft)
  settled(board, draft)
}

// A tie goes to the first.
fn better_of(first: List<Feature>, second: List<Feature>) -> List<Feature> {
  if points_of(second) > points_of(first) { second } else { first }
}

fn only_musts(board: Board) -> Suggestion {
  claim result.quote.total_after(board) == exact_musts_total(board)
  claim are_all_needed(board, result.quote.outcome(board), exact_musts_total(board))

  musts = board.column(:must)
  unpaid = board.groundwork.filter(work => work.cost > 0 and not work.is_needed_by(musts))
  draft = board.features.map(card => card.treated(mildest_free(card, unpaid)))
  proof only_free_cards_are_left(board, unpaid, draft)
  suggestion_of(board, draft)
}

// The mildest treatment that leaves a card adding nothing to the cost of the musts.
fn mildest_free(card: Feature, unpaid: [Groundwork]) -> Treatment {
  if not is_negotiable(card) or not adds_cost(card, unpaid) { return :leave }
  if adds_cost(card.treated(:switch), unpaid) { :cut } else { :switch }
}

fn adds_cost(feature: Feature, unpaid: [Groundwork]) -> Bool {
  feature.cost_in_use() > 0 or unpaid.any(work => feature.uses(work.id))
}

fn at_the_line(board: Board) -> Suggestion {
  proved require exact_musts_total(board) <= board.budget
  claim result.quote.total_after(board) == funding_line(board).funded_total
  claim result.quote.switches.is_empty()

  line = funding_line(board)
  prove every feature in line.below { ranking(board).has(feature) }
  prove every feature in line.below { negotiable(board).has(feature) }
  ids = ids_of(line.below)
  suggestion = suggest(board, ids)
  spec quoted = suggestion.quote.cuts.map(it => it.id)
  prove every feature in line.below { suggestion.quote.cuts.has(feature) }
  prove every id in ids { quoted.has(id) }
  proof board.cutting_more_costs_no_more(ids, quoted)
  proof board.cutting_more_costs_no_more(quoted, ids)
  suggestion
}
