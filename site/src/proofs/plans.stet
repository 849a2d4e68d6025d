part of plans

proof fn the_musts_cost_the_same(board: Board, plain: Board) {
  require identical(plain.groundwork, board.groundwork)
  require identical(plain.features, board.features.map(it => it.without_spare_fallback()))
  claim exact_musts_total(plain) == exact_musts_total(board)

  musts = board.features.map(it => if is_negotiable(it) { it.treated(:cut) } else { it })
  musts_and_free_cards_cost_the_musts(board, musts)
  musts_and_free_cards_cost_the_musts(plain, musts)
}

proof fn the_same_cuts_do_as_well(
  board: Board,
  plain: Board,
  cuts_alone: [Feature],
  draft: [Feature],
) {
  require identical(plain.features, board.features.map(it => it.without_spare_fallback()))
  require is_draft_of(plain, cuts_alone)
  require draft.size == cuts_alone.size and every at, card in board.features {
    identical(draft[at], Feature { ..card, is_cut: cuts_alone[at].is_cut })
  }

  claim is_draft_of(board, draft)
  claim exact_design_cost(draft, board.groundwork)
    == exact_design_cost(cuts_alone, board.groundwork)
  claim exact_points(draft) == exact_points(cuts_alone)

  cards_that_count_alike_total_alike(draft, cuts_alone, board.groundwork)
}

proof fn only_free_cards_are_left(board: Board, unpaid: [Groundwork], draft: [Feature]) {
  spec musts = board.features.filter(feature => feature.column() == :must)

  require identical(
    unpaid,
    board.groundwork.filter(work => work.cost > 0 and not work.is_needed_by(musts)),
  )
  require identical(draft, board.features.map(card => card.treated(mildest_free(card, unpaid))))

  claim is_draft_of(board, draft)
  claim exact_design_cost(draft, board.groundwork) == exact_musts_total(board)
  claim are_all_needed(board, draft, exact_musts_total(board))

  filter_same(
    board.features,
    it => it.column() == :must,
    it => not it.is_cut and it.priority == :must,
  )
  prove every at, card in board.features {
    may_treat(card, mildest_free(card, unpaid))
      and identical(draft[at], card.treated(mildest_free(card, unpaid)))
  }

  prove every at, card in board.features { card.column() == :must or is_free(draft[at], board) }
  musts_and_free_cards_cost_the_musts(board, draft)
  prove every work in unpaid {
    board.groundwork.has(work) and work.cost > 0 and work.due(draft) == 0
  }

  prove every at, card in board.features {
    every treatment: Treatment {
      if is_milder(treatment, card, draft[at]) {
        exact_design_cost(draft.with_item_at(at, card.treated(treatment)), board.groundwork)
          > exact_design_cost(draft, board.groundwork)
      }
    }
  } by {
    keeping_it_costs_something(board, draft, at, card.treated(treatment), unpaid)
  }
}

proof fn keeping_it_costs_something(
  board: Board,
  draft: [Feature],
  at: Int,
  card: Feature,
  unpaid: [Groundwork],
) {
  require 0 <= at < draft.size and draft[at].outlay() == 0
  require not card.is_cut and adds_cost(card, unpaid)
  require every work in unpaid {
    board.groundwork.has(work) and work.cost > 0 and work.due(draft) == 0
  }

  require every work in board.groundwork {
    work.cost == 0
      or not draft[at].relies_on(work.id)
      or any place, other in draft { place != at and other.relies_on(work.id) }
  }

  spec changed = draft.with_item_at(at, card)
  claim exact_design_cost(changed, board.groundwork) > exact_design_cost(draft, board.groundwork)

  design_cost_is_outlay_and_dues(draft, board.groundwork)
  design_cost_is_outlay_and_dues(changed, board.groundwork)
  prove every work in board.groundwork { work.due(changed) >= work.due(draft) }
  added = board.groundwork.sum(work => work.due(changed) - work.due(draft))
  prove every work in board.groundwork { work.due(changed) - work.due(draft) <= added }
  prove added
    == board.groundwork.sum(work => work.due(changed))
      - board.groundwork.sum(work => work.due(draft))
  if unpaid.first_where(work => card.uses(work.id)) is some(work) {
    prove changed[at].relies_on(work.id)
    prove added > 0
  }
}
