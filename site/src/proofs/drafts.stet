part of drafts

// If this treatment is milder, it doesn't fit, and no one more change makes it fit and do better.
spec fn is_no_help(board: Board, draft: [Feature], at: Int, treatment: Treatment) -> Bool {
  require 0 <= at < draft.size and draft.size == board.features.size

  tried = draft.with_item_at(at, board.features[at].treated(treatment))
  not is_milder(treatment, board.features[at], draft[at])
    or (not fits(board, tried)
      and every other in 0..draft.size { keeps_no_more(board, tried, other, exact_points(draft)) })
}

proof fn only_easing_can_better(board: Board, draft: [Feature]) {
  require is_draft_of(board, draft)
  require every at in 0..draft.size {
    every treatment: Treatment { is_no_help(board, draft, at, treatment) }
  }

  claim are_all_needed(board, draft, board.budget)
  claim no_two_cards_do_better(board, draft)

  prove every at, card in board.features {
    every treatment: Treatment {
      every other in 0..draft.size {
        if may_treat(card, treatment) {
          keeps_no_more(
            board,
            draft.with_item_at(at, card.treated(treatment)),
            other,
            exact_points(draft),
          )
        }
      }
    }
  } by {
    no_second_card_helps(board, draft, at, treatment, other)
  }
}

proof fn no_second_card_helps(
  board: Board,
  draft: [Feature],
  at: Int,
  treatment: Treatment,
  other: Int,
) {
  require is_draft_of(board, draft) and 0 <= at < draft.size and 0 <= other < draft.size
  require may_treat(board.features[at], treatment) and is_no_help(board, draft, at, treatment)
  require every second: Treatment { is_no_help(board, draft, other, second) }
  claim keeps_no_more(
    board,
    draft.with_item_at(at, board.features[at].treated(treatment)),
    other,
    exact_points(draft),
  )

  pair_does_no_better(board, draft, at, treatment, other, :leave)
  pair_does_no_better(board, draft, at, treatment, other, :switch)
  pair_does_no_better(board, draft, at, treatment, other, :cut)
}

// If two changes gain points, one of them is milder, and they can be made in either order.
proof fn pair_does_no_better(
  board: Board,
  draft: [Feature],
  at: Int,
  first: Treatment,
  other: Int,
  second: Treatment,
) {
  require is_draft_of(board, draft) and 0 <= at < draft.size and 0 <= other < draft.size
  require may_treat(board.features[at], first)
  require is_no_help(board, draft, at, first) and is_no_help(board, draft, other, second)

  spec a = board.features[at].treated(first)
  spec b = board.features[other].treated(second)
  spec both = draft.with_item_at(at, a).with_item_at(other, b)
  claim if may_treat(board.features[other], second) and fits(board, both) {
    exact_points(both) <= exact_points(draft)
  }

  if not may_treat(board.features[other], second) { return }
  if at != other
      and not is_milder(first, board.features[at], draft[at])
      and is_milder(second, board.features[other], draft[other]) {
    prove identical(both, draft.with_item_at(other, b).with_item_at(at, a))
    prove keeps_no_more(board, draft.with_item_at(other, b), at, exact_points(draft))
  }
}

proof fn replacing_a_card(draft: [Feature], at: Int, other: Feature, groundwork: [Groundwork]) {
  require 0 <= at < draft.size

  spec changed = draft.with_item_at(at, other)
  claim exact_design_cost(draft, groundwork) - exact_design_cost(changed, groundwork)
    == draft[at].outlay()
      + groundwork.sum(work => sole_charge(work, draft, at, draft[at]))
      - other.outlay()
      - groundwork.sum(work => sole_charge(work, draft, at, other))

  prove groundwork.sum(work => work.due(draft))
      + groundwork.sum(work => sole_charge(work, draft, at, other))
    == groundwork.sum(work => work.due(changed))
      + groundwork.sum(work => sole_charge(work, draft, at, draft[at]))
  design_cost_is_outlay_and_dues(changed, groundwork)
}

proof fn a_draft_is_told_by_its_ids(board: Board, draft: [Feature], cuts: [Id], switches: [Id]) {
  require is_draft_of(board, draft)
  require identical(cuts, draft.filter(it => it.is_cut).map(it => it.id))
  require identical(switches, draft.filter(it => it.is_switched).map(it => it.id))
  claim identical(
    board.features.map(it => if is_negotiable(it) { it.after(cuts, switches) } else { it }),
    draft,
  )

  prove every a in draft {
    every b in draft { a.id != b.id or identical(a, b) }
  }

  prove every card in draft { cuts.has(card.id) == card.is_cut }
  prove every card in draft { switches.has(card.id) == card.is_switched }
}
