part of funding

proof fn musts_that_fit_come_first(board: Board, ranked: [Feature], count: Int) {
  require identical(
    ranked,
    cards_in(board, :must) + cards_in(board, :should) + cards_in(board, :could),
  )
  require 0 <= count <= ranked.size
  claim if count < ranked.size
      and exact_cost(ranked[..count + 1], board.groundwork) > exact_musts_total(board) {
    every feature in ranked[count..] { feature.priority != :must }
  }

  musts = cards_in(board, :must)
  if count < musts.size {
    the_first_few_cost_no_more(musts, count + 1, board.groundwork)
  }
}

proof fn the_first_few_cost_no_more(features: [Feature], count: Int, groundwork: [Groundwork]) {
  require 0 <= count <= features.size
  claim exact_cost(features[..count], groundwork) <= exact_cost(features, groundwork)
}

proof fn cutting_the_rest_leaves_the_first(board: Board, ranked: [Feature], count: Int) {
  require is_permutation(ranked, board.features.filter(feature => not feature.is_cut))
  require 0 <= count <= ranked.size

  spec ids = ranked[count..].map(feature => feature.id)
  claim board.exact_total_without(ids) == exact_cost(ranked[..count], board.groundwork)

  left = board.features.filter(feature => not feature.is_cut and not ids.has(feature.id))
  dropping_the_rest_leaves_the_first(ranked, count)
  order_does_not_change_cost(ranked[..count], left, board.groundwork)
}

spec fn are_distinct(features: [Feature]) -> Bool {
  every later in 0..features.size {
    every earlier in 0..later { features[earlier].id != features[later].id }
  }
}

proof fn dropping_the_rest_leaves_the_first(features: [Feature], count: Int) {
  require are_distinct(features) and 0 <= count <= features.size

  spec ids = features[count..].map(feature => feature.id)
  claim identical(features.filter(feature => not ids.has(feature.id)), features[..count])

  (first, rest) = (features[..count], features[count..])
  filter_join(first, rest, feature => not ids.has(feature.id))
}

// The card adds nothing to the cost of the musts.
pub spec fn is_free(card: Feature, board: Board) -> Bool {
  card.outlay() == 0 and every work in board.groundwork {
    work.cost == 0 or not card.relies_on(work.id) or work.is_needed_by(cards_in(board, :must))
  }
}

pub proof fn musts_and_free_cards_cost_the_musts(board: Board, cards: [Feature]) {
  require cards.size == board.features.size and every at, was in board.features {
    if not was.is_cut and was.priority == :must {
      cards[at].counts_as(was)
    } else {
      is_free(cards[at], board)
    }
  }

  claim exact_design_cost(cards, board.groundwork) == exact_musts_total(board)

  musts = cards_in(board, :must)
  design_cost_is_outlay_and_dues(cards, board.groundwork)
  prove identical(
    cards.map(it => it.outlay()),
    board.features.map(it => if not it.is_cut and it.priority == :must {
      it.cost_in_use()
    } else {
      0
    }),
  )
  prove cards.sum(it => it.outlay())
    == board.features.sum(it => if not it.is_cut and it.priority == :must {
      it.cost_in_use()
    } else {
      0
    })

  filter_sum(board.features, it => not it.is_cut and it.priority == :must, it => it.cost_in_use())
  prove every work in board.groundwork { work.due(cards) <= work.charge(musts) }
  prove every work in board.groundwork { work.due(cards) >= work.charge(musts) }
  sum_same(board.groundwork, work => work.due(cards), work => work.charge(musts))
}
