part of funding

proof fn musts_that_fit_come_first(board: Board, ranked: [Feature], count: Int) {
  require identical(
    ranked,
    cards_in(board, :must) + cards_in(board, :should) + cards_in(board, :could),
  )
  require 0 <= count <= ranked.size
  claim if count < ranked.size
      and exact_cost(ranked[..count + 1], board.groundwork) > exact_musts_total(board) {
    every feature in ranked[count..] { feature.priority != :must }
  }

  musts = cards_in(board, :must)
  if count < musts.size {
    prove identical(ranked[..count + 1], musts[..count + 1])
    the_first_few_cost_no_more(musts, count + 1, board.groundwork)
  }

  prove every at in musts.size..ranked.size { ranked[at].priority != :must }
}

proof fn the_first_few_cost_no_more(features: [Feature], count: Int, groundwork: [Groundwork]) {
  require 0 <= count <= features.size
  claim exact_cost(features[..count], groundwork) <= exact_cost(features, groundwork)

  prove features[..count].sum(feature => feature.cost) <= features.sum(feature => feature.cost)
  prove every work in groundwork { work.charge(features[..count]) <= work.charge(features) }

  sum_le(groundwork, work => work.charge(features[..count]), work => work.charge(features))
}

proof fn cutting_the_rest_leaves_the_first(board: Board, ranked: [Feature], count: Int) {
  require is_permutation(ranked, board.features.filter(feature => not feature.is_cut))
  require 0 <= count <= ranked.size

  spec ids = ranked[count..].map(feature => feature.id)
  claim board.exact_total_without(ids) == exact_cost(ranked[..count], board.groundwork)

  kept = board.features.filter(feature => not feature.is_cut)
  left = board.features.filter(feature => not feature.is_cut and not ids.has(feature.id))
  prove are_distinct(kept)
  prove are_distinct(ranked)
  dropping_the_rest_leaves_the_first(ranked, count)
  permutation_filter(ranked, kept, feature => not ids.has(feature.id))
  filters_combine(board.features, ids)
  order_does_not_change_cost(ranked[..count], left, board.groundwork)
}

proof fn filters_combine(features: [Feature], ids: [Id]) {
  claim identical(
    features.filter(feature => not feature.is_cut).filter(feature => not ids.has(feature.id)),
    features.filter(feature => not feature.is_cut and not ids.has(feature.id)),
  )
}

spec fn are_distinct(features: [Feature]) -> Bool {
  every later in 0..features.size {
    every earlier in 0..later { features[earlier].id != features[later].id }
  }
}

proof fn dropping_the_rest_leaves_the_first(features: [Feature], count: Int) {
  require are_distinct(features) and 0 <= count <= features.size

  spec ids = features[count..].map(feature => feature.id)
  claim identical(features.filter(feature => not ids.has(feature.id)), features[..count])

  (first, rest) = (features[..count], features[count..])
  prove identical(features, first + rest)
  filter_join(first, rest, feature => not ids.has(feature.id))
  filter_all(first, feature => not ids.has(feature.id))
  filter_none(rest, feature => not ids.has(feature.id))
}
