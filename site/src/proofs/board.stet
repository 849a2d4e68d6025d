part of board

proof fn restoring_adds_only_what_is_new(board: Board, added: Feature) {
  require board.features.has(added) and added.is_cut
  claim board.exact_total_with(added.id) - board.exact_total()
    == added.cost_in_use() + board.groundwork.sum(work => extra_charge(work, added, board.features))

  before = board.features.filter(feature => not feature.is_cut)
  after = board.features.filter(feature => not feature.is_cut or feature.id == added.id)
  board.ids_are_unique()
  own_cost_is_added(board, added)
  prove every work in board.groundwork {
    work.charge(after) == work.charge(before) + extra_charge(work, added, board.features)
  }
}

proof fn own_cost_is_added(board: Board, added: Feature) {
  require board.features.has(added) and added.is_cut
  claim board.features.filter(it => not it.is_cut or it.id == added.id).sum(it => it.cost_in_use())
    == board.features.filter(it => not it.is_cut).sum(it => it.cost_in_use()) + added.cost_in_use()

  at = board.features.find(added) else return
  filter_sum(board.features, it => not it.is_cut or it.id == added.id, it => it.cost_in_use())
  filter_sum(board.features, it => not it.is_cut, it => it.cost_in_use())
  sum_differs_at(
    board.features,
    at,
    it => if not it.is_cut or it.id == added.id { it.cost_in_use() } else { 0 },
    it => if not it.is_cut { it.cost_in_use() } else { 0 },
  )
}

proof fn restoring_changes_no_costs(features: [Feature], id: Id, groundwork: [Groundwork]) {
  spec restored = features.map(it => Feature { ..it, is_cut: it.is_cut and it.id != id })
  spec after = restored.filter(it => not it.is_cut)
  spec chosen = features.filter(it => not it.is_cut or it.id == id)
  claim exact_cost(after, groundwork) == exact_cost(chosen, groundwork)

  prove every work in groundwork { work.charge(after) == work.charge(chosen) }
}

proof fn switching_a_cut_card_changes_nothing(board: Board, card: Feature) {
  require board.features.has(card) and card.is_cut
  claim board.exact_total_if_switched(card.id) == board.exact_total()

  switched = board.features.map(it => if it.id == card.id { it.toggled() } else { it })
  cards_that_count_alike_total_alike(board.features, switched, board.groundwork)
}
