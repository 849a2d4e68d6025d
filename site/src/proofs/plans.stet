part of plans

proof fn only_musts_are_left(board: Board, others: [Feature]) {
  require identical(
    others,
    board.features
      .filter(feature => not feature.is_cut)
      .filter(feature => feature.priority != :must),
  )

  spec ids = others.map(feature => feature.id)
  claim board.exact_total_without(ids) == exact_musts_total(board)

  board.ids_are_unique()
  prove every feature in board.features { ids.has(feature.id) == others.has(feature) }
  filter_same(
    board.features,
    feature => not feature.is_cut and not ids.has(feature.id),
    feature => not feature.is_cut and feature.priority == :must,
  )
}

proof fn only_free_cards_are_left(board: Board, unpaid: [Groundwork], costly: [Feature]) {
  spec musts = board.features.filter(feature => feature.column() == :must)

  require every work in board.groundwork {
    unpaid.has(work) == (work.cost > 0 and not work.is_needed_by(musts))
  }

  require every work in unpaid { board.groundwork.has(work) }
  require every feature in costly { board.features.has(feature) }
  require every feature in board.features {
    costly.has(feature)
      == (not feature.is_cut and feature.priority != :must and adds_cost(feature, unpaid))
  }

  spec ids = costly.map(feature => feature.id)
  claim board.exact_total_without(ids) == exact_musts_total(board)
  claim all_save_money(board, ids)

  board.ids_are_unique()
  prove every feature in board.features { ids.has(feature.id) == costly.has(feature) }
  left = board.features.filter(feature => not feature.is_cut and not ids.has(feature.id))
  prove left.sum(it => it.cost_in_use()) == musts.sum(it => it.cost_in_use())
  prove every work in board.groundwork { work.charge(left) == work.charge(musts) }
  prove every feature in costly {
    board.exact_total_without(ids.filter(other => other != feature.id))
      > board.exact_total_without(ids)
  } by {
    keeping_it_costs_something(board, ids, feature, unpaid)
  }
}

proof fn keeping_it_costs_something(board: Board, ids: [Id], card: Feature, unpaid: [Groundwork]) {
  spec left = board.features.filter(it => not it.is_cut and not ids.has(it.id))

  require board.features.has(card) and not card.is_cut and ids.has(card.id)
  require adds_cost(card, unpaid)
  require every work in unpaid {
    board.groundwork.has(work) and work.cost > 0 and not work.is_needed_by(left)
  }

  claim board.exact_total_without(ids.filter(other => other != card.id))
    > board.exact_total_without(ids)

  board.keeping_adds_only_what_is_new(ids, card)
  added = board.groundwork.filter(work => card.uses(work.id) and not work.is_needed_by(left))
  prove every work in added { work.cost <= added.sum(it => it.cost) }
}

proof fn too_few_cuts_are_all_needed(board: Board, ids: [Id]) {
  require not fits(board, ids)
  claim are_all_needed(board, ids)

  prove every id in ids { is_needed(board, ids, id) } by {
    board.cutting_more_costs_no_more(ids.filter(other => other != id), ids)
  }
}

proof fn needed_cuts_stay_needed(board: Board, ids: [Id], fewer: [Id]) {
  require every id in fewer { ids.has(id) }
  claim every id in fewer {
    if is_needed(board, ids, id) { is_needed(board, fewer, id) }
  } by {
    board.cutting_more_costs_no_more(
      fewer.filter(other => other != id),
      ids.filter(other => other != id),
    )
  }
}

proof fn cutting_one_more(board: Board, ids: [Id], card: Feature) {
  require board.features.has(card) and not card.is_cut and not ids.has(card.id)

  spec left = board.features.filter(it => not it.is_cut and not ids.has(it.id))
  claim board.exact_total_without(ids + [card.id])
    == board.exact_total_without(ids) - saving_among(left, card, board.groundwork)

  more = ids + [card.id]
  rest = board.features.filter(it => not it.is_cut and not more.has(it.id))
  board.keeping_adds_only_what_is_new(more, card)
  board.cutting_more_costs_no_more(ids, more.filter(other => other != card.id))
  board.cutting_more_costs_no_more(more.filter(other => other != card.id), ids)
  prove every work in board.groundwork {
    work.is_needed_by(rest) == left.any(other => other.id != card.id and other.uses(work.id))
  }

  filter_same(
    board.groundwork,
    work => card.uses(work.id) and not work.is_needed_by(rest),
    work => card.uses(work.id)
      and not left.any(other => other.id != card.id and other.uses(work.id)),
  )
}
