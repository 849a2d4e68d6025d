part of plans

proof fn only_musts_are_left(board: Board, others: [Feature]) {
  require identical(
    others,
    board.features
      .filter(feature => not feature.is_cut)
      .filter(feature => feature.priority != :must),
  )

  spec ids = others.map(feature => feature.id)
  claim board.exact_total_without(ids) == exact_musts_total(board)

  board.ids_are_unique()
  prove every feature in board.features { ids.has(feature.id) == others.has(feature) }
  filter_same(
    board.features,
    feature => not feature.is_cut and not ids.has(feature.id),
    feature => not feature.is_cut and feature.priority == :must,
  )
}

proof fn too_few_cuts_are_all_needed(board: Board, ids: [Id]) {
  require not fits(board, ids)
  claim are_all_needed(board, ids)

  prove every id in ids { is_needed(board, ids, id) } by {
    board.cutting_more_costs_no_more(ids.filter(other => other != id), ids)
  }
}

proof fn needed_cuts_stay_needed(board: Board, ids: [Id], fewer: [Id]) {
  require every id in fewer { ids.has(id) }
  claim every id in fewer {
    if is_needed(board, ids, id) { is_needed(board, fewer, id) }
  } by {
    board.cutting_more_costs_no_more(
      fewer.filter(other => other != id),
      ids.filter(other => other != id),
    )
  }
}
