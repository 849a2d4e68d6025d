part of savings

spec fn quoted_cuts(features: [Feature], cuts: [Id]) -> [Feature] {
  features.filter(it => not it.is_cut).filter(it => cuts.has(it.id))
}

spec fn quoted_switches(features: [Feature], cuts: [Id], switches: [Id]) -> [Feature] {
  features.filter(it => not it.is_cut).filter(it => is_switch(it, cuts, switches))
}

proof fn only_quoted_cards_change(board: Board, cuts: [Id], switches: [Id]) {
  spec to_cut = quoted_cuts(board.features, cuts).map(it => it.id)
  spec to_switch = quoted_switches(board.features, cuts, switches).map(it => it.id)
  claim identical(board.exact_after(to_cut, to_switch), board.exact_after(cuts, switches))

  prove every card in board.features { card.is_cut or to_cut.has(card.id) == cuts.has(card.id) }
  prove every id in to_switch { switches.has(id) }
  prove every card in board.features {
    if not card.is_cut
        and not cuts.has(card.id)
        and card.can_fall_back()
        and switches.has(card.id) {
      quoted_switches(board.features, cuts, switches).has(card) and to_switch.has(card.id)
    }
  }
}

proof fn points_fall_by_what_is_lost(features: [Feature], cuts: [Id], switches: [Id]) {
  claim exact_points(features) - exact_points(features.map(it => it.after(cuts, switches)))
    == exact_loss(quoted_cuts(features, cuts), quoted_switches(features, cuts, switches))
}

proof fn a_cut_saves_its_parts(board: Board, cuts: [Id], switches: [Id], found: Quote) {
  spec before = board.features.filter(it => not it.is_cut)
  spec after = board.exact_after(cuts, switches).filter(it => not it.is_cut)

  require switches.is_empty()
  require identical(found.cuts, quoted_cuts(board.features, cuts))
  require identical(found.switches, quoted_switches(board.features, cuts, switches))
  require identical(found.freed, board.groundwork.filter(work => is_freed(work, before, after)))
  require found.saving
    == board.exact_total() - exact_design_cost(board.exact_after(cuts, switches), board.groundwork)

  claim found.is_the_cut_of(board, cuts)
  claim found.saving == found.parts_total() and found.saving >= 0

  filter_none(before, it => is_switch(it, cuts, switches))
  cuts_alone_leave_the_rest(board.features, cuts, switches)
  other_ids_change_nothing(board, cuts)
  groundwork_is_freed_or_kept(board.groundwork, before, after)
  own_costs_are_split(board.features, cuts)
}

proof fn only_named_cards_change(board: Board, shown: Quote) {
  require every card in shown.cuts { board.features.has(card) }
  require every card in shown.switches { board.features.has(card) }
  claim every card in board.features {
    card.is_cut
      or shown.cuts.has(card)
      or shown.switches.has(card)
      or shown.outcome(board).has(card)
  }
}

proof fn cuts_alone_leave_the_rest(features: [Feature], cuts: [Id], switches: [Id]) {
  require switches.is_empty()
  claim identical(
    features.map(it => it.after(cuts, switches)).filter(it => not it.is_cut),
    features.filter(it => not it.is_cut and not cuts.has(it.id)),
  )
}

proof fn own_costs_are_split(features: [Feature], cuts: [Id]) {
  claim features.filter(it => not it.is_cut).sum(it => it.cost_in_use())
    == features.filter(it => not it.is_cut and not cuts.has(it.id)).sum(it => it.cost_in_use())
      + quoted_cuts(features, cuts).sum(it => it.cost_in_use())
}

proof fn other_ids_change_nothing(board: Board, cuts: [Id]) {
  spec quoted = board.features.filter(it => not it.is_cut).filter(it => cuts.has(it.id))
  spec quoted_ids = quoted.map(it => it.id)
  claim board.exact_total_without(quoted_ids) == board.exact_total_without(cuts)

  filter_same(
    board.features,
    it => not it.is_cut and not quoted_ids.has(it.id),
    it => not it.is_cut and not cuts.has(it.id),
  )
}

proof fn groundwork_is_freed_or_kept(
  groundwork: [Groundwork],
  before: [Feature],
  after: [Feature],
) {
  require every work in groundwork { work.is_needed_by(before) or not work.is_needed_by(after) }

  spec freed = groundwork.filter(work => is_freed(work, before, after))
  claim groundwork.sum(work => work.charge(before))
    == groundwork.sum(work => work.charge(after)) + freed.sum(work => work.cost)
}
