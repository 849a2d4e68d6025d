// What a cut or a switch saves, and where the saving comes from.
import ./board { Board }
import ./costing {
  Feature, Groundwork, Id, cost_of, exact_design_cost, exact_points, ids_of, value_of,
}

part proofs/savings

// A quote for cutting some cards, and for switching others to their fallbacks. Both are listed as
// they are now. `freed` is the groundwork that nothing would need afterward.
pub data Quote {
  cuts: List<Feature>,
  switches: List<Feature>,
  freed: List<Groundwork>,
  saving: Int,
}

// What the design would cost once this saving is taken off it.
pub spec fn Quote.total_after(self, board: Board) -> Int { board.exact_total() - @saving }

// Every card, as it would be once the quote's own cards had been cut and switched.
pub spec fn Quote.outcome(self, board: Board) -> [Feature] {
  board.exact_after(@cuts.map(it => it.id), @switches.map(it => it.id))
}

// It switches nothing, and saves what cutting these cards would.
pub spec fn Quote.is_the_cut_of(self, board: Board, ids: [Id]) -> Bool {
  @switches.is_empty()
    and @total_after(board) == board.exact_total_without(ids)
    and @total_after(board) == board.exact_total_without(@cuts.map(it => it.id))
}

// `freed` has each piece that the design needs now, and wouldn't need afterward.
pub spec fn Quote.lists_all_it_frees(self, board: Board) -> Bool {
  every work in board.groundwork {
    if (any card in board.features { card.relies_on(work.id) })
        and every card in @outcome(board) { not card.relies_on(work.id) } {
      @freed.has(work)
    }
  }
}

pub spec fn Quote.parts_total(self) -> Int {
  @cuts.sum(it => it.cost_in_use()) + @freed.sum(it => it.cost)
}

// Every saving on the page but a lone switch's comes from here. Ids that aren't in the design are
// passed over, and so is a switch of a card that's being cut or has no fallback to go to.
pub fn quote(board: Board, cuts: [Id], switches: [Id] = []) -> Quote {
  claim identical(result.outcome(board), board.exact_after(cuts, switches))
  claim result.total_after(board) == exact_design_cost(result.outcome(board), board.groundwork)
  claim result.value_lost() == exact_points(board.features) - exact_points(result.outcome(board))

  claim if switches.is_empty() { result.is_the_cut_of(board, cuts) }
  claim if switches.is_empty() { result.saving == board.saving(cuts) }

  // The parts that are shown add up to a cut's saving, so a cut never costs money.
  claim if switches.is_empty() { result.saving == result.parts_total() and result.saving >= 0 }

  // No saving counts on groundwork that a remaining feature still needs.
  claim every work in result.freed {
    every feature in result.outcome(board) { feature.is_cut or not feature.uses(work.id) }
  }

  // Nor is any groundwork that goes left out.
  claim result.lists_all_it_frees(board)

  (before, after) =
    (board.kept(), board.after(cuts, switches).filter(feature => not feature.is_cut))
  to_cut = before.filter(feature => cuts.has(feature.id))
  prove identical(to_cut, quoted_cuts(board.features, cuts))
  to_switch = before.filter(feature => is_switch(feature, cuts, switches))
  prove identical(to_switch, quoted_switches(board.features, cuts, switches))
  found = Quote {
    cuts: to_cut,
    switches: to_switch,
    freed: board.groundwork.filter(work => is_freed(work, before, after)),
    saving: cost_of(before, board.groundwork) - cost_of(after, board.groundwork),
  }

  proof only_quoted_cards_change(board, cuts, switches)
  proof points_fall_by_what_is_lost(board.features, cuts, switches)
  prove identical(found.outcome(board), board.exact_after(cuts, switches))
  prove found.total_after(board)
    == exact_design_cost(board.exact_after(cuts, switches), board.groundwork)
  proof if switches.is_empty() { a_cut_saves_its_parts(board, cuts, switches, found) }
  found
}

fn is_freed(work: Groundwork, before: [Feature], after: [Feature]) -> Bool {
  work.is_needed_by(before) and not work.is_needed_by(after)
}

fn is_switch(feature: Feature, cuts: [Id], switches: [Id]) -> Bool {
  switches.has(feature.id) and not cuts.has(feature.id) and feature.can_fall_back()
}

pub fn Quote.cut_ids(self) -> List<Id> { ids_of(@cuts) }

pub fn Quote.switch_ids(self) -> List<Id> { ids_of(@switches) }

// A cut loses the value in use, and a switch loses the difference.
pub fn Quote.value_lost(self) -> Int {
  claim result == exact_loss(@cuts, @switches)

  value_of(@cuts)
    + @switches.sum(it => it.value)
    - value_of(@switches.map(it => it.treated(:switch)))
}

spec fn exact_loss(cuts: [Feature], switches: [Feature]) -> Int {
  cuts.sum(it => it.value_in_use())
    + switches.sum(it => it.value)
    - switches.sum(it => it.treated(:switch).value_in_use())
}

pub spec fn exact_savings_alone(board: Board, ids: [Id]) -> Int {
  ids.sum(id => board.exact_total() - board.exact_total_without([id]))
}

// What a reader would get by adding up the savings on these features' own cards.
pub fn savings_alone(board: Board, ids: [Id]) -> Int {
  claim result == exact_savings_alone(board, ids)

  ids.sum(id => board.saving([id]))
}

// Makes the cuts and switches that a quote describes. Returns false, and changes nothing, if the
// quote is out of date, as it may be when another tab has just changed the board.
pub fn accept(edit board: Board, shown: Quote) -> Bool {
  claim result == (quote(old board, shown.cut_ids(), switches: shown.switch_ids()) == shown)
  claim if result { (old board).total() - board.total() == shown.saving }
  claim if result { identical(board.features, shown.outcome(old board)) }
  claim if result {
    every work in shown.freed {
      every card in board.features { not card.relies_on(work.id) }
    }
  }

  claim if not result { identical(board, old board) }
  claim every feature in (old board).kept() {
    board.kept().has(feature) or shown.cuts.has(feature) or shown.switches.has(feature)
  }

  if quote(board, shown.cut_ids(), switches: shown.switch_ids()) != shown { return false }
  proof only_named_cards_change(board, shown)
  board.cut_and_switch(shown.cut_ids(), shown.switch_ids())
  prove identical(board.features, shown.outcome(old board))
  true
}

// A quote for switching one card, either way. The saving is negative if the switch adds to the
// total.
pub data SwitchQuote { feature: Feature, saving: Int }

pub fn switch_quote(board: Board, feature: Feature) -> SwitchQuote {
  claim result.saving == board.exact_total() - board.exact_total_if_switched(feature.id)

  SwitchQuote { feature, saving: board.switch_saving(feature.id) }
}

// Returns false, and switches nothing, if the card or its saving has changed. Otherwise a tab that
// hadn't heard of another's switch would undo it.
pub fn accept_switch(edit board: Board, shown: SwitchQuote) -> Bool {
  claim result
    == ((old board).features.has(shown.feature) and switch_quote(old board, shown.feature) == shown)
  claim if result {
    (old board).exact_total() - board.exact_total() == shown.saving
  }

  claim if result {
    board.features.size == old board.features.size and every at, was in old board.features {
      identical(board.features[at], if was.id == shown.feature.id { was.toggled() } else { was })
    }
  }

  claim if not result { identical(board, old board) }

  if not board.features.has(shown.feature) or switch_quote(board, shown.feature) != shown {
    return false
  }

  board.switch(shown.feature.id)
  true
}

// A quote for putting a cut card back. `cost` is what that adds to the total.
pub data RestoreQuote { feature: Feature, cost: Int }

// Returns false, and restores nothing, if the card or what it adds has changed.
pub fn accept_restore(edit board: Board, shown: RestoreQuote) -> Bool {
  claim if result {
    board.exact_total() - (old board).exact_total() == shown.cost
  }

  claim if not result { identical(board, old board) }

  if not board.features.has(shown.feature)
      or board.cost_to_restore(shown.feature.id) != shown.cost {
    return false
  }

  board.restore(shown.feature.id)
  true
}
