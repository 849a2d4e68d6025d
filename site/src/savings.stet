// What a cut or a switch saves, and where the saving comes from.
import ./board { Board }
import ./costing {
  Feature, Groundwork, Id, cost_of, exact_design_cost, exact_points, ids_of, value_of,
}

// A quote for cutting some `features`, and for switching others to their fallbacks. Both are as
// they are now. `freed` is the groundwork that nothing would need afterward.
pub data Quote {
  features: List<Feature>,
  switched: List<Feature>,
  freed: List<Groundwork>,
  saving: Int,
}

// What the design would cost once this saving is taken off it.
pub spec fn Quote.total_after(self, board: Board) -> Int { board.exact_total() - @saving }

// Every card, as it would be once the quote's own cards had been cut and switched.
pub spec fn Quote.outcome(self, board: Board) -> [Feature] {
  board.exact_after(@features.map(it => it.id), @switched.map(it => it.id))
}

// Every saving on the page but a lone switch's comes from here. Ids that aren't in the design are
// passed over, and so is a switch of a card that's being cut or has no fallback to go to.
pub fn quote(board: Board, ids: [Id], switches: [Id] = []) -> Quote {
  claim identical(result.outcome(board), board.exact_after(ids, switches))
  claim result.total_after(board) == exact_design_cost(result.outcome(board), board.groundwork)
  claim result.value_lost() == exact_points(board.features) - exact_points(result.outcome(board))

  claim if switches.is_empty() {
    result.saving == board.saving(ids)
      and result.total_after(board) == board.exact_total_without(result.features.map(it => it.id))
  }

  // The parts that are shown add up to a cut's saving, so a cut never costs money.
  claim if switches.is_empty() {
    result.saving == result.features.sum(it => it.cost_in_use()) + result.freed.sum(it => it.cost)
      and result.saving >= 0
  }

  // No saving counts on groundwork that a remaining feature still needs.
  claim every work in result.freed {
    every feature in result.outcome(board) { feature.is_cut or not feature.uses(work.id) }
  }

  (before, after) = (board.kept(), board.after(ids, switches).filter(feature => not feature.is_cut))
  proof other_ids_change_nothing(board, ids)
  proof if switches.is_empty() { groundwork_is_freed_or_kept(board.groundwork, before, after) }
  Quote {
    features: before.filter(feature => ids.has(feature.id)),
    switched: before.filter(
      feature => switches.has(feature.id) and not ids.has(feature.id) and feature.can_fall_back()
    ),
    freed: board.groundwork.filter(
      work => work.is_needed_by(before) and not work.is_needed_by(after)
    ),
    saving: cost_of(before, board.groundwork) - cost_of(after, board.groundwork),
  }
}

proof fn other_ids_change_nothing(board: Board, ids: [Id]) {
  spec quoted = board.features.filter(it => not it.is_cut).filter(it => ids.has(it.id))
  spec quoted_ids = quoted.map(it => it.id)
  claim board.exact_total_without(quoted_ids) == board.exact_total_without(ids)

  filter_same(
    board.features,
    it => not it.is_cut and not quoted_ids.has(it.id),
    it => not it.is_cut and not ids.has(it.id),
  )
}

proof fn groundwork_is_freed_or_kept(
  groundwork: [Groundwork],
  before: [Feature],
  after: [Feature],
) {
  require every work in groundwork { work.is_needed_by(before) or not work.is_needed_by(after) }

  spec freed = groundwork.filter(work => work.is_needed_by(before) and not work.is_needed_by(after))
  claim groundwork.sum(work => work.charge(before))
    == groundwork.sum(work => work.charge(after)) + freed.sum(work => work.cost)
}

pub fn Quote.ids(self) -> List<Id> { ids_of(@features) }

pub fn Quote.switched_ids(self) -> List<Id> { ids_of(@switched) }

// A cut loses the value in use, and a switch loses the difference.
pub fn Quote.value_lost(self) -> Int {
  value_of(@features) + @switched.sum(it => it.value - it.treated(:switch).value_in_use())
}

pub spec fn exact_savings_alone(board: Board, ids: [Id]) -> Int {
  ids.sum(id => board.exact_total() - board.exact_total_without([id]))
}

// What a reader would get by adding up the savings on these features' own cards.
pub fn savings_alone(board: Board, ids: [Id]) -> Int {
  claim result == exact_savings_alone(board, ids)

  ids.sum(id => board.saving([id]))
}

// Makes the cuts and switches that a quote describes. Returns false, and changes nothing, if the
// quote is out of date, as it may be when another tab has just changed the board.
pub fn accept(edit board: Board, shown: Quote) -> Bool {
  claim result == (quote(old board, shown.ids(), switches: shown.switched_ids()) == shown)
  claim if result { (old board).total() - board.total() == shown.saving }
  claim if result { identical(board.features, shown.outcome(old board)) }

  claim if not result { identical(board, old board) }
  claim every feature in (old board).kept() {
    board.kept().has(feature) or shown.features.has(feature) or shown.switched.has(feature)
  }

  if quote(board, shown.ids(), switches: shown.switched_ids()) != shown { return false }
  board.cut_and_switch(shown.ids(), shown.switched_ids())
  true
}

// A quote for switching one card, either way. The saving is negative if the switch adds to the
// total.
pub data SwitchQuote { feature: Feature, saving: Int }

pub fn switch_quote(board: Board, feature: Feature) -> SwitchQuote {
  claim result.saving == board.exact_total() - board.exact_total_if_switched(feature.id)

  SwitchQuote { feature, saving: board.switch_saving(feature.id) }
}

// Returns false, and switches nothing, if the card or its saving has changed. Otherwise a tab that
// hadn't heard of another's switch would undo it.
pub fn accept_switch(edit board: Board, shown: SwitchQuote) -> Bool {
  claim result
    == ((old board).features.has(shown.feature) and switch_quote(old board, shown.feature) == shown)
  claim if result {
    (old board).exact_total() - board.exact_total() == shown.saving
  }

  claim if not result { identical(board, old board) }

  if not board.features.has(shown.feature) or switch_quote(board, shown.feature) != shown {
    return false
  }

  board.switch(shown.feature.id)
  true
}
