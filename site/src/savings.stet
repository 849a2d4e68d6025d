// What a cut or a switch saves, and where the saving comes from.
import ./board { Board }
import ./costing { Feature, Groundwork, Id, ids_of, value_of }

// A quote for cutting some features. `freed` is the groundwork that nothing would need afterward.
pub data Quote { features: List<Feature>, freed: List<Groundwork>, saving: Int }

// What the design would cost once this saving is taken off it.
pub spec fn Quote.total_after(self, board: Board) -> Int { board.exact_total() - @saving }

// Every saving on the page comes from here. Ids that aren't in the design are passed over.
pub fn quote(board: Board, ids: [Id]) -> Quote {
  claim result.saving == board.saving(ids)
  claim result.total_after(board) == board.exact_total_without(result.features.map(it => it.id))

  // The parts that are shown add up to the saving, so a cut never costs money.
  claim result.saving
    == result.features.sum(it => it.cost_in_use()) + result.freed.sum(it => it.cost)
  claim result.saving >= 0

  // No saving counts on groundwork that a remaining feature still needs.
  claim every work in result.freed {
    every feature in board.kept_without(ids) { not feature.uses(work.id) }
  }

  (before, after) = (board.kept(), board.kept_without(ids))
  proof other_ids_change_nothing(board, ids)
  proof groundwork_is_freed_or_kept(board.groundwork, before, after)
  prove before.sum(it => it.cost_in_use())
    == after.sum(it => it.cost_in_use())
      + before.filter(feature => ids.has(feature.id)).sum(it => it.cost_in_use())
  Quote {
    features: before.filter(feature => ids.has(feature.id)),
    freed: board.groundwork.filter(
      work => work.is_needed_by(before) and not work.is_needed_by(after)
    ),
    saving: board.saving(ids),
  }
}

proof fn other_ids_change_nothing(board: Board, ids: [Id]) {
  spec quoted = board.features.filter(it => not it.is_cut).filter(it => ids.has(it.id))
  spec quoted_ids = quoted.map(it => it.id)
  claim board.exact_total_without(quoted_ids) == board.exact_total_without(ids)

  filter_same(
    board.features,
    it => not it.is_cut and not quoted_ids.has(it.id),
    it => not it.is_cut and not ids.has(it.id),
  )
}

proof fn groundwork_is_freed_or_kept(
  groundwork: [Groundwork],
  before: [Feature],
  after: [Feature],
) {
  require every work in groundwork { work.is_needed_by(before) or not work.is_needed_by(after) }

  spec freed = groundwork.filter(work => work.is_needed_by(before) and not work.is_needed_by(after))
  claim groundwork.sum(work => work.charge(before))
    == groundwork.sum(work => work.charge(after)) + freed.sum(work => work.cost)
}

pub fn Quote.ids(self) -> List<Id> { ids_of(@features) }

pub fn Quote.value_lost(self) -> Int { value_of(@features) }

pub spec fn exact_savings_alone(board: Board, ids: [Id]) -> Int {
  ids.sum(id => board.exact_total() - board.exact_total_without([id]))
}

// What a reader would get by adding up the savings on these features' own cards.
pub fn savings_alone(board: Board, ids: [Id]) -> Int {
  claim result == exact_savings_alone(board, ids)

  ids.sum(id => board.saving([id]))
}

// Makes the cut that a quote describes. Returns false, and cuts nothing, if the quote is out of
// date, as it may be when another tab has just changed the board.
pub fn accept(edit board: Board, shown: Quote) -> Bool {
  claim result == (quote(old board, shown.ids()) == shown)
  claim if result { (old board).total() - board.total() == shown.saving }
  claim if result {
    identical(board.kept(), (old board).kept_without(shown.ids()))
  }

  claim if not result { identical(board, old board) }
  claim every feature in (old board).kept() {
    board.kept().has(feature) or shown.features.has(feature)
  }

  if quote(board, shown.ids()) != shown { return false }
  board.cut(shown.ids())
  true
}

// A quote for switching one card, either way. The saving is negative if the switch adds to the
// total.
pub data SwitchQuote { feature: Feature, saving: Int }

pub fn switch_quote(board: Board, feature: Feature) -> SwitchQuote {
  claim result.saving == board.exact_total() - board.exact_total_if_switched(feature.id)

  SwitchQuote { feature, saving: board.switch_saving(feature.id) }
}

// Returns false, and switches nothing, if the card or its saving has changed. Otherwise a tab that
// hadn't heard of another's switch would undo it.
pub fn accept_switch(edit board: Board, shown: SwitchQuote) -> Bool {
  claim result
    == ((old board).features.has(shown.feature) and switch_quote(old board, shown.feature) == shown)
  claim if result {
    (old board).exact_total() - board.exact_total() == shown.saving
  }

  claim if not result { identical(board, old board) }

  if not board.features.has(shown.feature) or switch_quote(board, shown.feature) != shown {
    return false
  }

  board.switch(shown.feature.id)
  true
}
