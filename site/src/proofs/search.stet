// Why a search that drops only beaten choices finds the best. For any cuts that fit, it always has
// a choice that could still do as well by making the rest of them.
part of search

// The points of the shoulds and coulds that these cuts leave in the design.
spec fn value_left(board: Board, ids: [Id]) -> Int {
  board.features
    .filter(it => not it.is_cut and it.priority != :must and not ids.has(it.id))
    .sum(it => it.value_in_use())
}

spec fn uncut(features: [Feature], ids: [Id]) -> [Feature] {
  features.filter(feature => not ids.has(feature.id))
}

spec fn new_charge(work: Groundwork, built: [Id], added: [Feature]) -> Int {
  is_needed = any feature in added { feature.uses(work.id) }
  if is_needed and not built.has(work.id) { work.cost } else { 0 }
}

// This choice is worth `value`, and within the budget, if it keeps all the undecided but `ids`.
spec fn Choice.can_reach(
  self,
  value: Int,
  undecided: [Feature],
  ids: [Id],
  unpaid: [Groundwork],
  budget: Int,
) -> Bool {
  added = uncut(undecided, ids)
  cost = added.sum(it => it.cost_in_use()) + unpaid.sum(work => new_charge(work, @built, added))
  @cost + cost <= budget and @value + added.sum(it => it.value_in_use()) >= value
}

spec fn any_can_reach(
  choices: [Choice],
  value: Int,
  undecided: [Feature],
  ids: [Id],
  unpaid: [Groundwork],
  budget: Int,
) -> Bool {
  any choice in choices { choice.can_reach(value, undecided, ids, unpaid, budget) }
}

spec fn every_way_is_open(
  board: Board,
  choices: [Choice],
  undecided: [Feature],
  unpaid: [Groundwork],
) -> Bool {
  every ids: List<Id> {
    if is_a_way_to_fit(board, ids) {
      any_can_reach(choices, value_left(board, ids), undecided, ids, unpaid, board.budget)
    }
  }
}

spec fn is_matched(choice: Choice, others: [Choice]) -> Bool {
  any other in others {
    other.built == choice.built and other.cost <= choice.cost and other.value >= choice.value
  }
}

spec fn Choice.is_as_good_as(self, other: Choice, later: [Feature], unpaid: [Groundwork]) -> Bool {
  @cost <= other.cost and @value >= other.value and every work in unpaid {
    if other.built.has(work.id) and work.is_needed_by(later) { @built.has(work.id) }
  }
}

spec fn cost_with(choice: Choice, feature: Feature, unpaid: [Groundwork]) -> Int {
  new_work = unpaid.filter(work => feature.uses(work.id) and not choice.built.has(work.id))
  choice.cost + feature.cost_in_use() + new_work.sum(work => work.cost)
}

spec fn Choice.adds(self, feature: Feature, earlier: Choice, unpaid: [Groundwork]) -> Bool {
  @cost == cost_with(earlier, feature, unpaid)
    and @value == earlier.value + feature.value_in_use()
    and every work in unpaid {
      if earlier.built.has(work.id) or feature.uses(work.id) { @built.has(work.id) }
    }
}

spec fn Choice.is_as_good_as_keeping(
  self,
  other: Choice,
  undecided: [Feature],
  unpaid: [Groundwork],
) -> Bool {
  require not undecided.is_empty()

  @cost <= cost_with(other, undecided[0], unpaid)
    and @value >= other.value + undecided[0].value_in_use()
    and every work in unpaid {
      if (other.built.has(work.id) or undecided[0].uses(work.id))
          and work.is_needed_by(undecided[1..]) {
        @built.has(work.id)
      }
    }
}

// The next choices cover going without the first undecided feature, and keeping it if that fits.
spec fn is_followed(
  choice: Choice,
  next: [Choice],
  undecided: [Feature],
  unpaid: [Groundwork],
  budget: Int,
) -> Bool {
  require not undecided.is_empty()

  (any other in next { other.is_as_good_as(choice, undecided[1..], unpaid) })
    and (cost_with(choice, undecided[0], unpaid) > budget
      or any other in next { other.is_as_good_as_keeping(choice, undecided, unpaid) })
}

proof fn every_way_stays_open(
  board: Board,
  before: [Choice],
  after: [Choice],
  undecided: [Feature],
  unpaid: [Groundwork],
) {
  require not undecided.is_empty()
  require every choice in before { is_followed(choice, after, undecided, unpaid, board.budget) }
  claim if every_way_is_open(board, before, undecided, unpaid) {
    every_way_is_open(board, after, undecided[1..], unpaid)
  }

  prove every ids: List<Id> {
    if any_can_reach(before, value_left(board, ids), undecided, ids, unpaid, board.budget) {
      any_can_reach(after, value_left(board, ids), undecided[1..], ids, unpaid, board.budget)
    }
  } by {
    one_step(before, after, value_left(board, ids), undecided, ids, unpaid, board.budget)
  }
}

proof fn one_step(
  before: [Choice],
  after: [Choice],
  value: Int,
  undecided: [Feature],
  ids: [Id],
  unpaid: [Groundwork],
  budget: Int,
) {
  require not undecided.is_empty()
  require every choice in before { is_followed(choice, after, undecided, unpaid, budget) }
  require any_can_reach(before, value, undecided, ids, unpaid, budget)
  claim any_can_reach(after, value, undecided[1..], ids, unpaid, budget)

  choice = before.first_where(it => it.can_reach(value, undecided, ids, unpaid, budget)) else return
  if ids.has(undecided[0].id) {
    next = after.first_where(it => it.is_as_good_as(choice, undecided[1..], unpaid)) else return
    going_without(choice, next, value, undecided, ids, unpaid, budget)
  } else {
    keeping_fits(choice, value, undecided, ids, unpaid, budget)
    next = after.first_where(it => it.is_as_good_as_keeping(choice, undecided, unpaid)) else return
    going_with(choice, next, value, undecided, ids, unpaid, budget)
  }
}

proof fn going_without(
  choice: Choice,
  next: Choice,
  value: Int,
  undecided: [Feature],
  ids: [Id],
  unpaid: [Groundwork],
  budget: Int,
) {
  require not undecided.is_empty() and ids.has(undecided[0].id)
  require choice.can_reach(value, undecided, ids, unpaid, budget)
  require next.is_as_good_as(choice, undecided[1..], unpaid)
  claim next.can_reach(value, undecided[1..], ids, unpaid, budget)

  added = uncut(undecided[1..], ids)
  prove identical(uncut(undecided, ids), added)
  prove every work in unpaid {
    new_charge(work, next.built, added) <= new_charge(work, choice.built, added)
  }
}

proof fn keeping_fits(
  choice: Choice,
  value: Int,
  undecided: [Feature],
  ids: [Id],
  unpaid: [Groundwork],
  budget: Int,
) {
  require not undecided.is_empty() and not ids.has(undecided[0].id)
  require choice.can_reach(value, undecided, ids, unpaid, budget)
  claim cost_with(choice, undecided[0], unpaid) <= budget
}

proof fn going_with(
  choice: Choice,
  next: Choice,
  value: Int,
  undecided: [Feature],
  ids: [Id],
  unpaid: [Groundwork],
  budget: Int,
) {
  require not undecided.is_empty() and not ids.has(undecided[0].id)
  require choice.can_reach(value, undecided, ids, unpaid, budget)
  require next.is_as_good_as_keeping(choice, undecided, unpaid)
  claim next.can_reach(value, undecided[1..], ids, unpaid, budget)

  (all, added) = (uncut(undecided, ids), uncut(undecided[1..], ids))
  prove identical(all, [undecided[0]] + added)
  prove every work in unpaid {
    work.is_needed_by(all) == (undecided[0].uses(work.id) or work.is_needed_by(added))
  }

  prove every work in unpaid {
    if work.is_needed_by(added) { work.is_needed_by(undecided[1..]) }
  }

  prove unpaid
        .filter(work => undecided[0].uses(work.id) and not choice.built.has(work.id))
        .sum(work => work.cost)
      + unpaid.sum(work => new_charge(work, next.built, added))
    <= unpaid.sum(work => new_charge(work, choice.built, all))
}

proof fn every_way_starts_open(
  board: Board,
  choices: [Choice],
  features: [Feature],
  unpaid: [Groundwork],
) {
  spec musts = board.features.filter(feature => feature.column() == :must)
  spec others = board.features.filter(it => not it.is_cut).filter(it => it.priority != :must)

  require is_permutation(features, others)
  require identical(unpaid, board.groundwork.filter(work => not work.is_needed_by(musts)))
  require choices.size == 1
    and choices[0].cost == exact_musts_total(board)
    and choices[0].value == 0

  claim every_way_is_open(board, choices, features, unpaid)

  prove every ids: List<Id> {
    if is_a_way_to_fit(board, ids) {
      choices[0].can_reach(value_left(board, ids), features, ids, unpaid, board.budget)
    }
  } by {
    the_musts_lead_to_every_way(board, ids, features, unpaid, choices[0])
  }
}

proof fn the_musts_lead_to_every_way(
  board: Board,
  ids: [Id],
  features: [Feature],
  unpaid: [Groundwork],
  start: Choice,
) {
  spec musts = board.features.filter(feature => feature.column() == :must)
  spec others = board.features.filter(it => not it.is_cut).filter(it => it.priority != :must)

  require is_a_way_to_fit(board, ids) and is_permutation(features, others)
  require identical(unpaid, board.groundwork.filter(work => not work.is_needed_by(musts)))
  require start.cost == exact_musts_total(board) and start.value == 0

  claim start.can_reach(value_left(board, ids), features, ids, unpaid, board.budget)

  added = uncut(features, ids)
  left = board.features.filter(it => not it.is_cut and not ids.has(it.id))
  prove is_permutation(added, uncut(others, ids))
  permutation_sum(added, uncut(others, ids), it => it.cost_in_use())
  permutation_sum(added, uncut(others, ids), it => it.value_in_use())
  prove added.sum(it => it.value_in_use()) == value_left(board, ids)
  prove musts.sum(it => it.cost_in_use()) + uncut(others, ids).sum(it => it.cost_in_use())
    == left.sum(it => it.cost_in_use())
  prove start.cost
      == musts.sum(it => it.cost_in_use()) + board.groundwork.sum(work => work.charge(musts)) by {
    filter_same(
      board.features,
      it => it.column() == :must,
      it => not it.is_cut and it.priority == :must,
    )
  }

  prove left.sum(it => it.cost_in_use()) + board.groundwork.sum(work => work.charge(left))
    <= board.budget
  prove every it in added { left.has(it) }
  prove every it in musts { left.has(it) }
  filter_sum(
    board.groundwork,
    work => not work.is_needed_by(musts),
    work => new_charge(work, start.built, added),
  )
  prove every work in board.groundwork {
    work.charge(musts)
        + (if not work.is_needed_by(musts) { new_charge(work, start.built, added) } else { 0 })
      <= work.charge(left)
  }

  prove board.groundwork.sum(work => work.charge(musts))
      + unpaid.sum(work => new_charge(work, start.built, added))
    <= board.groundwork.sum(work => work.charge(left))
}

proof fn what_is_not_left_is_lost(board: Board, features: [Feature], most: Int) {
  spec others = board.features.filter(it => not it.is_cut).filter(it => it.priority != :must)

  require is_permutation(features, others)

  claim if (every ids: List<Id> {
    if is_a_way_to_fit(board, ids) { value_left(board, ids) <= most }
  }) {
    no_cut_loses_less(board, features.sum(it => it.value_in_use()) - most)
  }

  prove every ids: List<Id> {
    others.sum(it => it.value_in_use())
      <= value_left(board, ids)
        + board.features.filter(it => not it.is_cut and ids.has(it.id)).sum(it => it.value_in_use())
  }
}
