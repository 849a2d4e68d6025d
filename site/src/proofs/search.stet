// Why a search that drops only beaten choices finds the best. For any mix that fits, it always has
// a choice that could still do as well by treating the undecided features as that mix does.
part of search

spec fn under(feature: Feature, mix: Mix) -> Feature { feature.after(mix.cuts, mix.switches) }

// The points of the shoulds and coulds that this mix leaves in the design.
spec fn value_left(board: Board, mix: Mix) -> Int {
  board.features.sum(it => if is_negotiable(it) { under(it, mix).points() } else { 0 })
}

spec fn new_charge(work: Groundwork, built: [Id], undecided: [Feature], mix: Mix) -> Int {
  is_needed = any feature in undecided { under(feature, mix).relies_on(work.id) }
  if is_needed and not built.has(work.id) { work.cost } else { 0 }
}

// This choice is worth `value`, and within the budget, if it treats the undecided as `mix` does.
spec fn Choice.can_reach(
  self,
  value: Int,
  undecided: [Feature],
  mix: Mix,
  unpaid: [Groundwork],
  budget: Int,
) -> Bool {
  cost = undecided.sum(it => under(it, mix).outlay())
    + unpaid.sum(work => new_charge(work, @built, undecided, mix))
  @cost + cost <= budget and @value + undecided.sum(it => under(it, mix).points()) >= value
}

spec fn any_can_reach(
  choices: [Choice],
  value: Int,
  undecided: [Feature],
  mix: Mix,
  unpaid: [Groundwork],
  budget: Int,
) -> Bool {
  any choice in choices { choice.can_reach(value, undecided, mix, unpaid, budget) }
}

spec fn every_way_is_open(
  board: Board,
  choices: [Choice],
  undecided: [Feature],
  unpaid: [Groundwork],
) -> Bool {
  every mix: Mix {
    if is_a_way_to_fit(board, mix) {
      any_can_reach(choices, value_left(board, mix), undecided, mix, unpaid, board.budget)
    }
  }
}

spec fn is_matched(choice: Choice, others: [Choice]) -> Bool {
  any other in others {
    other.built == choice.built and other.cost <= choice.cost and other.value >= choice.value
  }
}

spec fn Choice.is_as_good_as(self, other: Choice, later: [Feature], unpaid: [Groundwork]) -> Bool {
  @cost <= other.cost and @value >= other.value and every work in unpaid {
    if other.built.has(work.id) and may_be_needed(work, later) { @built.has(work.id) }
  }
}

spec fn cost_with(choice: Choice, feature: Feature, unpaid: [Groundwork]) -> Int {
  new_work = unpaid.filter(work => feature.uses(work.id) and not choice.built.has(work.id))
  choice.cost + feature.cost_in_use() + new_work.sum(work => work.cost)
}

spec fn Choice.adds(self, feature: Feature, earlier: Choice, unpaid: [Groundwork]) -> Bool {
  @cost == cost_with(earlier, feature, unpaid)
    and @value == earlier.value + feature.value_in_use()
    and every work in unpaid {
      if earlier.built.has(work.id) or feature.uses(work.id) { @built.has(work.id) }
    }
}

spec fn Choice.is_as_good_as_keeping(
  self,
  feature: Feature,
  other: Choice,
  later: [Feature],
  unpaid: [Groundwork],
) -> Bool {
  @cost <= cost_with(other, feature, unpaid)
    and @value >= other.value + feature.value_in_use()
    and every work in unpaid {
      if (other.built.has(work.id) or feature.uses(work.id)) and may_be_needed(work, later) {
        @built.has(work.id)
      }
    }
}

// The next choices cover keeping this version of a feature, if that fits.
spec fn can_keep(
  feature: Feature,
  choice: Choice,
  next: [Choice],
  later: [Feature],
  unpaid: [Groundwork],
  budget: Int,
) -> Bool {
  cost_with(choice, feature, unpaid) > budget
    or any other in next { other.is_as_good_as_keeping(feature, choice, later, unpaid) }
}

// The next choices cover each way to treat the first undecided feature.
spec fn is_followed(
  choice: Choice,
  next: [Choice],
  undecided: [Feature],
  unpaid: [Groundwork],
  budget: Int,
) -> Bool {
  require not undecided.is_empty()

  (any other in next { other.is_as_good_as(choice, undecided[1..], unpaid) })
    and can_keep(undecided[0], choice, next, undecided[1..], unpaid, budget)
    and can_keep(undecided[0].treated(:switch), choice, next, undecided[1..], unpaid, budget)
}

proof fn every_way_stays_open(
  board: Board,
  before: [Choice],
  after: [Choice],
  undecided: [Feature],
  unpaid: [Groundwork],
) {
  require not undecided.is_empty()
  require every choice in before { is_followed(choice, after, undecided, unpaid, board.budget) }
  claim if every_way_is_open(board, before, undecided, unpaid) {
    every_way_is_open(board, after, undecided[1..], unpaid)
  }

  prove every mix: Mix {
    if any_can_reach(before, value_left(board, mix), undecided, mix, unpaid, board.budget) {
      any_can_reach(after, value_left(board, mix), undecided[1..], mix, unpaid, board.budget)
    }
  } by {
    one_step(before, after, value_left(board, mix), undecided, mix, unpaid, board.budget)
  }
}

proof fn one_step(
  before: [Choice],
  after: [Choice],
  value: Int,
  undecided: [Feature],
  mix: Mix,
  unpaid: [Groundwork],
  budget: Int,
) {
  require not undecided.is_empty()
  require every choice in before { is_followed(choice, after, undecided, unpaid, budget) }
  require any_can_reach(before, value, undecided, mix, unpaid, budget)
  claim any_can_reach(after, value, undecided[1..], mix, unpaid, budget)

  choice = before.first_where(it => it.can_reach(value, undecided, mix, unpaid, budget)) else return
  (first, later) = (under(undecided[0], mix), undecided[1..])
  if first.is_cut {
    next = after.first_where(it => it.is_as_good_as(choice, later, unpaid)) else return
    cutting_stays_in_reach(choice, next, value, undecided, mix, unpaid, budget)
  } else {
    keeping_fits(choice, value, undecided, mix, unpaid, budget)
    next =
      after.first_where(it => it.is_as_good_as_keeping(first, choice, later, unpaid)) else return
    keeping_stays_in_reach(choice, next, value, undecided, mix, unpaid, budget)
  }
}

proof fn cutting_stays_in_reach(
  choice: Choice,
  next: Choice,
  value: Int,
  undecided: [Feature],
  mix: Mix,
  unpaid: [Groundwork],
  budget: Int,
) {
  require not undecided.is_empty() and under(undecided[0], mix).is_cut
  require choice.can_reach(value, undecided, mix, unpaid, budget)
  require next.is_as_good_as(choice, undecided[1..], unpaid)
  claim next.can_reach(value, undecided[1..], mix, unpaid, budget)

  prove every work in unpaid {
    new_charge(work, next.built, undecided[1..], mix)
      <= new_charge(work, choice.built, undecided, mix)
  }
}

proof fn keeping_fits(
  choice: Choice,
  value: Int,
  undecided: [Feature],
  mix: Mix,
  unpaid: [Groundwork],
  budget: Int,
) {
  require not undecided.is_empty() and not under(undecided[0], mix).is_cut
  require choice.can_reach(value, undecided, mix, unpaid, budget)
  claim cost_with(choice, under(undecided[0], mix), unpaid) <= budget
}

proof fn keeping_stays_in_reach(
  choice: Choice,
  next: Choice,
  value: Int,
  undecided: [Feature],
  mix: Mix,
  unpaid: [Groundwork],
  budget: Int,
) {
  require not undecided.is_empty() and not under(undecided[0], mix).is_cut
  require choice.can_reach(value, undecided, mix, unpaid, budget)
  require next.is_as_good_as_keeping(under(undecided[0], mix), choice, undecided[1..], unpaid)
  claim next.can_reach(value, undecided[1..], mix, unpaid, budget)

  (first, later) = (under(undecided[0], mix), undecided[1..])
  prove unpaid
        .filter(work => first.uses(work.id) and not choice.built.has(work.id))
        .sum(work => work.cost)
      + unpaid.sum(work => new_charge(work, next.built, later, mix))
    <= unpaid.sum(work => new_charge(work, choice.built, undecided, mix))
}

proof fn every_way_starts_open(
  board: Board,
  choices: [Choice],
  features: [Feature],
  unpaid: [Groundwork],
) {
  spec musts = board.features.filter(feature => feature.column() == :must)
  spec others = board.features.filter(it => not it.is_cut).filter(it => it.priority != :must)

  require is_permutation(features, others)
  require identical(unpaid, board.groundwork.filter(work => not work.is_needed_by(musts)))
  require choices.size == 1
    and choices[0].cost == exact_musts_total(board)
    and choices[0].value == 0

  claim every_way_is_open(board, choices, features, unpaid)

  prove every mix: Mix {
    if is_a_way_to_fit(board, mix) {
      choices[0].can_reach(value_left(board, mix), features, mix, unpaid, board.budget)
    }
  } by {
    the_musts_lead_to_every_way(board, mix, features, unpaid, choices[0])
  }
}

proof fn the_musts_lead_to_every_way(
  board: Board,
  mix: Mix,
  features: [Feature],
  unpaid: [Groundwork],
  start: Choice,
) {
  spec musts = board.features.filter(feature => feature.column() == :must)
  spec others = board.features.filter(it => not it.is_cut).filter(it => it.priority != :must)

  require is_a_way_to_fit(board, mix) and is_permutation(features, others)
  require identical(unpaid, board.groundwork.filter(work => not work.is_needed_by(musts)))
  require start.cost == exact_musts_total(board) and start.value == 0

  claim start.can_reach(value_left(board, mix), features, mix, unpaid, board.budget)

  permutation_sum(features, others, it => under(it, mix).outlay())
  permutation_sum(features, others, it => under(it, mix).points())
  after = board.exact_after(mix.cuts, mix.switches)
  design_cost_is_outlay_and_dues(after, board.groundwork)
  own_costs_are_the_musts_and_the_rest(board.features, mix)
  prove start.cost
      == musts.sum(it => it.cost_in_use()) + board.groundwork.sum(work => work.charge(musts)) by {
    filter_same(
      board.features,
      it => it.column() == :must,
      it => not it.is_cut and it.priority == :must,
    )
  }

  prove every it in features { board.features.has(it) }
  prove every it in board.features { after.has(under(it, mix)) }
  prove every it in musts { after.has(it) }
  filter_sum(
    board.groundwork,
    work => not work.is_needed_by(musts),
    work => new_charge(work, start.built, features, mix),
  )
  prove every work in board.groundwork {
    work.charge(musts)
        + (if not work.is_needed_by(musts) {
          new_charge(work, start.built, features, mix)
        } else {
          0
        })
      <= work.due(after)
  }

  prove board.groundwork.sum(work => work.charge(musts))
      + unpaid.sum(work => new_charge(work, start.built, features, mix))
    <= board.groundwork.sum(work => work.due(after))
}

proof fn own_costs_are_the_musts_and_the_rest(features: [Feature], mix: Mix) {
  require every it in features { it.column() != :must or identical(under(it, mix), it) }

  spec musts = features.filter(feature => feature.column() == :must)
  spec others = features.filter(it => not it.is_cut).filter(it => it.priority != :must)
  claim features.map(it => it.after(mix.cuts, mix.switches)).sum(it => it.outlay())
    == musts.sum(it => it.cost_in_use()) + others.sum(it => under(it, mix).outlay())
}

proof fn what_is_not_left_is_lost(board: Board, features: [Feature], most: Int) {
  spec others = board.features.filter(it => not it.is_cut).filter(it => it.priority != :must)

  require is_permutation(features, others)

  claim if (every mix: Mix {
    if is_a_way_to_fit(board, mix) { value_left(board, mix) <= most }
  }) {
    no_mix_loses_less(board, features.sum(it => it.value_in_use()) - most)
  }
}
