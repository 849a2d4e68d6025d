// Searches for the most valuable set of features, each in one of its versions, that the budget can
// pay for beside the musts. plans.stet says where this comes in making a plan.
//
// It decides on one feature at a time. Two choices so far have the same future if they've built the
// same groundwork that later features may need, so one that's no cheaper and worth no more is
// dropped.
import ./board { Board }
import ./costing {
  Feature, Groundwork, Id, design_cost_is_outlay_and_dues, exact_design_cost, exact_points, ids_of,
  value_of,
}
import ./drafts { Mix }
import ./funding { exact_musts_total, musts_total }
import ./suggestions { is_negotiable, negotiable }

part proofs/search

// With this many choices open, the search drops the least promising, so that it stays quick.
pub const usual_width = 1_500

// `switched` is those of `kept` that are in their fallbacks. `built` is the groundwork that's paid
// for, and that a later feature may use.
data Choice {
  kept: List<Id> = [],
  switched: List<Id> = [],
  built: List<Id> = [],
  cost: Int,
  value: Int = 0,
}

// `loss` is the points that `mix` gives up. `is_best` is false if the search had to drop choices
// that might have been better.
pub data Found { mix: Mix, loss: Int, is_best: Bool }

// The design is within its budget after these cuts and switches, and none of them is of a must.
spec fn is_a_way_to_fit(board: Board, mix: Mix) -> Bool {
  exact_design_cost(board.exact_after(mix.cuts, mix.switches), board.groundwork) <= board.budget
    and every feature in board.features {
      feature.is_cut
        or feature.priority != :must
        or not (mix.cuts.has(feature.id) or mix.switches.has(feature.id))
    }
}

pub spec fn no_mix_loses_less(board: Board, loss: Int) -> Bool {
  every mix: Mix {
    if is_a_way_to_fit(board, mix) {
      loss <= exact_points(board.features) - exact_points(board.exact_after(mix.cuts, mix.switches))
    }
  }
}

pub fn most_valuable(board: Board, width: Size = usual_width) -> Found {
  claim if result.is_best { no_mix_loses_less(board, result.loss) }

  musts = board.column(:must)
  unpaid = board.groundwork.filter(work => not work.is_needed_by(musts))
  features = sharers_together(negotiable(board), unpaid)
  value_per_cost = F64(value_of(features)) / F64(max(board.total() - musts_total(board), 1))

  var choices: List<Choice> = [Choice { cost: musts_total(board) }], is_best = true
  proof every_way_starts_open(board, choices, features, unpaid)
  for at in 0..features.size {
    invariant if is_best { every_way_is_open(board, choices, features[at..], unpaid) }

    if choices.size > width {
      choices.sort_by(choice => F64(choice.cost) * value_per_cost - F64(choice.value))
      choices.truncate(width)
      is_best = false
    }

    spec before = choices
    choices = deciding_first(choices, features[at..], unpaid, board.budget)
    proof every_way_stays_open(board, before, choices, features[at..], unpaid)
  }

  best = choices.max_by(choice => choice.value) else panic("the search always keeps a choice")
  prove every mix: Mix {
    if is_best and is_a_way_to_fit(board, mix) { value_left(board, mix) <= best.value }
  }

  proof what_is_not_left_is_lost(board, features, best.value)
  cuts = ids_of(negotiable(board)).filter(id => not best.kept.has(id))
  Found {
    mix: Mix { cuts, switches: best.switched },
    loss: value_of(features) - best.value,
    is_best,
  }
}

// Each choice keeps the first of the undecided features, switches it, or cuts it.
fn deciding_first(
  take choices: List<Choice>,
  undecided: [Feature],
  unpaid: [Groundwork],
  budget: Int,
) -> List<Choice> {
  proved require not undecided.is_empty()
  claim every choice in old choices { is_followed(choice, result, undecided, unpaid, budget) }

  (first, later) = (undecided[0], undecided[1..])
  var grown = keeping_if_it_fits(choices, first, unpaid, budget)
  if first.can_fall_back() {
    grown.append(keeping_if_it_fits(choices, first.treated(:switch), unpaid, budget))
  }

  choices.append(grown)
  spec all = choices
  needed_later = unpaid.filter(work => may_be_needed(work, later)).map(work => work.id)
  for edit choice in choices {
    choice.built = needed_later.filter(id => choice.built.has(id))
  }

  prove every at, was in all { choices[at].is_as_good_as(was, later, unpaid) }
  unbeaten = without_the_beaten(choices)
  prove every was in all {
    any choice in unbeaten { choice.is_as_good_as(was, later, unpaid) }
  }

  unbeaten
}

fn may_be_needed(work: Groundwork, features: [Feature]) -> Bool {
  features.any(feature => feature.may_use(work.id))
}

fn keeping_if_it_fits(
  choices: [Choice],
  feature: Feature,
  unpaid: [Groundwork],
  budget: Int,
) -> List<Choice> {
  claim every choice in choices {
    cost_with(choice, feature, unpaid) > budget
      or any grown in result { grown.adds(feature, choice, unpaid) }
  }

  grown = choices.map(choice => choice.keeping(feature, unpaid))
  grown.filter(choice => choice.cost <= budget)
}

fn Choice.keeping(self, feature: Feature, unpaid: [Groundwork]) -> Choice {
  claim result.adds(feature, self, unpaid)

  new_work = unpaid.filter(work => feature.uses(work.id) and not @built.has(work.id))
  Choice {
    kept: @kept + [feature.id],
    switched: if feature.is_switched { @switched + [feature.id] } else { @switched },
    built: @built + new_work.map(work => work.id),
    cost: @cost + feature.cost_in_use() + new_work.sum(work => work.cost),
    value: @value + feature.value_in_use(),
  }
}

// The sooner a piece of groundwork's last feature is decided, the fewer choices stay open.
fn sharers_together(features: [Feature], groundwork: [Groundwork]) -> List<Feature> {
  features.sorted_by(feature => groundwork.find_where(work => feature.may_use(work.id)) else -1)
}

fn without_the_beaten(take choices: List<Choice>) -> List<Choice> {
  claim every choice in old choices { is_matched(choice, result) }

  var cheapest = Map<List<Id>, Int>(), unbeaten = List<Choice>()
  choices.sort_by(choice => (-choice.value, choice.cost))
  spec sorted = choices
  for at, choice in take choices {
    invariant every done in sorted[..at] { is_matched(done, unbeaten) }
    invariant every kept in unbeaten {
      every later in sorted[at..] { kept.value >= later.value }
    }

    invariant every built, cost in cheapest {
      any kept in unbeaten { kept.built == built and kept.cost == cost }
    }

    if cheapest.get(choice.built) is some(cost) and cost <= choice.cost { continue }
    cheapest[choice.built] = choice.cost
    unbeaten.push(choice)
  }

  unbeaten
}
