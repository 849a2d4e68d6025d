// Searches for the most valuable set of features that the budget can pay for beside the musts.
//
// It decides on one feature at a time. Two choices so far have the same future if they've built the
// same groundwork that later features need, so one that's no cheaper and worth no more is dropped.
import ./board { Board }
import ./costing { Feature, Groundwork, Id, value_of }
import ./funding { exact_musts_total, musts_total }
import ./suggestions { negotiable }

part proofs/search

// With this many choices open, the search drops the least promising, so that it stays quick.
pub const usual_width = 1_500

// `built` is the groundwork that's paid for, and that a later feature may use.
data Choice { kept: List<Id> = [], built: List<Id> = [], cost: Int, value: Int = 0 }

// `loss` is the points that `kept` leaves out. `is_best` is false if the search had to drop choices
// that might have been better.
pub data Found { kept: List<Id>, loss: Int, is_best: Bool }

// The design is within its budget once these features are cut, and none of them is a must.
spec fn is_a_way_to_fit(board: Board, ids: [Id]) -> Bool {
  board.exact_total_without(ids) <= board.budget and every feature in board.features {
    feature.is_cut or feature.priority != :must or not ids.has(feature.id)
  }
}

pub spec fn no_cut_loses_less(board: Board, loss: Int) -> Bool {
  every ids: List<Id> {
    if is_a_way_to_fit(board, ids) {
      loss <= board.features
        .filter(it => not it.is_cut and ids.has(it.id))
        .sum(it => it.value_in_use())
    }
  }
}

pub fn most_valuable(board: Board, width: Size = usual_width) -> Found {
  claim if result.is_best { no_cut_loses_less(board, result.loss) }

  musts = board.column(:must)
  unpaid = board.groundwork.filter(work => not work.is_needed_by(musts))
  features = sharers_together(negotiable(board), unpaid)
  value_per_cost = F64(value_of(features)) / F64(max(board.total() - musts_total(board), 1))

  var choices: List<Choice> = [Choice { cost: musts_total(board) }], is_best = true
  proof every_way_starts_open(board, choices, features, unpaid)
  for at in 0..features.size {
    invariant if is_best { every_way_is_open(board, choices, features[at..], unpaid) }

    if choices.size > width {
      choices.sort_by(choice => F64(choice.cost) * value_per_cost - F64(choice.value))
      choices.truncate(width)
      is_best = false
    }

    spec before = choices
    choices = deciding_first(choices, features[at..], unpaid, board.budget)
    proof every_way_stays_open(board, before, choices, features[at..], unpaid)
  }

  best = choices.max_by(choice => choice.value) else panic("the search always keeps a choice")
  prove every ids: List<Id> {
    if is_best and is_a_way_to_fit(board, ids) { value_left(board, ids) <= best.value }
  }

  proof what_is_not_left_is_lost(board, features, best.value)
  Found { kept: best.kept, loss: value_of(features) - best.value, is_best }
}

// Each choice either keeps the first of the undecided features, or goes without it.
fn deciding_first(
  take choices: List<Choice>,
  undecided: [Feature],
  unpaid: [Groundwork],
  budget: Int,
) -> List<Choice> {
  proved require not undecided.is_empty()
  claim every choice in old choices { is_followed(choice, result, undecided, unpaid, budget) }

  spec earlier = choices
  with_feature = choices.map(choice => choice.keeping(undecided[0], unpaid))
  prove every at, choice in earlier { with_feature[at].adds(undecided[0], choice, unpaid) }
  spec grown = with_feature
  choices.append(with_feature.filter(choice => choice.cost <= budget))
  spec both = choices
  prove every choice in grown { choice.cost > budget or both.has(choice) }
  needed_later = unpaid.filter(work => work.is_needed_by(undecided[1..])).map(work => work.id)
  for edit choice in choices {
    choice.built = needed_later.filter(id => choice.built.has(id))
  }

  prove every at, was in both { choices[at].is_as_good_as(was, undecided[1..], unpaid) }
  unbeaten = without_the_beaten(choices)
  prove every was in both {
    any choice in unbeaten { choice.is_as_good_as(was, undecided[1..], unpaid) }
  }

  unbeaten
}

fn Choice.keeping(self, feature: Feature, unpaid: [Groundwork]) -> Choice {
  claim result.adds(feature, self, unpaid)

  new_work = unpaid.filter(work => feature.uses(work.id) and not @built.has(work.id))
  Choice {
    kept: @kept + [feature.id],
    built: @built + new_work.map(work => work.id),
    cost: @cost + feature.cost_in_use() + new_work.sum(work => work.cost),
    value: @value + feature.value_in_use(),
  }
}

// The sooner a piece of groundwork's last feature is decided, the fewer choices stay open.
fn sharers_together(features: [Feature], groundwork: [Groundwork]) -> List<Feature> {
  features.sorted_by(feature => groundwork.find_where(work => feature.uses(work.id)) else -1)
}

fn without_the_beaten(take choices: List<Choice>) -> List<Choice> {
  claim every choice in old choices { is_matched(choice, result) }

  var cheapest = Map<List<Id>, Int>(), unbeaten = List<Choice>()
  choices.sort_by(choice => (-choice.value, choice.cost))
  spec sorted = choices
  for at, choice in take choices {
    invariant every done in sorted[..at] { is_matched(done, unbeaten) }
    invariant every kept in unbeaten {
      every later in sorted[at..] { kept.value >= later.value }
    }

    invariant every built, cost in cheapest {
      any kept in unbeaten { kept.built == built and kept.cost == cost }
    }

    if cheapest.get(choice.built) is some(cost) and cost <= choice.cost { continue }
    cheapest[choice.built] = choice.cost
    unbeaten.push(choice)
  }

  unbeaten
}
