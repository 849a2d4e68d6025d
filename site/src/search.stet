// Searches for the most valuable set of features that the budget can pay for beside the musts.
//
// It decides on one feature at a time. Two choices so far have the same future if they've built the
// same groundwork that later features need, so one that's no cheaper and worth no more is dropped.
import ./board { Board }
import ./costing { Feature, Groundwork, Id, value_of }
import ./funding { musts_total }
import ./suggestions { negotiable }

// With this many choices open, the search drops the least promising, so that it stays quick.
pub const usual_width = 1_500

// `built` is the groundwork that's paid for, and that a later feature may use.
data Choice { kept: List<Id> = [], built: List<Id> = [], cost: Int, value: Int = 0 }

// `is_best` is false if the search had to drop choices that might have been better.
pub data Found { kept: List<Id>, is_best: Bool }

pub fn most_valuable(board: Board, width: Size = usual_width) -> Found {
  musts = board.column(:must)
  unpaid = board.groundwork.filter(work => not work.is_needed_by(musts))
  features = sharers_together(negotiable(board), unpaid)
  value_per_cost = F64(value_of(features)) / F64(max(board.total() - musts_total(board), 1))

  var choices: List<Choice> = [Choice { cost: musts_total(board) }], is_best = true
  for at, feature in features {
    if choices.size > width {
      choices.sort_by(choice => F64(choice.cost) * value_per_cost - F64(choice.value))
      choices.truncate(width)
      is_best = false
    }

    with_feature = choices.map(choice => choice.keeping(feature, unpaid))
    choices.append(with_feature.filter(choice => choice.cost <= board.budget))
    needed_later = unpaid.filter(work => work.is_needed_by(features[at + 1..])).map(work => work.id)
    for edit choice in choices {
      choice.built = needed_later.filter(id => choice.built.has(id))
    }

    choices = without_the_beaten(choices)
  }

  best = choices.max_by(choice => choice.value) else panic("the search always keeps a choice")
  Found { kept: best.kept, is_best }
}

fn Choice.keeping(self, feature: Feature, unpaid: [Groundwork]) -> Choice {
  new_work = unpaid.filter(work => feature.needs.has(work.id) and not @built.has(work.id))
  Choice {
    kept: @kept + [feature.id],
    built: @built + new_work.map(work => work.id),
    cost: @cost + feature.cost + new_work.sum(work => work.cost),
    value: @value + feature.value,
  }
}

// The sooner a piece of groundwork's last feature is decided, the fewer choices stay open.
fn sharers_together(features: [Feature], groundwork: [Groundwork]) -> List<Feature> {
  features.sorted_by(feature => groundwork.find_where(work => feature.needs.has(work.id)) else -1)
}

fn without_the_beaten(take choices: List<Choice>) -> List<Choice> {
  var cheapest = Map<List<Id>, Int>(), unbeaten = List<Choice>()
  choices.sort_by(choice => (-choice.value, choice.cost))
  for choice in take choices {
    if cheapest.get(choice.built) is some(cost) and cost <= choice.cost { continue }
    cheapest[choice.built] = choice.cost
    unbeaten.push(choice)
  }

  unbeaten
}
