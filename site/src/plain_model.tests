// A slow, plain way to cost a board and to find its best mix. It checks the page's own sums and
// searches, so it must call none of them.
import ./board { Board }
import ./costing { Feature, Groundwork, Id }
import ./suggestions { Suggestion }

// The card as it would be if the version that's asked for were its only one.
pub fn plain_version(card: Feature, wants_fallback: Bool) -> Feature {
  only = Feature { ..card, fallback: none, is_switched: false }
  if not wants_fallback { return only }
  fallback = card.fallback else panic("{card.name} has no fallback")
  Feature { ..only, cost: fallback.cost, value: fallback.value, needs: fallback.needs }
}

// The design without some features, and with others switched to their fallbacks.
pub fn plain_design(board: Board, without: [Id] = [], switching: [Id] = []) -> List<Feature> {
  left = board.features.filter(card => not card.is_cut and not without.has(card.id))
  left.map(card => plain_version(card, card.is_switched or switching.has(card.id)))
}

// What that design would cost, found by building its features one at a time.
pub fn plain_total(board: Board, without: [Id] = [], switching: [Id] = []) -> Int {
  var total = 0, built = Set<Id>()
  for card in plain_design(board, without: without, switching: switching) {
    total += card.cost
    for work in board.groundwork {
      if card.needs.has(work.id) and not built.has(work.id) {
        built.add(work.id)
        total += work.cost
      }
    }
  }

  total
}

// Every set of the features that are in the design and aren't musts.
pub fn possible_cuts(board: Board) -> List<List<Id>> {
  var cuts: List<List<Id>> = [[]]
  for card in board.features {
    if card.is_cut or card.priority == :must { continue }
    cuts.append(cuts.map(ids => ids + [card.id]))
  }

  cuts
}

pub data PlainMix { cuts: List<Id> = [], switches: List<Id> = [] }

pub fn mix_of(suggestion: Suggestion) -> PlainMix {
  PlainMix { cuts: suggestion.quote.cut_ids(), switches: suggestion.quote.switch_ids() }
}

// Every way to cut, switch or leave each feature that's in the design and isn't a must.
pub fn possible_mixes(board: Board) -> List<PlainMix> {
  var mixes: List<PlainMix> = [PlainMix {}]
  for card in board.features { mixes = mixes.flat_map(mix => mix.variations(card)) }
  mixes
}

fn PlainMix.leaving(self, id: Id) -> PlainMix {
  PlainMix { cuts: @cuts.filter(it => it != id), switches: @switches.filter(it => it != id) }
}

// The mixes that differ from this one in this card at most.
fn PlainMix.variations(self, card: Feature) -> List<PlainMix> {
  if card.is_cut or card.priority == :must { return [self] }
  left = @leaving(card.id)
  var found: List<PlainMix> = [left, PlainMix { ..left, cuts: left.cuts + [card.id] }]
  if card.fallback is not none and not card.is_switched {
    found.push(PlainMix { ..left, switches: left.switches + [card.id] })
  }

  found
}

pub fn PlainMix.total(self, board: Board) -> Int {
  plain_total(board, without: @cuts, switching: @switches)
}

pub fn PlainMix.loss(self, board: Board) -> Int {
  left = plain_design(board, without: @cuts, switching: @switches)
  plain_design(board).sum(card => card.value) - left.sum(card => card.value)
}

// The cards that it cuts or switches, though they could stay as they are within the budget.
pub fn PlainMix.needless_changes(self, board: Board) -> List<Id> {
  (@cuts + @switches).filter(id => @leaving(id).total(board) <= board.budget)
}

// The mixes that treat one or two cards differently, and that fit and lose less.
pub fn PlainMix.better_neighbors(self, board: Board) -> List<PlainMix> {
  loss = @loss(board)

  // Points add up card by card, so most pairs on a large board can be ruled out with no costing.
  gains = board.features.map(card => @variations(card).map(it => loss - it.loss(board)))
  var found = List<PlainMix>()
  for at, card in board.features {
    for way, near in @variations(card) {
      for other in 0..=at {
        for other_way, neighbor in near.variations(board.features[other]) {
          if gains[at][way] + gains[other][other_way] <= 0 { continue }
          if neighbor.total(board) <= board.budget and neighbor.loss(board) < loss {
            found.push(neighbor)
          }
        }
      }
    }
  }

  found
}

// The fewest points that a mix which fits can lose, for boards with too many mixes to try. For each
// set of groundwork to build, it finds the cheapest way to keep each number of points.
pub fn least_loss(board: Board) -> Int? {
  musts = plain_design(board).filter(card => card.priority == :must)
  others =
    board.features.filter(card => not card.is_cut and card.priority != :must).map(plain_versions)
  points = others.sum(versions => versions[0].value)

  var sets: List<List<Groundwork>> = [[]]
  for work in board.groundwork {
    with_work = sets.map(built => built + [work])
    sets = if musts.any(card => card.needs.has(work.id)) { with_work } else { sets + with_work }
  }

  var losses = List<Int>()
  for built in sets {
    var cheapest = List.filled(points + 1, board.budget + 1)
    cheapest[0] = musts.sum(card => card.cost) + built.sum(work => work.cost)
    for versions in others {
      without = copy cheapest
      for card in versions {
        if not card.needs.all(need => built.any(work => work.id == need)) { continue }
        for kept in card.value..=points {
          cheapest[kept] = min(cheapest[kept], without[kept - card.value] + card.cost)
        }
      }
    }

    if cheapest.find_last_where(cost => cost <= board.budget) is some(kept) {
      losses.push(points - kept)
    }
  }

  losses.min()
}

// The version in use, and then the fallback if a plan could switch to it.
fn plain_versions(card: Feature) -> List<Feature> {
  in_use = plain_version(card, card.is_switched)
  if card.is_switched or card.fallback is none {
    [in_use]
  } else {
    [in_use, plain_version(card, true)]
  }
}
