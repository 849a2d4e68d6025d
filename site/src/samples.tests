// Boards for the tests to share, and a slow, plain way to cost one.
import json
import random
import ./board { Board }
import ./board_state { BoardState }
import ./costing { Fallback, Feature, Groundwork, Id, Priority, Value }
import ./money { Money }
import ./saved_board { SavedBoard }

pub fn feature(
  id: Str,
  priority: Priority,
  cost: Money,
  value: Value,
  needs: List<Id> = [],
) -> Feature {
  Feature { id, name: id, cost, value, priority, needs }
}

pub fn with_fallback(
  full: Feature,
  name: Str,
  cost: Money,
  value: Value,
  needs: List<Id> = [],
) -> Feature {
  Feature { ..full, fallback: Fallback { name, cost, value, needs } }
}

pub fn groundwork(id: Str, cost: Money) -> Groundwork { Groundwork { id, name: id, cost } }

pub fn board_of(budget: Money, features: [Feature], works: [Groundwork]) -> Board {
  var board = Board(budget)
  for work in works { board.save_groundwork(work) }
  for card in features { board.save_feature(card) }
  board
}

pub fn saved_text(board: Board) -> Text { json.encode(SavedBoard(BoardState { board })) }

// The features cost 1,160 and their groundwork 480, so the total is 1,640. Nothing needs the dome.
pub fn small_hall(budget: Money = 1_500) -> Board {
  features = [
    feature("Seats", :could, 20, 4, needs: ["Pit"]),
    feature("Hall", :must, 1_000, 10, needs: ["Grid"]),
    feature("Lights", :should, 40, 8, needs: ["Grid"]),
    feature("Lift", :should, 30, 5, needs: ["Pit"]),
    feature("Bar", :could, 70, 3),
  ]
  board_of(budget, features, [
    groundwork("Pit", 400), groundwork("Grid", 80), groundwork("Dome", 900),
  ])
}

// The total is 510. Either fallback alone adds to that, since the other card still needs the pit.
pub fn pit_or_beam(is_switched: Bool = false) -> Board {
  lift =
    with_fallback(feature("Lift", :should, 60, 6, needs: ["Pit"]), "Hoist", 20, 5, needs: ["Beam"])
  seats = with_fallback(feature("Seats", :could, 50, 5, needs: ["Pit"]), "Benches", 30, 4, needs: [
    "Beam",
  ])
  features = [
    feature("Hall", :must, 100, 10),
    Feature { ..lift, is_switched },
    Feature { ..seats, is_switched },
  ]
  board_of(260, features, [groundwork("Pit", 300), groundwork("Beam", 100)])
}

// The total is 170. The balcony's fallback needs a crane, which costs far more than its ramp.
pub fn ramp_or_crane() -> Board {
  balcony = feature("Balcony", :should, 60, 6, needs: ["Ramp"])
  features = [
    feature("Hall", :must, 100, 10),
    with_fallback(balcony, "Stand", 20, 4, needs: ["Crane"]),
  ]
  board_of(1_000, features, [groundwork("Ramp", 10), groundwork("Crane", 500)])
}

// The total is 500. Both of the lift's versions need the pit, and the seats are already cut.
pub fn pit_and_duct() -> Board {
  lift = feature("Lift", :should, 60, 6, needs: ["Pit", "Duct"])
  seats = with_fallback(feature("Seats", :could, 50, 5, needs: ["Pit"]), "Benches", 30, 4)
  features = [
    feature("Hall", :must, 100, 10),
    with_fallback(lift, "Hoist", 20, 5, needs: ["Pit"]),
    Feature { ..seats, is_cut: true },
  ]
  board_of(200, features, [groundwork("Pit", 300), groundwork("Duct", 40)])
}

// Generated boards have few pieces of groundwork and small costs, so that sharing and ties are
// common.
pub type Small = Int where 0 <= it <= 60
pub type Work = a | b | c | d | e

pub data CardSketch {
  cost: Small,
  value: Value,
  priority: Priority,
  needs: List<Work>,
  is_cut: Bool,
}

pub data Sketch { cards: List<CardSketch>, work_costs: [Small; 5], budget: u8 }

// It has at most nine features, so that a test can try every set of them.
pub fn Sketch.board(self) -> Board {
  var board = Board(Int(@budget) * 2)
  for work in Work.all {
    board.save_groundwork(groundwork(work.name, @work_costs[Int(work)]))
  }

  for at, card in @cards[..min(@cards.size, 9)] {
    needs = card.needs[..min(card.needs.size, 3)].map(work => "{work.name}")
    drawn = feature("f{at}", card.priority, card.cost, card.value, needs: needs)
    board.save_feature(Feature { ..drawn, is_cut: card.is_cut })
  }

  board
}

// A fallback for a generated card, which is worth `drop` points less, or else 1.
pub type Drop = Int where 0 <= it <= 4
pub data Spare { cost: Small, drop: Drop, needs: List<Work>, is_in_use: Bool }
pub data MixedSketch { sketch: Sketch, spares: [Spare?; 7] }

// It has at most seven features, so that a test can try every mix of cuts and switches.
pub fn MixedSketch.board(self) -> Board {
  var board = @sketch.board()
  for at, card in copy board.features {
    if at >= @spares.size {
      board.delete_feature(card.id)
    } else if @spares[at] is some(spare) {
      needs = spare.needs[..min(spare.needs.size, 2)].map(work => "{work.name}")
      both =
        with_fallback(card, "{card.id}b", spare.cost, max(card.value - spare.drop, 1), needs: needs)
      board.save_feature(Feature { ..both, is_switched: spare.is_in_use and at % 2 == 0 })
    }
  }

  board
}

// The card as it would be if the version that's asked for were its only one.
pub fn plain_version(card: Feature, wants_fallback: Bool) -> Feature {
  only = Feature { ..card, fallback: none, is_switched: false }
  if not wants_fallback { return only }
  fallback = card.fallback else panic("{card.name} has no fallback")
  Feature { ..only, cost: fallback.cost, value: fallback.value, needs: fallback.needs }
}

// A board that's too tangled to search in full. Each of its features needs up to two pieces of
// groundwork, and its budget is 80% of its total.
pub fn large_board(seed: Size) -> Board {
  var dice = random.new(seed)
  works = List.filled_by(25, at => groundwork("w{at}", 1_000 * (200 + dice.below(1_300))))
  features = List.filled_by(100, at => {
    needs = List.filled_by(dice.below(3), _ => "w{dice.below(works.size)}")
    priority: Priority = if at % 10 == 0 { :must } else if at % 2 == 0 { :should } else { :could }
    feature("f{at}", priority, 1_000 * (50 + dice.below(900)), 1 + dice.below(10), needs: needs)
  })

  var board = board_of(0, features, works)
  board.budget = plain_total(board) * 4 / 5
  board
}

// A board whose features each need one or two of its pieces of groundwork, in a fixed pattern. The
// first three are musts, and the budget is a share of the total.
pub fn patterned_board(size: Size, pieces: Size, percent: Size = 80) -> Board {
  works = List.filled_by(pieces, at => groundwork("w{at}", (37 * at % 150 + 1) * 10_000))
  features = List.filled_by(size, at => {
    needs: List<Id> = Set.of<Id>(["w{at % pieces}", "w{at * at % 101 % pieces}"]).keys()
    priority: Priority = if at < 3 { :must } else { :could }
    feature("f{at}", priority, (53 * at % 89 + 1) * 10_000, 7 * at % 10 + 1, needs: needs)
  })

  var board = board_of(0, features, works)
  board.budget = plain_total(board) * percent / 100
  board
}

// The patterned board, with a fallback for every other feature.
pub fn patterned_board_with_fallbacks(size: Size, pieces: Size, percent: Size = 80) -> Board {
  var board = patterned_board(size, pieces, percent: percent)
  for at, card in copy board.features {
    if at % 2 == 0 { continue }
    needs: List<Id> = ["w{(at + 1) % pieces}"]
    board.save_feature(
      with_fallback(card, "f{at}b", card.cost / 4, max(card.value - 2, 1), needs: needs)
    )
  }

  board
}

// The design without some features, and with others switched to their fallbacks.
pub fn plain_design(board: Board, without: [Id] = [], switching: [Id] = []) -> List<Feature> {
  left = board.features.filter(card => not card.is_cut and not without.has(card.id))
  left.map(card => plain_version(card, card.is_switched or switching.has(card.id)))
}

// What that design would cost, found by building its features one at a time.
pub fn plain_total(board: Board, without: [Id] = [], switching: [Id] = []) -> Int {
  var total = 0, built = Set<Id>()
  for card in plain_design(board, without: without, switching: switching) {
    total += card.cost
    for work in board.groundwork {
      if card.needs.has(work.id) and not built.has(work.id) {
        built.add(work.id)
        total += work.cost
      }
    }
  }

  total
}

// Every set of the features that are in the design and aren't musts.
pub fn possible_cuts(board: Board) -> List<List<Id>> {
  var cuts: List<List<Id>> = [[]]
  for card in board.features {
    if card.is_cut or card.priority == :must { continue }
    cuts.append(cuts.map(ids => ids + [card.id]))
  }

  cuts
}

pub data PlainMix { cuts: List<Id> = [], switches: List<Id> = [] }

// Every way to cut, switch or leave each feature that's in the design and isn't a must.
pub fn possible_mixes(board: Board) -> List<PlainMix> {
  var mixes: List<PlainMix> = [PlainMix {}]
  for card in board.features { mixes = mixes.flat_map(mix => mix.variations(card)) }
  mixes
}

// The mixes that differ from this one in this card at most.
pub fn PlainMix.variations(self, card: Feature) -> List<PlainMix> {
  if card.is_cut or card.priority == :must { return [self] }
  left = PlainMix {
    cuts: @cuts.filter(id => id != card.id),
    switches: @switches.filter(id => id != card.id),
  }

  var found: List<PlainMix> = [left, PlainMix { ..left, cuts: left.cuts + [card.id] }]
  if card.fallback is not none and not card.is_switched {
    found.push(PlainMix { ..left, switches: left.switches + [card.id] })
  }

  found
}

pub fn PlainMix.total(self, board: Board) -> Int {
  plain_total(board, without: @cuts, switching: @switches)
}

pub fn PlainMix.loss(self, board: Board) -> Int {
  left = plain_design(board, without: @cuts, switching: @switches)
  plain_design(board).sum(card => card.value) - left.sum(card => card.value)
}

// The fewest points that a mix which fits can lose, for boards with too many mixes to try. For each
// set of groundwork to build, it finds the cheapest way to keep each number of points.
pub fn least_loss(board: Board) -> Int? {
  musts = plain_design(board).filter(card => card.priority == :must)
  others =
    board.features.filter(card => not card.is_cut and card.priority != :must).map(plain_versions)
  points = others.sum(versions => versions[0].value)

  var sets: List<List<Groundwork>> = [[]]
  for work in board.groundwork {
    with_work = sets.map(built => built + [work])
    sets = if musts.any(card => card.needs.has(work.id)) { with_work } else { sets + with_work }
  }

  var losses = List<Int>()
  for built in sets {
    var cheapest = List.filled(points + 1, board.budget + 1)
    cheapest[0] = musts.sum(card => card.cost) + built.sum(work => work.cost)
    for versions in others {
      without = copy cheapest
      for card in versions {
        if not card.needs.all(need => built.any(work => work.id == need)) { continue }
        for kept in card.value..=points {
          cheapest[kept] = min(cheapest[kept], without[kept - card.value] + card.cost)
        }
      }
    }

    if cheapest.find_last_where(cost => cost <= board.budget) is some(kept) {
      losses.push(points - kept)
    }
  }

  losses.min()
}

// The version in use, and then the fallback if a plan could switch to it.
fn plain_versions(card: Feature) -> List<Feature> {
  in_use = plain_version(card, card.is_switched)
  if card.is_switched or card.fallback is none {
    [in_use]
  } else {
    [in_use, plain_version(card, true)]
  }
}

pub type Dozens = Int where 20 <= it <= 48
pub type Pieces = Int where 1 <= it <= 9
pub type Percent = Int where 20 <= it <= 99
pub data Recipe { size: Dozens, pieces: Pieces, percent: Percent, seed: u16 }

// A board of a few dozen features, with costs in pounds, thousands or billions. Some cost nothing.
pub fn Recipe.board(self) -> Board {
  var dice = random.new(@seed)
  unit = [1, 1_000, 1_000_000_000][dice.below(3)]
  works = List.filled_by(@pieces, at => groundwork("w{at}", unit * dice.below(30)))
  features = List.filled_by(@size, at => {
    needs = List.filled_by(dice.below(4), _ => "w{dice.below(@pieces)}")
    priority: Priority = if at == 0 { :must } else if at % 2 == 0 { :should } else { :could }
    card = feature("f{at}", priority, dice.below(12 * unit), 1 + dice.below(10), needs: needs)
    Feature { ..card, is_cut: dice.below(12) == 0 }
  })

  var board = board_of(0, features, works)
  board.budget = plain_total(board) * @percent / 100
  board
}

// That board with fallbacks for most of its features. Some cost more, and a few are in use.
pub fn Recipe.mixed_board(self) -> Board {
  var board = @board(), dice = random.new(Int(@seed) + 1)
  for card in copy board.features {
    if dice.below(3) == 0 { continue }
    needs = List.filled_by(dice.below(3), _ => "w{dice.below(@pieces)}")
    (cost, value) = (card.cost * dice.below(6) / 4, max(card.value - dice.below(4), 1))
    both = with_fallback(card, "{card.id}b", cost, value, needs: needs)
    board.save_feature(Feature { ..both, is_switched: dice.below(8) == 0 })
  }

  board.budget = plain_total(board) * @percent / 100
  board
}
