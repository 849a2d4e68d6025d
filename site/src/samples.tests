// Boards for the tests to share, and a slow, plain way to cost one.
import json
import random
import ./board { Board }
import ./costing { Feature, Groundwork, Id, Priority, Value }
import ./money { Money }
import ./saved_board { Opened, SavedBoard }

pub fn feature(
  id: Str,
  priority: Priority,
  cost: Money,
  value: Value,
  needs: List<Id> = [],
) -> Feature {
  Feature { id, name: id, cost, value, priority, needs }
}

pub fn groundwork(id: Str, cost: Money) -> Groundwork { Groundwork { id, name: id, cost } }

pub fn board_of(budget: Money, features: [Feature], works: [Groundwork]) -> Board {
  var board = Board(budget)
  for work in works { board.save_groundwork(work) }
  for card in features { board.save_feature(card) }
  board
}

pub fn saved_text(board: Board) -> Text { json.encode(SavedBoard(Opened { board })) }

// The features cost 1,160 and their groundwork 480, so the total is 1,640. Nothing needs the dome.
pub fn small_hall(budget: Money = 1_500) -> Board {
  features = [
    feature("Seats", :could, 20, 4, needs: ["Pit"]),
    feature("Hall", :must, 1_000, 10, needs: ["Grid"]),
    feature("Lights", :should, 40, 8, needs: ["Grid"]),
    feature("Lift", :should, 30, 5, needs: ["Pit"]),
    feature("Bar", :could, 70, 3),
  ]
  board_of(budget, features, [
    groundwork("Pit", 400), groundwork("Grid", 80), groundwork("Dome", 900),
  ])
}

// Generated boards have few pieces of groundwork and small costs, so that sharing and ties are
// common.
pub type Small = Int where 0 <= it <= 60
pub type Work = a | b | c | d | e
pub data Card { cost: Small, value: Value, priority: Priority, needs: List<Work>, is_cut: Bool }
pub data Sketch { cards: List<Card>, work_costs: [Small; 5], budget: u8 }

// It has at most nine features, so that a test can try every set of them.
pub fn Sketch.board(self) -> Board {
  var board = Board(Int(@budget) * 2)
  for work in Work.all {
    board.save_groundwork(groundwork(work.name, @work_costs[Int(work)]))
  }

  for at, card in @cards[..min(@cards.size, 9)] {
    needs = card.needs[..min(card.needs.size, 3)].map(work => "{work.name}")
    drawn = feature("f{at}", card.priority, card.cost, card.value, needs: needs)
    board.save_feature(Feature { ..drawn, is_cut: card.is_cut })
  }

  board
}

// A board that's too tangled to search in full. Each of its features needs up to two pieces of
// groundwork, and its budget is 80% of its total.
pub fn large_board(seed: Size) -> Board {
  var dice = random.new(seed)
  works = List.filled_by(25, at => groundwork("w{at}", 1_000 * (200 + dice.below(1_300))))
  features = List.filled_by(100, at => {
    needs = List.filled_by(dice.below(3), _ => "w{dice.below(works.size)}")
    priority: Priority = if at % 10 == 0 { :must } else if at % 2 == 0 { :should } else { :could }
    feature("f{at}", priority, 1_000 * (50 + dice.below(900)), 1 + dice.below(10), needs: needs)
  })

  var board = board_of(0, features, works)
  board.budget = plain_total(board) * 4 / 5
  board
}

// A board whose features each need one or two of its pieces of groundwork, in a fixed pattern. The
// first three are musts, and the budget is a share of the total.
pub fn patterned_board(size: Size, pieces: Size, percent: Size = 80) -> Board {
  works = List.filled_by(pieces, at => groundwork("w{at}", (37 * at % 150 + 1) * 10_000))
  features = List.filled_by(size, at => {
    needs: List<Id> = Set.of<Id>(["w{at % pieces}", "w{at * at % 101 % pieces}"]).keys()
    priority: Priority = if at < 3 { :must } else { :could }
    feature("f{at}", priority, (53 * at % 89 + 1) * 10_000, 7 * at % 10 + 1, needs: needs)
  })

  var board = board_of(0, features, works)
  board.budget = plain_total(board) * percent / 100
  board
}

// What the design would cost without these features, found by building them one at a time.
pub fn plain_total(board: Board, without: [Id] = []) -> Int {
  var total = 0, built = Set<Id>()
  for card in board.features {
    if card.is_cut or without.has(card.id) { continue }
    total += card.cost
    for work in board.groundwork {
      if card.needs.has(work.id) and not built.has(work.id) {
        built.add(work.id)
        total += work.cost
      }
    }
  }

  total
}

// Every set of the features that are in the design and aren't musts.
pub fn possible_cuts(board: Board) -> List<List<Id>> {
  var cuts: List<List<Id>> = [[]]
  for card in board.features {
    if card.is_cut or card.priority == :must { continue }
    cuts.append(cuts.map(ids => ids + [card.id]))
  }

  cuts
}

// The fewest points that a cut which fits can lose, for boards with too many cuts to try. For each
// set of groundwork to build, it finds the cheapest way to keep each number of points.
pub fn least_loss(board: Board) -> Int? {
  cards = board.features.filter(card => not card.is_cut)
  musts = cards.filter(card => card.priority == :must)
  others = cards.filter(card => card.priority != :must)
  points = others.sum(card => card.value)

  var sets: List<List<Groundwork>> = [[]]
  for work in board.groundwork {
    with_work = sets.map(built => built + [work])
    sets = if musts.any(card => card.needs.has(work.id)) { with_work } else { sets + with_work }
  }

  var losses = List<Int>()
  for built in sets {
    var cheapest = List.filled(points + 1, board.budget + 1)
    cheapest[0] = musts.sum(card => card.cost) + built.sum(work => work.cost)
    for card in others {
      if not card.needs.all(need => built.any(work => work.id == need)) { continue }
      for kept in reverse card.value..=points {
        cheapest[kept] = min(cheapest[kept], cheapest[kept - card.value] + card.cost)
      }
    }

    if cheapest.find_last_where(cost => cost <= board.budget) is some(kept) {
      losses.push(points - kept)
    }
  }

  losses.min()
}

pub type Dozens = Int where 20 <= it <= 48
pub type Pieces = Int where 1 <= it <= 9
pub type Percent = Int where 20 <= it <= 99
pub data Recipe { size: Dozens, pieces: Pieces, percent: Percent, seed: u16 }

// A board of a few dozen features, with costs in pounds, thousands or billions. Some cost nothing.
pub fn Recipe.board(self) -> Board {
  var dice = random.new(@seed)
  unit = [1, 1_000, 1_000_000_000][dice.below(3)]
  works = List.filled_by(@pieces, at => groundwork("w{at}", unit * dice.below(30)))
  features = List.filled_by(@size, at => {
    needs = List.filled_by(dice.below(4), _ => "w{dice.below(@pieces)}")
    priority: Priority = if at == 0 { :must } else if at % 2 == 0 { :should } else { :could }
    card = feature("f{at}", priority, dice.below(12 * unit), 1 + dice.below(10), needs: needs)
    Feature { ..card, is_cut: dice.below(12) == 0 }
  })

  var board = board_of(0, features, works)
  board.budget = plain_total(board) * @percent / 100
  board
}
