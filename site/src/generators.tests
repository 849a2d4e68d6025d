// Boards that are made from a test's generated inputs, from a seed or from a pattern.
import random
import ./board { Board }
import ./costing { Feature, Id, Priority, Value }
import ./plain_model { plain_total }
import ./samples { board_of, feature, groundwork, with_fallback }

// A sketch has few pieces of groundwork and small costs, so that sharing and ties are common.
pub type Small = Int where 0 <= it <= 60
pub type Work = a | b | c | d | e

pub data CardSketch {
  cost: Small,
  value: Value,
  priority: Priority,
  needs: List<Work>,
  is_cut: Bool,
}

pub data Sketch { cards: List<CardSketch>, work_costs: [Small; 5], budget: u8 }

// It has at most nine features, so that a test can try every set of them.
pub fn Sketch.board(self) -> Board {
  var board = Board(Int(@budget) * 2)
  for work in Work.all {
    board.save_groundwork(groundwork(work.name, @work_costs[Int(work)]))
  }

  for at, card in @cards[..min(@cards.size, 9)] {
    needs = card.needs[..min(card.needs.size, 3)].map(work => "{work.name}")
    drawn = feature("f{at}", card.priority, card.cost, card.value, needs: needs)
    board.save_feature(Feature { ..drawn, is_cut: card.is_cut })
  }

  board
}

// A fallback for a generated card, which is worth `drop` points less, or else 1.
pub type Drop = Int where 0 <= it <= 4
pub data Spare { cost: Small, drop: Drop, needs: List<Work>, is_in_use: Bool }
pub data MixedSketch { sketch: Sketch, spares: [Spare?; 7] }

// It has at most seven features, so that a test can try every mix of cuts and switches.
pub fn MixedSketch.board(self) -> Board {
  var board = @sketch.board()
  for at, card in copy board.features {
    if at >= @spares.size {
      board.delete_feature(card.id)
    } else if @spares[at] is some(spare) {
      needs = spare.needs[..min(spare.needs.size, 2)].map(work => "{work.name}")
      both =
        with_fallback(card, "{card.id}b", spare.cost, max(card.value - spare.drop, 1), needs: needs)
      board.save_feature(Feature { ..both, is_switched: spare.is_in_use and at % 2 == 0 })
    }
  }

  board
}

pub type Dozens = Int where 20 <= it <= 48
pub type Pieces = Int where 1 <= it <= 9
pub type Percent = Int where 20 <= it <= 99
pub data Recipe { size: Dozens, pieces: Pieces, percent: Percent, seed: u16 }

// A board of a few dozen features, with costs in pounds, thousands or billions. Some cost nothing.
pub fn Recipe.board(self) -> Board {
  var dice = random.new(@seed)
  unit = [1, 1_000, 1_000_000_000][dice.below(3)]
  works = List.filled_by(@pieces, at => groundwork("w{at}", unit * dice.below(30)))
  features = List.filled_by(@size, at => {
    needs = List.filled_by(dice.below(4), _ => "w{dice.below(@pieces)}")
    priority: Priority = if at == 0 { :must } else if at % 2 == 0 { :should } else { :could }
    card = feature("f{at}", priority, dice.below(12 * unit), 1 + dice.below(10), needs: needs)
    Feature { ..card, is_cut: dice.below(12) == 0 }
  })

  var board = board_of(0, features, works)
  board.budget = plain_total(board) * @percent / 100
  board
}

// That board with fallbacks for most of its features. Some cost more, and a few are in use.
pub fn Recipe.mixed_board(self) -> Board {
  var board = @board(), dice = random.new(Int(@seed) + 1)
  for card in copy board.features {
    if dice.below(3) == 0 { continue }
    needs = List.filled_by(dice.below(3), _ => "w{dice.below(@pieces)}")
    (cost, value) = (card.cost * dice.below(6) / 4, max(card.value - dice.below(4), 1))
    both = with_fallback(card, "{card.id}b", cost, value, needs: needs)
    board.save_feature(Feature { ..both, is_switched: dice.below(8) == 0 })
  }

  board.budget = plain_total(board) * @percent / 100
  board
}

// A board that's too tangled to search in full. Each of its features needs up to two pieces of
// groundwork, and its budget is 80% of its total.
pub fn large_board(seed: Size) -> Board {
  var dice = random.new(seed)
  works = List.filled_by(25, at => groundwork("w{at}", 1_000 * (200 + dice.below(1_300))))
  features = List.filled_by(100, at => {
    needs = List.filled_by(dice.below(3), _ => "w{dice.below(works.size)}")
    priority: Priority = if at % 10 == 0 { :must } else if at % 2 == 0 { :should } else { :could }
    feature("f{at}", priority, 1_000 * (50 + dice.below(900)), 1 + dice.below(10), needs: needs)
  })

  var board = board_of(0, features, works)
  board.budget = plain_total(board) * 4 / 5
  board
}

// A board whose features each need one or two of its pieces of groundwork, in a fixed pattern. The
// first three are musts, and the budget is a share of the total.
pub fn patterned_board(size: Size, pieces: Size, percent: Size = 80) -> Board {
  works = List.filled_by(pieces, at => groundwork("w{at}", (37 * at % 150 + 1) * 10_000))
  features = List.filled_by(size, at => {
    needs: List<Id> = Set.of<Id>(["w{at % pieces}", "w{at * at % 101 % pieces}"]).keys()
    priority: Priority = if at < 3 { :must } else { :could }
    feature("f{at}", priority, (53 * at % 89 + 1) * 10_000, 7 * at % 10 + 1, needs: needs)
  })

  var board = board_of(0, features, works)
  board.budget = plain_total(board) * percent / 100
  board
}

// The patterned board, with a fallback for every other feature.
pub fn patterned_board_with_fallbacks(size: Size, pieces: Size, percent: Size = 80) -> Board {
  var board = patterned_board(size, pieces, percent: percent)
  for at, card in copy board.features {
    if at % 2 == 0 { continue }
    needs: List<Id> = ["w{(at + 1) % pieces}"]
    board.save_feature(
      with_fallback(card, "f{at}b", card.cost / 4, max(card.value - 2, 1), needs: needs)
    )
  }

  board
}
