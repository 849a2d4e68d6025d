// The funding line. The budget is spent down the ranking, and the line falls before the first
// feature that it can't pay for. A cheaper feature further down doesn't jump the queue.
import ./board { Board }
import ./costing {
  Feature, Groundwork, Id, Priority, cost_of, design_cost_is_outlay_and_dues, exact_cost,
  exact_design_cost, ids_of, order_does_not_change_cost,
}

part proofs/funding

spec fn cards_in(board: Board, priority: Priority) -> [Feature] {
  board.features.filter(feature => not feature.is_cut and feature.priority == priority)
}

// The musts, the shoulds and then the coulds, each from the top of its column.
pub fn ranking(board: Board) -> List<Feature> {
  claim is_permutation(result, board.kept())
  claim identical(
    result,
    cards_in(board, :must) + cards_in(board, :should) + cards_in(board, :could),
  )

  board.column(:must) + board.column(:should) + board.column(:could)
}

pub data Line { above: List<Feature>, below: List<Feature>, funded_total: Int }

pub fn funding_line(board: Board) -> Line {
  claim result.above + result.below == ranking(board)

  // Only the features above the line are charged for, and only the groundwork that they need.
  claim result.funded_total == cost_of(result.above, board.groundwork)
  claim result.funded_total <= board.budget

  // The line is as low as it can be.
  claim if not result.below.is_empty() {
    cost_of(ranking(board)[..result.above.size + 1], board.groundwork) > board.budget
  }

  claim if result.below.is_empty() { result.funded_total == board.total() }

  // The two totals agree once everything below the line is cut.
  claim result.funded_total == board.exact_total_without(result.below.map(feature => feature.id))

  // If the budget can pay for the musts, no should or could takes their money.
  claim if exact_musts_total(board) <= board.budget {
    every feature in result.below { feature.priority != :must }
  }

  ranked = ranking(board)
  proof order_does_not_change_cost(ranked, board.kept(), board.groundwork)
  var count: Size = 0
  while count < ranked.size and cost_of(ranked[..count + 1], board.groundwork) <= board.budget {
    count += 1
  }

  proof cutting_the_rest_leaves_the_first(board, ranked, count)
  proof musts_that_fit_come_first(board, ranked, count)
  above = ranked[..count]
  Line { above, below: ranked[count..], funded_total: cost_of(above, board.groundwork) }
}

pub spec fn exact_musts_total(board: Board) -> Int {
  exact_cost(cards_in(board, :must), board.groundwork)
}

// What the musts cost by themselves, which no suggestion can go below.
pub fn musts_total(board: Board) -> Int {
  claim result == exact_musts_total(board)

  cost_of(board.column(:must), board.groundwork)
}

// One feature's part of the total, with the groundwork that no feature ranked above it needs.
pub data Charge { feature: Feature, groundwork: List<Groundwork> }

// How the total builds up, from the top of the ranking.
pub fn charges(board: Board) -> List<Charge> {
  ranked = ranking(board)
  List.filled_by(ranked.size, at => Charge {
    feature: ranked[at],
    groundwork: board.groundwork.filter(
      work => ranked[at].uses(work.id) and not work.is_needed_by(ranked[..at])
    ),
  })
}

pub type Standing = funded | below_the_line | not_needed

pub fn Line.standing_of(self, work: Groundwork) -> Standing {
  claim (result == :funded) == (any feature in @above { feature.uses(work.id) })

  if work.is_needed_by(@above) { return :funded }
  if work.is_needed_by(@below) { :below_the_line } else { :not_needed }
}
