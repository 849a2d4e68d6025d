import ./costing { ids_of }
import ./generators { MixedSketch, Sketch }
import ./plain_model { plain_total }
import ./samples { small_hall }

// The running totals are Hall 1,080, Lights 1,120, Lift 1,550, Seats 1,570 and Bar 1,640.
test "the line falls before the first feature that the budget can't reach" {
  line = funding_line(small_hall(budget: 1_549))
  expect ids_of(line.above) == ["Hall", "Lights"] and line.funded_total == 1_120
  expect ids_of(line.below) == ["Lift", "Seats", "Bar"]
}

test "a feature that spends the budget exactly is funded" {
  expect ids_of(funding_line(small_hall(budget: 1_550)).below) == ["Seats", "Bar"]
  expect funding_line(small_hall(budget: 1_640)).below.is_empty()
}

test "the line can fall among the musts" {
  line = funding_line(small_hall(budget: 1_079))
  expect line.above.is_empty() and line.funded_total == 0
  expect musts_total(small_hall()) == 1_080
}

test "groundwork is funded only while a feature above the line needs it" {
  board = small_hall()
  line = funding_line(board)
  expect board.groundwork.map(work => line.standing_of(work))
    == [:below_the_line, :funded, :not_needed]
}

test "groundwork is charged with the highest feature that needs it" {
  expect charges(small_hall()).map(charge => charge.groundwork.sum(work => work.cost))
    == [80, 0, 400, 0, 0]
}

test "the charges add up to the total, and the line agrees with it" (
  sketch: Sketch,
  mixed: MixedSketch,
) {
  board = each(sketch.board(), mixed.board())
  charged = charges(board)
    .sum(charge => charge.feature.cost_in_use() + charge.groundwork.sum(work => work.cost))
  expect charged == plain_total(board)

  line = funding_line(board)
  expect line.funded_total == plain_total(board, without: ids_of(line.below))
  expect line.below.is_empty() == (plain_total(board) <= board.budget)
}
