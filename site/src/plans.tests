import ./costing { value_of }
import ./samples { Sketch, board_of, feature, groundwork, plain_total, possible_cuts, small_hall }

fn summary(board: Board) -> List<Text> {
  plans(board).map(plan => "{plan.approach.name} {plan.suggestion.quote.ids().join("+")}")
}

test "a design that fits needs no plan" { expect summary(small_hall(budget: 1_640)).is_empty() }

test "the search finds that cutting a pair loses less than cutting at the line" {
  expect summary(small_hall(budget: 1_500))
    == ["least_loss Seats+Lift", "at_the_line Seats+Lift+Bar"]
}

test "the line is the only plan when nothing beats it" {
  expect summary(small_hall(budget: 1_639)) == ["at_the_line Bar"]
  expect summary(small_hall(budget: 1_080)) == ["at_the_line Seats+Lights+Lift+Bar"]
}

test "when the musts alone are over budget, the plan cuts everything else and no more" {
  var board = small_hall(budget: 1_079)
  expect summary(board) == ["only_musts Seats+Lights+Lift+Bar"]
  board.cut(["Seats", "Lights", "Lift", "Bar"])
  expect summary(board).is_empty()
}

test "every plan fits, and the first loses as little as any cut that fits" (sketch: Sketch) {
  board = sketch.board()
  fitting = possible_cuts(board).filter(ids => plain_total(board, without: ids) <= board.budget)
  losses = fitting.map(ids => value_of(board.features.filter(it => ids.has(it.id))))
  least = losses.min() else return
  expect (plans(board).first()?.suggestion.quote.value_lost() else 0) == least

  for plan in plans(board, width: each(1, 2, usual_width)) {
    expect fitting.has(plan.suggestion.quote.ids())
    if plan.approach == :least_loss { expect plan.suggestion.quote.value_lost() == least }
  }
}

test "a large, tangled board still gets a plan that fits, which isn't called the best" {
  works = List.filled_by(20, at => groundwork("w{at}", 100 + at * 37 % 90))
  features = List.filled_by(
    60,
    at => feature("f{at}", :could, 10 + at * 13 % 70, 1 + at * 7 % 10, needs: [
      "w{at % 20}",
      "w{at * at % 19}",
    ]),
  )
  board = board_of(2_500, features, works)
  [first, _] = plans(board) else panic("the search should beat the line")
  expect first.approach == :less_loss
  expect plain_total(board, without: first.suggestion.quote.ids()) <= 2_500
}
