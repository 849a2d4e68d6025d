import ./costing { Id, value_of }
import ./generators {
  MixedSketch, Recipe, Sketch, large_board, patterned_board, patterned_board_with_fallbacks,
}
import ./plain_model {
  PlainMix, least_loss, mix_of, plain_design, plain_total, possible_cuts, possible_mixes,
}
import ./samples { board_of, feature, groundwork, small_hall, with_fallback }
import ./suggestions { negotiable }

// Which plans are shown.

fn summary(board: Board) -> List<Text> {
  plans(board).map(plan => "{plan.approach.name} {plan.suggestion.quote.cut_ids().join("+")}")
}

test "a design that fits needs no plan" { expect summary(small_hall(budget: 1_640)).is_empty() }

test "the search finds that cutting a pair loses less than cutting at the line" {
  expect summary(small_hall(budget: 1_500))
    == ["least_loss Seats+Lift", "at_the_line Seats+Lift+Bar"]
}

test "the line is the only plan when nothing beats it" {
  expect summary(small_hall(budget: 1_639)) == ["at_the_line Bar"]
  expect summary(small_hall(budget: 1_080)) == ["at_the_line Seats+Lights+Lift+Bar"]
}

test "a plan that's shown beside the line's loses less than it does" (sketch: Sketch) {
  [first, line] = plans(sketch.board(), width: each(1, 2, usual_width)) else return
  expect first.suggestion.quote.value_lost() < line.suggestion.quote.value_lost()
}

// When the musts alone are over budget.

test "when the musts alone are over budget, the plan cuts everything else and no more" {
  var board = small_hall(budget: 1_079)
  expect summary(board) == ["only_musts Seats+Lights+Lift+Bar"]
  board.cut_and_switch(["Seats", "Lights", "Lift", "Bar"], [])
  expect summary(board).is_empty()
}

test "over budget, the plan leaves just the musts' cost, unless that's all there is" (
  sketch: Sketch,
) {
  var board = sketch.board()
  board.budget = 0
  least = plain_total(board, without: ids_of(negotiable(board)))
  left = plans(board).map(plan => plain_total(board, without: plan.suggestion.quote.cut_ids()))
  expect left.first() == if plain_total(board) > least { least } else { none }
}

test "over budget, the plan leaves just the musts' cost, and loses the least that does" (
  sketch: MixedSketch,
) {
  var board = sketch.board()
  least = plain_total(board, without: ids_of(negotiable(board)))
  if least == 0 { return }
  board.budget = least - 1
  [plan] = plans(board) else {
    expect plain_total(board) == least
    return
  }

  found = plan.suggestion.quote
  expect plain_total(board, without: found.cut_ids(), switching: found.switch_ids()) == least
  cheapest = possible_mixes(board).filter(mix => mix.total(board) == least)
  expect cheapest.map(mix => mix.loss(board)).min() == found.value_lost()
}

// The first plan needs each of its changes.

test "however narrow the search, the first plan cuts nothing needlessly" (sketch: Sketch) {
  board = sketch.board()
  first = plans(board, width: each(1, 2, usual_width)).first() else return
  expect mix_of(first.suggestion).needless_changes(board) == []
}

test "whatever the budget, the first plan cuts no must and no card that's free to keep" (
  sketch: Sketch,
) {
  var board = sketch.board()
  board.budget = each(0, board.budget)
  ids = plans(board).first()?.suggestion.quote.cut_ids() else return
  left = plain_total(board, without: ids)
  for id in ids {
    expect board.feature(id)?.priority != :must
    expect plain_total(board, without: ids.filter(other => other != id)) > left
  }
}

test "a card that fits past the line is kept, even if the search misses it" {
  features = [
    feature("Lift", :should, 0, 1, needs: ["Pit"]),
    feature("Bar", :should, 1, 1),
    feature("Seats", :could, 0, 1, needs: ["Pit"]),
  ]
  found = plans(board_of(2, features, [groundwork("Pit", 2)]), width: 1)
  expect found.map(plan => plan.suggestion.quote.cut_ids().join("+")) == ["Bar", "Bar+Seats"]
}

test "a switch that loses nothing is made only if it's needed" {
  features = [
    with_fallback(feature("Oak", :could, 100, 5), "Ash", 40, 5),
    with_fallback(feature("Stone", :could, 100, 5), "Tile", 70, 5),
  ]
  first = plans(board_of(150, features, []))[0]
  expect mix_of(first.suggestion) == PlainMix { switches: ["Oak"] }
    and first.approach == :least_loss
  expect (first.suggestion.quote.saving, first.suggestion.quote.value_lost()) == (60, 0)
}

test "two switches that can only be left out together are left out" {
  features = [
    with_fallback(feature("Lift", :could, 0, 5, needs: ["Pit"]), "Hoist", 0, 5, needs: ["Beam"]),
    with_fallback(feature("Seats", :could, 0, 5, needs: ["Pit"]), "Benches", 0, 5, needs: ["Beam"]),
    with_fallback(feature("Oak", :could, 1_000, 5), "Ash", 0, 5),
  ]
  board = board_of(300, features, [groundwork("Pit", 300), groundwork("Beam", 100)])
  expect mix_of(plans(board)[0].suggestion) == PlainMix { switches: ["Oak"] }
}

test "however narrow the search, no change of one or two cards betters the first plan" (
  recipe: Recipe,
) {
  set_time_limit(120s)
  board = recipe.board()
  first = plans(board, width: each(1, 20)).first() else return
  expect mix_of(first.suggestion).better_neighbors(board) == []
}

// It loses the least, by comparison with the plain model.

test "every plan fits, and the first loses as little as any cut that fits" (sketch: Sketch) {
  board = sketch.board()
  fitting = possible_cuts(board).filter(ids => plain_total(board, without: ids) <= board.budget)
  losses = fitting.map(ids => value_of(board.features.filter(it => ids.has(it.id))))
  expect least_loss(board) == losses.min()
  least = losses.min() else return
  expect (plans(board).first()?.suggestion.quote.value_lost() else 0) == least

  for plan in plans(board, width: each(1, 2, usual_width)) {
    expect fitting.has(plan.suggestion.quote.cut_ids())
    if plan.approach == :least_loss { expect plan.suggestion.quote.value_lost() == least }
  }
}

test "with fallbacks, every plan fits, and the first loses as little as any mix that fits" (
  sketch: MixedSketch,
) {
  board = sketch.board()
  fitting = possible_mixes(board).filter(mix => mix.total(board) <= board.budget)
  least = fitting.map(mix => mix.loss(board)).min() else return
  expect least_loss(board) == least
  expect (plans(board).first()?.suggestion.quote.value_lost() else 0) == least
  expect plans(board).all(plan => plan.approach != :less_loss)

  for plan in plans(board, width: each(1, 2, usual_width)) {
    expect fitting.has(mix_of(plan.suggestion))
    if plan.approach == :least_loss { expect mix_of(plan.suggestion).loss(board) == least }
    if plan.approach == :at_the_line { expect mix_of(plan.suggestion).switches.is_empty() }
  }
}

test "on 30 features, the first plan is called the best, and loses just the 18 points that it must" {
  board = patterned_board(30, 15)
  first = plans(board)[0]
  expect (board.total(), board.budget) == (25_690_000, 20_552_000)
  expect (first.approach, first.suggestion.quote.value_lost()) == (:least_loss, 18)
  expect least_loss(board) == 18
}

test "the plain model agrees with a plan for 30 features that was worked out elsewhere" {
  board = patterned_board_with_fallbacks(30, 15)
  found = suggest(board, ["f10", "f20", "f26"], switches: ["f3", "f5", "f13", "f23", "f25"]).quote
  expect (found.saving, found.value_lost()) == (5_597_500, 12) and least_loss(board) == 12
}

test "on a few dozen features, a plan from a search that ran in full loses the least, and is titled so" (
  recipe: Recipe,
) {
  set_time_limit(120s)
  board = recipe.board()
  least = least_loss(board) else return
  ran_in_full = most_valuable(board).is_best
  first = plans(board).first() else return
  expect first.approach != :least_loss or ran_in_full
  if ran_in_full {
    expect first.approach != :less_loss and first.suggestion.quote.value_lost() == least
  }
}

test "on a few dozen features, the first plan loses the least even if the search is cut short" (
  recipe: Recipe,
) {
  set_time_limit(120s)
  board = recipe.board()
  least = least_loss(board) else return
  first = plans(board, width: each(1, 20)).first() else return
  expect first.suggestion.quote.value_lost() == least
}

test "on a few dozen features with fallbacks, the first plan loses the least, however narrow the search" (
  recipe: Recipe,
) {
  set_time_limit(120s)
  board = recipe.mixed_board()
  least = least_loss(board) else return
  width = each(1, 20, usual_width)
  first = plans(board, width: width).first() else return
  expect mix_of(first.suggestion).total(board) <= board.budget
    and mix_of(first.suggestion).loss(board) == least
  expect mix_of(first.suggestion).needless_changes(board) == []
  expect first.approach == :at_the_line
    or (first.approach == :least_loss) == most_valuable(board, width: width).is_best
}

// On boards that are too tangled to search in full.

test "a large, tangled board still gets a plan that fits, which isn't called the best" {
  works = List.filled_by(20, at => groundwork("w{at}", 100 + at * 37 % 90))
  features = List.filled_by(
    60,
    at => feature("f{at}", :could, 10 + at * 13 % 70, 1 + at * 7 % 10, needs: [
      "w{at % 20}",
      "w{at * at % 19}",
    ]),
  )
  board = board_of(2_500, features, works)
  [first, _] = plans(board) else panic("the search should beat the line")
  expect first.approach == :less_loss
  expect plain_total(board, without: first.suggestion.quote.cut_ids()) <= 2_500
}

test "a search that's cut short on 100 features still fits, and cuts nothing needlessly" {
  set_time_limit(120s)
  seed = each(0..6)
  board = large_board(seed)
  [first, line] = plans(board) else panic("the search should beat the line")

  // Without reworking, these lose 57, 47, 73, 56, 51 and 53.
  expect first.suggestion.quote.value_lost() <= [51, 35, 54, 41, 44, 42][seed]
  expect first.approach == :less_loss
  expect mix_of(first.suggestion).needless_changes(board) == []
  for plan in [first, line] {
    expect plain_total(board, without: plan.suggestion.quote.cut_ids()) <= board.budget
  }
}

test "on 60 and 100 features, the first plan loses no more than a cut that's known to fit" {
  (size, pieces, total, budget, loss) =
    each((60, 30, 52_090_000, 41_672_000, 26), (100, 40, 77_780_000, 62_224_000, 44))
  board = patterned_board(size, pieces)
  cut = plans(board)[0].suggestion.quote
  expect (board.total(), board.budget) == (total, budget)
  expect plain_total(board, without: cut.cut_ids()) <= budget and cut.value_lost() <= loss
}

// These are too large for `least_loss`. A separate, exhaustive search found the least that each can
// lose, at budgets of 90%, 80%, 60% and 40% of its total.
test "on 50 to 100 tangled features, the first plan loses the least, at loose and tight budgets" {
  set_time_limit(300s)
  (size, pieces, least) = each(
    (50, 25, [8, 26, 74, 132]),
    (70, 30, [9, 28, 95, 181]),
    (80, 40, [11, 35, 99, 186]),
    (90, 35, [12, 38, 121, 220]),
    (100, 20, [9, 33, 117, 229]),
    (100, 60, [14, 44, 126, 237]),
  )
  at = each(0..4)
  board = patterned_board(size, pieces, percent: [90, 80, 60, 40][at])
  expect plans(board)[0].suggestion.quote.value_lost() == least[at]
}

// The losses are those of the search's own mix, once it has been trimmed.
test "a board that's too large to rework in full loses no more than the search alone would" {
  set_time_limit(300s)
  (percent, loss) = each((80, 93), (40, 583))
  board = patterned_board(200, 60, percent: percent)
  first = plans(board)[0].suggestion
  expect first.quote.value_lost() <= loss and mix_of(first).better_neighbors(board) == []
}

// The first plan's loss if each card had only the version that it's using.
fn loss_with_cuts_alone(board: Board, width: Size) -> Int {
  plain = board_of(board.budget, plain_design(board), board.groundwork)
  plans(plain, width: width)[0].suggestion.quote.value_lost()
}

test "on 30 and 100 features with fallbacks, the first plan fits and loses the least that's known" {
  set_time_limit(120s)
  (size, pieces, least) = each((30, 15, 12), (100, 40, 27))
  board = patterned_board_with_fallbacks(size, pieces)
  mix = mix_of(plans(board)[0].suggestion)
  expect mix.total(board) <= board.budget and mix.loss(board) == least
  expect mix.needless_changes(board) == [] and least < loss_with_cuts_alone(board, usual_width)
}

// No exhaustive search was run on these. A separate one, by simulated annealing, did no better.
test "on 50 to 100 tangled features with fallbacks, the first plan loses the least that's known" {
  set_time_limit(300s)
  (size, pieces, least) = each(
    (50, 25, [6, 32, 109]),
    (70, 30, [8, 38, 137]),
    (100, 20, [9, 48, 177]),
    (100, 60, [11, 53, 198]),
  )
  at = each(0..3)
  board = patterned_board_with_fallbacks(size, pieces, percent: [90, 70, 40][at])
  mix = mix_of(plans(board)[0].suggestion)
  expect mix.total(board) <= board.budget and mix.loss(board) == least[at]
}

// Searching all the mixes at once loses 263 points here, where cuts alone lose 262.
test "on a large board, fallbacks that are no help don't make the first plan worse" {
  set_time_limit(300s)
  var board = patterned_board(200, 90, percent: 60)
  for at, card in copy board.features {
    needs: List<Id> = ["w{at * 7 % 90}", "w{at * 11 % 90}"]
    board.save_feature(with_fallback(card, "Spare", card.cost, 1, needs: needs))
  }

  first = plans(board, width: 1)[0]
  expect mix_of(first.suggestion).total(board) <= board.budget
  expect mix_of(first.suggestion).loss(board) <= loss_with_cuts_alone(board, 1)
}
