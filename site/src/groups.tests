import random
import ./costing { Feature, Groundwork }
import ./generators { Recipe, Sketch }
import ./money { Money }
import ./plain_model { plain_design, plain_total, possible_cuts }
import ./samples { board_of, feature, groundwork, small_hall }

fn summary(board: Board) -> List<Text> {
  find_groups(board)
    .map(it => "{it.suggestion.quote.cut_ids().join("+")} {it.together()} {it.alone}")
}

fn pair_sharing(cost: Money) -> Board {
  features = [feature("A", :could, 50, 1, needs: ["X"]), feature("B", :should, 50, 1, needs: ["X"])]
  board_of(0, features, [groundwork("X", cost)])
}

test "features that share groundwork are a group, unless a must needs it too" {
  expect summary(small_hall()) == ["Seats+Lift 450 50"]

  var board = small_hall()
  board.save_feature(feature("Trap", :must, 1, 1, needs: ["Pit"]))
  expect summary(board).is_empty()
}

test "a group has to save half as much again" {
  expect summary(pair_sharing(50)) == ["A+B 150 100"]
  expect summary(pair_sharing(49)).is_empty()
}

test "two pairs that fall short may be a group when they're joined" {
  features = [
    feature("A", :could, 100, 1, needs: ["X"]),
    feature("B", :could, 100, 1, needs: ["X", "Y"]),
    feature("C", :could, 100, 1, needs: ["Y"]),
  ]
  expect summary(board_of(0, features, [groundwork("X", 90), groundwork("Y", 90)]))
    == ["A+B+C 480 300"]
}

test "a group that already saves far more isn't extended" {
  features = [
    feature("A", :could, 10, 1, needs: ["X"]),
    feature("B", :could, 10, 1, needs: ["X", "Y"]),
    feature("C", :could, 10, 1, needs: ["Y"]),
  ]
  expect summary(board_of(0, features, [groundwork("X", 90), groundwork("Y", 80)]))
    == ["A+B 110 20", "B+C 100 20"]
}

test "the group that gains most comes first" {
  var board = small_hall()
  board.save_feature(feature("Stars", :could, 5, 1, needs: ["Dome"]))
  board.save_feature(feature("Bells", :could, 6, 1, needs: ["Dome"]))
  expect summary(board) == ["Stars+Bells 911 11", "Seats+Lift 450 50"]
}

test "any cut that saves far more has a reported group in it" (sketch: Sketch) {
  board = sketch.board()
  total = plain_total(board)
  groups = find_groups(board)
  for ids in possible_cuts(board) {
    together = total - plain_total(board, without: ids)
    alone = ids.sum(id => total - plain_total(board, without: [id]))
    for group in groups.filter(it => it.suggestion.quote.cut_ids() == ids) {
      expect group.together() == together and group.alone == alone
    }

    if together > alone and 2 * together >= 3 * alone {
      expect groups.any(group => group.suggestion.quote.cut_ids().all(id => ids.has(id)))
    }
  }
}

// Any seven of the eight fall short, and there are more ways to join them than the search tries.
test "a stage that shares different groundwork with each of eight features makes one group" {
  works = List.filled_by(8, at => groundwork("w{at}", 110_000))
  stage = feature("Stage", :should, 900_000, 5, needs: works.map(work => work.id))
  others = List.filled_by(8, at => feature("f{at}", :could, 100_000, 1, needs: ["w{at}"]))
  expect summary(board_of(0, [stage] + others, works))
    == ["Stage+f0+f1+f2+f3+f4+f5+f6+f7 2580000 1700000"]
}

type TangleSize = Int where 2 <= it <= 24

// Each tangle is a tree of features, with a piece of groundwork for each branch. It's priced so
// that cutting all of it saves exactly half as much again, and cutting any part of it falls short.
test "each tangle that saves far more is a group, whatever its size and shape" (
  sizes: [TangleSize; 2],
  seed: Size,
) {
  var dice = random.new(seed), features = List<Feature>(), works = List<Groundwork>()
  var expected = List<List<Id>>()
  for tangle, size in sizes {
    unit = 1 + dice.below(each(10, 10_000_000, 10_000_000_000))
    var cards =
      List.filled_by(size, at => feature("f{tangle}.{at}", :could, 2 * (size - 1) * unit, 1))
    for at in 1..size {
      works.push(groundwork("w{tangle}.{at}", size * unit))
      for user in [at, dice.below(at)] { cards[user].needs.push("w{tangle}.{at}") }
    }

    expected.push(ids_of(cards))
    features.append(cards)
  }

  groups = find_groups(board_of(0, features, works))
  expect groups.map(group => group.suggestion.quote.cut_ids()).sorted() == expected
}

// Nine coulds share eight pieces of groundwork, which is cheap enough that pairs mostly fall short.
fn knot(seed: Size) -> Board {
  var dice = random.new(seed)
  works = List.filled_by(8, at => groundwork("w{at}", dice.below(9)))
  var features = List.filled_by(9, at => feature("f{at}", :could, dice.below(20), 1))
  for work in works {
    for _ in 0..2 + dice.below(2) { features[dice.below(9)].needs.push(work.id) }
  }

  board_of(0, features, works)
}

test "however soon the joining gives up, any cut that saves far more overlaps a group" (
  sketch: Sketch,
  seed: Size,
) {
  board = if each(true, false) { knot(seed) } else { sketch.board() }
  total = plain_total(board)
  alone = Map.of(board.features, it => (it.id, total - plain_total(board, without: [it.id])))
  grouped = find_groups(board, max_joins: each(0, 3)).flat_map(it => it.suggestion.quote.cut_ids())
  for ids in possible_cuts(board).filter(cut => not cut.any(id => grouped.has(id))) {
    (together, apart) = (total - plain_total(board, without: ids), ids.sum(id => alone[id]))
    expect together == apart or 2 * together < 3 * apart
  }
}

test "groups only cut, and are those of a board that has just the versions in use" (
  recipe: Recipe,
) {
  set_time_limit(120s)
  board = recipe.mixed_board()
  plain = board_of(board.budget, plain_design(board), board.groundwork)
  expect find_groups(board).all(group => group.suggestion.quote.switches.is_empty())
  expect find_groups(board).map(figures) == find_groups(plain).map(figures)
}

fn figures(group: Group) -> (List<Id>, Int, Int, Int) {
  (
    group.suggestion.quote.cut_ids(),
    group.alone,
    group.together(),
    group.suggestion.quote.value_lost(),
  )
}
