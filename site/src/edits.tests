import ./generators { CardSketch, MixedSketch, Sketch }
import ./samples { feature, pit_or_beam, small_hall, with_fallback }

fn as_feature(card: CardSketch, id: Id) -> Feature {
  needs = Set.of(card.needs.map(work => "{work.name}")).keys()
  Feature { ..feature(id, card.priority, card.cost, card.value, needs: needs), is_cut: card.is_cut }
}

fn shown(card: Feature) -> Text {
  "{card.name} {card.cost} {card.value} {card.column().name} {Set.of(card.needs).keys().sorted().join("+")}"
}

test "on a board that hasn't changed, a form saves all that it shows" (
  sketch: Sketch,
  card: CardSketch,
) {
  var board = sketch.board()
  edited = as_feature(card, each("f0", "new"))
  save_feature_form(edit board, sketch.board().feature(edited.id), edited)
  expect board.feature(edited.id).map(shown) == shown(edited)
  expect board.features.filter(it => it.id != edited.id)
    == sketch.board().features.filter(it => it.id != edited.id)
}

test "an untouched form changes nothing, however old it is" (sketch: Sketch, card: CardSketch) {
  var board = sketch.board()
  stale = as_feature(card, (board.features.first() else return).id)
  save_feature_form(edit board, stale, stale)
  expect board == sketch.board()
}

test "two forms' changes to a feature's needs are combined" {
  var board = small_hall()
  lift = feature("Lift", :should, 30, 5, needs: ["Pit"])
  save_feature_form(edit board, lift, Feature { ..lift, needs: ["Grid"] })
  save_feature_form(edit board, lift, Feature { ..lift, needs: ["Pit", "Grid", "Dome"] })
  expect board.feature("Lift") == Feature { ..lift, needs: ["Grid", "Dome"] }
}

test "if two forms edit the same field, the later one wins" {
  var board = small_hall()
  pit = small_hall().groundwork[0]
  save_groundwork_form(edit board, pit, Groundwork { ..pit, name: "Well", cost: 1 })
  save_groundwork_form(edit board, pit, Groundwork { ..pit, cost: 2 })
  expect board.groundwork[0] == Groundwork { ..pit, name: "Well", cost: 2 }
}

test "groundwork can't be given a part that other groundwork has just taken" {
  var board = small_hall()
  (pit, dome) = (small_hall().groundwork[0], small_hall().groundwork[2])
  save_groundwork_form(edit board, dome, Groundwork { ..dome, part: :roof })
  expect save_groundwork_form(edit board, pit, Groundwork {
    ..pit,
    part: :roof,
  }) fails Refusal.part_is_taken
}

test "an untouched form changes no fallback and no switch, however old it is" (
  then: MixedSketch,
  now: MixedSketch,
) {
  var board = now.board()
  for stale in then.board().features.filter(it => now.board().feature(it.id) is not none) {
    save_feature_form(edit board, stale, stale)
  }

  expect board == now.board()
}

test "two forms' changes to a fallback are combined, unless that leaves it worth too much" {
  var board = pit_or_beam(is_switched: true)
  lift = pit_or_beam().features[1]
  save_feature_form(edit board, lift, with_fallback(lift, "Winch", 20, 6, needs: ["Beam", "Pit"]))
  save_feature_form(edit board, lift, with_fallback(lift, "Hoist", 25, 5))
  expect board.features[1] == with_fallback(lift, "Winch", 25, 6, needs: ["Pit"]).toggled()
  expect save_feature_form(edit board, lift, Feature {
    ..lift,
    value: 5,
  }) fails Refusal.fallback_is_worth_more("Winch", 6, 5)
}

test "a form doesn't give a fallback groundwork that has been deleted" {
  var board = pit_or_beam()
  hall = pit_or_beam().features[0]
  board.delete_groundwork("Beam")
  save_feature_form(edit board, hall, with_fallback(hall, "Tent", 5, 1, needs: ["Beam", "Pit"]))
  expect board.features[0] == with_fallback(hall, "Tent", 5, 1, needs: ["Pit"])
}
