// Small, fixed boards for the tests to share, and short ways to write others.
import json
import ./board { Board }
import ./board_state { BoardState }
import ./costing { Fallback, Feature, Groundwork, Id, Priority, Value }
import ./money { Money }
import ./saved_board { SavedBoard }

pub fn feature(
  id: Str,
  priority: Priority,
  cost: Money,
  value: Value,
  needs: List<Id> = [],
) -> Feature {
  Feature { id, name: id, cost, value, priority, needs }
}

pub fn with_fallback(
  full: Feature,
  name: Str,
  cost: Money,
  value: Value,
  needs: List<Id> = [],
) -> Feature {
  Feature { ..full, fallback: Fallback { name, cost, value, needs } }
}

pub fn groundwork(id: Str, cost: Money) -> Groundwork { Groundwork { id, name: id, cost } }

pub fn board_of(budget: Money, features: [Feature], works: [Groundwork]) -> Board {
  var board = Board(budget)
  for work in works { board.save_groundwork(work) }
  for card in features { board.save_feature(card) }
  board
}

pub fn saved_text(board: Board) -> Text { json.encode(SavedBoard(BoardState { board })) }

// The features cost 1,160 and their groundwork 480, so the total is 1,640. Nothing needs the dome.
pub fn small_hall(budget: Money = 1_500) -> Board {
  features = [
    feature("Seats", :could, 20, 4, needs: ["Pit"]),
    feature("Hall", :must, 1_000, 10, needs: ["Grid"]),
    feature("Lights", :should, 40, 8, needs: ["Grid"]),
    feature("Lift", :should, 30, 5, needs: ["Pit"]),
    feature("Bar", :could, 70, 3),
  ]
  board_of(budget, features, [
    groundwork("Pit", 400), groundwork("Grid", 80), groundwork("Dome", 900),
  ])
}

// The total is 510. Either fallback alone adds to that, since the other card still needs the pit.
pub fn pit_or_beam(is_switched: Bool = false) -> Board {
  lift =
    with_fallback(feature("Lift", :should, 60, 6, needs: ["Pit"]), "Hoist", 20, 5, needs: ["Beam"])
  seats = with_fallback(feature("Seats", :could, 50, 5, needs: ["Pit"]), "Benches", 30, 4, needs: [
    "Beam",
  ])
  features = [
    feature("Hall", :must, 100, 10),
    Feature { ..lift, is_switched },
    Feature { ..seats, is_switched },
  ]
  board_of(260, features, [groundwork("Pit", 300), groundwork("Beam", 100)])
}

// The total is 170. The balcony's fallback needs a crane, which costs far more than its ramp.
pub fn ramp_or_crane() -> Board {
  balcony = feature("Balcony", :should, 60, 6, needs: ["Ramp"])
  features = [
    feature("Hall", :must, 100, 10),
    with_fallback(balcony, "Stand", 20, 4, needs: ["Crane"]),
  ]
  board_of(1_000, features, [groundwork("Ramp", 10), groundwork("Crane", 500)])
}

// The total is 500. Both of the lift's versions need the pit, and the seats are already cut.
pub fn pit_and_duct() -> Board {
  lift = feature("Lift", :should, 60, 6, needs: ["Pit", "Duct"])
  seats = with_fallback(feature("Seats", :could, 50, 5, needs: ["Pit"]), "Benches", 30, 4)
  features = [
    feature("Hall", :must, 100, 10),
    with_fallback(lift, "Hoist", 20, 5, needs: ["Pit"]),
    Feature { ..seats, is_cut: true },
  ]
  board_of(200, features, [groundwork("Pit", 300), groundwork("Duct", 40)])
}
