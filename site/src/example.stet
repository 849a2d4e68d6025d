// The concert hall that a first visit opens on. Each row is named after its part of the drawing.
import ./board { Board }
import ./costing { Fallback, Feature, Groundwork, Id, Name, Priority, Value }
import ./money { Money }
import ./parts { Part }

table Work | title: Name         | cost: Money {
  pit      | "Understage pit"    | 1_400_000
  basement | "Quiet basement"    | 1_250_000
  roof     | "Strengthened roof" | 1_100_000
  grid     | "Rigging grid"      | 650_000
  gallery  | "Choir gallery"     | 600_000
  shaft    | "Lift shaft"        | 480_000
}

table Wish       | title: Name        | priority: Priority | cost: Money | value: Value | needs: List<Work> {
  auditorium     | "Auditorium"       | :must              | 6_800_000   | 10           | []
  canopy         | "Acoustic canopy"  | :must              | 900_000     | 9            | [:grid]
  foyer          | "Step-free foyer"  | :must              | 1_600_000   | 8            | [:shaft]
  dressing_rooms | "Dressing rooms"   | :must              | 700_000     | 6            | []
  organ          | "Pipe organ"       | :should            | 1_900_000   | 9            | [:gallery]
  stage_lift     | "Stage lift"       | :should            | 380_000     | 5            | [:pit]
  rehearsal_room | "Rehearsal room"   | :should            | 560_000     | 7            | [:basement]
  lighting       | "Concert lighting" | :should            | 420_000     | 8            | [:grid]
  choir          | "Choir stalls"     | :should            | 240_000     | 6            | [:gallery]
  seating        | "Extra seating"    | :could             | 220_000     | 4            | [:pit]
  studio         | "Recording studio" | :could             | 340_000     | 6            | [:basement]
  cafe           | "Foyer café"       | :could             | 310_000     | 5            | []
  terrace        | "Roof terrace"     | :could             | 290_000     | 3            | [:roof, :shaft]
  solar          | "Solar panels"     | :could             | 260_000     | 4            | [:roof]
  fountain       | "Plaza fountain"   | :could             | 450_000     | 2            | []
}

table fallback_for(wish: Wish) -> Fallback? {
  :canopy     => Fallback { name: "Fixed reflectors", cost: 500_000, value: 7 }
  :organ      => Fallback { name: "Digital organ", cost: 200_000, value: 6 }
  :stage_lift => Fallback { name: "Portable staging", cost: 420_000, value: 3 }
  else        => none
}

pub fn example_board() -> Board {
  build_example() catch _ { panic("the example keeps a board's rules") }
}

fn build_example() -> Board {
  var board = Board(16_800_000)
  for work in Work.all {
    board.save_groundwork(Groundwork {
      id: work.name,
      name: work.title,
      cost: work.cost,
      part: Part.from_name(work.name),
    })
  }

  for wish in Wish.all { board.save_feature(wish.feature()) }
  board
}

fn Wish.feature(self) -> Feature {
  needs: List<Id> = @needs.map(work => "{work.name}")
  Feature {
    id: @name,
    name: @title,
    cost: @cost,
    value: @value,
    priority: @priority,
    needs,
    is_cut: self == :fountain,
    part: Part.from_name(@name),
    fallback: fallback_for(self),
  }
}
