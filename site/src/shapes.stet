// The outline of each part of the hall, as SVG paths in a section that's 620 wide and 250 high. The
// ground is at 190, and the audience faces right.
import ./parts { Part }

// The style sheet has a color for each.
pub type Ink = room | glass | wall | line | velvet | brass | wood | beam | water | leaf | hatched

pub fn shapes(part: Part) -> List<(Ink, Text)> {
  match part {
    :auditorium => auditorium()
    :foyer => [
      (:glass, "M80 190V112L180 96V190Z"),
      (:line, row(4, at => "M{100 + at * 20} {109 - at * 3}V190")),
      (:wall, "M70 110L180 92v5L70 115Z" + row(3, at => person(104 + at * 23, 190))),
    ]
    :dressing_rooms => [
      (:room, box(530, 130, 78, 60)),
      (:wall, box(530, 126, 82, 4) + box(530, 158, 78, 3) + box(605, 130, 3, 60)),
      (:brass, row(6, at => box(540 + at % 3 * 21, 137 + at / 3 * 30, 12, 12))),
    ]
    :pit => [(:hatched, box(340, 190, 128, 54)), (:room, box(347, 190, 114, 47))]
    :basement => [(:hatched, box(100, 193, 222, 51)), (:room, box(107, 200, 208, 37))]
    :roof => [(:wood, box(198, 48, 332, 3)), (:line, "M198 62" + "l8.3 -11l8.3 11".repeat(20))]
    :grid => [(:wood, box(322, 73, 156, 3)), (:line, "M322 73" + "l6 -7l6 7".repeat(13))]
    :gallery => [(:hatched, "M470 190V168h12v-7h12v-7h32V190Z")]
    :shaft => [(:hatched, box(180, 26, 18, 164)), (:brass, box(183, 118, 12, 18))]
    :lighting => [
      (:beam, "M330 84L396 180h34ZM356 84L426 180h40Z"),
      (:brass, row(2, at => "M{324 + at * 26} 81l6 -5l7 8l-6 5Z")),
    ]
    :canopy => [
      (:line, row(3, at => "M{396 + at * 30} 76v{16 + at * 6}")),
      (:wood, row(3, at => "M{383 + at * 30} {90 + at * 6}q12 9 26 5l-1 -3q-12 2 -24 -5Z")),
    ]
    :organ => [
      (:brass, row(6, at => box(496 + at * 5, 114 - at * 7, 4, 26 + at * 7))),
      (:wood, box(495, 140, 31, 14)),
    ]
    :choir => [(:wall, row(4, at => person(473 + at * 6, 168 - at / 2 * 7)))]
    :stage_lift => [
      (:brass, box(402, 190, 52, 4) + box(402, 234, 52, 3)),
      (:line, "M408 194l40 20l-40 20M448 194l-40 20l40 20"),
    ]
    :seating => [
      (:line, "M354 193v44M386 193v44M354 200l32 30"),
      (:wood, box(348, 190, 44, 3)),
      (:velvet, row(4, at => seat(350 + at * 10, 190))),
    ]
    :rehearsal_room => [
      (:glass, box(110, 203, 104, 34)),
      (:wall, piano(150, 237) + person(143, 237) + person(122, 237) + person(198, 237)),
    ]
    :studio => [
      (:glass, box(218, 203, 94, 34)),
      (:velvet, row(9, at => box(228 + at * 5, 216 - at * 5 % 9, 3, 6 + at * 5 % 9 * 2))),
      (:wall, person(298, 237) + box(286, 226, 1, 11) + dot(287, 224, 2)),
    ]
    :cafe => [
      (:wood, box(96, 150, 84, 4) + row(3, at => table_top(104 + at * 26, 150))),
      (:brass, row(3, at => dot(111 + at * 26, 126, 3))),
    ]
    :terrace => [
      (:line, "M198 40H330v8" + row(2, at => "M{240 + at * 44} 28v20")),
      (:velvet, row(2, at => "M{226 + at * 44} 30q14 -14 28 0Z")),
      (:leaf, dot(212, 37, 8) + dot(314, 35, 10)),
      (:wall, person(258, 48) + person(266, 48)),
    ]
    :solar => [(:water, row(7, at => "M{346 + at * 26} 48l14 -15h9l-10 15Z"))]
    :fountain => [
      (:line, "M38 184V150M38 184q-6 -50 -20 -2M38 184q6 -50 20 -2"),
      (:water, "M10 183h56l-5 7H15Z"),
    ]
  }
}

fn auditorium() -> List<(Ink, Text)> {
  stalls = "M202 190V142" + "h11v4".repeat(12) + "Z"
  balcony = "M202 112V96" + "h11v4".repeat(5) + "v4Z"
  [
    (:room, box(198, 62, 332, 128)),
    (:wall, box(198, 62, 332, 4) + box(198, 62, 4, 128) + box(526, 62, 4, 128)),
    (:wood, stalls + balcony + box(394, 180, 76, 10)),
    (:velvet, row(12, at => seat(204 + at * 11, 142 + at * 4))),
    (:velvet, row(5, at => seat(204 + at * 11, 96 + at * 4))),
    (:wall, piano(426, 180) + person(419, 180) + person(402, 180)),
  ]
}

fn row(count: Size, shape_at: fn(Int) -> Text) -> Text {
  List.filled_by(count, at => shape_at(at)).join("")
}

fn box(x: Int, y: Int, width: Int, height: Int) -> Text { "M{x} {y}h{width}v{height}h{-width}Z" }

fn dot(x: Int, y: Int, radius: Int) -> Text { "M{x} {y - radius}a{radius} {radius} 0 1 0 0.01 0Z" }

// These stand on the floor that's at `y`.
fn person(x: Int, y: Int) -> Text { dot(x, y - 13, 2) + "M{x - 2} {y - 10}h4l-0.7 10h-2.6Z" }

fn seat(x: Int, y: Int) -> Text { "M{x} {y}l-1 -11h3l1 6h5v5Z" }

fn table_top(x: Int, y: Int) -> Text { "M{x} {y - 9}h14v2h-6v7h-2v-7h-6Z" }

fn piano(x: Int, y: Int) -> Text { "M{x} {y}v-12h6l22 -10l1 1l-19 9h20v12h-2v-7H{x + 2}v7Z" }
