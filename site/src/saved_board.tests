import ./costing { Fallback }
import ./generators { MixedSketch, Sketch }
import ./samples { feature, groundwork, pit_or_beam, saved_text, small_hall }

fn read_back(text: Str) -> BoardState? { json.try_decode<SavedBoard>(text)?.open() }

test "a board that lists something twice can't be read" {
  saved = saved_text(small_hall())
  expect read_back(saved) == BoardState { board: small_hall() }
  expect read_back(saved.replace(`"id":"Dome"`, `"id":"Pit"`)) is none
  expect read_back(saved.replace(`"id":"Bar"`, `"id":"Lift"`)) is none
}

test "a board reads back as it was saved" (sketch: Sketch, currency: Currency) {
  var board = sketch.board()
  board.currency = currency
  expect read_back(saved_text(board)) == BoardState { board }
}

test "a download opens unchanged, whatever is written on its cards" (
  features: List<Feature>,
  works: List<Groundwork>,
  currency: Currency,
  repairs: List<Text>,
  cut_order: List<Id>,
) {
  var board = Board(7)
  board.currency = currency
  for work in works {
    board.save_groundwork(work) catch _ { continue }
  }

  for card in features {
    needs = board.groundwork[..min(card.needs.size, board.groundwork.size)].map(work => work.id)
    fallback = card.fallback.map(it => Fallback { ..it, value: min(it.value, card.value), needs })
    is_switched = card.is_switched and fallback is not none
    board.save_feature(Feature { ..card, needs, fallback, is_switched }) catch _ { continue }
  }

  saved = BoardState { board, repairs, cut_order }
  expect open_file(file_text(saved)) == saved
}

test "a need for groundwork that isn't there is named and dropped, and the others are kept" {
  text = `{"budget":9,"groundwork":[{"id":"pit","name":"Pit","cost":400},`
    + `{"id":"grid","name":"Grid","cost":80}],"features":[{"id":"lift","name":"Lift",`
    + `"cost":30,"value":5,"priority":"should","needs":["pti","grid"]}]}`
  found = read_back(text) else panic("it should open")
  expect found.repairs == ["Lift needed “pti”, which isn't on the board, so isn't charged."]
  expect found.board.features[0].needs == ["grid"] and found.board.total() == 110
}

fn named(names: [Name]) -> SavedBoard {
  SavedBoard {
    budget: 7,
    currency: :euro,
    features: List.filled_by(names.size, at => Feature {
      ..feature("f{at}", :could, 1, 1, needs: ["w{at}"]),
      name: names[at],
    }),
    groundwork: List.filled_by(names.size, at => Groundwork {
      ..groundwork("w{at}", 10),
      name: names[at],
    }),
  }
}

test "a repeated name gets a number that nothing else has" {
  found = named(["Café", "CAFÉ", "café (2)", "Café", "Bar", "Bar"]).open()
  expected = "Café, CAFÉ (3), café (2), Café (4), Bar, Bar (2)"
  expect found.board.features.map(it => it.name).join(", ") == expected
  expect found.board.groundwork.map(it => it.name).join(", ") == expected
  expect found.repairs.size == 6
  expect found.repairs[1] == "The name Café was used twice, so one is now Café (4)."
}

table Spelling | text: Name {
  plain        | "A"
  lower        | "a"
  spaced       | " a "
  second       | "A (2)"
  other        | "B"
}

test "mending loses no card and no cost, and says so if it changes anything" (
  spellings: List<Spelling>,
  odd: List<Name>,
) {
  saved = named(spellings.map(it => it.text) + odd + odd)
  BoardState { board, repairs, cut_order: _ } = saved.open()
  expect board.total() == 11 * saved.features.size and (board.budget, board.currency) == (7, :euro)
  expect repairs.is_empty() == (SavedBoard(BoardState { board }) == saved)
}

test "a file opens with no warning only if all its fields are spelled right" (sketch: Sketch) {
  text = json.pretty(saved_text(sketch.board()))
  expect open_file(text) == BoardState { board: sketch.board() }
  field = each("currency", "needs", "is_cut", "repairs")
  found = open_file(text.replace(field, "{field}x")) else panic("it should open")
  expect found.repairs.any(repair => repair.contains("{field}x")) == text.contains(field)
}

test "fallbacks and switches are downloaded, and open with no warning" (sketch: MixedSketch) {
  board = sketch.board()
  expect open_file(file_text(BoardState { board })) == BoardState { board }
}

test "a board from before there were fallbacks opens unchanged" {
  text = `{"budget":9,"currency":"pound","features":[{"id":"Lift","name":"Lift","cost":30,`
    + `"value":5,"priority":"should","needs":["Pit"],"is_cut":false}],`
    + `"groundwork":[{"id":"Pit","name":"Pit","cost":400}],"repairs":[]}`
  found = open_file(text) else panic("it should open")
  expect found.board.features == [feature("Lift", :should, 30, 5, needs: ["Pit"])]
  expect found.repairs.is_empty() and found.board.total() == 430
}

test "a fallback's value that's too high is lowered to its feature's, with a warning" {
  value = each(7, 9, 11, Int.max_value())
  text = saved_text(pit_or_beam()).replace(`"cost":20,"value":5`, `"cost":20,"value":` + "{value}")
  found = open_file(text) else panic("it should open")
  expect found.board.features.filter_map(it => it.fallback).map(it => it.value) == [6, 4]
  expect found.repairs == [
    "Hoist, the fallback for Lift, was worth more than the full version, so its value is now 6 and not {value}.",
  ]
}

test "a fallback's unknown groundwork and a switch with no fallback are mended, with a warning each" {
  text = saved_text(pit_or_beam(is_switched: true))
    .replace(`"value":5,"needs":["Beam"]`, `"value":5,"needs":["Baem","Pit"]`)
    .replace(`"is_switched":false`, `"is_switched":true`)
  found = open_file(text) else panic("it should open")
  expect found.repairs == [
    "Hoist, the fallback for Lift, needed “Baem”, which isn't on the board, so isn't charged.",
    "Hall was switched, but has no fallback, so it's back in full.",
  ]
  expect found.board.features.map(it => it.is_switched) == [false, true, true]
  expect found.board.total() == 550
}
