import ./costing { Id }
import ./example { example_board }
import ./generators { MixedSketch, Recipe }
import ./plain_model { PlainMix, plain_design, plain_total, plain_version }
import ./samples { board_of, feature, groundwork, pit_and_duct, pit_or_beam, ramp_or_crane }
import ./suggestions { follow }

fn prospect_for(board: Board, id: Id) -> Prospect {
  going_without(board, board.groundwork.first_where(work => work.id == id) else panic("no {id}"))
}

fn suggestion_for(board: Board, id: Id) -> Suggestion {
  :possible(suggestion) = prospect_for(board, id) else panic("{id} has no suggestion")
  suggestion
}

// What it switches, what it cuts, what it saves and the points that it loses.
fn terms(board: Board, id: Id) -> (List<Id>, List<Id>, Int, Int) {
  shown = suggestion_for(board, id).quote
  (shown.switch_ids(), shown.cut_ids(), shown.saving, shown.value_lost())
}

test "the example's cards are switched where a fallback does without the piece, and else cut" {
  var board = example_board()
  expect terms(board, "pit") == (["stage_lift"], ["seating"], 1_580_000, 6)
  expect terms(board, "basement") == ([], ["rehearsal_room", "studio"], 2_150_000, 13)
  expect terms(board, "gallery") == (["organ"], ["choir"], 2_540_000, 9)
  board.switch("organ")
  expect terms(board, "gallery") == ([], ["choir"], 840_000, 6)
}

test "a card whose fallback in use needs the piece is cut, and isn't switched back" {
  var board = pit_or_beam()
  expect prospect_for(board, "Beam") == :not_charged
  expect terms(board, "Pit") == (["Lift", "Seats"], [], 260, 2)
  expect follow(edit board, suggestion_for(pit_or_beam(), "Pit"))
  expect prospect_for(board, "Pit") == :not_charged
  expect terms(board, "Beam") == ([], ["Lift", "Seats"], 150, 9)
}

test "a card is switched even if that adds to the total" {
  expect terms(ramp_or_crane(), "Ramp") == (["Balcony"], [], -450, 2)
}

test "a card whose fallback needs the piece too is cut, and a cut card is left alone" {
  expect terms(pit_and_duct(), "Duct") == (["Lift"], [], 80, 1)
  expect terms(pit_and_duct(), "Pit") == ([], ["Lift"], 400, 6)
}

test "a piece that a must needs has no suggestion, until a person has dealt with the must" {
  var board = example_board()
  :needed_by_musts(musts) = prospect_for(board, "grid") else panic("the canopy is a must")
  expect ids_of(musts) == ["canopy"]
  if each(true, false) { board.switch("canopy") } else { board.cut_and_switch(["canopy"], []) }
  expect terms(board, "grid") == ([], ["lighting"], 1_070_000, 8)
}

test "a piece that costs nothing has a suggestion while the design needs it" {
  board = board_of(9, [feature("Bench", :could, 0, 2, needs: ["Shed"])], [groundwork("Shed", 0)])
  expect terms(board, "Shed") == ([], ["Bench"], 0, 2)
}

// Each card that needs the piece is switched if its fallback doesn't, and is otherwise cut. This
// makes no exception for musts.
fn plain_way_without(board: Board, id: Id) -> PlainMix {
  var mix = PlainMix {}
  for card in board.features {
    if card.is_cut or not plain_version(card, card.is_switched).needs.has(id) { continue }
    if not card.is_switched and card.fallback is some(fallback) and not fallback.needs.has(id) {
      mix.switches.push(card.id)
    } else {
      mix.cuts.push(card.id)
    }
  }

  mix
}

fn check_every_piece(board: Board) {
  for work in board.groundwork {
    users = plain_design(board).filter(card => card.needs.has(work.id))
    musts = users.filter(card => card.priority == :must)
    match going_without(board, work) {
      :not_charged => expect users.is_empty()
      :needed_by_musts(named) => expect not musts.is_empty() and ids_of(named) == ids_of(musts)
      :possible(suggestion) => {
        expect not users.is_empty() and musts.is_empty()
        mix = plain_way_without(board, work.id)
        saving = plain_total(board) - mix.total(board)
        expect terms(board, work.id) == (mix.switches, mix.cuts, saving, mix.loss(board))

        var after = board
        expect follow(edit after, suggestion)
        expect plain_design(after)
          == plain_design(board, without: mix.cuts, switching: mix.switches)
        expect plain_design(after).all(card => not card.needs.has(work.id))
      }
    }
  }
}

test "each piece of a small board gets what the plain model says" (sketch: MixedSketch) {
  check_every_piece(sketch.board())
}

test "each piece of a board of dozens gets what the plain model says" (recipe: Recipe) {
  check_every_piece(recipe.mixed_board())
}

test "a suggestion is refused once another card needs the piece, even if it would save as much" {
  var board =
    board_of(9, [feature("Bench", :could, 5, 2, needs: ["Shed"])], [groundwork("Shed", 0)])
  suggestion = suggestion_for(board, "Shed")
  board.save_feature(feature("Rack", each(:must, :could), 5, 2, needs: ["Shed"]))
  before = copy board
  expect not follow(edit board, suggestion) and board == before
}
