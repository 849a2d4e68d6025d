// A board as it's kept in the browser or in a file. That may have been edited by hand, or saved
// before a board had all of its rules, so it's mended as it's opened, and not thrown away.
import json { Json }
import unicode
import ./board { Board }
import ./board_state { BoardState }
import ./costing { Feature, Groundwork, Id, Name }
import ./money { Currency, Money }

pub type SavedBoard {
  budget: Money,
  currency: Currency = :pound,
  features: List<Feature>,
  groundwork: List<Groundwork>,
  repairs: List<Text> = [],
  cut_order: List<Id> = [],
}
  // allow(slow-guard): a board is typed in by hand, so it stays small.
  claim every later in 0..@features.size {
    every earlier in 0..later { @features[earlier].id != @features[later].id }
  }
  // allow(slow-guard): a board is typed in by hand, so it stays small.
  claim every later in 0..@groundwork.size {
    every earlier in 0..later { @groundwork[earlier].id != @groundwork[later].id }
  }

pub SavedBoard is Json

pub fn SavedBoard.new(state: BoardState) -> SavedBoard {
  SavedBoard {
    budget: state.board.budget,
    currency: state.board.currency,
    features: state.board.features,
    groundwork: state.board.groundwork,
    repairs: state.repairs,
    cut_order: state.cut_order,
  }
}

pub fn SavedBoard.open(self) -> BoardState {
  board = Board.from_lists(@budget, @currency, @features, @groundwork) else return @mended()
  BoardState { board, repairs: @repairs, cut_order: @cut_order }
}

pub fn file_text(state: BoardState) -> Text {
  // Whatever its size or its names, a download reads back as the board that it was made from.
  claim json.try_decode<SavedBoard>(result) == SavedBoard(state)

  json.pretty(json.encode(SavedBoard(state)))
}

// A misspelled field is skipped, and may have held a need or a cut, so the first one is reported.
pub fn open_file(text: Str) -> BoardState? {
  var state = (try json.try_decode<SavedBoard>(text)).open()
  _ = json.decode_strict<SavedBoard>(text) catch problem {
    state.repairs.push("Some of the file was skipped, starting with this: {problem}")
  }

  state
}

pub proof fn a_board_that_the_page_saves_is_never_mended(before: BoardState) {
  claim if SavedBoard(before).open() returns after { identical(after, before) }
}

fn SavedBoard.mended(self) -> BoardState {
  var features = @features, groundwork = @groundwork, repairs = List<Text>()
  for at, name in told_apart(@features.map(feature => feature.name), edit repairs) {
    features[at].name = name
  }

  for at, name in told_apart(@groundwork.map(work => work.name), edit repairs) {
    groundwork[at].name = name
  }

  // These come first in the warning, since they may mean that the total is too low.
  var uncharged = List<Text>()
  known = @groundwork.map(work => work.id)
  for edit feature in features {
    uncharged.append(unknown_needs(feature.name, feature.needs, known))
    if feature.fallback is some(fallback) {
      uncharged.append(
        unknown_needs("{fallback.name}, the fallback for {feature.name},", fallback.needs, known)
      )
    }

    feature = feature.needing_only(id => known.has(id))
    mend_versions(edit feature, edit repairs)
  }

  board = Board.from_lists(@budget, @currency, features, groundwork)
    else panic("a mended board keeps every rule")
  BoardState { board, repairs: @repairs + uncharged + repairs, cut_order: @cut_order }
}

fn unknown_needs(who: Str, needs: [Id], known: [Id]) -> List<Text> {
  unknown = needs.filter(id => not known.has(id))
  unknown.map(need => "{who} needed “{need}”, which isn't on the board, so isn't charged.")
}

fn mend_versions(edit feature: Feature, edit repairs: List<Text>) {
  claim feature.has_sound_versions()
  claim (repairs.size == old repairs.size) == (old feature).has_sound_versions()

  if edit feature.fallback is some(fallback) {
    if fallback.value <= feature.value { return }
    repairs.push(
      "{fallback.name}, the fallback for {feature.name}, was worth more than the full version, "
        + "so its value is now {feature.value} and not {fallback.value}."
    )
    fallback.value = feature.value
  } else if feature.is_switched {
    repairs.push("{feature.name} was switched, but has no fallback, so it's back in full.")
    feature.is_switched = false
  }
}

// Numbers each name that repeats an earlier one, and leaves all the others as they are.
fn told_apart(names: [Name], edit repairs: List<Text>) -> List<Name> {
  var taken = Set.of(names.map(name => unicode.name_key(name))), seen = Set<Text>()
  names.map(name => {
    if seen.add(unicode.name_key(name)) { return name }
    var number = 2
    while not taken.add(unicode.name_key("{name} ({number})")) { number += 1 }
    repairs.push("The name {name} was used twice, so one is now {name} ({number}).")
    Name("{name} ({number})")
  })
}
