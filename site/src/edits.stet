// Saves a form. The board may have changed since the form was opened, so only what the person
// edited is saved. `opened` is what the form started from, and is none for something new.
import ./board { Board, Refusal }
import ./costing { Feature, Groundwork, Id }

pub fn save_feature_form(edit board: Board, opened: Feature?, edited: Feature) {
  claim if fails { identical(board, old board) }

  // What was deleted stays deleted.
  claim if opened is not none and (old board).feature(edited.id) is none { fails }

  // A form that leaves the column alone neither undoes a cut nor makes one, and unmakes no must.
  claim if opened?.column() == edited.column() {
    board.features.size == old board.features.size and every at, before in old board.features {
      board.features[at].id == before.id and board.features[at].column() == before.column()
    }
  }

  was = board.feature(edited.id)
  var feature = match opened {
    some(start) => merged_feature(start, edited, was else fail Refusal.deleted)
    none => edited
  }

  // The form has already stopped showing any groundwork that was deleted.
  feature.needs.retain(need => board.groundwork.any(work => work.id == need))
  is_new_part = feature.part is not none and feature.part != was?.part
  if is_new_part and board.features.any(other => other.part == feature.part) {
    fail Refusal.part_is_taken
  }

  board.save_feature(feature)

  // A feature that has changed its column goes to the bottom of the new one.
  if was?.column() != feature.column() { board.move(feature.id, feature.column(), none) }
}

pub fn save_groundwork_form(edit board: Board, opened: Groundwork?, edited: Groundwork) {
  claim if fails { identical(board, old board) }
  claim identical(board.features, old board.features)

  // What was deleted stays deleted.
  claim if opened is not none { board.groundwork.size == old board.groundwork.size }

  was = board.groundwork.first_where(work => work.id == edited.id)
  work = match opened {
    some(start) => merged_groundwork(start, edited, was else fail Refusal.deleted)
    none => edited
  }

  is_new_part = work.part is not none and work.part != was?.part
  if is_new_part and board.groundwork.any(other => other.part == work.part) {
    fail Refusal.part_is_taken
  }

  board.save_groundwork(work)
}

// A field that was edited is saved as it was typed, and any other keeps its newest value.
spec fn loses_no_edit<T: Equal>(opened: T, edited: T, newest: T, saved: T) -> Bool {
  if edited == opened { saved == newest } else { saved == edited }
}

fn merged_feature(opened: Feature, edited: Feature, newest: Feature) -> Feature {
  claim result.id == newest.id
  claim loses_no_edit(opened.name, edited.name, newest.name, result.name)
    and loses_no_edit(opened.cost, edited.cost, newest.cost, result.cost)
    and loses_no_edit(opened.value, edited.value, newest.value, result.value)
    and loses_no_edit(opened.part, edited.part, newest.part, result.part)
    and loses_no_edit(opened.column(), edited.column(), newest.column(), result.column())
  claim every id: Id {
    loses_no_edit(
      opened.needs.has(id),
      edited.needs.has(id),
      newest.needs.has(id),
      result.needs.has(id),
    )
  }

  still_needed = newest.needs.filter(id => edited.needs.has(id) or not opened.needs.has(id))
  added = edited.needs.filter(id => not opened.needs.has(id) and not newest.needs.has(id))
  Feature {
    ..newest.in_column(merged(opened.column(), edited.column(), newest.column())),
    name: merged(opened.name, edited.name, newest.name),
    cost: merged(opened.cost, edited.cost, newest.cost),
    value: merged(opened.value, edited.value, newest.value),
    needs: still_needed + added,
    part: merged(opened.part, edited.part, newest.part),
  }
}

fn merged_groundwork(opened: Groundwork, edited: Groundwork, newest: Groundwork) -> Groundwork {
  claim result.id == newest.id
  claim loses_no_edit(opened.name, edited.name, newest.name, result.name)
    and loses_no_edit(opened.cost, edited.cost, newest.cost, result.cost)
    and loses_no_edit(opened.part, edited.part, newest.part, result.part)

  Groundwork {
    ..newest,
    name: merged(opened.name, edited.name, newest.name),
    cost: merged(opened.cost, edited.cost, newest.cost),
    part: merged(opened.part, edited.part, newest.part),
  }
}

fn merged<T: Equal + Copy>(opened: T, edited: T, newest: T) -> T {
  if edited != opened { edited } else { newest }
}
