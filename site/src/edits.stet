// Saves a form. The board may have changed since the form was opened, so only what the person
// edited is saved. `original` is what the form started from, and is none for something new.
import ./board { Board, Refusal }
import ./costing { Fallback, Feature, Groundwork, Id }

pub fn save_feature_form(edit board: Board, original: Feature?, edited: Feature) {
  claim if fails { identical(board, old board) }

  // What was deleted stays deleted.
  claim if original is not none and (old board).feature(edited.id) is none { fails }

  // A form that leaves the column alone neither undoes a cut nor makes one, and unmakes no must.
  claim if original?.column() == edited.column() {
    board.features.size == old board.features.size and every at, before in old board.features {
      board.features[at].id == before.id and board.features[at].column() == before.column()
    }
  }

  // A form that cuts a card leaves every card its place and its priority, for Restore to go by.
  claim if original is not none and edited.is_cut {
    board.features.size == old board.features.size and every at, before in old board.features {
      board.features[at].id == before.id and board.features[at].priority == before.priority
    }
  }

  // No form switches a card, except that one which is left with no fallback is in full.
  claim if succeeds and original is not none and (old board).feature(edited.id) is some(before) {
    every after in board.features {
      if after.id == edited.id {
        after.is_switched == (before.is_switched and after.fallback is not none)
      }
    }
  }

  was = board.feature(edited.id)
  var feature = match original {
    some(start) => merged_feature(start, edited, was else fail Refusal.deleted)
    none => edited
  }

  // The form has already stopped showing any groundwork that was deleted.
  feature = feature.needing_only(need => board.groundwork.any(work => work.id == need))
  is_new_part = feature.part is not none and feature.part != was?.part
  if is_new_part and board.features.any(other => other.part == feature.part) {
    fail Refusal.part_is_taken
  }

  board.save_feature(feature)

  // A feature that has changed its column goes to the bottom of the new one, unless that's Cut.
  if was?.column() != feature.column() { board.move(feature.id, feature.column(), none) }
}

pub fn save_groundwork_form(edit board: Board, original: Groundwork?, edited: Groundwork) {
  claim if fails { identical(board, old board) }
  claim identical(board.features, old board.features)

  // What was deleted stays deleted.
  claim if original is not none { board.groundwork.size == old board.groundwork.size }

  was = board.groundwork.first_where(work => work.id == edited.id)
  work = match original {
    some(start) => merged_groundwork(start, edited, was else fail Refusal.deleted)
    none => edited
  }

  is_new_part = work.part is not none and work.part != was?.part
  if is_new_part and board.groundwork.any(other => other.part == work.part) {
    fail Refusal.part_is_taken
  }

  board.save_groundwork(work)
}

// A field that was edited is saved as it was typed, and any other keeps its newest value.
spec fn loses_no_edit<T: Equal>(original: T, edited: T, newest: T, saved: T) -> Bool {
  if edited == original { saved == newest } else { saved == edited }
}

spec fn loses_no_need(original: [Id], edited: [Id], newest: [Id], saved: [Id]) -> Bool {
  every id: Id {
    loses_no_edit(original.has(id), edited.has(id), newest.has(id), saved.has(id))
  }
}

// A fallback's fields are merged one by one, unless it has been added or removed.
spec fn loses_no_fallback_edit(
  original: Fallback?,
  edited: Fallback?,
  newest: Fallback?,
  saved: Fallback?,
) -> Bool {
  match (original, edited, newest, saved) {
    (some(start), some(typed), some(latest), some(kept)) => loses_no_edit(
      start.name, typed.name, latest.name, kept.name,
    )
      and loses_no_edit(start.cost, typed.cost, latest.cost, kept.cost)
      and loses_no_edit(start.value, typed.value, latest.value, kept.value)
      and loses_no_need(start.needs, typed.needs, latest.needs, kept.needs)
    else => loses_no_edit(original, edited, newest, saved)
  }
}

fn merged_feature(original: Feature, edited: Feature, newest: Feature) -> Feature {
  claim if succeeds {
    result.id == newest.id
      and loses_no_edit(original.name, edited.name, newest.name, result.name)
      and loses_no_edit(original.cost, edited.cost, newest.cost, result.cost)
      and loses_no_edit(original.value, edited.value, newest.value, result.value)
      and loses_no_edit(original.part, edited.part, newest.part, result.part)
      and loses_no_edit(original.column(), edited.column(), newest.column(), result.column())
      and loses_no_need(original.needs, edited.needs, newest.needs, result.needs)
      and loses_no_fallback_edit(
        original.fallback, edited.fallback, newest.fallback, result.fallback,
      )
      and result.is_switched == (newest.is_switched and result.fallback is not none)
  }

  fallback = merged_fallback(original.fallback, edited.fallback, newest.fallback)
  Feature {
    ..newest.in_column(merged(original.column(), edited.column(), newest.column())),
    name: merged(original.name, edited.name, newest.name),
    cost: merged(original.cost, edited.cost, newest.cost),
    value: merged(original.value, edited.value, newest.value),
    needs: merged_needs(original.needs, edited.needs, newest.needs),
    part: merged(original.part, edited.part, newest.part),
    is_switched: newest.is_switched and fallback is not none,
    fallback,
  }
}

fn merged_fallback(original: Fallback?, edited: Fallback?, newest: Fallback?) -> Fallback? {
  claim if succeeds { loses_no_fallback_edit(original, edited, newest, result) }

  // Edits to a fallback that has been removed neither bring it back nor vanish unannounced.
  claim fails
    == (original is not none and edited is not none and edited != original and newest is none)

  if edited == original { return newest }
  (some(start), some(typed)) = (original, edited) else return edited
  latest = newest else fail Refusal.fallback_is_gone
  Fallback {
    name: merged(start.name, typed.name, latest.name),
    cost: merged(start.cost, typed.cost, latest.cost),
    value: merged(start.value, typed.value, latest.value),
    needs: merged_needs(start.needs, typed.needs, latest.needs),
  }
}

fn merged_needs(original: [Id], edited: [Id], newest: [Id]) -> List<Id> {
  claim loses_no_need(original, edited, newest, result)

  still_needed = newest.filter(id => edited.has(id) or not original.has(id))
  still_needed + edited.filter(id => not original.has(id) and not newest.has(id))
}

fn merged_groundwork(original: Groundwork, edited: Groundwork, newest: Groundwork) -> Groundwork {
  claim result.id == newest.id
  claim loses_no_edit(original.name, edited.name, newest.name, result.name)
    and loses_no_edit(original.cost, edited.cost, newest.cost, result.cost)
    and loses_no_edit(original.part, edited.part, newest.part, result.part)

  Groundwork {
    ..newest,
    name: merged(original.name, edited.name, newest.name),
    cost: merged(original.cost, edited.cost, newest.cost),
    part: merged(original.part, edited.part, newest.part),
  }
}

fn merged<T: Equal + Copy>(original: T, edited: T, newest: T) -> T {
  if edited != original { edited } else { newest }
}
