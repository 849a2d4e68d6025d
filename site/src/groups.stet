// Finds groups of features that save far more when they're cut together than one at a time.
import ./board { Board }
import ./costing { Id, ids_of }
import ./savings { exact_savings_alone, savings_alone }
import ./suggestions { Suggestion, suggest }
import ./tangles { Shared, tangled_cuts }

// Overlapping groups can be joined in very many ways, and the search runs after every change.
const usual_max_joins = 200

// `alone` is the sum of what each of the features would save if only it were cut.
pub data Group { suggestion: Suggestion, alone: Int }

pub fn Group.together(self) -> Int { @suggestion.quote.saving }

// "Far more" means at least half as much again.
fn Group.saves_far_more(self) -> Bool { @together() > @alone and 2 * @together() >= 3 * @alone }

// Both figures are real falls in the total, and cutting the cards together gains at least half as
// much again.
spec fn Group.is_true_of(self, board: Board) -> Bool {
  ids = @suggestion.quote.cuts.map(feature => feature.id)
  together = board.exact_total() - board.exact_total_without(ids)
  alone = exact_savings_alone(board, ids)
  gain = together - alone
  @suggestion.quote.saving == together and @alone == alone and gain > 0 and 2 * gain >= alone
}

// The groups, starting with the one that gains most by being cut together.
pub fn find_groups(board: Board, max_joins: Size = usual_max_joins) -> List<Group> {
  claim every group in result { group.is_true_of(board) }

  pieces = shared_groundwork(board)
  sharers = Set.of(pieces.map(piece => piece.users)).keys()
  var candidates = copy sharers, found = List<Group>(), next = 0
  while candidates.get(next) is some(ids) {
    invariant every group in found { group.is_true_of(board) }

    group = group_of(board, ids)
    if group.saves_far_more() {
      found.push(group)
    } else {
      // It may yet get there with the features that share its other groundwork.
      for joined in joins(ids, sharers) {
        is_full = candidates.size >= sharers.size + max_joins
        if not is_full and not candidates.has(joined) { candidates.push(joined) }
      }
    }

    next += 1
  }

  // If the joining gave up, there may still be groups among the features that aren't in one.
  grouped = Set.of(found.flat_map(group => group.suggestion.quote.cut_ids()))
  left_over = pieces.filter(piece => not piece.users.any(id => grouped.has(id)))
  for ids in tangled_cuts(board, left_over) {
    invariant every group in found { group.is_true_of(board) }

    group = group_of(board, ids)
    if group.saves_far_more() { found.push(group) }
  }

  found.sorted_by(group => group.alone - group.together())
}

fn group_of(board: Board, ids: [Id]) -> Group {
  suggestion = suggest(board, ids)
  Group { suggestion, alone: savings_alone(board, suggestion.quote.cut_ids()) }
}

// The groundwork that several features need and no must does.
fn shared_groundwork(board: Board) -> List<Shared> {
  var found = List<Shared>()
  for work in board.groundwork {
    users = board.kept().filter(feature => feature.uses(work.id))
    if users.size < 2 or users.any(feature => feature.priority == :must) { continue }
    found.push(Shared { cost: work.cost, users: ids_of(users).sorted() })
  }

  found
}

// Joins `ids` with each of the others that it overlaps.
fn joins(ids: List<Id>, others: [List<Id>]) -> List<List<Id>> {
  overlapping = others.filter(other => other.any(id => ids.has(id)))
  overlapping.map(other => (ids + other.filter(id => not ids.has(id))).sorted())
}
