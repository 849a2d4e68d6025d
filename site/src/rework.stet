// Looks for a cut that loses less than a known one, on a board too tangled to search in full.
//
// Once it's settled which shared groundwork to go without, the best cut is quick to find: it's the
// cards that need that groundwork, and then the others that save most for their points. So this
// changes the groundwork a step at a time, always from the best attempt that it hasn't yet left.
import ./board { Board }
import ./costing { Id, max_value }
import ./groups { shared_groundwork }
import ./savings { Quote }
import ./suggestions { negotiable }

// Roughly how many sums it may do. It runs after every change.
const max_work = 40_000_000

// The way to a better cut may lead through worse ones, so those this near the best are ranked too.
const detour = 2 * max_value

// `saving` is what cutting it alone saves. It `needs`, and a piece's `users` are, positions.
data Card { id: Id, value: Int, saving: Int, needs: List<Int> }
data Piece { cost: Int, users: List<Int> }

// `excess` is what a cut has to save.
data Problem { cards: List<Card>, pieces: List<Piece>, excess: Int }

// The pieces to go without, and the cards that have to be cut for that, each by position.
data Outline { is_freed: List<Bool>, is_cut: List<Bool>, loss: Int, saving: Int }

// The least that an outline loses, once enough other cards are cut to fit, and what that saves.
data Attempt { outline: Outline, loss: Int, saving: Int }

// Returns none if it finds no cut that fits and loses less than `known`.
pub fn reworked(board: Board, known: Quote) -> List<Id>? {
  problem = Problem(board)
  known_ids = known.ids()
  is_freed = problem.pieces.map(it => it.users.all(at => known_ids.has(problem.cards[at].id)))
  var best = problem.attempt(problem.outline(is_freed), known.value_lost())
  var waiting = Heap.of([copy best], is_better), seen = Set.of([is_freed]), work = 0
  while work < max_work and waiting.pop(is_better) is some(from) {
    for is_dropped in problem.steps_from(from.outline) {
      if work >= max_work { break }
      outline = problem.outline(is_dropped)
      work += 10 * problem.cards.size
      if not seen.add(outline.is_freed) { continue }

      max_loss = best.loss + detour
      work += problem.cards.size * max(max_loss - outline.loss, 0)
      attempt = problem.attempt(outline, max_loss)
      if is_better(attempt, best) { best = copy attempt }
      waiting.push(attempt, is_better)
    }
  }

  if best.loss < known.value_lost() { problem.cut_of(best) } else { none }
}

fn is_better(a: Attempt, b: Attempt) -> Bool { (a.loss, -a.saving) < (b.loss, -b.saving) }

fn Problem.new(board: Board) -> Problem {
  shared = shared_groundwork(board).filter(piece => piece.cost > 0)
  cards = negotiable(board).map(feature => Card {
    id: feature.id,
    value: feature.value_in_use(),
    saving: board.saving([feature.id]),
    needs: positions(shared, piece => piece.users.has(feature.id)),
  })

  pieces = List.filled_by(shared.size, at => Piece {
    cost: shared[at].cost,
    users: positions(cards, card => card.needs.has(at)),
  })

  Problem { cards, pieces, excess: board.total() - board.budget }
}

fn positions<T>(items: [T], is_wanted: fn(T) -> Bool) -> List<Int> {
  var found = List<Int>()
  for at, item in items {
    if is_wanted(item) { found.push(at) }
  }

  found
}

// Cutting the cards that need the dropped pieces may free other pieces too.
fn Problem.outline(self, is_dropped: [Bool]) -> Outline {
  is_cut = @cards.map(card => card.needs.any(at => is_dropped[at]))
  is_freed = @pieces.map(piece => piece.users.all(at => is_cut[at]))
  var loss = 0, saving = 0
  for at, card in @cards {
    if is_cut[at] { (loss, saving) = (loss + card.value, saving + card.saving) }
  }

  for at, piece in @pieces {
    if is_freed[at] { saving += piece.cost }
  }

  Outline { is_freed, is_cut, loss, saving }
}

// A step drops one more piece, or builds all that one of the cut cards needs.
fn Problem.steps_from(self, outline: Outline) -> List<List<Bool>> {
  var steps = List<List<Bool>>()
  for at in positions(outline.is_freed, is_freed => not is_freed) {
    var is_dropped = copy outline.is_freed
    is_dropped[at] = true
    steps.push(is_dropped)
  }

  for at in positions(outline.is_cut, is_cut => is_cut) {
    var is_dropped = copy outline.is_freed
    for need in @cards[at].needs { is_dropped[need] = false }
    steps.push(is_dropped)
  }

  steps
}

// An outline that can't fit within `max_loss` points is given a loss of more than that.
fn Problem.attempt(self, take outline: Outline, max_loss: Int) -> Attempt {
  var most_saved = List.filled(max(max_loss - outline.loss, 0) + 1, outline.saving)
  for at, card in @cards {
    if not outline.is_cut[at] { allow_cutting(edit most_saved, card) }
  }

  points = most_saved.partition_point(saving => saving < @excess)
  saving = most_saved[min(points, most_saved.size - 1)]
  Attempt { loss: outline.loss + points, saving, outline }
}

// `most_saved` has the most that can be saved by losing up to each further number of points.
fn allow_cutting(edit most_saved: List<Int>, card: Card) {
  for points in reverse card.value..most_saved.size {
    most_saved[points] = max(most_saved[points], most_saved[points - card.value] + card.saving)
  }
}

// Works an attempt out again, and then back from its last card to see which ones it cut.
fn Problem.cut_of(self, attempt: Attempt) -> List<Id> {
  var points = attempt.loss - attempt.outline.loss
  var most_saved = List.filled(points + 1, 0), without = List<List<Int>>()
  for at, card in @cards {
    without.push(copy most_saved)
    if not attempt.outline.is_cut[at] { allow_cutting(edit most_saved, card) }
  }

  var ids = List<Id>(), to_save = most_saved[points]
  for at, card in reverse @cards {
    is_chosen = without[at][points] < to_save
    if is_chosen {
      (points, to_save) = (points - card.value, to_save - card.saving)
    }

    if is_chosen or attempt.outline.is_cut[at] { ids.push(card.id) }
  }

  ids
}
