// Looks for a mix that loses less than a known one, on a board too tangled to search in full.
// plans.stet says where this comes in making a plan.
//
// Once it's settled which shared groundwork to drop, the best mix is quick to find: it gives up
// the versions that need that groundwork, and then the others that save most for their points.
// So this changes the groundwork a step at a time, always from the best attempt that it hasn't yet
// left.
import ./board { Board }
import ./costing { Feature, Groundwork, Id, Treatment, design_cost, max_value }
import ./drafts { Mix, may_treat }
import ./savings { Quote }
import ./suggestions { is_negotiable, negotiable }

// Roughly how many sums it may do. It runs after every change.
const max_work = 40_000_000

// What making an outline counts as, in sums for each card, since it reads each need of each option.
// It's a rough weight. Without it, steps to outlines that have been seen would take time and count
// for nothing. Changing it moves where a long search stops, and so may change a plan.
const outline_work = 10

// The way to a better mix may lead through worse ones, so those this near the best are ranked too.
const detour = 2 * max_value

// One way to treat a card. `saving` counts only the groundwork that no other card may use, and
// `needs` has the positions of the shared pieces.
data Option { treatment: Treatment, loss: Int, saving: Int, needs: List<Int> }

// A should or a could. Its options run from leaving it to cutting it, which is always open.
data Candidate { id: Id, options: List<Option> }

// `pieces` has the costs of the shared groundwork. `excess` is what would have to be saved if it
// were all built.
data Problem { candidates: List<Candidate>, pieces: List<Int>, excess: Int }

// The pieces that are dropped, by position, and what's lost and saved by the mildest options that
// are still open. An option is open if it needs no piece that's dropped.
data Outline { is_dropped: List<Bool>, loss: Int, saving: Int }

// The least that an outline loses, once enough else is given up to fit, and what that saves.
data Attempt { outline: Outline, loss: Int, saving: Int }

// Returns none if it finds no mix that fits and loses less than `known`.
pub fn reworked(board: Board, known: Quote) -> Mix? {
  shared = board.groundwork.filter(work => is_shared(board, work))
  problem = Problem(board, shared)
  left = board.after(known.cut_ids(), known.switch_ids())
  is_dropped = shared.map(work => not left.any(card => card.relies_on(work.id)))
  var best = problem.attempt(problem.outline(is_dropped), known.value_lost())
  var waiting = Heap.of([copy best], is_better), seen = Set.of([is_dropped]), work = 0
  while work < max_work and waiting.pop(is_better) is some(from) {
    for step in problem.steps_from(from.outline) {
      if work >= max_work { break }
      outline = problem.outline(step)
      work += outline_work * problem.candidates.size
      if not seen.add(outline.is_dropped) { continue }

      max_loss = best.loss + detour
      work += problem.candidates.size * max(max_loss - outline.loss, 0)
      attempt = problem.attempt(outline, max_loss)
      if is_better(attempt, best) { best = copy attempt }
      waiting.push(attempt, is_better)
    }
  }

  if best.loss < known.value_lost() { problem.mix_of(best) } else { none }
}

fn is_better(a: Attempt, b: Attempt) -> Bool { (a.loss, -a.saving) < (b.loss, -b.saving) }

// It costs something, no must needs it, and several cards may.
fn is_shared(board: Board, work: Groundwork) -> Bool {
  work.cost > 0
    and not work.is_needed_by(board.column(:must))
    and board.features.count(card => is_negotiable(card) and card.may_use(work.id)) >= 2
}

fn Problem.new(board: Board, shared: [Groundwork]) -> Problem {
  (musts, kept) = (board.column(:must), board.kept())
  own = board.groundwork.filter(work => not work.is_needed_by(musts) and not shared.has(work))
  candidates = negotiable(board).map(card => Candidate {
    id: card.id,
    options: Treatment.all
      .filter(it => may_treat(card, it))
      .map(it => Option(card, it, own, shared)),
  })

  unbuilt = shared.filter(work => not work.is_needed_by(kept)).sum(work => work.cost)
  Problem {
    candidates,
    pieces: shared.map(work => Int(work.cost)),
    excess: board.total() + unbuilt - board.budget,
  }
}

fn Option.new(
  card: Feature,
  treatment: Treatment,
  own: [Groundwork],
  shared: [Groundwork],
) -> Option {
  treated = card.treated(treatment)
  Option {
    treatment,
    loss: card.points() - treated.points(),
    saving: design_cost([card], own) - design_cost([treated], own),
    needs: positions(shared, work => treated.relies_on(work.id)),
  }
}

fn Option.is_open(self, is_dropped: [Bool]) -> Bool { not @needs.any(at => is_dropped[at]) }

fn Candidate.mildest(self, is_dropped: [Bool]) -> Int {
  @options.find_where(option => option.is_open(is_dropped)) else panic("a card can always be cut")
}

fn positions<T>(items: [T], is_wanted: fn(T) -> Bool) -> List<Int> {
  var found = List<Int>()
  for at, item in items {
    if is_wanted(item) { found.push(at) }
  }

  found
}

// The outline drops these pieces, and any others that no open option needs. Dropping those others
// closes no more options.
fn Problem.outline(self, is_dropped: [Bool]) -> Outline {
  var is_unneeded = List.filled(@pieces.size, true), loss = 0, saving = 0
  for candidate in @candidates {
    mildest = candidate.options[candidate.mildest(is_dropped)]
    (loss, saving) = (loss + mildest.loss, saving + mildest.saving)
    for option in candidate.options {
      if not option.is_open(is_dropped) { continue }
      for need in option.needs { is_unneeded[need] = false }
    }
  }

  for at, cost in @pieces {
    if is_unneeded[at] { saving += cost }
  }

  Outline { is_dropped: is_unneeded, loss, saving }
}

// A step drops one more piece, or builds all that one of the closed options needs.
fn Problem.steps_from(self, outline: Outline) -> List<List<Bool>> {
  var steps = List<List<Bool>>()
  for at in positions(outline.is_dropped, is_dropped => not is_dropped) {
    var is_dropped = copy outline.is_dropped
    is_dropped[at] = true
    steps.push(is_dropped)
  }

  for candidate in @candidates {
    for option in candidate.options {
      if option.is_open(outline.is_dropped) { continue }
      var is_dropped = copy outline.is_dropped
      for need in option.needs { is_dropped[need] = false }
      steps.push(is_dropped)
    }
  }

  steps
}

// An outline that can't fit within `max_loss` points is given a loss of more than that.
fn Problem.attempt(self, take outline: Outline, max_loss: Int) -> Attempt {
  var most_saved = List.filled(max(max_loss - outline.loss, 0) + 1, outline.saving)
  for candidate in @candidates { allow_harsher(edit most_saved, candidate, outline) }

  points = most_saved.partition_point(saving => saving < @excess)
  saving = most_saved[min(points, most_saved.size - 1)]
  Attempt { loss: outline.loss + points, saving, outline }
}

// `most_saved` has the most that can be saved by losing up to each further number of points. This
// lets the card take any one open option in place of its mildest.
fn allow_harsher(edit most_saved: List<Int>, candidate: Candidate, outline: Outline) {
  at = candidate.mildest(outline.is_dropped)
  (mildest, without) = (candidate.options[at], copy most_saved)
  for option in candidate.options[at + 1..] {
    if not option.is_open(outline.is_dropped) { continue }
    (loss, saving) = (option.loss - mildest.loss, option.saving - mildest.saving)
    for points in loss..most_saved.size {
      most_saved[points] = max(most_saved[points], without[points - loss] + saving)
    }
  }
}

// Works an attempt out again, and then back from its last card to see which option each one took.
fn Problem.mix_of(self, attempt: Attempt) -> Mix {
  outline = attempt.outline
  var points = attempt.loss - outline.loss
  var most_saved = List.filled(points + 1, 0), without = List<List<Int>>()
  for candidate in @candidates {
    without.push(copy most_saved)
    allow_harsher(edit most_saved, candidate, outline)
  }

  var mix = Mix { cuts: [] }, to_save = most_saved[points]
  for at, candidate in reverse @candidates {
    mildest = candidate.options[candidate.mildest(outline.is_dropped)]
    for option in candidate.options {
      if not option.is_open(outline.is_dropped) { continue }
      (points_left, still_to_save) =
        (points - option.loss + mildest.loss, to_save - option.saving + mildest.saving)
      if points_left < 0 or without[at][points_left] < still_to_save { continue }

      (points, to_save) = (points_left, still_to_save)
      if option.treatment == :cut { mix.cuts.push(candidate.id) }
      if option.treatment == :switch { mix.switches.push(candidate.id) }
      break
    }
  }

  mix
}
