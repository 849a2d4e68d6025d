// A draft of a plan is all the board's cards, in order, as the plan would leave them. This makes a
// draft from what a search proposes, and improves it until no one or two of its cards could do
// better. plans.stet says where this comes in making a plan.
import ./board { Board }
import ./costing {
  Feature, Groundwork, Id, Treatment, design_cost, design_cost_is_outlay_and_dues,
  exact_design_cost, exact_points, ids_of,
}
import ./funding { exact_musts_total, musts_and_free_cards_cost_the_musts }
import ./suggestions { Suggestion, is_negotiable, suggest }

part proofs/drafts

// The cards to cut, and those to switch to their fallbacks. A card that's in both is cut.
pub data Mix { cuts: List<Id>, switches: List<Id> = [] }

// A plan may cut or switch only a should or a could that's in the design.
pub fn may_treat(card: Feature, treatment: Treatment) -> Bool {
  match treatment {
    :leave => true
    :switch => is_negotiable(card) and card.can_fall_back()
    :cut => is_negotiable(card)
  }
}

pub spec fn is_draft_of(board: Board, draft: [Feature]) -> Bool {
  draft.size == board.features.size and every at, card in board.features {
    any treatment: Treatment {
      may_treat(card, treatment) and identical(draft[at], card.treated(treatment))
    }
  }
}

pub spec fn fits(board: Board, draft: [Feature]) -> Bool {
  exact_design_cost(draft, board.groundwork) <= board.budget
}

fn treatment_of(card: Feature, drafted: Feature) -> Treatment {
  if drafted.is_cut != card.is_cut { return :cut }
  if drafted.is_switched != card.is_switched { :switch } else { :leave }
}

// Leaving a card is milder than switching it, which is milder than cutting it.
pub fn is_milder(treatment: Treatment, card: Feature, drafted: Feature) -> Bool {
  may_treat(card, treatment) and Int(treatment) < Int(treatment_of(card, drafted))
}

// The design would cost more than `limit` if any one card were treated more mildly.
pub spec fn are_all_needed(board: Board, draft: [Feature], limit: Int) -> Bool {
  draft.size == board.features.size and every at, card in board.features {
    every treatment: Treatment {
      if is_milder(treatment, card, draft[at]) {
        exact_design_cost(draft.with_item_at(at, card.treated(treatment)), board.groundwork) > limit
      }
    }
  }
}

// Treating one or two cards differently never gives a draft that fits and keeps more points.
pub spec fn no_two_cards_do_better(board: Board, draft: [Feature]) -> Bool {
  draft.size == board.features.size and every at, card in board.features {
    every treatment: Treatment {
      if may_treat(card, treatment) {
        every other in 0..draft.size {
          keeps_no_more(
            board,
            draft.with_item_at(at, card.treated(treatment)),
            other,
            exact_points(draft),
          )
        }
      }
    }
  }
}

// However this card is treated, the draft is over budget or has no more than these points.
spec fn keeps_no_more(board: Board, draft: [Feature], at: Int, points: Int) -> Bool {
  require 0 <= at < draft.size and draft.size == board.features.size

  card = board.features[at]
  every treatment: Treatment {
    if may_treat(card, treatment) and fits(board, draft.with_item_at(at, card.treated(treatment))) {
      exact_points(draft.with_item_at(at, card.treated(treatment))) <= points
    }
  }
}

pub fn points_of(draft: [Feature]) -> Int {
  claim result == exact_points(draft)

  draft.sum(card => card.points())
}

// The draft of a mix, which passes over the musts.
pub fn drafted(board: Board, mix: Mix) -> List<Feature> {
  claim is_draft_of(board, result)

  board.features.map(card => if is_negotiable(card) {
    card.after(mix.cuts, mix.switches)
  } else {
    card
  })
}

pub fn suggestion_of(board: Board, draft: [Feature]) -> Suggestion {
  proved require is_draft_of(board, draft)
  claim identical(result.quote.outcome(board), draft)
  claim result.quote.total_after(board) == exact_design_cost(draft, board.groundwork)
  claim result.quote.value_lost() == exact_points(board.features) - exact_points(draft)

  cuts = ids_of(draft.filter(card => card.is_cut))
  switches = ids_of(draft.filter(card => card.is_switched))
  proof a_draft_is_told_by_its_ids(board, draft, cuts, switches)
  suggest(board, cuts, switches: switches)
}

// Drafts the proposed cuts and switches, less those that the money left over would pay for.
pub fn trimmed(board: Board, proposed: Mix) -> List<Feature> {
  proved require exact_musts_total(board) <= board.budget
  claim is_draft_of(board, result) and fits(board, result)

  // A proposal isn't trusted to fit. If it doesn't, this starts from just the musts.
  var draft = drafted(board, proposed)
  if design_cost(draft, board.groundwork) > board.budget {
    draft = board.features.map(card => if is_negotiable(card) { card.treated(:cut) } else { card })
    proof musts_and_free_cards_cost_the_musts(board, draft)
  }

  with_cards_put_back(board, draft)
}

// A search that's cut short can leave a lot. The cards that cost least for their value go first.
fn with_cards_put_back(board: Board, take draft: List<Feature>) -> List<Feature> {
  proved require is_draft_of(board, draft) and fits(board, draft)
  claim is_draft_of(board, result) and fits(board, result)
  claim exact_points(result) >= exact_points(old draft)

  cards = board.features
  queue = List
    .filled_by(cards.size, at => at)
    .sorted_by(at => cards[at].cost_in_use() / cards[at].value_in_use())
  for at in queue {
    if treatment_of(cards[at], draft[at]) == :leave { continue }
    was = replace(edit draft[at], cards[at])
    if design_cost(draft, board.groundwork) > board.budget { draft[at] = was }
  }

  draft
}

// Each round keeps more points than the one before, or as many with fewer switches, so they end.
pub fn settled(board: Board, take draft: List<Feature>) -> List<Feature> {
  proved require is_draft_of(board, draft) and fits(board, draft)
  claim is_draft_of(board, result) and fits(board, result)
  claim exact_points(result) >= exact_points(old draft)
  claim are_all_needed(board, result, board.budget) and no_two_cards_do_better(board, result)

  loop {
    better = improved(board, draft) else return draft
    draft = with_cards_put_back(board, better)
  }
}

// A draft can only be bettered by treating some card more mildly, so this tries each way to.
fn improved(board: Board, draft: [Feature]) -> List<Feature>? {
  proved require is_draft_of(board, draft)
  claim match result {
    some(better) => is_draft_of(board, better)
      and fits(board, better)
      and exact_points(better) >= exact_points(draft)
    none => are_all_needed(board, draft, board.budget) and no_two_cards_do_better(board, draft)
  }

  for at in 0..draft.size {
    // No card so far can be treated more mildly, even with the help of one other.
    invariant every done in 0..at {
      every treatment: Treatment { is_no_help(board, draft, done, treatment) }
    }

    if eased(board, draft, at, :leave) is some(better) { return better }
    if eased(board, draft, at, :switch) is some(better) { return better }
  }

  proof only_easing_can_better(board, draft)
  none
}

// Treats one card more mildly, if that fits or can be made to by treating one more differently.
fn eased(board: Board, draft: [Feature], at: Int, treatment: Treatment) -> List<Feature>? {
  proved require is_draft_of(board, draft) and 0 <= at < draft.size
  claim match result {
    some(better) => is_draft_of(board, better)
      and fits(board, better)
      and exact_points(better) >= exact_points(draft)
    none => is_no_help(board, draft, at, treatment)
  }

  if not is_milder(treatment, board.features[at], draft[at]) { return none }
  var tried: List<Feature> = draft
  tried[at] = board.features[at].treated(treatment)
  gain = tried[at].points() - draft[at].points()
  prove gain >= 0 and exact_points(tried) == exact_points(draft) + gain
  excess = design_cost(tried, board.groundwork) - board.budget
  if excess <= 0 { return tried }

  for place, card in board.features {
    invariant every done in 0..place { keeps_no_more(board, tried, done, exact_points(draft)) }

    other =
      Treatment.all.first_where(it => pays_for(board, tried, place, it, gain, excess)) else continue
    tried[place] = card.treated(other)
    return tried
  }

  none
}

// Treating this card so saves `excess`. It also has to lose less than `gain`, or else put the card
// back as it was, which can save money if it was switched.
fn pays_for(
  board: Board,
  draft: [Feature],
  at: Int,
  treatment: Treatment,
  gain: Int,
  excess: Int,
) -> Bool {
  card = board.features[at]
  if not may_treat(card, treatment) or treatment == treatment_of(card, draft[at]) { return false }
  other = card.treated(treatment)
  (treatment == :leave or draft[at].points() - other.points() < gain)
    and saving_from(draft, at, other, board.groundwork) >= excess
}

// What putting `other` in a card's place would save. There are thousands of these to try, and this
// is far quicker than a whole new total for each.
fn saving_from(draft: [Feature], at: Int, other: Feature, groundwork: [Groundwork]) -> Int {
  proved require 0 <= at < draft.size
  claim result
    == exact_design_cost(draft, groundwork)
      - exact_design_cost(draft.with_item_at(at, other), groundwork)

  proof replacing_a_card(draft, at, other, groundwork)
  cost_in_place(draft, at, draft[at], groundwork) - cost_in_place(draft, at, other, groundwork)
}

// What a card in this place adds to the cost of all the others.
fn cost_in_place(draft: [Feature], at: Int, card: Feature, groundwork: [Groundwork]) -> Int {
  claim result == card.outlay() + groundwork.sum(work => sole_charge(work, draft, at, card))

  card.outlay() + groundwork.sum(work => sole_charge(work, draft, at, card))
}

fn sole_charge(work: Groundwork, draft: [Feature], at: Int, card: Feature) -> Int {
  is_alone = card.relies_on(work.id)
    and every place, other in draft { place == at or not other.relies_on(work.id) }
  if is_alone { work.cost } else { 0 }
}
