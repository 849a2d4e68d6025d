// Every cut or switch that the page suggests is a Suggestion, and no Suggestion has a must in it.
// So the searches that propose them needn't be trusted with that rule.
import ./board { Board }
import ./costing { Feature, Id, exact_design_cost, exact_points, ids_of }
import ./money { Money }
import ./savings { Quote, accept, quote }

// A plan has the `budget` that it was made for. Any other suggestion holds whatever the budget.
pub type Suggestion { pub readonly quote: Quote, pub readonly budget: Money? = none }
  claim every feature in @quote.cuts { feature.priority != :must }
  claim every feature in @quote.switches { feature.priority != :must }

pub fn as_suggestion(shown: Quote) -> Suggestion? {
  claim match result {
    some(suggestion) => identical(suggestion.quote, shown)
    none => any feature in shown.cuts + shown.switches { feature.priority == :must }
  }

  if (shown.cuts + shown.switches).any(feature => feature.priority == :must) { return none }
  Suggestion { quote: shown }
}

pub fn Suggestion.only_for(self, budget: Money) -> Suggestion { Suggestion { ..self, budget } }

pub fn Suggestion.suits(self, budget: Money) -> Bool { @budget is none or @budget == budget }

pub fn is_negotiable(feature: Feature) -> Bool { not feature.is_cut and feature.priority != :must }

// The features that a suggestion may cut or switch.
pub fn negotiable(board: Board) -> List<Feature> {
  board.kept().filter(feature => feature.priority != :must)
}

// Suggests cutting these features and switching those, apart from any that are musts.
pub fn suggest(board: Board, cuts: [Id], switches: [Id] = []) -> Suggestion {
  claim every feature in negotiable(board) {
    if cuts.has(feature.id) { result.quote.cuts.has(feature) }
  }

  claim every feature in result.quote.cuts { cuts.has(feature.id) }
  claim identical(
    result.quote.outcome(board),
    board.features.map(it => if is_negotiable(it) { it.after(cuts, switches) } else { it }),
  )
  claim result.quote.total_after(board)
    == exact_design_cost(result.quote.outcome(board), board.groundwork)
  claim result.quote.value_lost()
    == exact_points(board.features) - exact_points(result.quote.outcome(board))
  claim result.quote.lists_all_it_frees(board)
  claim if switches.is_empty() {
    result.quote.switches.is_empty()
      and result.quote.total_after(board)
        == board.exact_total_without(result.quote.cuts.map(it => it.id))
  }

  (to_cut, to_switch) = (allowed(board, cuts), allowed(board, switches))
  found = quote(board, to_cut, switches: to_switch)
  prove every card in board.features {
    identical(
      card.after(to_cut, to_switch),
      if is_negotiable(card) { card.after(cuts, switches) } else { card },
    )
  }

  proof map_same(
    board.features,
    it => it.after(to_cut, to_switch),
    it => if is_negotiable(it) { it.after(cuts, switches) } else { it },
  )
  prove every card in found.cuts { board.features.has(card) and to_cut.has(card.id) }
  prove every card in found.switches { board.features.has(card) and to_switch.has(card.id) }
  Suggestion { quote: found }
}

fn allowed(board: Board, ids: [Id]) -> List<Id> {
  claim every card in board.features {
    result.has(card.id) == (is_negotiable(card) and ids.has(card.id))
  }

  claim if ids.is_empty() { result.is_empty() }

  cards = negotiable(board).filter(feature => ids.has(feature.id))

  // No must shares an id with a feature that's allowed.
  proof board.ids_are_unique()
  prove every card in board.features { ids_of(cards).has(card.id) == cards.has(card) }
  ids_of(cards)
}

// Returns false, and changes nothing, if the suggestion is out of date.
pub fn follow(edit board: Board, suggestion: Suggestion) -> Bool {
  // Each must stays, in the version that it had. This holds for any budget, and even for a
  // suggestion that was made for some other board.
  claim every feature in (old board).column(:must) { board.kept().has(feature) }
  claim if result {
    (old board).total() - board.total() == suggestion.quote.saving
  }

  claim if not result { identical(board, old board) }

  // No card goes for the sake of a budget that the board no longer has.
  claim if suggestion.budget is some(budget) and budget != old board.budget { not result }

  // It cuts and switches the cards that it names, and no others.
  claim if result {
    identical(board.features, suggestion.quote.outcome(old board))
  }

  // The groundwork that it frees is no longer charged, whatever the board has become since.
  claim if result {
    every work in suggestion.quote.freed {
      every card in board.features { not card.relies_on(work.id) }
    }
  }

  // It restores no card, and switches none back.
  claim board.features.size == old board.features.size and every at, was in old board.features {
    (board.features[at].is_cut or not was.is_cut)
      and (board.features[at].is_switched or not was.is_switched)
  }

  suggestion.suits(board.budget) and accept(edit board, suggestion.quote)
}
