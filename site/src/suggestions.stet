// Every cut that the page suggests is a Suggestion, and no Suggestion has a must in it. So the
// searches that propose them needn't be trusted with that rule.
import ./board { Board }
import ./costing { Feature, Id, ids_of }
import ./savings { Quote, accept, quote }

pub type Suggestion { pub readonly quote: Quote }
  claim every feature in @quote.features { feature.priority != :must }

pub fn as_suggestion(shown: Quote) -> Suggestion? {
  claim match result {
    some(suggestion) => identical(suggestion.quote, shown)
    none => any feature in shown.features { feature.priority == :must }
  }

  if shown.features.any(feature => feature.priority == :must) { return none }
  Suggestion { quote: shown }
}

// The features that a suggestion may cut.
pub fn negotiable(board: Board) -> List<Feature> {
  board.kept().filter(feature => feature.priority != :must)
}

// Suggests cutting these features, apart from any that are musts.
pub fn suggest(board: Board, ids: [Id]) -> Suggestion {
  claim every feature in negotiable(board) {
    if ids.has(feature.id) { result.quote.features.has(feature) }
  }

  claim every feature in result.quote.features { ids.has(feature.id) }
  claim result.quote.total_after(board)
    == board.exact_total_without(result.quote.features.map(it => it.id))

  allowed = negotiable(board).filter(feature => ids.has(feature.id))

  // No must shares an id with a feature that's allowed.
  proof board.ids_are_unique()
  prove every feature in board.features {
    if ids_of(allowed).has(feature.id) { allowed.has(feature) }
  }

  prove every feature in allowed {
    board.kept().has(feature) and ids_of(allowed).has(feature.id)
  }

  found = quote(board, ids_of(allowed))
  prove every feature in found.features {
    board.features.has(feature) and ids_of(allowed).has(feature.id)
  }

  prove every feature in found.features { allowed.has(feature) }
  Suggestion { quote: found }
}

// Returns false, and cuts nothing, if the suggestion is out of date.
pub fn follow(edit board: Board, suggestion: Suggestion) -> Bool {
  // This holds for any budget, and even for a suggestion that was made for some other board.
  claim every feature in (old board).column(:must) { board.kept().has(feature) }
  claim if result {
    (old board).total() - board.total() == suggestion.quote.saving
  }

  claim if not result { identical(board, old board) }

  // It cuts the cards that it names, and no others.
  claim if result {
    identical(board.kept(), (old board).kept_without(suggestion.quote.ids()))
  }

  accept(edit board, suggestion.quote)
}
