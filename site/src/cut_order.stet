// The order in which Cut shows its cards. It's kept apart from the board's own order, where a cut
// card holds the rank that Restore gives back.
import ./costing { Feature, Id, ids_of }

// Cards that haven't been placed by hand come last, in the order that they're given.
pub fn in_cut_order(cards: [Feature], order: [Id]) -> List<Feature> {
  claim is_permutation(result, cards)

  cards.sorted_by(card => order.find(card.id) else order.size)
}

// The order once a card is dropped among those that are shown, above `before` or else at the
// bottom.
pub fn order_after_drop(shown: [Feature], id: Id, before: Id?) -> List<Id> {
  var order = ids_of(shown).filter(other => other != id)
  order.insert(order.find_where(other => other == before) else order.size, id)
  order
}
