// All that's kept about a board. It's what is saved and downloaded, and what Undo goes back to.
import ./board { Board }
import ./costing { Column, Feature, Id, ids_of }

// `repairs` has a sentence for each fault that was mended, until someone has checked it.
// `cut_order` is the order in which Cut shows its cards. It's kept apart from the board's own
// order, where a cut card holds the rank that Restore gives back.
pub data BoardState { board: Board, repairs: List<Text> = [], cut_order: List<Id> = [] }

// A column's cards, from the top.
pub fn BoardState.stacked_in(self, column: Column) -> List<Feature> {
  cards = @board.column(column)
  if column == :cut { in_cut_order(cards, @cut_order) } else { cards }
}

// Puts a card in a column, just above the card `before`, or else at the bottom.
pub fn BoardState.move(edit self, id: Id, column: Column, before: Id?) {
  @board.move(id, column, before)
  if column == :cut { @cut_order = order_after_drop(@stacked_in(:cut), id, before) }
}

// Cards that haven't been placed by hand come last, in the order that they're given.
fn in_cut_order(cards: [Feature], order: [Id]) -> List<Feature> {
  claim is_permutation(result, cards)

  cards.sorted_by(card => order.find(card.id) else order.size)
}

// The order once a card is dropped among those that are shown, above `before` or else at the
// bottom.
fn order_after_drop(shown: [Feature], id: Id, before: Id?) -> List<Id> {
  var order = ids_of(shown).filter(other => other != id)
  order.insert(order.find_where(other => other == before) else order.size, id)
  order
}
