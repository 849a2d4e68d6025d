import ./samples { feature }

test "a dropped card lands in its gap, and the others keep their order, whatever order was saved" (
  saved: List<u8>,
  dropped: u8,
  gap: u8,
) {
  cards = List.filled_by(5, at => feature("f{at}", :could, 1, 1))
  shown = in_cut_order(cards, saved.map(at => "f{at % 8}"))
  id = cards[Int(dropped) % 5].id
  others = ids_of(shown).filter(other => other != id)
  at = Int(gap) % 5
  order = order_after_drop(shown, id, others.get(at))
  expect ids_of(in_cut_order(cards, order)) == others[..at] + [id] + others[at..]
}
