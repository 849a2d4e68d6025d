// The cuts and switches that someone is pointing at, whose features light up wherever they're
// drawn.
import ./costing { Id }
import ./savings { Quote }
import ./session

var pointed_at: Quote? = none

pub fn shine_on(quote: Quote) { @pointed_at = quote }

pub fn turn_off() { @pointed_at = none }

// A box that shines on its quote while the pointer or the focus is in it.
pub view Source(quote: Quote, children: view(), ...div) {
  <div
    on.pointerenter={shine_on(quote)}
    on.pointerleave={turn_off()}
    on.focusin={shine_on(quote)}
    on.focusout={turn_off()}
    ...
  >
    children()
  </div>
}

pub fn is_on_feature(id: Id) -> Bool {
  is_on_switch(id) or (@pointed_at is some(quote) and quote.cuts.any(feature => feature.id == id))
}

pub fn is_on_switch(id: Id) -> Bool {
  @pointed_at is some(quote) and quote.switches.any(feature => feature.id == id)
}

pub fn is_on_groundwork(id: Id) -> Bool {
  @pointed_at is some(quote) and quote.freed.any(work => work.id == id)
}

// A suggestion that's followed disappears without the pointer ever leaving it.
task forget_after_a_change {
  restart on session.board

  turn_off()
}
