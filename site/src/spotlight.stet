// The cuts and switches that someone is pointing at, whose features light up wherever they're
// drawn.
import ./costing { Id }
import ./savings { Quote }
import ./session

var pointed_at: Quote? = none

pub fn shine_on(cut: Quote) { @pointed_at = cut }

pub fn turn_off() { @pointed_at = none }

pub fn is_on_feature(id: Id) -> Bool {
  is_on_switch(id) or (@pointed_at is some(cut) and cut.features.any(feature => feature.id == id))
}

pub fn is_on_switch(id: Id) -> Bool {
  @pointed_at is some(cut) and cut.switched.any(feature => feature.id == id)
}

pub fn is_on_groundwork(id: Id) -> Bool {
  @pointed_at is some(cut) and cut.freed.any(work => work.id == id)
}

// A suggestion that's followed disappears without the pointer ever leaving it.
task forget_after_a_change {
  restart on session.board

  turn_off()
}
