// A busy page queues presses, and the browser then aims them at whatever has come to be under the
// pointer. So a press on a control counts only if it began once the screen had shown the last
// change.
import browser
import widgets/toasts
import ./session

const controls = "button, [type=checkbox], .sortable-row"

// The toolbar's buttons never move, and a tab changes nothing.
const takes_every_press = ".tools > button, [role=tab]"

// When the screen caught up, on the clock of events. It's none while the screen is behind.
var shown_at: F64? = 0.0

// A pointer's press is called off if it began too early, or if the cards change under it.
type Press = counts | called_off

var pointer_press: Press? = none

// Call this for any change that moves a control or alters what it does. The board's are heard here.
pub action note_change() {
  restart if running

  @shown_at = none
  await next_draw()

  // A frame begins before it's painted, so the change is on screen only as the next one begins.
  for _ in 0..2 { _ = await Window.next_frame() }
  @shown_at = Event("shown").time_stamp
}

task follow_the_board {
  restart on session.opened

  note_change()
}

// A new budget doesn't call a press off, since it's entered by the press that leaves its field.
task follow_the_cards {
  restart on session.board.features, session.board.groundwork

  if @pointer_press is not none { @pointer_press = :called_off }
}

// These listeners come before every handler on the page, including any that's added later.
pub fn guard(page: HTMLElement) {
  page.on_pointerdown(press => {
    @pointer_press = if is_early(press) { :called_off } else { :counts }
    if is_early(press) and is_guarded(press) { press.stop_propagation() }
  }, capture: true)

  // Space clicks a button only as it's let go, which may be after the screen has caught up.
  page.on_keydown(press => if press.key == " " and is_early(press) { refuse(press) }, capture: true)

  page.on_click(press => {
    // A key's click has no count, and a screen reader's may have no press before it.
    match if press.detail > 0 { @pointer_press.take() } else { none } {
      some(:counts) => {}
      some(:called_off) => refuse(press)
      none => if is_early(press) { refuse(press) }
    }
  }, capture: true)
}

fn is_early(press: Event) -> Bool { press.time_stamp < (@shown_at else return true) }

fn is_guarded(press: Event) -> Bool {
  target = press.target_element else return false
  target.closest(controls) is not none and target.closest(takes_every_press) is none
}

fn refuse(press: Event) {
  if not is_guarded(press) { return }
  press.stop_propagation()
  press.prevent_default()
  toasts.show("The page had just changed, so that press did nothing.", kind: :warning)
}
