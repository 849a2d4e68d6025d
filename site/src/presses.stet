// Decides whether a press counts. A control should do what it showed as the press began, and two
// things can get in the way of that.
//
// - A busy page queues presses, and the browser then aims them at whatever has come to be under the
//   pointer. So `guard` lets a press through only if it began once the screen had shown the last
//   change, and the cards haven't changed since.
// - A press that leaves the Budget field enters what's typed there, so it can change a plan by
//   itself. `FollowButton` hands on the plan that was shown, which is then refused as out of date.
//
// A new button or tick is guarded as it is, and has more to do only in these cases.
//
// - If it moves other controls, or alters what they do, by a var of its own, add that var to
//   `wait_for_the_screen`.
// - If it never moves and is safe to press unseen, as Undo is, give it `data-press="always"`.
// - If its suggestion depends on the budget, make it a `FollowButton`.
//
// A list whose rows can be dragged has `data-press="rows"`, which guards the whole of each row.
import browser
import widgets/toasts
import ./advice
import ./changes
import ./form_parts
import ./session
import ./suggestions { Suggestion }
import ./trial

// A list's hidden row is the gap for a card that's being dragged.
const controls = "button, [type=checkbox], [data-press=rows] > :not([aria-hidden])"

// A tab changes only which suggestions are shown.
const takes_every_press = "[data-press=always], [role=tab]"

// When the screen caught up, on the clock of events. It's none while the screen is behind.
var shown_at: F64? = 0.0

// A pointer's press is called off if it began too early, or if the cards change under it.
type Press = counts | called_off

var pointer_press: Press? = none

// These are all the changes that a press has to wait for.
task wait_for_the_screen {
  restart on session.state, trial.ticked, advice.topic, form_parts.forms_opened

  @shown_at = none
  await next_draw()

  // A frame begins before it's painted, so the change is on screen only as the next one begins.
  for _ in 0..2 { _ = await Window.next_frame() }
  @shown_at = Event("shown").time_stamp
}

// A new budget doesn't call a press off, since it's entered by the press that leaves its field.
task call_off_if_the_cards_change {
  restart on session.board.features, session.board.groundwork

  if @pointer_press is not none { @pointer_press = :called_off }
}

// These listeners come before every handler on the page, including any that's added later.
pub fn guard(page: HTMLElement) {
  page.on_pointerdown(press => {
    @pointer_press = if is_early(press) { :called_off } else { :counts }
    if is_early(press) and is_guarded(press) { press.stop_propagation() }
  }, capture: true)

  // Space clicks a button only as it's let go, which may be after the screen has caught up.
  page.on_keydown(press => if press.key == " " and is_early(press) { refuse(press) }, capture: true)

  page.on_click(press => {
    // A key's click has no count, and a screen reader's may have no press before it.
    match if press.detail > 0 { @pointer_press.take() } else { none } {
      some(:counts) => {}
      some(:called_off) => refuse(press)
      none => if is_early(press) { refuse(press) }
    }
  }, capture: true)
}

fn is_early(press: Event) -> Bool { press.time_stamp < (@shown_at else return true) }

fn is_guarded(press: Event) -> Bool {
  target = press.target_element else return false
  target.closest(controls) is not none and target.closest(takes_every_press) is none
}

fn refuse(press: Event) {
  if not is_guarded(press) { return }
  press.stop_propagation()
  press.prevent_default()
  toasts.show("The page had just changed, so that press did nothing.", kind: :warning)
}

// Follows the suggestion that was shown as the press began, though another may be in its place now.
//
// Only a plan needs this, and a group has it by sharing a plan's markup. A card, the tray and the
// table use plain buttons, since a new budget neither changes their suggestions nor takes them
// away.
pub view FollowButton(suggestion: Suggestion, children: view(), ...button) {
  var pressed: Suggestion? = none

  // `summary.BudgetField` enters what's typed as it loses the focus, which can move this button or
  // remove it. So the button takes the focus at the click, and not as the press begins.
  <button
    on.mousedown.prevent={@pressed = suggestion}
    on.keydown={
      if not event.repeat {
        @pressed = if event.key == " " { suggestion } else { none }
      }
    }
    on.click={
      shown = @pressed.take() else suggestion
      event_of(event.handle)?.target_element?.as<HTMLElement>()?.focus()
      follow_after_budget(shown)
    }
    ...
  >
    children()
  </button>
}

// The Budget field hears that it has been left only once the click's handler is over.
action follow_after_budget(shown: Suggestion) {
  queue if running

  await next_draw()
  changes.follow(shown)
}
