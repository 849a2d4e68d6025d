// What the forms for a feature and for groundwork have in common.
import router
import unicode
import widgets/dialog
import ./board { Refusal, is_same_name }
import ./costing { Name }
import ./money { parse_money }
import ./parts { Part }

pub var forms_opened = 0

// Escape, a stray click outside or leaving the page asks first, if it would lose what has been
// typed.
pub view FormDialog(title: Str, is_changed: Bool, on.close, children: view()) {
  task appear { @forms_opened += 1 }

  task guard_typing {
    run while is_changed

    await router.ask_before_leaving("Discard your changes?")
  }

  action dismiss() {
    skip if running

    if is_changed
        and not await dialog.confirm(
          "Discard your changes?",
          accept: "Discard",
          decline: "Keep editing",
        ) {
      return
    }

    await on.close()
  }

  <dialog.Dialog aria-label={title} class="form-dialog" on.close={dismiss()}>
    <h2>{title}</h2>
    children()
  </dialog.Dialog>
}

pub view TextField(label: Str, edit text: Text, problem: Text?, ...input) {
  <div class="field">
    <label>
      {label} <input autocomplete="off" aria-invalid={problem is not none} value={edit @text} .../>
    </label>
    if problem is some(message) { <small class="danger" role="alert">{message}</small> }
  </div>
}

fn explain(refusal: Refusal) -> Text {
  match refusal {
    :name_is_taken => "That name is already on the board."
    :unknown_groundwork => "Some groundwork that it needs is no longer on the board."
    :part_is_taken => "Something else has just taken that part of the drawing."
    :deleted => "This has been deleted since you opened it, so it wasn't saved."
    :fallback_is_worth_more(name, value, full_value) =>
      "A fallback can't be worth more than the full version. "
        + "{name} is worth {value} and the full version {full_value}, so this wasn't saved."
    :fallback_is_gone =>
      "The fallback has been removed since you opened this, so nothing was saved. "
        + "Remove it here too to save your other changes."
  }
}

// Says why the form's last save was refused, or else that what it edits has changed under it.
pub view FormNotice(refusal: Refusal?, is_stale: Bool) {
  if refusal is some(reason) {
    <p class="alert danger" role="alert" tabindex="-1">{explain(reason)}</p>
  } else if is_stale {
    <p class="alert warning" role="status">
      "This has changed since you opened it. Only what you edit here will be saved."
    </p>
  }
}

// The last button submits the form.
pub view FormFooter(save_label: Str, can_delete: Bool, on.delete, on.cancel) {
  <footer>
    if can_delete {
      <button type="button" class="ghost delete" on.click={on.delete()}>"Delete"</button>
    }
    <button type="button" on.click={on.cancel()}>"Cancel"</button>
    <button class="primary">{save_label}</button>
  </footer>
}

// `taken` has the parts that the others of its kind stand for.
pub view PartField(edit part: Part?, is_groundwork: Bool, taken: [Part]) {
  <label>
    "In the drawing"
    <select value={edit @part}>
      <option value="">"Not drawn"</option>
      for choice in Part.all {
        if choice.is_groundwork == is_groundwork and (choice == @part or not taken.has(choice)) {
          <option value={choice.name}>{choice.label}</option>
        }
      }
    </select>
  </label>
}

// `taken` has the names of the others of its kind.
pub fn name_problem(typed: Str, taken: [Name]) -> Text? {
  name = unicode.trim(typed)
  if name.is_blank() { return "Give it a name." }
  if taken.any(other => is_same_name(other, name)) { return explain(:name_is_taken) }

  none
}

pub fn cost_problem(typed: Str) -> Text? {
  if parse_money(typed) is none { "Write a whole amount, like 450,000 or 1.2m." } else { none }
}
