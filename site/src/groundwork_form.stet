// The form that adds or changes a piece of groundwork.
import page
import unicode
import ./costing { Groundwork, Id, Name }
import ./form_parts { FormDialog, TextField, cost_problem, name_problem }
import ./money { parse_money }
import ./session

// `original` is none for new groundwork.
pub view GroundworkForm(original: Groundwork?, on.saved: Id, on.close) {
  var name: Text = original?.name else ""
  var cost = if original is some(work) { session.amount(work.cost) } else { "" }
  var first_entries = (@name, @cost)
  var was_sent = false

  live other_names =
    session.board.groundwork.filter(work => work.id != original?.id).map(work => work.name)
  live name_error = name_problem(@name, @other_names)

  fn save() {
    @was_sent = true
    if @name_error is not none { return }
    work = Groundwork {
      id: original?.id else page.uuid(),
      name: Name.of(unicode.trim(@name)) else return,
      cost: parse_money(@cost) else return,
      part: original?.part,
    }

    session.save_groundwork(work)
    on.saved(work.id)
    on.close()
  }

  <FormDialog
    title={if original is none { "Add groundwork" } else { "Edit groundwork" }}
    is_changed={(@name, @cost) != @first_entries}
    on.close={on.close()}
  >
    <form on.submit={save()}>
      <TextField
        label="Groundwork name"
        text={edit @name}
        problem={if @was_sent { @name_error } else { none }}
        autofocus
      />
      <TextField
        label="Cost"
        text={edit @cost}
        problem={if @was_sent { cost_problem(@cost) } else { none }}
      />
      <footer>
        if original is some(work) {
          <button
            type="button"
            class="ghost delete"
            on.click={
              session.delete_groundwork(work)
              on.close()
            }
          >
            "Delete"
          </button>
        }
        <button type="button" on.click={on.close()}>"Cancel"</button>
        <button class="primary">"Save groundwork"</button>
      </footer>
    </form>
  </FormDialog>
}
