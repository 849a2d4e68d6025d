// The form that adds or changes a piece of groundwork.
import page
import unicode
import ./board { Refusal }
import ./changes
import ./costing { Groundwork, Id, Name }
import ./form_parts {
  FormDialog, FormFooter, FormNotice, PartField, TextField, cost_problem, name_problem,
}
import ./money { parse_money }
import ./parts { Part }
import ./session
import ./wording { amount }

data Entries { name: Text = "", cost: Text = "", part: Part? = none }

fn entries_for(original: Groundwork?) -> Entries {
  work = original else return Entries {}
  Entries { name: work.name, cost: amount(work.cost), part: work.part }
}

fn Entries.groundwork(self, id: Id) -> Groundwork? {
  Groundwork {
    id,
    name: try Name.of(unicode.trim(@name)),
    cost: try parse_money(@cost),
    part: @part,
  }
}

// `original` is none for new groundwork.
pub view GroundworkForm(original: Groundwork?, on.saved: Id, on.close) {
  var entries = entries_for(original)
  var was_sent = false
  var refusal: Refusal? = none

  live newest = session.board.groundwork.first_where(work => work.id == original?.id)
  live others = session.board.groundwork.filter(work => work.id != original?.id)
  live name_error = name_problem(@entries.name, @others.map(work => work.name))

  fn save() {
    @was_sent = true
    if @name_error is not none { return }
    work = @entries.groundwork(original?.id else page.uuid()) else return
    changes.save_groundwork(original, work) catch reason {
      @refusal = reason
      return
    }

    on.saved(work.id)
    on.close()
  }

  fn delete() {
    changes.delete_groundwork(copy (@newest else return))
    on.close()
  }

  <FormDialog
    title={if original is none { "Add groundwork" } else { "Edit groundwork" }}
    is_changed={@entries != entries_for(original)}
    on.close={on.close()}
  >
    <form on.submit={save()}>
      <TextField
        label="Groundwork name"
        text={edit @entries.name}
        problem={if @was_sent { @name_error } else { none }}
        autofocus
      />
      <TextField
        label="Cost"
        text={edit @entries.cost}
        problem={if @was_sent { cost_problem(@entries.cost) } else { none }}
      />
      <PartField
        part={edit @entries.part}
        is_groundwork={true}
        taken={@others.filter_map(work => work.part)}
      />
      <FormNotice refusal={@refusal} is_stale={@newest is some(work) and work != original}/>
      <FormFooter
        save_label="Save groundwork"
        can_delete={@newest is not none}
        on.delete={delete()}
        on.cancel={on.close()}
      />
    </form>
  </FormDialog>
}
