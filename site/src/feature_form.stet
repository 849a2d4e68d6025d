// The form that adds or changes a feature.
import icons { Icon }
import page
import text_search
import unicode
import widgets/combobox
import ./board { Refusal }
import ./costing { Column, Feature, Groundwork, Id, Name, Value, max_value }
import ./form_parts { FormDialog, FormNotice, PartField, TextField, cost_problem, name_problem }
import ./groundwork_form { GroundworkForm }
import ./money { parse_money }
import ./parts { Part }
import ./session

// The feature that the form started from. A new one isn't on the board until it's saved.
var editing: Feature? = none

pub fn edit_feature(feature: Feature) { @editing = feature }

pub fn add_feature() {
  @editing = Feature { id: page.uuid(), name: "New feature", cost: 0, value: 5, priority: :should }
}

pub view FeatureEditor() {
  if @editing is some(feature) {
    <FeatureForm key={feature.id} original={feature} on.close={@editing = none}/>
  }
}

data Entries { name: Text, cost: Text, value: Value, column: Column, needs: List<Id>, part: Part? }

fn entries_for(feature: Feature, is_new: Bool) -> Entries {
  Entries {
    name: if is_new { "" } else { feature.name },
    cost: if is_new { "" } else { session.amount(feature.cost) },
    value: feature.value,
    column: feature.column(),
    needs: feature.needs,
    part: feature.part,
  }
}

fn Entries.applied_to(self, original: Feature) -> Feature? {
  Feature {
    ..original.in_column(@column),
    name: try Name.of(unicode.trim(@name)),
    cost: try parse_money(@cost),
    value: @value,
    needs: @needs,
    part: @part,
  }
}

view FeatureForm(original: Feature, on.close) {
  var is_new = session.board.feature(original.id) is none
  var entries = entries_for(original, @is_new)
  var was_sent = false
  var refusal: Refusal? = none
  var is_adding_groundwork = false

  live newest = session.board.feature(original.id)
  live others = session.board.features.filter(feature => feature.id != original.id)
  live name_error = name_problem(@entries.name, @others.map(feature => feature.name))

  fn save() {
    @was_sent = true
    if @name_error is not none { return }
    edited = @entries.applied_to(original) else return
    session.save_feature(if @is_new { none } else { original }, edited) catch reason {
      @refusal = reason
      return
    }

    on.close()
  }

  fn delete(feature: Feature) {
    session.delete_feature(feature)
    on.close()
  }

  <FormDialog
    title={if @is_new { "Add a feature" } else { "Edit feature" }}
    is_changed={@entries != entries_for(original, @is_new)}
    on.close={on.close()}
  >
    <form on.submit={save()}>
      <TextField
        label="Name"
        text={edit @entries.name}
        problem={if @was_sent { @name_error } else { none }}
        autofocus
      />
      <TextField
        label="Own cost, without groundwork"
        text={edit @entries.cost}
        problem={if @was_sent { cost_problem(@entries.cost) } else { none }}
      />
      <label>
        "Value to the client: {@entries.value} of {max_value}"
        <input type="range" min="1" max={max_value} value={edit @entries.value}/>
      </label>
      <ColumnPicker column={edit @entries.column}/>
      <NeedsPicker needs={edit @entries.needs} on.add={@is_adding_groundwork = true}/>
      <PartField
        part={edit @entries.part}
        is_groundwork={false}
        taken={@others.filter_map(feature => feature.part)}
      />
      <FormNotice refusal={@refusal} is_stale={@newest is some(feature) and feature != original}/>
      <footer>
        if @newest is some(feature) {
          <button type="button" class="ghost delete" on.click={delete(feature)}>"Delete"</button>
        }
        <button type="button" on.click={on.close()}>"Cancel"</button>
        <button class="primary">"Save feature"</button>
      </footer>
    </form>
  </FormDialog>
  if @is_adding_groundwork {
    <GroundworkForm
      key="new"
      original={none}
      on.saved={@entries.needs.push(value)}
      on.close={@is_adding_groundwork = false}
    />
  }
}

view ColumnPicker(edit column: Column) {
  <div class="segmented" role="group" aria-label="Column">
    for choice in Column.all {
      <button type="button" aria-pressed={choice == @column} on.click={@column = choice}>
        {choice.label}
      </button>
    }
  </div>
}

view NeedsPicker(edit needs: List<Id>, on.add) {
  var search = ""

  live chosen = session.board.groundwork.filter(work => @needs.has(work.id))
  live matches = session.board.groundwork.filter(work => text_search.contains(work.name, @search))

  <div class="field">
    <label for="needs">"Groundwork that it needs"</label>
    <combobox.MultiSelect
      id="needs"
      placeholder="Search…"
      aria-label="Groundwork that it needs"
      chosen={options_for(@chosen)}
      options={options_for(@matches)}
      on.search={@search = value}
      on.change={@needs = value.map(option => option.value)}
    />
    <button type="button" class="ghost small add-more" on.click={on.add()}>
      <Icon name={icons.plus}/>"New groundwork"
    </button>
  </div>
}

fn options_for(groundwork: [Groundwork]) -> List<combobox.Option> {
  groundwork.map(work => combobox.Option {
    value: work.id,
    label: "{work.name} · {session.amount(work.cost)}",
  })
}
