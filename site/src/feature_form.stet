// The form that adds or changes a feature.
import browser
import icons { Icon }
import page
import text_search
import unicode
import widgets/combobox
import ./board { Refusal }
import ./changes
import ./costing { Column, Fallback, Feature, Groundwork, Id, Name, Value, max_value }
import ./form_parts {
  FormDialog, FormFooter, FormNotice, PartField, TextField, cost_problem, name_problem,
}
import ./groundwork_form { GroundworkForm }
import ./money { parse_money }
import ./parts { Part }
import ./session
import ./wording { amount }

// The feature that the form started from. A new one isn't on the board until it's saved.
var editing: Feature? = none

pub fn edit_feature(feature: Feature) { @editing = feature }

pub fn add_feature() {
  @editing = Feature { id: page.uuid(), name: "New feature", cost: 0, value: 5, priority: :should }
}

pub view FeatureEditor() {
  if @editing is some(feature) {
    <FeatureForm key={feature.id} original={feature} on.close={@editing = none}/>
  }
}

// What's typed for one version of a feature.
data Version { name: Text = "", cost: Text = "", value: Value, needs: List<Id> = [] }

// This is none if a field can't be read. A Fallback has just the fields that either version has.
fn Version.read(self) -> Fallback? {
  Fallback {
    name: try Name.of(unicode.trim(@name)),
    cost: try parse_money(@cost),
    value: @value,
    needs: @needs,
  }
}

data Entries { full: Version, column: Column, part: Part?, has_fallback: Bool, fallback: Version }

fn entries_for(feature: Feature, is_new: Bool) -> Entries {
  Entries {
    full: Version {
      name: if is_new { "" } else { feature.name },
      cost: if is_new { "" } else { amount(feature.cost) },
      value: feature.value,
      needs: feature.needs,
    },
    column: feature.column(),
    part: feature.part,
    has_fallback: feature.fallback is not none,
    fallback: match feature.fallback {
      some(it) => Version { name: it.name, cost: amount(it.cost), value: it.value, needs: it.needs }
      none => Version { value: feature.value }
    },
  }
}

fn Entries.applied_to(self, original: Feature) -> Feature? {
  Fallback { name, cost, needs, value: _ } = try @full.read()
  fallback = if @has_fallback { some(try @fallback.read()) } else { none }
  Feature {
    ..original.in_column(@column),
    name,
    cost,
    value: @full.value,
    needs,
    part: @part,
    fallback,
  }
}

// A groundwork field has text that saving would drop.
fn is_unpicked(search: Str) -> Bool { not unicode.trim(search).is_empty() }

type Side = full | fallback

view FeatureForm(original: Feature, on.close) {
  var is_new = session.board.feature(original.id) is none
  var entries = entries_for(original, @is_new)
  var full_search = ""
  var fallback_search = ""
  var was_sent = false
  var refusal: Refusal? = none
  var adding_groundwork_to: Side? = none

  live newest = session.board.feature(original.id)
  live others = session.board.features.filter(feature => feature.id != original.id)
  live name_error = name_problem(@entries.full.name, @others.map(feature => feature.name))
  live has_unpicked_text =
    is_unpicked(@full_search) or (@entries.has_fallback and is_unpicked(@fallback_search))

  fn save() {
    @was_sent = true
    if @name_error is not none or @has_unpicked_text { return show_problem() }
    edited = @entries.applied_to(original) else return show_problem()
    changes.save_feature(if @is_new { none } else { original }, edited) catch reason {
      @refusal = reason
      return show_problem()
    }

    on.close()
  }

  // A new fallback starts at a value that can be saved.
  fn set_has_fallback(has_fallback: Bool) {
    @entries.has_fallback = has_fallback
    if original.fallback is none { @entries.fallback.value = @entries.full.value }
  }

  fn add_need(side: Side, id: Id) {
    match side {
      :full => @entries.full.needs.push(id)
      :fallback => @entries.fallback.needs.push(id)
    }
  }

  fn delete() {
    changes.delete_feature(copy (@newest else return))
    on.close()
  }

  <FormDialog
    title={if @is_new { "Add a feature" } else { "Edit feature" }}
    is_changed={@entries != entries_for(original, @is_new) or @has_unpicked_text}
    on.close={on.close()}
  >
    <form on.submit={save()}>
      <div class="fields">
        <TextField
          label="Name"
          text={edit @entries.full.name}
          problem={if @was_sent { @name_error } else { none }}
          autofocus
        />
        <TextField
          label="Own cost, without groundwork"
          text={edit @entries.full.cost}
          problem={if @was_sent { cost_problem(@entries.full.cost) } else { none }}
        />
        <ValueField label="Value to the client" points={edit @entries.full.value}/>
        <ColumnPicker column={edit @entries.column}/>
        <NeedsPicker
          id="needs"
          label="Groundwork that it needs"
          add_label="New groundwork"
          needs={edit @entries.full.needs}
          search={edit @full_search}
          was_sent={@was_sent}
          on.add={@adding_groundwork_to = :full}
        />
        <PartField
          part={edit @entries.part}
          is_groundwork={false}
          taken={@others.filter_map(feature => feature.part)}
        />
        <label>
          <input
            type="checkbox"
            checked={@entries.has_fallback}
            on.change={set_has_fallback(checked)}
          />
          "It has a fallback"
        </label>
        if @entries.has_fallback {
          <FallbackFields
            version={edit @entries.fallback}
            search={edit @fallback_search}
            was_sent={@was_sent}
            on.add={@adding_groundwork_to = :fallback}
          />
        }
      </div>
      <FormNotice refusal={@refusal} is_stale={@newest is some(feature) and feature != original}/>
      <FormFooter
        save_label="Save feature"
        can_delete={@newest is not none}
        on.delete={delete()}
        on.cancel={on.close()}
      />
    </form>
  </FormDialog>
  if @adding_groundwork_to is some(side) {
    <GroundworkForm
      key="new"
      original={none}
      on.saved={add_need(side, value)}
      on.close={@adding_groundwork_to = none}
    />
  }
}

// With a fallback, the form is taller than many windows, so what's wrong may be out of sight.
action show_problem() {
  restart if running

  Window.focus_match("dialog :is([aria-invalid=true], .alert.danger)", 0)
  await next_draw()
  document.query_selector("dialog .field:has([aria-invalid=true])")
    ?.scroll_into_view(block: :nearest)
}

view FallbackFields(edit version: Version, edit search: Text, was_sent: Bool, on.add) {
  <div class="fallback-fields" role="group" aria-label="Fallback">
    <TextField
      label="Fallback's name"
      text={edit @version.name}
      problem={if was_sent { name_problem(@version.name, []) } else { none }}
    />
    <TextField
      label="Fallback's own cost"
      text={edit @version.cost}
      problem={if was_sent { cost_problem(@version.cost) } else { none }}
    />
    <ValueField label="Fallback's value" points={edit @version.value}/>
    <NeedsPicker
      id="fallback-needs"
      label="Groundwork that the fallback needs"
      add_label="New groundwork for the fallback"
      needs={edit @version.needs}
      search={edit @search}
      was_sent={was_sent}
      on.add={on.add()}
    />
  </div>
}

view ValueField(label: Str, edit points: Value) {
  <label>
    "{label}: {@points} of {max_value}"
    <input type="range" min="1" max={max_value} value={edit @points}/>
  </label>
}

view ColumnPicker(edit column: Column) {
  <div class="segmented" role="group" aria-label="Column">
    for choice in Column.all {
      <button type="button" aria-pressed={choice == @column} on.click={@column = choice}>
        {choice.label}
      </button>
    }
  </div>
}

view NeedsPicker(
  id: Literal,
  label: Str,
  add_label: Str,
  edit needs: List<Id>,
  edit search: Text,
  was_sent: Bool,
  on.add,
) {
  live chosen = session.board.groundwork.filter(work => @needs.has(work.id))
  live matches = session.board.groundwork.filter(work => text_search.contains(work.name, @search))
  live is_refused = was_sent and is_unpicked(@search)

  // The field appears empty, even if it had text when its fallback was last turned off.
  task start_empty { @search = "" }

  <div class="field">
    <label for={id}>{label}</label>

    // This is above the field, since the list would cover it below.
    if @is_refused {
      <small class="danger" role="alert">"Pick a piece from the list, or clear the text."</small>
    }
    <combobox.MultiSelect
      id={id}
      placeholder="Search…"
      aria-label={label}
      aria-invalid={@is_refused}
      chosen={options_for(@chosen)}
      options={options_for(@matches)}
      on.search={@search = value}
      on.change={@needs = value.map(option => option.value)}
    />
    <button type="button" class="ghost small add-more" on.click={on.add()}>
      <Icon name={icons.plus}/>{add_label}
    </button>
  </div>
}

fn options_for(groundwork: [Groundwork]) -> List<combobox.Option> {
  groundwork.map(work => combobox.Option {
    value: work.id,
    label: "{work.name} · {amount(work.cost)}",
  })
}
