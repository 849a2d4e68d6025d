// Each piece of groundwork, with the features that keep it in the total and a way to go without it.
import fields
import icons { Icon }
import locale
import extra/data_table
import ./changes
import ./costing { Groundwork, Id }
import ./funding { Standing }
import ./going_without { going_without }
import ./groundwork_form { GroundworkForm }
import ./session
import ./spotlight
import ./suggestions { Suggestion }
import ./wording { SwitchesAndCuts, amount }

data Row { id: Id, name: Text, cost: Int, users: Text, standing: Standing }
Row is fields.Fields

type Form = closed | adding | editing(Groundwork)

table describe(standing: Standing) -> Str {
  :funded         => "Funded"
  :below_the_line => "Below the line"
  :not_needed     => "Not charged"
}

fn row_for(work: Groundwork) -> Row {
  users = session.board.kept().filter(feature => feature.uses(work.id))
  Row {
    id: work.id,
    name: work.name,
    cost: work.cost,
    users: if users.is_empty() {
      "Nothing in the design"
    } else {
      users.map(user => user.name).join(", ")
    },
    standing: session.line.standing_of(work),
  }
}

pub view GroundworkTable() {
  var form = Form.closed

  live rows = session.board.groundwork.map(work => row_for(work))
  live columns = [
    data_table.column("name", "Groundwork", cell_class: "wrap"),
    data_table.column("cost", "Cost", width: 150, numeric: true),
    data_table.column("users", "Needed by", sortable: false),
    data_table.column("standing", "Status", width: 140),
    data_table.column("without", "Going without it", cell_class: "wrap", has_data: false),
  ]
  live table = data_table.table(@rows, row => row.id, @columns, is_paged: false)

  fn open(id: Id) {
    @form = :editing(session.board.groundwork.first_where(work => work.id == id) else return)
  }

  <section class="groundwork" aria-label="Shared groundwork">
    <header>
      <div>
        <h2>"Shared groundwork"</h2>
        <p>
          "Each piece counts once. It's funded only while a feature above the line needs it, and it "
          "leaves the design total when the last feature that needs it is cut or switched."
        </p>
      </div>
      <button on.click={@form = :adding}><Icon name={icons.plus}/>"Add groundwork"</button>
    </header>
    <data_table.Table
      table={@table}
      class="ledger"
      label="Groundwork"
      empty="There's none yet. Add whatever several features rely on, such as a pit."
    >
      view cell(row, field) {
        match field {
          "name" => <button
            class="link"
            aria-label="Edit groundwork {row.name}"
            on.click={open(row.id)}
          >
            {row.name}
          </button>
          "cost" => "{amount(row.cost)}"
          "users" => <span class="users">{row.users}</span>
          "without" => <GoingWithout id={row.id}/>
          else => <span
            class="status"
            class.success={row.standing == :funded}
            class.danger={row.standing == :below_the_line}
          >
            {describe(row.standing)}
          </span>
        }
      }
    </data_table.Table>
    match @form {
      :closed => {}
      :adding => <GroundworkForm key="new" original={none} on.close={@form = :closed}/>
      :editing(work) => <GroundworkForm key={work.id} original={work} on.close={@form = :closed}/>
    }
  </section>
}

view GoingWithout(id: Id) {
  work = session.board.groundwork.first_where(it => it.id == id) else return

  match going_without(session.board, work) {
    :not_charged => {}
    :needed_by_musts(musts) => <p class="held">
      "No suggestion, since "
      if musts.size == 1 { "a must needs it: " } else { "musts need it: " }
      "{locale.list(musts.map(must => must.name))}."
    </p>
    :possible(suggestion) => <WayWithout name={work.name} suggestion={suggestion}/>
  }
}

view WayWithout(name: Str, suggestion: Suggestion) {
  live quote = suggestion.quote

  <spotlight.Source quote={@quote} class="way">
    <SwitchesAndCuts quote={@quote}/>
    <footer>
      <p>
        if @quote.saving < 0 { "Adds " } else { "Saves " }
        <strong class.adds={@quote.saving < 0}>{amount(@quote.saving.abs())}</strong>
        " and loses {@quote.value_lost().with_noun("point", "points")}."
      </p>
      <button class="small" aria-label="Go without {name}" on.click={changes.follow(suggestion)}>
        "Go without"
      </button>
    </footer>
  </spotlight.Source>
}
