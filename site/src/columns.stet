// The four columns of cards, with the funding line drawn through them.
import extra/sortable
import ./board { Board }
import ./card { Card }
import ./changes
import ./costing { Column, Feature, Id, value_of }
import ./funding { Line, funding_line }
import ./session
import ./wording { amount }

table meaning(column: Column) -> Str {
  :must   => "No hall without it"
  :should => "Painful to lose"
  :could  => "Nice to have"
  :cut    => "Out of the design"
}

pub view Columns() {
  live lists = Column.all.map(column => session.state.stacked_in(column))
  live dragging = sortable.board(
    @lists,
    feature => feature.id,
    feature => feature.name,
    on.move: drop_card(value),
  )
  live line = funding_line(as_if_dropped(session.board, @dragging.planned))

  <div class="board">
    for at, column in Column.all key column {
      <section class="lane" data-column={column.name} aria-label={column.label}>
        <header>
          <h2>{column.label}</h2>
          <span class="tally">{value_of(@lists[at]).with_noun("point", "points")}</span>
          <p>{meaning(column)}</p>
        </header>
        <sortable.Column
          board={@dragging}
          index={at}
          label={column.label}
          class="cards"
          data-press="rows"
        >
          view row(feature) {
            if @line.below.first()?.id == feature.id { <FundingLine line={@line}/> }
            <Card feature={feature} is_unfunded={@line.below.any(other => other.id == feature.id)}/>
            if @line.below.is_empty() and @line.above.last()?.id == feature.id {
              <FundingLine line={@line}/>
            }
          }
        </sortable.Column>
        if @lists[at].is_empty() { <p class="vacant">"Drag a card here."</p> }
      </section>
    }
  </div>
}

fn drop_card(move: sortable.Move<Id>) {
  changes.move(move.id, Column.all[move.to.list], move.before)
}

// While a card is held, the line shows where it would fall after the drop.
fn as_if_dropped(take board: Board, planned: sortable.Move<Id>?) -> Board {
  if planned is some(move) { board.move(move.id, Column.all[move.to.list], move.before) }
  board
}

view FundingLine(line: Line) {
  <div class="funding-line">
    <p>
      <strong>"Funding line"</strong>
      " · {amount(session.board.budget - line.funded_total)} left"
    </p>
  </div>
}
