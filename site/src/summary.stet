// How the design stands against its budget.
import ./changes
import ./costing { value_of }
import ./funding { musts_total }
import ./money { parse_money }
import ./session
import ./wording { amount }

pub view Summary() {
  live excess = session.total - session.board.budget
  live full_value = session.board.features.sum(feature => feature.value)

  <div class="summary">
    <h2 class.over={@excess > 0} aria-live="polite">
      if @excess > 0 {
        <strong>{amount(@excess)}</strong> " over budget"
      } else if @excess < 0 {
        <strong>{amount(-@excess)}</strong> " to spare"
      } else {
        <strong>"Exactly"</strong> " on budget"
      }
    </h2>
    <Guidance/>
    <dl class="figures">
      <div><dt>"Budget"</dt><dd><BudgetField/></dd></div>
      <div><dt>"Design total"</dt><dd class="total">{amount(session.total)}</dd></div>
      <div><dt>"Funded, above the line"</dt><dd>{amount(session.line.funded_total)}</dd></div>
      <div>
        <dt>"Value kept"</dt>
        <dd>"{value_of(session.board.kept())} of {@full_value}"</dd>
      </div>
    </dl>
  </div>
}

view Guidance() {
  live musts_excess = musts_total(session.board) - session.board.budget

  <p class="lead" class.musts-over={@musts_excess > 0} aria-live="polite">
    if @musts_excess > 0 {
      "The musts alone are {amount(@musts_excess)} over budget. No suggestion will cut one, so "
      "raise the budget or decide which isn't a must."
    } else if session.board.features.is_empty() {
      "The board is empty. Set the budget, and then add the first feature."
    } else {
      "Drag the cards to rank them, and cut until the hall fits. Shared groundwork is charged "
      "once, so it's only saved when the last feature that needs it goes."
    }
  </p>
}

// The budget changes on Enter or on leaving the field, so that a half-typed one is never used. So
// a press elsewhere can change it, which `presses.FollowButton` allows for.
view BudgetField() {
  var typed = amount(session.board.budget)
  var is_refused = false

  fn put_back() {
    (@typed, @is_refused) = (amount(session.board.budget), false)
  }

  task follow_the_board {
    restart on session.board.budget, session.board.currency

    put_back()
  }

  fn commit() {
    budget = parse_money(@typed) else {
      @is_refused = true
      return
    }

    changes.set_budget(budget)
    put_back()
  }

  <input
    aria-label="Budget"
    autocomplete="off"
    aria-invalid={@is_refused}
    value={edit @typed}
    on.change={commit()}
    on.keydown.escape={put_back()}
  />
  if @is_refused {
    <small role="alert">
      "Write it like 450,000 or 1.2m. The budget is still {amount(session.board.budget)}."
    </small>
  }
}
