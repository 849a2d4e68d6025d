// The total as one bar, built up in the order of the ranking, with the budget marked across it.
import ./costing { Feature }
import ./funding { charges }
import ./session
import ./spotlight
import ./wording { amount }

pub view CostBar() {
  live full_scale = max(max(session.total, session.board.budget), 1)
  live budget_at = percent(session.board.budget, @full_scale)

  <figure class="cost-bar">
    <div
      class="track"
      role="img"
      aria-label="The design costs {amount(session.total)}, against a budget of {amount(session.board.budget)}."
    >
      for charge in charges(session.board) key charge.feature.id {
        for work in charge.groundwork {
          <span
            class="piece groundwork"
            class.lit={spotlight.is_on_groundwork(work.id)}
            style.width="{percent(work.cost, @full_scale)}%"
            data-tip="{work.name}: {amount(work.cost)}"
          ></span>
        }
        feature = charge.feature
        <span
          class="piece"
          class.lit={spotlight.is_on_feature(feature.id)}
          data-column={feature.column().name}
          style.width="{percent(feature.cost_in_use(), @full_scale)}%"
          data-tip="{label(feature)}: {amount(feature.cost_in_use())}"
        ></span>
      }
      <span class="beyond" class.near-start={@budget_at < 15.0} style.left="{@budget_at}%">
        <b>"Budget"</b>
      </span>
    </div>
    <figcaption>
      <span data-column="must">"Must"</span>
      <span data-column="should">"Should"</span>
      <span data-column="could">"Could"</span>
      <span class="groundwork">"Groundwork"</span>
    </figcaption>
  </figure>
}

fn label(feature: Feature) -> Text {
  if feature.fallback_name_in_use() is some(name) {
    "{feature.name}, as {name}"
  } else {
    feature.name
  }
}

fn percent(part: Int, whole: Int) -> F64 { (F64(part) * 100_000.0 / F64(whole)).round() / 1000.0 }
