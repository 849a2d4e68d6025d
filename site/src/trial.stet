// A trial cut: tick any cards, and see what they'd save together before cutting them.
import locale
import ./changes
import ./costing { Feature, Id }
import ./savings { savings_alone }
import ./session
import ./spotlight
import ./suggestions { suggest }
import ./wording { amount, outlook_after }

pub var ticked: List<Id> = []

live trial = suggest(session.board, @ticked)

// A card that's cut, deleted or made a must loses its tick, and doesn't bring it back later.
task drop_stale_ticks {
  restart on session.board

  @ticked = @trial.quote.cut_ids()
}

pub view TrialTick(feature: Feature) {
  <input
    type="checkbox"
    aria-label="Try cutting {feature.name}"
    data-tip="Tick cards to try cutting them together"
    checked={@ticked.has(feature.id)}
    on.change={
      if checked { @ticked.push(feature.id) } else { @ticked.retain(id => id != feature.id) }
    }
  />
}

pub view TrialTray() {
  live quote = @trial.quote

  if not @quote.cuts.is_empty() {
    <spotlight.Source quote={@quote} role="region" class="tray dark" aria-label="Trial cut">
      <div aria-live="polite">
        <p class="headline">
          "Cutting {@quote.cuts.size.with_noun("card", "cards")} saves "
          <strong>{amount(@quote.saving)}</strong>
          ", and leaves {outlook_after(@quote)}."
        </p>
        <p class="detail">
          if @quote.cuts.size > 1 {
            "Each alone adds up to {amount(savings_alone(session.board, @quote.cut_ids()))}. "
          }
          if @quote.freed.is_empty() {
            "Frees no groundwork. "
          } else {
            "Frees {locale.list(@quote.freed.map(work => work.name))}. "
          }
          "Loses {@quote.value_lost().with_noun("point", "points")}."
        </p>
      </div>
      <button class="ghost" on.click={clear()}>"Clear"</button>
      <button class="primary" on.click={changes.follow(@trial)}>"Cut the ticked cards"</button>
    </spotlight.Source>
  }
}

fn clear() {
  @ticked = []
  spotlight.turn_off()
}
