// One feature's card.
import icons { Icon }
import locale
import ./changes
import ./costing { Feature, Groundwork, Id, max_value }
import ./feature_form { edit_feature }
import ./savings { Quote, RestoreQuote, quote, switch_quote }
import ./session
import ./spotlight
import ./suggestions { as_suggestion }
import ./trial { TrialTick }
import ./wording { amount }

pub view Card(feature: Feature, is_unfunded: Bool) {
  live offer = quote(session.board, [feature.id])

  <article
    class="feature"
    class.unfunded={is_unfunded}
    class.lit={spotlight.is_on_feature(feature.id)}
    aria-label={feature.name}
  >
    <header>
      if feature.column() is :should | :could { <TrialTick feature={feature}/> }
      <h3>{feature.name}</h3>
    </header>
    if is_unfunded { <span class="sr-only">"Below the funding line"</span> }
    if feature.fallback is some(fallback) {
      <Version name="Full version" is_in_use={not feature.is_switched}>
        <Facts user={feature} cost={feature.cost} points={feature.value} needs={feature.needs}>
          <EditButton feature={feature}/>
        </Facts>
      </Version>
      <Version
        name="Fallback: {fallback.name}"
        is_in_use={feature.is_switched}
        is_lit={spotlight.is_on_switch(feature.id)}
      >
        <Facts user={feature} cost={fallback.cost} points={fallback.value} needs={fallback.needs}/>
      </Version>
      <Switch feature={feature}/>
    } else {
      <Facts user={feature} cost={feature.cost} points={feature.value} needs={feature.needs}>
        <EditButton feature={feature}/>
      </Facts>
    }
    <footer>
      if feature.is_cut {
        <Restore feature={feature}/>
      } else {
        <Saving feature={feature} offer={@offer}/>
      }
    </footer>
  </article>
}

view Version(name: Str, is_in_use: Bool, is_lit: Bool = false, children: view()) {
  <div class="version" class.in-use={is_in_use} class.proposed={is_lit}>
    <p class="version-name">
      <span>{name}</span>
      if is_in_use { <b>"In use"</b> }
    </p>
    children()
  </div>
}

// What one version of a feature costs, is worth and needs.
view Facts(user: Feature, cost: Int, points: Int, needs: [Id], children: view()) {
  <div class="facts">
    <span class="own-cost">{amount(cost)}</span>
    <Worth points={points}/>
    children()
  </div>
  for work in session.board.groundwork {
    if needs.has(work.id) { <Need work={work} user={user}/> }
  }
}

view EditButton(feature: Feature) {
  <button
    class="ghost icon edit"
    aria-label="Edit {feature.name}"
    data-tip="Edit"
    on.click={edit_feature(feature)}
  >
    <Icon name={icons.pencil}/>
  </button>
}

view Worth(points: Int) {
  <span class="worth" data-tip="Worth {points} of {max_value} to the client">
    <Icon name={icons.star}/>
    <span class="sr-only">"Value "</span>
    "{points}"
  </span>
}

view Need(work: Groundwork, user: Feature) {
  live others = session.board.kept_without([user.id]).filter(other => other.uses(work.id))
  live sharing = if @others.is_empty() {
    "Nothing else in the design needs it"
  } else {
    "Shared with {locale.list(@others.map(other => other.name))}"
  }

  <p class="need" class.lit={spotlight.is_on_groundwork(work.id)} data-tip={@sharing}>
    <span>{work.name}</span>
    <span>{amount(work.cost)}</span>
  </p>
}

view Switch(feature: Feature) {
  live offer = switch_quote(session.board, feature)

  <div class="switch">
    <p>
      if feature.is_cut {
        "Switch saves nothing while it's cut"
      } else {
        if @offer.saving < 0 { "Switch adds " } else { "Switch saves " }
        <strong>{amount(@offer.saving.abs())}</strong>
      }
    </p>
    <button
      class="small"
      aria-label="Switch {feature.name}"
      data-tip={if feature.is_switched { "Use the full version" } else { "Use the fallback" }}
      on.click={changes.switch(@offer)}
    >
      "Switch"
    </button>
  </div>
}

// A must shows what it would save, but has no button to invite the cut.
view Saving(feature: Feature, offer: Quote) {
  <p class="effect">
    "Cut saves " <strong>{amount(offer.saving)}</strong>
    if not offer.freed.is_empty() {
      <small>" with {locale.list(offer.freed.map(work => work.name))}"</small>
    }
  </p>
  if as_suggestion(offer) is some(suggestion) {
    <button class="small" aria-label="Cut {feature.name}" on.click={changes.follow(suggestion)}>
      "Cut"
    </button>
  }
}

view Restore(feature: Feature) {
  live offer = RestoreQuote { feature, cost: session.board.cost_to_restore(feature.id) }

  <p class="effect">
    "Adds " <strong>{amount(@offer.cost)}</strong>
  </p>
  <button class="small" aria-label="Restore {feature.name}" on.click={changes.restore(@offer)}>
    "Restore"
  </button>
}
