// One feature's card.
import icons { Icon }
import locale
import ./costing { Feature, Groundwork, max_value }
import ./feature_form { edit_feature }
import ./savings { Quote, quote }
import ./session
import ./spotlight
import ./suggestions { as_suggestion }
import ./trial { TrialTick }

pub view Card(feature: Feature, is_unfunded: Bool) {
  live offer = quote(session.board, [feature.id])

  <article
    class="feature"
    class.unfunded={is_unfunded}
    class.lit={spotlight.is_on_feature(feature.id)}
    aria-label={feature.name}
  >
    <header>
      if feature.column() is :should | :could { <TrialTick feature={feature}/> }
      <h3>{feature.name}</h3>
    </header>
    if is_unfunded { <span class="sr-only">"Below the funding line"</span> }
    <div class="facts">
      <span class="own-cost">{session.amount(feature.cost)}</span>
      <Worth points={feature.value}/>
      <button
        class="ghost icon edit"
        aria-label="Edit {feature.name}"
        data-tip="Edit"
        on.click={edit_feature(feature)}
      >
        <Icon name={icons.pencil}/>
      </button>
    </div>
    for work in session.board.groundwork {
      if feature.needs.has(work.id) { <Need work={work} user={feature}/> }
    }
    <footer>
      if feature.is_cut {
        <Restore feature={feature}/>
      } else {
        <Saving feature={feature} offer={@offer}/>
      }
    </footer>
  </article>
}

view Worth(points: Int) {
  <span class="worth" data-tip="Worth {points} of {max_value} to the client">
    <Icon name={icons.star}/>
    <span class="sr-only">"Value "</span>
    "{points}"
  </span>
}

view Need(work: Groundwork, user: Feature) {
  live others = session.board.kept_without([user.id]).filter(other => other.needs.has(work.id))
  live sharing = if @others.is_empty() {
    "Nothing else in the design needs it"
  } else {
    "Shared with {locale.list(@others.map(other => other.name))}"
  }

  <p class="need" class.lit={spotlight.is_on_groundwork(work.id)} data-tip={@sharing}>
    <span>{work.name}</span>
    <span>{session.amount(work.cost)}</span>
  </p>
}

// A must shows what it would save, but has no button to invite the cut.
view Saving(feature: Feature, offer: Quote) {
  <p class="effect">
    "Cut saves " <strong>{session.amount(offer.saving)}</strong>
    if not offer.freed.is_empty() {
      <small>" with {locale.list(offer.freed.map(work => work.name))}"</small>
    }
  </p>
  if as_suggestion(offer) is some(suggestion) {
    <button class="small" aria-label="Cut {feature.name}" on.click={session.follow(suggestion)}>
      "Cut"
    </button>
  }
}

view Restore(feature: Feature) {
  <p class="effect">
    "Adds " <strong>{session.amount(session.board.cost_to_restore(feature.id))}</strong>
  </p>
  <button class="small" aria-label="Restore {feature.name}" on.click={session.restore(feature.id)}>
    "Restore"
  </button>
}
