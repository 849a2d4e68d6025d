// The panel of suggestions: groups that are worth cutting together, and plans that fit the budget.
import locale
import widgets/tabs
import ./groups { Group, find_groups }
import ./plans { Approach, Plan, plans }
import ./presses { FollowButton }
import ./savings { Quote }
import ./session
import ./spotlight
import ./suggestions { Suggestion, negotiable }
import ./wording { SwitchesAndCuts, amount, cut_names, outlook_after }

pub table Topic | label: Str {
  groups        | "Cut together"
  plans         | "Fit the budget"
}

table title(approach: Approach) -> Str {
  :least_loss  => "Lose the least value"
  :less_loss   => "Lose less value"
  :at_the_line => "Cut at the line"
  :only_musts  => "Keep only the musts"
}

pub var topic = Topic.groups

pub view Advice() {
  <aside aria-label="Suggestions">
    <tabs.Tabs
      id="advice"
      aria-label="Suggestions"
      items={Topic.all}
      selected={@topic}
      on.select={@topic = value}
    >
      view label(each_topic) { {each_topic.label} }
    </tabs.Tabs>
    <tabs.Panel id="advice" class="offers">
      match @topic {
        :groups => <Groups/>
        :plans => <Plans/>
      }
    </tabs.Panel>
  </aside>
}

view Groups() {
  live groups = find_groups(session.board)

  if @groups.is_empty() {
    <p class="nothing">"No group was found that saves far more than cutting each card alone."</p>
  }
  for group in @groups key group.suggestion.quote.cut_ids().join(" ") {
    <GroupOffer group={group}/>
  }
}

view GroupOffer(group: Group) {
  live quote = group.suggestion.quote

  <Offer suggestion={group.suggestion} label="Cut {cut_names(@quote)} together">
    <h3>{cut_names(@quote)}</h3>
    <p class="freed">"Frees: {locale.list(@quote.freed.map(work => work.name))}"</p>
    <dl>
      <div><dt>"Each alone, added up"</dt><dd>{amount(group.alone)}</dd></div>
      <div class="real"><dt>"Together"</dt><dd>{amount(group.together())}</dd></div>
    </dl>
    <div class="gain" aria-hidden="true">
      <span style.width="{100 * group.alone / group.together()}%"></span>
    </div>
  </Offer>
}

view Plans() {
  live found = plans(session.board)

  if session.total <= session.board.budget {
    <p class="nothing">"The design fits its budget, so nothing more has to go."</p>
  } else if negotiable(session.board).is_empty() {
    <p class="nothing">"Only musts are left, so there's nothing to suggest."</p>
  } else if @found.is_empty() {
    <p class="nothing">
      "The shoulds and coulds that are left add no cost, so cutting them would save nothing."
    </p>
  }
  for plan in @found key plan.approach { <PlanOffer plan={plan}/> }
}

view PlanOffer(plan: Plan) {
  live quote = plan.suggestion.quote
  live verb = if @quote.switches.is_empty() { "Cut these" } else { "Follow this plan" }
  live spares_some = @quote.cuts.size + @quote.switches.size < negotiable(session.board).size

  <Offer suggestion={plan.suggestion} label="{@verb}: {title(plan.approach)}">
    <h3>{title(plan.approach)}</h3>
    <SwitchesAndCuts quote={@quote}/>
    if plan.approach is :least_loss | :less_loss {
      <p class="caveat">"This goes by value alone, so it may cut a should and keep a could."</p>
    } else if plan.approach == :only_musts and @spares_some {
      <p class="caveat">"Cards which add no cost stay."</p>
    }
    <dl>
      <div class="real"><dt>"Saves"</dt><dd>{amount(@quote.saving)}</dd></div>
      <div><dt>"Leaves"</dt><dd>{outlook_after(@quote)}</dd></div>
    </dl>
  </Offer>
}

view Offer(suggestion: Suggestion, label: Str, children: view()) {
  live quote = suggestion.quote

  <spotlight.Source quote={@quote} role="article" class="offer">
    children()
    <footer>
      <span>"Loses {@quote.value_lost().with_noun("point", "points")}"</span>
      <FollowButton suggestion={suggestion} class="small" aria-label={label}>
        match (@quote.cuts.size, @quote.switches.size) {
          (1, 0) => "Cut it"
          (2, 0) => "Cut both"
          (count, 0) => "Cut all {count}"
          else => "Follow this plan"
        }
      </FollowButton>
    </footer>
  </spotlight.Source>
}
