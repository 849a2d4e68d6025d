// Features, the groundwork that they share, and what any set of them costs to build.
import json { Json }
import ./money { Money }
import ./parts { Part }

pub const max_value = 10

pub type Id = Text
pub type Name = Text where not it.is_blank(), "can't be blank"

// What a feature is worth to the client, in points.
pub type Value = Int where 1 <= it <= max_value

pub type Priority = must | should | could

pub table Column | label: Str | priority: Priority? {
  must           | "Must"     | :must
  should         | "Should"   | :should
  could          | "Could"    | :could
  cut            | "Cut"      | none
}

pub data Groundwork { key id: Id, name: Name, cost: Money, part: Part? = none }

// A board keeps this within its feature's value. A file may not, and still has to be read.
pub type FallbackValue = Int where it >= 1

// Another way to have a feature, which is usually cheaper and is never worth more.
pub data Fallback { name: Name, cost: Money, value: FallbackValue, needs: List<Id> = [] }

// `cost`, `value` and `needs` are the full version's, and `cost` leaves out the groundwork. A cut
// feature keeps its priority and its version, so that it can be put back as it was.
pub data Feature {
  key id: Id,
  name: Name,
  cost: Money,
  value: Value,
  priority: Priority,
  needs: List<Id> = [],
  is_cut: Bool = false,
  part: Part? = none,
  fallback: Fallback? = none,
  is_switched: Bool = false,
}

pub Groundwork is Json
pub Fallback is Json
pub Feature is Json

pub fn Feature.cost_in_use(self) -> Money {
  if @is_switched and @fallback is some(fallback) { fallback.cost } else { @cost }
}

pub fn Feature.value_in_use(self) -> Int {
  if @is_switched and @fallback is some(fallback) { fallback.value } else { @value }
}

// This is none while the card is in full.
pub fn Feature.fallback_name_in_use(self) -> Text? {
  if @is_switched and @fallback is some(fallback) { fallback.name } else { none }
}

// Whether the version in use needs this groundwork.
pub fn Feature.uses(self, id: Id) -> Bool {
  if @is_switched and @fallback is some(fallback) { fallback.needs.has(id) } else { @needs.has(id) }
}

// The card in its other version, if it has one.
pub fn Feature.toggled(self) -> Feature {
  Feature { ..self, is_switched: not @is_switched and @fallback is not none }
}

pub fn Feature.can_fall_back(self) -> Bool { @fallback is not none and not @is_switched }

pub fn Feature.without_spare_fallback(self) -> Feature {
  if @is_switched { self } else { Feature { ..self, fallback: none } }
}

// What a plan can do to a card. It never restores one, or switches one back.
pub type Treatment = leave | switch | cut

pub fn Feature.treated(self, treatment: Treatment) -> Feature {
  match treatment {
    :leave => self
    :switch => Feature { ..self, is_switched: @is_switched or @fallback is not none }
    :cut => Feature { ..self, is_cut: true }
  }
}

// The card after these cuts and switches. If it ends up cut, it keeps its version.
pub fn Feature.after(self, cuts: [Id], switches: [Id]) -> Feature {
  if @is_cut or cuts.has(@id) { return @treated(:cut) }
  if switches.has(@id) { @treated(:switch) } else { self }
}

// A cut card gives the design no points, costs it nothing, and keeps no groundwork in it.
pub fn Feature.points(self) -> Int {
  if @is_cut { 0 } else { @value_in_use() }
}

pub fn Feature.outlay(self) -> Money {
  if @is_cut { 0 } else { @cost_in_use() }
}

pub fn Feature.relies_on(self, id: Id) -> Bool { not @is_cut and @uses(id) }

// Whether the card needs this groundwork now, or would once a plan had switched it.
pub fn Feature.may_use(self, id: Id) -> Bool {
  claim result == (@uses(id) or @treated(:switch).uses(id))

  @uses(id) or (@fallback is some(fallback) and fallback.needs.has(id))
}

// Drops the other needs, from both versions.
pub fn Feature.needing_only(self, is_kept: pure fn(Id) -> Bool) -> Feature {
  Feature {
    ..self,
    needs: @needs.filter(is_kept),
    fallback: @fallback.map(it => Fallback { ..it, needs: it.needs.filter(is_kept) }),
  }
}

// It's switched only if it has a fallback, and that's worth no more than the full version.
pub fn Feature.has_sound_versions(self) -> Bool {
  if @fallback is some(fallback) { fallback.value <= @value } else { not @is_switched }
}

pub fn Feature.column(self) -> Column {
  if @is_cut { return :cut }
  match @priority {
    :must => :must
    :should => :should
    :could => :could
  }
}

// Changes nothing about the feature but its column.
pub fn Feature.in_column(self, column: Column) -> Feature {
  claim result.column() == column

  Feature { ..self, priority: column.priority else @priority, is_cut: column == :cut }
}

pub fn Groundwork.is_needed_by(self, features: [Feature]) -> Bool {
  features.any(feature => feature.uses(@id))
}

// What this groundwork adds to the cost of these features.
pub fn Groundwork.charge(self, features: [Feature]) -> Int {
  // It's charged once, however many of them need it, and not at all if none does.
  spec users = features.count(feature => feature.uses(@id))
  claim result == if users == 0 { 0 } else { @cost }

  if @is_needed_by(features) { @cost } else { 0 }
}

// The cost, for claims about cuts that the page never works out. It can't overflow.
pub spec fn exact_cost(features: [Feature], groundwork: [Groundwork]) -> Int {
  features.sum(feature => feature.cost_in_use()) + groundwork.sum(work => work.charge(features))
}

// Every total on the page is this function's answer.
pub fn cost_of(features: [Feature], groundwork: [Groundwork]) -> Int {
  spec own_costs = features.sum(feature => feature.cost_in_use())
  spec needed = groundwork.filter(work => features.any(feature => feature.uses(work.id)))
  claim result == own_costs + needed.sum(work => work.cost)
  claim result == exact_cost(features, groundwork)

  // Nobody pays for more than one of everything, and no feature comes free.
  claim own_costs <= result <= own_costs + groundwork.sum(work => work.cost)
  claim if features.is_empty() { result == 0 }

  features.sum(feature => feature.cost_in_use()) + groundwork.sum(work => work.charge(features))
}

pub spec fn exact_design_cost(features: [Feature], groundwork: [Groundwork]) -> Int {
  exact_cost(features.filter(feature => not feature.is_cut), groundwork)
}

// The cost of those that aren't cut.
pub fn design_cost(features: [Feature], groundwork: [Groundwork]) -> Int {
  claim result == exact_design_cost(features, groundwork)

  cost_of(features.filter(feature => not feature.is_cut), groundwork)
}

pub spec fn exact_points(features: [Feature]) -> Int { features.sum(feature => feature.points()) }

// What a piece of groundwork adds to the cost of the features that aren't cut.
pub spec fn Groundwork.due(self, features: [Feature]) -> Int {
  if any feature in features { feature.relies_on(@id) } { @cost } else { 0 }
}

pub proof fn design_cost_is_outlay_and_dues(features: [Feature], groundwork: [Groundwork]) {
  claim exact_design_cost(features, groundwork)
    == features.sum(it => it.outlay()) + groundwork.sum(work => work.due(features))

  kept = features.filter(feature => not feature.is_cut)
  prove kept.sum(it => it.cost_in_use()) == features.sum(it => it.outlay())
  prove every work in groundwork { work.charge(kept) == work.due(features) }
}

pub spec fn Feature.counts_as(self, other: Feature) -> Bool {
  @outlay() == other.outlay()
    and @points() == other.points()
    and every id: Id { @relies_on(id) == other.relies_on(id) }
}

pub proof fn cards_that_count_alike_total_alike(
  a: [Feature],
  b: [Feature],
  groundwork: [Groundwork],
) {
  require a.size == b.size and every at, card in a { card.counts_as(b[at]) }
  claim exact_design_cost(a, groundwork) == exact_design_cost(b, groundwork)
  claim exact_points(a) == exact_points(b)

  design_cost_is_outlay_and_dues(a, groundwork)
  design_cost_is_outlay_and_dues(b, groundwork)
  prove identical(a.map(it => it.points()), b.map(it => it.points()))
  prove every work in groundwork { work.due(a) == work.due(b) }
}

pub proof fn order_does_not_change_cost(a: [Feature], b: [Feature], groundwork: [Groundwork]) {
  require is_permutation(a, b)
  claim cost_of(a, groundwork) == cost_of(b, groundwork)
  claim exact_cost(a, groundwork) == exact_cost(b, groundwork)

  // The same groundwork is needed in either order.
  prove every work in groundwork { work.charge(a) == work.charge(b) }
}

// A card counts in one version alone. Switched, it's costed as its fallback would be by itself.
pub proof fn only_one_version_counts(feature: Feature, id: Id) {
  claim if not feature.is_switched {
    feature.cost_in_use() == feature.cost
      and feature.value_in_use() == feature.value
      and feature.uses(id) == feature.needs.has(id)
  }

  claim if feature.is_switched and feature.fallback is some(fallback) {
    feature.cost_in_use() == fallback.cost
      and feature.value_in_use() == fallback.value
      and feature.uses(id) == fallback.needs.has(id)
  }
}

pub fn value_of(features: [Feature]) -> Int { features.sum(feature => feature.value_in_use()) }

pub fn ids_of(features: [Feature]) -> List<Id> { features.map(feature => feature.id) }
