// The board: a budget, the features in order, and their groundwork.
import unicode
import ./costing {
  Column, Fallback, Feature, Groundwork, Id, cards_that_count_alike_total_alike, cost_of,
  exact_cost, order_does_not_change_cost,
}
import ./money { Currency, Money }

part proofs/board

pub type Board {
  pub budget: Money,
  pub currency: Currency = :pound,
  pub readonly features: List<Feature>,
  pub readonly groundwork: List<Groundwork>,
}
  // Nothing is listed twice, so nothing can be charged twice.
  claim every later in 0..@features.size {
    every earlier in 0..later { @features[earlier].id != @features[later].id }
  }
  claim every later in 0..@groundwork.size {
    every earlier in 0..later { @groundwork[earlier].id != @groundwork[later].id }
  }
  // Whatever either version of a feature needs is on the board, so none of it goes uncharged.
  claim every feature in @features { has_all_it_needs(feature, @groundwork) }
  claim every feature in @features { feature.has_sound_versions() }
  // Suggestions and buttons go by name, so a name has to say which one is meant.
  claim every later in 0..@features.size {
    every earlier in 0..later {
      not is_same_name(@features[earlier].name, @features[later].name)
    }
  }
  claim every later in 0..@groundwork.size {
    every earlier in 0..later {
      not is_same_name(@groundwork[earlier].name, @groundwork[later].name)
    }
  }
  // No other method takes a card out of the design, or makes a must any less than that.
  claim every pub method except [cut_and_switch, move, save_feature, delete_feature] {
    @features.size == old @features.size and every at, was in old @features {
      @features[at].id == was.id and (was.is_cut or @features[at].column() == was.column())
    }
  }
  // No other method changes which version a card uses.
  claim every pub method except [switch, cut_and_switch, move, save_feature, delete_feature] {
    @features.size == old @features.size
      and every at, was in old @features { @features[at].is_switched == was.is_switched }
  }

// Why a feature or a piece of groundwork wasn't saved.
pub type Refusal =
  | name_is_taken
  | unknown_groundwork
  | part_is_taken
  | deleted
  | fallback_is_worth_more(name: Text, value: Int, full_value: Int)
  | fallback_is_gone

fn has_all_it_needs(feature: Feature, groundwork: [Groundwork]) -> Bool {
  claim result
    == ((every need in feature.needs {
      any work in groundwork { work.id == need }
    })
      and if feature.fallback is some(fallback) {
        every need in fallback.needs {
          any work in groundwork { work.id == need }
        }
      })

  are_all_in(feature.needs, groundwork)
    and (if feature.fallback is some(fallback) {
      are_all_in(fallback.needs, groundwork)
    } else {
      true
    })
}

fn are_all_in(needs: [Id], groundwork: [Groundwork]) -> Bool {
  needs.all(need => groundwork.any(work => work.id == need))
}

pub fn is_same_name(a: Str, b: Str) -> Bool { unicode.name_key(a) == unicode.name_key(b) }

pub fn Board.new(budget: Money) -> Board { Board { budget, features: [], groundwork: [] } }

// This is none if the lists break any of a board's rules.
pub fn Board.from_lists(
  budget: Money,
  currency: Currency,
  features: [Feature],
  groundwork: [Groundwork],
) -> Board? {
  claim every board: Board {
    if board.budget == budget
        and board.currency == currency
        and identical(board.features, features)
        and identical(board.groundwork, groundwork) {
      identical(result, some(board))
    }
  }

  is_sound = all_differ(features, feature => feature.id)
    and all_differ(groundwork, work => work.id)
    and features.all(feature => has_all_it_needs(feature, groundwork))
    and features.all(feature => feature.has_sound_versions())
    and all_differ(features, feature => unicode.name_key(feature.name))
    and all_differ(groundwork, work => unicode.name_key(work.name))
  if is_sound { Board { budget, currency, features, groundwork } } else { none }
}

fn all_differ<T>(items: [T], key_of: pure fn(T) -> Text) -> Bool {
  claim result == every later in 0..items.size {
    every earlier in 0..later { key_of(items[earlier]) != key_of(items[later]) }
  }

  keys = items.map(key_of)
  every later in 0..keys.size {
    every earlier in 0..later { keys[earlier] != keys[later] }
  }
}

pub proof fn Board.ids_are_unique(self) {
  claim every a in @features {
    every b in @features { a.id != b.id or identical(a, b) }
  }
}

// The features that are still in the design.
pub fn Board.kept(self) -> List<Feature> { @features.filter(feature => not feature.is_cut) }

pub spec fn Board.exact_total(self) -> Int {
  exact_cost(@features.filter(feature => not feature.is_cut), @groundwork)
}

// What the design costs as it stands.
pub fn Board.total(self) -> Int {
  claim result == @exact_total()

  cost_of(@kept(), @groundwork)
}

pub fn Board.column(self, column: Column) -> List<Feature> {
  @features.filter(feature => feature.column() == column)
}

pub fn Board.feature(self, id: Str) -> Feature? {
  @features.first_where(feature => feature.id == id)
}

// The same design, with no fallback left for a plan to switch to.
pub fn Board.without_spare_fallbacks(self) -> Board {
  claim identical(result, Board { ..self, features: result.features })
  claim identical(result.features, @features.map(feature => feature.without_spare_fallback()))

  Board { ..self, features: @features.map(feature => feature.without_spare_fallback()) }
}

// The features that would still be in the design if these were cut.
pub fn Board.kept_without(self, ids: [Id]) -> List<Feature> {
  @features.filter(feature => not feature.is_cut and not ids.has(feature.id))
}

pub spec fn Board.exact_total_without(self, ids: [Id]) -> Int {
  exact_cost(
    @features.filter(feature => not feature.is_cut and not ids.has(feature.id)),
    @groundwork,
  )
}

// What the design would cost if these features were cut.
pub fn Board.total_without(self, ids: [Id]) -> Int {
  claim result == @exact_total_without(ids)

  cost_of(@kept_without(ids), @groundwork)
}

pub proof fn Board.cutting_more_costs_no_more(self, fewer: [Id], more: [Id]) {
  require every id in fewer { more.has(id) }
  claim @exact_total_without(more) <= @exact_total_without(fewer)

  less = @features.filter(feature => not feature.is_cut and not more.has(feature.id))
  rest = @features.filter(feature => not feature.is_cut and not fewer.has(feature.id))
  prove less.sum(feature => feature.cost_in_use()) <= rest.sum(feature => feature.cost_in_use())
  prove every work in @groundwork { work.charge(less) <= work.charge(rest) }
}

// How much the total would fall if these features were cut.
pub fn Board.saving(self, ids: [Id]) -> Int { @total() - @total_without(ids) }

// What the design would cost if this feature were in it.
pub spec fn Board.exact_total_with(self, id: Id) -> Int {
  exact_cost(@features.filter(feature => not feature.is_cut or feature.id == id), @groundwork)
}

spec fn extra_charge(work: Groundwork, added: Feature, features: [Feature]) -> Int {
  is_paid_for = any other in features { not other.is_cut and other.uses(work.id) }
  if added.uses(work.id) and not is_paid_for { work.cost } else { 0 }
}

// How much the total would rise if this feature were put back.
pub fn Board.cost_to_restore(self, id: Id) -> Int {
  claim result == @exact_total_with(id) - @exact_total()

  // It's the card's own cost and the groundwork that the design isn't already paying for.
  claim every feature in @features {
    if feature.id == id and feature.is_cut {
      result
        == feature.cost_in_use() + @groundwork.sum(work => extra_charge(work, feature, @features))
    }
  } by {
    restoring_adds_only_what_is_new(self, feature)
  }

  var restored = self
  restored.restore(id)
  restored.total() - @total()
}

// Every card keeps its place and its priority, so a restored one goes back where it was.
spec fn Board.differs_only_in_cuts(self, earlier: Board) -> Bool {
  @features.size == earlier.features.size and every at, was in earlier.features {
    identical(@features[at], Feature { ..was, is_cut: @features[at].is_cut })
  }
}

pub spec fn Board.exact_after(self, cuts: [Id], switches: [Id]) -> [Feature] {
  @features.map(feature => feature.after(cuts, switches))
}

// Every card, as it would be if some were cut and others were switched to their fallbacks.
pub fn Board.after(self, cuts: [Id], switches: [Id]) -> List<Feature> {
  claim identical(result, @exact_after(cuts, switches))

  @features.map(feature => feature.after(cuts, switches))
}

pub fn Board.cut_and_switch(edit self, cuts: [Id], switches: [Id]) {
  claim identical(@features, (old self).exact_after(cuts, switches))
  claim identical(self, Board { ..old self, features: @features })
  claim if switches.is_empty() {
    identical(@kept(), (old self).kept_without(cuts))
      and (old self).total() - @total() == (old self).saving(cuts)
      and @differs_only_in_cuts(old self)
  }

  @features = @features.map(feature => feature.after(cuts, switches))
}

pub fn Board.restore(edit self, id: Id) {
  claim @exact_total() == (old self).exact_total_with(id)
  claim @differs_only_in_cuts(old self)
  claim every at, was in old @features { @features[at].is_cut == (was.is_cut and was.id != id) }

  proof restoring_changes_no_costs(@features, id, @groundwork)
  @features =
    @features.map(feature => Feature { ..feature, is_cut: feature.is_cut and feature.id != id })
}

// What the design would cost if this card used its other version.
pub spec fn Board.exact_total_if_switched(self, id: Id) -> Int {
  switched = @features.map(feature => if feature.id == id { feature.toggled() } else { feature })
  exact_cost(switched.filter(feature => not feature.is_cut), @groundwork)
}

// How much the total would fall if this card were switched. It's negative if the total would rise.
pub fn Board.switch_saving(self, id: Id) -> Int {
  claim result == @exact_total() - @exact_total_if_switched(id)

  // Switching a cut card changes nothing in the design.
  claim every feature in @features {
    if feature.id == id and feature.is_cut { result == 0 }
  } by {
    switching_a_cut_card_changes_nothing(self, feature)
  }

  var switched = self
  switched.switch(id)
  @total() - switched.total()
}

// Switches a card to its fallback, or back. It keeps its name, its column and its place.
pub fn Board.switch(edit self, id: Id) {
  claim @exact_total() == (old self).exact_total_if_switched(id)
  claim identical(self, Board { ..old self, features: @features })
  claim @features.size == old @features.size and every at, was in old @features {
    identical(@features[at], Feature { ..was, is_switched: @features[at].is_switched })
      and (@features[at].is_switched != was.is_switched)
        == (was.id == id and was.fallback is not none)
  }

  @features = @features.map(feature => if feature.id == id { feature.toggled() } else { feature })
}

// Puts a feature in a column, just above the feature `before`, or else at the bottom. In Cut, it
// keeps its place instead.
pub fn Board.move(edit self, id: Id, column: Column, before: Id?) {
  claim if column == :cut { (old self).total() - @total() == (old self).saving([id]) }
  claim if column == :cut { @differs_only_in_cuts(old self) }

  // No card is added or lost, and only this one changes, in nothing but its column.
  claim identical(self, Board { ..old self, features: @features })
  claim @features.size == old @features.size
  claim every was in old @features {
    @features.has(if was.id == id { was.in_column(column) } else { was })
  }

  if column == :cut { return @cut_and_switch([id], []) }

  at = @features.find_where(feature => feature.id == id) else return
  @features[at] = @features[at].in_column(column)
  @reorder(id, before)
}

fn Board.reorder(edit self, id: Id, before: Id?) {
  claim is_permutation(@features, old @features)
  claim @total() == (old self).total()
  claim identical(self, Board { ..old self, features: @features })

  from = @features.find_where(feature => feature.id == id) else return
  moved = @features.remove(from)
  to = @features.find_where(feature => feature.id == before) else @features.size
  @features.insert(to, moved)
  proof order_does_not_change_cost(@kept(), (old self).kept(), @groundwork)
}

// Replaces the feature that has this one's id, or else adds this one at the end.
pub fn Board.save_feature(edit self, feature: Feature) {
  claim succeeds
    == ((every other in old @features {
      other.id == feature.id or not is_same_name(other.name, feature.name)
    })
      and has_all_it_needs(feature, old @groundwork)
      and feature.has_sound_versions())

  claim if fails { identical(self, old self) } else { @features.has(feature) }
  claim every other in old @features { other.id == feature.id or @features.has(other) }

  if @features.any(other => other.id != feature.id and is_same_name(other.name, feature.name)) {
    fail Refusal.name_is_taken
  }

  if not has_all_it_needs(feature, @groundwork) { fail Refusal.unknown_groundwork }
  if feature.is_switched and feature.fallback is none { fail Refusal.fallback_is_gone }
  if feature.fallback is some(fallback) and fallback.value > feature.value {
    fail Refusal.fallback_is_worth_more(fallback.name, fallback.value, feature.value)
  }

  match @features.find_where(other => other.id == feature.id) {
    some(at) => @features[at] = feature
    none => @features.push(feature)
  }
}

pub fn Board.delete_feature(edit self, id: Str) {
  claim identical(self, Board { ..old self, features: @features })
  claim every was in old @features { @features.has(was) == (was.id != id) }

  at = @features.find_where(feature => feature.id == id) else return
  _ = @features.remove(at)
}

// Replaces the groundwork that has this one's id, or else adds this one at the end.
pub fn Board.save_groundwork(edit self, work: Groundwork) {
  claim succeeds == every other in old @groundwork {
    other.id == work.id or not is_same_name(other.name, work.name)
  }

  claim if fails { identical(self, old self) } else { @groundwork.has(work) }
  claim every other in old @groundwork { other.id == work.id or @groundwork.has(other) }

  if @groundwork.any(other => other.id != work.id and is_same_name(other.name, work.name)) {
    fail Refusal.name_is_taken
  }

  match @groundwork.find_where(other => other.id == work.id) {
    some(at) => @groundwork[at] = work
    none => @groundwork.push(work)
  }
}

pub fn Board.delete_groundwork(edit self, id: Str) {
  claim every was in old @groundwork { @groundwork.has(was) == (was.id != id) }

  // No other groundwork goes uncharged.
  claim every at, was in old @features { has_lost_only(id, was, @features[at]) }

  at = @groundwork.find_where(work => work.id == id) else return
  _ = @groundwork.remove(at)
  @features = @features.map(feature => feature.needing_only(need => need != id))
}

spec fn has_lost_only(id: Str, was: Feature, now: Feature) -> Bool {
  identical(now, Feature { ..was, needs: now.needs, fallback: now.fallback })
    and (every need in was.needs { need == id or now.needs.has(need) })
    and match (was.fallback, now.fallback) {
      (some(before), some(after)) => identical(after, Fallback { ..before, needs: after.needs })
        and every need in before.needs { need == id or after.needs.has(need) }
      (none, none) => true
      else => false
    }
}
