// Every change that a person can make to the open board. app.stet claims who may make which.
import ./board_state { BoardState }
import ./costing { Column, Feature, Groundwork, Id }
import ./edits { save_feature_form, save_groundwork_form }
import ./money { Currency, Money }
import ./notices
import ./savings { RestoreQuote, SwitchQuote, accept_restore, accept_switch }
import ./session { change }
import ./suggestions { Suggestion }

pub fn replace_board(other: BoardState) { change(it => it = copy other) }

pub fn dismiss_repairs() {
  shown = copy session.state.repairs
  change(it => it.repairs.retain(repair => not shown.has(repair)))
}

pub fn set_currency(currency: Currency) { change(it => it.board.currency = currency) }

pub fn set_budget(budget: Money) { change(it => it.board.budget = budget) }

pub fn save_feature(original: Feature?, edited: Feature) {
  change(it => save_feature_form(edit it.board, original, edited))
}

pub fn delete_feature(feature: Feature) {
  change(it => it.board.delete_feature(feature.id))
  notices.deleted(feature.name)
}

pub fn save_groundwork(original: Groundwork?, edited: Groundwork) {
  change(it => save_groundwork_form(edit it.board, original, edited))
}

pub fn delete_groundwork(work: Groundwork) {
  change(it => it.board.delete_groundwork(work.id))
  notices.deleted(work.name)
}

pub fn move(id: Id, column: Column, before: Id?) { change(it => it.move(id, column, before)) }

pub fn restore(shown: RestoreQuote) {
  if not change(it => accept_restore(edit it.board, shown)) { notices.out_of_date("restored") }
}

pub fn switch(shown: SwitchQuote) {
  if not change(it => accept_switch(edit it.board, shown)) { notices.out_of_date("switched") }
}

pub fn follow(suggestion: Suggestion) {
  if try_to_follow(suggestion) {
    notices.followed(suggestion.quote, session.board.currency)
  } else if not suggestion.suits(session.board.budget) {
    notices.other_budget()
  } else {
    notices.out_of_date(
      if suggestion.quote.switches.is_empty() { "cut" } else { "cut or switched" }
    )
  }
}

fn try_to_follow(suggestion: Suggestion) -> Bool {
  change(it => suggestions.follow(edit it.board, suggestion))
}
