// Applies every rule of reported speech to a sentence, in the order that they depend on each other.
import ../reading/words { Word }
import ./capitals { settle_capital }
import ./context { Context }
import ./day_promises { has_dates, keeps_dates, may_skip_a_day }
import ./days { resolve_days }
import ./draft { Draft }
import ./frame { Opening, add_frame, settle_stops }
import ./pointers { resolve_pointers }
import ./pronouns { resolve_pronouns }
import ./questions { Question, settle_auxiliary }
import ./short_forms { write_short_forms }
import ./someone_else { mark_someone_else }
import ./spans { resolve_spans }
import ./tenses { shift_tenses }

// The words are in the order of a statement.
pub fn apply_rules(
  edit draft: Draft,
  words: [Word],
  opening: Opening,
  question: Question?,
  context: Context,
) {
  claim may_skip_a_day(words) or has_dates(draft, words, words.size, context.hearing.date)

  add_frame(edit draft, words, opening, question, context)
  write_short_forms(edit draft, words)
  resolve_pointers(edit draft, words)
  resolved = resolve_pronouns(edit draft, words, context.hearing, exchange: context.exchange)
  if question is none { mark_someone_else(edit draft, words, resolved, context) }
  shift_tenses(edit draft, words, resolved.plurals)
  if question?.inversion is some(inversion) { settle_auxiliary(edit draft, words, inversion) }
  first_spoken = words.find_where(word => word.order == opening.first)
  if first_spoken is some(at) and not opening.has_connective {
    settle_capital(edit draft, words, at, context.names)
  }

  settle_stops(edit draft, words)
  resolve_spans(edit draft, words)

  // The days are drafted apart and have the last word, so no other rule can take a date out.
  var days = Draft { answers: draft.answers }
  resolve_days(edit days, words, context.hearing.date)
  draft.give_way_to(days)
  proof keeps_dates(draft, days, words, words.size, context.hearing.date)
}
