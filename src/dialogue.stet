// The dialogue after a long night. It's a draft, to which a midwife adds by picking replacements.
import ./calendar { show_length, show_span, show_time }
import ./drafts { Draft }
import ./gaps
import ./moves
import ./preview
import ./protocol { Context }
import ./replacements { Offer }
import ./roster { Roster }
import ./team { Role }

// Opens the dialogue in place of any other draft, if she's recovering and has a duty ahead.
pub fn open_recovery(edit current: Draft?, roster: Roster, context: Context) -> Text {
  schedule = roster.schedule(context.user)
  recovery = schedule.recovery_at(context.now) else return "OK You have no recovery time ahead."
  var reply = "You're recovering until {show_time(recovery.end)}.\n"
  if replacements.next_duty(schedule, context.now).is_empty() {
    return reply + "OK You have no duty ahead."
  }

  var draft = Draft { offers: [] }
  if current is some(earlier) and not earlier.moves.is_empty() {
    if earlier.offers is none {
      reply.add("This replaces the draft that you had open.\n")
    } else {
      draft.moves = earlier.moves
    }
  }

  reply.add(review(edit draft, roster, context))
  current = draft
  reply
}

// Shows where the dialogue stands, and keeps the offers so that a pick gets just what was shown.
pub fn review(edit draft: Draft, roster: Roster, context: Context) -> Text {
  // **Uncovered minutes.** The reply lists and counts those of her whole next duty. It takes the
  // draft as cover only if that could be agreed.
  spec whole_duty = replacements.next_duty(roster.schedule(context.user), context.now)
  claim if moves.make_checked(roster, draft.moves, context.practice, context.now) returns agreed {
    result.contains(gaps.list(agreed, whole_duty))
      and result.contains(gaps.total(agreed, whole_duty))
  } else {
    result.contains(gaps.list(roster, whole_duty))
      and result.contains(gaps.total(roster, whole_duty))
  }

  Context { user, now, practice, .. } = context
  schedule = roster.schedule(user)
  duty = replacements.next_duty(schedule, now)
  var reply = ""
  for role in Role.all {
    for span in schedule.duty(role).intersection(duty).spans {
      reply.add("Next duty: {role.title} {show_span(span)}\n")
    }
  }

  if not draft.moves.is_empty() {
    reply.add(preview.parts(draft.moves) + preview.effects(roster, draft.moves, context))
  }

  // Parts that can't be agreed cover nothing.
  after = moves.make_checked(roster, draft.moves, practice, now) catch _ {
    draft.offers = []
    return reply + gaps.list(roster, duty) + "OK {gaps.total(roster, duty)} Next: drop or cancel."
  }

  // A swap moves a minute only once, so she can't pass on the hours that this one gives her.
  var to_offer = copy duty
  for move in draft.moves {
    if move.to == user { to_offer = to_offer.without(move.span.hours()) }
  }

  offers = replacements.rank(after, practice, user, to_offer)
  draft.offers = offers.map(offer => copy offer.move)
  for index, offer in offers { reply.add("Choice {index + 1}: {describe(offer)}\n") }

  if offers.is_empty() and after.schedule(user).on_call().overlaps(to_offer) {
    reply.add("No colleague can take what's left.\n")
  }

  reply.add(gaps.list(after, duty))
  if draft.moves.is_empty() {
    reply + "OK {gaps.total(after, duty)} Next: pick NAME, give or cancel."
  } else {
    reply + "OK If all agree: {gaps.total(after, duty)} Next: pick NAME, drop, propose or cancel."
  }
}

fn describe(offer: Offer) -> Text {
  Offer { move, uncovered_minutes, weekend_minutes, week_minutes } = offer
  var text = "{move.to}, {move.role.title} {show_span(move.span)}."
  text.add(
    " Fills {show_length(uncovered_minutes)} uncovered, busiest 7 days {show_length(week_minutes)}"
  )
  if weekend_minutes is some(minutes) { text.add(", weekends so far {show_length(minutes)}") }
  text + "."
}
