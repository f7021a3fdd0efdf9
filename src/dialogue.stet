// The dialogue that finds cover. It's a draft, to which a midwife adds by picking replacements.
import ./calendar { show_length, show_span, show_time }
import ./drafts { Draft }
import ./gaps
import ./hours { Hours, Minute, Span }
import ./moves { Move }
import ./preview
import ./protocol { Context, Opening }
import ./replacements { Offer }
import ./roster { Roster }
import ./schedules { Schedule }
import ./team { Name, Practice, Role }

// What a dialogue finds cover for: her next duty after a long night, or all her duty in a span.
pub type Topic = recovery | cover(Span)

pub fn Topic.duty(self, schedule: Schedule, now: Minute) -> Hours {
  claim if self is :cover(span) {
    every minute: Int {
      result.has(minute)
        == (span.has(minute)
          and minute >= now
          and (schedule.first.has(minute) or schedule.backup.has(minute)))
    }
  }

  match self {
    :recovery => replacements.next_duty(schedule, now)
    :cover(span) => schedule.on_call().intersection(span.hours()).from(now)
  }
}

// Returns the reply.
pub fn run(edit current: Draft?, roster: Roster, context: Context, opening: Opening) -> Text {
  match opening {
    :recover => open_recovery(edit current, roster, context)
    :cover(midwife, span) => open_cover(edit current, midwife, span, roster, context)
  }
}

// Opens the dialogue in place of any other draft, if she's recovering and has a duty ahead.
fn open_recovery(edit current: Draft?, roster: Roster, context: Context) -> Text {
  schedule = roster.schedule(context.user)
  recovery = schedule.recovery_at(context.now) else return "OK You have no recovery time ahead."
  reply = "You're recovering until {show_time(recovery.end)}.\n"
  if replacements.next_duty(schedule, context.now).is_empty() {
    return reply + "OK You have no duty ahead."
  }

  reply + open(edit current, :recovery, roster, context)
}

// Opens the dialogue in place of any draft, if she has duty in the span. The planner only sees it.
fn open_cover(
  edit current: Draft?,
  midwife: Name,
  span: Span,
  roster: Roster,
  context: Context,
) -> Text {
  if not has_duty(roster, midwife, span) { return "OK {midwife} has no duty then." }
  if midwife == context.user { return open(edit current, :cover(span), roster, context) }

  (reply, _) = review(:cover(span), midwife, [], roster, context)
  reply
}

pub fn has_duty(roster: Roster, midwife: Name, span: Span) -> Bool {
  roster.schedule(midwife).on_call().overlaps(span.hours())
}

// Only a recovery dialogue that's opened again keeps its parts.
fn open(edit current: Draft?, topic: Topic, roster: Roster, context: Context) -> Text {
  var draft = Draft { topic }, reply = ""
  if current is some(earlier) and not earlier.moves.is_empty() {
    if topic is :recovery and earlier.topic is some(:recovery) {
      draft.moves = earlier.moves
    } else {
      reply.add("This replaces the draft that you had open.\n")
    }
  }

  reply.add(draft.review(roster, context))
  current = draft
  reply
}

// Returns a reply that shows where the dialogue stands with these parts, and the moves that it
// offers.
pub fn review(
  topic: Topic,
  midwife: Name,
  parts: [Move],
  roster: Roster,
  context: Context,
) -> (Text, List<Move>) {
  // **Uncovered minutes.** The reply lists and counts those of the topic's whole duty. It takes
  // the parts as cover only if they could be agreed.
  spec whole_duty = topic.duty(roster.schedule(midwife), context.now)
  claim if moves.make_checked(roster, parts, context.practice, context.now) returns agreed {
    result.0.contains(gaps.list(agreed, whole_duty))
      and result.0.contains(gaps.total(agreed, whole_duty))
  } else {
    result.0.contains(gaps.list(roster, whole_duty))
      and result.0.contains(gaps.total(roster, whole_duty))
  }

  Context { user, now, practice, .. } = context
  schedule = roster.schedule(midwife)
  duty = topic.duty(schedule, now)
  var reply = list_duty(topic, schedule, duty)
  if not parts.is_empty() {
    reply.add(preview.parts(parts) + preview.effects(roster, parts, context))
  }

  // Parts that can't be agreed cover nothing.
  after = moves.make_checked(roster, parts, practice, now) catch _ {
    return (conclude(reply, roster, duty, "OK", "drop or cancel"), [])
  }

  (choices, offers) = offer_choices(midwife, parts, duty, after, practice)
  (status, next) = if user != midwife {
    ("OK", "unplan, then plan")
  } else if parts.is_empty() {
    ("OK", "pick NAME, give or cancel")
  } else {
    ("OK If all agree:", "pick NAME, drop, propose or cancel")
  }

  (conclude(reply + choices, after, duty, status, next), offers)
}

// Returns the lines that list the choices, and their moves. `after` is the roster if the parts are
// agreed.
fn offer_choices(
  midwife: Name,
  parts: [Move],
  duty: Hours,
  after: Roster,
  practice: Practice,
) -> (Text, List<Move>) {
  // A swap moves a minute only once, so she can't pass on the hours that this one gives her.
  var to_offer = copy duty
  for move in parts {
    if move.to == midwife { to_offer = to_offer.without(move.span.hours()) }
  }

  offers = replacements.rank(after, practice, midwife, to_offer)
  var lines = ""
  for index, offer in offers { lines.add("Choice {index + 1}: {describe(offer)}\n") }

  if offers.is_empty() and after.schedule(midwife).on_call().overlaps(to_offer) {
    lines.add("No colleague can take what's left.\n")
  }

  (lines, offers.map(offer => copy offer.move))
}

fn conclude(reply: Str, roster: Roster, duty: Hours, status: Str, next: Str) -> Text {
  claim result.contains(gaps.list(roster, duty)) and result.contains(gaps.total(roster, duty))

  "{reply}{gaps.list(roster, duty)}{status} {gaps.total(roster, duty)} Next: {next}."
}

// The recovery dialogue lists first call before backup, and `cover` lists both roles by time.
fn list_duty(topic: Topic, schedule: Schedule, duty: Hours) -> Text {
  by_role = Role.all.flat_map(
    role => schedule.duty(role).intersection(duty).spans.map(span => (role, span))
  )
  (label, shifts) = match topic {
    :recovery => ("Next duty", by_role)
    :cover(_) => ("To cover", by_role.sorted_by(((_, span)) => span.start))
  }

  shifts.map(((role, span)) => "{label}: {role.title} {show_span(span)}\n").join("")
}

fn describe(offer: Offer) -> Text {
  Offer { move, uncovered_minutes, weekend_minutes, week_minutes } = offer
  var text = "{move.to}, {move.role.title} {show_span(move.span)}."
  text.add(
    " Fills {show_length(uncovered_minutes)} uncovered, busiest 7 days {show_length(week_minutes)}"
  )
  if weekend_minutes is some(minutes) { text.add(", weekends so far {show_length(minutes)}") }
  text + "."
}
