// The notices that tell everyone when some of a midwife's duty becomes uncovered.
import ./calendar { show_length }
import ./hours { Hours, Minute, Span }
import ./notices { Notices }
import ./schedules { Schedule }
import ./team { Name, Practice }

pub type Warning {
  news: Text,
  uncovered: Hours,
  window: Span?,  // The span to give `gaps`, or none for its default.
}

// Returns a warning if more of her duty ahead is in her recovery than was before.
pub fn of_long_night(midwife: Name, before: Schedule, after: Schedule, now: Minute) -> Warning? {
  uncovered = after.duty_in_recovery(now)
  if uncovered.without(before.duty_in_recovery(now)).is_empty() { return none }

  Warning { news: "{midwife} had a long night", uncovered, window: none }
}

// Returns a warning if she wasn't away before for all her duty in this new span of time away.
pub fn of_time_away(midwife: Name, before: Schedule, span: Span) -> Warning? {
  uncovered = before.on_call().intersection(span.hours())
  if uncovered.without(before.away).is_empty() { return none }

  Warning { news: "{midwife} is away", uncovered, window: span }
}

// Returns a warning if a midwife who has just left has any duty ahead.
pub fn of_leaving(midwife: Name, schedule: Schedule, now: Minute) -> Warning? {
  uncovered = schedule.on_call().from(now)
  (first, last) = (try uncovered.spans.first(), try uncovered.spans.last())
  window = calendar.cut_to_fit(Span { start: first.start, end: last.end })
  Warning { news: "{midwife} has left", uncovered, window }
}

// Tells everyone but the user, if any, whose command caused it.
pub fn Warning.send(
  self,
  edit notices: Notices,
  practice: Practice,
  now: Minute,
  by: Name? = none,
) {
  text = @text()
  for reader in practice.midwives + [team.planner] {
    if by != some(reader) { notices.tell(reader, now, text) }
  }
}

fn Warning.text(self) -> Text {
  request: Text = if @window is some(span) { "gaps {calendar.spell_out(span)}" } else { "gaps" }
  "{@news}, so {show_length(@uncovered.minutes())} of her duty is uncovered. Type: {request}"
}
