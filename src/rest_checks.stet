// Holds a midwife's hours in the roster to the rules of src/rest.stet, and to her time off.
import ./hours { Minute, Span, week }
import ./problems { Problem }
import ./rest { Rules }
import ./roster { Roster }
import ./team { Name }

// Returns why a midwife can't have these hours, which she has just been given.
pub fn breach(roster: Roster, rules: Rules, midwife: Name, taken: Span) -> Problem? {
  claim (result is none) == roster.is_rested_for(rules, midwife, taken)

  // Even if she's back, some of the time for which she had left is ahead if the clock was set back.
  schedule = roster.schedule(midwife)
  if schedule.left.overlaps(taken.hours()) { return :has_left(midwife) }
  if schedule.away.intersection(taken.hours()).first() is some(span) { return :away(midwife, span) }
  if schedule.recovery.intersection(taken.hours()).first() is some(span) {
    return :recovering(midwife, span)
  }

  rules.breach(midwife, schedule.busy(), taken)
}

// Returns the limit that's broken by her earliest unbroken duty in the next 168 hours that breaks
// one. It counts even duty for which she's no cover.
pub fn overwork(roster: Roster, rules: Rules, midwife: Name, now: Minute) -> Problem? {
  claim (result is not none) == roster.is_overworked(rules, midwife, now)

  schedule = roster.schedule(midwife)
  busy = schedule.busy()
  for duty in schedule.on_call().within(Span { start: now, end: now + week }).spans {
    if rules.breach(midwife, busy, duty) is some(breach) {
      proof rest.some_minute_breaks(rules, busy, duty)
      return breach
    }
  }

  none
}
