// How evenly the weekends are shared within a quarter. That's advice, and never stops a swap.
import ./calendar { Quarter, show_length }
import ./hours { Hours }
import ./roster { Roster }
import ./team { Name }

// Both roles count alike.
pub fn weekend_minutes(roster: Roster, midwife: Name, weekends: Hours) -> Int {
  roster.schedule(midwife).on_call().intersection(weekends).minutes()
}

// Returns the difference between the midwives with the most and the fewest weekend minutes.
pub fn spread(roster: Roster, midwives: [Name], weekends: Hours) -> Int {
  totals = midwives.map(midwife => weekend_minutes(roster, midwife, weekends))
  (totals.max() else 0) - (totals.min() else 0)
}

pub fn report(roster: Roster, midwives: [Name], quarter: Quarter) -> Text {
  weekends = quarter.weekends()
  var reply = ""
  for midwife in midwives {
    reply.add("{midwife}: {show_length(weekend_minutes(roster, midwife, weekends))}\n")
  }

  reply
    + "OK Weekends in {quarter.text()}. The spread is {show_length(spread(roster, midwives, weekends))}."
}
