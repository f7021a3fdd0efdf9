// Words the uncovered minutes. Every reply that gives them gets its text here.
import ./calendar { show_span }
import ./hours { Hours }
import ./roster { Roster }
import ./team { Role }

// Returns a line for each uncovered span, with the reason for it.
pub fn list(roster: Roster, window: Hours) -> Text {
  var gaps = Role.all.flat_map(role => roster.shifts(role, roster.uncovered(role, window)))
  gaps.sort_by(gap => gap.span.start)
  var lines = ""
  for gap in gaps {
    reason: Text = if gap.midwife is some(midwife) {
      "{midwife} is recovering"
    } else {
      "nobody is on"
    }

    lines.add("Uncovered: {gap.role.title} {show_span(gap.span)}, {reason}.\n")
  }

  lines
}

pub fn total(roster: Roster, window: Hours) -> Text {
  totals = Role.all.map(role => "{role.title} {roster.uncovered(role, window).minutes()}")
  "Uncovered minutes: {totals.join(", ")}."
}
