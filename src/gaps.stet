// Words the uncovered minutes. Every reply that gives them gets its text here.
import ./calendar { show_span }
import ./hours { Hours }
import ./roster { lists, lists_nothing_twice, Roster, Shift }
import ./team { Role }

// Returns a line for each uncovered span, with the reason for it.
pub fn list(roster: Roster, window: Hours) -> Text {
  claim result.bytes == find(roster, window).flat_map(gap => line_for(gap).bytes)

  var lines = ""
  for gap in find(roster, window) { lines.add(line_for(gap)) }

  lines
}

fn find(roster: Roster, window: Hours) -> List<Shift> {
  // **Uncovered minutes.** Each one in the window is listed, once, and no other is.
  claim every role: Role, minute: Int {
    lists(result, role, minute) == (window.has(minute) and not roster.is_covered(role, minute))
  }

  claim if roster.shares_no_role() { lists_nothing_twice(result) }

  // The reason is true of every minute.
  claim every gap in result { roster.agrees_with(gap) }
  claim every gap in result, minute: Int {
    if gap.midwife is some(midwife) and gap.span.has(minute) {
      roster.is_recovering(midwife, minute)
    }
  }

  var gaps = roster.shifts(:first, roster.uncovered(:first, window))
  backup = roster.shifts(:backup, roster.uncovered(:backup, window))
  gaps.append(backup)
  gaps.sort_by(gap => gap.span.start)
  gaps
}

fn line_for(gap: Shift) -> Text {
  reason: Text = if gap.midwife is some(midwife) {
    "{midwife} is recovering"
  } else {
    "nobody is on"
  }

  "Uncovered: {gap.role.title} {show_span(gap.span)}, {reason}.\n"
}

pub fn total(roster: Roster, window: Hours) -> Text {
  spec first = roster.uncovered(:first, window).minutes()
  spec backup = roster.uncovered(:backup, window).minutes()
  claim result == "Uncovered minutes: first call {first}, backup {backup}."

  totals = Role.all.map(role => "{role.title} {roster.uncovered(role, window).minutes()}")
  "Uncovered minutes: {totals.join(", ")}."
}
