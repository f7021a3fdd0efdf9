// Words the uncovered minutes. Every reply that gives them gets its text here.
import ./calendar { show_span }
import ./hours { Hours }
import ./roster { Cause, Roster }
import ./shifts { Shift, shifts_join }
import ./team { Role }

// Returns a line for each uncovered span, with the reason for it.
pub fn list(roster: Roster, window: Hours) -> Text {
  claim result.bytes == find(roster, window).flat_map(gap => line_for(gap).bytes)

  var lines = ""
  for gap in find(roster, window) { lines.add(line_for(gap)) }

  lines
}

// `cause` only matters if the shift has a midwife.
data Gap { shift: Shift, cause: Cause }

spec fn lists(gaps: [Gap], role: Role, minute: Int) -> Bool {
  any gap in gaps { gap.shift.role == role and gap.shift.span.has(minute) }
}

spec fn lists_nothing_twice(gaps: [Gap]) -> Bool {
  every i in 0..gaps.size, j in 0..gaps.size {
    i == j or gaps[i].shift.is_apart_from(gaps[j].shift)
  }
}

// The reason is true of every minute, and is the first that's true of left, away and recovering.
spec fn Gap.is_true_of(self, roster: Roster) -> Bool {
  shifts.agrees_with(roster, @shift) and every minute: Int {
    if @shift.midwife is some(midwife) and @shift.span.has(minute) {
      match @cause {
        :left => if roster.shares_no_role() { roster.has_left_at(midwife, minute) }
        :away => not roster.has_left_at(midwife, minute)
          and if roster.shares_no_role() { roster.is_away(midwife, minute) }
        :recovering => roster.is_recovering(midwife, minute)
          and not roster.has_left_at(midwife, minute)
          and not roster.is_away(midwife, minute)
      }
    }
  }
}

fn find(roster: Roster, window: Hours) -> List<Gap> {
  // **Uncovered minutes.** Each one in the window is listed, once, and no other is.
  claim every role: Role, minute: Int {
    lists(result, role, minute) == (window.has(minute) and not roster.is_covered(role, minute))
  }

  claim if roster.shares_no_role() { lists_nothing_twice(result) }
  claim every gap in result { gap.is_true_of(roster) }

  var gaps = find_for(roster, :first, window) + find_for(roster, :backup, window)
  gaps.sort_by(gap => gap.shift.span.start)
  gaps
}

// A gap has one reason, so it ends where that changes.
fn find_for(roster: Roster, role: Role, window: Hours) -> List<Gap> {
  claim every minute: Int {
    lists(result, role, minute) == (window.has(minute) and not roster.is_covered(role, minute))
  }

  claim if roster.shares_no_role() { lists_nothing_twice(result) }
  claim every gap in result { gap.shift.role == role and gap.is_true_of(roster) }

  uncovered = roster.uncovered(role, window)
  (by_leaving, by_time_away) = (roster.lost_to(:left, role), roster.lost_to(:away, role))
  left = shifts.divide(roster, role, uncovered.intersection(by_leaving))
  away = shifts.divide(roster, role, uncovered.without(by_leaving).intersection(by_time_away))
  others = shifts.divide(roster, role, uncovered.without(by_leaving).without(by_time_away))
  proof shifts_join(left, away)
  proof shifts_join(left + away, others)
  left.map(shift => Gap { shift, cause: :left })
    + away.map(shift => Gap { shift, cause: :away })
    + others.map(shift => Gap { shift, cause: :recovering })
}

fn line_for(gap: Gap) -> Text {
  Shift { role, span, midwife } = gap.shift
  reason: Text = match midwife {
    none => "nobody is on"
    some(name) => "{name} {gap.cause.phrase}"
  }

  "Uncovered: {role.title} {show_span(span)}, {reason}.\n"
}

pub fn total(roster: Roster, window: Hours) -> Text {
  spec first = roster.uncovered(:first, window).minutes()
  spec backup = roster.uncovered(:backup, window).minutes()
  claim result == "Uncovered minutes: first call {first}, backup {backup}."

  totals = Role.all.map(role => "{role.title} {roster.uncovered(role, window).minutes()}")
  "Uncovered minutes: {totals.join(", ")}."
}
