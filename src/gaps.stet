// Words the uncovered minutes. Every reply that gives them gets its text here.
import ./calendar { show_span }
import ./hours { Hours, Span }
import ./roster { Roster }
import ./team { Name, Role }

// A gap has one reason, so it ends where that changes.
data Gap { role: Role, span: Span, reason: Reason }

type Reason = nobody_on | left(Name) | away(Name) | recovering(Name)

// Returns a line for each uncovered span, with the reason for it.
pub fn list(roster: Roster, window: Hours) -> Text {
  claim result.bytes == find(roster, window).flat_map(gap => line_for(gap).bytes)

  var lines = ""
  for gap in find(roster, window) { lines.add(line_for(gap)) }

  lines
}

pub fn total(roster: Roster, window: Hours) -> Text {
  spec first = roster.uncovered(:first, window).minutes()
  spec backup = roster.uncovered(:backup, window).minutes()
  claim result == "Uncovered minutes: first call {first}, backup {backup}."

  totals = Role.all.map(role => "{role.title} {roster.uncovered(role, window).minutes()}")
  "Uncovered minutes: {totals.join(", ")}."
}

fn line_for(gap: Gap) -> Text {
  reason: Text = match gap.reason {
    :nobody_on => "nobody is on"
    :left(midwife) => "{midwife} has left"
    :away(midwife) => "{midwife} is away"
    :recovering(midwife) => "{midwife} is recovering"
  }

  "Uncovered: {gap.role.title} {show_span(gap.span)}, {reason}.\n"
}

fn find(roster: Roster, window: Hours) -> List<Gap> {
  // **Uncovered minutes.** Each one in the window is listed, once, and no other is.
  claim every role: Role, minute: Int {
    lists(result, role, minute) == (window.has(minute) and not roster.is_covered(role, minute))
  }

  claim lists_nothing_twice(result)
  claim have_true_reasons(result, roster)

  var gaps = find_for(roster, :first, window) + find_for(roster, :backup, window)
  gaps.sort_by(gap => gap.span.start)
  gaps
}

fn find_for(roster: Roster, role: Role, window: Hours) -> List<Gap> {
  claim every minute: Int {
    lists(result, role, minute) == (window.has(minute) and not roster.is_covered(role, minute))
  }

  claim lists_nothing_twice(result)
  claim have_true_reasons(result, roster) and every gap in result { gap.role == role }

  var gaps = List<Gap>(), unexplained = roster.uncovered(role, window)
  spec uncovered = unexplained
  names = roster.midwives()
  for done, midwife in names {
    invariant every minute: Int {
      unexplained.has(minute)
        == (uncovered.has(minute) and not any i in 0..done { roster.holds(names[i], role, minute) })
    }

    invariant every minute: Int {
      lists(gaps, role, minute) == (uncovered.has(minute) and not unexplained.has(minute))
    }

    invariant have_true_reasons(gaps, roster)
    invariant every gap in gaps { gap.role == role }

    schedule = roster.schedule(midwife)
    hers = unexplained.intersection(schedule.duty(role))
    if hers.is_empty() { continue }

    in_practice = hers.without(schedule.left)
    add(edit gaps, role, hers.intersection(schedule.left), :left(midwife))
    add(edit gaps, role, in_practice.intersection(schedule.away), :away(midwife))
    add(edit gaps, role, in_practice.without(schedule.away), :recovering(midwife))
    unexplained = unexplained.without(hers)
  }

  add(edit gaps, role, unexplained, :nobody_on)
  gaps
}

// Adds a gap for each span of the set.
fn add(edit gaps: List<Gap>, role: Role, set: Hours, reason: Reason) {
  claim every minute: Int {
    lists(gaps, role, minute) == (lists(old gaps, role, minute) or set.has(minute))
  }

  claim if lists_nothing_twice(old gaps)
      and (every minute: Int { not (set.has(minute) and lists(old gaps, role, minute)) }) {
    lists_nothing_twice(gaps)
  }

  claim every gap in gaps {
    (old gaps).has(gap) or (gap.role == role and gap.reason == reason and set.spans.has(gap.span))
  }

  // If two gaps overlapped, both would have the minute in which the later one starts.
  prove every gap in gaps, span in set.spans {
    if gap.role == role and gap.span.overlaps(span) {
      set.has(max(gap.span.start, span.start))
        and lists(gaps, role, max(gap.span.start, span.start))
    }
  }

  gaps.append(set.spans.map(span => Gap { role, span, reason }))
}

// ## Words for claims

spec fn lists(gaps: [Gap], role: Role, minute: Int) -> Bool {
  any gap in gaps { gap.role == role and gap.span.has(minute) }
}

spec fn lists_nothing_twice(gaps: [Gap]) -> Bool {
  every i in 0..gaps.size, j in 0..gaps.size { i == j or gaps[i].is_apart_from(gaps[j]) }
}

spec fn Gap.is_apart_from(self, other: Gap) -> Bool {
  @role != other.role or @span.end <= other.span.start or other.span.end <= @span.start
}

spec fn have_true_reasons(gaps: [Gap], roster: Roster) -> Bool {
  every gap in gaps, minute: Int {
    if gap.span.has(minute) { gap.reason.is_true(roster, gap.role, minute) }
  }
}

// For a midwife, it also has to be the first that's true of left, away and recovering.
spec fn Reason.is_true(self, roster: Roster, role: Role, minute: Int) -> Bool {
  match self {
    :nobody_on => every name: Name { not roster.holds(name, role, minute) }
    :left(midwife) => roster.holds(midwife, role, minute) and roster.has_left_at(midwife, minute)
    :away(midwife) => roster.holds(midwife, role, minute)
      and roster.is_away(midwife, minute)
      and not roster.has_left_at(midwife, minute)
    :recovering(midwife) => roster.holds(midwife, role, minute)
      and roster.is_recovering(midwife, minute)
      and not roster.has_left_at(midwife, minute)
      and not roster.is_away(midwife, minute)
  }
}
