// Lists who has a role, from one change of midwife to the next.
import ./hours { Hours, Span }
import ./roster { Roster }
import ./team { Name, Role }

// Hours in which a role is with one midwife, or with nobody.
pub data Shift { role: Role, span: Span, midwife: Name? }

// Divides a window into shifts, in order.
pub fn divide(roster: Roster, role: Role, window: Hours) -> List<Shift> {
  claim every minute: Int { lists(result, role, minute) == window.has(minute) }
  claim every shift in result { shift.role == role and agrees_with(roster, shift) }
  claim if roster.shares_no_role() { lists_nothing_twice(result) }

  if window.is_empty() { return [] }

  var shifts = as_shifts(role, window.without(roster.filled(role)), none)
  names = roster.midwives()
  for done, midwife in names {
    invariant every minute: Int {
      lists(shifts, role, minute)
        == (window.has(minute)
          and (is_with(roster, none, role, minute)
            or any i in 0..done { roster.holds(names[i], role, minute) }))
    }

    invariant every shift in shifts { shift.role == role and agrees_with(roster, shift) }
    invariant if roster.shares_no_role() { lists_nothing_twice(shifts) }

    hers = as_shifts(role, roster.schedule(midwife).duty(role).intersection(window), midwife)
    prove every minute: Int {
      lists(hers, role, minute) == (window.has(minute) and roster.holds(midwife, role, minute))
    }

    proof shifts_join(shifts, hers)
    shifts.append(hers)
  }

  shifts.sort_by(shift => shift.span.start)
  shifts
}

fn as_shifts(role: Role, set: Hours, midwife: Name?) -> List<Shift> {
  claim every minute: Int { lists(result, role, minute) == set.has(minute) }
  claim every shift in result { shift.role == role and shift.midwife == midwife }
  claim lists_nothing_twice(result)

  set.spans.map(span => Shift { role, span, midwife })
}

// ## Words for claims

// The role is with that midwife in this minute, or with nobody if she's none.
pub spec fn is_with(roster: Roster, midwife: Name?, role: Role, minute: Int) -> Bool {
  if midwife is some(name) {
    roster.holds(name, role, minute)
  } else {
    every name: Name { not roster.holds(name, role, minute) }
  }
}

pub spec fn agrees_with(roster: Roster, shift: Shift) -> Bool {
  every minute: Int {
    if shift.span.has(minute) { is_with(roster, shift.midwife, shift.role, minute) }
  }
}

pub spec fn lists(shifts: [Shift], role: Role, minute: Int) -> Bool {
  any shift in shifts { shift.role == role and shift.span.has(minute) }
}

pub spec fn Shift.is_apart_from(self, other: Shift) -> Bool {
  @role != other.role or @span.end <= other.span.start or other.span.end <= @span.start
}

pub spec fn lists_nothing_twice(shifts: [Shift]) -> Bool {
  every i in 0..shifts.size, j in 0..shifts.size { i == j or shifts[i].is_apart_from(shifts[j]) }
}

// ## Lemmas

pub proof fn shifts_join(left: [Shift], right: [Shift]) {
  claim every role: Role, minute: Int {
    lists(left + right, role, minute) == (lists(left, role, minute) or lists(right, role, minute))
  }

  claim if lists_nothing_twice(left)
      and lists_nothing_twice(right)
      and (every role: Role, minute: Int {
        not (lists(left, role, minute) and lists(right, role, minute))
      }) {
    lists_nothing_twice(left + right)
  }

  prove every one in left, another in right {
    one.is_apart_from(another)
      or (lists(left, one.role, max(one.span.start, another.span.start))
        and lists(right, one.role, max(one.span.start, another.span.start)))
  }
}
