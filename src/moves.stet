// The parts of a swap, and what they do to a roster.
import ./calendar { show_span }
import ./hours { Minute, Span }
import ./problems { Problem }
import ./rest { Rules }
import ./rest_checks
import ./roster { Roster }
import ./team { Name, Practice, Role }

// Hours that pass to a midwife from a colleague, or from nobody.
pub data Move {
  role: Role,
  span: Span,
  from: Name?,
  to: Name,
  may_start_late: Bool = false,  // If the hours have begun when all agree, the rest of them pass.
}

pub fn Move.text(self) -> Text {
  late = if @may_start_late { ", or what's left once agreed" } else { "" }
  "{@from else "(nobody)"} -> {@to}: {@role.title} {show_span(@span)}{late}"
}

pub fn Move.is_too_late(self, now: Minute) -> Bool {
  if @may_start_late { @span.end <= now } else { @span.start < now }
}

// Returns the hours that pass if the swap takes effect now.
pub fn Move.span_at(self, now: Minute) -> Span fails Problem {
  if @is_too_late(now) { fail Problem.too_late(@span) }
  Span { start: max(@span.start, now), end: @span.end }
}

pub spec fn Move.passes(self, role: Role, minute: Int, now: Minute) -> Bool {
  @role == role and @span.start <= minute < @span.end and minute >= now
}

pub spec fn gives(moves: [Move], midwife: Name, role: Role, minute: Int, now: Minute) -> Bool {
  any move in moves {
    move.from == some(midwife) and move.passes(role, minute, now)
  }
}

pub spec fn takes(moves: [Move], midwife: Name, role: Role, minute: Int, now: Minute) -> Bool {
  any move in moves { move.to == midwife and move.passes(role, minute, now) }
}

// Every move has been made, and no other duty has changed.
pub spec fn are_made(moves: [Move], now: Minute, before: Roster, after: Roster) -> Bool {
  every midwife: Name, role: Role, minute: Int {
    after.holds(midwife, role, minute)
      == (takes(moves, midwife, role, minute, now)
        or (before.holds(midwife, role, minute) and not gives(moves, midwife, role, minute, now)))
  }
}

// Nobody who takes hours breaks a rest rule with them.
pub spec fn are_rested(moves: [Move], now: Minute, rules: Rules, after: Roster) -> Bool {
  every move in moves {
    move.span.end > now and after.is_rested_for(rules, move.to, Span {
      start: max(move.span.start, now),
      end: move.span.end,
    })
  }
}

// Returns the roster with all of the moves made. It doesn't look at the rest rules.
pub fn make(roster: Roster, moves: [Move], now: Minute) -> Roster fails Problem {
  claim if succeeds {
    are_made(moves, now, roster, result) and result.has_all_but_duties_of(roster)
  }

  claim if succeeds {
    every move in moves { not move.is_too_late(now) }
  }

  claim if succeeds and roster.shares_no_role() { result.shares_no_role() }

  // Everyone lets go before anyone takes over, so that first call and backup can trade places.
  var changed = copy roster
  for done, move in moves {
    invariant every midwife: Name, role: Role, minute: Int {
      changed.holds(midwife, role, minute)
        == (roster.holds(midwife, role, minute)
          and not gives(moves[..done], midwife, role, minute, now))
    }

    if move.from is some(giver) { changed.release(giver, move.role, move.span_at(now)) }
  }

  spec released = changed
  for done, move in moves {
    invariant every midwife: Name, role: Role, minute: Int {
      changed.holds(midwife, role, minute)
        == (released.holds(midwife, role, minute)
          or takes(moves[..done], midwife, role, minute, now))
    }

    changed.assign(move.to, move.role, move.span_at(now))
  }

  changed
}

// Returns the roster with all of the moves made, if everyone may take her new hours.
pub fn make_checked(roster: Roster, moves: [Move], practice: Practice, now: Minute) -> Roster
    fails Problem {
  claim if succeeds {
    are_made(moves, now, roster, result) and result.has_all_but_duties_of(roster)
  }

  claim if succeeds {
    every move in moves { not move.is_too_late(now) }
  }

  claim if succeeds and roster.shares_no_role() { result.shares_no_role() }

  claim if succeeds { are_rested(moves, now, practice.rules, result) }

  changed = make(roster, moves, now)
  for move in moves {
    if not practice.midwives.has(move.to) { fail Problem.has_left(move.to) }
    if rest_checks.breach(changed, practice.rules, move.to, move.span_at(now)) is some(breach) {
      fail breach
    }
  }

  changed
}

// ## Lemmas

// Whoever takes a minute hasn't left, and isn't recovering or away in it, so she covers it.
pub proof fn cover_is_kept(
  moves: [Move],
  now: Minute,
  rules: Rules,
  before: Roster,
  after: Roster,
) {
  require are_made(moves, now, before, after), are_rested(moves, now, rules, after)
  require after.has_all_but_duties_of(before)
  claim every role: Role, minute: Int {
    if before.is_covered(role, minute) { after.is_covered(role, minute) }
  }

  // Without this step, the proof needs a long search.
  prove every move in moves, minute: Int {
    if move.passes(move.role, minute, now) {
      after.holds(move.to, move.role, minute)
        and not after.is_recovering(move.to, minute)
        and not after.has_left_at(move.to, minute)
        and not after.is_away(move.to, minute)
    }
  }
}
