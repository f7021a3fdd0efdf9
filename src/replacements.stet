// Finds and ranks the colleagues who could take over some of a midwife's duty. These are only
// suggestions, and the swap that's made of them is checked like any other.
import tasks
import ./calendar
import ./fairness
import ./hours { Hours, Minute, Span, week }
import ./moves { Move }
import ./rest { Rules }
import ./roster { Roster }
import ./schedules { Schedule }
import ./team { Name, Practice, Role }

// Returns what's left of each unbroken duty that reaches into her recovery, or else her next one.
pub fn next_duty(schedule: Schedule, now: Minute) -> Hours {
  var duty = Hours()
  for span in schedule.on_call().from(now).spans {
    if duty.is_empty() or schedule.recovery.overlaps(span.hours()) {
      duty = duty.union(span.hours())
    }
  }

  duty
}

// The most that one colleague can take over in one piece.
pub data Offer {
  move: Move,
  uncovered_minutes: Int,  // How much of it its holder doesn't cover.
  weekend_minutes: Int?,   // The colleague's total for the quarter, if the duty has weekend hours.
  week_minutes: Int,       // Her busiest 7 days, if she takes it.
}

// Returns an offer from each colleague who can take any of the duty, best first.
pub fn rank(roster: Roster, practice: Practice, holder: Name, duty: Hours) -> List<Offer> {
  weekend = duty.spans.filter_map(span => calendar.weekends(span).first()).first()
  weekends = weekend.map(span => calendar.quarter_of(span.start).weekends())
  hers = roster.schedule(holder)
  var offers = List<Offer>()
  for colleague in practice.midwives {
    theirs = roster.schedule(colleague)
    (role, span) = best_piece(hers, theirs, practice.rules, colleague, duty) else continue
    offers.push(Offer {
      move: Move { role, span, from: holder, to: colleague, may_start_late: true },
      uncovered_minutes: hers.unavailable().intersection(span.hours()).minutes(),
      weekend_minutes: weekends.map(
        quarter => fairness.weekend_minutes(roster, colleague, quarter)
      ),
      week_minutes: rest.busiest_week(theirs.busy().union(span.hours()), span).minutes,
    })
  }

  offers.sorted_by(
    offer => (
      -offer.uncovered_minutes,
      -offer.move.span.minutes(),
      offer.weekend_minutes else 0,
      offer.week_minutes,
    )
  )
}

// Returns the piece that fills the most uncovered minutes, and of those the longest.
fn best_piece(
  hers: Schedule,
  theirs: Schedule,
  rules: Rules,
  colleague: Name,
  duty: Hours,
) -> (Role, Span)? {
  free = duty.without(theirs.on_call()).without(theirs.unavailable())
  uncovered = hers.unavailable().intersection(duty)
  busy = theirs.busy()
  var best: (Role, Span)? = none
  for role in Role.all {
    for span in hers.duty(role).intersection(free).spans {
      // No piece beats the whole span, so most of a long cover needs no search.
      if not beats(span, best?.1, uncovered) { continue }

      // Months of duty can take seconds, and nobody else should wait for that. The roster is a
      // snapshot, so it doesn't change meanwhile.
      _ = tasks.yield_now()
      for piece in allowed_pieces(rules, colleague, busy, span) {
        if beats(piece, best?.1, uncovered) { best = (role, piece) }
      }
    }
  }

  best
}

fn beats(piece: Span, rival: Span?, uncovered: Hours) -> Bool {
  merit(piece, uncovered) > merit(rival else return true, uncovered)
}

fn merit(piece: Span, uncovered: Hours) -> (Int, Int, Int) {
  (uncovered.within(piece).minutes(), piece.minutes(), -piece.start)
}

// Returns each piece of `free` that keeps the rest rules and can't be made longer. Any part of an
// allowed piece is allowed too, so neither end of the search ever has to move back.
fn allowed_pieces(rules: Rules, colleague: Name, busy: Hours, free: Span) -> List<Span> {
  // A stretch and a rest are each at most a week, so nothing further off can matter.
  near = busy.within(Span { start: free.start - 2 * week, end: free.end + 2 * week })
  if is_allowed(rules, colleague, near, free) { return [free] }

  var pieces = List<Span>(), end = free.start
  for start in free.start..free.end {
    end = max(end, start)
    reached = end
    while end < free.end and is_allowed(rules, colleague, near, Span { start, end: end + 1 }) {
      end += 1
    }

    if end > reached { pieces.push(Span { start, end }) }
  }

  pieces
}

fn is_allowed(rules: Rules, colleague: Name, busy: Hours, piece: Span) -> Bool {
  rules.breach(colleague, busy.union(piece.hours()), piece) is none
}
