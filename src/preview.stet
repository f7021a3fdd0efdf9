// Shows what a swap would do if it took effect now.
import ./calendar { Quarter, show_length }
import ./fairness { spread, weekend_minutes }
import ./hours { day, Span, week }
import ./moves { Move }
import ./protocol { Context }
import ./rest { Rules }
import ./roster { Roster }
import ./swaps
import ./team { Name }

pub fn parts(moves: [Move]) -> Text {
  var lines = ""
  for index, move in moves { lines.add("Part {index + 1}: {move.text()}\n") }

  lines
}

pub fn effects(before: Roster, parts: [Move], context: Context) -> Text {
  Context { now, practice, .. } = context
  var lines = ""
  {
    // The figures are shown for a swap that breaks a rest rule too.
    after = moves.make(before, parts, now)
    ahead = parts.map(part => Move { ..part, span: part.span_at(now) })
    for midwife in swaps.parties(ahead) {
      lines.add(effect_on_rest(before, after, practice.rules, midwife, ahead))
    }

    lines.add(effect_on_weekends(before, after, practice.midwives, ahead))
    _ = moves.make_checked(before, parts, practice, now)
  } catch problem {
    return lines + "Not allowed: {problem.refusal().message}\n"
  }

  lines + "The rest rules hold.\n"
}

fn change(before: Int, after: Int) -> Text { "{show_length(before)} -> {show_length(after)}" }

// ## Rest

// `shortest_rest` is none if there's no rest of a week or less.
data Load { longest_stretch: Int, shortest_rest: Int?, busiest_week: Int }

// Measures the stretches that come within a day of these hours, the rests beside those, and the
// weeks that include some of the hours.
fn load_near(roster: Roster, rules: Rules, midwife: Name, moved: [Span]) -> Load {
  busy = roster.schedule(midwife).busy()
  stretches = rules.stretches(busy)
  var rests = List<Span>()
  for i in 1..stretches.size {
    rests.push(Span { start: stretches[i - 1].end, end: stretches[i].start })
  }

  nearby = within(day, stretches, moved)
  short_rests = within(0, rests, nearby + moved).filter(span => span.minutes() <= week)
  Load {
    longest_stretch: nearby.map(span => span.minutes()).max() else 0,
    shortest_rest: short_rests.map(span => span.minutes()).min(),
    busiest_week: moved.map(span => rest.busiest_week(busy, span).minutes).max() else 0,
  }
}

// Returns the spans that are no further than `distance` from one of the others.
fn within(distance: Int, spans: [Span], others: [Span]) -> List<Span> {
  spans.filter(
    span => others.any(
      other => span.start - other.end <= distance and other.start - span.end <= distance
    )
  )
}

fn show_rest(minutes: Int?) -> Text { show_length(minutes else return "over a week") }

fn effect_on_rest(
  before: Roster,
  after: Roster,
  rules: Rules,
  midwife: Name,
  parts: [Move],
) -> Text {
  moved =
    parts.filter(move => move.to == midwife or move.from == some(midwife)).map(move => move.span)
  (was, will_be) =
    (load_near(before, rules, midwife, moved), load_near(after, rules, midwife, moved))
  stretch = change(was.longest_stretch, will_be.longest_stretch)
  shortest = "{show_rest(was.shortest_rest)} -> {show_rest(will_be.shortest_rest)}"
  busiest = change(was.busiest_week, will_be.busiest_week)
  "Rest for {midwife}: longest stretch {stretch}, shortest rest {shortest}, busiest 7 days {busiest}.\n"
}

// ## Weekends

fn effect_on_weekends(before: Roster, after: Roster, midwives: [Name], parts: [Move]) -> Text {
  var quarters = List<Quarter>(), lines = ""
  for move in parts.sorted_by(part => part.span.start) {
    for weekend in calendar.weekends(move.span).spans {
      for minute in [weekend.start, weekend.end - 1] {
        quarters.push_unique(calendar.quarter_of(minute))
      }
    }
  }

  for quarter in quarters {
    weekends = quarter.weekends()
    totals = swaps.parties(parts).map(midwife => {
      "{midwife} {change(weekend_minutes(before, midwife, weekends), weekend_minutes(after, midwife, weekends))}"
    })

    spreads = change(spread(before, midwives, weekends), spread(after, midwives, weekends))
    lines.add("Weekends in {quarter.text()}: {totals.join(", ")}. Spread in the team {spreads}.\n")
  }

  if lines.is_empty() { "No weekend hours move.\n" } else { lines }
}
