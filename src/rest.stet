// The practice's rest rules. They count every minute that a midwife is on call, in either role, or
// has reported as work. Fewer such minutes never break a rule that more would keep.
import cli
import ./calendar
import ./hours { hour, Hours, Minute, Span, week }
import ./problems { Problem }
import ./team { Name }

pub type WholeHours = Int where 1 <= it <= 168

pub data Rules is cli.Cli {
  max_stretch: WholeHours = 49,  // the longest stretch of duty, in hours
  min_rest: WholeHours = 11,     // the shortest break that ends a stretch, in hours
  max_week: WholeHours = 96,     // the most duty in any 7 days, in hours
  long_night: WholeHours = 4,    // how many hours of work make a night long
  recovery: WholeHours = 12,     // the hours off after a long night
}

// Returns a rule that a midwife breaks by taking these hours, which `busy` already includes. A
// breach that they're no part of doesn't count, or it would stop her from swapping at all.
pub fn Rules.breach(self, midwife: Name, busy: Hours, taken: Span) -> Problem? {
  for stretch in @stretches(busy) {
    if stretch.overlaps(taken) and stretch.minutes() > @max_stretch * hour {
      return :long_stretch(midwife, stretch, @max_stretch)
    }
  }

  busiest = busiest_week(busy, taken)
  if busiest.minutes > @max_week * hour {
    return :heavy_week(midwife, busiest.start, busiest.minutes, @max_week)
  }

  none
}

// A stretch runs from one rest to the next, and includes the breaks that are too short to be one.
pub fn Rules.stretches(self, busy: Hours) -> List<Span> {
  var stretches = List<Span>()
  for span in busy.spans {
    if stretches.last() is some(last) and span.start - last.end < @min_rest * hour {
      stretches[stretches.size - 1] = Span { start: last.start, end: span.end }
    } else {
      stretches.push(span)
    }
  }

  stretches
}

pub data Week { start: Int, minutes: Int }

// Returns the busiest 168 hours in a row that include some of `near`.
pub fn busiest_week(busy: Hours, near: Span) -> Week {
  var totals: List<Int> = [0]
  for i, span in busy.spans { totals.push(totals[i] + span.minutes()) }

  // A week loses nothing by sliding to the start of the span that it begins in, or of the next one.
  // So only those starts need trying, and the two furthest that it can slide.
  (earliest, latest) = (near.start - week + 1, near.end - 1)
  starts = busy.spans.map(span => Int(span.start)).filter(start => earliest < start < latest)
  weeks = (starts + [earliest, latest]).map(start => Week {
    start,
    minutes: minutes_before(busy, totals, start + week) - minutes_before(busy, totals, start),
  })

  weeks.max_by(each => each.minutes) else panic("there are at least two weeks")
}

// `totals[i]` is the length of the first i spans.
fn minutes_before(busy: Hours, totals: [Int], minute: Int) -> Int {
  ended = busy.spans.partition_point(span => span.end <= minute)
  next = busy.spans.get(ended) else return totals[ended]
  totals[ended] + max(minute - next.start, 0)
}

// ## Long nights

// `end` is when the last of the night's work ended, which may be later in the day.
data NightsWork { minutes: Int, end: Minute }

// Returns the time off that this work has earned. A night's call-outs add up.
pub fn Rules.recovery_after(self, worked: Hours) -> Hours {
  var nights = Map<Minute, NightsWork>()
  for work in worked.spans {
    for night in calendar.nights(work) {
      edit total = nights.get_or_insert(night.start, NightsWork { minutes: 0, end: work.end })
      total.minutes += work.hours().intersection(night.hours()).minutes()
      total.end = work.end
    }
  }

  var recovery = Hours()
  for _, night in nights {
    if night.minutes >= @long_night * hour {
      recovery =
        recovery.union(Span { start: night.end, end: night.end + @recovery * hour }.hours())
    }
  }

  recovery
}
