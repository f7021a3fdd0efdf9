// The practice's rest rules. They count every minute that a midwife is on call, in either role, or
// has reported as work. Fewer such minutes never break a rule that more would keep.
import cli
import ./calendar
import ./hours { hour, Hours, Minute, Span, week }
import ./problems { Problem }
import ./team { Name }

pub type WholeHours = Int where 1 <= it <= 168

pub data Rules is cli.Cli {
  max_stretch: WholeHours = 49,  // the longest stretch of duty, in hours
  min_rest: WholeHours = 11,     // the shortest break that ends a stretch, in hours
  max_week: WholeHours = 96,     // the most duty in any 7 days, in hours
  long_night: WholeHours = 4,    // how many hours of work make a night long
  recovery: WholeHours = 12,     // the hours off after a long night
}

// She has no duty for `min_rest` hours from this minute on.
pub spec fn Rules.is_rest(self, busy: Hours, start: Int) -> Bool {
  every minute in start..start + @min_rest * 60 { not busy.has(minute) }
}

// The span begins and ends with duty, and has no rest in it.
pub spec fn Rules.is_unbroken(self, busy: Hours, span: Span) -> Bool {
  busy.has(span.start)
    and busy.has(span.end - 1)
    and every minute in span.start..span.end { not @is_rest(busy, minute) }
}

// No unbroken span that includes some of `taken` is too long.
pub spec fn Rules.allows_stretches(self, busy: Hours, taken: Span) -> Bool {
  every span: Span {
    if span.start < taken.end and taken.start < span.end and @is_unbroken(busy, span) {
      span.end - span.start <= @max_stretch * 60
    }
  }
}

// No 168 hours in a row that include some of `taken` hold too much duty.
pub spec fn Rules.allows_weeks(self, busy: Hours, taken: Span) -> Bool {
  every start in taken.start - 168 * 60 + 1..taken.end { in_week(busy, start) <= @max_week * 60 }
}

pub spec fn in_week(busy: Hours, start: Int) -> Int { busy.count(start, start + 168 * 60) }

// Returns a rule that a midwife breaks by taking these hours, which `busy` already includes. A
// breach that they're no part of doesn't count, or it would stop her from swapping at all.
pub fn Rules.breach(self, midwife: Name, busy: Hours, taken: Span) -> Problem? {
  claim (result is none) == (@allows_stretches(busy, taken) and @allows_weeks(busy, taken))
  claim (result is some(:long_stretch(_, _, _))) == not @allows_stretches(busy, taken)

  for stretch in @stretches(busy) {
    if stretch.overlaps(taken) and stretch.minutes() > @max_stretch * hour {
      return :long_stretch(midwife, stretch, @max_stretch)
    }
  }

  busiest = busiest_week(busy, taken)
  if busiest.minutes > @max_week * hour {
    return :heavy_week(midwife, busiest.start, busiest.minutes, @max_week)
  }

  none
}

// A stretch runs from one rest to the next, and includes the breaks that are too short to be one.
pub fn Rules.stretches(self, busy: Hours) -> List<Span> {
  claim every stretch in result { @is_unbroken(busy, stretch) }
  claim every i in 1..result.size { result[i].start - result[i - 1].end >= @min_rest * 60 }
  claim every span: Span {
    if @is_unbroken(busy, span) {
      any stretch in result { stretch.start <= span.start and span.end <= stretch.end }
    }
  }

  var stretches = List<Span>()
  for done, span in busy.spans {
    invariant if done == 0 {
      stretches.is_empty()
    } else {
      stretches.size > 0 and stretches[stretches.size - 1].end == busy.spans[done - 1].end
    }

    invariant every i in 0..stretches.size - 1 { @is_rest(busy, stretches[i].end) }
    invariant every i in 0..done {
      any stretch in stretches {
        stretch.start <= busy.spans[i].start and busy.spans[i].end <= stretch.end
      }
    }

    if stretches.last() is some(last) and span.start - last.end < @min_rest * hour {
      stretches[stretches.size - 1] = Span { start: last.start, end: span.end }
    } else {
      stretches.push(span)
    }
  }

  stretches
}

pub data Week { start: Int, minutes: Int }

// Returns the busiest 168 hours in a row that include some of `near`.
pub fn busiest_week(busy: Hours, near: Span) -> Week {
  claim near.start - 168 * 60 < result.start < near.end
  claim result.minutes == in_week(busy, result.start)
  claim every start in near.start - 168 * 60 + 1..near.end {
    in_week(busy, start) <= result.minutes
  }

  var totals: List<Int> = [0]
  for i, span in busy.spans { totals.push(totals[i] + span.minutes()) }

  // A week loses nothing by sliding to the start of the span that it begins in, or of the next one.
  // So only those starts need trying, and the two furthest that it can slide.
  (earliest, latest) = (near.start - week + 1, near.end - 1)
  between = busy.spans.map(span => Int(span.start)).filter(start => earliest < start < latest)
  starts = between + [earliest, latest]
  weeks = starts.map(start => Week {
    start,
    minutes: minutes_before(busy, totals, start + week) - minutes_before(busy, totals, start),
  })

  busiest = weeks.max_by(each => each.minutes) else panic("there are at least two weeks")
  prove every i in 0..starts.size {
    weeks[i].start == starts[i] and in_week(busy, starts[i]) <= busiest.minutes
  }

  prove every start in earliest..=latest { in_week(busy, start) <= busiest.minutes } by {
    slide(busy, earliest, latest, busiest.minutes, start)
  }

  busiest
}

// `totals[i]` is the length of the first i spans.
fn minutes_before(busy: Hours, totals: [Int], minute: Int) -> Int {
  proved require totals.size == busy.spans.size + 1
  proved require every i in 0..totals.size {
    totals[i] == busy.spans[..i].sum(span => span.minutes())
  }

  claim result == hours.count_before(busy.spans, minute)

  ended = busy.spans.partition_point(span => span.end <= minute)
  proof hours.count_by_spans(busy, ended, minute)
  next = busy.spans.get(ended) else return totals[ended]
  totals[ended] + max(minute - next.start, 0)
}

// ## Long nights

// By this minute she has had a break, before which the night's work already made it long.
pub spec fn Rules.has_begun(self, worked: Hours, night: Span, minute: Int) -> Bool {
  any home in night.start..=minute { @is_break_in_long_night(worked, night, home) }
}

pub spec fn Rules.is_break_in_long_night(self, worked: Hours, night: Span, minute: Int) -> Bool {
  not worked.has(minute) and worked.count(night.start, min(minute, night.end)) >= @long_night * 60
}

// By this minute she has had `recovery` hours without work, since each minute of the night's work.
pub spec fn Rules.has_ended(self, worked: Hours, night: Span, minute: Int) -> Bool {
  every since in night.start..night.end {
    if worked.has(since) { time_off(worked, since, minute) >= @recovery * 60 }
  }
}

pub spec fn time_off(worked: Hours, start: Int, end: Int) -> Int {
  end - start - worked.count(start, end)
}

pub spec fn Rules.earns(self, worked: Hours, night: Span, minute: Int) -> Bool {
  @has_begun(worked, night, minute) and not @has_ended(worked, night, minute)
}

// Returns the time off that this work has earned.
pub fn Rules.recovery_after(self, worked: Hours) -> Hours {
  claim every minute: Int {
    result.has(minute) == any night in nights_of(worked) { @earns(worked, night, minute) }
  }

  var recovery = Hours()
  nights = nights_of(worked)
  for done, night in nights {
    invariant every minute: Int {
      recovery.has(minute) == any i in 0..done { @earns(worked, nights[i], minute) }
    }

    if @recovery_for(worked, night) is some(span) { recovery = recovery.union(span.hours()) }
  }

  recovery
}

// Returns each night in which she did any work.
fn nights_of(worked: Hours) -> List<Span> {
  var nights = worked.spans.flat_map(work => calendar.nights(work))
  nights.dedup()
  nights
}

// Returns the recovery that one night earns, if it's long. Its call-outs add up, and each one
// starts the hours off again. Work after the night only puts off their end.
fn Rules.recovery_for(self, worked: Hours, night: Span) -> Span? {
  // **Recovery.** It's every minute from its beginning to its end, and no other.
  claim every minute: Int {
    (result is some(span) and span.has(minute)) == @earns(worked, night, minute)
  }

  var minutes = 0, recovery: Span? = none
  spec var at: Int = night.start    // All the work before this has been looked at.
  spec var last: Int = night.start  // The last minute of it that's in the night.
  for i in worked.spans.partition_point(work => work.end <= night.start)..worked.spans.size {
    invariant night.start <= at and worked.is_next(i, at)
    invariant minutes == worked.count(night.start, min(at, night.end))
    invariant if recovery is some(span) {
      minutes >= @long_night * 60
        and @begins_at(worked, night, span.start)
        and is_last_work(worked, night, at, last)
        and at < span.end
        and span.start <= at
        and time_off(worked, last, at) + span.end - at == @recovery * 60
    } else {
      minutes < @long_night * 60
    }

    invariant i == worked.spans.size or at <= worked.spans[i].start or at == night.start

    work = worked.spans[i]
    spec from = max(work.start, night.start)
    proof hours.count_is_bounded(worked, at, from)
    proof hours.count_is_bounded(worked, from, work.end)
    if work.start < night.end {
      minutes += min(work.end, night.end) - max(work.start, night.start)
      proof hours.count_is_bounded(worked, from, min(work.end, night.end))
      spec last = min(work.end, night.end) - 1
      proof hours.count_is_bounded(worked, last, work.end)
      if minutes >= @long_night * hour {
        if recovery is none {
          proof first_break(self, worked, night, from, work.end)
        }

        recovery = Span { start: recovery?.start else work.end, end: work.end + @recovery * hour }
      }
    } else if recovery is some(span) and work.start < span.end {
      proof hours.count_is_bounded(worked, min(at, night.end), night.end)
      recovery = Span { ..span, end: span.end + work.minutes() }
    } else {
      break
    }

    spec at = work.end
  }

  if recovery is some(span) {
    proof hours.count_is_bounded(worked, at, span.end - 1)
    proof hours.count_is_bounded(worked, at, span.end)
    proof rest_is_over(self, worked, night, last, span.end)
  } else {
    // The night never became long, so no minute earns recovery.
    proof short_night(self, worked, night)
  }

  recovery
}

// ## Lemmas

pub spec fn Rules.refuses_a_minute(self, busy: Hours, taken: Span) -> Bool {
  any minute: Span {
    minute.end == minute.start + 1
      and taken.has(minute.start)
      and not (@allows_stretches(busy, minute) and @allows_weeks(busy, minute))
  }
}

// If some hours break a limit, then so does the first of their minutes in that stretch or week.
pub proof fn some_minute_breaks(rules: Rules, busy: Hours, taken: Span) {
  require not (rules.allows_stretches(busy, taken) and rules.allows_weeks(busy, taken))
  claim rules.refuses_a_minute(busy, taken)

  prove every span: Span {
    if span.overlaps(taken)
        and rules.is_unbroken(busy, span)
        and span.minutes() > rules.max_stretch * 60 {
      rules.refuses_a_minute(busy, taken)
    }
  } by {
    first = Span { start: max(span.start, taken.start), end: max(span.start, taken.start) + 1 }
    prove not rules.allows_stretches(busy, first)
  }

  prove every start in taken.start - 168 * 60 + 1..taken.end {
    if in_week(busy, start) > rules.max_week * 60 { rules.refuses_a_minute(busy, taken) }
  } by {
    first = Span { start: max(start, taken.start), end: max(start, taken.start) + 1 }
    prove not rules.allows_weeks(busy, first)
  }
}

// The weeks that `busiest_week` tries hold at most `most` minutes each.
spec fn bounds_tried(busy: Hours, earliest: Int, latest: Int, most: Int) -> Bool {
  in_week(busy, earliest) <= most and in_week(busy, latest) <= most and every span in busy.spans {
    if earliest < span.start < latest { in_week(busy, span.start) <= most }
  }
}

// A week that begins off duty loses nothing by beginning a minute later.
proof fn slide(busy: Hours, earliest: Int, latest: Int, most: Int, start: Int) {
  require bounds_tried(busy, earliest, latest, most), earliest <= start <= latest
  claim in_week(busy, start) <= most
  decreases latest - start

  if busy.has(start) {
    slide_back(busy, earliest, latest, most, start)
  } else if start < latest {
    slide(busy, earliest, latest, most, start + 1)
  }
}

// A week that begins in the middle of a span loses nothing by beginning a minute earlier.
proof fn slide_back(busy: Hours, earliest: Int, latest: Int, most: Int, start: Int) {
  require bounds_tried(busy, earliest, latest, most), earliest <= start <= latest, busy.has(start)
  claim in_week(busy, start) <= most
  decreases start - earliest

  if start > earliest and busy.has(start - 1) {
    slide_back(busy, earliest, latest, most, start - 1)
  }
}

spec fn Rules.begins_at(self, worked: Hours, night: Span, start: Int) -> Bool {
  every minute: Int { @has_begun(worked, night, minute) == (minute >= start) }
}

// `last` is the last minute of the night's work before `at`.
spec fn is_last_work(worked: Hours, night: Span, at: Int, last: Int) -> Bool {
  night.start <= last < min(at, night.end)
    and worked.has(last)
    and every minute in last + 1..min(at, night.end) { not worked.has(minute) }
}

// If the night becomes long in the unbroken work from `start` to `end`, recovery begins at `end`.
proof fn first_break(rules: Rules, worked: Hours, night: Span, start: Int, end: Int) {
  require night.start <= start < min(end, night.end),
    every minute in start..end { worked.has(minute) }
  require worked.count(night.start, start) < rules.long_night * 60
  require rules.is_break_in_long_night(worked, night, end)
  claim rules.begins_at(worked, night, end)
}

proof fn short_night(rules: Rules, worked: Hours, night: Span) {
  require worked.count(night.start, night.end) < rules.long_night * 60
  claim every minute: Int { not rules.has_begun(worked, night, minute) }
}

// Time off only grows, so a recovery ends at the first minute by which there's enough of it.
proof fn rest_is_over(rules: Rules, worked: Hours, night: Span, last: Int, end: Int) {
  require is_last_work(worked, night, night.end, last)
  require time_off(worked, last, end - 1) < rules.recovery * 60 <= time_off(worked, last, end)
  claim every minute: Int { rules.has_ended(worked, night, minute) == (minute >= end) }

  prove every minute: Int {
    (time_off(worked, last, minute) >= rules.recovery * 60) == (minute >= end)
  } by {
    if minute >= end {
      hours.count_is_bounded(worked, end, minute)
    } else {
      hours.count_is_bounded(worked, minute, end - 1)
    }
  }
}
