// Sets of minutes. They're counted in UTC, so changing the clocks can't lose one.
import bytes { Bytes }
import json { Json }

// Minutes since 1970. The range lies within the years that a calendar can show.
pub type Minute = Int where first_minute <= it <= last_minute

const first_minute = -1_000_000_000
const last_minute = 4_000_000_000

pub const hour = 60
pub const day = 24 * hour
pub const week = 7 * day

// A span includes its start and not its end.
pub data Span { start: Minute, end: Minute } where start < end

pub fn Span.has(self, minute: Int) -> Bool { @start <= minute < @end }

pub fn Span.minutes(self) -> Int { @end - @start }

pub fn Span.overlaps(self, other: Span) -> Bool { @start < other.end and other.start < @end }

pub fn Span.hours(self) -> Hours {
  claim every minute: Int { result.has(minute) == @has(minute) }

  Hours { spans: [self] }
}

// Any set of minutes.
pub type Hours { pub readonly spans: List<Span> = [] }
  // The spans are in order and never touch, so a set has one form, and no minute is listed twice.
  claim every i in 1..@spans.size { @spans[i - 1].end < @spans[i].start }

pub Hours is Json, Bytes, Equal

pub fn Hours.new() -> Hours { Hours {} }

pub spec fn Hours.has(self, minute: Int) -> Bool { includes(@spans, minute) }

spec fn includes(spans: [Span], minute: Int) -> Bool {
  any span in spans { span.start <= minute < span.end }
}

pub fn Hours.is_empty(self) -> Bool {
  claim result == every minute: Int { not @has(minute) }

  prove if not @spans.is_empty() { @has(@spans[0].start) }
  @spans.is_empty()
}

pub fn Hours.first(self) -> Span? {
  claim if result is some(span) {
    @has(span.start)
  } else {
    every minute: Int { not @has(minute) }
  }

  @spans.first()
}

pub fn Hours.minutes(self) -> Int {
  // The total is what you'd get by counting the minutes one at a time.
  claim result == count_before(@spans, last_minute)

  proof lengths_add_up(@spans, last_minute)
  @spans.sum(span => span.minutes())
}

// How many of the minutes from `start` up to `end` are in the set.
pub spec fn Hours.count(self, start: Int, end: Int) -> Int {
  count_before(@spans, end) - count_before(@spans, start)
}

pub spec fn count_before(spans: [Span], end: Int) -> Int {
  decreases end - first_minute

  if end <= first_minute { 0 } else { count_before(spans, end - 1) + Int(includes(spans, end - 1)) }
}

pub fn Hours.union(self, other: Hours) -> Hours {
  claim every minute: Int { result.has(minute) == (@has(minute) or other.has(minute)) }

  combine(self, other, :either)
}

pub fn Hours.intersection(self, other: Hours) -> Hours {
  claim every minute: Int { result.has(minute) == (@has(minute) and other.has(minute)) }

  combine(self, other, :both)
}

pub fn Hours.without(self, other: Hours) -> Hours {
  claim every minute: Int {
    result.has(minute) == (@has(minute) and not other.has(minute))
  }

  combine(self, other, :only_left)
}

// Returns the minutes that are in a span. Its time doesn't grow with the spans outside that.
pub fn Hours.within(self, span: Span) -> Hours {
  claim every minute: Int { result.has(minute) == (@has(minute) and span.has(minute)) }

  first = @spans.partition_point(each => each.end <= span.start)
  after_last = @spans.partition_point(each => each.start < span.end)
  near = Hours { spans: copy @spans[first..after_last] }

  // Every span that overlaps it is in the slice.
  prove every i in 0..@spans.size {
    if @spans[i].overlaps(span) {
      first <= i < after_last and near.spans[i - first] == @spans[i]
    }
  }

  near.intersection(span.hours())
}

// Returns every minute from `start` on.
pub fn onward(start: Minute) -> Hours {
  require start < last_minute
  claim every minute: Int { result.has(minute) == (start <= minute < last_minute) }

  Span { start, end: last_minute }.hours()
}

// Returns whether the set runs to the end of time.
pub fn Hours.is_endless(self) -> Bool {
  claim result == @has(last_minute - 1)

  @spans.last() is some(span) and span.end == last_minute
}

// Returns the minutes from `start` on.
pub fn Hours.from(self, start: Minute) -> Hours {
  if start == first_minute { return self }
  @without(Span { start: first_minute, end: start }.hours())
}

pub fn Hours.overlaps(self, other: Hours) -> Bool {
  claim result == any minute: Int { @has(minute) and other.has(minute) }

  not @intersection(other).is_empty()
}

type Operation = either | both | only_left

fn Operation.keeps(self, in_left: Bool, in_right: Bool) -> Bool {
  match self {
    :either => in_left or in_right
    :both => in_left and in_right
    :only_left => in_left and not in_right
  }
}

// Sweeps through time once, from each edge of a span in either set to the next.
fn combine(left: Hours, right: Hours, operation: Operation) -> Hours {
  claim every minute: Int {
    result.has(minute) == operation.keeps(left.has(minute), right.has(minute))
  }

  var combined = Hours {}, at: Minute = first_minute, i = 0, j = 0
  while at < last_minute {
    // Before `at`, the answer is complete.
    invariant every minute: Int {
      combined.has(minute) == (minute < at and operation.keeps(left.has(minute), right.has(minute)))
    }

    (in_left, left_edge) = left.look_ahead(i, at)
    (in_right, right_edge) = right.look_ahead(j, at)
    edge = min(left_edge, right_edge)
    if operation.keeps(in_left, in_right) { combined.append(Span { start: at, end: edge }) }
    if in_left and edge == left_edge { i += 1 }
    if in_right and edge == right_edge { j += 1 }
    at = edge
  }

  combined
}

// `next` is the index of the first span that hasn't ended by `at`.
pub spec fn Hours.is_next(self, next: Int, at: Int) -> Bool {
  0 <= next <= @spans.size
    and (next == @spans.size or at < @spans[next].end)
    and every i in 0..next { @spans[i].end <= at }
}

spec fn Hours.ends_by(self, at: Int) -> Bool {
  every span in @spans { span.end <= at }
}

// Returns whether `at` is in the set, and when that next changes.
fn Hours.look_ahead(self, next: Int, at: Minute) -> (Bool, Minute) {
  proved require @is_next(next, at)
  claim every minute: Int {
    if at <= minute < result.1 { @has(minute) == result.0 }
  }

  span = @spans.get(next) else return (false, last_minute)
  if span.start <= at { (true, span.end) } else { (false, span.start) }
}

// Adds a span that begins no earlier than the last one ends.
fn Hours.append(edit self, span: Span) {
  proved require @ends_by(span.start)
  claim @ends_by(span.end)
  claim every minute: Int { @has(minute) == ((old self).has(minute) or span.has(minute)) }

  if @spans.last() is some(last) and last.end == span.start {
    @spans[@spans.size - 1] = Span { start: last.start, end: span.end }
  } else {
    @spans.push(span)
  }
}

// ## Lemmas

spec fn are_apart(spans: [Span]) -> Bool {
  every j in 0..spans.size {
    every i in 0..j { spans[i].end < spans[j].start }
  }
}

proof fn lengths_add_up(spans: [Span], end: Int) {
  require are_apart(spans), every span in spans { span.end <= end }
  claim count_before(spans, end) == spans.sum(span => span.minutes())
  decreases spans.size

  if spans.last() is some(last) {
    earlier = spans[..spans.size - 1]
    lengths_add_up(earlier, end)
    one_more_span(spans, end)
  }
}

proof fn one_more_span(spans: [Span], end: Int) {
  require spans.size > 0, are_apart(spans)

  spec last = spans[spans.size - 1]
  claim count_before(spans, end)
    == count_before(spans[..spans.size - 1], end) + max(min(end, last.end) - last.start, 0)

  decreases end - first_minute

  if end > first_minute { one_more_span(spans, end - 1) }
}

// The minutes before `at` are those of the spans that have ended, and part of the next one.
pub proof fn count_by_spans(set: Hours, next: Int, at: Int) {
  require set.is_next(next, at)
  claim count_before(set.spans, at)
    == set.spans[..next].sum(span => span.minutes())
      + if next < set.spans.size { max(at - set.spans[next].start, 0) } else { 0 }

  decreases at - first_minute

  if at > first_minute {
    has_just_ended = next > 0 and set.spans[next - 1].end == at
    count_by_spans(set, if has_just_ended { next - 1 } else { next }, at - 1)
  }
}

// A count is between none of the minutes and all of them.
pub proof fn count_is_bounded(set: Hours, start: Int, end: Int) {
  require start <= end
  claim 0 <= set.count(start, end) <= end - start
  claim if (every minute in start..end { set.has(minute) }) { set.count(start, end) == end - start }
  claim if (every minute in start..end { not set.has(minute) }) { set.count(start, end) == 0 }
  decreases end - start

  if start < end { count_is_bounded(set, start, end - 1) }
}
