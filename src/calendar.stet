// Converts between minutes and what a clock in the Netherlands shows.
import time
import tzdata
import zone
import ./hours { day, Hours, Minute, Span }
import ./refusal { Refusal }

const max_days = 400  // The longest span that a command takes.

const amsterdam: zone.Zone = tzdata.load("Europe/Amsterdam") else panic("tzdata has Amsterdam")

// Returns the minute that a moment falls in.
pub fn minute_of(moment: Moment) -> Minute { moment.seconds().floor_div(60) }

fn moment_of(minute: Minute) -> Moment { Moment.from_seconds(minute * 60) }

fn local(minute: Minute) -> zone.LocalTime { amsterdam.to_local(moment_of(minute)) }

fn date_of(minute: Minute) -> time.Date { local(minute).date }

fn days_after(date: time.Date, days: Int) -> time.Date {
  date.plus_days(days) else panic("a Minute is years from either end of the calendar")
}

// ## Nights and weekends

// A night runs from 22:00 to 08:00. Returns each one that the span overlaps.
pub fn nights(span: Span) -> List<Span> {
  days_after(date_of(span.start), -1)
    .through(date_of(span.end))
    .map(date => Span { start: at_hour(date, 22), end: at_hour(days_after(date, 1), 8) })
    .filter(night => night.overlaps(span))
}

// Returns the part of a span that's on a Saturday or a Sunday.
pub fn weekends(span: Span) -> Hours {
  var found = Hours()
  for date in date_of(span.start).through(date_of(span.end)) {
    if date.weekday() >= 6 { found = found.union(days(date, days_after(date, 1)).hours()) }
  }

  found.intersection(span.hours())
}

pub data Quarter { first_day: time.Date }

pub fn quarter_of(minute: Minute) -> Quarter {
  time.Date { year, month, .. } = date_of(minute)
  Quarter { first_day: time.Date { year, month: (month - 1) / 3 * 3 + 1, day: 1 } }
}

pub fn Quarter.weekends(self) -> Hours {
  next = @first_day.plus_months(3) else panic("a Minute is years from the end of the calendar")
  weekends(days(@first_day, next))
}

pub fn Quarter.text(self) -> Text { "{@first_day.year} Q{@first_day.month / 3 + 1}" }

fn days(first: time.Date, after_last: time.Date) -> Span {
  Span { start: at_hour(first, 0), end: at_hour(after_last, 0) }
}

fn at_hour(date: time.Date, hour: time.Hour) -> Minute {
  clock = time.TimeOfDay { hour, minute: 0, second: 0, ms: 0 }
  :unique(moment) = amsterdam.to_moment(zone.LocalTime { date, time: clock })
    else panic("the clocks only change between 02:00 and 03:00")
  minute_of(moment)
}

// ## Reading

// What a start with no date means: that time today, or the last time that the clock showed it.
pub type BareStart = today | latest

// Reads a start and an end. Either may be `now`, or have no date. An end with no date is the next
// time that the clock shows it. In the hour that comes twice, a later time on the clock may have
// passed already, so the clock alone doesn't say which day is meant.
pub fn parse_span(from: Str, to: Str, now: Minute, bare_start: BareStart = :today) -> Span {
  start = if from == "now" {
    now
  } else if is_bare(from) {
    is_yesterday = bare_start is :latest
      and parse_clock(from) > local(now).time
      and not showings(date_of(now), parse_clock(from)).any(moment => minute_of(moment) <= now)
    on_date(days_after(date_of(now), if is_yesterday { -1 } else { 0 }), from)
  } else {
    parse_time(from)
  }

  end = if to == "now" {
    now
  } else if is_bare(to) {
    is_next_day = parse_clock(to) <= local(start).time
      and not showings(date_of(start), parse_clock(to)).any(moment => minute_of(moment) > start)
    on_date(days_after(date_of(start), if is_next_day { 1 } else { 0 }), to)
  } else {
    parse_time(to)
  }

  if start >= end { fail Refusal(:time, "The end has to come after the start.") }
  if end - start > max_days * day { fail Refusal(:time, "That's more than {max_days} days.") }
  Span { start, end }
}

fn is_bare(word: Str) -> Bool { word.size == "HH:MM".size }

// Reads 2027-03-01T08:00, which may end in its offset, or 2027-03-01 for the start of that day.
pub fn parse_time(word: Str) -> Minute {
  (date, rest) = word.cut('T')
  on_date(time.Date.parse(date) else fail malformed(), rest else "00:00")
}

fn on_date(date: time.Date, word: Str) -> Minute {
  if not (2000 <= date.year <= 2999) { fail Refusal(:time, "The year has to be 2000 to 2999.") }

  (clock, offset) = word.cut('+')
  choices = showings(date, parse_clock(clock))
  if choices.is_empty() { fail Refusal(:time, "The clocks skip {clock} on {date}.") }

  matching = choices.filter(moment => offset is none or offset == offset_at(moment)[..])
  match matching[..] {
    [moment] => minute_of(moment)
    [] => fail Refusal(:time, "That isn't the Dutch offset at {clock} on {date}.")
    else => fail Refusal(
      :time,
      "{clock} comes twice. Write {date}T{clock}+02:00, or +01:00 for the second.",
    )
  }
}

// Returns each moment of that date at which the clock shows this time.
fn showings(date: time.Date, clock: time.TimeOfDay) -> List<Moment> {
  match amsterdam.to_moment(zone.LocalTime { date, time: clock }) {
    :unique(moment) => [moment]
    :ambiguous(summer, winter) => [summer, winter]
    :skipped(_, _) => []
  }
}

fn parse_clock(word: Str) -> time.TimeOfDay {
  if not is_bare(word) { fail malformed() }
  time.TimeOfDay.parse(word) else fail malformed()
}

fn malformed() -> Refusal {
  Refusal(:time, "Write a time as 2027-03-01T08:00, 2027-03-01, 08:00 or now.")
}

// ## Showing

// Returns the offset from UTC, without its plus sign.
fn offset_at(moment: Moment) -> Text {
  "{(amsterdam.offset_at(moment).seconds / 3600).zero_pad(2)}:00"
}

// Shows the weekday, and then the time as it can be typed.
pub fn show_time(minute: Minute) -> Text { format_time("%a %Y-%m-%dT%H:%M", minute) }

// Returns a FROM and a TO that mean this span on any day.
pub fn spell_out(span: Span) -> Text {
  [span.start, span.end].map(minute => format_time("%Y-%m-%dT%H:%M", minute)).join(" ")
}

// Returns as much of a span, from its start, as a command takes.
pub fn cut_to_fit(span: Span) -> Span {
  Span { start: span.start, end: min(span.end, span.start + max_days * day) }
}

// Adds the offset in the hour that comes twice.
fn format_time(pattern: Str, minute: Minute) -> Text {
  moment = moment_of(minute)
  shown = amsterdam.format(pattern, moment)
  comes_twice = amsterdam.to_moment(local(minute)) is :ambiguous(_, _)
  if comes_twice { "{shown}+{offset_at(moment)}" } else { shown }
}

pub fn show_length(minutes: Int) -> Text {
  require minutes >= 0

  if minutes % 60 == 0 { "{minutes / 60}h" } else { "{minutes / 60}h{(minutes % 60).zero_pad(2)}m" }
}

pub fn show_span(span: Span) -> Text {
  "{show_time(span.start)} to {show_time(span.end)} ({show_length(span.minutes())})"
}
