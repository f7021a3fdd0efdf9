// Converts between minutes and what a clock in the Netherlands shows.
import time
import tzdata
import zone
import ./hours { Minute, Span }
import ./refusal { Refusal }

const amsterdam: zone.Zone = tzdata.load("Europe/Amsterdam") else panic("tzdata has Amsterdam")

// Returns the minute that a moment falls in.
pub fn minute_of(moment: Moment) -> Minute { moment.seconds().floor_div(60) }

fn moment_of(minute: Minute) -> Moment { Moment.from_seconds(minute * 60) }

// ## Reading

// Reads 2027-03-01T08:00, which may end in its offset, or 2027-03-01 for the start of that day.
pub fn parse_time(word: Str) -> Minute {
  (day, rest) = word.cut('T')
  on_date(parse_date(day), rest else "00:00")
}

pub fn parse_date(word: Str) -> time.Date {
  date = time.Date.parse(word) else fail malformed()
  if not (2000 <= date.year <= 2999) { fail Refusal(:time, "The year has to be 2000 to 2999.") }
  date
}

fn on_date(date: time.Date, word: Str) -> Minute {
  (clock, offset) = word.cut('+')
  choices = match amsterdam.to_moment(zone.LocalTime { date, time: parse_clock(clock) }) {
    :unique(moment) => List.filled(1, moment)
    :ambiguous(summer, winter) => [summer, winter]
    :skipped(_, _) => fail Refusal(:time, "The clocks skip {clock} on {date}.")
  }

  matching = choices.filter(moment => offset is none or offset == offset_at(moment)[..])
  match matching[..] {
    [moment] => minute_of(moment)
    [] => fail Refusal(:time, "That isn't the Dutch offset at {clock} on {date}.")
    else =>
      fail Refusal(:time, "{clock} comes twice on {date}. Add +02:00, or +01:00 for the second.")
  }
}

fn parse_clock(word: Str) -> time.TimeOfDay {
  if word.size != "HH:MM".size { fail malformed() }
  time.TimeOfDay.parse(word) else fail malformed()
}

fn malformed() -> Refusal {
  Refusal(:time, "Write a time as 2027-03-01T08:00 or 2027-03-01.")
}

// ## Showing

// Returns the offset from UTC, without its plus sign.
fn offset_at(moment: Moment) -> Text {
  "{(amsterdam.offset_at(moment).seconds / 3600).zero_pad(2)}:00"
}

// Shows the weekday, and then the time as it can be typed.
pub fn show_time(minute: Minute) -> Text {
  moment = moment_of(minute)
  shown = amsterdam.format("%a %Y-%m-%dT%H:%M", moment)
  comes_twice = amsterdam.to_moment(amsterdam.to_local(moment)) is :ambiguous(_, _)
  if comes_twice { "{shown}+{offset_at(moment)}" } else { shown }
}

pub fn show_length(minutes: Int) -> Text {
  require minutes >= 0

  if minutes % 60 == 0 { "{minutes / 60}h" } else { "{minutes / 60}h{(minutes % 60).zero_pad(2)}m" }
}

pub fn show_span(span: Span) -> Text {
  "{show_time(span.start)} to {show_time(span.end)} ({show_length(span.minutes())})"
}
