fn span_of(start: Str, end: Str) -> Span { Span { start: parse_time(start), end: parse_time(end) } }

expect parse_time("2027-03-01") == parse_time("2027-03-01T00:00+01:00")
expect show_time(minute_of(Moment.from_seconds(1_803_891_659))) == "Mon 2027-03-01T10:00"
expect show_length(0) == "0h" and show_length(65) == "1h05m"

test "a day on which the clocks change has 23 or 25 hours" {
  expect span_of("2027-03-27T08:00", "2027-03-28T08:00").minutes() == 23 * 60
  expect span_of("2027-10-30T08:00", "2027-10-31T08:00").minutes() == 25 * 60
  expect show_span(span_of("2027-10-31T02:30+02:00", "2027-10-31T02:30+01:00"))
    == "Sun 2027-10-31T02:30+02:00 to Sun 2027-10-31T02:30+01:00 (1h)"
}

test "a time that's malformed, skipped or unclear is refused" {
  word = each(
    "",
    "T",
    "2027-02-30",
    "2027-03-01T24:00",
    "2027-03-01T08:00:30",
    "2027-03-01T8:00",
    "1999-12-31",
    "3000-01-01",
    "2027-03-28T02:30",
    "2027-10-31T02:30",
    "2027-03-01T08:00+02:00",
  )
  expect parse_time(word) fails Refusal { code: :time, .. }
}

test "every time that's shown reads back as the same minute" {
  for date in ["2027-03-27", "2027-10-30"] {
    start = parse_time(date)
    for minute in start..start + 2 * 24 * 60 {
      expect parse_time(show_time(minute)["Mon ".size..]) == minute
    }
  }
}

test "a time with no date is placed by the present, or by the start" {
  now = parse_time("2027-03-01T06:10")
  expect parse_span("now", "08:00", now) == span_of("2027-03-01T06:10", "2027-03-01T08:00")
  expect parse_span("23:00", "05:00", now) == span_of("2027-03-01T23:00", "2027-03-02T05:00")
  expect parse_span("23:00", "05:00", now, :latest)
    == span_of("2027-02-28T23:00", "2027-03-01T05:00")
  expect parse_span("01:00", "now", now, :latest) == span_of("2027-03-01T01:00", "2027-03-01T06:10")
  expect parse_span("2027-10-30T08:00", "08:00", now).minutes() == 25 * 60
}

test "a span is at least a minute, and at most 400 days" {
  now = parse_time("2027-03-01")
  expect parse_span("now", "2028-04-03", now).minutes() == 399 * day - 60
  expect parse_span("now", each("now", "2027-02-28", "2028-04-05"), now) fails Refusal { .. }
}

// Watches the clock from one minute to the next, forward or back, until it shows a time. Returns
// none if that time comes twice, or if the clocks skip it on the way.
fn watch_for(clock: Str, shown: [Text], from: Int, step: Int) -> Int? {
  var at = from
  while not shown[at].contains("T{clock}") {
    is_skipped = shown[min(at, at + step)].ends_with("T01:59")
      and shown[max(at, at + step)].ends_with("T03:00")
    if is_skipped and clock.starts_with("02") { return none }
    at += step
  }

  if shown[at].contains("+") { none } else { at }
}

test "around a change of the clocks, a time with no date is the nearest one, or is refused" {
  origin = parse_time(each("2027-03-26", "2027-10-29"))
  shown = List.filled_by(5 * day, at => show_time(origin + at))
  clock = each("01:59", "02:00", "02:30", "02:59", "03:00", "23:00")
  for at in 2 * day - 120..3 * day + 240 by 30 {
    now = origin + at
    start: Int? = (parse_span(clock, "2028-01-01", now, :latest).start - origin) catch _ { none }
    expect start == watch_for(clock, shown, at, -1)
    end: Int? = (parse_span("now", clock, now).end - origin) catch _ { none }
    expect end == watch_for(clock, shown, at + 1, 1)
  }
}

test "any span that's accepted can be spelled out, and reads back the same" {
  now = parse_time(each("2000-01-01T00:30", "2027-10-31T02:30+02:00", "2999-12-31T12:00"))
  from = each("now", "00:00", "23:00", "2000-01-01", "2999-12-31T23:59")
  to = each("now", "00:00", "08:00", "23:59", "2999-12-31T23:59")
  span = parse_span(from, to, now, each(BareStart.all)) catch _ { return }
  [start, end] = spell_out(span).words().list() else panic("a span is two words")
  expect parse_span(start, end, now) == span
}
