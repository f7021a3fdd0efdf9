import sim

type Length = Int where 1 <= it <= 60
type Slip = Int where -1 <= it <= 1

// Whole hours that are up to a minute off, so that lengths often fall just beside a limit.
data Piece { gap: Length, gap_slip: Slip, length: Length, slip: Slip }

// The rules as README.md words them, one minute at a time. Returns whether there's a stretch that's
// too long, and the most minutes in a week.
fn by_the_minute(rules: Rules, is_busy: [Bool], taken: Span) -> (Bool, Int) {
  var first = taken.start, last = taken.start
  for minute in reverse 0..taken.start {
    if first - minute > rules.min_rest * 60 { break }
    if is_busy[minute] { first = minute }
  }

  for minute in taken.start..is_busy.size {
    if minute - last > rules.min_rest * 60 { break }
    if is_busy[minute] { last = minute }
  }

  var in_week = 0, most = 0
  for minute in 0..taken.end + 10_079 {
    in_week += Int(is_busy.get(minute) else false) - Int(is_busy.get(minute - 10_080) else false)
    if minute >= taken.start { most = max(most, in_week) }
  }

  (last + 1 - first > rules.max_stretch * 60, most)
}

test "the rules agree with a count of every minute" (pieces: List<Piece>, rules: Rules) {
  var busy = Hours(), is_busy = List<Bool>()
  for piece in pieces.first_items(10) {
    is_busy.grow_by(piece.gap * 60 + piece.gap_slip, false)
    start = is_busy.size
    is_busy.grow_by(piece.length * 60 + piece.slip, true)
    busy = busy.union(Span { start, end: is_busy.size }.hours())
  }

  for span in busy.spans {
    taken = Span { start: span.start + Sim.below(30), end: span.end - Sim.below(29) }
    (is_too_long, most) = by_the_minute(rules, is_busy, taken)
    expect busiest_week(busy, taken).minutes == most
    breach = rules.breach("anna", busy, taken)
    expect (breach is some(:long_stretch(_, _, _))) == is_too_long
    expect (breach is none) == (not is_too_long and most <= rules.max_week * 60)
  }
}

// Returns the recovery that's earned by work at these times, each written as for `report`.
fn recovery_after(reports: [Str]) -> List<Text> {
  var worked = Hours()
  for report in reports {
    (from, to) = report.cut(' ')
    worked = worked.union(calendar.parse_span(from, to else "", 0).hours())
  }

  Rules {}.recovery_after(worked).spans.map(span => calendar.show_span(span))
}

test "a night is long from 4 hours of work between 22:00 and 08:00" {
  expect recovery_after(["2027-03-01T12:00 01:59"]) == []
  expect recovery_after(["2027-03-01T04:01 14:00"]) == []
  expect recovery_after(["2027-03-01T12:00 02:00"])
    == ["Tue 2027-03-02T02:00 to Tue 2027-03-02T14:00 (12h)"]
  expect recovery_after(["2027-03-01T04:00 10:00"])
    == ["Mon 2027-03-01T10:00 to Mon 2027-03-01T22:00 (12h)"]
}

test "call-outs add up within a night, and a minute counts once" {
  expect recovery_after(["2027-03-02T05:00 07:00", "2027-03-01T22:00 00:00"])
    == ["Tue 2027-03-02T07:00 to Tue 2027-03-02T19:00 (12h)"]
  expect recovery_after(["2027-03-01T05:00 08:00", "2027-03-01T22:00 01:00"]) == []
  expect recovery_after(["2027-03-01T01:00 04:00", "2027-03-01T02:00 04:00"]) == []
}

test "a night's work is measured in real hours when the clocks change" {
  expect recovery_after(["2027-03-28T01:00 05:00"]) == []
  expect recovery_after(["2027-10-31T01:00 04:00"]).size == 1
}

test "work in a recovery puts its end off by as long, and work after it doesn't" {
  expect recovery_after(["2030-03-05T01:00 05:00", "2030-03-05T17:00 18:00"])
    == ["Tue 2030-03-05T05:00 to Tue 2030-03-05T17:00 (12h)"]
  expect recovery_after(["2030-03-05T01:00 05:00", "2030-03-05T16:59 18:00"])
    == ["Tue 2030-03-05T05:00 to Tue 2030-03-05T18:01 (13h01m)"]
}

test "a recovery begins after the work that makes the night long, and takes in later call-outs" {
  expect recovery_after([
    "2030-03-04T22:00 01:00",
    "2030-03-05T02:00 03:30",
    "2030-03-05T06:00 06:30",
  ]) == ["Tue 2030-03-05T03:30 to Tue 2030-03-05T18:30 (15h)"]
}
