import sim

type Length = Int where 1 <= it <= 60
type Slip = Int where -1 <= it <= 1

// Whole hours that are up to a minute off, so that lengths often fall just beside a limit.
data Piece { gap: Length, gap_slip: Slip, length: Length, slip: Slip }

// The rules as README.md words them, one minute at a time. Returns whether there's a stretch that's
// too long, and the most minutes in a week.
fn by_the_minute(rules: Rules, is_busy: [Bool], taken: Span) -> (Bool, Int) {
  var first = taken.start, last = taken.start
  for minute in reverse 0..taken.start {
    if first - minute > rules.min_rest * 60 { break }
    if is_busy[minute] { first = minute }
  }

  for minute in taken.start..is_busy.size {
    if minute - last > rules.min_rest * 60 { break }
    if is_busy[minute] { last = minute }
  }

  var in_week = 0, most = 0
  for minute in 0..taken.end + 10_079 {
    in_week += Int(is_busy.get(minute) else false) - Int(is_busy.get(minute - 10_080) else false)
    if minute >= taken.start { most = max(most, in_week) }
  }

  (last + 1 - first > rules.max_stretch * 60, most)
}

test "the rules agree with a count of every minute" (pieces: List<Piece>, rules: Rules) {
  var busy = Hours(), is_busy = List<Bool>()
  for piece in pieces.first_items(10) {
    is_busy.grow_by(piece.gap * 60 + piece.gap_slip, false)
    start = is_busy.size
    is_busy.grow_by(piece.length * 60 + piece.slip, true)
    busy = busy.union(Span { start, end: is_busy.size }.hours())
  }

  for span in busy.spans {
    taken = Span { start: span.start + Sim.below(30), end: span.end - Sim.below(29) }
    (is_too_long, most) = by_the_minute(rules, is_busy, taken)
    expect busiest_week(busy, taken).minutes == most
    breach = rules.breach("anna", busy, taken)
    expect (breach is some(:long_stretch(_, _, _))) == is_too_long
    expect (breach is none) == (not is_too_long and most <= rules.max_week * 60)
  }
}
