import ./replies { lines_starting }
import ./sample { at_noon_in_2030, at_six_in_2027, Sample }

// Anna reports a long night. Returns the offers for her next duty.
fn offers(edit line: Sample) -> List<Text> {
  _ = line.run("anna", ["report 01:00 05:00"])
  duty = next_duty(line.state.roster.schedule("anna"), line.now)
  rank(line.state.roster, line.practice, "anna", duty)
    .map(offer => "{offer.move.to} {calendar.show_span(offer.move.span).replace("2027-03-", "")}")
}

test "whoever covers most of the recovery comes first, even with a shorter piece" {
  var line =
    at_six_in_2027(["anna first 08:00 08:00", "bea backup 08:00 12:00", "cor backup 18:00 08:00"])
  _ = line.run("dewi", ["report 00:00 04:00"])
  expect offers(edit line) == [
    "cor Mon 01T08:00 to Mon 01T18:00 (10h)",
    "bea Mon 01T12:00 to Tue 02T08:00 (20h)",
    "dewi Mon 01T16:00 to Tue 02T08:00 (16h)",
  ]
}

test "an offer stops at the minute where a rest rule would break" {
  var line =
    at_six_in_2027(["anna first 08:00 08:00", "bea first 2027-03-02T08:07 2027-03-04T08:00"])
  expect offers(edit line).last() == "bea Mon 01T08:00 to Mon 01T21:07 (13h07m)"
}

test "among equals the lightest week comes first, but for a weekend the fewest weekend hours" {
  shifts: List<Str> = ["bea first 2027-03-04 2027-03-05", "cor first 2027-03-20 2027-03-21"]
  var weekday = at_six_in_2027(shifts + ["anna first 08:00 20:00"])
  expect offers(edit weekday).map(offer => copy offer.cut(' ').0) == ["cor", "dewi", "bea"]
  var weekend = at_six_in_2027(shifts + ["anna first 2027-03-06 2027-03-07"])
  expect offers(edit weekend).map(offer => copy offer.cut(' ').0) == ["dewi", "bea", "cor"]
}

test "for weekends in two quarters, the ranking counts the weekend hours of the first" {
  var line = at_noon_in_2030([
    "anna first 2030-03-30T08:00 20:00",
    "anna first 2030-04-06T08:00 20:00",
    "bea first 2030-03-09T08:00 20:00",
    "dewi first 2030-03-16T08:00 14:00",
    "cor first 2030-04-20T08:00 08:00",
  ])
  for (from, ranking) in [
    ("2030-03-30", [("cor", 0), ("dewi", 6), ("bea", 12)]),
    ("2030-04-01", [("bea", 0), ("dewi", 0), ("cor", 24)]),
  ] {
    choices = lines_starting(line.send("anna", "cover {from} 2030-04-07"), ["Choice"])
    expect choices.size == ranking.size
    for index, (name, weekend_hours) in ranking {
      expect choices[index].starts_with("Choice {index + 1}: {name},")
      expect choices[index].ends_with("weekends so far {weekend_hours}h.")
    }
  }
}

test "the next duty takes in every duty that reaches into the recovery" {
  var line =
    at_six_in_2027(["anna first now 08:00", "anna backup 16:59 20:00", "anna backup 21:00 22:00"])
  _ = line.run("anna", ["report 01:00 05:00"])
  expect next_duty(line.state.roster.schedule("anna"), line.now + 10).spans
      .map(span => span.minutes())
    == [110, 181]
}

type Near = Int where -9_000 <= it <= 9_000
type Length = Int where 1 <= it <= 3_000

test "the search finds exactly the pieces that trying them all does" (
  others: List<(Near, Length)>,
  rules: Rules,
) {
  free = Span { start: 0, end: 20 }
  var busy = Hours()
  for (start, length) in others.first_items(5) {
    busy = busy.union(Span { start, end: start + length }.hours())
  }

  // Each of these puts a limit in the middle of the free minutes.
  (stretch, shortest_rest) = (60 * rules.max_stretch, 60 * rules.min_rest)
  beside = each(
    Span { start: 20, end: 10 + stretch },
    Span { start: 10 - stretch, end: 0 },
    Span { start: 10 + shortest_rest, end: 10 + shortest_rest + stretch },
    Span { start: 10 - shortest_rest - stretch, end: 10 - shortest_rest },
    Span { start: 20, end: 15 + 60 * rules.max_week },
  )
  busy = busy.union(beside.hours()).without(free.hours())
  var allowed = List<Span>()
  for start in 0..20 {
    for end in start + 1..=20 {
      if is_allowed(rules, "bea", busy, Span { start, end }) { allowed.push(Span { start, end }) }
    }
  }

  longest = allowed.filter(
    piece => allowed.count(other => other.start <= piece.start and piece.end <= other.end) == 1
  )
  expect allowed_pieces(rules, "bea", busy, free) == longest
}

test "a colleague is offered only a piece outside her time away" {
  var line = at_six_in_2027(["anna first 08:00 20:00"])
  _ = line.run("bea", ["away 11:00 11:01"])
  _ = line.run("cor", ["away now 20:00"])
  expect offers(edit line)
    == ["dewi Mon 01T08:00 to Mon 01T20:00 (12h)", "bea Mon 01T11:01 to Mon 01T20:00 (8h59m)"]
}

test "the piece and the ranking count a minute once, whether she's away, recovering or both" {
  var line =
    at_six_in_2027(["anna first 08:00 08:00", "bea backup 17:00 20:00", "cor backup 08:00 15:00"])
  _ = line.run("anna", ["away 08:00 17:00", "away 20:00 06:00"])
  _ = line.run("dewi", ["away 19:00 08:00"])
  expect offers(edit line) == [
    "cor Mon 01T15:00 to Tue 02T08:00 (17h)",  // It fills 2h and 10h.
    "bea Mon 01T20:00 to Tue 02T08:00 (12h)",  // It fills 10h, and her other piece 9h.
    "dewi Mon 01T08:00 to Mon 01T19:00 (11h)",
  ]
}
