import ./calendar
import ./hours { day, Span }
import ./sample { at_noon_in_2030, at_six_in_2027, Sample, with_anna_on_tuesday_and_thursday }

test "those in a swap are asked, and are told how it ends" {
  var line = at_six_in_2027([])
  line.plan(["anna first 08:00 20:00"])
  _ = line.run("anna", [
    "swap",
    "give bea first 08:00 12:00",
    "give cor first 12:00 20:00",
    "propose",
  ])
  _ = line.run("bea", ["confirm 1"])
  (answer, ending) =
    each(("confirm 1", "has taken effect."), ("decline 1", "was called off by cor."))
  _ = line.run("cor", [answer])

  expect line.heard("anna") == [
    "The planner made you first call Mon 2027-03-01T08:00 to Mon 2027-03-01T20:00 (12h).",
    "Swap 1 {ending}",
  ]
  expect line.heard("bea") == ["Swap 1 by anna needs your answer. Type: show 1", "Swap 1 {ending}"]
  expect line.heard("cor").size == 1 and line.heard("dewi") == []
}

test "everyone else is told when a long night leaves hours uncovered" {
  var line = at_six_in_2027([])
  line.plan(["anna first 08:00 20:00"])
  _ = line.run("bea", ["report 01:00 05:00"])
  _ = line.run("anna", ["report 01:00 05:00", "report 01:00 05:00"])
  for reader in ["bea", "planner"] {
    expect line.heard(Name(reader))
      == ["anna had a long night, so 9h of her duty is uncovered. Type: gaps"]
  }
}

test "a reader keeps her latest 500 notices, and clears only her own" {
  var notices = Notices()
  notices.tell("ann", 0, "first")
  for _ in 0..501 { notices.tell("anna", 0, "more") }
  expect notices.after("anna", 0).size == 500 and notices.after("anna", 0)[0].0 == 3
  expect notices.clear("anna", 501) == 499
  expect notices.after("anna", 0).size == 1 and notices.after("ann", 0).size == 1
}

test "everyone is told of all the duty ahead of a midwife who leaves, and not of her recovery" {
  var line = at_six_in_2027([])
  line.plan(["anna first now 12:00", "anna backup 13:00 14:30", "bea backup now 07:00"])
  _ = line.run("anna", ["report 02:00 05:00"])
  line.now += 60
  line.practice.rules.long_night = 3
  line.restart(["cor", "dewi"])
  for reader in ["cor", "planner"] {
    expect line.heard(Name(reader)) == [
      "anna has left, so 6h30m of her duty is uncovered. Type: gaps 2027-03-01T07:00 2027-03-01T14:30",
    ]
  }
}

test "a midwife is told what the planner does to her time away, and nobody of what she does" {
  var line = at_six_in_2027([])
  _ = line.run("planner", ["away bea 08:00 12:00", "unaway bea 10:00 13:00"])
  _ = line.run("bea", ["away 14:00 16:00", "unaway 08:00 15:00"])
  expect line.heard("bea") == [
    "The planner marked you away Mon 2027-03-01T08:00 to Mon 2027-03-01T12:00 (4h).",
    "The planner marked you not away Mon 2027-03-01T10:00 to Mon 2027-03-01T13:00 (3h).",
  ]
  expect line.heard("anna") == [] and line.heard("planner") == []
}

test "only she is told of an unplan, or of the planner's away that changes nothing" {
  var line = at_noon_in_2030(["anna first 2030-03-05T08:00 08:00"])
  others = line.everyone().filter(name => name != "anna")
  night = "first call Tue 2030-03-05T20:00 to Wed 2030-03-06T08:00 (12h)."
  expect line.send("planner", "unplan anna first 2030-03-05T20:00 08:00") == "OK Nobody is {night}"
  expect line.heard("anna") == ["The planner took you off {night}"]
  expect others.all(name => line.heard(name) == [])

  request = "away anna 2030-03-05T08:00 12:00"
  reply = line.run("planner", [request])
  line.clear_notices()
  expect line.send("planner", request) == reply
  expect line.heard("anna")
    == ["The planner marked you away Tue 2030-03-05T08:00 to Tue 2030-03-05T12:00 (4h)."]
  expect others.all(name => line.heard(name) == [])
}

test "everyone else is told when she's away for more of her duty, and of all of it in the span" {
  var line = with_anna_on_tuesday_and_thursday()
  _ = line.run("anna", [
    "away 2030-03-05T12:00 2030-03-09",
    "away 2030-03-05T12:00 2030-03-09",
    "away 2030-03-07 2030-03-12",
    "away 2030-03-05T11:59 13:00",
  ])
  for reader in ["bea", "cor", "dewi", "planner"] {
    expect line.heard(Name(reader)) == [
      "anna is away, so 44h of her duty is uncovered. Type: gaps 2030-03-05T12:00 2030-03-09T00:00",
      "anna is away, so 1h01m of her duty is uncovered. Type: gaps 2030-03-05T11:59 2030-03-05T13:00",
    ]
  }

  expect line.heard("anna") == []
}

test "she hears what the planner did, and then the warning, even if she was recovering then" {
  var line = with_anna_on_tuesday_and_thursday()
  line.now = calendar.parse_time("2030-03-05T06:00")
  _ = line.run("anna", ["report 01:00 05:00"])
  (to, length) = each(("20:00", "8h"), ("13:00", "1h"))
  _ = line.run("planner", ["away anna 12:00 {to}"])
  warning = "anna is away, so {length} of her duty is uncovered. Type: gaps 2030-03-05T12:00 2030-03-05T{to}"
  expect line.heard("anna") == [
    "The planner marked you away Tue 2030-03-05T12:00 to Tue 2030-03-05T{to} ({length}).",
    warning,
  ]
  for reader in ["bea", "cor", "dewi"] { expect line.heard(Name(reader))[1..] == [warning] }
  expect line.heard("planner").size == 1
}

test "the warning's request works on a later day, even for the hour that comes twice" {
  var line = at_six_in_2027([])
  line.plan(["anna first 2027-10-31 08:00", "bea backup 2027-10-31 08:00"])
  line.now = calendar.parse_time("2027-10-31T02:30+02:00")
  _ = line.run("anna", ["away now 2027-10-31T02:10+01:00"])
  line.now += 3 * 24 * 60
  request = copy (line.heard("cor")[0].cut_text("Type: ").1 else "")
  expect request == "gaps 2027-10-31T02:30+02:00 2027-10-31T02:10+01:00"
  expect line.send("cor", request).ends_with("first call 40, backup 0.")
}

test "the warning that she has left names the span of her duty ahead, cut to 400 days" {
  var line =
    at_noon_in_2030(["anna first 2030-03-29T08:00 08:00", "anna backup 2030-04-02T08:00 20:00"])
  (length, end) = each(("36h", "2030-04-02T20:00"), ("48h", "2031-05-03T09:00"))
  if length == "48h" {
    _ = line.run("planner", ["plan anna first 2032-01-05T08:00 20:00"])
  }

  line.restart(["bea", "cor", "dewi"])
  request = "gaps 2030-03-29T08:00 {end}"
  for reader in line.everyone() {
    expect line.heard(reader)
      == ["anna has left, so {length} of her duty is uncovered. Type: {request}"]
  }

  expect line.run("bea", [request]).lines().filter(text => text.contains("anna")).join("\n") == """
    Uncovered: first call Fri 2030-03-29T08:00 to Sat 2030-03-30T08:00 (24h), anna has left.
    Uncovered: backup Tue 2030-04-02T08:00 to Tue 2030-04-02T20:00 (12h), anna has left.
    """
}

type DaysAhead = Int where 0 <= it <= 900

// Returns the lines in which a request shows that Anna is no cover.
fn her_gaps(edit line: Sample, request: Str) -> List<Text> {
  line.run("bea", [request]).lines().filter(text => text.contains("anna")).map(text => copy text)
}

test "whatever uncovers her duty, the warning's request lists it, as far as 400 days reach" (
  first: DaysAhead,
  others: List<DaysAhead>,
) {
  var line = at_noon_in_2030([])
  days = Set.of([first] + others.first_items(5)).keys().sorted()
  shifts = days.map(ahead => {
    start = line.now + ahead * day
    calendar.spell_out(Span { start, end: start + 60 })
  })

  for shift in shifts { _ = line.run("planner", ["plan anna first {shift}"]) }

  line.practice.rules.recovery = 168
  match each("leaving", "time away", "a long night") {
    "leaving" => line.restart(["bea"])
    "time away" => _ = line.run("anna", ["away now 2031-04-08T13:00"])
    else => _ = line.run("anna", ["report 01:00 now"])
  }

  var uncovered = List<Text>()
  for index, shift in shifts {
    if days[index] < days[0] + 400 { uncovered.append(her_gaps(edit line, "gaps {shift}")) }
  }

  requests = line.heard("bea").filter_map(text => copy text.cut_text("Type: ").1)
  expect requests.flat_map(request => her_gaps(edit line, request)) == uncovered
}
