import ./replies { lines_starting }
import ./sample { at_noon_in_2030, at_six_in_2027, Sample, with_anna_on_tuesday_and_thursday }

test "the planner fills the roster, and a midwife's shifts that touch are one" {
  var line = at_six_in_2027([
    "anna first 08:00 20:00",
    "bea backup 08:00 08:00",
    "anna first 20:00 08:00",
    "cor first now 08:00",
  ])
  _ = line.run("planner", ["unplan bea backup 12:00 13:01"])
  expect line.send("dewi", "roster now 2027-03-02T08:00") == """
    first  Mon 2027-03-01T06:00 to Mon 2027-03-01T08:00 (2h) cor
    backup Mon 2027-03-01T06:00 to Mon 2027-03-01T08:00 (2h) (nobody)
    first  Mon 2027-03-01T08:00 to Tue 2027-03-02T08:00 (24h) anna
    backup Mon 2027-03-01T08:00 to Mon 2027-03-01T12:00 (4h) bea
    backup Mon 2027-03-01T12:00 to Mon 2027-03-01T13:01 (1h01m) (nobody)
    backup Mon 2027-03-01T13:01 to Tue 2027-03-02T08:00 (18h59m) bea
    OK Uncovered minutes: first call 0, backup 181.
    """
  expect line.send("dewi", "ROSTER").ends_with("first call 8520, backup 8701.")
}

test "one minute of overlap is refused, and none is allowed" {
  var line = at_six_in_2027(["anna first 08:00 20:00"])
  expect line.send("planner", "plan anna backup 19:59 22:00")
    == "ERR roster: anna would be both first call and backup Mon 2027-03-01T19:59 to Mon 2027-03-01T20:00 (0h01m)."
  expect line.send("planner", "plan bea first 07:00 08:01").starts_with("ERR roster: Someone is")
  expect line.send("planner", "unplan anna first 08:00 20:01").starts_with("ERR roster: anna isn't")
  _ = line.run("planner", ["plan anna backup 20:00 22:00", "plan bea first 07:00 08:00"])
}

test "a refused request is told why" {
  var line = at_six_in_2027(["anna first now 20:00"])
  for (user, request, code) in [
    ("anna", "plan anna backup 21:00 22:00", "who"),
    ("bea", "unplan anna first 08:00 09:00", "who"),
    ("planner", "report 01:00 02:00", "who"),
    ("planner", "plan planner backup 08:00 09:00", "who"),
    ("planner", "plan eva backup 08:00 09:00", "who"),
    ("planner", "plan bea second 08:00 09:00", "usage"),
    ("planner", "plan bea backup", "usage"),
    ("planner", "plan bea backup 05:59 09:00", "time"),
    ("planner", "unplan anna first 05:59 09:00", "time"),
    ("planner", "", "usage"),
  ] {
    expect line.send(user, request).starts_with("ERR {code}: ")
  }
}

test "help lists only what the user may do" {
  var line = at_six_in_2027([])
  expect line.send("planner", "help").contains("unplan NAME")
  expect not line.send("anna", "help").contains("unplan NAME")
  expect line.send("anna", "help").contains("withdraw NUMBER PART")
  expect not line.send("planner", "help").contains("withdraw")
}

test "the rules say that work doesn't count toward recovery" {
  var line = at_six_in_2027([])
  expect line.send("anna", "rules").contains("Work doesn't count toward recovery")
}

test "a stretch may be 49 hours, and takes in a break of under 11 hours" {
  var line =
    at_six_in_2027(["anna first 08:00 08:00", "anna backup 2027-03-02T08:00 2027-03-03T09:00"])
  expect line.send("planner", "plan anna first 2027-03-03T09:00 09:01")
    == "ERR rest: anna would get no rest Mon 2027-03-01T08:00 to Wed 2027-03-03T09:01 (49h01m), and the limit is 49h."
  expect line.send("planner", "plan anna first 2027-03-03T19:59 21:00").starts_with("ERR rest")
  _ = line.run("planner", ["plan anna first 2027-03-03T20:00 21:00"])
}

test "a whole weekend fits in a stretch, even when the clocks go back" {
  _ = at_six_in_2027(["anna first 2027-10-30T08:00 2027-11-01T08:00"])
}

test "any 7 days may hold 96 hours, and reported work counts" {
  var line =
    at_six_in_2027(["anna first 2027-03-02 2027-03-04", "anna first 2027-03-05 2027-03-06T23:00"])
  _ = line.run("anna", ["report 04:00 05:00"])
  expect line.send("planner", "plan anna backup 2027-03-07T12:00 12:01")
    == "ERR rest: anna would have 96h01m in the 7 days from Mon 2027-03-01T04:00, and the limit is 96h."
  _ = line.run("planner", ["plan anna backup 2027-03-08T04:00 05:00"])
}

test "nobody is planned in her recovery, and a mistaken report can be taken back" {
  var line = at_six_in_2027([])
  expect line.send("anna", "report 01:00 06:01").starts_with("ERR time")
  expect line.send("anna", "report 23:30 05:00") == """
    You worked Sun 2027-02-28T23:30 to Mon 2027-03-01T05:00 (5h30m).
    You're recovering until Mon 2027-03-01T17:00.
    OK You have no duty ahead.
    """
  expect line.send("planner", "plan anna backup 16:59 20:00")
    == "ERR rest: anna is recovering from a long night Mon 2027-03-01T16:59 to Mon 2027-03-01T17:00 (0h01m)."
  _ = line.run("planner", ["plan anna backup 17:00 20:00"])

  expect line.send("bea", "unreport 23:30 02:00").starts_with("ERR time")
  expect line.run("anna", ["unreport 23:30 02:00", "recover"])
    == "OK You have no recovery time ahead."
  _ = line.run("planner", ["plan anna backup 08:00 17:00"])
}

test "a midwife who works through her recovery isn't planned until she has had it" {
  var line = at_six_in_2027([])
  line.now = calendar.parse_time("2030-03-05T19:50")
  expect line.run("bea", ["report 01:00 07:50", "report 08:00 19:50"])
    .contains("You're recovering until Wed 2030-03-06T07:40.")
  expect line.send("planner", "plan bea first 2030-03-06T07:39 12:00").starts_with("ERR rest")
  _ = line.run("planner", ["plan bea first 2030-03-06T07:40 12:00"])
}

test "a swap waits for the colleagues in it" {
  var line = at_six_in_2027(["anna first 08:00 20:00", "cor backup 20:00 22:00"])
  expect line.run("anna", [
    "swap",
    "give bea first 12:00 20:00",
    "take backup 21:00 22:00",
    "propose",
  ]) == "OK Swap 1 is waiting for bea, cor."
  expect line.send("anna", "propose").starts_with("ERR draft")
  expect line.send("cor", "confirm 1") == "OK Swap 1 is waiting for bea."
  expect line.send("dewi", "decline 1").starts_with("ERR who")
  expect line.send("dewi", "confirm 2").starts_with("ERR swap")
  expect line.send("dewi", "swaps") == "Swap 1 by anna is waiting for bea.\nOK 1 waiting."
  expect line.send("bea", "show 1").contains("The rest rules hold.")
  expect line.send("bea", "confirm 1") == "OK Swap 1 has taken effect."
  expect line.send("bea", "confirm 1") == "ERR swap: That swap has taken effect."
  expect line.send("dewi", "swaps") == "OK 0 waiting."
}

test "taking empty hours needs nobody else, but does need rest" {
  var line = at_six_in_2027([])
  _ = line.run("anna", ["swap", "take first now 12:00", "take first 12:00 2027-03-04"])
  expect line.send("anna", "propose").starts_with("ERR rest")
  expect line.run("anna", ["drop 2", "propose"]) == "OK Swap 1 has taken effect."
}

test "a swap that fails its last check stays failed" {
  var line = at_six_in_2027(["anna first 08:00 20:00"])
  _ = line.run("anna", ["swap", "give bea first 08:00 20:00", "propose"])
  _ = line.run("bea", ["report 01:00 05:00"])
  expect line.send("bea", "confirm 1")
    .starts_with("ERR swap: Swap 1 failed its last check: bea is recovering")
  _ = line.run("bea", ["unreport 01:00 05:00"])
  expect line.send("bea", "confirm 1").starts_with("ERR swap: That swap failed")
}

test "a midwife has at most 20 swaps waiting" {
  var line = at_six_in_2027(["anna first 08:00 20:00"])
  for _ in 0..20 {
    _ = line.run("anna", ["swap", "give bea first 08:00 20:00", "propose"])
  }

  _ = line.run("anna", ["swap", "give bea first 08:00 20:00"])
  expect line.send("anna", "propose").starts_with("ERR full")
  expect line.send("bea", "decline 7") == "OK Swap 7 was called off by bea."
  expect line.send("anna", "propose") == "OK Swap 21 is waiting for bea."
}

test "in the hour that comes twice, a report of 40 minutes isn't taken for a day's work" {
  var line = at_six_in_2027([])
  line.now = calendar.parse_time("2027-10-31T02:10+01:00")
  expect line.send("anna", "report 02:30 now")
    == "ERR time: 02:30 comes twice. Write 2027-10-31T02:30+02:00, or +01:00 for the second."
  expect line.send("anna", "report 2027-10-31T02:30+02:00 now").contains("(0h40m)")
}

test "a swap that needs the answer of a midwife who has left is refused" {
  var line = at_six_in_2027(["dewi first 08:00 20:00"])
  _ = line.run("anna", ["swap", "take first 08:00 20:00"])
  line.practice.midwives = ["anna", "bea", "cor"]
  expect line.send("anna", "propose") == "ERR who: dewi has left the practice."

  // The planner can free the hours.
  _ = line.run("planner", ["unplan dewi first 08:00 20:00"])
  expect line.run("anna", ["drop 1", "take first 08:00 20:00", "propose"])
    == "OK Swap 1 has taken effect."
}

test "a swap that she agreed to before she left still moves her hours" {
  var line = at_six_in_2027(["dewi first 08:00 20:00"])
  _ = line.run("dewi", ["swap", "give anna first 08:00 20:00", "propose"])
  line.restart(["anna", "bea", "cor"])
  expect line.send("anna", "confirm 1") == "OK Swap 1 has taken effect."
  expect line.send("anna", "gaps 08:00 20:00").contains("first call 0,")
}

test "only a midwife herself or the planner changes her time away, and never in the past" {
  var line = at_six_in_2027([])
  line.now = calendar.parse_time("2030-03-04T12:00")
  _ = line.run("bea", ["away 2030-03-05 2030-03-08"])
  before = line.send("cor", "aways 2030-03-01 2030-04-01")
  for (user, request, code) in [
    ("bea", "away 11:59 18:00", "time"),
    ("bea", "unaway 11:59 2030-03-06", "time"),
    ("bea", "away 2030-03-05 2031-04-10", "time"),
    ("bea", "away 13:00", "usage"),
    ("bea", "away bea 13:00 18:00", "who"),
    ("cor", "away bea 13:00 18:00", "who"),
    ("cor", "unaway bea 2030-03-05 2030-03-06", "who"),
    ("cor", "unaway 2030-03-05 2030-03-06", "time"),
    ("planner", "away 13:00 18:00", "usage"),
    ("planner", "away planner 13:00 18:00", "who"),
    ("planner", "away eva 13:00 18:00", "who"),
    ("planner", "away bea 11:59 18:00", "time"),
    ("planner", "unaway bea 11:59 2030-03-06", "time"),
  ] {
    expect line.send(user, request).starts_with("ERR {code}: ")
    expect line.send("cor", "aways 2030-03-01 2030-04-01") == before
  }
}

test "aways lists the present midwives' time away, cut to the window, by start and then name" {
  var line = at_six_in_2027([])
  _ = line.run("dewi", ["away now 09:00"])
  _ = line.run("cor", ["away 07:00 10:00", "away 2027-03-08 2027-03-09"])
  _ = line.run("bea", ["away 07:30 09:00", "away 09:00 09:30"])
  _ = line.run("anna", ["away 09:00 11:00"])
  line.restart(["cor", "bea", "anna"])
  line.now += 120
  expect line.send("planner", "aways") == """
    Away: bea Mon 2027-03-01T08:00 to Mon 2027-03-01T09:30 (1h30m)
    Away: cor Mon 2027-03-01T08:00 to Mon 2027-03-01T10:00 (2h)
    Away: anna Mon 2027-03-01T09:00 to Mon 2027-03-01T11:00 (2h)
    Away: cor Mon 2027-03-08T00:00 to Mon 2027-03-08T08:00 (8h)
    OK 4 listed.
    """

  line.restart(["anna", "bea", "cor", "dewi"])
  expect line.send("anna", "aways 05:00 07:00")
    == "Away: dewi Mon 2027-03-01T06:00 to Mon 2027-03-01T07:00 (1h)\nOK 1 listed."
}

test "no plan gives a midwife a minute in which she's away" {
  var line = at_six_in_2027([])
  _ = line.run("bea", ["away 2030-03-05 2030-03-08", "unaway 2030-03-06T08:00 20:00"])
  expect line.send("planner", "plan bea first 2030-03-06T08:00 20:01")
    == "ERR away: bea is away Wed 2030-03-06T20:00 to Wed 2030-03-06T20:01 (0h01m)."
  _ = line.run("planner", ["plan bea first 2030-03-06T08:00 20:00"])
}

test "a refusal names her first time away in the hours, before any rest rule" {
  var line = at_six_in_2027([])
  _ = line.run("bea", ["report 01:00 05:00", "away 20:00 21:00", "away 22:00 23:00"])
  expect line.send("planner", "plan bea first 08:00 2027-03-09")
    == "ERR away: bea is away Mon 2027-03-01T20:00 to Mon 2027-03-01T21:00 (1h)."
}

test "a midwife can't take hours in which she's away, even in trade for the other role" {
  var line = at_six_in_2027(["anna first 08:00 20:00", "bea backup 08:00 20:00"])
  _ = line.run("anna", ["away 19:00 22:00", "swap", "give bea first 08:00 20:00"])
  reason = "anna is away Mon 2027-03-01T19:00 to Mon 2027-03-01T20:00 (1h)."
  expect line.send("anna", "take backup 08:00 20:00").contains("Not allowed: {reason}\n")
  expect line.send("anna", "propose") == "ERR away: {reason}"
}

test "a waiting swap fails its last check if its taker is away by then" {
  var line = with_anna_on_tuesday_and_thursday()
  _ = line.run("anna", ["swap", "give bea first 2030-03-05T08:00 08:00", "propose"])
  _ = line.run("bea", ["away 2030-03-06 2030-03-07"])
  reason = "bea is away Wed 2030-03-06T00:00 to Wed 2030-03-06T08:00 (8h)."
  expect line.send("bea", "show 1").lines().has("Not allowed: {reason}")
  expect line.send("bea", "confirm 1") == "ERR swap: Swap 1 failed its last check: {reason}"
  expect line.send("bea", "roster 2030-03-05T08:00 08:00")
    .starts_with("first  Tue 2030-03-05T08:00 to Wed 2030-03-06T08:00 (24h) anna\n")
}

test "a part that starts late can pass once her time away is over" {
  var line = at_six_in_2027(["anna first now 20:00"])
  _ = line.run("anna", ["swap", "give bea first now 20:00", "propose"])
  _ = line.run("bea", ["away now 07:00"])
  line.now += 60
  expect line.send("bea", "confirm 1") == "OK Swap 1 has taken effect."
}

test "an end with no date can't fall in the year 3000" {
  var line = at_noon_in_2030([])
  (user, request, end) = each(
    (Name("planner"), "plan anna first", "08:00"),
    (Name("anna"), "away", "08:00"),
    (Name("anna"), "gaps", "00:00"),
  )
  expect line.send(user, "{request} 2999-12-31T08:00 {end}")
    == "ERR time: The year has to be 2000 to 2999."
  _ = line.run(user, ["{request} 2999-12-31T08:00 23:59"])
}

// ## Reporting work

const too_long = "ERR time: A report covers at most 24h. Check the dates, or report it in parts."

test "a report of more than 24 hours is refused, and changes nothing" {
  var line = at_noon_in_2030(["anna first now 08:00"])
  expect not line.run("anna", ["report 01:00 05:30"]).contains("Warning")
  line.clear_notices()
  expect line.send("anna", "report {each("2029-03-04T08:00", "2030-03-03T11:59")} now") == too_long
  expect line.send("anna", "gaps now 2030-03-05T08:00").contains("first call 330,")
  expect line.send("anna", "swap").starts_with("Next duty")
  expect line.everyone().all(name => line.heard(name) == [])
  _ = line.run("bea", ["report 2030-03-03T12:00 now"])
}

test "a report's 24 hours are real ones, and its times have their other checks first" {
  var line = at_noon_in_2030([])
  expect line.send("anna", "report 2029-10-27T08:00 07:01") == too_long
  expect line.run("anna", ["report 2029-03-24T08:00 2029-03-25T09:00"]).contains("(24h).")
  expect line.send("anna", "report 2028-03-04 now") == "ERR time: That's more than 400 days."
  expect line.send("anna", "report 2030-03-01 2030-03-05")
    == "ERR time: Work that's reported has to be over. End at now, or earlier."
}

test "a longer report that's already saved stays, and can be taken back whole" {
  var line = at_noon_in_2030([])
  year = calendar.parse_span("2029-03-04", "now", line.now)
  line.state.roster.set_work(line.practice.rules, "anna", year.hours())
  line.restart(["anna"])
  _ = line.run("anna", ["report 11:00 now"])
  expect line.state.roster.schedule("anna").worked == year.hours()
  expect line.run("anna", ["unreport 2029-03-04 now", "recover"])
    == "OK You have no recovery time ahead."
}

test "a report lists the earlier work in its span, all of which an unreport would erase" {
  var line = at_noon_in_2030(["anna first now 08:00"])
  _ = line.run("anna", ["report 01:00 05:30", "report 07:00 07:30"])
  expect line.send("anna", "report 05:00 08:00").starts_with("""
    You worked Mon 2030-03-04T05:00 to Mon 2030-03-04T08:00 (3h).
    You had already reported Mon 2030-03-04T05:00 to Mon 2030-03-04T05:30 (0h30m).
    You had already reported Mon 2030-03-04T07:00 to Mon 2030-03-04T07:30 (0h30m).
    You're recovering until Mon 2030-03-04T20:00.
    """)
  _ = line.run("anna", ["unreport 2029-03-04T08:00 now"])
  expect line.send("anna", "gaps now 2030-03-05T08:00").contains("first call 0,")
}

test "a report that makes her stretch too long says so, and tells nobody else" {
  var line = at_noon_in_2030(["anna first now 2030-03-06T12:00"])
  expect warnings_after(edit line, "11:00 now") == []
  expect line.send("anna", "report 09:00 11:00") == """
    You worked Mon 2030-03-04T09:00 to Mon 2030-03-04T11:00 (2h).
    Warning: anna would get no rest Mon 2030-03-04T09:00 to Wed 2030-03-06T12:00 (51h), and the limit is 49h.
    OK You have no recovery time ahead.
    """
  expect line.everyone().all(name => line.heard(name) == [])

  expect line.send("anna", "report 01:00 05:30").starts_with("""
    You worked Mon 2030-03-04T01:00 to Mon 2030-03-04T05:30 (4h30m).
    Warning: anna would get no rest Mon 2030-03-04T01:00 to Wed 2030-03-06T12:00 (59h), and the limit is 49h.
    You're recovering until Mon 2030-03-04T20:30.
    Next duty:
    """)
  expect line.send("anna", "report 11:00 now").lines()[1..3].map(text => text.cut(' ').0)
    == ["You", "Warning:"]
}

// Anna reports this work. Returns the warnings in her reply, without their label.
fn warnings_after(edit line: Sample, work: Str) -> List<Text> {
  lines_starting(line.run("anna", ["report {work}"]), ["Warning: "])
    .map(text => copy text.trim_prefix("Warning: "))
}

test "a report that makes her 7 days too heavy says so once, and she keeps her duties" {
  var line = at_noon_in_2030([
    "anna first 2030-03-05T08:00 2030-03-07T08:00",
    "anna backup 2030-03-08T08:00 2030-03-10T08:00",
  ])
  roster = line.send("anna", "roster")
  expect warnings_after(edit line, "09:00 now")
    == ["anna would have 99h in the 7 days from Mon 2030-03-04T09:00, and the limit is 96h."]
  expect line.send("anna", "roster") == roster and not line.send("anna", "gaps").contains("anna")
}

test "the warning is about her earliest duty that breaks a limit, even if she's away for it" {
  var line = at_noon_in_2030([
    "anna first 2030-03-05T08:00 12:00",
    "anna first 2030-03-06T08:00 16:00",
    "anna backup 2030-03-06T16:00 20:00",
  ])
  _ = line.run("anna", ["away now 2030-03-09"])
  long_day = "anna would get no rest Wed 2030-03-06T08:00 to Wed 2030-03-06T20:00 (12h), and the limit is 10h."
  line.practice.rules.max_stretch = 10
  expect warnings_after(edit line, "11:00 now") == [long_day]

  line.practice.rules.max_week = 16
  heavy = "anna would have 17h in the 7 days from Mon 2030-03-04T11:00, and the limit is 16h."
  expect warnings_after(edit line, "11:00 now") == [heavy]

  // Only Wednesday is then ahead, and it breaks both limits.
  line.now += 24 * 60
  expect warnings_after(edit line, "2030-03-04T11:00 12:00") == [long_day]
}

test "the warning looks at just the 168 hours from now" {
  (duty, warnings) = each(("2030-03-11T12:59 23:00", 1), ("2030-03-11T13:00 23:00", 0))
  var line = at_noon_in_2030(["anna first now 13:00", "anna first {duty}"])
  line.practice.rules.max_stretch = 9
  line.now += 60
  expect warnings_after(edit line, "2030-03-03T08:00 20:00").size == warnings
  expect warnings_after(edit line, "2030-03-03T20:00 12:00").size == warnings
}
