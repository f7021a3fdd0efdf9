// `report` and `unreport`.
import ./calendar
import ./replies { lines_starting }
import ./sample { at_noon_in_2030, at_six_in_2027, Sample }

const too_long = "ERR time: A report covers at most 24h. Check the dates, or report it in parts."

test "a report of more than 24 hours is refused, and changes nothing" {
  var line = at_noon_in_2030(["anna first now 08:00"])
  expect not line.run("anna", ["report 01:00 05:30"]).contains("Warning")
  line.clear_notices()
  expect line.send("anna", "report {each("2029-03-04T08:00", "2030-03-03T11:59")} now") == too_long
  expect line.send("anna", "gaps now 2030-03-05T08:00").contains("first call 330,")
  expect line.send("anna", "swap").starts_with("Next duty")
  expect line.everyone().all(name => line.heard(name) == [])
  _ = line.run("bea", ["report 2030-03-03T12:00 now"])
}

test "a report's 24 hours are real ones, and its times have their other checks first" {
  var line = at_noon_in_2030([])
  expect line.send("anna", "report 2029-10-27T08:00 07:01") == too_long
  expect line.run("anna", ["report 2029-03-24T08:00 2029-03-25T09:00"]).contains("(24h).")
  expect line.send("anna", "report 2028-03-04 now") == "ERR time: That's more than 400 days."
  expect line.send("anna", "report 2030-03-01 2030-03-05")
    == "ERR time: Work that's reported has to be over. End at now, or earlier."
}

test "in the hour that comes twice, a report of 40 minutes isn't taken for a day's work" {
  var line = at_six_in_2027([])
  line.now = calendar.parse_time("2027-10-31T02:10+01:00")
  expect line.send("anna", "report 02:30 now")
    == "ERR time: 02:30 comes twice. Write 2027-10-31T02:30+02:00, or +01:00 for the second."
  expect line.send("anna", "report 2027-10-31T02:30+02:00 now").contains("(0h40m)")
}

test "a longer report that's already saved stays, and can be taken back whole" {
  var line = at_noon_in_2030([])
  year = calendar.parse_span("2029-03-04", "now", line.now)
  line.state.roster.set_work(line.practice.rules, "anna", year.hours())
  line.restart(["anna"])
  _ = line.run("anna", ["report 11:00 now"])
  expect line.state.roster.schedule("anna").worked == year.hours()
  expect line.run("anna", ["unreport 2029-03-04 now", "recover"])
    == "OK You have no recovery time ahead."
}

test "a report lists the earlier work in its span, all of which an unreport would erase" {
  var line = at_noon_in_2030(["anna first now 08:00"])
  _ = line.run("anna", ["report 01:00 05:30", "report 07:00 07:30"])
  expect line.send("anna", "report 05:00 08:00").starts_with("""
    You worked Mon 2030-03-04T05:00 to Mon 2030-03-04T08:00 (3h).
    You had already reported Mon 2030-03-04T05:00 to Mon 2030-03-04T05:30 (0h30m).
    You had already reported Mon 2030-03-04T07:00 to Mon 2030-03-04T07:30 (0h30m).
    You're recovering until Mon 2030-03-04T20:00.
    """)
  _ = line.run("anna", ["unreport 2029-03-04T08:00 now"])
  expect line.send("anna", "gaps now 2030-03-05T08:00").contains("first call 0,")
}

// ## The warning of overwork

// Anna reports this work. Returns the warnings in her reply, without their label.
fn warnings_after(edit line: Sample, work: Str) -> List<Text> {
  lines_starting(line.run("anna", ["report {work}"]), ["Warning: "])
    .map(text => copy text.trim_prefix("Warning: "))
}

test "a report that makes her stretch too long says so, and tells nobody else" {
  var line = at_noon_in_2030(["anna first now 2030-03-06T12:00"])
  expect warnings_after(edit line, "11:00 now") == []
  expect line.send("anna", "report 09:00 11:00") == """
    You worked Mon 2030-03-04T09:00 to Mon 2030-03-04T11:00 (2h).
    Warning: anna would get no rest Mon 2030-03-04T09:00 to Wed 2030-03-06T12:00 (51h), and the limit is 49h.
    OK You have no recovery time ahead.
    """
  expect line.everyone().all(name => line.heard(name) == [])

  expect line.send("anna", "report 01:00 05:30").starts_with("""
    You worked Mon 2030-03-04T01:00 to Mon 2030-03-04T05:30 (4h30m).
    Warning: anna would get no rest Mon 2030-03-04T01:00 to Wed 2030-03-06T12:00 (59h), and the limit is 49h.
    You're recovering until Mon 2030-03-04T20:30.
    Next duty:
    """)
  expect line.send("anna", "report 11:00 now").lines()[1..3].map(text => text.cut(' ').0)
    == ["You", "Warning:"]
}

test "a report that makes her 7 days too heavy says so once, and she keeps her duties" {
  var line = at_noon_in_2030([
    "anna first 2030-03-05T08:00 2030-03-07T08:00",
    "anna backup 2030-03-08T08:00 2030-03-10T08:00",
  ])
  roster = line.send("anna", "roster")
  expect warnings_after(edit line, "09:00 now")
    == ["anna would have 99h in the 7 days from Mon 2030-03-04T09:00, and the limit is 96h."]
  expect line.send("anna", "roster") == roster and not line.send("anna", "gaps").contains("anna")
}

test "the warning is about her earliest duty that breaks a limit, even if she's away for it" {
  var line = at_noon_in_2030([
    "anna first 2030-03-05T08:00 12:00",
    "anna first 2030-03-06T08:00 16:00",
    "anna backup 2030-03-06T16:00 20:00",
  ])
  _ = line.run("anna", ["away now 2030-03-09"])
  long_day = "anna would get no rest Wed 2030-03-06T08:00 to Wed 2030-03-06T20:00 (12h), and the limit is 10h."
  line.practice.rules.max_stretch = 10
  expect warnings_after(edit line, "11:00 now") == [long_day]

  line.practice.rules.max_week = 16
  heavy = "anna would have 17h in the 7 days from Mon 2030-03-04T11:00, and the limit is 16h."
  expect warnings_after(edit line, "11:00 now") == [heavy]

  // Only Wednesday is then ahead, and it breaks both limits.
  line.now += 24 * 60
  expect warnings_after(edit line, "2030-03-04T11:00 12:00") == [long_day]
}

test "the warning looks at just the 168 hours from now" {
  (duty, warnings) = each(("2030-03-11T12:59 23:00", 1), ("2030-03-11T13:00 23:00", 0))
  var line = at_noon_in_2030(["anna first now 13:00", "anna first {duty}"])
  line.practice.rules.max_stretch = 9
  line.now += 60
  expect warnings_after(edit line, "2030-03-03T08:00 20:00").size == warnings
  expect warnings_after(edit line, "2030-03-03T20:00 12:00").size == warnings
}
