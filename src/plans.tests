// The planner's `plan` and `unplan`, and the rest rules that they're held to.
import ./calendar
import ./sample { at_six_in_2027 }

test "the planner fills the roster, and a midwife's shifts that touch are one" {
  var line = at_six_in_2027([
    "anna first 08:00 20:00",
    "bea backup 08:00 08:00",
    "anna first 20:00 08:00",
    "cor first now 08:00",
  ])
  _ = line.run("planner", ["unplan bea backup 12:00 13:01"])
  expect line.send("dewi", "roster now 2027-03-02T08:00") == """
    first  Mon 2027-03-01T06:00 to Mon 2027-03-01T08:00 (2h) cor
    backup Mon 2027-03-01T06:00 to Mon 2027-03-01T08:00 (2h) (nobody)
    first  Mon 2027-03-01T08:00 to Tue 2027-03-02T08:00 (24h) anna
    backup Mon 2027-03-01T08:00 to Mon 2027-03-01T12:00 (4h) bea
    backup Mon 2027-03-01T12:00 to Mon 2027-03-01T13:01 (1h01m) (nobody)
    backup Mon 2027-03-01T13:01 to Tue 2027-03-02T08:00 (18h59m) bea
    OK Uncovered minutes: first call 0, backup 181.
    """
  expect line.send("dewi", "ROSTER").ends_with("first call 8520, backup 8701.")
}

test "one minute of overlap is refused, and none is allowed" {
  var line = at_six_in_2027(["anna first 08:00 20:00"])
  expect line.send("planner", "plan anna backup 19:59 22:00")
    == "ERR roster: anna would be both first call and backup Mon 2027-03-01T19:59 to Mon 2027-03-01T20:00 (0h01m)."
  expect line.send("planner", "plan bea first 07:00 08:01").starts_with("ERR roster: Someone is")
  expect line.send("planner", "unplan anna first 08:00 20:01").starts_with("ERR roster: anna isn't")
  _ = line.run("planner", ["plan anna backup 20:00 22:00", "plan bea first 07:00 08:00"])
}

test "a stretch may be 49 hours, and takes in a break of under 11 hours" {
  var line =
    at_six_in_2027(["anna first 08:00 08:00", "anna backup 2027-03-02T08:00 2027-03-03T09:00"])
  expect line.send("planner", "plan anna first 2027-03-03T09:00 09:01")
    == "ERR rest: anna would get no rest Mon 2027-03-01T08:00 to Wed 2027-03-03T09:01 (49h01m), and the limit is 49h."
  expect line.send("planner", "plan anna first 2027-03-03T19:59 21:00").starts_with("ERR rest")
  _ = line.run("planner", ["plan anna first 2027-03-03T20:00 21:00"])
}

test "a whole weekend fits in a stretch, even when the clocks go back" {
  _ = at_six_in_2027(["anna first 2027-10-30T08:00 2027-11-01T08:00"])
}

test "any 7 days may hold 96 hours, and reported work counts" {
  var line =
    at_six_in_2027(["anna first 2027-03-02 2027-03-04", "anna first 2027-03-05 2027-03-06T23:00"])
  _ = line.run("anna", ["report 04:00 05:00"])
  expect line.send("planner", "plan anna backup 2027-03-07T12:00 12:01")
    == "ERR rest: anna would have 96h01m in the 7 days from Mon 2027-03-01T04:00, and the limit is 96h."
  _ = line.run("planner", ["plan anna backup 2027-03-08T04:00 05:00"])
}

test "nobody is planned in her recovery, and a mistaken report can be taken back" {
  var line = at_six_in_2027([])
  expect line.send("anna", "report 01:00 06:01").starts_with("ERR time")
  expect line.send("anna", "report 23:30 05:00") == """
    You worked Sun 2027-02-28T23:30 to Mon 2027-03-01T05:00 (5h30m).
    You're recovering until Mon 2027-03-01T17:00.
    OK You have no duty ahead.
    """
  expect line.send("planner", "plan anna backup 16:59 20:00")
    == "ERR rest: anna is recovering from a long night Mon 2027-03-01T16:59 to Mon 2027-03-01T17:00 (0h01m)."
  _ = line.run("planner", ["plan anna backup 17:00 20:00"])

  expect line.send("bea", "unreport 23:30 02:00").starts_with("ERR time")
  expect line.run("anna", ["unreport 23:30 02:00", "recover"])
    == "OK You have no recovery time ahead."
  _ = line.run("planner", ["plan anna backup 08:00 17:00"])
}

test "a midwife who works through her recovery isn't planned until she has had it" {
  var line = at_six_in_2027([])
  line.now = calendar.parse_time("2030-03-05T19:50")
  expect line.run("bea", ["report 01:00 07:50", "report 08:00 19:50"])
    .contains("You're recovering until Wed 2030-03-06T07:40.")
  expect line.send("planner", "plan bea first 2030-03-06T07:39 12:00").starts_with("ERR rest")
  _ = line.run("planner", ["plan bea first 2030-03-06T07:40 12:00"])
}
