import ./sample { at_six_in_2027, with_anna_on_tuesday_and_thursday }

test "an empty minute is uncovered, and so is one whose midwife is recovering" {
  var line =
    at_six_in_2027(["anna first now 20:00", "bea backup now 12:00", "cor backup 12:01 22:00"])
  _ = line.run("anna", ["report 01:00 05:17"])
  expect line.send("planner", "gaps now 21:00") == """
    Uncovered: first call Mon 2027-03-01T06:00 to Mon 2027-03-01T17:17 (11h17m), anna is recovering.
    Uncovered: backup Mon 2027-03-01T12:00 to Mon 2027-03-01T12:01 (0h01m), nobody is on.
    Uncovered: first call Mon 2027-03-01T20:00 to Mon 2027-03-01T21:00 (1h), nobody is on.
    OK Uncovered minutes: first call 737, backup 1.
    """
  expect line.send("bea", "gaps 17:17 20:00") == "OK Uncovered minutes: first call 0, backup 0."
}

test "uncovered minutes are real minutes when the clocks change" {
  var line = at_six_in_2027(["anna first 2027-10-31 2027-10-31T02:30+02:00"])
  expect line.send("bea", "gaps 2027-03-28 2027-03-29").ends_with("first call 1380, backup 1380.")
  expect line.send("bea", "gaps 2027-10-31 2027-11-01").ends_with("first call 1350, backup 1500.")
  expect line.send("bea", "gaps").ends_with("first call 10080, backup 10080.")
}

test "setting the clock back doesn't move her leaving or return, and she gets no hours between" {
  var line = at_six_in_2027(["dewi first now 09:00"])
  line.now += 120
  line.restart(["anna"])
  line.now -= 60
  line.restart(["anna"])
  expect line.send("anna", "gaps 06:00 09:00").contains("first call 60,")

  line.now += 180
  line.restart(["anna", "dewi"])
  line.now -= 180
  line.restart(["anna", "dewi"])
  expect line.send("anna", "gaps 06:00 09:00").contains("first call 60,")
  expect line.send("planner", "plan dewi first 09:59 11:00")
    == "ERR who: dewi has left the practice."
  _ = line.run("planner", ["plan dewi first 10:00 11:00"])
}

test "a gap's reason is that she has left, or else that she's away, or else that she's recovering" {
  var line = with_anna_on_tuesday_and_thursday()
  line.now = calendar.parse_time("2030-03-05T06:00")
  _ = line.run("anna", ["report 01:00 05:00"])
  _ = line.run("planner", ["away anna 12:00 20:00"])
  expect line.send("bea", "roster 08:00 08:00").ends_with("first call 720, backup 0.")

  line.now += 12 * 60
  line.restart(["bea", "cor", "dewi"])
  expect line.send("bea", "gaps 2030-03-05T08:00 08:00") == """
    Uncovered: first call Tue 2030-03-05T08:00 to Tue 2030-03-05T12:00 (4h), anna is recovering.
    Uncovered: first call Tue 2030-03-05T12:00 to Tue 2030-03-05T18:00 (6h), anna is away.
    Uncovered: first call Tue 2030-03-05T18:00 to Wed 2030-03-06T08:00 (14h), anna has left.
    OK Uncovered minutes: first call 1440, backup 0.
    """
  expect line.send("bea", "aways") == "OK 0 listed."
}

test "time away is counted in real minutes, and what's past stays uncovered" {
  var line =
    at_six_in_2027(["anna first 2030-03-31 2030-04-01", "cor backup 2030-03-31 2030-04-01"])
  expect line.send("anna", "away 2030-03-31 2030-04-01").contains("first call 1380, backup 0.")
  line.now = calendar.parse_time("2030-03-31T12:00")
  expect line.send("anna", "unaway 2030-03-31 2030-04-01").starts_with("ERR time")
  _ = line.run("anna", ["unaway now 2030-04-01"])
  expect line.send("anna", "gaps 2030-03-31 2030-04-01") == """
    Uncovered: first call Sun 2030-03-31T00:00 to Sun 2030-03-31T12:00 (11h), anna is away.
    OK Uncovered minutes: first call 660, backup 0.
    """
}
