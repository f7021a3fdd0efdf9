import ./sample { planned }

test "an empty minute is uncovered, and so is one whose midwife is recovering" {
  var line = planned(["anna first now 20:00", "bea backup now 12:00", "cor backup 12:01 22:00"])
  _ = line.run("anna", ["report 01:00 05:17"])
  expect line.send("planner", "gaps now 21:00") == """
    Uncovered: first call Mon 2027-03-01T06:00 to Mon 2027-03-01T17:17 (11h17m), anna is recovering.
    Uncovered: backup Mon 2027-03-01T12:00 to Mon 2027-03-01T12:01 (0h01m), nobody is on.
    Uncovered: first call Mon 2027-03-01T20:00 to Mon 2027-03-01T21:00 (1h), nobody is on.
    OK Uncovered minutes: first call 737, backup 1.
    """
  expect line.send("bea", "gaps 17:17 20:00") == "OK Uncovered minutes: first call 0, backup 0."
}

test "uncovered minutes are real minutes when the clocks change" {
  var line = planned(["anna first 2027-10-31 2027-10-31T02:30+02:00"])
  expect line.send("bea", "gaps 2027-03-28 2027-03-29").ends_with("first call 1380, backup 1380.")
  expect line.send("bea", "gaps 2027-10-31 2027-11-01").ends_with("first call 1350, backup 1500.")
  expect line.send("bea", "gaps").ends_with("first call 10080, backup 10080.")
}

test "setting the clock back doesn't move an absence, and nobody is given hours in one" {
  var line = planned(["dewi first now 09:00"])
  line.now += 120
  line.restart(["anna"])
  line.now -= 60
  line.restart(["anna"])
  expect line.send("anna", "gaps 06:00 09:00").contains("first call 60,")

  line.now += 180
  line.restart(["anna", "dewi"])
  line.now -= 180
  line.restart(["anna", "dewi"])
  expect line.send("anna", "gaps 06:00 09:00").contains("first call 60,")
  expect line.send("planner", "plan dewi first 09:59 11:00")
    == "ERR who: dewi has left the practice."
  _ = line.run("planner", ["plan dewi first 10:00 11:00"])
}
