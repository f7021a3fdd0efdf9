import ./sample { planned }

test "the planner fills the roster, and a midwife's shifts that touch are one" {
  var line = planned([
    "anna first 08:00 20:00",
    "bea backup 08:00 08:00",
    "anna first 20:00 08:00",
    "cor first now 08:00",
  ])
  _ = line.run("planner", ["unplan bea backup 12:00 13:01"])
  expect line.send("dewi", "roster") == """
    first  Mon 2027-03-01T06:00 to Mon 2027-03-01T08:00 (2h) cor
    first  Mon 2027-03-01T08:00 to Tue 2027-03-02T08:00 (24h) anna
    backup Mon 2027-03-01T08:00 to Mon 2027-03-01T12:00 (4h) bea
    backup Mon 2027-03-01T13:01 to Tue 2027-03-02T08:00 (18h59m) bea
    OK 4 shifts.
    """
  expect line.send("dewi", "ROSTER 12:00 13:00")
    == "first  Mon 2027-03-01T12:00 to Mon 2027-03-01T13:00 (1h) anna\nOK 1 shift."
}

test "one minute of overlap is refused, and none is allowed" {
  var line = planned(["anna first 08:00 20:00"])
  expect line.send("planner", "plan anna backup 19:59 22:00")
    == "ERR roster: anna would be both first call and backup Mon 2027-03-01T19:59 to Mon 2027-03-01T20:00 (0h01m)."
  expect line.send("planner", "plan bea first 07:00 08:01").starts_with("ERR roster: Someone is")
  expect line.send("planner", "unplan anna first 08:00 20:01").starts_with("ERR roster: anna isn't")
  _ = line.run("planner", ["plan anna backup 20:00 22:00", "plan bea first 07:00 08:00"])
}

test "a refused request is told why" {
  var line = planned(["anna first now 20:00"])
  for (user, request, code) in [
    ("anna", "plan anna backup 21:00 22:00", "who"),
    ("bea", "unplan anna first 08:00 09:00", "who"),
    ("planner", "report 01:00 02:00", "who"),
    ("planner", "plan planner backup 08:00 09:00", "who"),
    ("planner", "plan eva backup 08:00 09:00", "who"),
    ("planner", "plan bea second 08:00 09:00", "usage"),
    ("planner", "plan bea backup", "usage"),
    ("planner", "plan bea backup 05:59 09:00", "time"),
    ("planner", "unplan anna first 05:59 09:00", "time"),
    ("planner", "", "usage"),
  ] {
    expect line.send(user, request).starts_with("ERR {code}: ")
  }
}

test "help lists only what the user may do" {
  var line = planned([])
  expect line.send("planner", "help").contains("unplan NAME")
  expect not line.send("anna", "help").contains("unplan NAME")
}
