// `away`, `unaway` and `aways`, and what time away rules out.
import ./calendar
import ./sample { at_six_in_2027, with_anna_on_tuesday_and_thursday }

test "only a midwife herself or the planner changes her time away, and never in the past" {
  var line = at_six_in_2027([])
  line.now = calendar.parse_time("2030-03-04T12:00")
  _ = line.run("bea", ["away 2030-03-05 2030-03-08"])
  before = line.send("cor", "aways 2030-03-01 2030-04-01")
  for (user, request, code) in [
    ("bea", "away 11:59 18:00", "time"),
    ("bea", "unaway 11:59 2030-03-06", "time"),
    ("bea", "away 2030-03-05 2031-04-10", "time"),
    ("bea", "away 13:00", "usage"),
    ("bea", "away bea 13:00 18:00", "who"),
    ("cor", "away bea 13:00 18:00", "who"),
    ("cor", "unaway bea 2030-03-05 2030-03-06", "who"),
    ("cor", "unaway 2030-03-05 2030-03-06", "time"),
    ("planner", "away 13:00 18:00", "usage"),
    ("planner", "away planner 13:00 18:00", "who"),
    ("planner", "away eva 13:00 18:00", "who"),
    ("planner", "away bea 11:59 18:00", "time"),
    ("planner", "unaway bea 11:59 2030-03-06", "time"),
  ] {
    expect line.send(user, request).starts_with("ERR {code}: ")
    expect line.send("cor", "aways 2030-03-01 2030-04-01") == before
  }
}

test "aways lists the present midwives' time away, cut to the window, by start and then name" {
  var line = at_six_in_2027([])
  _ = line.run("dewi", ["away now 09:00"])
  _ = line.run("cor", ["away 07:00 10:00", "away 2027-03-08 2027-03-09"])
  _ = line.run("bea", ["away 07:30 09:00", "away 09:00 09:30"])
  _ = line.run("anna", ["away 09:00 11:00"])
  line.restart(["cor", "bea", "anna"])
  line.now += 120
  expect line.send("planner", "aways") == """
    Away: bea Mon 2027-03-01T08:00 to Mon 2027-03-01T09:30 (1h30m)
    Away: cor Mon 2027-03-01T08:00 to Mon 2027-03-01T10:00 (2h)
    Away: anna Mon 2027-03-01T09:00 to Mon 2027-03-01T11:00 (2h)
    Away: cor Mon 2027-03-08T00:00 to Mon 2027-03-08T08:00 (8h)
    OK 4 listed.
    """

  line.restart(["anna", "bea", "cor", "dewi"])
  expect line.send("anna", "aways 05:00 07:00")
    == "Away: dewi Mon 2027-03-01T06:00 to Mon 2027-03-01T07:00 (1h)\nOK 1 listed."
}

// ## Hours that she can't be given

test "no plan gives a midwife a minute in which she's away" {
  var line = at_six_in_2027([])
  _ = line.run("bea", ["away 2030-03-05 2030-03-08", "unaway 2030-03-06T08:00 20:00"])
  expect line.send("planner", "plan bea first 2030-03-06T08:00 20:01")
    == "ERR away: bea is away Wed 2030-03-06T20:00 to Wed 2030-03-06T20:01 (0h01m)."
  _ = line.run("planner", ["plan bea first 2030-03-06T08:00 20:00"])
}

test "a refusal names her first time away in the hours, before any rest rule" {
  var line = at_six_in_2027([])
  _ = line.run("bea", ["report 01:00 05:00", "away 20:00 21:00", "away 22:00 23:00"])
  expect line.send("planner", "plan bea first 08:00 2027-03-09")
    == "ERR away: bea is away Mon 2027-03-01T20:00 to Mon 2027-03-01T21:00 (1h)."
}

test "a midwife can't take hours in which she's away, even in trade for the other role" {
  var line = at_six_in_2027(["anna first 08:00 20:00", "bea backup 08:00 20:00"])
  _ = line.run("anna", ["away 19:00 22:00", "swap", "give bea first 08:00 20:00"])
  reason = "anna is away Mon 2027-03-01T19:00 to Mon 2027-03-01T20:00 (1h)."
  expect line.send("anna", "take backup 08:00 20:00").contains("Not allowed: {reason}\n")
  expect line.send("anna", "propose") == "ERR away: {reason}"
}

test "a waiting swap fails its last check if its taker is away by then" {
  var line = with_anna_on_tuesday_and_thursday()
  _ = line.run("anna", ["swap", "give bea first 2030-03-05T08:00 08:00", "propose"])
  _ = line.run("bea", ["away 2030-03-06 2030-03-07"])
  reason = "bea is away Wed 2030-03-06T00:00 to Wed 2030-03-06T08:00 (8h)."
  expect line.send("bea", "show 1").lines().has("Not allowed: {reason}")
  expect line.send("bea", "confirm 1") == "ERR swap: Swap 1 failed its last check: {reason}"
  expect line.send("bea", "roster 2030-03-05T08:00 08:00")
    .starts_with("first  Tue 2030-03-05T08:00 to Wed 2030-03-06T08:00 (24h) anna\n")
}

test "a part that starts late can pass once her time away is over" {
  var line = at_six_in_2027(["anna first now 20:00"])
  _ = line.run("anna", ["swap", "give bea first now 20:00", "propose"])
  _ = line.run("bea", ["away now 07:00"])
  line.now += 60
  expect line.send("bea", "confirm 1") == "OK Swap 1 has taken effect."
}
