import ./replies { lines_starting }
import ./sample { at_six_in_2027 }

test "a draft gives and takes parts of shifts, from whoever has them" {
  var line = at_six_in_2027(["anna first 08:00 20:00", "cor backup 20:00 22:00"])
  before = line.send("anna", "roster")
  reply = line.run("anna", ["swap", "give bea first 12:00 14:30", "take backup 21:00 23:00"])
  expect lines_starting(reply, ["Part"]).join("\n") == """
    Part 1: anna -> bea: first call Mon 2027-03-01T12:00 to Mon 2027-03-01T14:30 (2h30m)
    Part 2: cor -> anna: backup Mon 2027-03-01T21:00 to Mon 2027-03-01T22:00 (1h)
    Part 3: (nobody) -> anna: backup Mon 2027-03-01T22:00 to Mon 2027-03-01T23:00 (1h)
    """
  expect line.send("anna", "swap") == reply
  expect line.send("anna", "drop 1").starts_with("Part 1: cor -> anna")
  expect line.send("anna", "roster") == before
  expect line.run("anna", ["cancel", "swap"]).starts_with("OK The draft is empty.")
}

test "a draft says what's in its way, and a later part can mend that" {
  var line = at_six_in_2027(["anna first 08:00 20:00", "bea backup 08:00 20:00"])
  expect line.run("anna", ["swap", "give bea first 08:00 20:00"])
    .contains("Not allowed: bea would be both")
  expect line.send("anna", "take backup 08:00 20:00").contains("The rest rules hold.")
}

test "a refused step leaves the draft as it was" {
  var line = at_six_in_2027(["anna first now 20:00", "anna backup 21:00 22:00"])
  expect line.send("anna", "give bea first 08:00 09:00").starts_with("ERR draft")
  before = line.run("anna", ["swap", "give bea first 08:00 09:00"])
  for (request, code) in [
    ("give cor first 08:59 10:00", "draft"),
    ("give anna first 10:00 11:00", "draft"),
    ("give planner first 10:00 11:00", "who"),
    ("give cor first 19:00 20:01", "roster"),
    ("give cor first 05:59 07:00", "time"),
    ("take backup 20:00 21:01", "draft"),
    ("drop 0", "draft"),
    ("drop 2", "draft"),
    ("drop 99999999999999999999", "usage"),
  ] {
    expect line.send("anna", request).starts_with("ERR {code}: ")
    expect line.send("anna", "swap") == before
  }
}

test "a draft has at most 100 parts" {
  var line = at_six_in_2027([])
  _ = line.run("anna", ["swap"])
  for part in 0..=100 {
    reply = line.send("anna", "take first {2030 + part}-01-01 00:01")
    expect reply.starts_with("ERR full") == (part == 100)
  }
}

test "a take is refused whole if a minute of it is with a midwife who has left" {
  var line = at_six_in_2027(["bea first 08:00 12:00", "dewi first 12:00 20:00"])
  line.restart(["anna", "bea"])
  before = line.run("anna", ["swap", "take first 08:00 09:00"])
  expect line.send("anna", "take first 09:00 12:01").starts_with("ERR who: dewi has left")
  expect line.send("anna", "swap") == before
  _ = line.run("anna", ["take first 09:00 12:00"])
}
