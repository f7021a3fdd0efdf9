import ./sample { planned, Sample }

// Returns a reader's notices, without their times.
fn heard(line: Sample, reader: Name) -> List<Text> {
  line.state.notices.after(reader, 0)
    .map(((_, text)) => copy text["* Mon 2027-03-01T06:00 ".size..].trim_end())
}

test "those in a swap are asked, and are told how it ends" {
  var line = planned(["anna first 08:00 20:00"])
  _ = line.run("anna", [
    "swap",
    "give bea first 08:00 12:00",
    "give cor first 12:00 20:00",
    "propose",
  ])
  _ = line.run("bea", ["confirm 1"])
  (answer, ending) =
    each(("confirm 1", "has taken effect."), ("decline 1", "was called off by cor."))
  _ = line.run("cor", [answer])

  expect heard(line, "anna") == [
    "The planner made you first call Mon 2027-03-01T08:00 to Mon 2027-03-01T20:00 (12h).",
    "Swap 1 {ending}",
  ]
  expect heard(line, "bea") == ["Swap 1 by anna needs your answer. Type: show 1", "Swap 1 {ending}"]
  expect heard(line, "cor").size == 1 and heard(line, "dewi") == []
}

test "everyone else is told when a long night leaves hours uncovered" {
  var line = planned(["anna first 08:00 20:00"])
  _ = line.run("bea", ["report 01:00 05:00"])
  _ = line.run("anna", ["report 01:00 05:00", "report 01:00 05:00"])
  for reader in ["bea", "planner"] {
    expect heard(line, Name(reader))
      == ["anna had a long night, so 9h of her duty is uncovered. Type: gaps"]
  }
}

test "a reader keeps her latest 500 notices, and clears only her own" {
  var notices = Notices()
  notices.tell("ann", 0, "first")
  for _ in 0..501 { notices.tell("anna", 0, "more") }
  expect notices.after("anna", 0).size == 500 and notices.after("anna", 0)[0].0 == 3
  expect notices.clear("anna", 501) == 499
  expect notices.after("anna", 0).size == 1 and notices.after("ann", 0).size == 1
}

test "everyone is told of all the duty ahead of a midwife who leaves, and not of her recovery" {
  var line = planned(["anna first now 12:00", "anna backup 13:00 14:30", "bea backup now 07:00"])
  _ = line.run("anna", ["report 02:00 05:00"])
  line.now += 60
  line.practice.rules.long_night = 3
  line.restart(["cor", "dewi"])
  for reader in ["cor", "planner"] {
    expect heard(line, Name(reader))
      == ["anna has left, so 6h30m of her duty is uncovered. Type: gaps"]
  }
}

test "a midwife is told what the planner does to her time away, and nobody of what she does" {
  var line = planned([])
  _ = line.run("planner", ["away bea 08:00 12:00", "unaway bea 10:00 13:00"])
  _ = line.run("bea", ["away 14:00 16:00", "unaway 08:00 15:00"])
  expect heard(line, "bea") == [
    "The planner marked you away Mon 2027-03-01T08:00 to Mon 2027-03-01T12:00 (4h).",
    "The planner marked you not away Mon 2027-03-01T10:00 to Mon 2027-03-01T13:00 (3h).",
  ]
  expect heard(line, "anna") == [] and heard(line, "planner") == []
}
