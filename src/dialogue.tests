import ./replies { lines_starting }
import ./sample { at_noon_in_2030, at_six_in_2027, with_anna_on_tuesday_and_thursday }

test "a long night opens a dialogue, whose picks become a swap" {
  var line =
    at_six_in_2027(["anna first now 20:00", "bea backup now 12:00", "cor backup 12:00 20:00"])
  _ = line.run("dewi", ["report 00:00 04:00"])
  expect line.send("anna", "report 01:00 05:00") == """
    You worked Mon 2027-03-01T01:00 to Mon 2027-03-01T05:00 (4h).
    You're recovering until Mon 2027-03-01T17:00.
    Next duty: first call Mon 2027-03-01T06:00 to Mon 2027-03-01T20:00 (14h)
    Choice 1: cor, first call Mon 2027-03-01T06:00 to Mon 2027-03-01T12:00 (6h). Fills 6h uncovered, busiest 7 days 14h.
    Choice 2: bea, first call Mon 2027-03-01T12:00 to Mon 2027-03-01T20:00 (8h). Fills 5h uncovered, busiest 7 days 14h.
    Choice 3: dewi, first call Mon 2027-03-01T16:00 to Mon 2027-03-01T20:00 (4h). Fills 1h uncovered, busiest 7 days 8h.
    Uncovered: first call Mon 2027-03-01T06:00 to Mon 2027-03-01T17:00 (11h), anna is recovering.
    OK Uncovered minutes: first call 660, backup 0. Next: pick NAME, give or cancel.
    """
  expect line.send("anna", "pick cor").contains("first call 300, backup 0.")
  expect line.send("anna", "pick cor").starts_with("ERR draft")
  expect line.send("anna", "pick bea").contains("first call 0, backup 0.")
  expect line.send("anna", "propose") == "OK Swap 1 is waiting for cor, bea."

  // Nothing is covered until both have agreed, and the minutes until then stay uncovered.
  _ = line.run("bea", ["confirm 1"])
  expect line.send("bea", "gaps 06:00 20:00").ends_with("first call 660, backup 0.")
  line.now += 25
  expect line.send("cor", "confirm 1") == "OK Swap 1 has taken effect."
  expect line.send("bea", "gaps 06:00 20:00").ends_with("first call 25, backup 0.")
}

test "hours that nobody can take are shown as uncovered" {
  var line = at_six_in_2027(["anna first 08:00 20:00", "bea backup 08:00 20:00"])
  for name in line.practice.midwives[2..].map(name => copy name) {
    _ = line.run(name, ["report 00:00 04:07"])
  }

  expect line.run("anna", ["report 01:00 05:00", "pick dewi"]).ends_with("""
    No colleague can take what's left.
    Uncovered: first call Mon 2027-03-01T08:00 to Mon 2027-03-01T16:07 (8h07m), anna is recovering.
    OK If all agree: Uncovered minutes: first call 487, backup 0. Next: pick NAME, drop, propose or cancel.
    """)
}

test "a pick that's no longer allowed covers nothing" {
  var line = at_six_in_2027(["anna first 08:00 20:00"])
  _ = line.run("anna", ["report 01:00 05:00"])
  _ = line.run("bea", ["report 01:00 05:00"])
  reply = line.send("anna", "pick bea")
  expect reply.contains("Not allowed: bea is recovering") and reply.contains("first call 540,")
  expect line.send("anna", "drop 1").contains("Choice 1: cor")
}

test "a draft that isn't allowed lists the gaps in all of her duty, and not just in her recovery" {
  var line =
    at_six_in_2027(["anna first 2030-03-05T08:00 20:00", "cor backup 2030-03-05T08:00 12:00"])
  line.now = calendar.parse_time("2030-03-05T06:00")
  reply = line.run("anna", ["report 01:00 05:00", "give cor first 08:00 20:00"])
  expect reply.contains("Not allowed: cor would be both") and reply.ends_with("""
    Uncovered: first call Tue 2030-03-05T08:00 to Tue 2030-03-05T17:00 (9h), anna is recovering.
    Uncovered: backup Tue 2030-03-05T12:00 to Tue 2030-03-05T20:00 (8h), nobody is on.
    OK Uncovered minutes: first call 540, backup 480. Next: drop or cancel.
    """)
}

test "replacements are ranked for a next duty that comes after the recovery too" {
  var line =
    at_six_in_2027(["anna first 2027-03-06 2027-03-07", "bea backup 2027-03-06 2027-03-07"])
  reply = line.send("anna", "report 01:00 05:00")
  expect reply.contains("Choice 2: dewi") and reply.contains("weekends so far 0h")
  expect reply.contains("OK Uncovered minutes: first call 0, backup 0.")
}

test "only a long night replaces a draft, and the dialogue can be opened again while she recovers" {
  var line = at_six_in_2027(["anna first 08:00 20:00"])
  draft = line.run("anna", ["swap", "give bea first 18:00 20:00"])
  expect line.send("anna", "pick bea").starts_with("ERR draft")
  expect line.send("anna", "report 01:00 03:00").ends_with("OK You have no recovery time ahead.")
  expect line.send("anna", "swap").lines()[0] == draft.lines()[0]
  expect line.send("anna", "report 03:00 05:00").contains("This replaces the draft")
  expect line.run("anna", ["pick cor", "recover"]).contains("Part 1: anna -> cor")
  expect line.run("anna", ["cancel", "recover"]).contains("Choice 1: bea")
  expect line.send("bea", "report 01:00 05:00").ends_with("OK You have no duty ahead.")
  line.now += 11 * 60
  expect line.send("anna", "recover") == "OK You have no recovery time ahead."
}

test "hours that her own draft gives her aren't offered to a replacement" {
  var line = at_six_in_2027(["anna first 08:00 22:00", "bea backup 18:00 22:00"])
  _ = line.run("anna", ["report 01:00 05:00", "give bea first 18:00 22:00"])
  reply = line.run("anna", ["take backup 18:00 22:00", "pick cor"])
  expect not reply.contains("Choice") and not reply.contains("No colleague can take")
}

type Hour = Int where 8 <= it <= 21
type Length = Int where 1 <= it <= 6
type Colleague = bea | cor | dewi

// To `trade` is to give a colleague first call, and take the backup.
type Edit =
  | give(Colleague, Hour, Length)
  | take_backup(Hour, Length)
  | trade(Colleague, Hour, Length)
  | pick(Colleague)
  | drop_first

fn typed(start: Hour, length: Length) -> Text {
  "{start.zero_pad(2)}:00 {min(start + length, 23).zero_pad(2)}:00"
}

fn Edit.requests(self) -> List<Text> {
  match self {
    :give(to, start, length) => ["give {to} first {typed(start, length)}"]
    :take_backup(start, length) => ["take backup {typed(start, length)}"]
    :trade(to, start, length) =>
      Edit.give(to, start, length).requests() + Edit.take_backup(start, length).requests()
    :pick(colleague) => ["pick {colleague}"]
    :drop_first => ["drop 1"]
  }
}

test "whatever she does in the dialogue, each choice can be picked as shown, and proposed" (
  edits: List<Edit>,
) {
  var line =
    at_six_in_2027(["anna first 08:00 22:00", "bea backup 10:00 16:00", "cor backup 16:00 20:00"])
  _ = line.run("anna", ["report 21:00 02:00"])
  for request in edits.first_items(6).flat_map(edit_made => edit_made.requests()) {
    _ = line.send("anna", request)
    for shown in lines_starting(line.send("anna", "swap"), ["Choice"]) {
      (name, piece) = (shown.cut_text(": ").1 else "").cut('.').0.cut(',')
      var trial = copy line
      expect trial.run("anna", ["pick {name}"]).contains("anna -> {name}:{piece else ""},")
      _ = trial.run("anna", ["propose"])
    }
  }
}

test "cover finds replacements for her duty in a span, though she isn't away" {
  var line = with_anna_on_tuesday_and_thursday()
  draft = line.run("anna", ["swap", "give bea backup 2030-03-07T08:00 08:00"])
  expect line.send("anna", "cover 2030-03-09 2030-03-10") == "OK anna has no duty then."
  expect line.send("anna", "cover 11:59 2030-03-10").starts_with("ERR time")
  expect line.send("anna", "swap") == draft
  expect line.send("anna", "cover 2030-03-05T20:00 2030-03-07") == """
    This replaces the draft that you had open.
    To cover: first call Tue 2030-03-05T20:00 to Wed 2030-03-06T08:00 (12h)
    Choice 1: bea, first call Tue 2030-03-05T20:00 to Wed 2030-03-06T08:00 (12h). Fills 0h uncovered, busiest 7 days 12h.
    Choice 2: dewi, first call Tue 2030-03-05T20:00 to Wed 2030-03-06T08:00 (12h). Fills 0h uncovered, busiest 7 days 36h.
    OK Uncovered minutes: first call 0, backup 0. Next: pick NAME, give or cancel.
    """
  for reader in line.practice.midwives + ["planner"] {
    expect line.state.notices.after(reader, 0).is_empty()
  }
}

test "cover lists what's left of her duty in order of time, and a pick may start late" {
  var line =
    at_six_in_2027(["anna backup 08:00 12:00", "anna first 12:00 14:00", "cor first 08:00 12:00"])
  _ = line.run("anna", ["cover now 13:00", "pick bea"])
  line.now += 150
  expect line.send("anna", "swap").starts_with("""
    To cover: backup Mon 2027-03-01T08:30 to Mon 2027-03-01T12:00 (3h30m)
    To cover: first call Mon 2027-03-01T12:00 to Mon 2027-03-01T13:00 (1h)
    Part 1: anna -> bea: backup Mon 2027-03-01T08:00 to Mon 2027-03-01T12:00 (4h), or what's left once agreed
    """)
  _ = line.run("anna", ["propose"])
  expect line.send("bea", "confirm 1") == "OK Swap 1 has taken effect."
}

test "the recovery dialogue lists her duty by role, and cover lists the same duty by time" {
  var line = at_noon_in_2030(["anna backup 13:00 15:00", "anna first 15:00 17:00"])
  expect lines_starting(line.send("anna", "report 01:00 05:30"), ["Next duty"]) == [
    "Next duty: first call Mon 2030-03-04T15:00 to Mon 2030-03-04T17:00 (2h)",
    "Next duty: backup Mon 2030-03-04T13:00 to Mon 2030-03-04T15:00 (2h)",
  ]
  expect lines_starting(line.send("anna", "cover 13:00 17:00"), ["To cover"]) == [
    "To cover: backup Mon 2030-03-04T13:00 to Mon 2030-03-04T15:00 (2h)",
    "To cover: first call Mon 2030-03-04T15:00 to Mon 2030-03-04T17:00 (2h)",
  ]
}

test "each dialogue replaces the other, and cover its own, saying so only if parts are lost" {
  var line = at_six_in_2027(["anna first 08:00 20:00"])
  _ = line.run("anna", ["report 01:00 05:00"])
  (earlier, later) = each(
    ("recover", "cover 08:00 20:00"),
    ("cover 08:00 20:00", "recover"),
    ("cover 08:00 20:00", "cover 08:00 20:00"),
  )
  afresh = line.run("anna", [earlier, later])
  expect not afresh.contains("This replaces")

  reply = line.run("anna", [earlier, "pick bea", later])
  expect reply != afresh
    and reply.replace("This replaces the draft that you had open.\n", "") == afresh
}

test "time away over her duty opens the dialogue, whose picks become a swap" {
  var line = with_anna_on_tuesday_and_thursday()
  _ = line.run("bea", ["away 2030-03-05T08:00 17:00"])
  for _ in 0..2 {
    expect line.send("anna", "away 2030-03-05T12:00 2030-03-09") == """
      anna is away Tue 2030-03-05T12:00 to Sat 2030-03-09T00:00 (84h).
      To cover: first call Tue 2030-03-05T12:00 to Wed 2030-03-06T08:00 (20h)
      To cover: backup Thu 2030-03-07T08:00 to Fri 2030-03-08T08:00 (24h)
      Choice 1: bea, backup Thu 2030-03-07T08:00 to Fri 2030-03-08T08:00 (24h). Fills 24h uncovered, busiest 7 days 24h.
      Choice 2: cor, backup Thu 2030-03-07T08:00 to Fri 2030-03-08T08:00 (24h). Fills 24h uncovered, busiest 7 days 48h.
      Choice 3: dewi, first call Tue 2030-03-05T12:00 to Wed 2030-03-06T08:00 (20h). Fills 20h uncovered, busiest 7 days 44h.
      Uncovered: first call Tue 2030-03-05T12:00 to Wed 2030-03-06T08:00 (20h), anna is away.
      Uncovered: backup Thu 2030-03-07T08:00 to Fri 2030-03-08T08:00 (24h), anna is away.
      OK Uncovered minutes: first call 1200, backup 1440. Next: pick NAME, give or cancel.
      """
  }

  expect lines_starting(line.send("anna", "pick cor"), ["Choice"]).join("\n") == """
    Choice 1: dewi, first call Tue 2030-03-05T12:00 to Wed 2030-03-06T08:00 (20h). Fills 20h uncovered, busiest 7 days 44h.
    Choice 2: bea, first call Tue 2030-03-05T17:00 to Wed 2030-03-06T08:00 (15h). Fills 15h uncovered, busiest 7 days 15h.
    """
  _ = line.run("anna", ["pick bea", "propose"])
  for name in ["bea", "cor"] { _ = line.run(Name(name), ["confirm 1"]) }
  expect line.send("anna", "gaps 2030-03-05T08:00 08:00") == """
    Uncovered: first call Tue 2030-03-05T12:00 to Tue 2030-03-05T17:00 (5h), anna is away.
    OK Uncovered minutes: first call 300, backup 0.
    """

  _ = line.run("anna", ["unaway 2030-03-05T12:00 17:00"])
  for day in ["2030-03-05", "2030-03-07"] {
    expect line.send("anna", "gaps {day}T08:00 08:00")
      == "OK Uncovered minutes: first call 0, backup 0."
  }
}

test "time away replaces her draft only if she has duty in it" {
  var line = with_anna_on_tuesday_and_thursday()
  draft = line.run("anna", ["swap", "give bea backup 2030-03-07T08:00 08:00"])
  expect line.send("anna", "away 2030-03-06T08:00 08:00").starts_with("OK anna is away")
  _ = line.run("planner", ["away anna 2030-03-05T08:00 09:00"])
  expect line.send("anna", "swap") == draft
  expect line.send("anna", "away 2030-03-06T07:59 08:00").starts_with("""
    anna is away Wed 2030-03-06T07:59 to Wed 2030-03-06T08:00 (0h01m).
    This replaces the draft that you had open.
    To cover:
    """)
}

test "the planner is shown a midwife's choices, and gets no draft" {
  var line = with_anna_on_tuesday_and_thursday()
  line.now = calendar.parse_time("2030-03-05T06:00")
  _ = line.run("anna", ["report 01:00 05:00"])
  shown = """
    To cover: first call Tue 2030-03-05T12:00 to Tue 2030-03-05T20:00 (8h)
    Choice 1: bea, first call Tue 2030-03-05T12:00 to Tue 2030-03-05T20:00 (8h). Fills 8h uncovered, busiest 7 days 8h.
    Choice 2: dewi, first call Tue 2030-03-05T12:00 to Tue 2030-03-05T20:00 (8h). Fills 8h uncovered, busiest 7 days 32h.
    Uncovered: first call Tue 2030-03-05T12:00 to Tue 2030-03-05T20:00 (8h), anna is away.
    OK Uncovered minutes: first call 480, backup 0. Next: unplan, then plan.
    """
  expect line.send("planner", "away anna 12:00 20:00")
    == "anna is away Tue 2030-03-05T12:00 to Tue 2030-03-05T20:00 (8h).\n{shown}"
  expect line.send("planner", "cover anna 12:00 20:00") == shown
  expect line.drafts["planner"] is none

  expect line.send("planner", "cover bea 12:00 20:00") == "OK bea has no duty then."
  expect line.send("planner", "cover 12:00 20:00") == "ERR usage: cover NAME FROM TO"
  expect line.send("bea", "cover anna 12:00 20:00").starts_with("ERR who")
}

test "the recovery dialogue counts her time away too, and each uncovered minute once" {
  var line = with_anna_on_tuesday_and_thursday()
  line.now = calendar.parse_time("2030-03-05T06:00")
  _ = line.run("anna", ["report 01:00 05:00"])
  _ = line.run("planner", ["away anna 12:00 20:00"])
  expect line.send("anna", "recover") == """
    You're recovering until Tue 2030-03-05T17:00.
    Next duty: first call Tue 2030-03-05T08:00 to Wed 2030-03-06T08:00 (24h)
    Choice 1: bea, first call Tue 2030-03-05T08:00 to Wed 2030-03-06T08:00 (24h). Fills 12h uncovered, busiest 7 days 24h.
    Choice 2: dewi, first call Tue 2030-03-05T08:00 to Wed 2030-03-06T08:00 (24h). Fills 12h uncovered, busiest 7 days 48h.
    Uncovered: first call Tue 2030-03-05T08:00 to Tue 2030-03-05T12:00 (4h), anna is recovering.
    Uncovered: first call Tue 2030-03-05T12:00 to Tue 2030-03-05T20:00 (8h), anna is away.
    OK Uncovered minutes: first call 720, backup 0. Next: pick NAME, give or cancel.
    """
}
