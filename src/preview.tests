import ./replies { lines_not_starting }
import ./sample { at_noon_in_2030, at_six_in_2027 }

test "a draft shows its effect on rest and on the weekends" {
  var line = at_six_in_2027([
    "anna first 2027-03-06T08:00 2027-03-08T08:00",
    "bea backup 2027-03-05T08:00 2027-03-06T08:00",
    "anna backup 2027-06-01 2027-06-02",
  ])
  expect line.run("anna", ["swap", "give bea first 2027-03-07T08:00 08:00"]) == """
    Part 1: anna -> bea: first call Sun 2027-03-07T08:00 to Mon 2027-03-08T08:00 (24h)
    Rest for anna: longest stretch 48h -> 24h, shortest rest over a week -> over a week, busiest 7 days 48h -> 24h.
    Rest for bea: longest stretch 24h -> 24h, shortest rest over a week -> 24h, busiest 7 days 24h -> 48h.
    Weekends in 2027 Q1: anna 40h -> 24h, bea 8h -> 24h. Spread in the team 40h -> 24h.
    The rest rules hold.
    OK Next: give, take, drop, propose or cancel.
    """

  reply = line.send("anna", "give bea first 2027-03-06T12:00 23:00")
  expect reply.contains("Rest for bea: longest stretch 24h -> 72h")
  expect reply.contains("Not allowed: bea would get no rest")
}

test "a weekend is Saturday and Sunday by the Dutch clock, and each quarter gets its own part" {
  var line = at_six_in_2027([
    "anna first 2027-03-26T23:00 2027-03-29T01:00",
    "bea first 2028-09-30 2028-10-02",
  ])
  expect line.send("cor", "fairness")
    == "anna: 47h\nbea: 0h\ncor: 0h\ndewi: 0h\nOK Weekends in 2027 Q1. The spread is 47h."
  expect line.send("cor", "fairness 2028-12-31").contains("bea: 24h\n")

  expect line.run("anna", ["swap", "give cor first 2027-03-29 01:00"])
    .contains("No weekend hours move.")
  reply = line.run("bea", ["swap", "give cor first 2028-09-30T23:00 02:00"])
  expect reply.contains("2028 Q3: bea 24h -> 23h, cor 0h -> 1h.")
  expect reply.contains("2028 Q4: bea 24h -> 22h, cor 0h -> 2h.")
}

test "a stretch counts from exactly a day away, and a rest up to exactly a week" {
  (plan, figure) = each(
    ("2027-03-10T01:00 09:00", "longest stretch 8h -> 8h"),
    ("2027-03-10T01:01 09:00", "longest stretch 0h -> 1h"),
    ("2027-03-07T16:00 2027-03-08", "longest stretch 8h -> 8h"),
    ("2027-03-07T16:00 23:59", "longest stretch 0h -> 1h"),
    ("2027-03-16T01:00 09:00", "shortest rest over a week -> 168h"),
    ("2027-03-16T01:01 09:00", "shortest rest over a week -> over a week"),
  )
  var line = at_six_in_2027(["anna backup {plan}"])
  expect line.run("anna", ["swap", "take first 2027-03-09 01:00"]).contains(figure)
}

test "the rest that the hours fall in counts, even if its stretches are over a day away" {
  var line = at_six_in_2027(["anna first 2027-03-06 08:00", "anna first 2027-03-11 08:00"])
  expect line.run("anna", ["swap", "take first 2027-03-09 01:00"])
    .contains("longest stretch 0h -> 1h, shortest rest 112h -> 47h")
}

test "once a part has begun, its figures for rest are about the hours that are left" {
  var line = at_noon_in_2030(["anna first now 14:00"])
  _ = line.run("bea", ["report 2030-03-03T09:00 12:00"])
  _ = line.run("anna", ["swap", "give bea first now 14:00", "propose"])
  line.now += 2
  figures = "Rest for bea: longest stretch 0h -> 1h58m, shortest rest over a week -> 24h02m, busiest 7 days 3h -> 4h58m."
  shown = line.send("bea", "show 1")
  expect shown.starts_with("Part 1: anna -> bea: first call Mon 2030-03-04T12:00 to")
  expect shown.lines().has(figures)
  expect line.run("anna", ["swap", "give bea first now 14:00"]).lines().has(figures)
}

test "once a part's weekend is over, no weekend hours move" {
  var line = at_six_in_2027(["anna first 2027-03-07T23:00 08:00"])
  line.now = calendar.parse_time("2027-03-07T23:00")
  _ = line.run("anna", ["swap", "give bea first now 08:00"])
  line.now += 59
  expect line.send("anna", "swap").contains("Weekends in 2027 Q1: anna 1h -> 0h59m")
  line.now += 1
  expect line.send("anna", "swap").contains("No weekend hours move.")
}

type HoursBefore = Int where 1 <= it <= 200
type MinutesLate = Int where 0 <= it < 20 * 60

fn figures_in(reply: Str) -> List<Text> { lines_not_starting(reply, ["Part", "OK"]) }

test "at any minute, a swap and an old draft have the figures of a new draft of what's left" (
  work: List<HoursBefore>,
  late: MinutesLate,
) {
  var line = at_six_in_2027(["anna first 2027-03-14T20:00 16:00"])
  line.now = calendar.parse_time("2027-03-14T20:00")
  part = "give bea first now 2027-03-15T16:00"
  _ = line.run("anna", ["swap", part, "propose", "swap", part])
  for hours in work.first_items(6) {
    end = line.now - hours * 60
    _ = line.run("bea", ["report {calendar.spell_out(Span { start: end - 30, end })}"])
  }

  line.now += late
  (shown, earlier) = (line.run("bea", ["show 1"]), line.run("anna", ["swap"]))
  figures = figures_in(line.run("anna", ["drop 1", part]))
  expect figures_in(shown) == figures and figures_in(earlier) == figures
}
