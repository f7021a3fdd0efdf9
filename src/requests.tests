// Who may type what, and how the line explains itself.
import ./sample { at_noon_in_2030, at_six_in_2027 }
import ./team { Name }

test "a refused request is told why" {
  var line = at_six_in_2027(["anna first now 20:00"])
  for (user, request, code) in [
    ("anna", "plan anna backup 21:00 22:00", "who"),
    ("bea", "unplan anna first 08:00 09:00", "who"),
    ("planner", "report 01:00 02:00", "who"),
    ("planner", "plan planner backup 08:00 09:00", "who"),
    ("planner", "plan eva backup 08:00 09:00", "who"),
    ("planner", "plan bea second 08:00 09:00", "usage"),
    ("planner", "plan bea backup", "usage"),
    ("planner", "plan bea backup 05:59 09:00", "time"),
    ("planner", "unplan anna first 05:59 09:00", "time"),
    ("planner", "", "usage"),
  ] {
    expect line.send(user, request).starts_with("ERR {code}: ")
  }
}

test "an end with no date can't fall in the year 3000" {
  var line = at_noon_in_2030([])
  (user, request, end) = each(
    (Name("planner"), "plan anna first", "08:00"),
    (Name("anna"), "away", "08:00"),
    (Name("anna"), "gaps", "00:00"),
  )
  expect line.send(user, "{request} 2999-12-31T08:00 {end}")
    == "ERR time: The year has to be 2000 to 2999."
  _ = line.run(user, ["{request} 2999-12-31T08:00 23:59"])
}

test "help lists only what the user may do" {
  var line = at_six_in_2027([])
  expect line.send("planner", "help").contains("unplan NAME")
  expect not line.send("anna", "help").contains("unplan NAME")
  expect line.send("anna", "help").contains("withdraw NUMBER PART")
  expect not line.send("planner", "help").contains("withdraw")
}

test "the rules say that work doesn't count toward recovery" {
  var line = at_six_in_2027([])
  expect line.send("anna", "rules").contains("Work doesn't count toward recovery")
}
