import ./calendar
import ./startup
import ./team { Practice }

test "two midwives in one role are noticed, though no method can cause that" {
  var roster = Roster()
  roster.assign("anna", :first, Span { start: 0, end: 10 })
  roster.assign("bea", :first, Span { start: 10, end: 20 })
  expect not roster.is_shared(:first)

  var overlapping = Schedule()
  overlapping.set_duty(:first, Span { start: 19, end: 30 }.hours())
  roster.schedules.put("cor", overlapping)
  expect roster.is_shared(:first) and not roster.is_shared(:backup)
}

test "a recovery that was saved by an earlier rule is worked out again, though no setting changed" {
  (practice, midnight) = (Practice { midwives: ["anna"] }, calendar.parse_time("2030-03-05"))
  call_outs = [(0, 240), (460, 470), (480, 1_070)].map(
    ((from, to)) => Span { start: midnight + from, end: midnight + to }.hours()
  )
  var roster = Roster()
  roster.schedules.put(
    "anna",
    schedules.saved_with(
      worked: call_outs[0].union(call_outs[1]).union(call_outs[2]),
      recovery: calendar.parse_span("07:50", "19:50", midnight).hours(),
    ),
  )

  expect not startup.is_up_to_date(roster, practice)

  startup.update_roster(edit roster, practice, midnight + 1_070)
  expect roster.schedule("anna").recovery
    == calendar.parse_span("04:00", "2030-03-06T05:40", midnight).hours()
  expect startup.is_up_to_date(roster, practice)
}
