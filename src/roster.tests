test "two midwives in one role are noticed, though no method can cause that" {
  var roster = Roster()
  roster.assign("anna", :first, Span { start: 0, end: 10 })
  roster.assign("bea", :first, Span { start: 10, end: 20 })
  expect not roster.is_shared(:first)

  roster.schedules.put("cor", Schedule { first: Span { start: 19, end: 30 }.hours() })
  expect roster.is_shared(:first) and not roster.is_shared(:backup)
}
