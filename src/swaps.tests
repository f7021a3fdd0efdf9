import ./calendar
import ./replies { lines_starting }
import ./sample {
  at_noon_in_2030, at_six_in_2027, Sample, with_a_three_part_swap_waiting,
  with_anna_on_tuesday_and_thursday,
}

fn handing(from: Name, to: Name, role: Role, start: Str, end: Str) -> Move {
  Move { role, span: calendar.parse_span(start, end, Sample {}.now), from, to }
}

fn confirm(edit line: Sample, edit swap: Swap, midwives: [Name]) {
  for midwife in midwives {
    swap.confirm(midwife, edit line.state.roster, line.practice, line.now)
  }
}

// Returns who has each shift, in the order that `roster` lists them.
fn on_call(edit line: Sample, window: Str) -> Text {
  lines = line.send("planner", "roster {window}").lines().map(shift => copy shift)
  lines[..lines.size - 1].map(shift => shift.words().last() else "").join(" ")
}

test "nothing moves until the last of three agrees, and then everything does" {
  var line = at_six_in_2027(["anna first 08:00 20:00", "cor backup 08:00 20:00"])
  var swap = Swap("anna", [
    handing("anna", "bea", :first, "08:00", "20:00"),
    handing("cor", "anna", :backup, "08:00", "20:00"),
  ])
  confirm(edit line, edit swap, ["anna", "bea", "bea"])
  expect confirm(edit line, edit swap, ["dewi"]) fails Refusal { code: :who, .. }
  expect swap.status_text() == "is waiting for cor."
  expect on_call(edit line, "08:00 20:00") == "anna cor"

  confirm(edit line, edit swap, ["cor"])
  expect on_call(edit line, "08:00 20:00") == "bea anna"
  expect swap.call_off("bea") fails Refusal { code: :swap, .. }
}

test "first call and backup can trade places" {
  var line = at_six_in_2027(["anna first 08:00 20:00", "bea backup 08:00 20:00"])
  var swap = Swap("anna", [
    handing("anna", "bea", :first, "08:00", "20:00"),
    handing("bea", "anna", :backup, "08:00", "20:00"),
  ])
  confirm(edit line, edit swap, ["anna", "bea"])
  expect on_call(edit line, "08:00 20:00") == "bea anna"
}

test "if one part is no longer allowed at the last confirmation, no part happens" {
  var line = at_six_in_2027(["anna first 08:00 10:00", "bea first 10:00 12:00"])
  var swap = Swap("anna", [
    handing("bea", "anna", :first, "10:00", "12:00"),
    handing("anna", "bea", :first, "08:00", "10:00"),
  ])
  confirm(edit line, edit swap, ["bea"])
  match each(0..5) {
    0 => _ = line.run("bea", ["report 01:00 05:00"])
    1 => _ = line.run("planner", ["plan bea backup 12:00 2027-03-03T09:01"])
    2 => _ = line.run("planner", ["plan bea backup 09:59 10:00"])
    3 => _ = line.run("planner", ["unplan anna first 09:59 10:00"])
    else => line.practice.midwives = ["anna"]
  }

  before = line.send("planner", "roster")
  confirm(edit line, edit swap, ["anna"])
  expect swap.status is :failed(_)
  expect line.send("planner", "roster") == before
}

test "a swap whose hours have begun lapses, unless they may start late" {
  may_start_late = each(false, true)
  var line = at_six_in_2027(["anna first 08:00 10:00"])
  var swap =
    Swap("anna", [Move { ..handing("anna", "bea", :first, "08:00", "10:00"), may_start_late }])
  line.now += 121
  confirm(edit line, edit swap, ["anna"])
  if may_start_late { confirm(edit line, edit swap, ["bea"]) }
  expect swap.status == if may_start_late { :done } else { :lapsed }
  expect on_call(edit line, "08:00 08:01") == "anna (nobody)"
  expect on_call(edit line, "08:01 10:00")
    == if may_start_late { "bea (nobody)" } else { "anna (nobody)" }
}

test "every part of a take that starts now may start late, even one that begins later" {
  var line = at_noon_in_2030(["bea first now 12:01", "cor first 12:01 13:00"])
  _ = line.run("anna", ["swap", "take first now 13:00", "propose", "withdraw 1 1"])
  line.now += 3
  expect line.run("cor", ["show 1", "confirm 1"]) == "OK Swap 1 has taken effect."
  expect on_call(edit line, "12:01 12:03") == "cor (nobody)"
  expect on_call(edit line, "12:03 13:00") == "anna (nobody)"
}

test "a midwife who has agreed can still call the swap off" {
  var line = at_six_in_2027(["anna first 08:00 10:00"])
  var swap = Swap("anna", [handing("anna", "bea", :first, "08:00", "10:00")])
  confirm(edit line, edit swap, ["anna"])
  swap.call_off("anna")
  expect confirm(edit line, edit swap, ["bea"]) fails Refusal { code: :swap, .. }
}

// ## Proposing and answering

test "a swap waits for the colleagues in it" {
  var line = at_six_in_2027(["anna first 08:00 20:00", "cor backup 20:00 22:00"])
  expect line.run("anna", [
    "swap",
    "give bea first 12:00 20:00",
    "take backup 21:00 22:00",
    "propose",
  ]) == "OK Swap 1 is waiting for bea, cor."
  expect line.send("anna", "propose").starts_with("ERR draft")
  expect line.send("cor", "confirm 1") == "OK Swap 1 is waiting for bea."
  expect line.send("dewi", "decline 1").starts_with("ERR who")
  expect line.send("dewi", "confirm 2").starts_with("ERR swap")
  expect line.send("dewi", "swaps") == "Swap 1 by anna is waiting for bea.\nOK 1 waiting."
  expect line.send("bea", "show 1").contains("The rest rules hold.")
  expect line.send("bea", "confirm 1") == "OK Swap 1 has taken effect."
  expect line.send("bea", "confirm 1") == "ERR swap: That swap has taken effect."
  expect line.send("dewi", "swaps") == "OK 0 waiting."
}

test "taking empty hours needs nobody else, but does need rest" {
  var line = at_six_in_2027([])
  _ = line.run("anna", ["swap", "take first now 12:00", "take first 12:00 2027-03-04"])
  expect line.send("anna", "propose").starts_with("ERR rest")
  expect line.run("anna", ["drop 2", "propose"]) == "OK Swap 1 has taken effect."
}

test "a swap that fails its last check stays failed" {
  var line = at_six_in_2027(["anna first 08:00 20:00"])
  _ = line.run("anna", ["swap", "give bea first 08:00 20:00", "propose"])
  _ = line.run("bea", ["report 01:00 05:00"])
  expect line.send("bea", "confirm 1")
    .starts_with("ERR swap: Swap 1 failed its last check: bea is recovering")
  _ = line.run("bea", ["unreport 01:00 05:00"])
  expect line.send("bea", "confirm 1").starts_with("ERR swap: That swap failed")
}

test "a swap's parts are checked in their order" {
  var line = at_noon_in_2030([
    "anna first 2030-03-05T08:00 08:00",
    "bea backup 2030-03-06T08:00 2030-03-08T08:00",
  ])
  _ = line.run("cor", ["away 2030-03-05T12:00 13:00"])
  to_bea = "give bea first 2030-03-05T20:00 08:00"
  _ = line.run("anna", ["swap", to_bea, "give cor first 2030-03-05T08:00 20:00"])
  expect line.send("anna", "propose")
    == "ERR rest: bea would get no rest Tue 2030-03-05T20:00 to Fri 2030-03-08T08:00 (60h), and the limit is 49h."

  _ = line.run("anna", ["drop 1", to_bea])
  expect line.send("anna", "propose")
    == "ERR away: cor is away Tue 2030-03-05T12:00 to Tue 2030-03-05T13:00 (1h)."
}

test "a midwife has at most 20 swaps waiting" {
  var line = at_six_in_2027(["anna first 08:00 20:00"])
  for _ in 0..20 {
    _ = line.run("anna", ["swap", "give bea first 08:00 20:00", "propose"])
  }

  _ = line.run("anna", ["swap", "give bea first 08:00 20:00"])
  expect line.send("anna", "propose").starts_with("ERR full")
  expect line.send("bea", "decline 7") == "OK Swap 7 was called off by bea."
  expect line.send("anna", "propose") == "OK Swap 21 is waiting for bea."
}

test "a swap that needs the answer of a midwife who has left is refused" {
  var line = at_six_in_2027(["dewi first 08:00 20:00"])
  _ = line.run("anna", ["swap", "take first 08:00 20:00"])
  line.practice.midwives = ["anna", "bea", "cor"]
  expect line.send("anna", "propose") == "ERR who: dewi has left the practice."

  // The planner can free the hours.
  _ = line.run("planner", ["unplan dewi first 08:00 20:00"])
  expect line.run("anna", ["drop 1", "take first 08:00 20:00", "propose"])
    == "OK Swap 1 has taken effect."
}

test "a swap that she agreed to before she left still moves her hours" {
  var line = at_six_in_2027(["dewi first 08:00 20:00"])
  _ = line.run("dewi", ["swap", "give anna first 08:00 20:00", "propose"])
  line.restart(["anna", "bea", "cor"])
  expect line.send("anna", "confirm 1") == "OK Swap 1 has taken effect."
  expect line.send("anna", "gaps 08:00 20:00").contains("first call 0,")
}

// Anna has proposed to give Tuesday's day to Bea and its night to Cor. Bea confirmed, and then
// left.
fn with_a_taker_who_has_left() -> Sample {
  var line = at_noon_in_2030(["anna first 2030-03-05T08:00 08:00"])
  _ = line.run("anna", [
    "swap",
    "give bea first 2030-03-05T08:00 20:00",
    "give cor first 2030-03-05T20:00 08:00",
    "propose",
  ])
  _ = line.run("bea", ["confirm 1"])
  line.restart(["anna", "cor", "dewi"])
  line
}

test "a swap fails its last check if a midwife who agreed to take hours has left" {
  var line = with_a_taker_who_has_left()
  expect line.send("cor", "confirm 1")
    == "ERR swap: Swap 1 failed its last check: bea has left the practice."
  expect on_call(edit line, "2030-03-05T08:00 08:00") == "anna (nobody)"
}

// ## Withdrawing a part

const thursday = "anna -> cor: backup Thu 2030-03-07T08:00 to Fri 2030-03-08T08:00 (24h)"
const tuesday = "anna -> bea: first call Tue 2030-03-05T08:00 to Tue 2030-03-05T20:00 (12h)"
const tuesday_night = "anna -> dewi: first call Tue 2030-03-05T20:00 to Wed 2030-03-06T08:00 (12h)"

fn withdrawal_of(part: Str) -> Text { "anna withdrew a part of swap 1: {part}. Type: show 1" }

// Returns the parts that `show 1` lists, and its last line.
fn parts_and_status(edit line: Sample) -> List<Text> {
  lines_starting(line.send("planner", "show 1"), ["Part", "OK"])
}

test "a part that's withdrawn is gone, and so is a colleague who has no other" {
  var line = with_a_three_part_swap_waiting()
  expect line.send("anna", "withdraw 1 1") == "OK Swap 1 is waiting for bea, dewi."
  for name in ["bea", "cor", "dewi"] { expect line.heard(Name(name)) == [withdrawal_of(thursday)] }
  expect line.heard("anna") == [] and line.heard("planner") == []
  expect parts_and_status(edit line) == [
    "Part 1: {tuesday}",
    "Part 2: {tuesday_night}",
    "OK Swap 1 by anna is waiting for bea, dewi.",
  ]

  for request in ["confirm 1", "decline 1"] {
    expect line.send("cor", request) == "ERR who: You aren't involved in that swap."
  }

  _ = line.run("bea", ["show 1", "confirm 1"])
  expect line.run("dewi", ["show 1", "confirm 1"]) == "OK Swap 1 has taken effect."
  expect line.heard("cor").size == 1
  expect on_call(edit line, "2030-03-05T08:00 20:00") == "bea cor"
  expect on_call(edit line, "2030-03-05T20:00 08:00") == "dewi cor"
  expect on_call(edit line, "2030-03-07T08:00 08:00") == "dewi anna"
  expect line.send("anna", "withdraw 1 1") == "ERR swap: That swap has taken effect."
}

test "a withdrawal that's refused changes nothing, and gets the first refusal that applies" {
  var line = with_a_three_part_swap_waiting()
  _ = line.run("cor", ["confirm 1"])
  before = parts_and_status(edit line)
  for (user, request, refusal) in [
    ("bea", "withdraw 1 2", "who: Only anna can withdraw a part of that swap."),
    ("bea", "withdraw 1 4", "who: Only anna can withdraw a part of that swap."),
    ("planner", "withdraw 1 2", "who: Only the midwives can use withdraw."),
    ("planner", "withdraw 2 1", "who: Only the midwives can use withdraw."),
    ("anna", "withdraw 2 1", "swap: There's no such swap."),
    ("anna", "withdraw 1 0", "swap: There's no such part."),
    ("anna", "withdraw 1 4", "swap: There's no such part."),
    ("anna", "withdraw 1", "usage: withdraw NUMBER PART"),
  ] {
    expect line.send(user, request) == "ERR {refusal}"
    expect parts_and_status(edit line) == before
  }

  expect line.practice.midwives.all(name => line.heard(name) == [])

  _ = line.run("cor", ["decline 1"])
  expect line.send("bea", "withdraw 1 1").starts_with("ERR who: Only anna")
  expect line.send("anna", "withdraw 1 4") == "ERR swap: That swap was called off by cor."
}

test "what's left may be not allowed while it waits, and the last part can't be withdrawn" {
  var line = with_a_three_part_swap_waiting()
  _ = line.run("cor", ["away 2030-03-07T12:00 18:00"])
  expect line.send("anna", "withdraw 1 3") == "OK Swap 1 is waiting for cor, bea."
  expect line.send("anna", "show 1")
    .contains("Not allowed: cor is away Thu 2030-03-07T12:00 to Thu 2030-03-07T18:00 (6h).\n")

  line.clear_notices()
  expect line.send("anna", "withdraw 1 1") == "OK Swap 1 is waiting for bea."
  expect line.send("anna", "show 1").contains("The rest rules hold.\n")
  expect line.send("anna", "withdraw 1 1") == "ERR swap: That's its only part. Type: decline 1"
  expect line.send("anna", "withdraw 1 2") == "ERR swap: There's no such part."
  expect parts_and_status(edit line)
    == ["Part 1: {tuesday}", "OK Swap 1 by anna is waiting for bea."]
  for name in ["bea", "cor"] { expect line.heard(Name(name)) == [withdrawal_of(thursday)] }
  expect line.heard("dewi") == []
}

// Anna has proposed to give Tuesday to Bea and take an empty Monday, and has another draft open.
fn with_an_empty_monday() -> Sample {
  var line = with_anna_on_tuesday_and_thursday()
  _ = line.run("anna", [
    "swap",
    "give bea first 2030-03-05T08:00 08:00",
    "take first 2030-03-11T08:00 08:00",
    "propose",
    "swap",
    "give cor backup 2030-03-07T08:00 08:00",
  ])
  line.clear_notices()
  line
}

test "with nobody left to wait for, a swap takes effect at once, and her draft is left alone" {
  var line = with_an_empty_monday()
  expect line.send("anna", "withdraw 1 1") == "OK Swap 1 has taken effect."
  expect on_call(edit line, "2030-03-05T08:00 08:00") == "anna cor"
  expect on_call(edit line, "2030-03-11T08:00 08:00") == "anna (nobody)"
  expect line.heard("bea")
    == [withdrawal_of("anna -> bea: first call Tue 2030-03-05T08:00 to Wed 2030-03-06T08:00 (24h)")]
  expect line.send("anna", "swap").starts_with("Part 1: {thursday}\n")
}

test "with nobody left to wait for, a swap can fail its last check" {
  var line = with_an_empty_monday()
  _ = line.run("anna", ["away 2030-03-11T12:00 13:00"])
  before = line.send("anna", "roster now 2030-03-13")
  expect line.send("anna", "withdraw 1 1")
    == "ERR swap: Swap 1 failed its last check: anna is away Mon 2030-03-11T12:00 to Mon 2030-03-11T13:00 (1h)."
  expect line.send("anna", "roster now 2030-03-13") == before
  expect line.send("anna", "swaps") == "OK 0 waiting."
  expect line.heard("bea").size == 1
}

test "a swap doesn't lapse for the hours of a part that was withdrawn" {
  var line = with_a_three_part_swap_waiting()
  expect line.run("anna", ["withdraw 1 2", "withdraw 1 2"]) == "OK Swap 1 is waiting for cor."
  line.now = calendar.parse_time("2030-03-05T21:00")
  line.state.lapse_overdue_swaps(line.now)
  _ = line.run("cor", ["show 1", "confirm 1"])
  expect on_call(edit line, "2030-03-07T08:00 08:00") == "dewi cor"
}

test "a withdrawal makes an overdue swap lapse, whichever part it names" {
  var line = with_a_three_part_swap_waiting()
  line.now = calendar.parse_time("2030-03-05T08:01")
  lapsed = "lapsed, as it wasn't agreed in time."
  expect line.send("bea", "withdraw 1 2").starts_with("ERR who")
  expect line.send("anna", "withdraw 1 {each(0..5)}") == "ERR swap: Swap 1 {lapsed}"
  expect parts_and_status(edit line) == [
    "Part 1: {thursday}",
    "Part 2: {tuesday}",
    "Part 3: {tuesday_night}",
    "OK Swap 1 by anna {lapsed}",
  ]
  for name in ["bea", "cor", "dewi"] { expect line.heard(Name(name)) == ["Swap 1 {lapsed}"] }
}

// Anna has proposed to trade her Tuesday for Dewi's Thursday, and to make Bea backup then.
fn with_a_trade() -> Sample {
  var line = with_anna_on_tuesday_and_thursday()
  _ = line.run("anna", [
    "swap",
    "give dewi first 2030-03-05T08:00 08:00",
    "take first 2030-03-07T08:00 08:00",
    "give bea backup 2030-03-07T08:00 08:00",
    "propose",
  ])
  line
}

test "a colleague who agreed to a trade isn't held to half of it" {
  var line = with_a_trade()
  expect line.send("dewi", "confirm 1") == "OK Swap 1 is waiting for bea."
  expect line.send("anna", "withdraw 1 2") == "OK Swap 1 is waiting for dewi, bea."
  expect line.run("bea", ["show 1", "confirm 1"]) == "OK Swap 1 is waiting for dewi."

  // Nor does it take effect once the only one who hasn't answered is taken out.
  expect line.send("anna", "withdraw 1 1") == "OK Swap 1 is waiting for bea."
  expect on_call(edit line, "2030-03-05T08:00 08:00") == "anna cor"
  expect on_call(edit line, "2030-03-07T08:00 08:00") == "dewi anna"
}

test "a confirmation counts only once she has been shown the swap since its latest withdrawal" {
  var line = with_a_trade()
  unread = "ERR swap: A part of that swap was withdrawn, so read it first. Type: show 1"
  for part in [3, 2] {
    _ = line.run("dewi", ["show 1"])
    _ = line.run("anna", ["withdraw 1 {part}", "show 1"])
    _ = line.run("dewi", ["swaps"])
    for _ in 0..2 { expect line.send("dewi", "confirm 1") == unread }
  }

  expect on_call(edit line, "2030-03-05T08:00 08:00") == "anna cor"
  expect line.run("dewi", ["show 1", "confirm 1"]) == "OK Swap 1 has taken effect."
}

test "a swap that she hasn't read can still be declined, lapse, or be confirmed by its proposer" {
  var line = with_a_three_part_swap_waiting()
  _ = line.run("anna", ["withdraw 1 1"])
  expect line.send("anna", "confirm 1") == "OK Swap 1 is waiting for bea, dewi."
  if each(false, true) {
    expect line.send("bea", "decline 1") == "OK Swap 1 was called off by bea."
    expect line.send("dewi", "confirm 1") == "ERR swap: That swap was called off by bea."
  } else {
    line.now = calendar.parse_time("2030-03-05T08:01")
    expect line.send("bea", "confirm 1") == "ERR swap: Swap 1 lapsed, as it wasn't agreed in time."
  }
}

test "a colleague who still has a part is told when her confirmation is cleared" {
  var line = at_noon_in_2030(["anna first 2030-03-05T08:00 08:00"])
  _ = line.run("anna", [
    "swap",
    "give bea first 2030-03-05T08:00 16:00",
    "give cor first 2030-03-05T16:00 00:00",
    "give dewi first 2030-03-06T00:00 08:00",
    "propose",
  ])
  for name in ["bea", "dewi"] { _ = line.run(Name(name), ["confirm 1"]) }

  line.clear_notices()
  _ = line.run("anna", ["withdraw 1 3"])
  night = "anna -> dewi: first call Wed 2030-03-06T00:00 to Wed 2030-03-06T08:00 (8h)"
  expect line.heard("bea") == [
    "anna withdrew a part of swap 1: {night}. Your confirmation no longer counts. Type: show 1, then confirm 1",
  ]
  for name in ["cor", "dewi"] { expect line.heard(Name(name)) == [withdrawal_of(night)] }

  // She has no confirmation to lose the second time.
  line.clear_notices()
  _ = line.run("anna", ["withdraw 1 2"])
  expect line.heard("bea")
    == [withdrawal_of("anna -> cor: first call Tue 2030-03-05T16:00 to Wed 2030-03-06T00:00 (8h)")]
}

test "a withdrawal clears the confirmation of a midwife who has left, and she's told on her return" {
  var line = with_a_taker_who_has_left()
  expect line.send("anna", "withdraw 1 2") == "OK Swap 1 is waiting for bea."

  line.restart(["anna", "bea", "cor", "dewi"])
  expect line.heard("bea").last()
    == "anna withdrew a part of swap 1: anna -> cor: first call Tue 2030-03-05T20:00 to Wed 2030-03-06T08:00 (12h). Your confirmation no longer counts. Type: show 1, then confirm 1"
  expect line.send("bea", "confirm 1")
    == "ERR swap: A part of that swap was withdrawn, so read it first. Type: show 1"
  expect line.run("bea", ["show 1", "confirm 1"]) == "OK Swap 1 has taken effect."
}
