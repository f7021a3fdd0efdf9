import ./calendar
import ./sample { planned, Sample }

fn handing(from: Name, to: Name, role: Role, start: Str, end: Str) -> Move {
  Move { role, span: calendar.parse_span(start, end, Sample {}.now), from, to }
}

fn confirm(edit line: Sample, edit swap: Swap, midwives: [Name]) {
  for midwife in midwives {
    swap.confirm(midwife, edit line.state.roster, line.practice, line.now)
  }
}

// Returns who has each shift, in the order that `roster` lists them.
fn on_call(edit line: Sample, window: Str) -> Text {
  lines = line.send("planner", "roster {window}").lines().map(shift => copy shift)
  lines[..lines.size - 1].map(shift => shift.words().last() else "").join(" ")
}

test "nothing moves until the last of three agrees, and then everything does" {
  var line = planned(["anna first 08:00 20:00", "cor backup 08:00 20:00"])
  var swap = Swap("anna", [
    handing("anna", "bea", :first, "08:00", "20:00"),
    handing("cor", "anna", :backup, "08:00", "20:00"),
  ])
  confirm(edit line, edit swap, ["anna", "bea", "bea"])
  expect confirm(edit line, edit swap, ["dewi"]) fails Refusal { code: :who, .. }
  expect swap.outcome() == "is waiting for cor."
  expect on_call(edit line, "08:00 20:00") == "anna cor"

  confirm(edit line, edit swap, ["cor"])
  expect on_call(edit line, "08:00 20:00") == "bea anna"
  expect swap.call_off("bea") fails Refusal { code: :swap, .. }
}

test "first call and backup can trade places" {
  var line = planned(["anna first 08:00 20:00", "bea backup 08:00 20:00"])
  var swap = Swap("anna", [
    handing("anna", "bea", :first, "08:00", "20:00"),
    handing("bea", "anna", :backup, "08:00", "20:00"),
  ])
  confirm(edit line, edit swap, ["anna", "bea"])
  expect on_call(edit line, "08:00 20:00") == "bea anna"
}

test "if one part is no longer allowed at the last confirmation, no part happens" {
  var line = planned(["anna first 08:00 10:00", "bea first 10:00 12:00"])
  var swap = Swap("anna", [
    handing("bea", "anna", :first, "10:00", "12:00"),
    handing("anna", "bea", :first, "08:00", "10:00"),
  ])
  confirm(edit line, edit swap, ["bea"])
  match each(0..5) {
    0 => _ = line.run("bea", ["report 01:00 05:00"])
    1 => _ = line.run("planner", ["plan bea backup 12:00 2027-03-03T09:01"])
    2 => _ = line.run("planner", ["plan bea backup 09:59 10:00"])
    3 => _ = line.run("planner", ["unplan anna first 09:59 10:00"])
    else => line.practice.midwives = ["anna"]
  }

  before = line.send("planner", "roster")
  confirm(edit line, edit swap, ["anna"])
  expect swap.status is :failed(_)
  expect line.send("planner", "roster") == before
}

test "a swap whose hours have begun lapses, unless they may start late" {
  may_start_late = each(false, true)
  var line = planned(["anna first 08:00 10:00"])
  var swap =
    Swap("anna", [Move { ..handing("anna", "bea", :first, "08:00", "10:00"), may_start_late }])
  line.now += 121
  confirm(edit line, edit swap, ["anna"])
  if may_start_late { confirm(edit line, edit swap, ["bea"]) }
  expect swap.status == if may_start_late { :done } else { :lapsed }
  expect on_call(edit line, "08:00 08:01") == "anna (nobody)"
  expect on_call(edit line, "08:01 10:00")
    == if may_start_late { "bea (nobody)" } else { "anna (nobody)" }
}

test "a midwife who has agreed can still call the swap off" {
  var line = planned(["anna first 08:00 10:00"])
  var swap = Swap("anna", [handing("anna", "bea", :first, "08:00", "10:00")])
  confirm(edit line, edit swap, ["anna"])
  swap.call_off("anna")
  expect confirm(edit line, edit swap, ["bea"]) fails Refusal { code: :swap, .. }
}
