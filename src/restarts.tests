// The real server, started again with other settings or other midwives.
import server/scenarios { checkpoint, send_sigterm, set_disk_fault, start }
import ./calendar
import ./main { with_server }
import ./replies { lines_starting }
import ./scenes {
  ask, everyone, first_call, open_practice, restart, run, send, set_clock, settings_for, sign_in,
  sign_in_all, sign_in_on, status_of, warnings_for,
}

with scenarios

// ## Other settings

test "a longer recovery applies to a night that's already reported" {
  with_server(() => {
    open_practice()
    run("planner", ["plan bea first 18:00 20:00"])
    run("cor", ["report 01:00 05:00", "swap", "take first 18:00 20:00", "propose"])
    restart(["--recovery", "24"])
    expect status_of("bea", "confirm 1").contains("failed its last check: cor is recovering")
  })
}

test "everyone is told once if a new setting leaves hours uncovered" {
  with_server(() => {
    open_practice()
    run("anna", ["report 02:00 05:00"])
    for _ in 0..2 { restart(["--long-night", "3"]) }

    for name in ["anna", "bea", "planner"] {
      notices = sign_in_on("{name}'s phone", name)
      expect notices.count("anna had a long night, so 2h of her duty is uncovered.") == 1
    }
  })
}

test "whatever fails as new settings are applied, the line never answers by the old ones" {
  with_server(() => {
    open_practice()
    run("anna", ["report 02:00 05:00"])
    simulate(() => start(settings_for(["--long-night", "3"])))
    _ = sign_in("dewi")
    expect send("dewi", "gaps 12:00 14:00").contains("(2h), anna is recovering.")
  })
}

test "on a full disk, the line starts with the same settings, but not with ones that it can't apply" {
  with_server(() => {
    open_practice()
    run("anna", ["report 02:00 05:00"])
    set_disk_fault(:full)
    restart()
    expect first_call() == "anna bea"

    send_sigterm()
    since = checkpoint()
    start(settings_for(["--long-night", "3"]))
    expect since.exit_codes() == [1]
  })
}

type FewHours = Int where 1 <= it <= 6
type ManyHours = Int where 1 <= it <= 30

data Settings { long_night: FewHours, recovery: ManyHours }

fn Settings.flags(self) -> List<Text> {
  ["--long-night", "{@long_night}", "--recovery", "{@recovery}"]
}

// Returns the day's gaps and Anna's recovery dialogue.
fn after_her_night() -> List<Text> {
  ["gaps now 10:00", "recover"].map(request => ask("anna", request))
}

test "the line answers by today's settings, whatever they were when the work was reported" (
  earlier: Settings,
  today: Settings,
  hours_worked: FewHours,
) {
  set_time_limit(120s)
  reports = [("anna", "0{8 - hours_worked}:00 08:00"), ("cor", "02:00 05:00")]
  with_server(earlier.flags(), () => {
    sign_in_all(everyone)
    run("planner", ["plan anna first 12:00 09:00"])
    for (name, work) in reports { run(name, ["report {work}"]) }

    restart(today.flags())
    seen = after_her_night()
    for (name, work) in reports { run(name, ["unreport {work}", "report {work}"]) }

    expect seen == after_her_night()
  })
}

// ## Leaving and coming back

const her_gaps = "gaps 2030-03-05T08:00 08:00"

// Dewi is first call for a day, and leaves four hours into it.
fn dewi_leaves() {
  set_clock("2030-03-05T08:00")
  _ = sign_in("planner")
  run("planner", ["plan dewi first 08:00 08:00", "plan cor backup 08:00 08:00"])
  set_clock("2030-03-05T12:00")
  restart(without: ["dewi"])
}

test "the duty of a midwife who has left is uncovered until she's back, and everyone is told once" {
  with_server(() => {
    dewi_leaves()
    for is_second_start in [false, true] {
      if is_second_start {
        set_clock("2030-03-05T14:00")
        restart(without: ["dewi"])
      }

      expect ask("anna", her_gaps) == """
        Uncovered: first call Tue 2030-03-05T12:00 to Wed 2030-03-06T08:00 (20h), dewi has left.
        OK Uncovered minutes: first call 1200, backup 0.
        """
      expect ask("anna", "roster 2030-03-05T08:00 08:00") == """
        first  Tue 2030-03-05T08:00 to Wed 2030-03-06T08:00 (24h) dewi
        backup Tue 2030-03-05T08:00 to Wed 2030-03-06T08:00 (24h) cor
        OK Uncovered minutes: first call 1200, backup 0.
        """
      for name in ["anna", "bea", "cor", "planner"] {
        expect warnings_for(name) == [
          "dewi has left, so 20h of her duty is uncovered. Type: gaps 2030-03-05T12:00 2030-03-06T08:00",
        ]
      }
    }

    set_clock("2030-03-05T15:00")
    restart()
    expect ask("anna", her_gaps) == """
      Uncovered: first call Tue 2030-03-05T12:00 to Tue 2030-03-05T15:00 (3h), dewi has left.
      OK Uncovered minutes: first call 180, backup 0.
      """
  })
}

test "the hours of a midwife who has left can be taken once the planner has freed them" {
  with_server(() => {
    dewi_leaves()
    set_clock("2030-03-05T15:00")
    run("anna", ["swap"])
    expect ask("anna", "take first 18:00 08:00")
      == "ERR who: dewi has left the practice. Ask the planner to unplan her hours."
    expect ask("anna", "swap").starts_with("OK The draft is empty.")

    run("planner", ["unplan dewi first 18:00 08:00"])
    run("anna", ["take first 18:00 08:00"])
    expect ask("anna", "propose") == "OK Swap 1 has taken effect."
    expect ask("anna", her_gaps) == """
      Uncovered: first call Tue 2030-03-05T12:00 to Tue 2030-03-05T18:00 (6h), dewi has left.
      OK Uncovered minutes: first call 360, backup 0.
      """
  })
}

test "whatever fails as a midwife leaves, she doesn't count as cover, and the warning comes once" {
  with_server(() => {
    open_practice()
    simulate(() => start(settings_for(without: ["anna", "cor"])))
    _ = sign_in("dewi")
    expect ask("dewi", "gaps 12:00 14:00").contains("(2h), anna has left.")
    expect warnings_for("bea") == [
      "anna has left, so 2h of her duty is uncovered. Type: gaps 2027-03-01T12:00 2027-03-01T14:00",
    ]
  })
}

test "on a full disk, the line starts without a midwife only if it has saved that she left" {
  with_server(() => {
    open_practice()
    restart(without: ["anna"])
    set_disk_fault(:full)
    restart(without: ["anna"])
    expect ask("dewi", "gaps 12:00 14:00").contains("(2h), anna has left.")

    send_sigterm()
    since = checkpoint()
    start(settings_for(without: each(List<Text>(), ["anna", "bea", "cor"])))
    expect since.exit_codes() == [1]
  })
}

type ShortWait = Int where 0 <= it <= 2

data Restart { after_hours: ShortWait, has_cor: Bool, has_dewi: Bool }

// Returns the reason that `gaps` gives for each hour of a role from noon to midnight, or "".
fn reasons_by_hour(role: Str) -> List<Text> {
  var reasons = List.filled(12, Text(""))
  label = "Uncovered: {role} "
  for text in lines_starting(ask("anna", "gaps 2027-03-01T12:00 00:00"), [label]) {
    gap = text.trim_prefix(label)
    [_, from, _, _, to, ..] = gap.words().list() else panic("a gap has a start and an end")
    noon = calendar.parse_time("2027-03-01T12:00")
    for minute in calendar.parse_time(from)..calendar.parse_time(to) by 60 {
      reasons[(minute - noon) / 60].add(gap.cut_text(", ").1 else "")
    }
  }

  reasons
}

test "whoever leaves or comes back, an hour is covered just if its midwife is there and rested" (
  restarts: List<Restart>,
) {
  set_time_limit(120s)
  with_server(() => {
    sign_in_all(everyone)
    run("planner", ["plan dewi first 12:00 00:00", "plan cor backup 12:00 00:00"])
    run("dewi", ["report 01:00 05:00"])

    // For each hour from noon, the midwives that the latest start until then was without.
    var hour = 0, left = List.filled(12, List<Text>())
    for drawn in restarts.first_items(5) {
      hour += drawn.after_hours
      var names = List<Text>()
      if not drawn.has_cor { names.push("cor") }
      if not drawn.has_dewi { names.push("dewi") }
      for later in hour..12 { left[later] = names }

      set_clock("2027-03-01T{12 + hour}:00")
      restart(without: names)
    }

    for (role, name, rested_from) in [("first call", "dewi", 5), ("backup", "cor", 0)] {
      for at, reason in reasons_by_hour(role) {
        if left[at].has(name) {
          expect reason == "{name} has left."
        } else {
          expect reason == if at < rested_from { "{name} is recovering." } else { "" }
        }
      }
    }
  })
}
