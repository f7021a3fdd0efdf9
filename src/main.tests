// These tests run the real main on a simulated network, disk and clock. Each begins on Monday
// 2027-03-01 at 10:00, Dutch time.
import tasks
import server/scenarios {
  checkpoint, close, move_clock, power_loss, send_sigterm, set_disk_fault, start, wait, write_bytes,
}
import ./calendar
import ./replies { lines_not_starting, lines_starting }
import ./scenes {
  ask, everyone, first_call, open_practice, receive, restart, run, send, set_clock, settings_for,
  sign_in, sign_in_all, sign_in_on, status_of, token_of, warnings_for,
}

with scenarios

pub fn with_server(flags: [Text] = [], scene: fn()) {
  settings = settings_for(flags)
  scenarios.run(main, settings: settings.map(setting => setting[..]), scene)
}

test "only a right token gets past the first line" {
  with_server(() => {
    expect sign_in("anna").contains("OK Hello, anna.")
    for line in ["login wrong", "login", "report 2027-02-01 2027-02-02"] {
      reply = write_bytes(line, "{line}\nlogin {token_of("anna")}\n", 1s)
      expect reply.bytes().contains("ERR login") and not reply.bytes().contains("Hello")
      expect reply.is_closed()
    }
  })
}

test "a typo leaves the console open, and quit or a line that's too long closes it" {
  with_server(() => {
    sign_in_all(["anna", "bea"])
    expect send("anna", "reprot").starts_with("ERR usage")
    reply = write_bytes("anna", "\r\nquit\r\n", 1s)
    expect reply.bytes() == "OK Goodbye.\n" and reply.is_closed()
    expect send("bea", "x".repeat(2_000)) == "ERR closed: That line is too long."
  })
}

test "reported work survives a power failure" {
  with_server(() => {
    _ = sign_in("anna")
    _ = send("anna", "report 2027-03-01T01:00 2027-03-01T02:30")
    power_loss()
    start([])
    _ = sign_in("anna")
    expect send("anna", "report 2027-03-01T02:00 2027-03-01T05:00").contains("recovering until")
  })
}

fn roster_gaps_and_swaps() -> List<Text> {
  ["roster 12:00 20:00", "gaps 12:00 20:00", "swaps"].map(query => ask("dewi", query))
}

test "each kind of change that was answered with OK survives a power failure" {
  with_server(() => {
    open_practice()
    changes: List<(Str, List<Str>)> = [
      ("planner", ["plan cor backup 12:00 20:00"]),
      ("planner", ["unplan cor backup 18:00 20:00"]),
      ("anna", ["swap", "give bea first 12:00 13:00", "take backup 16:00 17:00", "propose"]),
      ("bea", ["confirm 1"]),
      ("cor", ["confirm 1"]),
      ("bea", ["swap", "give anna first 14:00 15:00", "propose"]),
      ("anna", ["decline 2"]),
      ("cor", ["report 01:00 06:00"]),
      ("cor", ["unreport 05:00 06:00"]),
      ("bea", ["away 12:00 15:00"]),
      ("planner", ["unaway bea 14:00 15:00"]),
    ]
    for (user, lines) in changes {
      before = roster_gaps_and_swaps()
      run(user, lines)
      confirmed = roster_gaps_and_swaps()
      expect confirmed != before

      power_loss()
      restart()
      expect roster_gaps_and_swaps() == confirmed
    }
  })
}

test "a shutdown doesn't wait for an idle client" {
  with_server(() => {
    _ = sign_in("anna")
    since = checkpoint()
    send_sigterm()
    expect since.exit_codes() == [0]
    elapsed_ms = checkpoint().at - since.at
    expect elapsed_ms < 1000
  })
}

test "the practice sets its own rest rules" {
  with_server(["--max-stretch", "12"], () => {
    _ = sign_in("planner")
    expect send("planner", "rules").starts_with("A stretch of duty lasts at most 12h")
    expect send("planner", "plan anna first 11:00 23:01").starts_with("ERR rest")
    expect send("planner", "plan anna first 11:00 23:00").starts_with("OK")
  })
}

test "a longer recovery applies to a night that's already reported" {
  with_server(() => {
    open_practice()
    run("planner", ["plan bea first 18:00 20:00"])
    run("cor", ["report 01:00 05:00", "swap", "take first 18:00 20:00", "propose"])
    restart(["--recovery", "24"])
    expect status_of("bea", "confirm 1").contains("failed its last check: cor is recovering")
  })
}

test "everyone is told once if a new setting leaves hours uncovered" {
  with_server(() => {
    open_practice()
    run("anna", ["report 02:00 05:00"])
    for _ in 0..2 { restart(["--long-night", "3"]) }

    for name in ["anna", "bea", "planner"] {
      notices = sign_in_on("{name}'s phone", name)
      expect notices.count("anna had a long night, so 2h of her duty is uncovered.") == 1
    }
  })
}

test "whatever fails as new settings are applied, the line never answers by the old ones" {
  with_server(() => {
    open_practice()
    run("anna", ["report 02:00 05:00"])
    simulate(() => start(settings_for(["--long-night", "3"])))
    _ = sign_in("dewi")
    expect send("dewi", "gaps 12:00 14:00").contains("(2h), anna is recovering.")
  })
}

test "on a full disk, the line starts with the same settings, but not with ones that it can't apply" {
  with_server(() => {
    open_practice()
    run("anna", ["report 02:00 05:00"])
    set_disk_fault(:full)
    restart()
    expect first_call() == "anna bea"

    send_sigterm()
    since = checkpoint()
    start(settings_for(["--long-night", "3"]))
    expect since.exit_codes() == [1]
  })
}

type FewHours = Int where 1 <= it <= 6
type ManyHours = Int where 1 <= it <= 30

data Settings { long_night: FewHours, recovery: ManyHours }

fn Settings.flags(self) -> List<Text> {
  ["--long-night", "{@long_night}", "--recovery", "{@recovery}"]
}

// Returns the day's gaps and Anna's recovery dialogue.
fn after_her_night() -> List<Text> {
  ["gaps now 10:00", "recover"].map(request => ask("anna", request))
}

test "the line answers by today's settings, whatever they were when the work was reported" (
  earlier: Settings,
  today: Settings,
  hours_worked: FewHours,
) {
  set_time_limit(120s)
  reports = [("anna", "0{8 - hours_worked}:00 08:00"), ("cor", "02:00 05:00")]
  with_server(earlier.flags(), () => {
    sign_in_all(everyone)
    run("planner", ["plan anna first 12:00 09:00"])
    for (name, work) in reports { run(name, ["report {work}"]) }

    restart(today.flags())
    seen = after_her_night()
    for (name, work) in reports { run(name, ["unreport {work}", "report {work}"]) }

    expect seen == after_her_night()
  })
}

const her_gaps = "gaps 2030-03-05T08:00 08:00"

// Dewi is first call for a day, and leaves four hours into it.
fn dewi_leaves() {
  set_clock("2030-03-05T08:00")
  _ = sign_in("planner")
  run("planner", ["plan dewi first 08:00 08:00", "plan cor backup 08:00 08:00"])
  set_clock("2030-03-05T12:00")
  restart(without: ["dewi"])
}

test "the duty of a midwife who has left is uncovered until she's back, and everyone is told once" {
  with_server(() => {
    dewi_leaves()
    for is_second_start in [false, true] {
      if is_second_start {
        set_clock("2030-03-05T14:00")
        restart(without: ["dewi"])
      }

      expect ask("anna", her_gaps) == """
        Uncovered: first call Tue 2030-03-05T12:00 to Wed 2030-03-06T08:00 (20h), dewi has left.
        OK Uncovered minutes: first call 1200, backup 0.
        """
      expect ask("anna", "roster 2030-03-05T08:00 08:00") == """
        first  Tue 2030-03-05T08:00 to Wed 2030-03-06T08:00 (24h) dewi
        backup Tue 2030-03-05T08:00 to Wed 2030-03-06T08:00 (24h) cor
        OK Uncovered minutes: first call 1200, backup 0.
        """
      for name in ["anna", "bea", "cor", "planner"] {
        expect warnings_for(name) == [
          "dewi has left, so 20h of her duty is uncovered. Type: gaps 2030-03-05T12:00 2030-03-06T08:00",
        ]
      }
    }

    set_clock("2030-03-05T15:00")
    restart()
    expect ask("anna", her_gaps) == """
      Uncovered: first call Tue 2030-03-05T12:00 to Tue 2030-03-05T15:00 (3h), dewi has left.
      OK Uncovered minutes: first call 180, backup 0.
      """
  })
}

test "the hours of a midwife who has left can be taken once the planner has freed them" {
  with_server(() => {
    dewi_leaves()
    set_clock("2030-03-05T15:00")
    run("anna", ["swap"])
    expect ask("anna", "take first 18:00 08:00")
      == "ERR who: dewi has left the practice. Ask the planner to unplan her hours."
    expect ask("anna", "swap").starts_with("OK The draft is empty.")

    run("planner", ["unplan dewi first 18:00 08:00"])
    run("anna", ["take first 18:00 08:00"])
    expect ask("anna", "propose") == "OK Swap 1 has taken effect."
    expect ask("anna", her_gaps) == """
      Uncovered: first call Tue 2030-03-05T12:00 to Tue 2030-03-05T18:00 (6h), dewi has left.
      OK Uncovered minutes: first call 360, backup 0.
      """
  })
}

test "whatever fails as a midwife leaves, she doesn't count as cover, and the warning comes once" {
  with_server(() => {
    open_practice()
    simulate(() => start(settings_for(without: ["anna", "cor"])))
    _ = sign_in("dewi")
    expect ask("dewi", "gaps 12:00 14:00").contains("(2h), anna has left.")
    expect warnings_for("bea") == [
      "anna has left, so 2h of her duty is uncovered. Type: gaps 2027-03-01T12:00 2027-03-01T14:00",
    ]
  })
}

test "on a full disk, the line starts without a midwife only if it has saved that she left" {
  with_server(() => {
    open_practice()
    restart(without: ["anna"])
    set_disk_fault(:full)
    restart(without: ["anna"])
    expect ask("dewi", "gaps 12:00 14:00").contains("(2h), anna has left.")

    send_sigterm()
    since = checkpoint()
    start(settings_for(without: each(List<Text>(), ["anna", "bea", "cor"])))
    expect since.exit_codes() == [1]
  })
}

type ShortWait = Int where 0 <= it <= 2

data Restart { after_hours: ShortWait, has_cor: Bool, has_dewi: Bool }

// Returns the reason that `gaps` gives for each hour of a role from noon to midnight, or "".
fn reasons_by_hour(role: Str) -> List<Text> {
  var reasons = List.filled(12, Text(""))
  label = "Uncovered: {role} "
  for text in lines_starting(ask("anna", "gaps 2027-03-01T12:00 00:00"), [label]) {
    gap = text.trim_prefix(label)
    [_, from, _, _, to, ..] = gap.words().list() else panic("a gap has a start and an end")
    noon = calendar.parse_time("2027-03-01T12:00")
    for minute in calendar.parse_time(from)..calendar.parse_time(to) by 60 {
      reasons[(minute - noon) / 60].add(gap.cut_text(", ").1 else "")
    }
  }

  reasons
}

test "whoever leaves or comes back, an hour is covered just if its midwife is there and rested" (
  restarts: List<Restart>,
) {
  set_time_limit(120s)
  with_server(() => {
    sign_in_all(everyone)
    run("planner", ["plan dewi first 12:00 00:00", "plan cor backup 12:00 00:00"])
    run("dewi", ["report 01:00 05:00"])

    // For each hour from noon, the midwives that the latest start until then was without.
    var hour = 0, gone = List.filled(12, List<Text>())
    for drawn in restarts.first_items(5) {
      hour += drawn.after_hours
      var names = List<Text>()
      if not drawn.has_cor { names.push("cor") }
      if not drawn.has_dewi { names.push("dewi") }
      for later in hour..12 { gone[later] = names }

      set_clock("2027-03-01T{12 + hour}:00")
      restart(without: names)
    }

    for (role, name, rested_from) in [("first call", "dewi", 5), ("backup", "cor", 0)] {
      for at, reason in reasons_by_hour(role) {
        if gone[at].has(name) {
          expect reason == "{name} has left."
        } else {
          expect reason == if at < rested_from { "{name} is recovering." } else { "" }
        }
      }
    }
  })
}

test "of two colleagues who accept the same hours at once, one gets them" {
  with_server(() => {
    open_practice()
    for name in ["cor", "dewi"] {
      run("anna", ["swap", "give {name} first 12:00 14:00", "propose"])
    }

    (cor, dewi) = simulate(
      only: [],
      () => tasks.all(() => status_of("cor", "confirm 1"), () => status_of("dewi", "confirm 2")),
    )
    expect cor.starts_with("OK") != dewi.starts_with("OK")
    expect first_call() == if cor.starts_with("OK") { "cor bea" } else { "dewi bea" }
  })
}

test "a confirmation can't cross with a decline, or with a plan for the other role" {
  with_server(() => {
    open_practice()
    run("anna", ["swap", "give cor first 12:00 14:00", "propose"])
    (rival, request) = each(("anna", "decline 1"), ("planner", "plan cor backup 13:00 15:00"))
    (cor, other) = simulate(
      only: [],
      () => tasks.all(() => status_of("cor", "confirm 1"), () => status_of(rival, request)),
    )
    expect cor.starts_with("OK") != other.starts_with("OK")
    expect first_call() == if cor.starts_with("OK") { "cor bea" } else { "anna bea" }
  })
}

test "of two swaps that are too much for a midwife together, one takes effect" {
  with_server(["--max-stretch", "3"], () => {
    open_practice()
    run("cor", ["swap", "take first 12:00 14:00", "propose"])
    run("cor", ["swap", "take first 14:00 16:00", "propose"])
    (anna, bea) = simulate(
      only: [],
      () => tasks.all(() => status_of("anna", "confirm 1"), () => status_of("bea", "confirm 2")),
    )
    expect anna.starts_with("OK") != bea.starts_with("OK")
    expect (anna + bea).contains("failed its last check: cor would get no rest")
    expect first_call() == if anna.starts_with("OK") { "cor bea" } else { "anna cor" }
  })
}

test "if a long night crosses with the last confirmation, the swap fails or the gap is reported" {
  with_server(() => {
    open_practice()
    run("cor", ["swap", "take first 12:00 14:00", "propose"])
    (anna, cor) = simulate(
      only: [],
      () => tasks.all(
        () => status_of("anna", "confirm 1"),
        () => status_of("cor", "report 01:00 06:00"),
      ),
    )
    has_swapped = anna.starts_with("OK")
    expect cor.starts_with("OK") and (has_swapped or anna.contains("cor is recovering"))
    expect first_call() == if has_swapped { "cor bea" } else { "anna bea" }
    expect receive("bea").contains("2h of her duty is uncovered") == has_swapped
    expect send("bea", "gaps 12:00 14:00").contains("(2h), cor is recovering.") == has_swapped
  })
}

test "of two reports at once, the later lists their overlap and warns of what they add up to" {
  with_server(["--max-week", "4"], () => {
    open_practice()
    _ = sign_in_on("phone", "anna")
    (desk, phone) = simulate(
      only: [],
      () => tasks.all(
        () => ask("anna", "report 07:00 09:00"),
        () => ask("phone", "report 08:00 10:00"),
      ),
    )
    news = """
      You had already reported Mon 2027-03-01T08:00 to Mon 2027-03-01T09:00 (1h).
      Warning: anna would have 5h in the 7 days from Mon 2027-03-01T07:00, and the limit is 4h.
      """
    expect desk.contains(news) != phone.contains(news)
    expect desk.lines().size + phone.lines().size == 6
  })
}

// This runs many times, with a crash, a power loss or a bad disk at each step in turn.
test "whatever fails, a swap happens whole or not at all, and one that was confirmed is kept" {
  with_server(() => {
    open_practice()
    run("anna", ["swap", "give bea first 12:00 14:00", "take first 14:00 16:00", "propose"])
    reply = simulate(() => status_of("bea", "confirm 1"))

    // A save may still be on its way to a slow disk, and mustn't land between the reads of `seen`.
    at_once = first_call()
    wait(10s)
    seen = (first_call(), status_of("reader", "show 1"))
    was_saved = seen == ("bea anna", "OK Swap 1 by anna has taken effect.")
    was_dropped = seen == ("anna bea", "OK Swap 1 by anna is waiting for bea.")
    expect was_saved or (was_dropped and not reply.starts_with("OK"))
    expect at_once == seen.0 or (at_once == "anna bea" and not reply.starts_with("OK"))
  })
}

test "a confirmation that outlasts its connection shows only once it's on disk, and then whole" {
  with_server(() => {
    open_practice()
    run("anna", ["swap", "give bea first 12:00 14:00", "take first 14:00 16:00", "propose"])
    set_disk_fault(:slow(2s))
    expect not write_bytes("bea", "confirm 1\n", 100ms).bytes().contains("OK")
    close("bea")
    expect first_call() == "anna bea"
    wait(10s)
    expect first_call() == "bea anna"
  })
}

test "a line that's cut off by a lost connection isn't acted on" {
  with_server(() => {
    open_practice()
    run("anna", ["swap", "give cor first 12:00 14:00", "propose"])
    _ = write_bytes("cor", "confirm 1", 100ms)  // She may have been typing 12.
    close("cor")
    wait(10s)
    expect first_call() == "anna bea"
  })
}

test "a draft that can't be saved is kept for another try" {
  with_server(() => {
    open_practice()
    run("anna", ["swap", "give cor first 12:00 14:00"])
    set_disk_fault(:full)
    expect status_of("anna", "propose").starts_with("ERR unsaved")
    set_disk_fault(:ok)
    expect status_of("anna", "propose") == "OK Swap 1 is waiting for cor."
  })
}

test "a notice arrives unasked, and again at each sign-in until it's cleared" {
  with_server(() => {
    open_practice()
    run("anna", ["swap", "give cor first 12:00 14:00", "propose"])
    notice = "* Mon 2027-03-01T10:00 Swap 1 by anna needs your answer. Type: show 1"
    expect receive("cor") == notice

    power_loss()
    start([])
    expect sign_in("cor").ends_with(notice)
    expect send("cor", "clear") == "OK 1 cleared."
    expect not sign_in_on("phone", "cor").contains("*")
  })
}

test "a long night ends in a replacement" {
  with_server(() => {
    open_practice()
    expect send("anna", "report 01:00 06:00").contains("Choice 1: cor")
    expect receive("dewi").contains("anna had a long night, so 2h of her duty is uncovered.")
    run("anna", ["pick cor", "propose"])
    run("cor", ["confirm 1"])
    expect receive("anna").ends_with("Swap 1 has taken effect.")
    expect first_call() == "cor bea"
  })
}

test "a second call-out and a day's work only add to the hours that a long night leaves uncovered" {
  with_server(() => {
    set_clock("2030-03-05T00:00")
    sign_in_all(everyone)
    run("planner", ["plan anna first now 2030-03-06T12:00", "plan cor backup now 2030-03-06T12:00"])
    request = "gaps 2030-03-05 2030-03-06T12:00"

    set_clock("2030-03-05T04:00")
    expect ask("anna", "report 00:00 04:00").contains("recovering until Tue 2030-03-05T16:00.")
    set_clock("2030-03-05T07:50")
    expect ask("anna", "report 07:40 07:50").contains("recovering until Tue 2030-03-05T19:50.")
    after_night = ask("anna", request)
    expect after_night == """
      Uncovered: first call Tue 2030-03-05T04:00 to Tue 2030-03-05T19:50 (15h50m), anna is recovering.
      OK Uncovered minutes: first call 950, backup 0.
      """

    set_clock("2030-03-05T17:50")
    reply = ask("anna", "report 08:00 17:50")
    expect reply.contains("recovering until Wed 2030-03-06T05:40.") and reply.contains("Choice 1")
    for name in ["bea", "cor", "dewi", "planner"] {
      expect warnings_for(name).last()
        == "anna had a long night, so 11h50m of her duty is uncovered. Type: gaps"
    }

    expect ask("anna", request) == """
      Uncovered: first call Tue 2030-03-05T04:00 to Wed 2030-03-06T05:40 (25h40m), anna is recovering.
      OK Uncovered minutes: first call 1540, backup 0.
      """
    run("anna", ["unreport 08:00 17:50"])
    expect ask("anna", request) == after_night
  })
}

test "a swap that isn't agreed in time lapses by itself, and stays so if the clock goes back" {
  with_server(() => {
    open_practice()
    run("anna", ["swap", "give cor first 12:00 14:00", "propose"])
    run("bea", ["swap", "give cor first 14:00 16:00", "propose"])
    move_clock(121m)
    wait(31s)
    for name in ["anna", "cor"] {
      expect receive(name).ends_with("Swap 1 lapsed, as it wasn't agreed in time.")
    }

    move_clock(-1h)
    expect status_of("cor", "confirm 1").starts_with("ERR swap: That swap lapsed")
    expect status_of("cor", "confirm 2") == "OK Swap 2 has taken effect."
  })
}

test "time away joins up, can be taken back in part, and survives a power failure" {
  with_server(() => {
    set_clock("2030-03-04T12:00")
    sign_in_all(everyone)
    expect send("bea", "away 2030-03-05 2030-03-06")
      == "OK bea is away Tue 2030-03-05T00:00 to Wed 2030-03-06T00:00 (24h)."
    run("bea", ["away 2030-03-06 2030-03-08"])
    expect send("bea", "unaway 2030-03-06T08:00 20:00")
      == "OK bea isn't away Wed 2030-03-06T08:00 to Wed 2030-03-06T20:00 (12h)."
    expect send("bea", "unaway 2030-03-06T08:00 20:00") == "ERR time: bea isn't away then."
    for name in everyone { expect receive(name) == "" }

    power_loss()
    restart()
    expect send("cor", "aways") == """
      Away: bea Tue 2030-03-05T00:00 to Wed 2030-03-06T08:00 (32h)
      Away: bea Wed 2030-03-06T20:00 to Fri 2030-03-08T00:00 (28h)
      OK 2 listed.
      """
  })
}

test "if time away crosses with the last confirmation, the swap fails or the gap is reported" {
  with_server(() => {
    open_practice()
    run("cor", ["swap", "take first 12:00 14:00", "propose"])
    (user, request) = each(("cor", "away 13:00 15:00"), ("planner", "away cor 13:00 15:00"))
    (anna, away) = simulate(
      only: [],
      () => tasks.all(() => status_of("anna", "confirm 1"), () => status_of(user, request)),
    )
    has_swapped = anna.starts_with("OK")
    expect away.starts_with("OK") and (has_swapped or anna.contains("cor is away"))
    expect first_call() == if has_swapped { "cor bea" } else { "anna bea" }
    expect receive("bea").contains("cor is away, so 1h of her duty is uncovered") == has_swapped
    expect send("bea", "gaps 12:00 14:00").contains("(1h), cor is away.") == has_swapped
  })
}

test "if she and the planner mark her away at once, both spans are kept and one warning is sent" {
  with_server(() => {
    open_practice()
    _ = simulate(
      only: [],
      () => tasks.all(
        () => run("anna", ["away 11:00 14:00"]),
        () => run("planner", ["away anna 12:00 15:00"]),
      ),
    )
    expect receive("cor").count("anna is away, so 2h of her duty is uncovered") == 1
    expect ask("cor", "aways")
      == "Away: anna Mon 2027-03-01T11:00 to Mon 2027-03-01T15:00 (4h)\nOK 1 listed."
  })
}

test "whatever fails, time away is saved with its warning or not at all, and is kept if answered" {
  with_server(() => {
    open_practice()
    reply = simulate(() => status_of("anna", "away 12:00 14:00"))
    wait(10s)
    notices = sign_in_on("reader", "dewi") + receive("reader")
    was_saved = ask("reader", "gaps 12:00 14:00").contains("(2h), anna is away.")
    expect notices.count("anna is away, so 2h of her duty is uncovered") == Int(was_saved)
    expect was_saved or not reply.starts_with("OK")
  })
}

test "a withdrawal survives a power failure, and so does the need to read what's left" {
  with_server(() => {
    set_clock("2030-03-04T12:00")
    sign_in_all(everyone)
    run("planner", [
      "plan anna first 2030-03-05T08:00 08:00",
      "plan cor backup 2030-03-05T08:00 08:00",
      "plan dewi first 2030-03-07T08:00 08:00",
      "plan anna backup 2030-03-07T08:00 08:00",
    ])
    run("anna", [
      "swap",
      "give cor backup 2030-03-07T08:00 08:00",
      "give bea first 2030-03-05T08:00 20:00",
      "give dewi first 2030-03-05T20:00 08:00",
      "propose",
    ])
    run("bea", ["show 1", "confirm 1"])
    for name in everyone { _ = receive(name) }

    expect send("anna", "withdraw 1 1") == "OK Swap 1 is waiting for bea, dewi."
    notice = "* Mon 2030-03-04T12:00 anna withdrew a part of swap 1: anna -> cor: backup Thu 2030-03-07T08:00 to Fri 2030-03-08T08:00 (24h)."
    expect receive("bea")
      == "{notice} Your confirmation no longer counts. Type: show 1, then confirm 1"
    for name in ["cor", "dewi"] { expect receive(name) == "{notice} Type: show 1" }
    for name in ["anna", "planner"] { expect receive(name) == "" }

    power_loss()
    restart()
    expect status_of("bea", "confirm 1").starts_with("ERR swap: A part of that swap was withdrawn")
    shown = ask("bea", "show 1")
    expect lines_starting(shown, ["Part"]).join("\n") == """
      Part 1: anna -> bea: first call Tue 2030-03-05T08:00 to Tue 2030-03-05T20:00 (12h)
      Part 2: anna -> dewi: first call Tue 2030-03-05T20:00 to Wed 2030-03-06T08:00 (12h)
      """
    expect shown.ends_with("OK Swap 1 by anna is waiting for bea, dewi.")
    expect status_of("bea", "confirm 1") == "OK Swap 1 is waiting for dewi."
  })
}

test "if a confirmation crosses with a withdrawal, she gets the trade that she read or nothing" {
  with_server(() => {
    open_practice()
    run("anna", ["swap", "give bea first 12:00 14:00", "take first 14:00 16:00", "propose"])
    run("bea", ["show 1"])
    (bea, anna) = simulate(
      only: [],
      () => tasks.all(() => status_of("bea", "confirm 1"), () => status_of("anna", "withdraw 1 2")),
    )
    expect bea.starts_with("OK") != anna.starts_with("OK")
    expect first_call() == if bea.starts_with("OK") { "bea anna" } else { "anna bea" }
  })
}

test "of two withdrawals at once, from her phone and her desk, only one takes out a part of two" {
  with_server(() => {
    open_practice()
    run("anna", ["swap", "give cor first 12:00 13:00", "give dewi first 13:00 14:00", "propose"])
    _ = sign_in_on("phone", "anna")
    (desk, phone) = simulate(
      only: [],
      () => tasks.all(
        () => status_of("anna", "withdraw 1 1"),
        () => status_of("phone", "withdraw 1 1"),
      ),
    )
    expect [desk, phone].sorted()
      == ["ERR swap: That's its only part. Type: decline 1", "OK Swap 1 is waiting for dewi."]
  })
}

test "whatever fails, a withdrawal is saved with its notice and its last check or not at all" {
  with_server(() => {
    open_practice()
    run("planner", ["unplan bea first 14:00 16:00"])
    run("anna", ["swap", "give dewi first 12:00 14:00", "take first 14:00 16:00", "propose"])
    reply = simulate(() => status_of("anna", "withdraw 1 1"))
    wait(10s)
    notices = sign_in_on("phone", "dewi") + receive("phone")
    shown = ask("phone", "show 1")
    seen = (first_call(), shown.count("Part "), notices.count("anna withdrew a part"))
    was_saved = seen == ("anna", 1, 1) and shown.ends_with("has taken effect.")
    was_dropped = seen == ("anna (nobody)", 2, 0) and shown.ends_with("is waiting for dewi.")
    expect was_saved or (was_dropped and not reply.starts_with("OK"))
  })
}
