// The real server, when the power, the disk or a connection fails.
import server/scenarios { close, power_loss, set_disk_fault, start, wait, write_bytes }
import ./main { with_server }
import ./replies { lines_starting }
import ./scenes {
  ask, everyone, first_call, open_practice, receive, restart, run, send, set_clock, sign_in,
  sign_in_all, sign_in_on, status_of,
}

with scenarios

// ## After a reply

test "reported work survives a power failure" {
  with_server(() => {
    _ = sign_in("anna")
    _ = send("anna", "report 2027-03-01T01:00 2027-03-01T02:30")
    power_loss()
    start([])
    _ = sign_in("anna")
    expect send("anna", "report 2027-03-01T02:00 2027-03-01T05:00").contains("recovering until")
  })
}

fn roster_gaps_and_swaps() -> List<Text> {
  ["roster 12:00 20:00", "gaps 12:00 20:00", "swaps"].map(query => ask("dewi", query))
}

test "each kind of change that was answered with OK survives a power failure" {
  with_server(() => {
    open_practice()
    changes: List<(Str, List<Str>)> = [
      ("planner", ["plan cor backup 12:00 20:00"]),
      ("planner", ["unplan cor backup 18:00 20:00"]),
      ("anna", ["swap", "give bea first 12:00 13:00", "take backup 16:00 17:00", "propose"]),
      ("bea", ["confirm 1"]),
      ("cor", ["confirm 1"]),
      ("bea", ["swap", "give anna first 14:00 15:00", "propose"]),
      ("anna", ["decline 2"]),
      ("cor", ["report 01:00 06:00"]),
      ("cor", ["unreport 05:00 06:00"]),
      ("bea", ["away 12:00 15:00"]),
      ("planner", ["unaway bea 14:00 15:00"]),
    ]
    for (user, lines) in changes {
      before = roster_gaps_and_swaps()
      run(user, lines)
      confirmed = roster_gaps_and_swaps()
      expect confirmed != before

      power_loss()
      restart()
      expect roster_gaps_and_swaps() == confirmed
    }
  })
}

test "time away joins up, can be taken back in part, and survives a power failure" {
  with_server(() => {
    set_clock("2030-03-04T12:00")
    sign_in_all(everyone)
    expect send("bea", "away 2030-03-05 2030-03-06")
      == "OK bea is away Tue 2030-03-05T00:00 to Wed 2030-03-06T00:00 (24h)."
    run("bea", ["away 2030-03-06 2030-03-08"])
    expect send("bea", "unaway 2030-03-06T08:00 20:00")
      == "OK bea isn't away Wed 2030-03-06T08:00 to Wed 2030-03-06T20:00 (12h)."
    expect send("bea", "unaway 2030-03-06T08:00 20:00") == "ERR time: bea isn't away then."
    for name in everyone { expect receive(name) == "" }

    power_loss()
    restart()
    expect send("cor", "aways") == """
      Away: bea Tue 2030-03-05T00:00 to Wed 2030-03-06T08:00 (32h)
      Away: bea Wed 2030-03-06T20:00 to Fri 2030-03-08T00:00 (28h)
      OK 2 listed.
      """
  })
}

test "a withdrawal survives a power failure, and so does the need to read what's left" {
  with_server(() => {
    set_clock("2030-03-04T12:00")
    sign_in_all(everyone)
    run("planner", [
      "plan anna first 2030-03-05T08:00 08:00",
      "plan cor backup 2030-03-05T08:00 08:00",
      "plan dewi first 2030-03-07T08:00 08:00",
      "plan anna backup 2030-03-07T08:00 08:00",
    ])
    run("anna", [
      "swap",
      "give cor backup 2030-03-07T08:00 08:00",
      "give bea first 2030-03-05T08:00 20:00",
      "give dewi first 2030-03-05T20:00 08:00",
      "propose",
    ])
    run("bea", ["show 1", "confirm 1"])
    for name in everyone { _ = receive(name) }

    expect send("anna", "withdraw 1 1") == "OK Swap 1 is waiting for bea, dewi."
    notice = "* Mon 2030-03-04T12:00 anna withdrew a part of swap 1: anna -> cor: backup Thu 2030-03-07T08:00 to Fri 2030-03-08T08:00 (24h)."
    expect receive("bea")
      == "{notice} Your confirmation no longer counts. Type: show 1, then confirm 1"
    for name in ["cor", "dewi"] { expect receive(name) == "{notice} Type: show 1" }
    for name in ["anna", "planner"] { expect receive(name) == "" }

    power_loss()
    restart()
    expect status_of("bea", "confirm 1").starts_with("ERR swap: A part of that swap was withdrawn")
    shown = ask("bea", "show 1")
    expect lines_starting(shown, ["Part"]).join("\n") == """
      Part 1: anna -> bea: first call Tue 2030-03-05T08:00 to Tue 2030-03-05T20:00 (12h)
      Part 2: anna -> dewi: first call Tue 2030-03-05T20:00 to Wed 2030-03-06T08:00 (12h)
      """
    expect shown.ends_with("OK Swap 1 by anna is waiting for bea, dewi.")
    expect status_of("bea", "confirm 1") == "OK Swap 1 is waiting for dewi."
  })
}

// ## Before a reply

test "a line that's cut off by a lost connection isn't acted on" {
  with_server(() => {
    open_practice()
    run("anna", ["swap", "give cor first 12:00 14:00", "propose"])
    _ = write_bytes("cor", "confirm 1", 100ms)  // She may have been typing 12.
    close("cor")
    wait(10s)
    expect first_call() == "anna bea"
  })
}

test "a confirmation that outlasts its connection shows only once it's on disk, and then whole" {
  with_server(() => {
    open_practice()
    run("anna", ["swap", "give bea first 12:00 14:00", "take first 14:00 16:00", "propose"])
    set_disk_fault(:slow(2s))
    expect not write_bytes("bea", "confirm 1\n", 100ms).bytes().contains("OK")
    close("bea")
    expect first_call() == "anna bea"
    wait(10s)
    expect first_call() == "bea anna"
  })
}

test "a draft that can't be saved is kept for another try" {
  with_server(() => {
    open_practice()
    run("anna", ["swap", "give cor first 12:00 14:00"])
    set_disk_fault(:full)
    expect status_of("anna", "propose").starts_with("ERR unsaved")
    set_disk_fault(:ok)
    expect status_of("anna", "propose") == "OK Swap 1 is waiting for cor."
  })
}

// This runs many times, with a crash, a power loss or a bad disk at each step in turn.
test "whatever fails, a swap happens whole or not at all, and one that was confirmed is kept" {
  with_server(() => {
    open_practice()
    run("anna", ["swap", "give bea first 12:00 14:00", "take first 14:00 16:00", "propose"])
    reply = simulate(() => status_of("bea", "confirm 1"))

    // A save may still be on its way to a slow disk, and mustn't land between the reads of `seen`.
    at_once = first_call()
    wait(10s)
    seen = (first_call(), status_of("reader", "show 1"))
    was_saved = seen == ("bea anna", "OK Swap 1 by anna has taken effect.")
    was_dropped = seen == ("anna bea", "OK Swap 1 by anna is waiting for bea.")
    expect was_saved or (was_dropped and not reply.starts_with("OK"))
    expect at_once == seen.0 or (at_once == "anna bea" and not reply.starts_with("OK"))
  })
}

test "whatever fails, a withdrawal is saved with its notice and its last check or not at all" {
  with_server(() => {
    open_practice()
    run("planner", ["unplan bea first 14:00 16:00"])
    run("anna", ["swap", "give dewi first 12:00 14:00", "take first 14:00 16:00", "propose"])
    reply = simulate(() => status_of("anna", "withdraw 1 1"))
    wait(10s)
    notices = sign_in_on("phone", "dewi") + receive("phone")
    shown = ask("phone", "show 1")
    seen = (first_call(), shown.count("Part "), notices.count("anna withdrew a part"))
    was_saved = seen == ("anna", 1, 1) and shown.ends_with("has taken effect.")
    was_dropped = seen == ("anna (nobody)", 2, 0) and shown.ends_with("is waiting for dewi.")
    expect was_saved or (was_dropped and not reply.starts_with("OK"))
  })
}

test "whatever fails, time away is saved with its warning or not at all, and is kept if answered" {
  with_server(() => {
    open_practice()
    reply = simulate(() => status_of("anna", "away 12:00 14:00"))
    wait(10s)
    notices = sign_in_on("reader", "dewi") + receive("reader")
    was_saved = ask("reader", "gaps 12:00 14:00").contains("(2h), anna is away.")
    expect notices.count("anna is away, so 2h of her duty is uncovered") == Int(was_saved)
    expect was_saved or not reply.starts_with("OK")
  })
}
