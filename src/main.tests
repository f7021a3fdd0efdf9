// The real server on an ordinary day. See also restarts.tests, races.tests and failures.tests.
import server/scenarios {
  checkpoint, move_clock, power_loss, send_sigterm, start, wait, write_bytes,
}
import ./scenes {
  ask, everyone, first_call, open_practice, receive, run, send, set_clock, settings_for, sign_in,
  sign_in_all, sign_in_on, status_of, token_of, warnings_for,
}

with scenarios

// Runs the real main on a simulated network, disk and clock. The scene begins on Monday 2027-03-01
// at 10:00, Dutch time.
pub fn with_server(flags: [Text] = [], scene: fn()) {
  settings = settings_for(flags)
  scenarios.run(main, settings: settings.map(setting => setting[..]), scene)
}

// ## Consoles

test "only a right token gets past the first line" {
  with_server(() => {
    expect sign_in("anna").contains("OK Hello, anna.")
    for line in ["login wrong", "login", "report 2027-02-01 2027-02-02"] {
      reply = write_bytes(line, "{line}\nlogin {token_of("anna")}\n", 1s)
      expect reply.bytes().contains("ERR login") and not reply.bytes().contains("Hello")
      expect reply.is_closed()
    }
  })
}

test "a typo leaves the console open, and quit or a line that's too long closes it" {
  with_server(() => {
    sign_in_all(["anna", "bea"])
    expect send("anna", "reprot").starts_with("ERR usage")
    reply = write_bytes("anna", "\r\nquit\r\n", 1s)
    expect reply.bytes() == "OK Goodbye.\n" and reply.is_closed()
    expect send("bea", "x".repeat(2_000)) == "ERR closed: That line is too long."
  })
}

test "a shutdown doesn't wait for an idle client" {
  with_server(() => {
    _ = sign_in("anna")
    since = checkpoint()
    send_sigterm()
    expect since.exit_codes() == [0]
    elapsed_ms = checkpoint().at - since.at
    expect elapsed_ms < 1000
  })
}

test "a notice arrives unasked, and again at each sign-in until it's cleared" {
  with_server(() => {
    open_practice()
    run("anna", ["swap", "give cor first 12:00 14:00", "propose"])
    notice = "* Mon 2027-03-01T10:00 Swap 1 by anna needs your answer. Type: show 1"
    expect receive("cor") == notice

    power_loss()
    start([])
    expect sign_in("cor").ends_with(notice)
    expect send("cor", "clear") == "OK 1 cleared."
    expect not sign_in_on("phone", "cor").contains("*")
  })
}

// ## Whole jobs

test "the practice sets its own rest rules" {
  with_server(["--max-stretch", "12"], () => {
    _ = sign_in("planner")
    expect send("planner", "rules").starts_with("A stretch of duty lasts at most 12h")
    expect send("planner", "plan anna first 11:00 23:01").starts_with("ERR rest")
    expect send("planner", "plan anna first 11:00 23:00").starts_with("OK")
  })
}

test "a long night ends in a replacement" {
  with_server(() => {
    open_practice()
    expect send("anna", "report 01:00 06:00").contains("Choice 1: cor")
    expect receive("dewi").contains("anna had a long night, so 2h of her duty is uncovered.")
    run("anna", ["pick cor", "propose"])
    run("cor", ["confirm 1"])
    expect receive("anna").ends_with("Swap 1 has taken effect.")
    expect first_call() == "cor bea"
  })
}

test "a second call-out and a day's work only add to the hours that a long night leaves uncovered" {
  with_server(() => {
    set_clock("2030-03-05T00:00")
    sign_in_all(everyone)
    run("planner", ["plan anna first now 2030-03-06T12:00", "plan cor backup now 2030-03-06T12:00"])
    request = "gaps 2030-03-05 2030-03-06T12:00"

    set_clock("2030-03-05T04:00")
    expect ask("anna", "report 00:00 04:00").contains("recovering until Tue 2030-03-05T16:00.")
    set_clock("2030-03-05T07:50")
    expect ask("anna", "report 07:40 07:50").contains("recovering until Tue 2030-03-05T19:50.")
    after_night = ask("anna", request)
    expect after_night == """
      Uncovered: first call Tue 2030-03-05T04:00 to Tue 2030-03-05T19:50 (15h50m), anna is recovering.
      OK Uncovered minutes: first call 950, backup 0.
      """

    set_clock("2030-03-05T17:50")
    reply = ask("anna", "report 08:00 17:50")
    expect reply.contains("recovering until Wed 2030-03-06T05:40.") and reply.contains("Choice 1")
    for name in ["bea", "cor", "dewi", "planner"] {
      expect warnings_for(name).last()
        == "anna had a long night, so 11h50m of her duty is uncovered. Type: gaps"
    }

    expect ask("anna", request) == """
      Uncovered: first call Tue 2030-03-05T04:00 to Wed 2030-03-06T05:40 (25h40m), anna is recovering.
      OK Uncovered minutes: first call 1540, backup 0.
      """
    run("anna", ["unreport 08:00 17:50"])
    expect ask("anna", request) == after_night
  })
}

test "a swap that isn't agreed in time lapses by itself, and stays so if the clock goes back" {
  with_server(() => {
    open_practice()
    run("anna", ["swap", "give cor first 12:00 14:00", "propose"])
    run("bea", ["swap", "give cor first 14:00 16:00", "propose"])
    move_clock(121m)
    wait(31s)
    for name in ["anna", "cor"] {
      expect receive(name).ends_with("Swap 1 lapsed, as it wasn't agreed in time.")
    }

    move_clock(-1h)
    expect status_of("cor", "confirm 1").starts_with("ERR swap: That swap lapsed")
    expect status_of("cor", "confirm 2") == "OK Swap 2 has taken effect."
  })
}
