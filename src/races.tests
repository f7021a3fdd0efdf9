// The real server, with two requests at the same moment.
import tasks
import server/scenarios
import ./main { with_server }
import ./scenes { ask, first_call, open_practice, receive, run, send, sign_in_on, status_of }

with scenarios

// ## Confirmations

test "of two colleagues who accept the same hours at once, one gets them" {
  with_server(() => {
    open_practice()
    for name in ["cor", "dewi"] {
      run("anna", ["swap", "give {name} first 12:00 14:00", "propose"])
    }

    (cor, dewi) = simulate(
      only: [],
      () => tasks.all(() => status_of("cor", "confirm 1"), () => status_of("dewi", "confirm 2")),
    )
    expect cor.starts_with("OK") != dewi.starts_with("OK")
    expect first_call() == if cor.starts_with("OK") { "cor bea" } else { "dewi bea" }
  })
}

test "a confirmation can't cross with a decline, or with a plan for the other role" {
  with_server(() => {
    open_practice()
    run("anna", ["swap", "give cor first 12:00 14:00", "propose"])
    (rival, request) = each(("anna", "decline 1"), ("planner", "plan cor backup 13:00 15:00"))
    (cor, other) = simulate(
      only: [],
      () => tasks.all(() => status_of("cor", "confirm 1"), () => status_of(rival, request)),
    )
    expect cor.starts_with("OK") != other.starts_with("OK")
    expect first_call() == if cor.starts_with("OK") { "cor bea" } else { "anna bea" }
  })
}

test "of two swaps that are too much for a midwife together, one takes effect" {
  with_server(["--max-stretch", "3"], () => {
    open_practice()
    run("cor", ["swap", "take first 12:00 14:00", "propose"])
    run("cor", ["swap", "take first 14:00 16:00", "propose"])
    (anna, bea) = simulate(
      only: [],
      () => tasks.all(() => status_of("anna", "confirm 1"), () => status_of("bea", "confirm 2")),
    )
    expect anna.starts_with("OK") != bea.starts_with("OK")
    expect (anna + bea).contains("failed its last check: cor would get no rest")
    expect first_call() == if anna.starts_with("OK") { "cor bea" } else { "anna cor" }
  })
}

test "if a long night crosses with the last confirmation, the swap fails or the gap is reported" {
  with_server(() => {
    open_practice()
    run("cor", ["swap", "take first 12:00 14:00", "propose"])
    (anna, cor) = simulate(
      only: [],
      () => tasks.all(
        () => status_of("anna", "confirm 1"),
        () => status_of("cor", "report 01:00 06:00"),
      ),
    )
    has_swapped = anna.starts_with("OK")
    expect cor.starts_with("OK") and (has_swapped or anna.contains("cor is recovering"))
    expect first_call() == if has_swapped { "cor bea" } else { "anna bea" }
    expect receive("bea").contains("2h of her duty is uncovered") == has_swapped
    expect send("bea", "gaps 12:00 14:00").contains("(2h), cor is recovering.") == has_swapped
  })
}

test "if time away crosses with the last confirmation, the swap fails or the gap is reported" {
  with_server(() => {
    open_practice()
    run("cor", ["swap", "take first 12:00 14:00", "propose"])
    (user, request) = each(("cor", "away 13:00 15:00"), ("planner", "away cor 13:00 15:00"))
    (anna, away) = simulate(
      only: [],
      () => tasks.all(() => status_of("anna", "confirm 1"), () => status_of(user, request)),
    )
    has_swapped = anna.starts_with("OK")
    expect away.starts_with("OK") and (has_swapped or anna.contains("cor is away"))
    expect first_call() == if has_swapped { "cor bea" } else { "anna bea" }
    expect receive("bea").contains("cor is away, so 1h of her duty is uncovered") == has_swapped
    expect send("bea", "gaps 12:00 14:00").contains("(1h), cor is away.") == has_swapped
  })
}

// ## Withdrawals

test "if a confirmation crosses with a withdrawal, she gets the trade that she read or nothing" {
  with_server(() => {
    open_practice()
    run("anna", ["swap", "give bea first 12:00 14:00", "take first 14:00 16:00", "propose"])
    run("bea", ["show 1"])
    (bea, anna) = simulate(
      only: [],
      () => tasks.all(() => status_of("bea", "confirm 1"), () => status_of("anna", "withdraw 1 2")),
    )
    expect bea.starts_with("OK") != anna.starts_with("OK")
    expect first_call() == if bea.starts_with("OK") { "bea anna" } else { "anna bea" }
  })
}

test "of two withdrawals at once, from her phone and her desk, only one takes out a part of two" {
  with_server(() => {
    open_practice()
    run("anna", ["swap", "give cor first 12:00 13:00", "give dewi first 13:00 14:00", "propose"])
    _ = sign_in_on("phone", "anna")
    (desk, phone) = simulate(
      only: [],
      () => tasks.all(
        () => status_of("anna", "withdraw 1 1"),
        () => status_of("phone", "withdraw 1 1"),
      ),
    )
    expect [desk, phone].sorted()
      == ["ERR swap: That's its only part. Type: decline 1", "OK Swap 1 is waiting for dewi."]
  })
}

// ## Reports and time away

test "of two reports at once, the later lists their overlap and warns of what they add up to" {
  with_server(["--max-week", "4"], () => {
    open_practice()
    _ = sign_in_on("phone", "anna")
    (desk, phone) = simulate(
      only: [],
      () => tasks.all(
        () => ask("anna", "report 07:00 09:00"),
        () => ask("phone", "report 08:00 10:00"),
      ),
    )
    news = """
      You had already reported Mon 2027-03-01T08:00 to Mon 2027-03-01T09:00 (1h).
      Warning: anna would have 5h in the 7 days from Mon 2027-03-01T07:00, and the limit is 4h.
      """
    expect desk.contains(news) != phone.contains(news)
    expect desk.lines().size + phone.lines().size == 6
  })
}

test "if she and the planner mark her away at once, both spans are kept and one warning is sent" {
  with_server(() => {
    open_practice()
    _ = simulate(
      only: [],
      () => tasks.all(
        () => run("anna", ["away 11:00 14:00"]),
        () => run("planner", ["away anna 12:00 15:00"]),
      ),
    )
    expect receive("cor").count("anna is away, so 2h of her duty is uncovered") == 1
    expect ask("cor", "aways")
      == "Away: anna Mon 2027-03-01T11:00 to Mon 2027-03-01T15:00 (4h)\nOK 1 listed."
  })
}
