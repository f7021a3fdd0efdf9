// These tests break the rules in `State.rules` on purpose.
import ./hours { Hours, Span }
import ./moves { Move }
import ./rest { Rules }
import ./sample { at_six_in_2027 }

fn is_allowed(before: State, after: State) -> Bool {
  var tx = saved_state.fake_tx("", Moment.epoch())
  saved_state.run_rules(before, after, edit tx)
  tx.broken_rule is none
}

test "a swap that has ended can't be changed" {
  var line = at_six_in_2027([])
  _ = line.run("anna", ["swap", "take first 08:00 09:00", "propose"])
  expect is_allowed(State(), line.state)

  var after = copy line.state
  _ = after.update_swap(1, none, line.now, (swap, _) => swap.lapse())
  expect not is_allowed(line.state, after)
}

fn ten_thousand_spans() -> Hours {
  var spans = Hours()
  for hundred in 0..100 {
    var batch = Hours()
    for i in 100 * hundred..100 * (hundred + 1) {
      batch = batch.union(Span { start: 2 * i, end: 2 * i + 1 }.hours())
    }

    spans = spans.union(batch)
  }

  spans
}

test "a midwife may have 10,000 separate reports, and no more" {
  worked = ten_thousand_spans()
  var after = State()
  after.roster.set_work(Rules {}, "anna", worked)
  expect is_allowed(State(), after)
  after.roster.set_work(Rules {}, "anna", worked.union(Span { start: -2, end: -1 }.hours()))
  expect not is_allowed(State(), after)
}

test "a midwife may have 10,000 separate spans of time away, and no more" {
  away = ten_thousand_spans()
  var after = State()
  after.roster.set_away("anna", away)
  expect is_allowed(State(), after)
  after.roster.set_away("anna", away.union(Span { start: -2, end: -1 }.hours()))
  expect not is_allowed(State(), after)
}

// Anna proposes swaps until she's refused, and does `then` to each. Returns how many she proposed.
fn propose_without_end(edit state: State, then: fn(edit Swap) fails Refusal) -> Int {
  move = Move { role: :first, span: Span { start: 0, end: 1 }, from: none, to: "anna" }
  var proposed = 0
  loop {
    number = state.add_swap(Swap("anna", [move])) catch _ { return proposed }
    _ = state.update_swap(number, "anna", 0, (swap, _) => then(edit swap))
    proposed += 1
  }
}

test "a midwife may propose 10,000 swaps, and reaching that doesn't stop a colleague's" {
  var line = at_six_in_2027([])
  expect propose_without_end(edit line.state, swap => swap.call_off("anna")) == 10_000
  _ = line.run("bea", ["swap", "take first 08:00 09:00"])
  expect line.send("bea", "propose").ends_with("has taken effect.")
}

type Excess = waiting_swaps | lapsed_swaps | reports | time_away | notices

test "whichever quota a midwife uses up, her colleagues can still cover a long night" {
  var line = at_six_in_2027(["bea first 08:00 20:00"])
  match each(Excess.all) {
    :waiting_swaps => _ = propose_without_end(edit line.state, _ => {})
    :lapsed_swaps => _ = propose_without_end(edit line.state, swap => swap.lapse())
    :reports => line.state.roster.set_work(Rules {}, "anna", ten_thousand_spans())
    :time_away => line.state.roster.set_away("anna", ten_thousand_spans())
    :notices => {
      for _ in 0..1_000 { line.state.notices.tell("anna", 0, "more") }
    }
  }

  before = copy line.state
  _ = line.run("bea", ["report 01:00 05:00", "pick cor", "propose"])
  _ = line.run("cor", ["confirm {line.state.swaps.size()}"])
  expect line.send("cor", "gaps 08:00 20:00").contains("first call 0,")
  expect is_allowed(before, line.state)
}
