// A practice for tests, which answers lines as the server does, with no network and no disk.
import ./calendar
import ./commands
import ./dialogue
import ./drafts { Draft }
import ./hours { Minute }
import ./problems { Problem }
import ./protocol { Context, Seen }
import ./queries
import ./refusal { Refusal }
import ./startup
import ./state { State }
import ./team { Name, Practice }

pub data Sample {
  state: State = State.new(),
  drafts: Map<Name, Draft?> = Map(),
  seen: Map<Name, Seen> = Map(),
  now: Minute = calendar.parse_time("2027-03-01T06:00"),  // It's a Monday.
  practice: Practice = Practice { midwives: ["anna", "bea", "cor", "dewi"] },
}

pub fn Sample.send(edit self, user: Name, line: Str) -> Text {
  @respond(user, line) catch e {
    match e {
      Refusal(refusal) => refusal.reply()
      Problem(problem) => problem.refusal().reply()
    }
  }
}

fn Sample.respond(edit self, user: Name, line: Str) -> Text {
  edit seen = @seen.get_or_insert(user, Seen {})
  context = Context { user, now: @now, practice: @practice }
  edit draft = @drafts.get_or_insert(user, none)
  match protocol.parse(line, context) {
    :quit => "OK"
    :query(query) => queries.run(edit seen, @state, context, query)
    :step(step) => drafts.run(edit draft, @state.roster, context, step)
    :dialogue(opening) => dialogue.run(edit draft, @state.roster, context, opening)
    :command(command) => {
      var changed = copy @state, new_draft = copy draft
      outcome = commands.run(edit changed, edit new_draft, seen, context, command)
      draft = new_draft
      @state = changed
      outcome.reply(edit draft, @state.roster, context)
    }
  }
}

// Sends lines that all have to succeed, and returns the last reply.
pub fn Sample.run(edit self, user: Name, lines: [Str]) -> Text {
  var reply = ""
  for line in lines {
    reply = @send(user, line)
    expect (reply.lines().last() else "").starts_with("OK")
  }

  reply
}

// The planner adds these shifts, each written as for `plan`.
pub fn Sample.plan(edit self, shifts: [Str]) {
  for shift in shifts { _ = @run("planner", ["plan {shift}"]) }
}

// Returns a reader's notices, without their times.
pub fn Sample.heard(self, reader: Name) -> List<Text> {
  @state.notices.after(reader, 0)
    .map(((_, text)) => copy text["* Mon 2027-03-01T06:00 ".size..].trim_end())
}

pub fn Sample.everyone(self) -> List<Name> { @practice.midwives + ["planner"] }

pub fn Sample.clear_notices(edit self) {
  for name in @everyone() { _ = @state.notices.clear(name, Int.max_value()) }
}

// Does what a start does, with these midwives in TOKENS.
pub fn Sample.restart(edit self, midwives: [Name]) {
  @practice.midwives = copy midwives
  @drafts.clear()
  @seen.clear()
  if not startup.is_up_to_date(@state.roster, @practice) {
    startup.update(edit @state, @practice, @now)
  }
}

// ## Practices to start from. In each, nobody has any notices.

// It's Monday 2027-03-01 at 06:00.
pub fn at_six_in_2027(shifts: [Str]) -> Sample { planned_at("2027-03-01T06:00", shifts) }

// It's Monday 2030-03-04 at 12:00.
pub fn at_noon_in_2030(shifts: [Str]) -> Sample { planned_at("2030-03-04T12:00", shifts) }

fn planned_at(time: Str, shifts: [Str]) -> Sample {
  var sample = Sample { now: calendar.parse_time(time) }
  sample.plan(shifts)
  sample.clear_notices()
  sample
}

// Anna is first call on Tuesday 2030-03-05 with Cor as backup, and is Dewi's backup that Thursday.
pub fn with_anna_on_tuesday_and_thursday() -> Sample {
  at_noon_in_2030([
    "anna first 2030-03-05T08:00 08:00",
    "cor backup 2030-03-05T08:00 08:00",
    "dewi first 2030-03-07T08:00 08:00",
    "anna backup 2030-03-07T08:00 08:00",
  ])
}

// Anna has proposed to give that Thursday to Cor, and half of that Tuesday each to Bea and Dewi.
pub fn with_a_three_part_swap_waiting() -> Sample {
  var sample = with_anna_on_tuesday_and_thursday()
  expect sample.run("anna", [
    "swap",
    "give cor backup 2030-03-07T08:00 08:00",
    "give bea first 2030-03-05T08:00 20:00",
    "give dewi first 2030-03-05T20:00 08:00",
    "propose",
  ]) == "OK Swap 1 is waiting for cor, bea, dewi."
  sample.clear_notices()
  sample
}
