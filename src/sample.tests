// A practice for tests, which answers lines as the server does, with no network and no disk.
import ./calendar
import ./commands
import ./dialogue
import ./drafts { Draft }
import ./hours { Minute }
import ./problems { Problem }
import ./protocol { Context, VersionsShown }
import ./queries
import ./refusal { Refusal }
import ./startup
import ./state { State }
import ./team { Name, Practice }

pub data Sample {
  state: State = State.new(),
  drafts: Map<Name, Draft?> = Map(),
  shown: Map<Name, VersionsShown> = Map(),
  now: Minute = calendar.parse_time("2027-03-01T06:00"),  // It's a Monday.
  practice: Practice = Practice { midwives: ["anna", "bea", "cor", "dewi"] },
}

pub fn Sample.send(edit self, user: Name, line: Str) -> Text {
  @respond(user, line) catch e {
    match e {
      Refusal(refusal) => refusal.reply()
      Problem(problem) => problem.refusal().reply()
    }
  }
}

fn Sample.respond(edit self, user: Name, line: Str) -> Text {
  edit shown = @shown.get_or_insert(user, Map())
  context = Context { user, now: @now, practice: @practice, versions_shown: shown }
  edit draft = @drafts.get_or_insert(user, none)
  match protocol.parse(line, context) {
    :quit => "OK"
    :query(query) => queries.run(edit shown, @state, context, query)
    :step(step) => drafts.run(edit draft, @state.roster, context, step)
    :command(command) => {
      var changed = copy @state, new_draft = copy draft
      reply = commands.run(edit changed, edit new_draft, context, command)
      draft = new_draft
      @state = changed
      dialogue.follow(edit draft, command, reply, @state.roster, context)
    }
  }
}

// Sends lines that all have to succeed, and returns the last reply.
pub fn Sample.run(edit self, user: Name, lines: [Str]) -> Text {
  var reply = ""
  for line in lines {
    reply = @send(user, line)
    expect (reply.lines().last() else "").starts_with("OK")
  }

  reply
}

// Returns a reader's notices, without their times.
pub fn Sample.heard(self, reader: Name) -> List<Text> {
  @state.notices.after(reader, 0)
    .map(((_, text)) => copy text["* Mon 2027-03-01T06:00 ".size..].trim_end())
}

pub fn Sample.everyone(self) -> List<Name> { @practice.midwives + ["planner"] }

pub fn Sample.clear_notices(edit self) {
  for name in @everyone() { _ = @state.notices.clear(name, Int.max_value()) }
}

// Does what a start does, with these midwives in TOKENS.
pub fn Sample.restart(edit self, midwives: [Name]) {
  @practice.midwives = copy midwives
  @drafts.clear()
  @shown.clear()
  if not @state.roster.follows(@practice) { startup.update(edit @state, @practice, @now) }
}

// Returns a practice on Monday 2030-03-04 at noon, in which Anna has a day in each role.
pub fn with_the_week() -> Sample {
  at_noon([
    "anna first 2030-03-05T08:00 08:00",
    "cor backup 2030-03-05T08:00 08:00",
    "dewi first 2030-03-07T08:00 08:00",
    "anna backup 2030-03-07T08:00 08:00",
  ])
}

// Returns that week with a swap of three parts, which waits for Cor, Bea and Dewi.
pub fn with_the_swap() -> Sample {
  var sample = with_the_week()
  expect sample.run("anna", [
    "swap",
    "give cor backup 2030-03-07T08:00 08:00",
    "give bea first 2030-03-05T08:00 20:00",
    "give dewi first 2030-03-05T20:00 08:00",
    "propose",
  ]) == "OK Swap 1 is waiting for cor, bea, dewi."
  sample.clear_notices()
  sample
}

// Returns a practice on Monday 2030-03-04 at noon, with these shifts and no notices.
pub fn at_noon(shifts: [Str]) -> Sample {
  var sample = Sample { now: calendar.parse_time("2030-03-04T12:00") }
  for shift in shifts { _ = sample.run("planner", ["plan {shift}"]) }

  sample.clear_notices()
  sample
}

// Returns a practice with these shifts, each written as for `plan`.
pub fn planned(shifts: [Str]) -> Sample {
  var sample = Sample {}
  for shift in shifts { _ = sample.run("planner", ["plan {shift}"]) }

  sample
}
