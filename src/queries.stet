// The commands that only read.
import ./calendar { show_span }
import ./fairness
import ./gaps
import ./hours { Hours }
import ./preview
import ./protocol { Context, Query, Seen, Verb }
import ./rest { Rules }
import ./roster { Roster }
import ./shifts
import ./state { State }
import ./team { Name, Role }

// Returns the reply.
pub fn run(edit seen: Seen, state: State, context: Context, query: Query) -> Text {
  match query {
    :help => help(context.user)
    :fairness(quarter) => fairness.report(state.roster, context.practice.midwives, quarter)
    :swaps => list_swaps(state)
    :show(number) => show_swap(edit seen, state, context, number)
    :rules => list_rules(context.practice.rules)
    :roster(window) => list_shifts(state.roster, window.hours())
    :aways(window) => list_time_away(state.roster, context.practice.midwives, window.hours())
    :gaps(window) =>
      gaps.list(state.roster, window.hours()) + "OK {gaps.total(state.roster, window.hours())}"
  }
}

fn help(user: Name) -> Text {
  var reply = ""
  for verb in Verb.all {
    if verb.is_for(user) { reply.add("{verb.usage().pad_end(26)}{verb.purpose}\n") }
  }

  reply + "OK A ROLE is first or backup. A time is 2027-03-01T08:00, 2027-03-01, 08:00 or now."
}

fn list_rules(rules: Rules) -> Text {
  """
    A stretch of duty lasts at most {rules.max_stretch}h, and only a break of {rules.min_rest}h ends it.
    Any 7 days hold at most {rules.max_week}h of duty.
    Work of {rules.long_night}h between 22:00 and 08:00 is a long night, and earns {rules.recovery}h of recovery.
    Work doesn't count toward recovery, so it puts off the end.
    OK First call, backup and reported work all count as duty.
    """
}

fn list_shifts(roster: Roster, window: Hours) -> Text {
  var reply = ""
  for shift in Role.all
      .flat_map(role => shifts.divide(roster, role, window))
      .sorted_by(shift => shift.span.start) {
    reply.add(
      "{shift.role.name.pad_end(7)}{show_span(shift.span)} {shift.midwife else "(nobody)"}\n"
    )
  }

  reply + "OK {gaps.total(roster, window)}"
}

fn list_time_away(roster: Roster, midwives: [Name], window: Hours) -> Text {
  found = midwives.flat_map(midwife => {
    roster.schedule(midwife).away.intersection(window).spans.map(span => (copy midwife, span))
  })

  var reply = ""
  for (midwife, span) in found.sorted_by(((midwife, span)) => (span.start, midwife[..])) {
    reply.add("Away: {midwife} {show_span(span)}\n")
  }

  reply + "OK {found.size} listed."
}

fn list_swaps(state: State) -> Text {
  waiting = state.waiting_swaps()
  var reply = ""
  for (number, swap) in waiting {
    reply.add("Swap {number} by {swap.proposer} {swap.status_text()}\n")
  }

  reply + "OK {waiting.size} waiting."
}

fn show_swap(edit seen: Seen, state: State, context: Context, number: Int) -> Text {
  swap = state.swap(number)
  var reply = preview.parts(swap.moves)
  if swap.status is :waiting {
    reply.add(preview.effects(state.roster, swap.moves, context))
    if swap.version > 0 { seen.swap_versions[number] = swap.version }
  }

  reply + "OK Swap {number} by {swap.proposer} {swap.status_text()}"
}
