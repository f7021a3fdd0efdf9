// The commands that write. Each one edits a draft of the State, which is discarded if the command
// is refused, so a command doesn't have to undo its earlier edits.
import ./calendar { show_span, show_time }
import ./protocol { Command, Context }
import ./refusal { Refusal }
import ./state { State }

// Returns the reply.
pub fn run(edit state: State, context: Context, command: Command) -> Text {
  Context { user, practice, .. } = context
  match command {
    :plan(midwife, role, span) => {
      state.roster.assign(midwife, role, span)
      if state.roster.breach(practice.rules, midwife, span) is some(breach) { fail breach }
      "OK {midwife} is {role.title} {show_span(span)}."
    }
    :unplan(midwife, role, span) => {
      state.roster.release(midwife, role, span)
      "OK Nobody is {role.title} {show_span(span)}."
    }
    :report(span) => {
      worked = state.roster.schedule(user).worked
      state.roster.set_work(practice.rules, user, worked.union(span.hours()))
      "OK You worked {show_span(span)}. {describe_recovery(state, context)}"
    }
    :unreport(span) => {
      worked = state.roster.schedule(user).worked
      if not worked.overlaps(span.hours()) { fail Refusal(:time, "You reported no work then.") }
      state.roster.set_work(practice.rules, user, worked.without(span.hours()))
      "OK You didn't work {show_span(span)}. {describe_recovery(state, context)}"
    }
  }
}

fn describe_recovery(state: State, context: Context) -> Text {
  recovery = state.roster.schedule(context.user).recovery_at(context.now)
    else return "You have no recovery time ahead."
  "You're recovering until {show_time(recovery.end)}."
}
