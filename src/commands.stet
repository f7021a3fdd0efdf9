// The commands that write. Each one edits a draft of the State, which is discarded if the command
// is refused, so a command doesn't have to undo its earlier edits.
import ./calendar { show_length, show_span }
import ./protocol { Command, Context }
import ./state { State }

// Returns the reply.
pub fn run(edit state: State, context: Context, command: Command) -> Text {
  match command {
    :plan(midwife, role, span) => {
      state.roster.assign(midwife, role, span)
      if state.roster.breach(context.practice.rules, midwife, span) is some(breach) { fail breach }
      "OK {midwife} is {role.title} {show_span(span)}."
    }
    :unplan(midwife, role, span) => {
      state.roster.release(midwife, role, span)
      "OK Nobody is {role.title} {show_span(span)}."
    }
    :report(span) => {
      state.roster.add_work(context.user, span)
      total = state.roster.schedule(context.user).worked.minutes()
      "OK You've reported {show_length(total)} of work in all."
    }
  }
}
