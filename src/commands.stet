// The commands that write. Each one edits a draft of the State, which is discarded if the command
// is refused, so a command doesn't have to undo its earlier edits.
import ./calendar { show_length }
import ./protocol { Command }
import ./state { State }
import ./team { Name }

// Returns the reply.
pub fn run(edit state: State, user: Name, command: Command) -> Text {
  match command {
    :report(span) => {
      state.roster.add_work(user, span)
      total = state.roster.schedule(user).worked.minutes()
      "OK You've reported {show_length(total)} of work in all."
    }
  }
}
