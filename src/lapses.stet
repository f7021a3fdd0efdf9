// Ends the swaps that weren't agreed in time, so that nobody goes on waiting for one. A late
// confirmation is refused whether or not this has run.
import tasks
import server/rules
import ./calendar
import ./state { database }

pub fn run() {
  while tasks.sleep(30s) is :woke {
    now = calendar.minute_of(Clock.now())
    if database.state().overdue_swaps(now).is_empty() { continue }

    database.change(rules.no_caller(), (state, _) => state.lapse_overdue_swaps(now)) catch e {
      Log.line("can't save that swaps have lapsed: {e}")
    }
  }
}
