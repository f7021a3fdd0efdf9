// Ends the swaps that weren't agreed in time, so that nobody goes on waiting for one. A late
// confirmation is refused whether or not this has run.
import tasks
import server/rules
import ./calendar
import ./hours { Minute }
import ./promises
import ./state { database }

pub fn run() {
  while tasks.sleep(30s) is :woke {
    now = calendar.minute_of(Clock.now())
    if database.state().overdue_swaps(now).is_empty() { continue }

    save(now) catch e { Log.line("can't save that swaps have lapsed: {e}") }
  }
}

fn save(now: Minute) {
  database.change(rules.no_caller(), (state, _) => {
    claim promises.only_lapses(old state, state, now)

    state.lapse_overdue_swaps(now)
  })
}
