// Each midwife's recovery is stored, but follows from her work and the settings. Those may have
// changed since the last run, so it's brought up to date before anyone is served.
import server/rules
import ./calendar
import ./hours { Minute }
import ./promises
import ./state { database }
import ./team { Practice }

// This writes only if it has to, so that the line can still be read when the disk is full.
pub fn apply_settings(practice: Practice) {
  if database.state().roster.follows(practice.rules) { return }
  save(practice, calendar.minute_of(Clock.now()))
}

fn save(practice: Practice, now: Minute) {
  database.change(rules.no_caller(), (state, _) => {
    claim promises.only_reworks_recovery(old state, state)

    before = copy state.roster
    state.roster.apply(practice.rules)
    for midwife in state.roster.midwives() {
      state.warn_of_new_gaps(before.schedule(midwife), midwife, none, practice, now)
    }
  })
}
