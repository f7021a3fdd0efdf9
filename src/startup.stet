// Who has left, and everyone's recovery, are stored, but follow from TOKENS and the settings. Those
// may have changed since the last run, so they're brought up to date before anyone is served.
import server/rules
import ./calendar
import ./hours { Minute }
import ./promises
import ./state { database, State }
import ./team { Name, Practice }

// This writes only if it has to, so that the line can still be read when the disk is full.
pub fn apply_settings(practice: Practice) {
  if database.state().roster.follows(practice) { return }
  save(practice, calendar.minute_of(Clock.now()))
}

fn save(practice: Practice, now: Minute) {
  database.change(rules.no_caller(), (state, _) => {
    claim promises.only_reworks_cover(old state, state)
    claim promises.follows_tokens((old state).roster, state.roster, practice.midwives, now)
    claim every name: Name { state.roster.has_earned_recovery(practice.rules, name) }

    update(edit state, practice, now)
  })
}

pub fn update(edit state: State, practice: Practice, now: Minute) {
  before = copy state.roster
  state.roster.apply(practice, now)
  for midwife in state.roster.midwives() {
    was = before.schedule(midwife)
    if practice.midwives.has(midwife) {
      state.warn_of_new_gaps(was, midwife, none, practice, now)
    } else if not was.has_left() {
      state.warn_of_leaving(midwife, practice, now)
    }
  }
}
