// Who has left, and everyone's recovery, are stored, but follow from TOKENS and the settings. Those
// may have changed since the last run, so they're brought up to date before anyone is served.
import server/rules
import ./calendar
import ./hours { Minute }
import ./promises
import ./roster { Roster }
import ./state { database, State }
import ./team { Name, Practice }
import ./warnings

// This writes only if it has to, so that the line can still be read when the disk is full.
pub fn apply_settings(practice: Practice) {
  if is_up_to_date(database.state().roster, practice) { return }
  save(practice, calendar.minute_of(Clock.now()))
}

// Returns whether everyone's recovery is what her work earns by the practice's rules, and just
// those who aren't in the practice have left.
pub fn is_up_to_date(roster: Roster, practice: Practice) -> Bool {
  claim if result { roster.knows_who_left(practice.midwives) }
  claim if result { promises.reworks_every_recovery(roster, practice.rules) }

  roster.midwives().all(midwife => {
    schedule = roster.schedule(midwife)
    schedule.recovery == practice.rules.recovery_after(schedule.worked)
      and schedule.has_left() != practice.midwives.has(midwife)
  })
}

fn save(practice: Practice, now: Minute) {
  database.change(rules.no_caller(), (state, _) => {
    claim promises.only_reworks_cover(old state, state)
    claim promises.follows_tokens((old state).roster, state.roster, practice.midwives, now)
    claim promises.reworks_every_recovery(state.roster, practice.rules)

    update(edit state, practice, now)
  })
}

pub fn update(edit state: State, practice: Practice, now: Minute) {
  before = copy state.roster
  update_roster(edit state.roster, practice, now)
  for midwife in state.roster.midwives() {
    was = before.schedule(midwife)
    due = if practice.midwives.has(midwife) {
      warnings.of_long_night(midwife, was, state.roster.schedule(midwife), now)
    } else if not was.has_left() {
      warnings.of_leaving(midwife, was, now)
    } else {
      none
    }

    if due is some(warning) { warning.send(edit state.notices, practice, now) }
  }
}

// Works out everyone's recovery again, and notes who has left or come back.
pub fn update_roster(edit roster: Roster, practice: Practice, now: Minute) {
  claim roster.has_duties_of(old roster)
    and roster.has_work_of(old roster)
    and roster.has_time_away_of(old roster)
  claim promises.follows_tokens(old roster, roster, practice.midwives, now)
  claim promises.reworks_every_recovery(roster, practice.rules)

  spec before = roster
  names = roster.midwives()
  for done, midwife in names {
    invariant every name: Name {
      (roster.stored_schedule(name) is none) == (before.stored_schedule(name) is none)
    }

    invariant every i in done..names.size {
      identical(roster.stored_schedule(names[i]), before.stored_schedule(names[i]))
    }

    invariant every i in 0..done { roster.has_earned_recovery(practice.rules, names[i]) }
    invariant every i in 0..done {
      roster.has_left(names[i]) != practice.midwives.has(names[i])
        and promises.follows_token(before, roster, names[i], practice.midwives.has(names[i]), now)
    }

    roster.set_work(practice.rules, midwife, roster.schedule(midwife).worked)
    roster.set_left(midwife, not practice.midwives.has(midwife), now)
  }
}
