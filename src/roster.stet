// Each midwife's hours. Other modules can change them only through the methods here.
part roster_terms

import server/store
import ./hours { Hours, Minute, Span }
import ./problems { Problem }
import ./rest { Rules }
import ./schedules { Schedule }
import ./team { Name, Role }

pub type Roster { schedules: store.Table<Name, Schedule> = store.Table() }

pub Roster is store.Tables

pub fn Roster.new() -> Roster { Roster {} }

// **One role at a time.** This is true of every Roster, whatever made it.
pub proof fn nobody_has_both_roles(roster: Roster, midwife: Name, minute: Int) {
  claim not (roster.holds(midwife, :first, minute) and roster.holds(midwife, :backup, minute))
}

pub fn Roster.schedule(self, midwife: Name) -> Schedule {
  claim every role: Role, minute: Int {
    result.duty(role).has(minute) == @holds(midwife, role, minute)
  }

  claim every minute: Int { result.worked.has(minute) == @has_worked(midwife, minute) }
  claim every minute: Int {
    result.recovery.has(minute) == @is_recovering(midwife, minute)
  }

  claim every minute: Int { result.left.has(minute) == @has_left_at(midwife, minute) }
  claim every minute: Int { result.away.has(minute) == @is_away(midwife, minute) }

  @schedules.get(midwife) else Schedule()
}

pub fn Roster.all_schedules(self) -> List<Schedule> { @schedules.all().values() }

// Returns everyone who has ever had hours, by name.
pub fn Roster.midwives(self) -> List<Name> {
  claim every name: Name {
    if @schedules.row(name) is not none { result.has(name) }
  }

  claim every name in result { @schedules.row(name) is not none }
  claim every j in 0..result.size {
    every i in 0..j { result[i] != result[j] }
  }

  @schedules.all().keys()
}

// Returns the hours for which someone has the role.
pub fn Roster.filled(self, role: Role) -> Hours {
  claim every minute: Int {
    result.has(minute) == any midwife: Name { @holds(midwife, role, minute) }
  }

  var filled = Hours()
  names = @midwives()
  for done, name in names {
    invariant every minute: Int {
      filled.has(minute) == any i in 0..done { @holds(names[i], role, minute) }
    }

    filled = filled.union(@schedule(name).duty(role))
  }

  filled
}

// A role is covered while the midwife who has it hasn't left, isn't away and isn't recovering.
pub fn Roster.uncovered(self, role: Role, window: Hours) -> Hours {
  // **Uncovered minutes.** Each one in the window is reported, and no other.
  claim every minute: Int {
    result.has(minute) == (window.has(minute) and not @is_covered(role, minute))
  }

  var uncovered = copy window
  names = @midwives()
  for done, name in names {
    invariant every minute: Int {
      uncovered.has(minute)
        == (window.has(minute) and not any i in 0..done { @covers(names[i], role, minute) })
    }

    schedule = @schedule(name)
    uncovered = uncovered.without(schedule.duty(role).without(schedule.unavailable()))
  }

  uncovered
}

// Returns whether two midwives have the same role in some minute.
pub fn Roster.is_shared(self, role: Role) -> Bool {
  @midwives().sum(midwife => @schedule(midwife).duty(role).minutes()) != @filled(role).minutes()
}

// Puts a midwife on hours for which nobody has the role. It doesn't look at the rest rules.
pub fn Roster.assign(edit self, midwife: Name, role: Role, span: Span) fails Problem {
  claim if succeeds {
    every name: Name, each: Role, minute: Int {
      @holds(name, each, minute)
        == ((old self).holds(name, each, minute)
          or (name == midwife and each == role and span.has(minute)))
    }
  }

  claim if succeeds {
    every name: Name, minute: Int {
      not (span.has(minute) and (old self).holds(name, role, minute))
    }
  }

  claim @has_all_but_duties_of(old self)
  claim if (old self).shares_no_role() { @shares_no_role() }

  if @filled(role).intersection(span.hours()).first() is some(filled) {
    fail Problem.taken(role, filled)
  }

  var schedule = @schedule(midwife)
  if schedule.duty(role.other()).intersection(span.hours()).first() is some(double) {
    fail Problem.both_roles(midwife, double)
  }

  schedule.set_duty(role, schedule.duty(role).union(span.hours()))
  @schedules.put(midwife, schedule)
}

// Takes a midwife off hours that are all hers.
pub fn Roster.release(edit self, midwife: Name, role: Role, span: Span) fails Problem {
  claim succeeds == every minute: Int {
    if span.has(minute) { (old self).holds(midwife, role, minute) }
  }

  claim if succeeds {
    every name: Name, each: Role, minute: Int {
      @holds(name, each, minute)
        == ((old self).holds(name, each, minute)
          and not (name == midwife and each == role and span.has(minute)))
    }
  }

  claim @has_all_but_duties_of(old self)
  claim if (old self).shares_no_role() { @shares_no_role() }

  var schedule = @schedule(midwife)
  if span.hours().without(schedule.duty(role)).first() is some(missing) {
    fail Problem.not_hers(midwife, role, missing)
  }

  schedule.set_duty(role, schedule.duty(role).without(span.hours()))
  @schedules.put(midwife, schedule)
}

// Replaces the work that a midwife has reported. Her duties stay hers, even those in her recovery.
pub fn Roster.set_work(edit self, rules: Rules, midwife: Name, take worked: Hours) {
  claim @has_duties_of(old self) and @has_leavings_of(old self) and @has_time_away_of(old self)
  claim @has_earned_recovery(rules, midwife)

  var schedule = @schedule(midwife)
  schedule.set_work(rules, worked)
  @schedules.put(midwife, schedule)
}

// Replaces a midwife's time away. Her duties stay hers, even those in it.
pub fn Roster.set_away(edit self, midwife: Name, take away: Hours) {
  claim @has_duties_of(old self)
    and @has_work_of(old self)
    and @has_recovery_of(old self)
    and @has_leavings_of(old self)

  var schedule = @schedule(midwife)
  schedule.set_away(away)
  @schedules.put(midwife, schedule)
}

// Notes that she left or came back at `now`, unless that's known already. Her duties stay hers.
pub fn Roster.set_left(edit self, midwife: Name, has_left: Bool, now: Minute) {
  var schedule = @schedule(midwife)
  if schedule.has_left() == has_left { return }

  schedule.set_left(has_left, now)
  @schedules.put(midwife, schedule)
}
