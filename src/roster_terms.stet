// The words in which claims speak of a roster. This is only for claims, and never runs.
part of roster

// ## One midwife

pub spec fn Roster.stored_schedule(self, midwife: Name) -> Schedule? { @schedules.row(midwife) }

pub spec fn Roster.holds(self, midwife: Name, role: Role, minute: Int) -> Bool {
  @schedules.row(midwife) is some(schedule) and schedule.duty(role).has(minute)
}

pub spec fn Roster.has_worked(self, midwife: Name, minute: Int) -> Bool {
  @schedules.row(midwife) is some(schedule) and schedule.worked.has(minute)
}

pub spec fn Roster.is_recovering(self, midwife: Name, minute: Int) -> Bool {
  @schedules.row(midwife) is some(schedule) and schedule.recovery.has(minute)
}

pub spec fn Roster.has_left_at(self, midwife: Name, minute: Int) -> Bool {
  @schedules.row(midwife) is some(schedule) and schedule.left.has(minute)
}

pub spec fn Roster.is_away(self, midwife: Name, minute: Int) -> Bool {
  @schedules.row(midwife) is some(schedule) and schedule.away.has(minute)
}

// She has left, and hasn't come back.
pub spec fn Roster.has_left(self, midwife: Name) -> Bool {
  @schedules.row(midwife) is some(schedule) and schedule.left.is_endless()
}

// Her recovery is exactly what her reported work earns by these rules.
pub spec fn Roster.has_earned_recovery(self, rules: Rules, midwife: Name) -> Bool {
  if @schedules.row(midwife) is some(schedule) {
    schedule.recovery == rules.recovery_after(schedule.worked)
  }
}

// ## Her rest

// In none of these hours is she recovering or away, or has she left. None is in a stretch that's
// too long or in a week that's too heavy.
pub spec fn Roster.is_rested_for(self, rules: Rules, midwife: Name, taken: Span) -> Bool {
  (every minute: Int { not (taken.has(minute) and @is_recovering(midwife, minute)) })
    and (every minute: Int { not (taken.has(minute) and @has_left_at(midwife, minute)) })
    and (every minute: Int { not (taken.has(minute) and @is_away(midwife, minute)) })
    and rules.allows_stretches(@schedule(midwife).busy(), taken)
    and rules.allows_weeks(@schedule(midwife).busy(), taken)
}

// A minute of her duty in the 168 hours from `now` is in a stretch that's too long, or in a week
// that's too heavy.
pub spec fn Roster.is_overworked(self, rules: Rules, midwife: Name, now: Minute) -> Bool {
  any minute: Span {
    minute.end == minute.start + 1
      and now <= minute.start < now + 168 * 60
      and (@holds(midwife, :first, minute.start) or @holds(midwife, :backup, minute.start))
      and not (rules.allows_stretches(@schedule(midwife).busy(), minute)
        and rules.allows_weeks(@schedule(midwife).busy(), minute))
  }
}

// ## The whole team

spec fn Roster.covers(self, midwife: Name, role: Role, minute: Int) -> Bool {
  @holds(midwife, role, minute)
    and not @is_recovering(midwife, minute)
    and not @has_left_at(midwife, minute)
    and not @is_away(midwife, minute)
}

pub spec fn Roster.is_covered(self, role: Role, minute: Int) -> Bool {
  any midwife: Name { @covers(midwife, role, minute) }
}

pub spec fn Roster.shares_no_role(self) -> Bool {
  every one: Name, another: Name, role: Role, minute: Int {
    if @holds(one, role, minute) and @holds(another, role, minute) { one == another }
  }
}

// Of those who have ever had hours, just the ones who aren't among `midwives` have left.
pub spec fn Roster.knows_who_left(self, midwives: [Name]) -> Bool {
  every name: Name {
    if @schedules.row(name) is not none { @has_left(name) != midwives.has(name) }
  }
}

// ## Comparing two rosters

pub spec fn Roster.has_duties_of(self, other: Roster) -> Bool {
  every midwife: Name, role: Role, minute: Int {
    @holds(midwife, role, minute) == other.holds(midwife, role, minute)
  }
}

pub spec fn Roster.has_work_of(self, other: Roster) -> Bool {
  every midwife: Name, minute: Int {
    @has_worked(midwife, minute) == other.has_worked(midwife, minute)
  }
}

pub spec fn Roster.has_recovery_of(self, other: Roster) -> Bool {
  every midwife: Name, minute: Int {
    @is_recovering(midwife, minute) == other.is_recovering(midwife, minute)
  }
}

pub spec fn Roster.has_leavings_of(self, other: Roster) -> Bool {
  every midwife: Name, minute: Int {
    @has_left_at(midwife, minute) == other.has_left_at(midwife, minute)
  }
}

pub spec fn Roster.has_time_away_of(self, other: Roster) -> Bool {
  every midwife: Name, minute: Int { @is_away(midwife, minute) == other.is_away(midwife, minute) }
}

// If the two differ, it's only in who has which duty.
pub spec fn Roster.has_all_but_duties_of(self, other: Roster) -> Bool {
  @has_work_of(other)
    and @has_recovery_of(other)
    and @has_leavings_of(other)
    and @has_time_away_of(other)
}
