// One midwife's hours.
import server/store
import ./hours { Hours, Minute, Span }
import ./rest { Rules }
import ./team { Role }

pub type Schedule {
  pub readonly first: Hours = Hours(),
  pub readonly backup: Hours = Hours(),
  pub readonly worked: Hours = Hours(),    // The work that she has reported.
  pub readonly recovery: Hours = Hours(),  // The time off that it has earned her.
  pub readonly left: Hours = Hours(),      // When she had left the practice, for good or not.
  pub readonly away: Hours = Hours(),      // Her holidays, sickness and clinic days.
}
  claim not @first.overlaps(@backup)

pub Schedule is store.Row { left as "absence" }

pub fn Schedule.new() -> Schedule { Schedule {} }

pub fn Schedule.duty(self, role: Role) -> Hours {
  match role {
    :first => @first
    :backup => @backup
  }
}

pub fn Schedule.on_call(self) -> Hours { @first.union(@backup) }

// Returns the hours that the rest rules count.
pub fn Schedule.busy(self) -> Hours {
  claim every minute: Int {
    result.has(minute) == (@first.has(minute) or @backup.has(minute) or @worked.has(minute))
  }

  @on_call().union(@worked)
}

// Returns the hours in which she's no cover.
pub fn Schedule.unavailable(self) -> Hours {
  claim every minute: Int {
    result.has(minute) == (@recovery.has(minute) or @left.has(minute) or @away.has(minute))
  }

  @recovery.union(@left.union(@away))
}

// Returns whether she has left the practice, and hasn't come back.
pub fn Schedule.has_left(self) -> Bool { @left.is_endless() }

// Returns the recovery that she's in, if any.
pub fn Schedule.recovery_at(self, now: Minute) -> Span? {
  @recovery.spans.first_where(span => span.has(now))
}

pub fn Schedule.duty_in_recovery(self, now: Minute) -> Hours {
  @on_call().intersection(@recovery).from(now)
}

// ## Changes

pub fn Schedule.set_duty(edit self, role: Role, take duty: Hours) {
  proved require every minute: Int { not (duty.has(minute) and @duty(role.other()).has(minute)) }

  match role {
    :first => @first = duty
    :backup => @backup = duty
  }
}

// Replaces the work that she has reported, and with it her recovery.
pub fn Schedule.set_work(edit self, rules: Rules, take worked: Hours) {
  @recovery = rules.recovery_after(worked)
  @worked = worked
}

pub fn Schedule.set_away(edit self, take away: Hours) { @away = away }

// From `now` on she has left, or is back.
pub fn Schedule.set_left(edit self, has_left: Bool, now: Minute) {
  ahead = hours.onward(now)
  @left = if has_left { @left.union(ahead) } else { @left.without(ahead) }
}
