// What the line may change without a command. The numbers are those of the rules in NOTES.md.
part of promises

// ## A start

// A start changes no duty, no swap, no reported work and no time away.
pub spec fn only_reworks_cover(before: State, after: State) -> Bool {
  after.roster.has_duties_of(before.roster)
    and after.roster.has_work_of(before.roster)
    and after.roster.has_time_away_of(before.roster)
    and after.has_swaps_of(before)
}

// **Rule 8: everyone's recovery follows today's settings.**
pub spec fn reworks_every_recovery(after: Roster, rules: Rules) -> Bool {
  every name: Name { after.has_earned_recovery(rules, name) }
}

// **Rule 12: leaving.** A start changes whether she has left only from its own minute on, and only
// if she has just lost or regained her token. If she has just lost it, that goes for all her duty
// ahead.
pub spec fn follows_tokens(before: Roster, after: Roster, midwives: [Name], now: Minute) -> Bool {
  after.knows_who_left(midwives)
    and every name: Name { follows_token(before, after, name, midwives.has(name), now) }
}

pub spec fn follows_token(
  before: Roster,
  after: Roster,
  name: Name,
  has_token: Bool,
  now: Minute,
) -> Bool {
  every role: Role, minute: Int {
    if minute < now or before.has_left(name) != has_token {
      after.has_left_at(name, minute) == before.has_left_at(name, minute)
    } else if has_token {
      not after.has_left_at(name, minute)
    } else if after.holds(name, role, minute) {
      after.has_left_at(name, minute)
    }
  }
}

// ## A lapse

// While the line runs, all that happens without a command is that overdue swaps lapse.
pub spec fn only_lapses(before: State, after: State, now: Minute) -> Bool {
  identical(after.roster, before.roster) and every number: Int {
    match (before.stored_swap(number), after.stored_swap(number)) {
      (some(was), some(swap)) => swap.moves == was.moves
        and swap.agreed == was.agreed
        and swap.proposer == was.proposer
        and swap.version == was.version
        and (swap.status == was.status or (swap.status is :lapsed and was.is_overdue(now)))
      (was, swap) => was is none and swap is none
    }
  }
}
