// What each command does, and what it leaves alone. The numbers are those of the rules in NOTES.md.
part of promises

pub spec fn does_just_its_job(
  before: State,
  after: State,
  context: Context,
  draft: Draft?,
  seen: Seen,
  command: Command,
) -> Bool {
  moves_just_its_hours(before, after, context, command)
    and agrees_only_for_user(before, after, context.user, draft, command)
    and agrees_only_as_seen(before, after, context.user, seen, command)
    and asks_only_midwives(before, after, context.practice.midwives)
    and withdraws_just_its_part(before, after, context, command)
    and tells_whom_it_awaits_again(before, after, command)
    and reports_only_for_user(before.roster, after.roster, context.user, command)
    and reworks_recovery(after.roster, context, command)
    and marks_just_its_time_away(before.roster, after.roster, command)
    and after.roster.has_leavings_of(before.roster)
}

// ## Duty

// A plan moves just the hours that it names, and only a swap moves any others.
pub spec fn moves_just_its_hours(
  before: State,
  after: State,
  context: Context,
  command: Command,
) -> Bool {
  match command {
    :plan(midwife, role, span) => differs_by(before.roster, after.roster, midwife, role, span, true)
      and after.roster.is_rested_for(context.practice.rules, midwife, span)
      and after.has_swaps_of(before)
    :unplan(midwife, role, span) => differs_by(
      before.roster, after.roster, midwife, role, span, false,
    ) and after.has_swaps_of(before)
    :propose | :confirm(_) | :withdraw(_, _) => swaps_whole_or_not(before, after, context)
    :decline(_) | :clear | :report(_) | :unreport(_) => moves_nothing(before, after)
    :away(_, _) | :unaway(_, _) => moves_nothing(before, after)
  }
}

// She now has these hours, or now doesn't, and every other duty is as it was.
pub spec fn differs_by(
  before: Roster,
  after: Roster,
  midwife: Name,
  role: Role,
  span: Span,
  has_them: Bool,
) -> Bool {
  every name: Name, each: Role, minute: Int {
    after.holds(name, each, minute)
      == if name == midwife and each == role and span.has(minute) {
        has_them
      } else {
        before.holds(name, each, minute)
      }
  }
}

// **Rule 3: whole or not at all.** If a swap takes effect, the duties change by exactly its moves.
pub spec fn swaps_whole_or_not(before: State, after: State, context: Context) -> Bool {
  (after.roster.has_duties_of(before.roster)
      or any number: Int { takes_effect(before, after, number) })
    and every number: Int {
      if takes_effect(before, after, number) {
        after.stored_swap(number) is some(swap)
          and moves.are_made(swap.moves, context.now, before.roster, after.roster)
          and moves.are_rested(swap.moves, context.now, context.practice.rules, after.roster)
          and every move in swap.moves { move.may_start_late or move.span.start >= context.now }
      }
    }
}

pub spec fn moves_nothing(before: State, after: State) -> Bool {
  after.roster.has_duties_of(before.roster)
    and every number: Int { not takes_effect(before, after, number) }
}

pub spec fn takes_effect(before: State, after: State, number: Int) -> Bool {
  after.stored_swap(number)?.status is some(:done)
    and before.stored_swap(number)?.status is not some(:done)
}

// ## Agreeing to a swap

// **Rule 4: that very swap.** No swap is lost, and only a `withdraw` changes its parts. That makes
// a new version, which nobody else has agreed to. Otherwise a midwife comes to have agreed to a
// swap only by confirming its number herself, or by proposing it as her own draft.
pub spec fn agrees_only_for_user(
  before: State,
  after: State,
  user: Name,
  draft: Draft?,
  command: Command,
) -> Bool {
  every number: Int {
    match (before.stored_swap(number), after.stored_swap(number)) {
      (some(was), some(swap)) => swap.proposer == was.proposer
        and if swap.moves == was.moves {
          swap.version == was.version and every name in swap.agreed {
            was.agreed.has(name)
              or (name == user and command is :confirm(confirmed) and confirmed == number)
          }
        } else {
          command is :withdraw(changed, _)
            and changed == number
            and swap.version == was.version + 1
            and every name in swap.agreed { name == user }
        }
      (none, some(swap)) => command is :propose
        and draft is some(proposed)
        and swap.moves == proposed.moves
        and swap.proposer == user
        and swap.version == 0
        and every name in swap.agreed { name == user }
      (some(_), none) => false
      (none, none) => true
    }
  }
}

// **Rule 4: only what she has read.** Once a swap has lost a part, a `confirm` adds an agreement
// only to the version that she was shown.
pub spec fn agrees_only_as_seen(
  before: State,
  after: State,
  user: Name,
  seen: Seen,
  command: Command,
) -> Bool {
  if command is :confirm(number)
      and before.stored_swap(number) is some(was)
      and after.stored_swap(number) is some(swap)
      and swap.agreed.has(user)
      and not was.agreed.has(user) {
    swap.version == 0 or seen.swap_versions.get(number) == some(swap.version)
  }
}

// Everyone in a new swap is in the practice, so each of them can sign in and answer it.
pub spec fn asks_only_midwives(before: State, after: State, midwives: [Name]) -> Bool {
  every number: Int {
    if before.stored_swap(number) is none and after.stored_swap(number) is some(swap) {
      every move in swap.moves {
        midwives.has(move.to)
          and (if move.from is some(giver) { midwives.has(giver) } else { true })
      }
    }
  }
}

// ## Withdrawing a part

// **Rule 5: only its proposer, while it waits.** A `withdraw` takes out just the part that it
// names, and leaves at least one. If the swap is overdue, it lapses with all its parts.
pub spec fn withdraws_just_its_part(
  before: State,
  after: State,
  context: Context,
  command: Command,
) -> Bool {
  if command is :withdraw(number, part) {
    before.stored_swap(number) is some(was)
      and after.stored_swap(number) is some(swap)
      and was.proposer == context.user
      and was.status is :waiting
      and (every other: Int { other == number or not takes_effect(before, after, other) })
      and if was.is_overdue(context.now) {
        swap.status is :lapsed and swap.moves == was.moves
      } else {
        lacks_just(swap, was, part) and not swap.moves.is_empty()
      }
  }
}

pub spec fn lacks_just(swap: Swap, was: Swap, part: Int) -> Bool {
  1 <= part <= was.moves.size and swap.moves == was.moves[..part - 1] + was.moves[part..]
}

// **Rule 6: no silent wait.** If a withdrawal leaves a swap waiting for someone who had agreed,
// she's told.
pub spec fn tells_whom_it_awaits_again(before: State, after: State, command: Command) -> Bool {
  if command is :withdraw(number, _)
      and before.stored_swap(number) is some(was)
      and after.stored_swap(number) is some(swap)
      and swap.status is :waiting {
    every name in was.agreed {
      if swap.awaited().has(name) {
        after.notices.has_told(name, "Your confirmation no longer counts.", before.notices)
      }
    }
  }
}

// ## Reported work

// Only her own reports change a midwife's work or her recovery.
pub spec fn reports_only_for_user(
  before: Roster,
  after: Roster,
  user: Name,
  command: Command,
) -> Bool {
  match command {
    :report(span) => is_reported(before, after, user, span, true)
    :unreport(span) => is_reported(before, after, user, span, false)
    else => after.has_work_of(before) and after.has_recovery_of(before)
  }
}

pub spec fn is_reported(
  before: Roster,
  after: Roster,
  user: Name,
  span: Span,
  has_worked: Bool,
) -> Bool {
  every name: Name, minute: Int {
    after.has_worked(name, minute)
        == (if name == user and span.has(minute) {
          has_worked
        } else {
          before.has_worked(name, minute)
        })
      and (name == user or after.is_recovering(name, minute) == before.is_recovering(name, minute))
  }
}

// **Rule 8: her recovery follows her work,** whenever that changes.
pub spec fn reworks_recovery(after: Roster, context: Context, command: Command) -> Bool {
  if command is :report(_) | :unreport(_) {
    after.has_earned_recovery(context.practice.rules, context.user)
  }
}

// **Rule 9: she's told of overwork.** If her duty ahead breaks a limit after her report, the reply
// says so. This isn't about saved data, so it's claimed beside `are_kept`.
pub spec fn warns_of_overwork(
  after: Roster,
  context: Context,
  command: Command,
  news: Str,
) -> Bool {
  if command is :report(_)
      and after.is_overworked(context.practice.rules, context.user, context.now) {
    news.contains("\nWarning: ")
  }
}

// ## Time away

// An `away` or an `unaway` changes just the minutes that it names, and nothing else changes any.
pub spec fn marks_just_its_time_away(before: Roster, after: Roster, command: Command) -> Bool {
  match command {
    :away(midwife, span) => is_marked(before, after, midwife, span, true)
    :unaway(midwife, span) => is_marked(before, after, midwife, span, false)
    else => after.has_time_away_of(before)
  }
}

pub spec fn is_marked(
  before: Roster,
  after: Roster,
  midwife: Name,
  span: Span,
  is_away: Bool,
) -> Bool {
  every name: Name, minute: Int {
    after.is_away(name, minute)
      == if name == midwife and span.has(minute) { is_away } else { before.is_away(name, minute) }
  }
}
