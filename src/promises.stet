// What a change to the stored data may do. This is only for claims, and never runs.
import ./drafts { Draft }
import ./hours { Minute, Span }
import ./moves
import ./protocol { Command, Context, Seen }
import ./rest { Rules }
import ./roster { Roster }
import ./state { State }
import ./swaps { Swap }
import ./team { Name, Role }

// All that a command promises if it's saved. `draft` is the one that its user had open.
pub spec fn are_kept(
  before: State,
  after: State,
  context: Context,
  draft: Draft?,
  seen: Seen,
  command: Command,
) -> Bool {
  moves_just_its_hours(before, after, context, command)
    and agrees_only_for_user(before, after, context.user, draft, command)
    and agrees_only_as_seen(before, after, context.user, seen, command)
    and withdraws_just_its_part(before, after, context, command)
    and tells_whom_it_awaits_again(before, after, command)
    and asks_only_midwives(before, after, context.practice.midwives)
    and reports_only_for_user(before.roster, after.roster, context.user, command)
    and marks_just_its_time_away(before.roster, after.roster, command)
    and after.roster.has_leavings_of(before.roster)
    and keeps_her_time_away(before.roster, after.roster, context)
    and reworks_recovery(after.roster, context, command)
    and keeps_to_consent(before, after, context.now, command)
    and holds_nobody_to_half(before, after, context.user)
    and moves_no_withdrawn_part(before, after, context.now, command)
    and keeps_to_rest(before.roster, after.roster, context.practice.rules)
    and gives_no_time_away(before.roster, after.roster)
    and keeps_cover(before.roster, after.roster, command)
    and adds_at_most_a_day(before.roster, after.roster)
}

pub spec fn takes_effect(before: State, after: State, number: Int) -> Bool {
  after.stored_swap(number)?.status is some(:done)
    and before.stored_swap(number)?.status is not some(:done)
}

// A plan moves just the hours that it names, and only a swap moves any others.
pub spec fn moves_just_its_hours(
  before: State,
  after: State,
  context: Context,
  command: Command,
) -> Bool {
  match command {
    :plan(midwife, role, span) => differs_by(before.roster, after.roster, midwife, role, span, true)
      and after.roster.is_rested_for(context.practice.rules, midwife, span)
      and after.has_swaps_of(before)
    :unplan(midwife, role, span) => differs_by(
      before.roster, after.roster, midwife, role, span, false,
    ) and after.has_swaps_of(before)
    :propose | :confirm(_) | :withdraw(_, _) => swaps_whole_or_not(before, after, context)
    :decline(_) | :clear | :report(_) | :unreport(_) => moves_nothing(before, after)
    :away(_, _) | :unaway(_, _) => moves_nothing(before, after)
  }
}

pub spec fn moves_nothing(before: State, after: State) -> Bool {
  after.roster.has_duties_of(before.roster)
    and every number: Int { not takes_effect(before, after, number) }
}

// **Whole or not at all.** If a swap takes effect, the duties change by exactly its moves.
pub spec fn swaps_whole_or_not(before: State, after: State, context: Context) -> Bool {
  (after.roster.has_duties_of(before.roster)
      or any number: Int { takes_effect(before, after, number) })
    and every number: Int {
      if takes_effect(before, after, number) {
        after.stored_swap(number) is some(swap)
          and moves.are_made(swap.moves, context.now, before.roster, after.roster)
          and moves.are_rested(swap.moves, context.now, context.practice.rules, after.roster)
          and every move in swap.moves { move.may_start_late or move.span.start >= context.now }
      }
    }
}

// She now has these hours, or now doesn't, and every other duty is as it was.
pub spec fn differs_by(
  before: Roster,
  after: Roster,
  midwife: Name,
  role: Role,
  span: Span,
  has_them: Bool,
) -> Bool {
  every name: Name, each: Role, minute: Int {
    after.holds(name, each, minute)
      == if name == midwife and each == role and span.has(minute) {
        has_them
      } else {
        before.holds(name, each, minute)
      }
  }
}

// **That very swap.** No swap is lost, and only a `withdraw` changes its parts. That makes a new
// version, which nobody else has agreed to. Otherwise a midwife comes to have agreed to a swap only
// by confirming its number herself, or by proposing it as her own draft.
pub spec fn agrees_only_for_user(
  before: State,
  after: State,
  user: Name,
  draft: Draft?,
  command: Command,
) -> Bool {
  every number: Int {
    match (before.stored_swap(number), after.stored_swap(number)) {
      (some(was), some(swap)) => swap.proposer == was.proposer
        and if swap.moves == was.moves {
          swap.version == was.version and every name in swap.agreed {
            was.agreed.has(name)
              or (name == user and command is :confirm(confirmed) and confirmed == number)
          }
        } else {
          command is :withdraw(changed, _)
            and changed == number
            and swap.version == was.version + 1
            and every name in swap.agreed { name == user }
        }
      (none, some(swap)) => command is :propose
        and draft is some(proposed)
        and swap.moves == proposed.moves
        and swap.proposer == user
        and swap.version == 0
        and every name in swap.agreed { name == user }
      (some(_), none) => false
      (none, none) => true
    }
  }
}

// Once a swap has lost a part, a `confirm` adds an agreement only to the version that she was
// shown.
pub spec fn agrees_only_as_seen(
  before: State,
  after: State,
  user: Name,
  seen: Seen,
  command: Command,
) -> Bool {
  if command is :confirm(number)
      and before.stored_swap(number) is some(was)
      and after.stored_swap(number) is some(swap)
      and swap.agreed.has(user)
      and not was.agreed.has(user) {
    swap.version == 0 or seen.swap_versions.get(number) == some(swap.version)
  }
}

// **Only its proposer, while it waits.** A `withdraw` takes out just the part that it names, and
// leaves at least one. If the swap is overdue, it lapses with all its parts.
pub spec fn withdraws_just_its_part(
  before: State,
  after: State,
  context: Context,
  command: Command,
) -> Bool {
  if command is :withdraw(number, part) {
    before.stored_swap(number) is some(was)
      and after.stored_swap(number) is some(swap)
      and was.proposer == context.user
      and was.status is :waiting
      and (every other: Int { other == number or not takes_effect(before, after, other) })
      and if was.is_overdue(context.now) {
        swap.status is :lapsed and swap.moves == was.moves
      } else {
        lacks_just(swap, was, part) and not swap.moves.is_empty()
      }
  }
}

pub spec fn lacks_just(swap: Swap, was: Swap, part: Int) -> Bool {
  1 <= part <= was.moves.size and swap.moves == was.moves[..part - 1] + was.moves[part..]
}

// **No silent wait.** If a withdrawal leaves a swap waiting for someone who had agreed, she's told.
pub spec fn tells_whom_it_awaits_again(before: State, after: State, command: Command) -> Bool {
  if command is :withdraw(number, _)
      and before.stored_swap(number) is some(was)
      and after.stored_swap(number) is some(swap)
      and swap.status is :waiting {
    every name in was.agreed {
      if swap.awaited().has(name) {
        after.notices.has_told(name, "Your confirmation no longer counts.", before.notices)
      }
    }
  }
}

// Everyone in a new swap is in the practice, so each of them can sign in and answer it.
pub spec fn asks_only_midwives(before: State, after: State, midwives: [Name]) -> Bool {
  every number: Int {
    if before.stored_swap(number) is none and after.stored_swap(number) is some(swap) {
      every move in swap.moves {
        midwives.has(move.to)
          and (if move.from is some(giver) { midwives.has(giver) } else { true })
      }
    }
  }
}

// Only her own reports change a midwife's work or her recovery.
pub spec fn reports_only_for_user(
  before: Roster,
  after: Roster,
  user: Name,
  command: Command,
) -> Bool {
  match command {
    :report(span) => is_reported(before, after, user, span, true)
    :unreport(span) => is_reported(before, after, user, span, false)
    else => after.has_work_of(before) and after.has_recovery_of(before)
  }
}

pub spec fn is_reported(
  before: Roster,
  after: Roster,
  user: Name,
  span: Span,
  has_worked: Bool,
) -> Bool {
  every name: Name, minute: Int {
    after.has_worked(name, minute)
        == (if name == user and span.has(minute) {
          has_worked
        } else {
          before.has_worked(name, minute)
        })
      and (name == user or after.is_recovering(name, minute) == before.is_recovering(name, minute))
  }
}

// An `away` or an `unaway` changes just the minutes that it names, and nothing else changes any.
pub spec fn marks_just_its_time_away(before: Roster, after: Roster, command: Command) -> Bool {
  match command {
    :away(midwife, span) => is_marked(before, after, midwife, span, true)
    :unaway(midwife, span) => is_marked(before, after, midwife, span, false)
    else => after.has_time_away_of(before)
  }
}

pub spec fn is_marked(
  before: Roster,
  after: Roster,
  midwife: Name,
  span: Span,
  is_away: Bool,
) -> Bool {
  every name: Name, minute: Int {
    after.is_away(name, minute)
      == if name == midwife and span.has(minute) { is_away } else { before.is_away(name, minute) }
  }
}

// **Her recovery follows her work,** whenever that changes.
pub spec fn reworks_recovery(after: Roster, context: Context, command: Command) -> Bool {
  if command is :report(_) | :unreport(_) {
    after.has_earned_recovery(context.practice.rules, context.user)
  }
}

// **She's told of overwork.** If her duty ahead breaks a limit after her report, the reply says so.
pub spec fn warns_of_overwork(
  after: Roster,
  context: Context,
  command: Command,
  news: Str,
) -> Bool {
  if command is :report(_)
      and after.is_overworked(context.practice.rules, context.user, context.now) {
    news.contains("\nWarning: ")
  }
}

// A start changes no duty, no swap, no reported work and no time away.
pub spec fn only_reworks_cover(before: State, after: State) -> Bool {
  after.roster.has_duties_of(before.roster)
    and after.roster.has_work_of(before.roster)
    and after.roster.has_time_away_of(before.roster)
    and after.has_swaps_of(before)
}

// **Leaving.** A start changes whether she has left only from its own minute on, and only if she
// has just lost or regained her token. If she has just lost it, that goes for all her duty ahead.
pub spec fn follows_tokens(before: Roster, after: Roster, midwives: [Name], now: Minute) -> Bool {
  after.knows_who_left(midwives)
    and every name: Name { follows_token(before, after, name, midwives.has(name), now) }
}

pub spec fn follows_token(
  before: Roster,
  after: Roster,
  name: Name,
  has_token: Bool,
  now: Minute,
) -> Bool {
  every role: Role, minute: Int {
    if minute < now or before.has_left(name) != has_token {
      after.has_left_at(name, minute) == before.has_left_at(name, minute)
    } else if has_token {
      not after.has_left_at(name, minute)
    } else if after.holds(name, role, minute) {
      after.has_left_at(name, minute)
    }
  }
}

// While the line runs, all that happens without a command is that overdue swaps lapse.
pub spec fn only_lapses(before: State, after: State, now: Minute) -> Bool {
  identical(after.roster, before.roster) and every number: Int {
    match (before.stored_swap(number), after.stored_swap(number)) {
      (some(was), some(swap)) => swap.moves == was.moves
        and swap.agreed == was.agreed
        and swap.proposer == was.proposer
        and swap.version == was.version
        and (swap.status == was.status or (swap.status is :lapsed and was.is_overdue(now)))
      (was, swap) => was is none and swap is none
    }
  }
}

// ## The harm that never happens

// **Nothing behind her back.** Unless it's the planner's doing, a minute of her duty comes or goes
// only as a swap that she agreed to takes effect. The past never changes.
pub spec fn keeps_to_consent(before: State, after: State, now: Minute, command: Command) -> Bool {
  every name: Name, role: Role, minute: Int {
    if after.roster.holds(name, role, minute) != before.roster.holds(name, role, minute) {
      minute >= now
        and (command is :plan(_, _, _) | :unplan(_, _, _) or any number: Int {
          takes_effect(before, after, number)
            and after.stored_swap(number) is some(swap)
            and swap.agreed.has(name)
        })
    }
  }
}

// **No half of a trade.** Whatever takes a part out of a swap moves no colleague's hours, and
// leaves no colleague having agreed to the rest.
pub spec fn holds_nobody_to_half(before: State, after: State, user: Name) -> Bool {
  every number: Int {
    if before.stored_swap(number) is some(was)
        and after.stored_swap(number) is some(swap)
        and swap.moves != was.moves {
      every name: Name, role: Role, minute: Int {
        name == user
          or (not swap.agreed.has(name)
            and after.roster.holds(name, role, minute) == before.roster.holds(name, role, minute))
      }
    }
  }
}

// **A withdrawn part stays out.** No swap ever gains a part, and a minute that moves at a
// `withdraw` is in one of the parts that she didn't name.
pub spec fn moves_no_withdrawn_part(
  before: State,
  after: State,
  now: Minute,
  command: Command,
) -> Bool {
  (every number: Int {
    if before.stored_swap(number) is some(was) and after.stored_swap(number) is some(swap) {
      every move in swap.moves { was.moves.has(move) }
    }
  })
    and if command is :withdraw(number, part) and before.stored_swap(number) is some(was) {
      every name: Name, role: Role, minute: Int {
        if after.roster.holds(name, role, minute) != before.roster.holds(name, role, minute) {
          any i in 0..was.moves.size { i != part - 1 and was.moves[i].passes(role, minute, now) }
        }
      }
    }
}

// **Her time is hers.** Only she or the planner changes a minute of her time away, never in the
// past, and that moves nobody's duty.
pub spec fn keeps_her_time_away(before: Roster, after: Roster, context: Context) -> Bool {
  every name: Name, minute: Int {
    if after.is_away(name, minute) != before.is_away(name, minute) {
      (context.user == name or context.user == "planner")
        and minute >= context.now
        and after.has_duties_of(before)
    }
  }
}

// **Nobody is overworked.** However she came by a new minute, it's in hours that she's rested for.
pub spec fn keeps_to_rest(before: Roster, after: Roster, rules: Rules) -> Bool {
  every name: Name, role: Role, minute: Int {
    if after.holds(name, role, minute) and not before.holds(name, role, minute) {
      any taken: Span {
        taken.has(minute) and after.is_rested_for(rules, name, taken)
      }
    }
  }
}

// **Her holiday is safe.** However she came by a new minute, she wasn't away in it, and isn't now.
pub spec fn gives_no_time_away(before: Roster, after: Roster) -> Bool {
  every name: Name, role: Role, minute: Int {
    if after.holds(name, role, minute) and not before.holds(name, role, minute) {
      not before.is_away(name, minute) and not after.is_away(name, minute)
    }
  }
}

// **No new gaps,** unless the planner takes someone off, a midwife changes her reports, or it's a
// minute of an `away` in which she has the role.
pub spec fn keeps_cover(before: Roster, after: Roster, command: Command) -> Bool {
  command is :unplan(_, _, _) | :report(_) | :unreport(_) or every role: Role, minute: Int {
    if before.is_covered(role, minute) {
      after.is_covered(role, minute)
        or (command is :away(midwife, span)
          and span.has(minute)
          and before.holds(midwife, role, minute))
    }
  }
}

// **No mistyped year.** All the work that one command adds lies within 24 hours.
pub spec fn adds_at_most_a_day(before: Roster, after: Roster) -> Bool {
  every name: Name, minute: Int, later: Int {
    if after.has_worked(name, minute)
        and not before.has_worked(name, minute)
        and later - minute >= 24 * 60 {
      after.has_worked(name, later) == before.has_worked(name, later)
    }
  }
}

pub proof fn no_harm_follows(before: State, after: State, context: Context, command: Command) {
  require command.is_permitted(context), moves_just_its_hours(before, after, context, command)
  require reports_only_for_user(before.roster, after.roster, context.user, command)
  require marks_just_its_time_away(before.roster, after.roster, command)
  require after.roster.has_leavings_of(before.roster)
  claim keeps_her_time_away(before.roster, after.roster, context)
  claim gives_no_time_away(before.roster, after.roster)
  claim keeps_cover(before.roster, after.roster, command)
  claim keeps_to_consent(before, after, context.now, command)
  claim keeps_to_rest(before.roster, after.roster, context.practice.rules)
  claim adds_at_most_a_day(before.roster, after.roster)

  // Without this step, the proof needs a long search.
  prove every number: Int {
    if takes_effect(before, after, number) { keeps_cover(before.roster, after.roster, command) }
  } by {
    if after.stored_swap(number) is some(done) {
      moves.cover_is_kept(
        done.moves, context.now, context.practice.rules, before.roster, after.roster,
      )
    }
  }
}

pub proof fn no_harm_follows_a_withdrawal(
  before: State,
  after: State,
  context: Context,
  draft: Draft?,
  command: Command,
) {
  require moves_just_its_hours(before, after, context, command)
  require agrees_only_for_user(before, after, context.user, draft, command)
  require withdraws_just_its_part(before, after, context, command)
  claim holds_nobody_to_half(before, after, context.user)
  claim moves_no_withdrawn_part(before, after, context.now, command)
}
