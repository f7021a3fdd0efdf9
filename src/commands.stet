// The commands that write. Each one edits copies of the State and the user's draft, which are
// discarded if the command is refused, so a command doesn't have to undo its earlier edits.
import ./calendar { show_span }
import ./drafts { Draft }
import ./hours { Minute, Span }
import ./moves { Move }
import ./notices { Notices }
import ./outcomes { Outcome }
import ./problems { Problem }
import ./promises
import ./protocol { Command, Context, Seen }
import ./refusal { Refusal }
import ./rest_checks
import ./state { State }
import ./swaps { Swap }
import ./team { Name }
import ./warnings

pub fn run(
  edit state: State,
  edit draft: Draft?,
  seen: Seen,
  context: Context,
  command: Command,
) -> Outcome {
  claim if succeeds and command.is_permitted(context) {
    promises.are_kept(old state, state, context, old draft, seen, command)
  } by {
    promises.no_harm_follows(old state, state, context, command)
    promises.no_harm_follows_a_withdrawal(old state, state, context, old draft, command)
  }

  claim if succeeds {
    promises.warns_of_overwork(state.roster, context, command, result.news)
  }

  Context { user, now, practice, .. } = context
  match command {
    :plan(midwife, role, span) => {
      state.roster.assign(midwife, role, span)
      if rest_checks.breach(state.roster, practice.rules, midwife, span) is some(breach) {
        fail breach
      }

      state.notices.tell(midwife, now, "The planner made you {role.title} {show_span(span)}.")
      Outcome(:done, "{midwife} is {role.title} {show_span(span)}.")
    }
    :unplan(midwife, role, span) => {
      state.roster.release(midwife, role, span)
      state.notices.tell(midwife, now, "The planner took you off {role.title} {show_span(span)}.")
      Outcome(:done, "Nobody is {role.title} {show_span(span)}.")
    }
    :propose => {
      proposed = draft.take() else fail drafts.no_draft()
      propose(edit state, context, proposed.moves)
    }
    :confirm(number) => {
      check_seen(state.swap(number), seen, context, number)
      confirm(edit state, context, number)
    }
    :decline(number) => {
      swap = state.update_swap(number, user, now, (waiting, _) => waiting.call_off(user))
      Outcome(:done, "Swap {number} {swap.status_text()}")
    }
    :withdraw(number, part) => withdraw(edit state, context, number, part)
    :clear => Outcome(:done, "{state.notices.clear(user, seen.last_notice)} cleared.")
    :report(span) => report(edit state, context, span)
    :unreport(span) => {
      worked = state.roster.schedule(user).worked
      if not worked.overlaps(span.hours()) { fail Refusal(:time, "You reported no work then.") }
      state.roster.set_work(practice.rules, user, worked.without(span.hours()))
      Outcome(:done, "You didn't work {show_span(span)}.")
    }
    :away(midwife, span) => mark_away(edit state, context, midwife, span)
    :unaway(midwife, span) => unmark_away(edit state, context, midwife, span)
  }
}

fn propose(edit state: State, context: Context, parts: [Move]) -> Outcome {
  if parts.is_empty() { fail Refusal(:draft, "The draft is empty.") }

  // Nobody is asked to agree to a swap that can't happen now.
  parties = swaps.parties(parts)
  if parties.first_where(name => not context.practice.midwives.has(name)) is some(leaver) {
    fail Problem.has_left(leaver)
  }

  _ = moves.make_checked(state.roster, parts, context.practice, context.now)
  number = state.add_swap(Swap(context.user, parts))
  request = "Swap {number} by {context.user} needs your answer. Type: show {number}"
  for midwife in parties {
    if midwife != context.user { state.notices.tell(midwife, context.now, request) }
  }

  confirm(edit state, context, number)
}

// A `confirm` names only a number, so it could be meant for the swap as it was before a withdrawal.
fn check_seen(swap: Swap, seen: Seen, context: Context, number: Int) {
  is_as_seen = swap.version == 0 or seen.swap_versions.get(number) == some(swap.version)
  if not is_as_seen and swap.awaits(context.user, context.now) {
    fail Refusal(:swap, "A part of that swap was withdrawn, so read it first. Type: show {number}")
  }
}

fn confirm(edit state: State, context: Context, number: Int) -> Outcome {
  claim if succeeds {
    promises.swaps_whole_or_not(old state, state, context)
      and promises.agrees_only_for_user(old state, state, context.user, none, :confirm(number))
      and state.roster.has_all_but_duties_of((old state).roster)
  }

  claim if (old state).roster.shares_no_role() { state.roster.shares_no_role() }

  claim if (old state).stored_swap(number) is some(was)
      and not was.awaits(context.user, context.now) {
    state.stored_swap(number) is some(swap) and swap.agreed == was.agreed
  }

  // It changes no part and no other swap. If this one goes on waiting, nobody is told anything.
  claim every other: Int {
    other == number or state.stored_swap(other) == (old state).stored_swap(other)
  }

  claim if succeeds {
    (old state).stored_swap(number) is some(was)
      and state.stored_swap(number) is some(swap)
      and swap.moves == was.moves
      and if swap.status is :waiting {
        swap.agreed.has(context.user) and identical(state.notices, (old state).notices)
      }
  }

  Context { user, now, practice, .. } = context
  swap = state.update_swap(
    number,
    user,
    now,
    (waiting, roster) => waiting.confirm(user, edit roster, practice, now),
  )
  outcome_for(number, swap)
}

// The proposer agrees to what's left, as she did when she proposed it.
fn withdraw(edit state: State, context: Context, number: Int, part: Int) -> Outcome {
  claim if succeeds {
    promises.swaps_whole_or_not(old state, state, context)
      and promises.agrees_only_for_user(
        old state,
        state,
        context.user,
        none,
        :withdraw(number, part),
      )
      and promises.withdraws_just_its_part(old state, state, context, :withdraw(number, part))
      and state.roster.has_all_but_duties_of((old state).roster)
  }

  claim if succeeds {
    promises.tells_whom_it_awaits_again(old state, state, :withdraw(number, part))
  }

  claim if (old state).roster.shares_no_role() { state.roster.shares_no_role() }

  Context { user, now, .. } = context
  before = state.swap(number)
  after = state.update_swap(number, user, now, (swap, _) => swap.withdraw(user, number, part, now))
  if after.status is :lapsed { return outcome_for(number, after) }

  // Whoever still has a part had one before, so everyone whom the swap awaits again is told.
  prove promises.lacks_just(after, before, part)
  prove before.proposer == user
  prove identical(state.notices, (old state).notices)
  prove every name: Name {
    if after.involves(name) { before.involves(name) }
  }

  tell_of_withdrawal(edit state.notices, number, part, before, after, now)
  confirm(edit state, context, number)
}

// Tells everyone who was in the swap but its proposer, even a midwife who has left.
fn tell_of_withdrawal(
  edit notices: Notices,
  number: Int,
  part: Int,
  before: Swap,
  after: Swap,
  now: Minute,
) {
  claim every name in before.agreed {
    if name != before.proposer and before.involves(name) and after.involves(name) {
      notices.has_told(name, "Your confirmation no longer counts.", old notices)
    }
  }

  news = "{before.proposer} withdrew a part of swap {number}: {before.moves[part - 1].text()}."
  still_in = swaps.parties(after.moves)
  colleagues = swaps.parties(before.moves).filter(midwife => midwife != before.proposer)
  for done, colleague in colleagues {
    invariant every i in 0..done {
      if before.agreed.has(colleagues[i]) and still_in.has(colleagues[i]) {
        notices.has_told(colleagues[i], "Your confirmation no longer counts.", old notices)
      }
    }

    advice = if before.agreed.has(colleague) and still_in.has(colleague) {
      "Your confirmation no longer counts. Type: show {number}, then confirm {number}"
    } else {
      "Type: show {number}"
    }

    notices.tell(colleague, now, "{news} {advice}")
  }
}

fn outcome_for(number: Int, swap: Swap) -> Outcome {
  news = "Swap {number} {swap.status_text()}"
  match swap.status {
    :waiting | :done => Outcome(:done, news)
    :called_off(_) | :lapsed | :failed(_) => Outcome(:fell_through, news)
  }
}

fn report(edit state: State, context: Context, work: Span) -> Outcome {
  Context { user, now, practice, .. } = context
  before = state.roster.schedule(user)
  state.roster.set_work(practice.rules, user, before.worked.union(work.hours()))
  if warnings.of_long_night(user, before, state.roster.schedule(user), now) is some(warning) {
    warning.send(edit state.notices, practice, now, by: user)
  }

  var news = "You worked {show_span(work)}."
  for span in before.worked.within(work).spans {
    news.add("\nYou had already reported {show_span(span)}.")
  }

  if rest_checks.overwork(state.roster, practice.rules, user, now) is some(breach) {
    news.add("\nWarning: {breach.refusal().message}")
  }

  Outcome(:worked, news)
}

fn mark_away(edit state: State, context: Context, midwife: Name, span: Span) -> Outcome {
  Context { user, now, practice, .. } = context
  before = state.roster.schedule(midwife)
  state.roster.set_away(midwife, before.away.union(span.hours()))
  if user != midwife {
    state.notices.tell(midwife, now, "The planner marked you away {show_span(span)}.")
  }

  if warnings.of_time_away(midwife, before, span) is some(warning) {
    warning.send(edit state.notices, practice, now, by: user)
  }

  Outcome(:away(midwife, span), "{midwife} is away {show_span(span)}.")
}

fn unmark_away(edit state: State, context: Context, midwife: Name, span: Span) -> Outcome {
  away = state.roster.schedule(midwife).away
  if not away.overlaps(span.hours()) { fail Refusal(:time, "{midwife} isn't away then.") }
  state.roster.set_away(midwife, away.without(span.hours()))
  if context.user != midwife {
    state.notices.tell(midwife, context.now, "The planner marked you not away {show_span(span)}.")
  }

  Outcome(:done, "{midwife} isn't away {show_span(span)}.")
}
