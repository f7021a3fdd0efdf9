// The harm that no command does, in a midwife's terms. It all follows from effects.stet, by the
// lemmas at the end. The numbers are those of the rules in NOTES.md.
part of promises

pub spec fn does_no_harm(before: State, after: State, context: Context, command: Command) -> Bool {
  keeps_to_rest(before.roster, after.roster, context.practice.rules)
    and gives_no_time_away(before.roster, after.roster)
    and keeps_to_consent(before, after, context.now, command)
    and holds_nobody_to_half(before, after, context.user)
    and moves_no_withdrawn_part(before, after, context.now, command)
    and adds_at_most_a_day(before.roster, after.roster)
    and keeps_her_time_away(before.roster, after.roster, context)
    and keeps_cover(before.roster, after.roster, command)
}

// **Rule 2: nobody is overworked.** However she came by a new minute, it's in hours that she's
// rested for.
pub spec fn keeps_to_rest(before: Roster, after: Roster, rules: Rules) -> Bool {
  every name: Name, role: Role, minute: Int {
    if after.holds(name, role, minute) and not before.holds(name, role, minute) {
      any taken: Span {
        taken.has(minute) and after.is_rested_for(rules, name, taken)
      }
    }
  }
}

// **Rule 2: her holiday is safe.** However she came by a new minute, she wasn't away in it, and
// isn't now.
pub spec fn gives_no_time_away(before: Roster, after: Roster) -> Bool {
  every name: Name, role: Role, minute: Int {
    if after.holds(name, role, minute) and not before.holds(name, role, minute) {
      not before.is_away(name, minute) and not after.is_away(name, minute)
    }
  }
}

// **Rule 4: nothing behind her back.** Unless it's the planner's doing, a minute of her duty comes
// or goes only as a swap that she agreed to takes effect. The past never changes.
pub spec fn keeps_to_consent(before: State, after: State, now: Minute, command: Command) -> Bool {
  every name: Name, role: Role, minute: Int {
    if after.roster.holds(name, role, minute) != before.roster.holds(name, role, minute) {
      minute >= now
        and (command is :plan(_, _, _) | :unplan(_, _, _) or any number: Int {
          takes_effect(before, after, number)
            and after.stored_swap(number) is some(swap)
            and swap.agreed.has(name)
        })
    }
  }
}

// **Rule 4: no half of a trade.** Whatever takes a part out of a swap moves no colleague's hours,
// and leaves no colleague having agreed to the rest.
pub spec fn holds_nobody_to_half(before: State, after: State, user: Name) -> Bool {
  every number: Int {
    if before.stored_swap(number) is some(was)
        and after.stored_swap(number) is some(swap)
        and swap.moves != was.moves {
      every name: Name, role: Role, minute: Int {
        name == user
          or (not swap.agreed.has(name)
            and after.roster.holds(name, role, minute) == before.roster.holds(name, role, minute))
      }
    }
  }
}

// **Rule 5: a withdrawn part stays out.** No swap ever gains a part, and a minute that moves at a
// `withdraw` is in one of the parts that she didn't name.
pub spec fn moves_no_withdrawn_part(
  before: State,
  after: State,
  now: Minute,
  command: Command,
) -> Bool {
  (every number: Int {
    if before.stored_swap(number) is some(was) and after.stored_swap(number) is some(swap) {
      every move in swap.moves { was.moves.has(move) }
    }
  })
    and if command is :withdraw(number, part) and before.stored_swap(number) is some(was) {
      every name: Name, role: Role, minute: Int {
        if after.roster.holds(name, role, minute) != before.roster.holds(name, role, minute) {
          any i in 0..was.moves.size { i != part - 1 and was.moves[i].passes(role, minute, now) }
        }
      }
    }
}

// **Rule 7: no mistyped year.** All the work that one command adds lies within 24 hours.
pub spec fn adds_at_most_a_day(before: Roster, after: Roster) -> Bool {
  every name: Name, minute: Int, later: Int {
    if after.has_worked(name, minute)
        and not before.has_worked(name, minute)
        and later - minute >= 24 * 60 {
      after.has_worked(name, later) == before.has_worked(name, later)
    }
  }
}

// **Rule 10: her time is hers.** Only she or the planner changes a minute of her time away, never
// in the past, and that moves nobody's duty.
pub spec fn keeps_her_time_away(before: Roster, after: Roster, context: Context) -> Bool {
  every name: Name, minute: Int {
    if after.is_away(name, minute) != before.is_away(name, minute) {
      (context.user == name or context.user == "planner")
        and minute >= context.now
        and after.has_duties_of(before)
    }
  }
}

// **No new gaps,** unless the planner takes someone off, a midwife changes her reports, or it's a
// minute of an `away` in which she has the role.
pub spec fn keeps_cover(before: Roster, after: Roster, command: Command) -> Bool {
  command is :unplan(_, _, _) | :report(_) | :unreport(_) or every role: Role, minute: Int {
    if before.is_covered(role, minute) {
      after.is_covered(role, minute)
        or (command is :away(midwife, span)
          and span.has(minute)
          and before.holds(midwife, role, minute))
    }
  }
}

// ## Lemmas

pub proof fn no_harm_follows(before: State, after: State, context: Context, command: Command) {
  require command.is_permitted(context), moves_just_its_hours(before, after, context, command)
  require reports_only_for_user(before.roster, after.roster, context.user, command)
  require marks_just_its_time_away(before.roster, after.roster, command)
  require after.roster.has_leavings_of(before.roster)
  claim keeps_her_time_away(before.roster, after.roster, context)
  claim gives_no_time_away(before.roster, after.roster)
  claim keeps_cover(before.roster, after.roster, command)
  claim keeps_to_consent(before, after, context.now, command)
  claim keeps_to_rest(before.roster, after.roster, context.practice.rules)
  claim adds_at_most_a_day(before.roster, after.roster)

  // Without this step, the proof needs a long search.
  prove every number: Int {
    if takes_effect(before, after, number) { keeps_cover(before.roster, after.roster, command) }
  } by {
    if after.stored_swap(number) is some(done) {
      moves.cover_is_kept(
        done.moves, context.now, context.practice.rules, before.roster, after.roster,
      )
    }
  }
}

pub proof fn no_harm_follows_a_withdrawal(
  before: State,
  after: State,
  context: Context,
  draft: Draft?,
  command: Command,
) {
  require moves_just_its_hours(before, after, context, command)
  require agrees_only_for_user(before, after, context.user, draft, command)
  require withdraws_just_its_part(before, after, context, command)
  claim holds_nobody_to_half(before, after, context.user)
  claim moves_no_withdrawn_part(before, after, context.now, command)
}
