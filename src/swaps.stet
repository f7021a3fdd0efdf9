// A proposed swap, and how it ends. An agreement is to exactly its moves, so it's cleared if one of
// them is withdrawn.
import server/store
import ./hours { Minute }
import ./moves { Move }
import ./refusal { Refusal }
import ./roster { Roster }
import ./team { Name, Practice, Role }

pub type Status =
  | waiting
  | done
  | called_off(by: Name)
  | lapsed                // Its hours began before everyone agreed.
  | failed(reason: Text)  // Everyone agreed, but it was no longer allowed.

pub type Swap {
  pub readonly proposer: Name,
  pub readonly moves: List<Move>,
  pub readonly agreed: List<Name> = [],
  pub readonly status: Status = :waiting,
  pub readonly version: Int = 0,  // The number of parts that have been withdrawn.
}
  // **Consent.** A swap is done only if everyone who gives or takes hours in it has agreed.
  // allow(slow-guard): a draft limits the number of moves.
  claim if @status is :done {
    every move in @moves {
      @agreed.has(move.to) and (if move.from is some(giver) { @agreed.has(giver) } else { true })
    }
  }

pub Swap is store.Row, Equal

// Nobody has agreed to a new swap, not even its proposer.
pub fn Swap.new(proposer: Name, moves: [Move]) -> Swap { Swap { proposer, moves: copy moves } }

// Returns everyone who gives or takes hours.
pub fn parties(moves: [Move]) -> List<Name> {
  claim every move in moves {
    result.has(move.to) and (if move.from is some(giver) { result.has(giver) } else { true })
  }

  claim every name in result {
    any move in moves { move.to == name or move.from == some(name) }
  }

  var names = List<Name>()
  for move in moves {
    if move.from is some(giver) { names.push_unique(giver) }
    names.push_unique(move.to)
  }

  names
}

pub spec fn Swap.involves(self, midwife: Name) -> Bool {
  any move in @moves { move.to == midwife or move.from == some(midwife) }
}

pub fn Swap.awaited(self) -> List<Name> { parties(@moves).filter(name => not @agreed.has(name)) }

pub fn Swap.is_overdue(self, now: Minute) -> Bool {
  @status is :waiting and @moves.any(move => move.is_too_late(now))
}

// Returns whether her confirmation would count as a new agreement.
pub fn Swap.awaits(self, midwife: Name, now: Minute) -> Bool {
  @status is :waiting and not @is_overdue(now) and @awaited().has(midwife)
}

// Records that a midwife agrees. If she's the last, the swap is checked against the roster as it is
// now, and takes effect or fails.
pub fn Swap.confirm(edit self, midwife: Name, edit roster: Roster, practice: Practice, now: Minute)
    fails Refusal {
  // She agrees only for herself, and only to the moves that were proposed.
  claim every name in @agreed { name == midwife or (old @agreed).has(name) }
  claim @moves == old @moves and @version == old @version and @proposer == old @proposer
  claim if not (old self).awaits(midwife, now) { @agreed == old @agreed }

  // **Whole or not at all,** and only if the rest rules hold in the roster that results.
  claim if succeeds and @status is :done {
    moves.are_made(@moves, now, old roster, roster)
      and moves.are_rested(@moves, now, practice.rules, roster)
      and every move in @moves { move.may_start_late or move.span.start >= now }
  } else {
    identical(roster, old roster)
  }

  // Whatever the moves are, nobody's hours change behind her back or in the past, nobody gets hours
  // in her recovery, and no minute loses its cover.
  claim every name: Name, role: Role, minute: Int {
    if not @agreed.has(name) or minute < now {
      roster.holds(name, role, minute) == (old roster).holds(name, role, minute)
    }
  }

  claim every name: Name, role: Role, minute: Int {
    if roster.is_recovering(name, minute) and roster.holds(name, role, minute) {
      (old roster).holds(name, role, minute)
    }
  }

  claim every role: Role, minute: Int {
    if (old roster).is_covered(role, minute) { roster.is_covered(role, minute) }
  }

  claim roster.has_all_but_duties_of(old roster)
  claim if (old roster).shares_no_role() { roster.shares_no_role() }

  @check_open_to(midwife)
  if @is_overdue(now) { return @lapse() }

  @agreed.push_unique(midwife)
  if not @awaited().is_empty() { return }

  roster = moves.make_checked(roster, @moves, practice, now) catch problem {
    @status = :failed(problem.refusal().message)
    return
  }

  // These two steps save the proof a long search.
  prove every name: Name, role: Role, minute: Int {
    if moves.takes(@moves, name, role, minute, now)
        or moves.gives(@moves, name, role, minute, now) {
      @agreed.has(name) and minute >= now
    }
  }

  proof moves.cover_is_kept(@moves, now, practice.rules, old roster, roster)
  @status = :done
}

// Removes a part, counted from 1, unless the swap lapses first. At least one is left, and nobody
// has agreed to that. `number` is the swap's own, for a refusal to name.
pub fn Swap.withdraw(edit self, midwife: Name, number: Int, part: Int, now: Minute) fails Refusal {
  claim if succeeds and @status is not :lapsed {
    1 <= part <= (old @moves).size
      and @moves == (old @moves)[..part - 1] + (old @moves)[part..]
      and not @moves.is_empty()
      and @agreed.is_empty()
  }

  if midwife != @proposer {
    fail Refusal(:who, "Only {@proposer} can withdraw a part of that swap.")
  }

  @check_open_to(midwife)
  if @is_overdue(now) { return @lapse() }

  if not (1 <= part <= @moves.size) { fail Refusal(:swap, "There's no such part.") }
  if @moves.size == 1 {
    fail Refusal(:swap, "That's its only part. Type: decline {number}")
  }

  _ = @moves.remove(part - 1)
  @agreed.clear()
  @version += 1
}

pub fn Swap.lapse(edit self) { @status = :lapsed }

// Anyone involved may call off a swap that's waiting, even after she has agreed.
pub fn Swap.call_off(edit self, midwife: Name) fails Refusal {
  @check_open_to(midwife)
  @status = :called_off(midwife)
}

fn Swap.check_open_to(self, midwife: Name) fails Refusal {
  if not parties(@moves).has(midwife) { fail Refusal(:who, "You aren't involved in that swap.") }
  if @status is not :waiting { fail Refusal(:swap, "That swap {@status_text()}") }
}

// Finishes a sentence whose subject is the swap.
pub fn Swap.status_text(self) -> Text {
  match @status {
    :waiting => "is waiting for {@awaited().join(", ")}."
    :done => "has taken effect."
    :called_off(midwife) => "was called off by {midwife}."
    :lapsed => "lapsed, as it wasn't agreed in time."
    :failed(reason) => "failed its last check: {reason}"
  }
}
