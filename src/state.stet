// The stored data, and the rules that every change to it has to follow.
import server/saved_state
import server/store
import ./hours { Hours, Minute }
import ./notices { Notices }
import ./refusal { Refusal }
import ./roster { Roster }
import ./swaps { Swap }
import ./team { Name, Role }

// Each quota is for one midwife, so that one who reaches hers doesn't stop the others.
const max_spans = 10_000  // That's a shift every day for 27 years.
const max_swaps_per_proposer = 10_000
const max_waiting_per_proposer = 20

data SwapIndexes { by_proposer: store.Index<Text>, waiting_by_proposer: store.Index<Text> }

SwapIndexes is store.Indexes<Int, Swap> {
  fn add_keys(edit self, _number: Int, swap: Swap) {
    @by_proposer.add(swap.proposer)
    if swap.status is :waiting { @waiting_by_proposer.add(swap.proposer) }
  }
}

pub type State {
  pub roster: Roster = Roster.new(),
  pub notices: Notices = Notices.new(),
  swaps: store.Table<Int, Swap, store.InMemory, SwapIndexes> = store.Table(),
}

pub State is store.Tables

pub fn State.new() -> State { State {} }

pub const database = saved_state.Database<State>.new()

pub State is saved_state.Stored {
  // This runs after every change, and nothing is saved if a rule is broken.
  fn rules(before: State, after: State, edit tx: saved_state.Tx) {
    is_shared = Role.all.any(role => after.roster.is_shared(role))
    tx.guard_rule("two midwives never have the same role at once", not is_shared)

    everyone = after.roster.all_schedules()
    tx.guard_rule(
      "a midwife's hours fit her quota",
      everyone.all(
        hers => fits_quota(hers.first) and fits_quota(hers.backup) and fits_quota(hers.worked)
      ),
      message: "A midwife would have too many separate shifts or reports.",
    )

    tx.guard_rule(
      "a midwife's time away fits her quota",
      everyone.all(hers => fits_quota(hers.away)),
      message: "A midwife would have too many separate spans of time away.",
    )

    endings_are_final = after.swaps.all_old_rows(before.swaps, swap => swap.status is :waiting)
    kept_endings = tx.keeps_rule("a swap that has ended never changes", endings_are_final)
    proved require kept_endings

    // **One midwife to a role.** It's true of a new line, and no change can make it false.
    if not tx.skips_proof {
      proved require if before.roster.shares_no_role() { after.roster.shares_no_role() }
    }
  }
}

fn fits_quota(set: Hours) -> Bool { set.spans.size <= max_spans }

pub proof fn a_new_line_shares_no_role() { claim State {}.roster.shares_no_role() }

// ## Swaps

pub spec fn State.stored_swap(self, number: Int) -> Swap? { @swaps.row(number) }

pub spec fn State.has_swaps_of(self, other: State) -> Bool {
  every number: Int { @stored_swap(number) == other.stored_swap(number) }
}

pub fn State.swap(self, number: Int) -> Swap {
  @swaps.get(number) else fail Refusal(:swap, "There's no such swap.")
}

// Returns them with their numbers, oldest first.
pub fn State.waiting_swaps(self) -> List<(Int, Swap)> {
  @swaps.all_by(it => it.waiting_by_proposer).to_list().sorted_by(row => row.0)
}

// Returns the swap's number. Swaps are never removed, so a number is never used again.
pub fn State.add_swap(edit self, take swap: Swap) -> Int {
  if @swaps.count_by(it => it.by_proposer, swap.proposer) >= max_swaps_per_proposer {
    fail Refusal(:full, "You can't propose more swaps. Ask a colleague to propose this one.")
  }

  if @swaps.count_by(it => it.waiting_by_proposer, swap.proposer) >= max_waiting_per_proposer {
    fail Refusal(:full, "You already have {max_waiting_per_proposer} swaps waiting.")
  }

  number = @swaps.size() + 1
  @swaps.insert(number, swap)
  number
}

// Returns the swap as it is afterward. If it has ended, everyone in it but `by` is told.
pub fn State.update_swap(
  edit self,
  number: Int,
  by: Name?,
  now: Minute,
  update: fn(edit Swap, edit Roster) fails Refusal,
) -> Swap {
  var swap = @swap(number)
  update(edit swap, edit @roster)
  @swaps.put(number, swap)
  if swap.status is not :waiting {
    for midwife in swaps.parties(swap.moves) {
      if by != some(midwife) {
        @notices.tell(midwife, now, "Swap {number} {swap.status_text()}")
      }
    }
  }

  swap
}

pub fn State.overdue_swaps(self, now: Minute) -> List<Int> {
  @waiting_swaps().filter(((_, swap)) => swap.is_overdue(now)).map(((number, _)) => number)
}

pub fn State.lapse_overdue_swaps(edit self, now: Minute) {
  for number in @overdue_swaps(now) {
    _ = @update_swap(number, none, now, (swap, _) => swap.lapse()) catch _ {
      panic("the swap was just found")
    }
  }
}
