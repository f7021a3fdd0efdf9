// The stored data, and the rules that every change to it has to follow.
import server/saved_state
import server/store
import ./roster { Roster }
import ./team { Role }

pub type State { pub roster: Roster = Roster.new() }

pub State is store.Tables

pub fn State.new() -> State { State {} }

pub const database = saved_state.Database<State>.new()

pub State is saved_state.Stored {
  // This runs after every change, and nothing is saved if a rule is broken.
  fn rules(_before: State, after: State, edit tx: saved_state.Tx) {
    is_shared = Role.all.any(role => after.roster.is_shared(role))
    tx.guard_rule("two midwives never have the same role at once", not is_shared)
  }
}
