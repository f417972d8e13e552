// The stored data, and the rules that it follows. Rows are kept in memory, and each change is
// synced to a log on disk before its response is sent.
import server/saved_state { Tx }
import server/store
import ./names { Title }

pub const admin_role = 1

pub data Depot { name: Title }

pub type State {
  pub depots: store.Table<Text, Depot> = store.Table(),  // by code
}

pub State is store.Tables

pub const database = saved_state.Database<State>.new()

pub State is saved_state.Stored {
  keeps_members = true

  // This runs after every change, whichever route or job made it. If a rule is broken, nothing is
  // saved.
  fn rules(before: State, after: State, edit tx: Tx) {
    // A new table won't compile until it's listed here.
    State { depots } = after

    tx.guard_rule("a depot is never changed", depots.all_old_rows(before.depots, _ => false))
  }
}
