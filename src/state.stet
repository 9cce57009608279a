// The stored data, and the rules that every change to it has to follow.
import server/saved_state { Tx }
import server/store
import ./access

pub data Windrow {}

pub type State {
  pub windrows: store.Table<Text, Windrow> = store.Table(),  // by name
}

pub State is store.Tables

pub const database = saved_state.Database<State>.new()

pub State is saved_state.Stored {
  fn rules(before: State, after: State, edit tx: Tx) {
    State { windrows } = after

    by_workers = windrows.all_changes(before.windrows, (_, _, _) => access.has_role(tx, :worker))
    tx.guard_rule("an auditor changes nothing", by_workers)
  }
}
