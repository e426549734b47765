// The stored data, and the rules that every change to it has to follow.
import server/saved_state { Tx }
import server/store
import ./records { LabTest }

// The id of whoever signs in with MANAGER_TOKEN.
pub const manager: Literal = "manager"

pub type State {
  pub lab_tests: store.Table<Text, LabTest> = store.Table(),  // by name
}

pub State is store.Tables

pub const database = saved_state.Database<State>.new()

pub State is saved_state.Stored {
  // These run after every change, and a change that breaks one isn't saved.
  fn rules(before: State, after: State, edit tx: Tx) {
    // A new table won't compile until it's listed here.
    State { lab_tests } = after

    limits_are_fixed = lab_tests.all_old_rows(before.lab_tests, _ => false)
    kept_limits = tx.keeps_rule("a test's limits never change", limits_are_fixed)
    proved require kept_limits
  }
}
