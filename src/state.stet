// The stored data, and the list of rules that every change to it has to follow. The rules
// themselves are in rules/, by subject.
part rules/setup, rules/record_keeping, rules/samples, rules/aliquots, rules/runs, rules/results
part rules/orders, rules/true_events, rules/roles

import error
import server/saved_state { Tx }
import server/store
import ./contents { Milliliters, Volume }
import ./definitions
import ./history { Event }
import ./indexes {
  AliquotIndexes, EventIndexes, OrderIndexes, PersonIndexes, ResultIndexes, RunHandoverIndexes,
  RunIndexes,
}
import ./progress
import ./records {
  Aliquot, Approval, LabResult, LabTest, Line, Order, Person, Remark, Role, Run, RunHandover,
  Sample,
}
import ./staff_history { Given, StaffChange, StaffEvent }

// The id of whoever signs in with MANAGER_TOKEN.
pub const manager: Literal = "manager"

// Tests and people are keyed by name, an order by its sample's id and its test's name, an event by
// its container's id or its person's name and then its own id, a run's handover likewise, and the
// rest by id. A name may look like an id, so the histories are kept apart.
pub type State {
  pub lab_tests: store.Table<Text, LabTest> = store.Table(),
  pub people: store.Table<Text, Person, store.InMemory, PersonIndexes> = store.Table(),
  pub staff_history: store.Table<(Text, Text), StaffEvent> = store.Table(),
  pub samples: store.Table<Text, Sample> = store.Table(),
  pub history: store.Table<(Text, Text), Event, store.InMemory, EventIndexes> = store.Table(),
  pub aliquots: store.Table<Text, Aliquot, store.InMemory, AliquotIndexes> = store.Table(),
  pub runs: store.Table<Text, Run, store.InMemory, RunIndexes> = store.Table(),
  pub run_handovers: store.Table<(Text, Text), RunHandover, store.InMemory, RunHandoverIndexes> =
    store.Table(),
  pub results: store.Table<Text, LabResult, store.InMemory, ResultIndexes> = store.Table(),
  pub orders: store.Table<(Text, Text), Order, store.InMemory, OrderIndexes> = store.Table(),
}

pub State is store.Tables

pub const database = saved_state.Database<State>.new()

// These follow a reference from another row. No row is ever removed, so it's always there.
pub fn State.lab_test(self, name: Str) -> LabTest {
  @lab_tests.get(name) else panic("a row names a test that doesn't exist")
}

pub fn State.sample(self, id: Str) -> Sample {
  @samples.get(id) else panic("a row names a sample that doesn't exist")
}

pub fn State.run(self, id: Str) -> Run {
  @runs.get(id) else panic("a row names a run that doesn't exist")
}

pub fn State.lab_result(self, id: Str) -> LabResult {
  @results.get(id) else panic("the caller has found or saved the result")
}

// Whether they're the run's analyst, or ever were.
pub fn State.has_held_run(self, name: Str, id: Str) -> Bool {
  @runs.get(id)?.analyst == name or @run_handovers.count_by(it => it.giver, (id, name)) > 0
}

pub State is saved_state.Stored {
  // A token may be revoked while a request that used it is waiting for its turn.
  fn check_caller(self, user: saved_state.AppUser, _now: Moment) {
    hash = user.key_hash else return
    if @people.get(user.id)?.token_hash != hash { fail error.new(401, code: "token_revoked") }
  }

  // These run after every change, and a change that breaks one isn't saved. The log names the
  // first that it breaks, and state.tests goes by that, so their order matters to those tests.
  fn rules(before: State, after: State, edit tx: Tx) {
    // A new table won't compile until it's listed here, as a reminder to give it rules.
    State {
      lab_tests: _,
      people: _,
      staff_history: _,
      samples: _,
      history: _,
      aliquots: _,
      runs: _,
      run_handovers: _,
      results: _,
      orders: _,
    } = after

    // rules/setup.stet
    limits_never_change(before, after, edit tx)
    names_keep_their_meaning(before, after, edit tx)
    only_the_manager_sets_up(before, after, edit tx)
    staff_changes_are_on_record(before, after, edit tx)

    // rules/record_keeping.stet
    history_is_never_rewritten(before, after, edit tx)
    containers_stay_on_record(before, after, edit tx)

    // rules/samples.stet
    only_clerks_keep_samples(before, after, edit tx)
    tested_samples_never_get_younger(before, after, edit tx)
    collection_times_have_passed(before, after, edit tx)
    owed_samples_are_not_discarded(before, after, edit tx)

    // rules/aliquots.stet
    origins_never_change(before, after, edit tx)
    aliquots_have_their_parents_sample(before, after, edit tx)
    volumes_add_up(before, after, edit tx)
    custodians_are_analysts(before, after, edit tx)
    only_custodians_use_aliquots(before, after, edit tx)
    emptied_containers_stay_empty(before, after, edit tx)

    // rules/runs.stet
    blanks_and_voidings_are_final(before, after, edit tx)
    runs_change_hands_on_record(before, after, edit tx)
    only_analyst_or_reviewer_hands_over(before, after, edit tx)
    only_its_analyst_opens_and_closes(before, after, edit tx)
    only_analyst_or_reviewer_voids(before, after, edit tx)

    // rules/results.stet
    results_are_never_rewritten(before, after, edit tx)
    results_say_who_tested_what(before, after, edit tx)
    rejected_values_are_not_restored(before, after, edit tx)
    only_outside_reviewers_approve(before, after, edit tx)
    only_outside_reviewers_reject(before, after, edit tx)
    only_corrections_supersede(before, after, edit tx)

    // rules/orders.stet
    only_clerks_keep_orders(before, after, edit tx)
    orders_stay_on_record(before, after, edit tx)

    // rules/true_events.stet
    events_are_true(before, after, edit tx)

    // These are about every stored row, so they're only proved, and never run. Only the tests that
    // break a rule on purpose skip them. They can't move to a helper, since it takes a
    // `proved require` here to have the rules above proved of the routes, and not of any change.
    if not tx.skips_proof {
      proved require if definitions.is_traceable(before) { definitions.is_traceable(after) }
      proved require if definitions.approvers_are_outsiders(before) {
        definitions.approvers_are_outsiders(after)
      }

      proved require if definitions.tests_follow_collection(before) {
        definitions.tests_follow_collection(after)
      }

      proved require if definitions.collection_times_are_recorded(before) {
        definitions.collection_times_are_recorded(after)
      }

      proved require if definitions.has_one_chain_per_aliquot(before) {
        definitions.has_one_chain_per_aliquot(after)
      }

      proved require if definitions.has_one_chain_per_aliquot(before) {
        definitions.rejected_values_stay_out(before, after)
      }

      proved require if definitions.is_traceable(before) and definitions.answers_are_true(before) {
        definitions.answers_are_true(after)
      }

      proved require if definitions.is_traceable(before) {
        definitions.owed_samples_stay(before, after)
      }

      proved require definitions.tests_follow_their_run(before, after)
      proved require definitions.late_marks_stay(before, after)
      proved require definitions.releases_stay(before, after)
      proved require definitions.nothing_is_revived(before, after)
    }
  }
}
