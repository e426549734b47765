// The stored data, and the rules that every change to it has to follow.
part authority, true_events, rules/setup, rules/record_keeping, rules/samples, rules/aliquots

import error
import server/saved_state { Tx }
import server/store
import ./contents { Milliliters, Volume }
import ./definitions
import ./history { Event }
import ./indexes {
  AliquotIndexes, EventIndexes, OrderIndexes, PersonIndexes, ResultIndexes, RunHandoverIndexes,
  RunIndexes,
}
import ./progress
import ./records {
  Aliquot, Approval, LabResult, LabTest, Line, Order, Person, Remark, Role, Run, RunHandover,
  Sample,
}
import ./staff_history { Given, StaffChange, StaffEvent }

// The id of whoever signs in with MANAGER_TOKEN.
pub const manager: Literal = "manager"

// Tests and people are keyed by name, an order by its sample's id and its test's name, an event by
// its container's id or its person's name and then its own id, a run's handover likewise, and the
// rest by id. A name may look like an id, so the histories are kept apart.
pub type State {
  pub lab_tests: store.Table<Text, LabTest> = store.Table(),
  pub people: store.Table<Text, Person, store.InMemory, PersonIndexes> = store.Table(),
  pub staff_history: store.Table<(Text, Text), StaffEvent> = store.Table(),
  pub samples: store.Table<Text, Sample> = store.Table(),
  pub history: store.Table<(Text, Text), Event, store.InMemory, EventIndexes> = store.Table(),
  pub aliquots: store.Table<Text, Aliquot, store.InMemory, AliquotIndexes> = store.Table(),
  pub runs: store.Table<Text, Run, store.InMemory, RunIndexes> = store.Table(),
  pub run_handovers: store.Table<(Text, Text), RunHandover, store.InMemory, RunHandoverIndexes> =
    store.Table(),
  pub results: store.Table<Text, LabResult, store.InMemory, ResultIndexes> = store.Table(),
  pub orders: store.Table<(Text, Text), Order, store.InMemory, OrderIndexes> = store.Table(),
}

pub State is store.Tables

pub const database = saved_state.Database<State>.new()

// These follow a reference from another row. No row is ever removed, so it's always there.
pub fn State.lab_test(self, name: Str) -> LabTest {
  @lab_tests.get(name) else panic("a row names a test that doesn't exist")
}

pub fn State.sample(self, id: Str) -> Sample {
  @samples.get(id) else panic("a row names a sample that doesn't exist")
}

pub fn State.run(self, id: Str) -> Run {
  @runs.get(id) else panic("a row names a run that doesn't exist")
}

pub fn State.lab_result(self, id: Str) -> LabResult {
  @results.get(id) else panic("the caller has found or saved the result")
}

// Whether they're the run's analyst, or ever were.
pub fn State.has_held_run(self, name: Str, id: Str) -> Bool {
  @runs.get(id)?.analyst == name or @run_handovers.count_by(it => it.giver, (id, name)) > 0
}

pub State is saved_state.Stored {
  // A token may be revoked while a request that used it is waiting for its turn.
  fn check_caller(self, user: saved_state.AppUser, _now: Moment) {
    hash = user.key_hash else return
    if @people.get(user.id)?.token_hash != hash { fail error.new(401, code: "token_revoked") }
  }

  // These run after every change, and a change that breaks one isn't saved.
  fn rules(before: State, after: State, edit tx: Tx) {
    // A new table won't compile until it's listed here.
    State {
      lab_tests: _,
      people: _,
      staff_history,
      samples: _,
      history,
      aliquots: _,
      runs,
      run_handovers,
      results,
      orders,
    } = after

    // rules/setup.stet
    limits_never_change(before, after, edit tx)
    names_keep_their_meaning(before, after, edit tx)
    only_the_manager_sets_up(before, after, edit tx)
    staff_changes_are_on_record(before, after, edit tx)

    // rules/record_keeping.stet
    history_is_never_rewritten(before, after, edit tx)
    containers_stay_on_record(before, after, edit tx)

    // rules/samples.stet
    only_clerks_keep_samples(before, after, edit tx)
    tested_samples_never_get_younger(before, after, edit tx)
    collection_times_have_passed(before, after, edit tx)
    owed_samples_are_not_discarded(before, after, edit tx)

    // rules/aliquots.stet
    origins_never_change(before, after, edit tx)
    aliquots_have_their_parents_sample(before, after, edit tx)
    volumes_add_up(before, after, edit tx)
    custodians_are_analysts(before, after, edit tx)
    only_custodians_use_aliquots(before, after, edit tx)
    emptied_containers_stay_empty(before, after, edit tx)

    runs_only_advance = runs.all_changes(before.runs, (_, was, now) => {
      later = now else return false
      earlier = was else return true
      only_adds_to_run(earlier, later)
    })

    kept_runs = tx.keeps_rule("a run's test, blank and voiding are final", runs_only_advance)
    proved require kept_runs

    analysts_are_recorded = runs.all_changes(before.runs, (id, was, now) => {
      earlier = was else return now?.analyst == tx.user_id
      now?.analyst == earlier.analyst
        or run_handovers.count_under(id) > before.run_handovers.count_under(id)
    })

    kept_analysts =
      tx.keeps_rule("a run is its opener's until a handover is on record", analysts_are_recorded)
    proved require kept_analysts

    handovers_are_allowed = run_handovers.all_changes(before.run_handovers, ((id, _), _, now) => {
      is_handover_allowed(before, after, tx, id, now else return true)
    })

    kept_handovers = tx.keeps_rule(
      "only its analyst or a reviewer hands over a run, while it's open, to another analyst",
      handovers_are_allowed,
    )
    proved require kept_handovers

    blanks_are_genuine = runs.all_changes(before.runs, (_, was, now) => {
      is_run_by_analyst(before, tx, was, now else return true)
    })

    kept_blanks =
      tx.keeps_rule("only its analyst opens a run and enters its blank", blanks_are_genuine)
    proved require kept_blanks

    voidings_are_genuine = runs.all_changes(before.runs, (_, was, now) => {
      is_voiding_allowed(before, tx, was, now else return true)
    })

    kept_voidings =
      tx.keeps_rule("only its analyst or a reviewer voids a run", voidings_are_genuine)
    proved require kept_voidings

    results_are_fixed = results.all_changes(before.results, (_, was, now) => {
      earlier = was else return true
      now is some(later) and only_adds_to_result(earlier, later)
    })

    kept_results = tx.keeps_rule("a result is never rewritten", results_are_fixed)
    proved require kept_results

    results_are_genuine = results.all_changes(before.results, (id, was, now) => {
      (none, some(row)) = (was, now) else return true
      if not before.has_role(tx.user_id, :analyst) { return false }
      correction = row.correction else return is_fresh_result(before, after, tx, row)
      original = before.results.get(correction.of) else return false
      row.analyst == tx.user_id
        and before.runs.get(row.run)?.analyst == tx.user_id
        and correction.at == tx.now
        and row.value != original.value
        and has_same_testing(original, row)
        and original.superseded_by is none
        and results.get(correction.of)?.superseded_by == id
    })

    kept_genuine =
      tx.keeps_rule("a result says truly who tested what, and when", results_are_genuine)
    proved require kept_genuine

    rejections_are_final = results.all_changes(before.results, (_, was, now) => {
      (none, some(row)) = (was, now) else return true
      row.correction is none
        or before.results
          .all_with_key(it => it.rejected_of_aliquot, row.aliquot)
          .values()
          .all(rejected => rejected.value != row.value)
    })

    kept_final = tx.keeps_rule("no correction restores a rejected value", rejections_are_final)
    proved require kept_final

    // `LabResult` itself keeps its approvers apart from each other, and from its analyst.
    approvals_are_genuine = results.all_changes(before.results, (_, was, now) => {
      later = now else return true
      earlier = was else return later.approvals.is_empty()
      later.approvals == earlier.approvals
        or (later.approvals == earlier.approvals + [Approval { by: tx.user_id, at: tx.now }]
          and before.has_role(tx.user_id, :reviewer)
          and not after.has_held_run(tx.user_id, later.run)
          and after.is_valid_run(later.run))
    })

    kept_approvals =
      tx.keeps_rule("an approval is a reviewer's own, in a valid run", approvals_are_genuine)
    proved require kept_approvals

    rejections_are_genuine = results.all_changes(before.results, (_, was, now) => {
      is_rejection_allowed(before, tx, was, now else return true)
    })

    kept_rejections =
      tx.keeps_rule("only a reviewer who didn't test it rejects a result", rejections_are_genuine)
    proved require kept_rejections

    // Otherwise, anyone could take a result off its report by calling it superseded.
    successors_are_corrections = results.all_changes(before.results, (id, was, now) => {
      (none, some(next)) = (was?.superseded_by, now?.superseded_by) else return true
      not before.results.has(next) and results.get(next)?.correction?.of == id
    })

    kept_successors =
      tx.keeps_rule("only a correction supersedes a result", successors_are_corrections)
    proved require kept_successors

    orders_are_kept_by_clerks = orders.all_changes(before.orders, (_, was, now) => {
      now?.is_cancelled == was?.is_cancelled or before.has_role(tx.user_id, :clerk)
    })

    kept_orders = tx.keeps_rule("only clerks place or cancel orders", orders_are_kept_by_clerks)
    proved require kept_orders

    orders_are_recorded = orders.all_changes(before.orders, ((id, _), was, now) => {
      order = now else return false
      was?.is_cancelled == order.is_cancelled
        or history.count_under(id) > before.history.count_under(id)
    })

    kept_order_record =
      tx.keeps_rule("an order stays on record, with each change to it", orders_are_recorded)
    proved require kept_order_record

    events_are_true = history.all_changes(before.history, ((id, _), _, now) => {
      is_true_event(before, after, tx, id, now else return true)
    })
      and staff_history.all_changes(before.staff_history, ((name, _), _, now) => {
        is_true_staff_event(before, after, tx, name, now else return true)
      })
      and run_handovers.all_changes(before.run_handovers, ((id, _), _, now) => {
        is_true_handover(before, after, tx, id, now else return true)
      })

    kept_events = tx.keeps_rule("an event says truly what happened", events_are_true)
    proved require kept_events

    // These are about every stored row, so they're only proved, and never run. Only the tests that
    // break a rule on purpose skip them.
    if not tx.skips_proof {
      proved require if definitions.is_traceable(before) { definitions.is_traceable(after) }
      proved require if definitions.approvers_are_outsiders(before) {
        definitions.approvers_are_outsiders(after)
      }

      proved require if definitions.tests_follow_collection(before) {
        definitions.tests_follow_collection(after)
      }

      proved require if definitions.collection_times_are_recorded(before) {
        definitions.collection_times_are_recorded(after)
      }

      proved require if definitions.has_one_chain_per_aliquot(before) {
        definitions.has_one_chain_per_aliquot(after)
      }

      proved require if definitions.has_one_chain_per_aliquot(before) {
        definitions.rejected_values_stay_out(before, after)
      }

      proved require if definitions.is_traceable(before) and definitions.answers_are_true(before) {
        definitions.answers_are_true(after)
      }

      proved require if definitions.is_traceable(before) {
        definitions.owed_samples_stay(before, after)
      }

      proved require definitions.tests_follow_their_run(before, after)
      proved require definitions.late_marks_stay(before, after)
      proved require definitions.releases_stay(before, after)
      proved require definitions.withdrawals_stay(before, after)
    }
  }
}

fn State.is_valid_run(self, id: Str) -> Bool {
  run = @runs.get(id) else return false
  lab_test = @lab_tests.get(run.lab_test) else return false
  run.voiding is none and run.blank is some(blank) and blank.value <= lab_test.blank_limit
}

// Its analyst has a rule of its own.
fn only_adds_to_run(earlier: Run, later: Run) -> Bool {
  later == Run {
    ..earlier,
    analyst: later.analyst,
    blank: earlier.blank else later.blank,
    voiding: earlier.voiding else later.voiding,
  }
}

// Approvals have a rule of their own.
fn only_adds_to_result(earlier: LabResult, later: LabResult) -> Bool {
  has_same_testing(earlier, later)
    and later.analyst == earlier.analyst
    and later.value == earlier.value
    and later.correction == earlier.correction
    and (earlier.rejection is none or later.rejection == earlier.rejection)
    and (earlier.superseded_by is none or later.superseded_by == earlier.superseded_by)
}

fn has_same_testing(a: LabResult, b: LabResult) -> Bool {
  (a.sample, a.aliquot, a.run, a.tested_at) == (b.sample, b.aliquot, b.run, b.tested_at)
}

// Whether this change's analyst has just used up the aliquot, in their own open run for its test.
fn is_fresh_result(before: State, after: State, tx: Tx, row: LabResult) -> Bool {
  run = before.runs.get(row.run) else return false
  aliquot = before.aliquots.get(row.aliquot) else return false
  sample = after.samples.get(row.sample) else return false
  row.analyst == tx.user_id
    and row.tested_at == tx.now
    and row.tested_at >= sample.collected_at
    and run.analyst == row.analyst
    and run.blank is none
    and run.voiding is none
    and aliquot.sample == row.sample
    and aliquot.lab_test == run.lab_test
    and aliquot.contents.remaining() > 0
    and after.aliquots.get(row.aliquot)?.contents.is_emptied == true
}
