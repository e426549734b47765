// The stored data, and the rules that every change to it has to follow.
part authority, true_events

import error
import server/saved_state { Tx }
import server/store
import ./contents { Milliliters, Volume }
import ./definitions
import ./history { Event }
import ./indexes {
  AliquotIndexes, EventIndexes, OrderIndexes, PersonIndexes, ResultIndexes, RunHandoverIndexes,
  RunIndexes,
}
import ./progress
import ./records {
  Aliquot, Approval, LabResult, LabTest, Line, Order, Person, Remark, Role, Run, RunHandover,
  Sample,
}
import ./staff_history { Given, StaffChange, StaffEvent }

// The id of whoever signs in with MANAGER_TOKEN.
pub const manager: Literal = "manager"

// Tests and people are keyed by name, an order by its sample's id and its test's name, an event by
// its container's id or its person's name and then its own id, a run's handover likewise, and the
// rest by id. A name may look like an id, so the histories are kept apart.
pub type State {
  pub lab_tests: store.Table<Text, LabTest> = store.Table(),
  pub people: store.Table<Text, Person, store.InMemory, PersonIndexes> = store.Table(),
  pub staff_history: store.Table<(Text, Text), StaffEvent> = store.Table(),
  pub samples: store.Table<Text, Sample> = store.Table(),
  pub history: store.Table<(Text, Text), Event, store.InMemory, EventIndexes> = store.Table(),
  pub aliquots: store.Table<Text, Aliquot, store.InMemory, AliquotIndexes> = store.Table(),
  pub runs: store.Table<Text, Run, store.InMemory, RunIndexes> = store.Table(),
  pub run_handovers: store.Table<(Text, Text), RunHandover, store.InMemory, RunHandoverIndexes> =
    store.Table(),
  pub results: store.Table<Text, LabResult, store.InMemory, ResultIndexes> = store.Table(),
  pub orders: store.Table<(Text, Text), Order, store.InMemory, OrderIndexes> = store.Table(),
}

pub State is store.Tables

pub const database = saved_state.Database<State>.new()

// These follow a reference from another row. No row is ever removed, so it's always there.
pub fn State.lab_test(self, name: Str) -> LabTest {
  @lab_tests.get(name) else panic("a row names a test that doesn't exist")
}

pub fn State.sample(self, id: Str) -> Sample {
  @samples.get(id) else panic("a row names a sample that doesn't exist")
}

pub fn State.run(self, id: Str) -> Run {
  @runs.get(id) else panic("a row names a run that doesn't exist")
}

pub fn State.lab_result(self, id: Str) -> LabResult {
  @results.get(id) else panic("the caller has found or saved the result")
}

// Whether they're the run's analyst, or ever were.
pub fn State.has_held_run(self, name: Str, id: Str) -> Bool {
  @runs.get(id)?.analyst == name or @run_handovers.count_by(it => it.giver, (id, name)) > 0
}

pub State is saved_state.Stored {
  // A token may be revoked while a request that used it is waiting for its turn.
  fn check_caller(self, user: saved_state.AppUser, _now: Moment) {
    hash = user.key_hash else return
    if @people.get(user.id)?.token_hash != hash { fail error.new(401, code: "token_revoked") }
  }

  // These run after every change, and a change that breaks one isn't saved.
  fn rules(before: State, after: State, edit tx: Tx) {
    // A new table won't compile until it's listed here.
    State {
      lab_tests,
      people,
      staff_history,
      samples,
      history,
      aliquots,
      runs,
      run_handovers,
      results,
      orders,
    } = after

    limits_are_fixed = lab_tests.all_old_rows(before.lab_tests, _ => false)
    kept_limits = tx.keeps_rule("a test's limits never change", limits_are_fixed)
    proved require kept_limits

    names_are_kept = people.all_changes(before.people, (name, was, now) => {
      now is not none and (was is not none or name != manager)
    })

    kept_names = tx.keeps_rule("a name always means the same person", names_are_kept)
    proved require kept_names

    set_up_by_manager = tx.user_id == manager
      or (people.all_changes(before.people, (_, _, _) => false)
        and staff_history.all_changes(before.staff_history, (_, _, _) => false)
        and lab_tests.all_changes(before.lab_tests, (_, _, _) => false))
    tx.guard_rule("only the manager sets up people and tests", set_up_by_manager)

    history_is_fixed = history.all_old_rows(before.history, _ => false)
      and staff_history.all_old_rows(before.staff_history, _ => false)
      and run_handovers.all_old_rows(before.run_handovers, _ => false)
    kept_history = tx.keeps_rule("history is never rewritten", history_is_fixed)
    proved require kept_history

    staff_are_recorded = people.all_changes(before.people, (name, was, now) => {
      is_staff_change_recorded(before, after, name, was, now else return true)
    })

    kept_staff = tx.keeps_rule("each change of roles or token is on record", staff_are_recorded)
    proved require kept_staff

    is_recorded = samples.all_changes(before.samples, (id, _, now) => {
      now is not none and history.count_under(id) > before.history.count_under(id)
    })
      and aliquots.all_changes(before.aliquots, (id, _, now) => {
        now is not none and history.count_under(id) > before.history.count_under(id)
      })

    kept_record = tx.keeps_rule("a container stays on record, with each change to it", is_recorded)
    proved require kept_record

    samples_are_kept_by_clerks = samples.all_changes(before.samples, (_, was, now) => {
      is_sample_change_allowed(before, tx, was, now else return true)
    })

    kept_samples =
      tx.keeps_rule("only clerks keep samples, and only analysts draw", samples_are_kept_by_clerks)
    proved require kept_samples

    origins_are_fixed = aliquots.all_changes(before.aliquots, (_, was, now) => {
      earlier = was else return true
      now is some(later) and has_same_origin(earlier, later)
    })

    kept_origins = tx.keeps_rule("an aliquot's origin never changes", origins_are_fixed)
    proved require kept_origins

    // Its deadline and its result's late mark come from that sample.
    lineage_is_true = aliquots.all_changes(before.aliquots, (_, was, now) => {
      (none, some(aliquot)) = (was, now) else return true
      parent = aliquot.parent else return before.samples.has(aliquot.sample)
      before.aliquots.get(parent)?.sample == aliquot.sample
    })

    kept_lineage = tx.keeps_rule("an aliquot belongs to its parent's sample", lineage_is_true)
    proved require kept_lineage

    // `Contents` keeps each container's total within its volume, and this keeps the total honest.
    kept_volumes =
      tx.keeps_rule("what's drawn from a container adds up", volumes_add_up(before, after))
    proved require kept_volumes

    custodians_are_analysts = aliquots.all_new_values(
      before.aliquots,
      aliquot => aliquot.custodian,
      name => before.has_role(name, :analyst),
    )
    kept_custodians =
      tx.keeps_rule("custody only goes to a current analyst", custodians_are_analysts)
    proved require kept_custodians

    only_custodian_acts = aliquots.all_changes(before.aliquots, (_, was, now) => {
      earlier = was else return now?.custodian == tx.user_id
      (earlier.custodian == tx.user_id and before.has_role(tx.user_id, :analyst))
        or (tx.user_id == manager and now?.contents == earlier.contents)
    })

    kept_custody = tx.keeps_rule(
      "only its custodian uses an aliquot, though the manager may move it",
      only_custodian_acts,
    )
    proved require kept_custody

    emptied_is_final = aliquots.all_old_rows(before.aliquots, row => not row.contents.is_emptied)
      and samples.all_changes(before.samples, (_, was, now) => {
        was?.contents.is_emptied != true or now?.contents == was?.contents
      })

    kept_emptied = tx.keeps_rule("an emptied container stays empty", emptied_is_final)
    proved require kept_emptied

    runs_only_advance = runs.all_changes(before.runs, (_, was, now) => {
      later = now else return false
      earlier = was else return true
      only_adds_to_run(earlier, later)
    })

    kept_runs = tx.keeps_rule("a run's test, blank and voiding are final", runs_only_advance)
    proved require kept_runs

    analysts_are_recorded = runs.all_changes(before.runs, (id, was, now) => {
      earlier = was else return now?.analyst == tx.user_id
      now?.analyst == earlier.analyst
        or run_handovers.count_under(id) > before.run_handovers.count_under(id)
    })

    kept_analysts =
      tx.keeps_rule("a run is its opener's until a handover is on record", analysts_are_recorded)
    proved require kept_analysts

    handovers_are_allowed = run_handovers.all_changes(before.run_handovers, ((id, _), _, now) => {
      is_handover_allowed(before, after, tx, id, now else return true)
    })

    kept_handovers = tx.keeps_rule(
      "only its analyst or a reviewer hands over a run, while it's open, to another analyst",
      handovers_are_allowed,
    )
    proved require kept_handovers

    blanks_are_genuine = runs.all_changes(before.runs, (_, was, now) => {
      is_run_by_analyst(before, tx, was, now else return true)
    })

    kept_blanks =
      tx.keeps_rule("only its analyst opens a run and enters its blank", blanks_are_genuine)
    proved require kept_blanks

    voidings_are_genuine = runs.all_changes(before.runs, (_, was, now) => {
      is_voiding_allowed(before, tx, was, now else return true)
    })

    kept_voidings =
      tx.keeps_rule("only its analyst or a reviewer voids a run", voidings_are_genuine)
    proved require kept_voidings

    results_are_fixed = results.all_changes(before.results, (_, was, now) => {
      earlier = was else return true
      now is some(later) and only_adds_to_result(earlier, later)
    })

    kept_results = tx.keeps_rule("a result is never rewritten", results_are_fixed)
    proved require kept_results

    results_are_genuine = results.all_changes(before.results, (id, was, now) => {
      (none, some(row)) = (was, now) else return true
      if not before.has_role(tx.user_id, :analyst) { return false }
      correction = row.correction else return is_fresh_result(before, after, tx, row)
      original = before.results.get(correction.of) else return false
      row.analyst == tx.user_id
        and before.runs.get(row.run)?.analyst == tx.user_id
        and correction.at == tx.now
        and row.value != original.value
        and has_same_testing(original, row)
        and original.superseded_by is none
        and results.get(correction.of)?.superseded_by == id
    })

    kept_genuine =
      tx.keeps_rule("a result says truly who tested what, and when", results_are_genuine)
    proved require kept_genuine

    rejections_are_final = results.all_changes(before.results, (_, was, now) => {
      (none, some(row)) = (was, now) else return true
      row.correction is none
        or before.results
          .all_with_key(it => it.rejected_of_aliquot, row.aliquot)
          .values()
          .all(rejected => rejected.value != row.value)
    })

    kept_final = tx.keeps_rule("no correction restores a rejected value", rejections_are_final)
    proved require kept_final

    // `LabResult` itself keeps its approvers apart from each other, and from its analyst.
    approvals_are_genuine = results.all_changes(before.results, (_, was, now) => {
      later = now else return true
      earlier = was else return later.approvals.is_empty()
      later.approvals == earlier.approvals
        or (later.approvals == earlier.approvals + [Approval { by: tx.user_id, at: tx.now }]
          and before.has_role(tx.user_id, :reviewer)
          and not after.has_held_run(tx.user_id, later.run)
          and after.is_valid_run(later.run))
    })

    kept_approvals =
      tx.keeps_rule("an approval is a reviewer's own, in a valid run", approvals_are_genuine)
    proved require kept_approvals

    rejections_are_genuine = results.all_changes(before.results, (_, was, now) => {
      is_rejection_allowed(before, tx, was, now else return true)
    })

    kept_rejections =
      tx.keeps_rule("only a reviewer who didn't test it rejects a result", rejections_are_genuine)
    proved require kept_rejections

    // Otherwise, anyone could take a result off its report by calling it superseded.
    successors_are_corrections = results.all_changes(before.results, (id, was, now) => {
      (none, some(next)) = (was?.superseded_by, now?.superseded_by) else return true
      not before.results.has(next) and results.get(next)?.correction?.of == id
    })

    kept_successors =
      tx.keeps_rule("only a correction supersedes a result", successors_are_corrections)
    proved require kept_successors

    late_stays_late = samples.all_changes(before.samples, (id, was, now) => {
      (some(earlier), some(later)) = (was, now) else return true
      later.collected_at <= earlier.collected_at
        or before.results.count_by(it => it.sample, id) == 0
    })

    kept_late = tx.keeps_rule("a tested sample never gets younger", late_stays_late)
    proved require kept_late

    times_have_passed = samples.all_changes(before.samples, (_, was, now) => {
      sample = now else return true
      was?.collected_at == sample.collected_at or sample.collected_at <= tx.now
    })

    kept_times =
      tx.keeps_rule("no sample is given a collection time in the future", times_have_passed)
    proved require kept_times

    orders_are_kept_by_clerks = orders.all_changes(before.orders, (_, was, now) => {
      now?.is_cancelled == was?.is_cancelled or before.has_role(tx.user_id, :clerk)
    })

    kept_orders = tx.keeps_rule("only clerks place or cancel orders", orders_are_kept_by_clerks)
    proved require kept_orders

    orders_are_recorded = orders.all_changes(before.orders, ((id, _), was, now) => {
      order = now else return false
      was?.is_cancelled == order.is_cancelled
        or history.count_under(id) > before.history.count_under(id)
    })

    kept_order_record =
      tx.keeps_rule("an order stays on record, with each change to it", orders_are_recorded)
    proved require kept_order_record

    owed_samples_stay = samples.all_changes(before.samples, (id, was, now) => {
      was?.contents.is_emptied == true
        or now?.contents.is_emptied != true
        or progress.outstanding(after, id).is_empty()
    })

    tx.guard_rule("no sample is discarded with an open order", owed_samples_stay)

    events_are_true = history.all_changes(before.history, ((id, _), _, now) => {
      is_true_event(before, after, tx, id, now else return true)
    })
      and staff_history.all_changes(before.staff_history, ((name, _), _, now) => {
        is_true_staff_event(before, after, tx, name, now else return true)
      })
      and run_handovers.all_changes(before.run_handovers, ((id, _), _, now) => {
        is_true_handover(before, after, tx, id, now else return true)
      })

    kept_events = tx.keeps_rule("an event says truly what happened", events_are_true)
    proved require kept_events

    // These are about every stored row, so they're only proved, and never run. Only the tests that
    // break a rule on purpose skip them.
    if not tx.skips_proof {
      proved require if definitions.is_traceable(before) { definitions.is_traceable(after) }
      proved require if definitions.approvers_are_outsiders(before) {
        definitions.approvers_are_outsiders(after)
      }

      proved require if definitions.tests_follow_collection(before) {
        definitions.tests_follow_collection(after)
      }

      proved require if definitions.collection_times_are_recorded(before) {
        definitions.collection_times_are_recorded(after)
      }

      proved require if definitions.has_one_chain_per_aliquot(before) {
        definitions.has_one_chain_per_aliquot(after)
      }

      proved require if definitions.has_one_chain_per_aliquot(before) {
        definitions.rejected_values_stay_out(before, after)
      }

      proved require if definitions.is_traceable(before) and definitions.answers_are_true(before) {
        definitions.answers_are_true(after)
      }

      proved require if definitions.is_traceable(before) {
        definitions.owed_samples_stay(before, after)
      }

      proved require definitions.tests_follow_their_run(before, after)
      proved require definitions.late_marks_stay(before, after)
      proved require definitions.releases_stay(before, after)
      proved require definitions.withdrawals_stay(before, after)
    }
  }
}

fn State.is_valid_run(self, id: Str) -> Bool {
  run = @runs.get(id) else return false
  lab_test = @lab_tests.get(run.lab_test) else return false
  run.voiding is none and run.blank is some(blank) and blank.value <= lab_test.blank_limit
}

fn has_same_origin(a: Aliquot, b: Aliquot) -> Bool {
  (a.sample, a.parent, a.lab_test, a.contents.volume)
    == (b.sample, b.parent, b.lab_test, b.contents.volume)
}

fn volumes_add_up(before: State, after: State) -> Bool {
  from_samples = after.aliquots.totals_match(
    before.aliquots,
    key: aliquot => aliquot.sample,
    amount: aliquot => if aliquot.parent is none { aliquot.contents.volume.units } else { 0 },
    totals: after.samples,
    totals_before: before.samples,
    total: sample => sample.contents.drawn.units,
  )

  from_aliquots = after.aliquots.totals_match(
    before.aliquots,
    key: aliquot => aliquot.parent else "",
    amount: aliquot => if aliquot.parent is none { 0 } else { aliquot.contents.volume.units },
    totals: after.aliquots,
    totals_before: before.aliquots,
    total: parent => parent.contents.drawn.units,
  )

  from_samples and from_aliquots
}

// Its analyst has a rule of its own.
fn only_adds_to_run(earlier: Run, later: Run) -> Bool {
  later == Run {
    ..earlier,
    analyst: later.analyst,
    blank: earlier.blank else later.blank,
    voiding: earlier.voiding else later.voiding,
  }
}

// Approvals have a rule of their own.
fn only_adds_to_result(earlier: LabResult, later: LabResult) -> Bool {
  has_same_testing(earlier, later)
    and later.analyst == earlier.analyst
    and later.value == earlier.value
    and later.correction == earlier.correction
    and (earlier.rejection is none or later.rejection == earlier.rejection)
    and (earlier.superseded_by is none or later.superseded_by == earlier.superseded_by)
}

fn has_same_testing(a: LabResult, b: LabResult) -> Bool {
  (a.sample, a.aliquot, a.run, a.tested_at) == (b.sample, b.aliquot, b.run, b.tested_at)
}

// Whether this change's analyst has just used up the aliquot, in their own open run for its test.
fn is_fresh_result(before: State, after: State, tx: Tx, row: LabResult) -> Bool {
  run = before.runs.get(row.run) else return false
  aliquot = before.aliquots.get(row.aliquot) else return false
  sample = after.samples.get(row.sample) else return false
  row.analyst == tx.user_id
    and row.tested_at == tx.now
    and row.tested_at >= sample.collected_at
    and run.analyst == row.analyst
    and run.blank is none
    and run.voiding is none
    and aliquot.sample == row.sample
    and aliquot.lab_test == run.lab_test
    and aliquot.contents.remaining() > 0
    and after.aliquots.get(row.aliquot)?.contents.is_emptied == true
}
