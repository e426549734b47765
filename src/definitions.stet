// What the words of SPEC.md mean, in terms of the stored rows. Only claims use these. They call no
// index and none of the code that they judge, so that one slip can't change both.
import ./progress { Stage }
import ./quality { ResultStatus }
import ./records { LabResult }
import ./state { State }

// The latest Moment, in microseconds. It's some 18,000 years away, and a sum stops there.
const end_of_time = 1 << 59

pub spec fn is_deadline(state: State, sample_id: Str, test_name: Str, micros: Int) -> Bool {
  state.samples.row(sample_id) is some(sample)
    and state.lab_tests.row(test_name) is some(lab_test)
    and micros
      == min(sample.collected_at.micros() + lab_test.holding_minutes * 60_000_000, end_of_time)
}

pub spec fn was_tested_late(state: State, row: LabResult) -> Bool {
  state.samples.row(row.sample) is some(sample)
    and state.runs.row(row.run) is some(run)
    and state.lab_tests.row(run.lab_test) is some(lab_test)
    and row.tested_at.micros() - sample.collected_at.micros()
      > lab_test.holding_minutes * 60_000_000
}

// Whether the sample's history says that it was logged with that collection time, or corrected to
// it.
pub spec fn has_had_time(state: State, sample_id: Str, at: Moment) -> Bool {
  any id: Text {
    state.history.row((sample_id, id)) is some(event)
      and ((event.what is :logged(logged) and logged.collected_at == at)
        or (event.what is :corrected(corrected) and corrected.collected_at == at))
  }
}

// Whether it was tested late by any collection time that its sample has had.
pub spec fn was_ever_overdue(state: State, row: LabResult) -> Bool {
  state.runs.row(row.run) is some(run)
    and state.lab_tests.row(run.lab_test) is some(lab_test)
    and any at: Moment {
      has_had_time(state, row.sample, at)
        and row.tested_at.micros() - at.micros() > lab_test.holding_minutes * 60_000_000
    }
}

// Whether the value reached the record more than its holding time after collection, by any route.
pub spec fn was_entered_late(state: State, row: LabResult) -> Bool {
  state.samples.row(row.sample) is some(sample)
    and state.runs.row(row.run) is some(run)
    and state.lab_tests.row(run.lab_test) is some(lab_test)
    and (row.correction?.at else row.tested_at).micros() - sample.collected_at.micros()
      > lab_test.holding_minutes * 60_000_000
}

pub spec fn has_dirty_blank(state: State, run_id: Str) -> Bool {
  state.runs.row(run_id) is some(run)
    and state.lab_tests.row(run.lab_test) is some(lab_test)
    and run.blank is some(blank)
    and blank.value > lab_test.blank_limit
}

pub spec fn has_clean_blank(state: State, run_id: Str) -> Bool {
  state.runs.row(run_id) is some(run)
    and state.lab_tests.row(run.lab_test) is some(lab_test)
    and run.blank is some(blank)
    and blank.value <= lab_test.blank_limit
}

pub spec fn is_void(state: State, run_id: Str) -> Bool {
  has_dirty_blank(state, run_id) or state.runs.row(run_id)?.voiding is not none
}

pub spec fn has_status(state: State, row: LabResult, status: ResultStatus) -> Bool {
  is_current = not is_void(state, row.run) and row.superseded_by is none
  stands = is_current and row.rejection is none
  match status {
    :awaiting_blank => stands and not has_clean_blank(state, row.run)
    :in_review => stands and has_clean_blank(state, row.run) and row.approvals.size < 2
    :released => stands and has_clean_blank(state, row.run) and row.approvals.size == 2
    :rejected => is_current and row.rejection is not none
    :superseded => not is_void(state, row.run) and row.superseded_by is not none
    :void => is_void(state, row.run)
  }
}

// Whether they're the run's analyst, or it has ever been handed on from them.
pub spec fn has_held(state: State, name: Str, run_id: Str) -> Bool {
  state.runs.row(run_id)?.analyst == name
    or any id: Text { state.run_handovers.row((run_id, id))?.from == name }
}

// Every result leads back through its aliquot and that one's parents to a single sample, and has
// its run's test and one of its analysts. So it's judged by the right collection time and holding
// time, and its reviewers are kept apart from the right people.
pub spec fn is_traceable(state: State) -> Bool {
  (every id: Text {
    if state.aliquots.row(id) is some(aliquot) {
      state.samples.row(aliquot.sample) is not none
        and if aliquot.parent is some(parent_id) {
          state.aliquots.row(parent_id) is some(parent) and parent.sample == aliquot.sample
        }
    }
  })
    and every id: Text {
      if state.results.row(id) is some(row) {
        state.aliquots.row(row.aliquot) is some(aliquot)
          and state.runs.row(row.run) is some(run)
          and aliquot.sample == row.sample
          and aliquot.lab_test == run.lab_test
          and has_held(state, row.analyst, row.run)
      }
    }
}

pub proof fn new_lab_is_traceable() { claim is_traceable(State {}) }

// Nobody who approved a result has held its run, before or since. So they entered neither its
// blank, nor any value in its chain.
pub spec fn approvers_are_outsiders(state: State) -> Bool {
  every id: Text {
    if state.results.row(id) is some(row) {
      every approval in row.approvals {
        state.runs.row(row.run)?.blank is not none and not has_held(state, approval.by, row.run)
      }
    }
  }
}

pub proof fn new_lab_has_no_inside_approver() { claim approvers_are_outsiders(State {}) }

// The harm that a handover could do: someone approves what rests on a value that they entered.
pub proof fn nobody_approves_own_run(state: State, approved_id: Str, entered_id: Str) {
  require is_traceable(state) and approvers_are_outsiders(state)
  claim if state.results.row(approved_id) is some(approved)
      and state.results.row(entered_id) is some(entered)
      and entered.run == approved.run {
    every approval in approved.approvals { approval.by != entered.analyst }
  }
}

// No result is dated before its sample was collected. Such a one would always count as in time.
pub spec fn tests_follow_collection(state: State) -> Bool {
  every id: Text {
    if state.results.row(id) is some(row) {
      state.samples.row(row.sample) is some(sample) and sample.collected_at <= row.tested_at
    }
  }
}

pub proof fn new_lab_has_no_early_test() { claim tests_follow_collection(State {}) }

// No change records a test as done before its run was opened, or before one that the run already
// has. A correction isn't a test, and keeps its result's time.
pub spec fn tests_follow_their_run(before: State, after: State) -> Bool {
  every id: Text {
    if before.results.row(id) is none
        and after.results.row(id) is some(row)
        and row.correction is none {
      after.runs.row(row.run) is some(run)
        and run.opened_at <= row.tested_at
        and not has_test_after(before, row.run, row.tested_at)
    }
  }
}

pub spec fn has_test_after(state: State, run_id: Str, at: Moment) -> Bool {
  any id: Text {
    state.results.row(id) is some(row) and row.run == run_id and row.tested_at > at
  }
}

// Each sample's collection time is in its history. That's never rewritten, so no correction can
// hide a time by which a test was overdue.
pub spec fn collection_times_are_recorded(state: State) -> Bool {
  every id: Text {
    if state.samples.row(id) is some(sample) { has_had_time(state, id, sample.collected_at) }
  }
}

pub proof fn new_lab_has_no_unrecorded_time() { claim collection_times_are_recorded(State {}) }

// A chain is a first result and each correction that follows from it. This says that it's also all
// the results of one aliquot: a correction stays with its aliquot, and no aliquot has two first
// results, or enough left for another.
pub spec fn has_one_chain_per_aliquot(state: State) -> Bool {
  (every id: Text {
    if state.results.row(id) is some(row) {
      state.aliquots.row(row.aliquot)?.contents.is_emptied == true
        and if row.correction is some(correction) {
          state.results.row(correction.of)?.aliquot == row.aliquot
        }
    }
  })
    and every a: Text, b: Text {
      if state.results.row(a) is some(one) and state.results.row(b) is some(other) {
        if one.aliquot == other.aliquot and one.correction is none and other.correction is none {
          a == b
        }
      }
    }
}

pub proof fn new_lab_has_no_stray_chain() { claim has_one_chain_per_aliquot(State {}) }

// Whether `other` is a result for the same sample and test as `id`, and was made before it.
pub spec fn is_earlier_attempt(state: State, other: Str, id: Str) -> Bool {
  other < id
    and state.results.row(other) is some(earlier)
    and state.results.row(id) is some(later)
    and earlier.sample == later.sample
    and state.runs.row(earlier.run)?.lab_test == state.runs.row(later.run)?.lab_test
}

// No change adds a result with a value that a reviewer has rejected for the same aliquot.
pub spec fn rejected_values_stay_out(before: State, after: State) -> Bool {
  every old_id: Text, new_id: Text {
    if before.results.row(old_id) is some(earlier) and after.results.row(new_id) is some(later) {
      if earlier.rejection is not none and before.results.row(new_id) is none {
        later.aliquot != earlier.aliquot or later.value != earlier.value
      }
    }
  }
}

// No change clears a result's late mark, or gives a late result a correction that's in time.
pub spec fn late_marks_stay(before: State, after: State) -> Bool {
  every id: Text {
    if before.results.row(id) is some(earlier) and was_tested_late(before, earlier) {
      after.results.row(id) is some(later)
        and was_tested_late(after, later)
        and if earlier.superseded_by is none and later.superseded_by is some(next) {
          after.results.row(next) is some(correction) and was_tested_late(after, correction)
        }
    }
  }
}

// A result has two approvals exactly if it has ever been released: it gets the second only by being
// released, and no change takes them away.
pub spec fn releases_stay(before: State, after: State) -> Bool {
  every id: Text {
    if before.results.row(id) is some(earlier) and earlier.approvals.size == 2 {
      after.results.row(id) is some(later)
        and (later.sample, later.approvals) == (earlier.sample, earlier.approvals)
    } else if after.results.row(id) is some(later) and later.approvals.size == 2 {
      has_status(after, later, :released)
    } else {
      true
    }
  }
}

// Whether `id` is one of the sample's results that was released, and no longer is. Those are what
// a report lists as `withdrawn`.
pub spec fn was_withdrawn(state: State, sample_id: Str, id: Str) -> Bool {
  state.results.row(id) is some(row)
    and row.sample == sample_id
    and row.approvals.size == 2
    and not has_status(state, row, :released)
}

// No change revives a void run, or a result that has been voided, rejected or corrected.
pub spec fn nothing_is_revived(before: State, after: State) -> Bool {
  (every id: Text {
    if is_void(before, id) { is_void(after, id) }
  })
    and every id: Text {
      if is_struck_out(before, id) { is_struck_out(after, id) }
    }
}

// Whether it has been voided, rejected or corrected, even if it was never released.
spec fn is_struck_out(state: State, id: Str) -> Bool {
  state.results.row(id) is some(row)
    and (is_void(state, row.run) or row.rejection is not none or row.superseded_by is not none)
}

// Whether `id` is a result for that sample and test, and has that status.
pub spec fn is_result(
  state: State,
  id: Str,
  sample_id: Str,
  test: Str,
  status: ResultStatus,
) -> Bool {
  state.results.row(id) is some(row)
    and row.sample == sample_id
    and state.runs.row(row.run) is some(run)
    and run.lab_test == test
    and has_status(state, row, status)
}

pub spec fn has_result(state: State, sample_id: Str, test: Str, status: ResultStatus) -> Bool {
  any id: Text { is_result(state, id, sample_id, test, status) }
}

pub spec fn is_open(state: State, sample_id: Str, test: Str) -> Bool {
  state.orders.row((sample_id, test)) is some(order)
    and not order.is_cancelled
    and not has_result(state, sample_id, test, :released)
}

// Whether `id` is one of the sample's aliquots, and something remains in it.
pub spec fn is_stocked(state: State, id: Str, sample_id: Str) -> Bool {
  state.aliquots.row(id) is some(aliquot)
    and aliquot.sample == sample_id
    and not aliquot.contents.is_emptied
    and aliquot.contents.drawn < aliquot.contents.volume
}

pub spec fn stage(state: State, sample_id: Str, test: Str) -> Stage {
  if has_result(state, sample_id, test, :in_review) { return :in_review }
  if has_result(state, sample_id, test, :awaiting_blank) { return :awaiting_blank }
  is_drawn = any id: Text {
    is_stocked(state, id, sample_id) and state.aliquots.row(id)?.lab_test == test
  }

  is_left = (state.samples.row(sample_id) is some(sample)
      and not sample.contents.is_emptied
      and sample.contents.drawn < sample.contents.volume)
    or any id: Text { is_stocked(state, id, sample_id) }

  if is_drawn { :drawn } else if is_left { :to_draw } else { :exhausted }
}

// An order's answer is a released result for it, unless someone has voided the answer's run.
pub spec fn answers_are_true(state: State) -> Bool {
  every sample_id: Text, test: Text {
    if state.orders.row((sample_id, test)) is some(order) and order.answer is some(answer) {
      state.results.row(answer.result)?.run == answer.run
        and (state.runs.row(answer.run)?.voiding is not none
          or is_result(state, answer.result, sample_id, test, :released))
    }
  }
}

pub proof fn new_lab_has_no_false_answer() { claim answers_are_true(State {}) }

// No change discards a sample that has an open order.
pub spec fn owed_samples_stay(before: State, after: State) -> Bool {
  every id: Text, test: Text {
    if is_open(before, id, test) and before.samples.row(id)?.contents.is_emptied == false {
      after.samples.row(id)?.contents.is_emptied == false
    }
  }
}
