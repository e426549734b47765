// What the words of SPEC.md mean, in terms of the stored rows. Only claims use these. They call no
// index and none of the code that they judge, so that one slip can't change both.
import ./records { LabResult }
import ./state { State }

pub spec fn was_tested_late(state: State, row: LabResult) -> Bool {
  state.samples.row(row.sample) is some(sample)
    and state.runs.row(row.run) is some(run)
    and state.lab_tests.row(run.lab_test) is some(lab_test)
    and row.tested_at.micros() - sample.collected_at.micros()
      > lab_test.holding_minutes * 60_000_000
}

pub spec fn has_dirty_blank(state: State, run_id: Str) -> Bool {
  state.runs.row(run_id) is some(run)
    and state.lab_tests.row(run.lab_test) is some(lab_test)
    and run.blank is some(blank)
    and blank.value > lab_test.blank_limit
}

pub spec fn has_clean_blank(state: State, run_id: Str) -> Bool {
  state.runs.row(run_id) is some(run)
    and state.lab_tests.row(run.lab_test) is some(lab_test)
    and run.blank is some(blank)
    and blank.value <= lab_test.blank_limit
}

// No change clears a result's late mark, or gives a late result a correction that's in time.
pub spec fn late_marks_stay(before: State, after: State) -> Bool {
  every id: Text {
    if before.results.row(id) is some(earlier) and was_tested_late(before, earlier) {
      after.results.row(id) is some(later)
        and was_tested_late(after, later)
        and if earlier.superseded_by is none and later.superseded_by is some(next) {
          after.results.row(next) is some(correction) and was_tested_late(after, correction)
        }
    }
  }
}
