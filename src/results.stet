// Showing results, with their verdicts.
import error
import format { Flat }
import json { Json }
import server/http { Request, SignedIn }
import server/verbs { Verbs }
import ./access
import ./definitions {
  has_clean_blank, has_dirty_blank, was_entered_late, was_ever_overdue, was_tested_late,
}
import ./history
import ./paging { Listing, Wanted }
import ./quality { ResultStatus }
import ./records { Approval, Correction, LabResult, Reading, Remark }
import ./rejections { Rejection }
import ./state { State, database }

pub fn add_routes(edit router: http.Router<Text>) {
  router.read("GET /runs/:id/results", list_of_run)
  router.read("GET /results", list)
  router.read("GET /results/:id", show)
}

// A result as analysts and reviewers see it. Other modules can't set its fields, so short of
// decoding JSON, they have to get one from `view`.
pub type ResultView {
  summary: Flat<Summary>,
  correction: Correction?,
  earlier_rejections: List<Rejection>,
}

pub ResultView is Json { writes_null = true }

// What a `ResultView` has in common with an item on a report.
pub type Summary {
  pub readonly id: Text,
  pub readonly sample: Text,
  pub readonly aliquot: Text,
  pub readonly run: Text,
  pub readonly test: Text,
  pub readonly value: Reading,
  pub readonly unit: Text,
  pub readonly analyst: Text,
  pub readonly tested_at: Moment,
  pub readonly deadline: Moment,
  pub readonly late: Bool,
  pub readonly late_by_earlier_time: Bool,
  pub readonly corrected_after_deadline: Bool,
  pub readonly status: ResultStatus,
  pub readonly approvals: List<Approval>,
  pub readonly released_at: Moment?,
  pub readonly rejection: Remark?,
  pub readonly superseded_by: Text?,
}

pub Summary is Json { writes_null = true }

// Every reply that has a result gets it from here, except for a report.
pub fn view(state: State, id: Str) -> ResultView {
  claim result.summary.value.id == id and is_true_to_record(state, result.summary.value)
  claim state.results.row(id) is some(row) and result.correction == row.correction
  claim rejections.are_all_earlier(state, id, result.earlier_rejections)

  ResultView {
    summary: Flat(summary(state, id)),
    correction: state.lab_result(id).correction,
    earlier_rejections: rejections.earlier_than(state, id),
  }
}

// It reads the row itself, so that no caller can pass a stale or altered one.
pub fn summary(state: State, id: Str) -> Summary {
  claim result.id == id and is_true_to_record(state, result)

  // A value that was entered after its deadline never looks like any other.
  claim if state.results.row(id) is some(row) and was_entered_late(state, row) {
    result.late or result.corrected_after_deadline
  }

  // Nor does an overdue test, however its sample's collection time has been corrected.
  claim if state.results.row(id) is some(row) and was_ever_overdue(state, row) {
    result.late or result.late_by_earlier_time
  }

  // These would still show a slip in the definitions of the statuses.
  claim if has_dirty_blank(state, result.run) { result.status == :void }
  claim if result.status == :released {
    has_clean_blank(state, result.run)
      and state.runs.row(result.run) is some(run)
      and run.voiding is none
      and result.rejection is none
      and result.superseded_by is none
      and result.approvals is [first, second]
      and first.by != second.by
      and first.by != result.analyst
      and second.by != result.analyst
  }

  row = state.lab_result(id)
  run = state.run(row.run)
  lab_test = state.lab_test(run.lab_test)
  deadline = quality.deadline(state.sample(row.sample).collected_at, lab_test)
  earliest_deadline = quality.deadline(history.earliest_collection(state, row.sample), lab_test)
  Summary {
    id,
    sample: row.sample,
    aliquot: row.aliquot,
    run: row.run,
    test: run.lab_test,
    value: row.value,
    unit: lab_test.unit,
    analyst: row.analyst,
    tested_at: row.tested_at,
    deadline,
    late: row.tested_at > deadline,
    late_by_earlier_time: earliest_deadline < row.tested_at <= deadline,
    corrected_after_deadline: row.correction is some(correction) and correction.at > deadline,
    status: status(state, row),
    approvals: row.approvals,
    released_at: row.released_at(),
    rejection: row.rejection,
    superseded_by: row.superseded_by,
  }
}

// Whether every field says what's stored under the summary's id.
pub spec fn is_true_to_record(state: State, shown: Summary) -> Bool {
  state.results.row(shown.id) is some(row)
    and state.runs.row(row.run) is some(run)
    and state.lab_tests.row(run.lab_test) is some(lab_test)
    and shown.sample == row.sample
    and shown.aliquot == row.aliquot
    and shown.run == row.run
    and shown.test == run.lab_test
    and shown.value == row.value
    and shown.unit == lab_test.unit
    and shown.analyst == row.analyst
    and shown.tested_at == row.tested_at
    and definitions.is_deadline(state, row.sample, run.lab_test, shown.deadline.micros())
    and shown.late == was_tested_late(state, row)
    and shown.late_by_earlier_time == (was_ever_overdue(state, row) and not shown.late)
    and shown.corrected_after_deadline
      == (row.correction is not none and was_entered_late(state, row))
    and definitions.has_status(state, row, shown.status)
    and shown.approvals == row.approvals
    and (if row.approvals is [_, second] {
      shown.released_at == second.at
    } else {
      shown.released_at is none
    })
    and shown.rejection == row.rejection
    and shown.superseded_by == row.superseded_by
}

pub fn status(state: State, row: LabResult) -> ResultStatus {
  claim every named: ResultStatus {
    (result == named) == definitions.has_status(state, row, named)
  }

  run = state.run(row.run)
  quality.result_status(row, quality.run_status(run, state.lab_test(run.lab_test)))
}

// The reply to a request that a result's status rules out.
pub fn conflict_with(status: ResultStatus) -> error.Error {
  match status {
    :awaiting_blank => error.conflict("the run has no blank yet", code: "run_open")
    :in_review => error.conflict("the result is in review", code: "in_review")
    :released => error.conflict("the result is already released", code: "already_released")
    :rejected => error.conflict("a reviewer has rejected the result", code: "rejected")
    :superseded => error.conflict("a correction has replaced the result", code: "superseded")
    :void => error.conflict("the run is void", code: "run_void")
  }
}

fn list_of_run(
  caller: SignedIn<Text>,
  request: Request,
  id: Str,
  wanted: Wanted,
) -> Listing<ResultView> {
  database.read(request, state => {
    access.permit(state, caller.id, :see_unreleased)
    if not state.runs.has(id) { fail error.not_found() }
    rows = state.results.all_with_key(it => it.run, id)
    paging.listing(rows.page(wanted.from, wanted.limit, (key, _) => view(state, key)))
  })
}

data Filter is http.Query { status: ResultStatus? }

fn list(
  caller: SignedIn<Text>,
  request: Request,
  filter: Filter,
  wanted: Wanted,
) -> Listing<ResultView> {
  database.read(request, state => {
    access.permit(state, caller.id, :see_unreleased)
    page = state.results.all().reversed().page(wanted.from, wanted.limit, (id, row) => {
      if filter.status is none or filter.status == status(state, row) {
        view(state, id)
      } else {
        none
      }
    })

    paging.listing(page)
  })
}

fn show(caller: SignedIn<Text>, request: Request, id: Str) -> ResultView {
  database.read(request, state => {
    access.permit(state, caller.id, :see_unreleased)
    if not state.results.has(id) { fail error.not_found() }
    view(state, id)
  })
}
