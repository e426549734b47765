// A sample's report: its released results, those that have been withdrawn, and what it's still
// owed.
import error
import format { Flat }
import json { Json }
import server/http { Request, SignedIn }
import server/verbs { Verbs }
import ./definitions { was_withdrawn }
import ./paging { Listing, Wanted }
import ./progress
import ./records { LabResult }
import ./results { Summary }
import ./state { State, database }

pub fn add_routes(edit router: http.Router<Text>) { router.read("GET /samples/:id/report", show) }

// A result on a report. Clerks read those, so it mustn't tell of other results, as a correction's
// reason might.
data Reported { summary: Flat<Summary>, correction: CorrectionTime? }
Reported is Json { writes_null = true }

data CorrectionTime { at: Moment }

// A result that a client may already hold, and that no longer stands. Clerks read these, so it has
// no place for why.
data Withdrawn { id: Text, test: Text, released_at: Moment }

data ReportPage {
  items: List<Reported>,
  next: Text?,
  outstanding: List<Text>,
  withdrawn: List<Withdrawn>,
}

ReportPage is Json { writes_null = true }

fn show(_: SignedIn<Text>, request: Request, id: Str, wanted: Wanted) -> ReportPage {
  database.read(request, state => {
    if not state.samples.has(id) { fail error.not_found() }
    Listing { items, next } = report(state, id, wanted)
    ReportPage {
      items,
      next,
      outstanding: progress.outstanding(state, id),
      withdrawn: withdrawn(state, id),
    }
  })
}

// This and `withdrawn` are all that a clerk sees of results. `results.summary` says what it takes
// to be released.
fn report(state: State, sample_id: Str, wanted: Wanted) -> Listing<Reported> {
  claim every item in result.items {
    item.summary.value.status == :released and item.summary.value.sample == sample_id
  }

  claim every item in result.items { is_truly_reported(state, item) }

  rows = state.results.all_with_key(it => it.sample, sample_id)

  // The walk's rows are the stored ones, which is what `report_if_released`'s claims ask.
  prove every id: Text {
    if rows.rows_left().get(id) is some(row) {
      state.results.row(id) == some(row) and row.sample == sample_id
    }
  }

  paging.listing(
    rows.page(wanted.from, wanted.limit, (id, row) => report_if_released(state, id, row))
  )
}

fn report_if_released(state: State, id: Str, row: LabResult) -> Reported? {
  claim (result is not none) == definitions.has_status(state, row, :released)
  claim if result is some(shown) {
    shown.summary.value.id == id and is_truly_reported(state, shown)
  }

  claim if result is some(shown) and state.results.row(id) == some(row) {
    shown.summary.value.status == :released
  }

  if results.status(state, row) != :released { return none }
  correction = state.lab_result(id).correction.map(made => CorrectionTime { at: made.at })
  Reported { summary: Flat(results.summary(state, id)), correction }
}

spec fn is_truly_reported(state: State, shown: Reported) -> Bool {
  results.is_true_to_record(state, shown.summary.value)
    and shown.correction?.at == state.results.row(shown.summary.value.id)?.correction?.at
}

// The sample's results that were released and no longer are, in the order in which they were made.
fn withdrawn(state: State, sample_id: Str) -> List<Withdrawn> {
  claim every item in result { is_true_notice(state, sample_id, item) }
  claim every id: Text {
    if was_withdrawn(state, sample_id, id) {
      any item in result { item.id == id }
    }
  }

  var notices = List<Withdrawn>()
  for found in state.results.all_with_key(it => it.sample, sample_id) {
    invariant every id: Text {
      if was_withdrawn(state, sample_id, id) {
        _rest.rows_left().has(id) or any item in notices { item.id == id }
      }
    }

    row = found.value()
    released_at = row.released_at() else continue
    if results.status(state, row) == :released { continue }
    notices.push(Withdrawn { id: found.key(), test: state.run(row.run).lab_test, released_at })
  }

  notices
}

spec fn is_true_notice(state: State, sample_id: Str, notice: Withdrawn) -> Bool {
  was_withdrawn(state, sample_id, notice.id)
    and state.results.row(notice.id) is some(row)
    and state.runs.row(row.run)?.lab_test == notice.test
    and row.approvals is [_, second]
    and second.at == notice.released_at
}
