// Reviewing results, and reporting the ones that have been released.
import error
import json { Json }
import server/http { Request, Response, SignedIn }
import server/verbs { Verbs }
import ./access
import ./definitions { was_taken_back }
import ./no_body
import ./orders
import ./paging { Listing, Wanted }
import ./progress
import ./records { Approval, Remark, Why }
import ./results { Reported }
import ./state { State, database }

pub fn add_routes(edit router: http.Router<Text>) {
  router.write("POST /results/:id/approve", approve)
  router.write("POST /results/:id/reject", reject)
  router.read("GET /samples/:id/report", show_report)
}

// The second approval releases the result.
fn approve(caller: SignedIn<Text>, request: Request, id: Str, body: http.TextBody) -> Response {
  no_body.check(body)
  database.write(request, caller, (state, tx) => {
    var row = access.result_to_review(state, tx.user_id, id)
    status = results.status(state, row)
    if status != :in_review { fail results.conflict_with(status) }
    if row.approvals.any(approval => approval.by == tx.user_id) {
      fail error.conflict("the second approval must be someone else's", code: "already_approved")
    }

    row.approvals.push(Approval { by: tx.user_id, at: tx.now })
    state.results.put(id, row)
    orders.follow_result(edit state, id)
    http.json_of(200, results.view(state, id))
  })
}

// One reviewer is enough to stop a result, even after its release.
fn reject(caller: SignedIn<Text>, request: Request, id: Str, why: Why) -> Response {
  database.write(request, caller, (state, tx) => {
    var row = access.result_to_review(state, tx.user_id, id)
    status = results.status(state, row)
    if status is :void | :superseded | :rejected { fail results.conflict_with(status) }
    row.rejection = Remark { by: tx.user_id, at: tx.now, reason: why.reason }
    state.results.put(id, row)
    orders.follow_result(edit state, id)
    http.json_of(200, results.view(state, id))
  })
}

// A result that a client may already hold, and that no longer stands. Clerks read these, so it has
// no place for why.
data Withdrawn { id: Text, test: Text, released_at: Moment }

data ReportPage {
  items: List<Reported>,
  next: Text?,
  outstanding: List<Text>,
  withdrawn: List<Withdrawn>,
}

ReportPage is Json { writes_null = true }

fn show_report(_: SignedIn<Text>, request: Request, id: Str, wanted: Wanted) -> ReportPage {
  database.read(request, state => {
    if not state.samples.has(id) { fail error.not_found() }
    Listing { items, next } = report(state, id, wanted)
    ReportPage {
      items,
      next,
      outstanding: progress.outstanding(state, id),
      withdrawn: withdrawn(state, id),
    }
  })
}

// This and `withdrawn` are all that a clerk sees of results. `results.summary` says what it takes
// to be released.
fn report(state: State, sample_id: Str, wanted: Wanted) -> Listing<Reported> {
  claim every item in result.items {
    item.summary.value.status == :released and item.summary.value.sample == sample_id
  }

  claim every item in result.items { results.is_truly_reported(state, item) }

  rows = state.results.all_with_key(it => it.sample, sample_id)

  // The walk's rows are the stored ones, which is what `report_if_released`'s claims ask.
  prove every id: Text {
    if rows.rows_left().get(id) is some(row) {
      state.results.row(id) == some(row) and row.sample == sample_id
    }
  }

  paging.listing(
    rows.page(wanted.from, wanted.limit, (id, row) => results.report_if_released(state, id, row))
  )
}

// The sample's results that were released and no longer are, in the order in which they were made.
fn withdrawn(state: State, sample_id: Str) -> List<Withdrawn> {
  claim every item in result { is_true_notice(state, sample_id, item) }
  claim every id: Text {
    if was_taken_back(state, sample_id, id) {
      any item in result { item.id == id }
    }
  }

  var notices = List<Withdrawn>()
  for found in state.results.all_with_key(it => it.sample, sample_id) {
    invariant every id: Text {
      if was_taken_back(state, sample_id, id) {
        _rest.rows_left().has(id) or any item in notices { item.id == id }
      }
    }

    row = found.value()
    released_at = row.released_at() else continue
    if results.status(state, row) == :released { continue }
    notices.push(Withdrawn { id: found.key(), test: state.run(row.run).lab_test, released_at })
  }

  notices
}

spec fn is_true_notice(state: State, sample_id: Str, notice: Withdrawn) -> Bool {
  was_taken_back(state, sample_id, notice.id)
    and state.results.row(notice.id) is some(row)
    and state.runs.row(row.run)?.lab_test == notice.test
    and row.approvals is [_, second]
    and second.at == notice.released_at
}
