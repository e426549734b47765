// Runs: an analyst opens one, records results in it, and closes it with its blank. Until then, it
// may be handed to another analyst.
import error
import json { Json }
import server/http { Created, Reply, Request, Response, SignedIn }
import server/verbs { Verbs }
import ./access
import ./definitions { has_clean_blank, is_void }
import ./lab_tests
import ./paging { Listing, Wanted }
import ./quality { RunStatus }
import ./records { Blank, Handover, Name, Reading, Remark, Run, RunHandover, Why }
import ./state { State, database }

pub fn add_routes(edit router: http.Router<Text>) {
  router.write("POST /runs", open)
  router.write("POST /runs/:id/close", close)
  router.write("POST /runs/:id/void", void)
  router.write("POST /runs/:id/handover", hand_over)
  router.read("GET /runs", list)
  router.read("GET /runs/:id", show)
}

data RunView {
  id: Text,
  test: Text,
  analyst: Text,
  status: RunStatus,
  opened_at: Moment,
  closed_at: Moment?,
  blank: Reading?,
  blank_limit: Reading,
  voided: Remark?,
  handovers: List<RunHandover>,
}

RunView is Json { writes_null = true }

fn view(state: State, id: Str, run: Run) -> RunView {
  claim if state.runs.row(id) == some(run) {
    (result.status == :void) == is_void(state, id)
      and (result.status == :valid) == (has_clean_blank(state, id) and run.voiding is none)
  }

  lab_test = state.lab_test(run.lab_test)
  RunView {
    id,
    test: run.lab_test,
    analyst: run.analyst,
    status: quality.run_status(run, lab_test),
    opened_at: run.opened_at,
    closed_at: run.blank?.at,
    blank: run.blank?.value,
    blank_limit: lab_test.blank_limit,
    voided: run.voiding,
    handovers: state.run_handovers.all().under(id).values(),
  }
}

pub fn check_open(run: Run) {
  if run.blank is not none or run.voiding is not none {
    fail error.conflict("the run is no longer open", code: "run_not_open")
  }
}

data NewRun is Json { test: Name }

fn open(caller: SignedIn<Text>, request: Request, new: NewRun) -> Response {
  database.write(request, caller, (state, tx) => {
    access.permit(state, tx.user_id, :bench_work)
    lab_tests.check_known(state, new.test)
    id = tx.new_id()
    run = Run { lab_test: new.test, analyst: tx.user_id, opened_at: tx.now }
    state.runs.insert(id, run)
    Created(view(state, id, run)).respond()
  })
}

data Closing is Json { blank: Reading }

// Nothing is added once the blank is in, or one clean blank could vouch for any later work.
fn close(caller: SignedIn<Text>, request: Request, id: Str, closing: Closing) -> Response {
  database.write(request, caller, (state, tx) => {
    var run = access.own_run(state, tx.user_id, id)
    check_open(run)
    run.blank = Blank { value: closing.blank, at: tx.now }
    state.runs.put(id, run)
    http.json_of(200, view(state, id, run))
  })
}

// This is for what the blank didn't show, such as a faulty instrument or a mistyped blank.
fn void(caller: SignedIn<Text>, request: Request, id: Str, why: Why) -> Response {
  database.write(request, caller, (state, tx) => {
    var run = access.run_to_oversee(state, tx.user_id, id)
    if quality.run_status(run, state.lab_test(run.lab_test)) == :void {
      fail error.conflict("the run is already void", code: "run_void")
    }

    run.voiding = Remark { by: tx.user_id, at: tx.now, reason: why.reason }
    state.runs.put(id, run)
    http.json_of(200, view(state, id, run))
  })
}

fn hand_over(caller: SignedIn<Text>, request: Request, id: Str, handover: Handover) -> Response {
  Handover { to, note } = handover
  database.write(request, caller, (state, tx) => {
    var run = access.run_to_oversee(state, tx.user_id, id)
    check_open(run)
    if not access.is_allowed(state, to, :bench_work) {
      fail error.conflict("a run can only go to a current analyst", code: "not_an_analyst")
    }

    if to == run.analyst {
      fail error.conflict("they already have the run", code: "already_analyst")
    }

    record = RunHandover { from: run.analyst, to, by: tx.user_id, at: tx.now, note }
    state.run_handovers.insert((id, tx.new_id()), record)
    run.analyst = to
    state.runs.put(id, run)
    http.json_of(200, view(state, id, run))
  })
}

fn list(caller: SignedIn<Text>, request: Request, wanted: Wanted) -> Listing<RunView> {
  database.read(request, state => {
    access.permit(state, caller.id, :see_unreleased)
    rows = state.runs.all().reversed()
    paging.listing(rows.page(wanted.from, wanted.limit, (id, run) => view(state, id, run)))
  })
}

fn show(caller: SignedIn<Text>, request: Request, id: Str) -> RunView {
  database.read(request, state => {
    access.permit(state, caller.id, :see_unreleased)
    view(state, id, error.found(state.runs.get(id)))
  })
}
