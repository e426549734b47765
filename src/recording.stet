// Recording a result, which uses up an aliquot in an open run.
import error
import json { Json }
import server/http { Created, Reply, Request, Response, SignedIn }
import server/verbs { Verbs }
import ./access
import ./definitions { has_test_after }
import ./history { Tested }
import ./records { Aliquot, LabResult, Reading }
import ./results
import ./runs
import ./state { State, database }

pub fn add_routes(edit router: http.Router<Text>) { router.write("POST /runs/:id/results", record) }

data NewResult is Json { aliquot: Text, value: Reading }

fn record(caller: SignedIn<Text>, request: Request, id: Str, new: NewResult) -> Response {
  database.write(request, caller, (state, tx) => {
    var aliquot = aliquot_to_test(state, tx.user_id, id, new.aliquot, tx.now)
    tested = Tested { run: id, volume_ml: aliquot.contents.empty_out() }
    state.aliquots.put(new.aliquot, aliquot)
    history.record(edit state, edit tx, new.aliquot, :tested(tested))

    result_id = tx.new_id()
    row = LabResult {
      sample: aliquot.sample,
      aliquot: new.aliquot,
      run: id,
      analyst: tx.user_id,
      value: new.value,
      tested_at: tx.now,
    }

    state.results.insert(result_id, row)
    Created(results.view(state, result_id)).respond()
  })
}

// Returns an aliquot that this person may test in the run now. Every refusal is here, and a caller
// gets the first that applies, so their order is part of the API.
fn aliquot_to_test(state: State, name: Str, run_id: Str, aliquot_id: Str, now: Moment) -> Aliquot {
  run = access.own_run(state, name, run_id)
  runs.check_open(run)
  if not state.aliquots.has(aliquot_id) {
    fail error.bad_request("there's no such aliquot", code: "unknown_aliquot")
  }

  aliquot = access.own_aliquot(state, name, aliquot_id)
  if aliquot.lab_test != run.lab_test {
    fail error.conflict("the aliquot wasn't drawn for this run's test", code: "wrong_test")
  }

  // Both checks of the clock refuse with `clock_is_behind`, but they can't be merged: one comes
  // before `empty`, and the other after it.
  check_clock_against_sample(state, aliquot.sample, now)
  aliquot.contents.check_not_empty()
  check_clock_against_run(state, run_id, now)
  aliquot
}

// A result that's dated before collection would count as in time, however long the sample waited.
fn check_clock_against_sample(state: State, sample_id: Str, now: Moment) {
  if now < state.sample(sample_id).collected_at {
    fail error.conflict(
      "the server's clock says that the sample hasn't been collected yet",
      code: "clock_is_behind",
    )
  }
}

// A clock that has gone back could put an overdue test in time. Only this run's times count, so
// that work can go on in a new one once a fast clock is put right.
fn check_clock_against_run(state: State, run_id: Str, now: Moment) {
  claim state.runs.row(run_id) is some(run)
    and fails == (now < run.opened_at or has_test_after(state, run_id, now))

  latest = state.results.all_by(it => it.tested).under(run_id).reversed().limit(1).values()
  if now < state.run(run_id).opened_at or (latest.first() is some(row) and now < row.tested_at) {
    fail error.conflict(
      "the server's clock is earlier than a time that the run already has",
      code: "clock_is_behind",
    )
  }
}
