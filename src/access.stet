// What each role may do. Anyone who's signed in may read whatever isn't listed here.
import error
import ./records { Aliquot, LabResult, Role, Run }
import ./state { State }

pub type Duty = keep_samples | bench_work | review | see_unreleased

table may(role: Role, duty: Duty) -> Bool {
  :clerk    | :keep_samples                  => true
  :analyst  | :bench_work or :see_unreleased => true
  :reviewer | :review or :see_unreleased     => true
  _         | _                              => false
}

pub fn is_allowed(state: State, name: Str, duty: Duty) -> Bool {
  person = state.people.get(name) else return false
  person.token_hash is not none and person.roles.any(role => may(role, duty))
}

pub fn permit(state: State, name: Str, duty: Duty) {
  if not is_allowed(state, name, duty) {
    fail error.forbidden("none of your roles may do this", code: "wrong_role")
  }
}

// Returns an aliquot for its custodian to work on.
pub fn own_aliquot(state: State, name: Str, id: Str) -> Aliquot {
  permit(state, name, :bench_work)
  aliquot = error.found(state.aliquots.get(id))
  if aliquot.custodian != name {
    fail error.forbidden("someone else has custody of the aliquot", code: "not_custodian")
  }

  aliquot
}

// Returns a run for its analyst to work on.
pub fn own_run(state: State, name: Str, id: Str) -> Run {
  permit(state, name, :bench_work)
  run = error.found(state.runs.get(id))
  if run.analyst != name {
    fail error.forbidden("the run is another analyst's", code: "not_your_run")
  }

  run
}

// Returns a run for its analyst, or any reviewer, to void or hand over.
pub fn run_to_oversee(state: State, name: Str, id: Str) -> Run {
  if is_allowed(state, name, :review) { return error.found(state.runs.get(id)) }
  own_run(state, name, id)
}

// Returns a result for its run's analyst to correct, whoever recorded it.
pub fn own_result(state: State, name: Str, id: Str) -> LabResult {
  permit(state, name, :bench_work)
  row = error.found(state.results.get(id))
  if state.run(row.run).analyst != name {
    fail error.forbidden("the result is from another analyst's run", code: "not_your_run")
  }

  row
}

// Whoever has held a run had a hand in all its results, since they share its blank, and one analyst
// may correct what another tested.
pub fn result_to_review(state: State, name: Str, id: Str) -> LabResult {
  permit(state, name, :review)
  row = error.found(state.results.get(id))
  if row.analyst == name or state.has_held_run(name, row.run) {
    fail error.forbidden("nobody reviews a test that they performed", code: "own_work")
  }

  row
}
