// Putting mistakes right, without losing what was first recorded.
import error
import json { Json }
import server/http { Created, Reply, Request, Response, SignedIn }
import server/verbs { Verbs }
import ./access
import ./records { Correction, LabResult, Line, Reading }
import ./results
import ./state { database }

pub fn add_routes(edit router: http.Router<Text>) {
  router.write("POST /results/:id/correct", correct_result)
}

data NewValue is Json { value: Reading, reason: Line }

// The new value is a result of its own, so an approval can never apply to a value that its reviewer
// didn't see.
fn correct_result(caller: SignedIn<Text>, request: Request, id: Str, new: NewValue) -> Response {
  database.write(request, caller, (state, tx) => {
    original = access.own_result(state, tx.user_id, id)
    status = results.status(state, original)
    if status is :void | :superseded { fail results.conflict_with(status) }
    if new.value == original.value {
      fail error.conflict("the result already has that value", code: "unchanged")
    }

    new_id = tx.new_id()
    replacement = LabResult {
      sample: original.sample,
      aliquot: original.aliquot,
      run: original.run,
      analyst: original.analyst,
      value: new.value,
      tested_at: original.tested_at,
      correction: Correction { of: id, at: tx.now, reason: new.reason },
    }

    state.results.put(id, LabResult { ..original, superseded_by: new_id })
    state.results.insert(new_id, replacement)
    Created(results.view(state, new_id, replacement)).respond()
  })
}
