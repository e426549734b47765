// Putting mistakes right, without losing what was first recorded.
import error
import json { Json }
import server/http { Created, Reply, Request, Response, SignedIn }
import server/verbs { Verbs }
import ./access
import ./contents { Volume }
import ./history { Corrected }
import ./orders
import ./records { Correction, LabResult, Line, Reading }
import ./results
import ./samples { SentTime }
import ./state { database }

pub fn add_routes(edit router: http.Router<Text>) {
  router.write("POST /samples/:id/correct", correct_sample)
  router.write("POST /results/:id/correct", correct_result)
}

// A field that's left out stays as it is.
data NewDetails is Json { label: Line?, volume_ml: Volume?, collected_at: SentTime?, reason: Line }

fn correct_sample(caller: SignedIn<Text>, request: Request, id: Str, new: NewDetails) -> Response {
  database.write(request, caller, (state, tx) => {
    access.permit(state, tx.user_id, :keep_samples)
    original = error.found(state.samples.get(id))
    var sample = copy original
    sample.label = new.label else original.label
    if new.volume_ml is some(volume) { sample.contents.correct_volume(volume) }
    if new.collected_at is some(sent) {
      collected_at = samples.collection_time(sent, min(sample.logged_at, tx.now))
      if collected_at > sample.collected_at and state.results.count_by(it => it.sample, id) > 0 {
        fail error.conflict("a later time could clear a result's late mark", code: "already_tested")
      }

      sample.collected_at = collected_at
    }

    if sample == original {
      fail error.conflict("that changes nothing", code: "unchanged")
    }

    state.samples.put(id, sample)
    corrected = Corrected {
      label: sample.label,
      volume_ml: sample.contents.volume,
      collected_at: sample.collected_at,
      reason: new.reason,
    }

    history.record(edit state, edit tx, id, :corrected(corrected))
    http.json_of(200, samples.view(id, sample))
  })
}

data NewValue is Json { value: Reading, reason: Line }

// The new value is a result of its own, so an approval can never apply to a value that its reviewer
// didn't see.
fn correct_result(caller: SignedIn<Text>, request: Request, id: Str, new: NewValue) -> Response {
  database.write(request, caller, (state, tx) => {
    original = access.own_result(state, tx.user_id, id)
    status = results.status(state, original)
    if status is :void | :superseded { fail results.conflict_with(status) }
    if new.value == original.value {
      fail error.conflict("the result already has that value", code: "unchanged")
    }

    rejected = state.results.all_with_key(it => it.rejected_of_aliquot, original.aliquot).values()
    if rejected.any(row => row.value == new.value) {
      fail error.conflict("a reviewer has rejected that value", code: "was_rejected")
    }

    new_id = tx.new_id()
    replacement = LabResult {
      sample: original.sample,
      aliquot: original.aliquot,
      run: original.run,
      analyst: tx.user_id,
      value: new.value,
      tested_at: original.tested_at,
      correction: Correction { of: id, at: tx.now, reason: new.reason },
    }

    state.results.put(id, LabResult { ..original, superseded_by: new_id })
    state.results.insert(new_id, replacement)
    orders.follow_result(edit state, id)
    Created(results.view(state, new_id)).respond()
  })
}
