// Discarding what remains in a container. Its record stays, as do the aliquots drawn from it.
import error
import server/http { Request, Response, SignedIn }
import server/verbs { Verbs }
import ./access
import ./history { Discarded }
import ./progress
import ./records { Why }
import ./state { database }

pub fn add_routes(edit router: http.Router<Text>) {
  router.write("POST /samples/:id/discard", discard_sample)
  router.write("POST /aliquots/:id/discard", discard_aliquot)
}

fn discard_sample(caller: SignedIn<Text>, request: Request, id: Str, why: Why) -> Response {
  database.write(request, caller, (state, tx) => {
    access.permit(state, tx.user_id, :keep_samples)
    var sample = error.found(state.samples.get(id))
    sample.contents.check_not_empty()
    if not progress.outstanding(state, id).is_empty() {
      fail error.conflict("the sample has an open order", code: "tests_owed")
    }

    discarded = Discarded { volume_ml: sample.contents.empty_out(), reason: why.reason }
    state.samples.put(id, sample)
    history.record(edit state, edit tx, id, :discarded(discarded))
    http.empty(204)
  })
}

fn discard_aliquot(caller: SignedIn<Text>, request: Request, id: Str, why: Why) -> Response {
  database.write(request, caller, (state, tx) => {
    var aliquot = access.own_aliquot(state, tx.user_id, id)
    discarded = Discarded { volume_ml: aliquot.contents.empty_out(), reason: why.reason }
    state.aliquots.put(id, aliquot)
    history.record(edit state, edit tx, id, :discarded(discarded))
    http.empty(204)
  })
}
