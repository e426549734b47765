// Reviewing results: two approvals release one, and a rejection stops it.
import error
import server/http { Request, Response, SignedIn }
import server/verbs { Verbs }
import ./access
import ./no_body
import ./orders
import ./records { Approval, Remark, Why }
import ./results
import ./state { database }

pub fn add_routes(edit router: http.Router<Text>) {
  router.write("POST /results/:id/approve", approve)
  router.write("POST /results/:id/reject", reject)
}

// The second approval releases the result.
fn approve(caller: SignedIn<Text>, request: Request, id: Str, body: http.TextBody) -> Response {
  no_body.check(body)
  database.write(request, caller, (state, tx) => {
    var row = access.result_to_review(state, tx.user_id, id)
    status = results.status(state, row)
    if status != :in_review { fail results.conflict_with(status) }
    if row.approvals.any(approval => approval.by == tx.user_id) {
      fail error.conflict("the second approval must be someone else's", code: "already_approved")
    }

    row.approvals.push(Approval { by: tx.user_id, at: tx.now })
    state.results.put(id, row)
    orders.follow_result(edit state, id)
    http.json_of(200, results.view(state, id))
  })
}

// One reviewer is enough to stop a result, even after its release.
fn reject(caller: SignedIn<Text>, request: Request, id: Str, why: Why) -> Response {
  database.write(request, caller, (state, tx) => {
    var row = access.result_to_review(state, tx.user_id, id)
    status = results.status(state, row)
    if status is :void | :superseded | :rejected { fail results.conflict_with(status) }
    row.rejection = Remark { by: tx.user_id, at: tx.now, reason: why.reason }
    state.results.put(id, row)
    orders.follow_result(edit state, id)
    http.json_of(200, results.view(state, id))
  })
}
