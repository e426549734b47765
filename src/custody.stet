// Who has each aliquot, and handing it on.
import error
import server/http { Request, Response, SignedIn }
import server/verbs { Verbs }
import ./access
import ./aliquots { AliquotView }
import ./history { HandedOver }
import ./paging { Listing, Wanted }
import ./records { Handover }
import ./state { database, manager }

pub fn add_routes(edit router: http.Router<Text>) {
  router.write("POST /aliquots/:id/handover", hand_over)
  router.read("GET /staff/:name/aliquots", list_held)
}

fn hand_over(caller: SignedIn<Text>, request: Request, id: Str, handover: Handover) -> Response {
  Handover { to, note } = handover
  database.write(request, caller, (state, tx) => {
    // The manager can move an aliquot whose custodian is away, or has left.
    var aliquot = if tx.user_id == manager {
      error.found(state.aliquots.get(id))
    } else {
      access.own_aliquot(state, tx.user_id, id)
    }

    aliquot.contents.check_not_empty()
    if not access.is_allowed(state, to, :bench_work) {
      fail error.conflict("an aliquot can only go to a current analyst", code: "not_an_analyst")
    }

    if to == aliquot.custodian {
      fail error.conflict("they already have the aliquot", code: "already_custodian")
    }

    history.record(edit state, edit tx, id, :handed_over(HandedOver {
      from: aliquot.custodian,
      to,
      note,
    }))

    aliquot.custodian = to
    state.aliquots.put(id, aliquot)
    http.json_of(200, aliquots.view(state, id, aliquot))
  })
}

fn list_held(
  _: SignedIn<Text>,
  request: Request,
  name: Str,
  wanted: Wanted,
) -> Listing<AliquotView> {
  database.read(request, state => {
    if not state.people.has(name) { fail error.not_found() }
    rows = state.aliquots.all_with_key(it => it.holder, name)
    paging.listing(rows.page(wanted.from, wanted.limit, (id, row) => aliquots.view(state, id, row)))
  })
}
