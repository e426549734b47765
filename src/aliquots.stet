// Aliquots, which analysts draw from samples and from other aliquots.
import error
import json { Json }
import server/http { Created, Reply, Request, Response, SignedIn }
import server/saved_state { Tx }
import server/verbs { Verbs }
import ./access
import ./contents { Contents, Milliliters, Volume }
import ./definitions
import ./history { Drawn, Event }
import ./lab_tests
import ./paging { Listing, Wanted }
import ./quality
import ./records { Aliquot, Name }
import ./state { State, database }

pub fn add_routes(edit router: http.Router<Text>) {
  router.write("POST /samples/:id/aliquots", draw_from_sample)
  router.write("POST /aliquots/:id/aliquots", draw_from_aliquot)
  router.read("GET /samples/:id/aliquots", list_of_sample)
  router.read("GET /aliquots/:id", show)
  router.read("GET /aliquots/:id/history", show_history)
}

pub data AliquotView {
  id: Text,
  sample: Text,
  parent: Text?,
  test: Text?,
  deadline: Moment?,
  custodian: Text,
  volume_ml: Milliliters,
  remaining_ml: Milliliters,
}

pub AliquotView is Json { writes_null = true }

pub fn deadline(state: State, aliquot: Aliquot) -> Moment? {
  claim (result is none) == (aliquot.lab_test is none)
  claim if result is some(moment) and aliquot.lab_test is some(name) {
    definitions.is_deadline(state, aliquot.sample, name, moment.micros())
  }

  quality.deadline(state.sample(aliquot.sample).collected_at, state.lab_test(try aliquot.lab_test))
}

pub fn view(state: State, id: Str, aliquot: Aliquot) -> AliquotView {
  AliquotView {
    id,
    sample: aliquot.sample,
    parent: aliquot.parent,
    test: aliquot.lab_test,
    deadline: deadline(state, aliquot),
    custodian: aliquot.custodian,
    volume_ml: aliquot.contents.volume,
    remaining_ml: aliquot.contents.remaining(),
  }
}

data Draw is Json { volume_ml: Volume, test: Name? }

// A sample is in shared storage, so any analyst may draw from it.
fn draw_from_sample(caller: SignedIn<Text>, request: Request, id: Str, draw: Draw) -> Response {
  database.write(request, caller, (state, tx) => {
    access.permit(state, tx.user_id, :bench_work)
    var sample = error.found(state.samples.get(id))
    sample.contents.draw(draw.volume_ml)
    state.samples.put(id, sample)
    add_aliquot(edit state, edit tx, id, none, draw)
  })
}

fn draw_from_aliquot(caller: SignedIn<Text>, request: Request, id: Str, draw: Draw) -> Response {
  database.write(request, caller, (state, tx) => {
    var parent = access.own_aliquot(state, tx.user_id, id)
    parent.contents.draw(draw.volume_ml)
    state.aliquots.put(id, parent)
    add_aliquot(edit state, edit tx, parent.sample, id, draw)
  })
}

fn add_aliquot(edit state: State, edit tx: Tx, sample: Str, parent: Str?, draw: Draw) -> Response {
  if draw.test is some(name) { lab_tests.check_known(state, name) }

  id = tx.new_id()
  aliquot = Aliquot {
    sample,
    parent,
    lab_test: draw.test,
    custodian: tx.user_id,
    contents: Contents(draw.volume_ml),
  }

  state.aliquots.insert(id, aliquot)
  drawn = Drawn { from: parent else sample, into: id, volume_ml: draw.volume_ml }
  history.record(edit state, edit tx, drawn.from, :drawn(drawn))
  history.record(edit state, edit tx, id, :drawn(drawn))
  Created(view(state, id, aliquot)).respond()
}

fn list_of_sample(
  _: SignedIn<Text>,
  request: Request,
  id: Str,
  wanted: Wanted,
) -> Listing<AliquotView> {
  database.read(request, state => {
    if not state.samples.has(id) { fail error.not_found() }
    rows = state.aliquots.all_with_key(it => it.sample, id)
    paging.listing(rows.page(wanted.from, wanted.limit, (key, row) => view(state, key, row)))
  })
}

fn show(_: SignedIn<Text>, request: Request, id: Str) -> AliquotView {
  database.read(request, state => view(state, id, error.found(state.aliquots.get(id))))
}

fn show_history(_: SignedIn<Text>, request: Request, id: Str, wanted: Wanted) -> Listing<Event> {
  database.read(request, state => {
    if not state.aliquots.has(id) { fail error.not_found() }
    history.of(state, id, wanted)
  })
}
