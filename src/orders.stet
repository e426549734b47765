// Orders: the tests that clerks ask for on a sample.
import error
import json { Json }
import server/http { Created, Reply, Request, Response, SignedIn }
import server/saved_state { Tx }
import server/verbs { Verbs }
import ./access
import ./definitions { is_open, is_traceable }
import ./history { OrderCancelled, OrderPlaced }
import ./lab_tests
import ./paging { Listing, Wanted }
import ./progress { OrderStatus, Stage }
import ./quality
import ./records { Answer, Order, Why }
import ./results
import ./state { State, database }

pub fn add_routes(edit router: http.Router<Text>) {
  router.write("POST /samples/:id/orders", order_later)
  router.write("POST /samples/:id/orders/:test/cancel", cancel)
  router.read("GET /samples/:id/orders", list_of_sample)
}

// Other modules can't set its fields, so they have to get one from `view`. `stage` and `overdue`
// tell of results that aren't released, so they're left out for anyone who mayn't see those.
pub type OrderView {
  sample: Text,
  label: Text?,
  test: Text,
  deadline: Moment,
  status: OrderStatus,
  stage: Stage?? = none,
  overdue: Bool?? = none,
}

pub OrderView is Json { writes_null = true }

pub fn view(state: State, viewer: Str, now: Moment, sample_id: Str, test: Str) -> OrderView {
  claim result.sample == sample_id and result.test == test
  claim state.samples.row(sample_id) is some(row) and result.label == row.label
  claim definitions.is_deadline(state, sample_id, test, result.deadline.micros())
  claim state.orders.row((sample_id, test))?.is_cancelled == (result.status == :cancelled)
  claim if is_traceable(state) { (result.status == :open) == is_open(state, sample_id, test) }
  claim if is_traceable(state) and result.stage is some(some(named)) {
    named == definitions.stage(state, sample_id, test)
  }

  claim if result.stage is not none or result.overdue is not none {
    state.people.row(viewer) is some(person)
      and (person.roles.has(:analyst) or person.roles.has(:reviewer))
  }

  sample = state.sample(sample_id)
  order = state.orders.get((sample_id, test)) else panic("the caller has found or saved the order")
  deadline = quality.deadline(sample.collected_at, state.lab_test(test))
  status = progress.status(state, sample_id, test, order)
  shown = OrderView { sample: sample_id, label: sample.label, test, deadline, status }
  if not access.is_allowed(state, viewer, :see_unreleased) { return shown }

  stage = if status == :open { some(progress.stage(state, sample_id, test)) } else { none }
  overdue = stage is some(:drawn | :to_draw | :exhausted) and now > deadline
  OrderView { ..shown, stage: some(stage), overdue: some(some(overdue)) }
}

// A result is dated in whole milliseconds. So is a list of orders, or it could call one overdue
// while a result would still be in time.
pub fn now_in_whole_ms() -> Moment { Moment.from_ms(Clock.now().ms()) }

// Places an order, or reopens a cancelled one.
fn place(edit state: State, edit tx: Tx, sample_id: Str, test: Str) {
  lab_tests.check_known(state, test)
  if state.orders.get((sample_id, test)) is some(order) and not order.is_cancelled {
    fail error.conflict("the sample already has an order for that test", code: "already_ordered")
  }

  state.orders.put((sample_id, test), Order {
    answer: progress.find_answer(state, sample_id, test),
  })

  history.record(edit state, edit tx, sample_id, :ordered(OrderPlaced { test }))
}

pub fn place_all(edit state: State, edit tx: Tx, sample_id: Str, tests: [Text]) {
  spec before = state
  for test in tests {
    invariant state.history.count_in(:under(sample_id))
      >= before.history.count_in(:under(sample_id))
    invariant every key: (Text, Text) {
      state.orders.row(key) == before.orders.row(key)
        or (key.0 == sample_id and state.orders.row(key)?.is_cancelled == false)
    }

    invariant every key: (Text, Text) {
      if before.history.row(key) is some(event) { state.history.row(key) == some(event) }
    }

    // Each event so far tells of an order that this loop has placed.
    invariant every key: (Text, Text) {
      if state.history.row(key) != before.history.row(key) {
        key.0 == sample_id
          and state.history.row(key) is some(event)
          and (event.by, event.at) == (tx.user_id, tx.now)
          and event.what is :ordered(placed)
          and before.orders.row((sample_id, placed.test))?.is_cancelled != false
          and state.orders.row((sample_id, placed.test))?.is_cancelled == false
      }
    }

    place(edit state, edit tx, sample_id, test)
  }
}

// Brings an order's answer up to date, after a change that may have released or withdrawn a result.
pub fn follow_result(edit state: State, id: Str) {
  row = state.lab_result(id)
  test = state.run(row.run).lab_test
  var order = state.orders.get((row.sample, test)) else return
  if results.status(state, row) == :released {
    order.answer = Answer { result: id, run: row.run }
  } else if order.answer?.result == id {
    order.answer = progress.find_answer(state, row.sample, test)
  } else {
    return
  }

  state.orders.put((row.sample, test), order)
}

data NewOrder is Json { test: Text }

fn order_later(caller: SignedIn<Text>, request: Request, id: Str, new: NewOrder) -> Response {
  database.write(request, caller, (state, tx) => {
    access.permit(state, tx.user_id, :keep_samples)
    if not state.samples.has(id) { fail error.not_found() }
    place(edit state, edit tx, id, new.test)
    Created(view(state, tx.user_id, tx.now, id, new.test)).respond()
  })
}

fn cancel(caller: SignedIn<Text>, request: Request, id: Str, test: Str, why: Why) -> Response {
  database.write(request, caller, (state, tx) => {
    access.permit(state, tx.user_id, :keep_samples)
    var order = error.found(state.orders.get((id, test)))
    if progress.status(state, id, test, order) != :open {
      fail error.conflict("the order is done or cancelled", code: "not_open")
    }

    order.is_cancelled = true
    state.orders.put((id, test), order)
    cancelled = OrderCancelled { test, reason: why.reason }
    history.record(edit state, edit tx, id, :order_cancelled(cancelled))
    http.json_of(200, view(state, tx.user_id, tx.now, id, test))
  })
}

fn list_of_sample(
  caller: SignedIn<Text>,
  request: Request,
  id: Str,
  wanted: Wanted,
) -> Listing<OrderView> {
  now = now_in_whole_ms()
  database.read(request, state => {
    if not state.samples.has(id) { fail error.not_found() }
    rows = state.orders.all().under(id)
    paging.listing(rows.page(wanted.from, wanted.limit, ((_, test), _) => {
      view(state, caller.id, now, id, test)
    }))
  })
}
