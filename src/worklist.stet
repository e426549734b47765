// The open orders, most urgent first.
import server/http { Request, SignedIn }
import server/verbs { Verbs }
import ./access
import ./by_deadline { Place }
import ./definitions { answers_are_true, is_open, is_traceable }
import ./lab_tests
import ./orders { OrderView }
import ./paging { Listing, Wanted }
import ./progress { Stage }
import ./quality
import ./state { State, database }

pub fn add_routes(edit router: http.Router<Text>) { router.read("GET /orders", list) }

// A sample's id and a test's name.
type OrderKey = (Text, Text)

// The keys of the orders that may be open. Voiding a run edits none of its orders, so that no run
// is ever too large to void. They're found from the run instead.
fn candidates(state: State) -> List<OrderKey> {
  claim if answers_are_true(state) {
    every id: Text, test: Text {
      if is_open(state, id, test) { result.has((id, test)) }
    }
  }

  var keys = state.orders.all_with_key(it => it.unanswered, true).keys()
  for run in state.runs.all_with_key(it => it.voided, true) {
    invariant every id: Text, test: Text {
      if answers_are_true(state) and is_open(state, id, test) and not keys.has((id, test)) {
        state.orders.row((id, test))?.answer is some(answer) and _rest.rows_left().has(answer.run)
      }
    }

    keys.append(state.orders.all_with_key(it => it.answered_in, run.key()).keys())
  }

  keys
}

fn queue(state: State) -> List<Place<OrderKey>> {
  claim if answers_are_true(state) {
    every id: Text, test: Text {
      if is_open(state, id, test) {
        any place in result { place.key.0 == id and place.key.1 == test }
      }
    }
  }

  var places: List<Place<OrderKey>> = candidates(state).map(((id, test)) => {
    deadline = quality.deadline(state.sample(id).collected_at, state.lab_test(test))
    Place { deadline, key: (copy id, copy test) }
  })

  places.sort()
  places
}

data Filter is http.Query { test: Text?, stage: Stage? }

fn is_listed(
  state: State,
  filter: Filter,
  start: Place<OrderKey>?,
  place: Place<OrderKey>,
) -> Bool {
  (id, test) = place.key
  if not by_deadline.is_after(place, start) { return false }
  if filter.test is some(wanted) and test != wanted { return false }
  order = state.orders.get((id, test)) else panic("the queue has just found it")
  progress.status(state, id, test, order) == :open
    and (filter.stage is none or filter.stage == progress.stage(state, id, test))
}

// Up to `count` of the open orders that pass the filter and come after `start`.
fn first_listed(
  state: State,
  filter: Filter,
  start: Place<OrderKey>?,
  count: Int,
) -> List<Place<OrderKey>> {
  claim if is_traceable(state) {
    every place in result { is_open(state, place.key.0, place.key.1) }
  }

  // A list that nothing narrows or cuts short has every open order.
  claim if is_traceable(state) and answers_are_true(state) and result.size < count {
    every id: Text, test: Text {
      if is_open(state, id, test)
          and filter.test is none
          and filter.stage is none
          and start is none {
        any place in result { place.key.0 == id and place.key.1 == test }
      }
    }
  }

  var found = List<Place<OrderKey>>()
  places = queue(state)
  for done, place in places {
    invariant if is_traceable(state)
        and filter.test is none
        and filter.stage is none
        and start is none {
      every i in 0..done {
        if is_open(state, places[i].key.0, places[i].key.1) { found.has(places[i]) }
      }
    }

    if found.size == count { break }
    if is_listed(state, filter, start, place) { found.push(place) }
  }

  found
}

// How a cursor spells a key. A test's name may have a '_', but an id has none.
fn write_key(key: OrderKey) -> Text { "{key.0}_{key.1}" }

fn read_key(text: Str) -> OrderKey? {
  (id, test) = text.cut('_')
  (id, try test)
}

fn list(
  caller: SignedIn<Text>,
  request: Request,
  filter: Filter,
  wanted: Wanted,
) -> Listing<OrderView> {
  now = orders.now_in_whole_ms()
  database.read(request, state => {
    if filter.stage is not none { access.permit(state, caller.id, :see_unreleased) }
    if filter.test is some(name) { lab_tests.check_known(state, name) }

    start = by_deadline.start_of(wanted.from, read_key)
    found = first_listed(state, filter, start, wanted.limit + 1)
    by_deadline.page(found, wanted.limit, write_key, place => {
      orders.view(state, caller.id, now, place.key.0, place.key.1)
    })
  })
}
