// The open orders, most urgent first.
import server/http { Request, SignedIn }
import server/verbs { Verbs }
import ./access
import ./definitions { answers_are_true, is_open, is_traceable }
import ./lab_tests
import ./orders { OrderView }
import ./paging { Listing, Wanted }
import ./progress { Stage }
import ./quality
import ./state { State, database }

pub fn add_routes(edit router: http.Router<Text>) { router.read("GET /orders", list) }

// The keys of the orders that may be open. Voiding a run edits none of its orders, so that no run
// is ever too large to void. They're found from the run instead.
fn candidates(state: State) -> List<(Text, Text)> {
  claim if answers_are_true(state) {
    every id: Text, test: Text {
      if is_open(state, id, test) { result.has((id, test)) }
    }
  }

  var keys = state.orders.all_with_key(it => it.unanswered, true).keys()
  for run in state.runs.all_with_key(it => it.voided, true) {
    invariant every id: Text, test: Text {
      if answers_are_true(state) and is_open(state, id, test) and not keys.has((id, test)) {
        state.orders.row((id, test))?.answer is some(answer) and _rest.rows_left().has(answer.run)
      }
    }

    keys.append(state.orders.all_with_key(it => it.answered_in, run.key()).keys())
  }

  keys
}

// A place in the list: a deadline, and then a sample's id and a test's name to settle ties.
type Place = (Moment, Text, Text)

// A deadline moves when a collection time is corrected, so it's sorted here and not in an index.
fn queue(state: State) -> List<Place> {
  claim if answers_are_true(state) {
    every id: Text, test: Text {
      if is_open(state, id, test) {
        any place in result { place.1 == id and place.2 == test }
      }
    }
  }

  var places: List<Place> = candidates(state).map(((id, test)) => {
    (quality.deadline(state.sample(id).collected_at, state.lab_test(test)), copy id, copy test)
  })

  places.sort()
  places
}

data Filter is http.Query { test: Text?, stage: Stage? }

fn is_listed(state: State, filter: Filter, start: Place?, place: Place) -> Bool {
  (_, id, test) = place
  if start is some(earlier) and place <= earlier { return false }
  if filter.test is some(wanted) and test != wanted { return false }
  order = state.orders.get((id, test)) else panic("the queue has just found it")
  progress.status(state, id, test, order) == :open
    and (filter.stage is none or filter.stage == progress.stage(state, id, test))
}

// Up to `count` of the open orders that pass the filter and come after `start`.
fn first_listed(state: State, filter: Filter, start: Place?, count: Int) -> List<Place> {
  claim if is_traceable(state) {
    every place in result { is_open(state, place.1, place.2) }
  }

  // A list that nothing narrows or cuts short has every open order.
  claim if is_traceable(state) and answers_are_true(state) and result.size < count {
    every id: Text, test: Text {
      if is_open(state, id, test)
          and filter.test is none
          and filter.stage is none
          and start is none {
        any place in result { place.1 == id and place.2 == test }
      }
    }
  }

  var found = List<Place>()
  places = queue(state)
  for done, place in places {
    invariant if is_traceable(state)
        and filter.test is none
        and filter.stage is none
        and start is none {
      every i in 0..done {
        if is_open(state, places[i].1, places[i].2) { found.has(places[i]) }
      }
    }

    if found.size == count { break }
    if is_listed(state, filter, start, place) { found.push(place) }
  }

  found
}

fn cursor_of(place: Place) -> Text { "{place.0.micros()}_{place.1}_{place.2}" }

// As in the other lists, anything but a cursor asks for the first page. A test's name may have a
// '_', but an id has none.
fn place_of(cursor: Str) -> Place? {
  (micros, rest) = cursor.cut('_')
  (id, test) = (try rest).cut('_')
  (try Moment.checked_from_micros(try micros.to_int()), id, try test)
}

fn list(
  caller: SignedIn<Text>,
  request: Request,
  filter: Filter,
  wanted: Wanted,
) -> Listing<OrderView> {
  now = orders.time_now()
  database.read(request, state => {
    if filter.stage is not none { access.permit(state, caller.id, :see_unreleased) }
    if filter.test is some(name) { lab_tests.check_known(state, name) }

    found = first_listed(state, filter, place_of(wanted.from), wanted.limit + 1)
    items = found.first_items(wanted.limit)
      .map(((_, id, test)) => { orders.view(state, caller.id, now, id, test) })

    next = if found.size > wanted.limit { some(cursor_of(found[wanted.limit - 1])) } else { none }
    Listing { items, next }
  })
}
