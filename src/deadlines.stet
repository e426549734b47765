// The aliquots that are waiting to be tested, most urgent first.
import json { Json }
import server/http { Request, SignedIn }
import server/verbs { Verbs }
import ./aliquots { AliquotView }
import ./paging { Listing, Wanted }
import ./state { State, database }

pub fn add_routes(edit router: http.Router<Text>) { router.read("GET /deadlines", list) }

data Waiting is Json { aliquot: AliquotView, overdue: Bool }

// A place in the list: a deadline, and then an aliquot's id to settle ties.
type Place = (Moment, Text)

// A deadline moves when a collection time is corrected, so it's sorted here and not in an index.
fn queue_after(state: State, start: Place?) -> List<Place> {
  var places = List<Place>()
  for row in state.aliquots.all_with_key(it => it.waiting, true) {
    deadline = aliquots.deadline(state, row.value()) else panic("a waiting aliquot has a test")
    place = (deadline, row.key())
    if not (start is some(earlier) and place <= earlier) { places.push(place) }
  }

  places.sort()
  places
}

fn cursor_of(place: Place) -> Text { "{place.0.micros()}_{place.1}" }

// As in the other lists, anything but a cursor asks for the first page.
fn place_of(cursor: Str) -> Place? {
  (micros, id) = cursor.cut('_')
  (try Moment.checked_from_micros(try micros.to_int()), try id)
}

fn list(_: SignedIn<Text>, request: Request, wanted: Wanted) -> Listing<Waiting> {
  now = Clock.now()
  database.read(request, state => {
    queue = queue_after(state, place_of(wanted.from))
    items = queue.first_items(wanted.limit).map(((deadline, id)) => {
      aliquot = state.aliquots.get(id) else panic("the queue has just found it")
      Waiting { aliquot: aliquots.view(state, id, aliquot), overdue: now > deadline }
    })

    next = if queue.size > wanted.limit { some(cursor_of(queue[wanted.limit - 1])) } else { none }
    Listing { items, next }
  })
}
