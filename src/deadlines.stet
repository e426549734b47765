// The aliquots that are waiting to be tested, most urgent first.
import json { Json }
import server/http { Request, SignedIn }
import server/verbs { Verbs }
import ./aliquots { AliquotView }
import ./by_deadline { Place }
import ./paging { Listing, Wanted }
import ./state { State, database }

pub fn add_routes(edit router: http.Router<Text>) { router.read("GET /deadlines", list) }

data Waiting is Json { aliquot: AliquotView, overdue: Bool }

fn view(state: State, now: Moment, place: Place<Text>) -> Waiting {
  aliquot = state.aliquots.get(place.key) else panic("the queue has just found it")
  Waiting { aliquot: aliquots.view(state, place.key, aliquot), overdue: now > place.deadline }
}

// A place's key is its aliquot's id.
fn queue_after(state: State, start: Place<Text>?) -> List<Place<Text>> {
  var places = List<Place<Text>>()
  for row in state.aliquots.all_with_key(it => it.waiting, true) {
    deadline = aliquots.deadline(state, row.value()) else panic("a waiting aliquot has a test")
    place = Place { deadline, key: row.key() }
    if by_deadline.is_after(place, start) { places.push(place) }
  }

  places.sort()
  places
}

fn list(_: SignedIn<Text>, request: Request, wanted: Wanted) -> Listing<Waiting> {
  // This is the exact time, where orders go by whole milliseconds, as results do. So an aliquot is
  // `overdue` up to a millisecond before its order is, while its result would still be in time.
  // Nothing needs that, but using `orders.now_in_whole_ms` here would change those answers.
  now = Clock.now()
  database.read(request, state => {
    queue = queue_after(state, by_deadline.start_of<Text>(wanted.from, id => copy id))
    by_deadline.page(queue, wanted.limit, id => copy id, place => view(state, now, place))
  })
}
