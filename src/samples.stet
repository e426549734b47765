// Incoming samples, which clerks log.
import error
import json { Json }
import server/http { Created, Reply, Request, Response, SignedIn }
import server/verbs { Verbs }
import ./access
import ./contents { Contents, Milliliters, Volume }
import ./history { Event, Logged }
import ./orders
import ./paging { Listing, Wanted }
import ./records { Line, Sample }
import ./state { database }

pub fn add_routes(edit router: http.Router<Text>) {
  router.write("POST /samples", log)
  router.read("GET /samples", list)
  router.read("GET /samples/:id", show)
  router.read("GET /samples/:id/history", show_history)
}

pub data SampleView {
  id: Text,
  label: Text?,
  collected_at: Moment,
  logged_at: Moment,
  volume_ml: Milliliters,
  remaining_ml: Milliliters,
}

pub SampleView is Json { writes_null = true }

pub fn view(id: Str, sample: Sample) -> SampleView {
  SampleView {
    id,
    label: sample.label,
    collected_at: sample.collected_at,
    logged_at: sample.logged_at,
    volume_ml: sample.contents.volume,
    remaining_ml: sample.contents.remaining(),
  }
}

const start_of_year_0 = Moment.from_seconds(-62_167_219_200)

// Times are sent back in UTC, and RFC 3339 can't write an earlier one.
pub type SentTime = Moment where it >= start_of_year_0, "can't be before the year 0000 in UTC"

// The collection time to save. One in the future would stretch the sample's holding times.
// `latest` is the clock's time, or when the sample was logged if that's earlier.
pub fn collection_time(sent: SentTime, latest: Moment) -> Moment {
  // `latest` only has the clock's whole milliseconds. Whatever the clock really read, a time
  // that had passed is accepted.
  claim every clock: Moment {
    if clock.ms() == latest.ms() and sent <= clock { succeeds }
  }

  claim if succeeds { sent - latest < 1ms }

  if sent.ms() > latest.ms() {
    fail error.bad_request(
      "a sample is collected before it's logged, and not in the future",
      code: "not_yet_collected",
    )
  }

  min(sent, latest)
}

data NewSample is Json {
  label: Line?,
  volume_ml: Volume,
  collected_at: SentTime,
  tests: List<Text>?,
}

fn log(caller: SignedIn<Text>, request: Request, new: NewSample) -> Response {
  NewSample { label, volume_ml, .. } = new
  database.write(request, caller, (state, tx) => {
    access.permit(state, tx.user_id, :keep_samples)
    collected_at = collection_time(new.collected_at, tx.now)
    tests = new.tests else []
    if Set.of(tests).size < tests.size { fail error.bad_request("a test is named twice") }

    id = tx.new_id()
    sample = Sample { label, collected_at, logged_at: tx.now, contents: Contents(volume_ml) }
    state.samples.insert(id, sample)
    history.record(edit state, edit tx, id, :logged(Logged { label, volume_ml, collected_at }))
    orders.place_all(edit state, edit tx, id, tests)
    Created(view(id, sample)).respond()
  })
}

fn list(_: SignedIn<Text>, request: Request, wanted: Wanted) -> Listing<SampleView> {
  database.read(request, state => {
    paging.listing(state.samples.all().reversed().page(wanted.from, wanted.limit, view))
  })
}

fn show(_: SignedIn<Text>, request: Request, id: Str) -> SampleView {
  database.read(request, state => view(id, error.found(state.samples.get(id))))
}

fn show_history(_: SignedIn<Text>, request: Request, id: Str, wanted: Wanted) -> Listing<Event> {
  database.read(request, state => {
    if not state.samples.has(id) { fail error.not_found() }
    history.of(state, id, wanted)
  })
}
