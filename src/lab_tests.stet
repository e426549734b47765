// The tests that the lab offers, each with its blank limit and holding time.
import error
import json { Json }
import server/http { Created, Reply, Request, Response, SignedIn, Staff }
import server/verbs { Verbs }
import ./paging { Listing, Wanted }
import ./records { HoldingMinutes, LabTest, Line, Name, Reading }
import ./state { State, database }

pub fn add_routes(edit router: http.Router<Text>) {
  router.write("POST /tests", define)
  router.read("GET /tests", list)
}

pub fn check_known(state: State, name: Str) {
  if not state.lab_tests.has(name) {
    fail error.bad_request("the lab has no such test", code: "unknown_test")
  }
}

data TestView is Json { name: Text, unit: Text, blank_limit: Reading, holding_minutes: Int }

fn view(name: Str, lab_test: LabTest) -> TestView {
  LabTest { unit, blank_limit, holding_minutes } = lab_test
  TestView { name, unit, blank_limit, holding_minutes }
}

data Definition is Json {
  name: Name,
  unit: Line,
  blank_limit: Reading,
  holding_minutes: HoldingMinutes,
}

fn define(caller: Staff<Text>, request: Request, new: Definition) -> Response {
  Definition { name, unit, blank_limit, holding_minutes } = new
  database.write(request, caller, (state, _) => {
    if state.lab_tests.has(name) {
      fail error.conflict("a test already has that name", code: "name_taken")
    }

    lab_test = LabTest { unit, blank_limit, holding_minutes }
    state.lab_tests.insert(name, lab_test)
    Created(view(name, lab_test)).respond()
  })
}

fn list(_: SignedIn<Text>, request: Request, wanted: Wanted) -> Listing<TestView> {
  database.read(request, state => {
    paging.listing(state.lab_tests.all().page(wanted.from, wanted.limit, view))
  })
}
