// Helpers for the tests that run the real server on a simulated network, disk and clock.
import json
import server/scenarios { Reply, TestClient, as_user, checkpoint, move_clock }
import ./main

const manager_token = "the-token-of-the-lab-manager"

pub fn with_server(scene: fn()) { with_files([], scene) }

pub fn with_files(files: [(Str, [u8])], scene: fn()) {
  scenarios.run(main.main, settings: ["MANAGER_TOKEN={manager_token}"], files: files, scene)
}

pub fn with_token(name: Str, token: Str) -> TestClient {
  as_user(name).with_header("authorization", "Bearer {token}")
}

pub fn the_manager() -> TestClient { with_token("manager", manager_token) }

pub fn hire(name: Str, roles: List<Text>) -> TestClient {
  body = json.object().put("name", name).put("roles", roles).finish()
  with_token(name, the_manager().post("/staff", body).text_at("token"))
}

// Has the manager replace someone's token, and signs in with the new one.
pub fn with_new_token(name: Str) -> TestClient {
  with_token(name, the_manager().post("/staff/{name}/token", "").text_at("token"))
}

// Has the next request arrive at that time. One takes a millisecond to reach the server.
pub fn set_clock(to: Moment) { move_clock(to - 1ms - Moment.from_ms(checkpoint().at)) }

pub const ten_o_clock = Moment.from_seconds(1_803_895_200)

// A reply's status and error code, as in "409 name_taken".
pub fn refusal(reply: Reply) -> Text { "{reply.status()} {reply.text_at("error")}" }

pub const because = `{"reason":"See the bench book."}`

pub const nitrate = `{"name":"nitrate","unit":"mg/L","blank_limit":0.05,"holding_minutes":2880}`

// Defines a test that has nitrate's unit and blank limit.
pub fn define_test(name: Str, holding_minutes: Int = 2880) {
  body = nitrate.replace("nitrate", name).replace("2880", "{holding_minutes}")
  expect the_manager().post("/tests", body).status() == 201
}

// Runs a scene with tests for nitrate, for nitrite, and for pH within 15 minutes, and no staff yet.
pub fn with_no_staff(scene: fn()) {
  with_server(() => {
    for name in ["nitrate", "nitrite"] { define_test(name) }
    define_test("ph", holding_minutes: 15)
    scene()
  })
}

// Cleo is a clerk, Ann and Bo are analysts, and Rita and Rex are reviewers.
pub data Lab {
  manager: TestClient,
  cleo: TestClient,
  ann: TestClient,
  bo: TestClient,
  rita: TestClient,
  rex: TestClient,
}

// Runs a scene in a lab that has its staff, and a test for nitrate.
pub fn with_lab(scene: fn(Lab)) { with_server(() => scene(set_up_lab())) }

// Runs a scene in a lab that has its staff, and the three tests of `with_no_staff`.
pub fn with_three_tests(scene: fn(Lab)) { with_no_staff(() => scene(hire_staff())) }

pub fn set_up_lab() -> Lab {
  define_test("nitrate")
  hire_staff()
}

fn hire_staff() -> Lab {
  Lab {
    manager: the_manager(),
    cleo: hire("cleo", ["clerk"]),
    ann: hire("ann", ["analyst"]),
    bo: hire("bo", ["analyst"]),
    rita: hire("rita", ["reviewer"]),
    rex: hire("rex", ["reviewer"]),
  }
}

// Gives every change in the next half minute exactly that time. `set_clock` may be a millisecond
// early, so this opens runs until one has the time. The store's clock then stands still, as it does
// through any small step back.
pub fn Lab.stop_clock_at(self, at: Moment) {
  for _ in 0..100 {
    set_clock(at)
    if @bo.post("/runs", `{"test":"nitrate"}`).text_at("opened_at") == "{at}" {
      return move_clock(-30s)
    }
  }

  panic("no run was opened at that time")
}

// Logs a sample, and returns its id. By default, it was collected an hour before the scene began.
pub fn Lab.log_sample(
  self,
  volume: Str = "100",
  collected_at: Str = "2027-03-01T08:00:00Z",
  label: Str? = none,
  tests: List<Text> = [],
) -> Text {
  var body = json.object().raw("volume_ml", volume).put("collected_at", collected_at)
  if label is some(text) { body = body.put("label", text) }
  if not tests.is_empty() { body = body.put("tests", tests) }
  @cleo.post("/samples", body.finish()).text_at("id")
}

fn for_nitrate(volume: Str) -> Text { "\{\"volume_ml\":{volume},\"test\":\"nitrate\"}" }

pub fn draw(client: TestClient, sample: Str, volume: Str) -> Reply {
  client.post("/samples/{sample}/aliquots", for_nitrate(volume))
}

pub fn divide(client: TestClient, aliquot: Str, volume: Str) -> Reply {
  client.post("/aliquots/{aliquot}/aliquots", for_nitrate(volume))
}

// Draws 10 mL of a new sample for nitrate, and returns the aliquot's id.
pub fn Lab.aliquot_for(self, analyst: TestClient) -> Text {
  draw(analyst, @log_sample("100"), "10").text_at("id")
}

pub fn hand(client: TestClient, aliquot: Str, to: Str) -> Reply {
  client.post("/aliquots/{aliquot}/handover", json.object().put("to", to).finish())
}

// Opens a run for nitrate, and returns its id.
pub fn open_run(analyst: TestClient) -> Text {
  analyst.post("/runs", `{"test":"nitrate"}`).text_at("id")
}

pub fn close_run(client: TestClient, run: Str, blank: Str) -> Reply {
  client.post("/runs/{run}/close", "\{\"blank\":{blank}}")
}

pub fn hand_run(client: TestClient, run: Str, to: Str) -> Reply {
  client.post("/runs/{run}/handover", json.object().put("to", to).finish())
}

pub fn void_run(client: TestClient, run: Str, reason: Str = "See the bench book.") -> Reply {
  client.post("/runs/{run}/void", json.object().put("reason", reason).finish())
}

// Records a result of 4.2.
pub fn enter(client: TestClient, run: Str, aliquot: Str) -> Reply {
  client.post("/runs/{run}/results", "\{\"aliquot\":\"{aliquot}\",\"value\":4.2}")
}

pub fn retype(client: TestClient, id: Str, value: Str) -> Reply {
  client.post("/results/{id}/correct", "\{\"value\":{value},\"reason\":\"Mistyped.\"}")
}

// The ids of a result, and of its run and its sample.
pub data Made { id: Text, run: Text, sample: Text }

// Takes a new sample as far as a result that's ready for review.
pub fn Lab.result_by(self, analyst: TestClient) -> Made {
  result_of(analyst, @aliquot_for(analyst))
}

// Tests an aliquot in a valid run of its own.
pub fn result_of(analyst: TestClient, aliquot: Str) -> Made {
  run = open_run(analyst)
  reply = enter(analyst, run, aliquot)
  expect close_run(analyst, run, "0.01").text_at("status") == "valid"
  Made { id: reply.text_at("id"), run, sample: reply.text_at("sample") }
}

pub fn sign(client: TestClient, id: Str) -> Reply { client.post("/results/{id}/approve", "") }

pub fn reject_result(client: TestClient, id: Str, reason: Str = "See the bench book.") -> Reply {
  client.post("/results/{id}/reject", json.object().put("reason", reason).finish())
}

pub fn Lab.release(self, id: Str) {
  expect sign(@rita, id).status() == 200
  expect sign(@rex, id).text_at("status") == "released"
}

// The ids on the sample's report, as a clerk sees it.
pub fn Lab.reported(self, made: Made) -> List<Text> {
  column(@cleo.get("/samples/{made.sample}/report"), "id")
}

// One field of each item on a page.
pub fn column(page: Reply, field: Str) -> List<Text> {
  List.filled_by(page.int_at("items.size"), i => page.text_at("items.{i}.{field}"))
}

// Reads a list that fits on one page, and checks that pages of one item have the same.
pub fn whole_list(client: TestClient, path: Str) -> Reply {
  limited = if path.has('?') { "{path}&limit=" } else { "{path}?limit=" }
  whole = client.get(path)
  expect client.get("{limited}200").body == whole.body

  size = whole.int_at("items.size")
  var from = ""
  for i in 0..size {
    page = client.get("{limited}1&from={from}")
    expect page.json_at("items") == "[{whole.json_at("items.{i}")}]"
    if i == size - 1 { expect page.json_at("next") == "null" } else { from = page.text_at("next") }
  }

  whole
}

// What a JSON list should be if it has an object for each reply. Each field is given as its name in
// the object, and its path in the reply.
pub fn list_from(replies: [Reply], fields: [(Str, Str)]) -> Text {
  items = replies.map(reply => {
    members = fields.map(((name, path)) => "\"{name}\":{reply.json_at(path)}")
    "\{{members.join(",")}}"
  })

  "[{items.join(",")}]"
}

pub fn ask_for(client: TestClient, sample: Str, test: Str) -> Reply {
  client.post("/samples/{sample}/orders", json.object().put("test", test).finish())
}

pub fn call_off(client: TestClient, sample: Str, test: Str) -> Reply {
  client.post("/samples/{sample}/orders/{test}/cancel", `{"reason":"client withdrew it"}`)
}

pub fn Lab.events(self, sample: Str) -> List<Text> {
  column(@cleo.get("/samples/{sample}/history"), "what.event")
}

// The statuses of the sample's orders, as a clerk sees them.
pub fn Lab.order_statuses(self, sample: Str) -> List<Text> {
  column(@cleo.get("/samples/{sample}/orders"), "status")
}

// The report's `outstanding`, as JSON.
pub fn Lab.owed(self, sample: Str) -> Text {
  @cleo.get("/samples/{sample}/report").json_at("outstanding")
}

// The samples of the orders on the worklist.
pub fn Lab.samples_due(self) -> List<Text> { column(@cleo.get("/orders"), "sample") }
