// Tests that find every route by themselves, including any that's added later.
import json
import server/access_test { Customer }
import server/request_search
import server/scenarios { fill_in_path, served_routes, stored_rows }
import ./lab {
  call_off, close_run, divide, draw, enter, hand, hand_run, hire, open_run, sign, the_manager,
  with_new_token, with_no_staff, with_server,
}

with scenarios

// Takes a sample through every stage, and leaves some work unfinished at each.
fn set_up_team(name: Str) -> Customer {
  boss = the_manager()
  clerk = hire("{name}-clerk", ["clerk"])
  analyst = hire("{name}-analyst", ["analyst"])
  both = hire("{name}-both", ["analyst", "reviewer"])
  reviewer = hire("{name}-reviewer", ["reviewer"])
  _ = hire("{name}-leaver", ["clerk", "analyst", "reviewer"])
  leaver = with_new_token("{name}-leaver")
  expect boss.delete("/staff/{name}-leaver/token").status() == 204

  details =
    json.object().put("label", name).put("volume_ml", 9).put("collected_at", "2027-03-01T08:00:00Z")
  tests: List<Text> = ["nitrate", "nitrite", "ph"]
  sample = clerk.post("/samples", details.put("tests", tests).finish()).text_at("id")
  expect clerk.post("/samples/{sample}/correct", `{"volume_ml":10,"reason":"Misread."}`).status()
    == 200
  expect call_off(clerk, sample, "ph").status() == 200
  held = draw(analyst, sample, "5").text_at("id")
  expect hand(analyst, divide(analyst, held, "1").text_at("id"), "{name}-both").status() == 200

  run = open_run(analyst)
  ids = List.filled_by(
    2,
    _ => enter(analyst, run, divide(analyst, held, "1").text_at("id")).text_at("id"),
  )
  expect close_run(analyst, run, "0").status() == 200
  for client in [reviewer, both] { expect sign(client, ids[0]).status() == 200 }
  expect sign(reviewer, ids[1]).status() == 200
  _ = open_run(analyst)
  expect hand_run(analyst, open_run(analyst), "{name}-both").status() == 200

  Customer {
    people: [both, analyst, reviewer, clerk],
    staff: [boss],
    staff_only: ["POST /tests", "POST PUT DELETE /staff/*"],
    refused: [
      (leaver, "/* except /healthz"),
      (clerk, "/runs/*"),
      (clerk, "/results/*"),
      (
        clerk,
        "POST /* except /samples /samples/:id/correct /samples/:id/discard /samples/:id/orders/*",
      ),
      (analyst, "POST /samples/* except /samples/:id/aliquots"),
      (analyst, "POST /results/* except /results/:id/correct"),
      (
        reviewer,
        "POST /* except /results/:id/approve /results/:id/reject /runs/:id/void /runs/:id/handover",
      ),
    ],
  }
}

// The whole lab shares its records, so this is about roles, and about tokens that were never
// issued.
test "each route refuses those who may not use it" {
  set_time_limit(5m)
  access_test.run(with_no_staff, set_up_team, [:shared("/*")])
}

test "no sequence of requests breaks a rule, or gets a 500" (seed: request_search.Seed) {
  set_time_limit(5m)
  request_search.run(with_no_staff, seed, set_up_team)
}

// A body is read before its row is looked up, so the paths needn't name real ones.
test "every write refuses a body that it doesn't understand, and saves nothing" {
  body = each(`{"approve":false}`, `{"":null}`, "no", "false", "null", `""`, "[]", " ", `{`, `{}{}`)
  with_server(() => {
    _ = hire("roy", ["reviewer"])
    saved = stored_rows()
    writes = served_routes().filter(((method, _)) => method != "GET")
    expect not writes.is_empty()
    heedless = writes.filter(((method, pattern)) => {
      fill_in_path(pattern, ["roy"])
        .any(path => the_manager().call(method, path, body).status() != 400)
    })

    expect heedless == []
    expect stored_rows() == saved
  })
}
