import tasks
import server/scenarios { move_clock, stored_rows }
import ./lab {
  ask_for, call_off, column, draw, hire, refusal, reject_result, result_of, retype, void_run,
  with_three_tests,
}

with scenarios

test "a clerk orders each test once, and the sample lists its orders by name" {
  with_three_tests(lab => {
    sample = lab.log_sample("100")
    placed = ask_for(lab.cleo, sample, "ph")
    expect placed.status() == 201
    expect placed.body.replace(sample, "S")
      == `{"sample":"S","label":null,"test":"ph","deadline":"2027-03-01T08:15:00.000Z","status":"open"}`
    expect refusal(ask_for(lab.cleo, sample, "ph")) == "409 already_ordered"
    expect ask_for(lab.cleo, sample, "nitrate").status() == 201
    expect lab.events(sample) == ["logged", "ordered", "ordered"]
    expect lab.ann.get("/samples/{sample}/history").json_at("items.1.what")
      == `{"event":"ordered","test":"ph"}`

    details = `{"label":"W-9","collected_at":"2027-03-01T07:00:00Z","reason":"Misread."}`
    expect lab.cleo.post("/samples/{sample}/correct", details).status() == 200
    shown = lab.manager.get("/samples/{sample}/orders")
    expect column(shown, "test") == ["nitrate", "ph"] and column(shown, "label") == ["W-9", "W-9"]
    expect column(shown, "deadline") == ["2027-03-03T07:00:00.000Z", "2027-03-01T07:15:00.000Z"]
  })
}

test "an order needs a clerk, a sample and a test that the lab has" {
  with_three_tests(lab => {
    sample = lab.log_sample("100")
    for client in [lab.ann, lab.rita, lab.manager] {
      expect refusal(ask_for(client, sample, "ph")) == "403 wrong_role"
    }

    for name in ["lead", "pH", "", "x".repeat(60_000)] {
      expect refusal(ask_for(lab.cleo, sample, name)) == "400 unknown_test"
    }

    expect ask_for(lab.cleo, "nowhere", "ph").status() == 404
    expect lab.cleo.get("/samples/nowhere/orders").status() == 404
    expect lab.order_statuses(sample) == []
  })
}

test "an earlier result answers an order, even a late one, until it's withdrawn" {
  way = each("void", "reject", "correct")
  with_three_tests(lab => {
    move_clock(48h)
    made = lab.result_by(lab.ann)
    lab.release(made.id)
    expect ask_for(lab.cleo, made.sample, "nitrate").text_at("status") == "done"
    expect ask_for(lab.cleo, made.sample, "nitrite").text_at("status") == "open"
    expect ask_for(lab.cleo, lab.log_sample("100"), "nitrate").text_at("status") == "open"

    _ = match way {
      "void" => void_run(lab.rita, made.run)
      "reject" => reject_result(lab.rita, made.id)
      else => retype(lab.ann, made.id, "4.3")
    }

    expect lab.order_statuses(made.sample) == ["open", "open"]
    expect lab.samples_due().count(id => id == made.sample) == 2
  })
}

test "of two clerks who order the same test at once, one gets it" {
  with_three_tests(lab => {
    (sample, clerks) = (lab.log_sample("100"), [lab.cleo, hire("cal", ["clerk"])])
    replies = simulate(only: [], () => tasks.map_index(2, i => ask_for(clerks[i], sample, "ph")))
    by_status = replies.sorted_by(reply => reply.status())
    expect by_status[0].status() == 201 and refusal(by_status[1]) == "409 already_ordered"
    expect lab.events(sample) == ["logged", "ordered"]
  })
}

test "orders that are placed at logging follow it in the history, in the order sent" {
  with_three_tests(lab => {
    sample = lab.log_sample(tests: ["ph", "nitrate", "nitrite"])
    expect lab.events(sample) == ["logged", "ordered", "ordered", "ordered"]
    events = lab.cleo.get("/samples/{sample}/history")
    expect [1, 2, 3].map(i => events.text_at("items.{i}.what.test")) == ["ph", "nitrate", "nitrite"]
    expect lab.order_statuses(sample) == ["open", "open", "open"]
  })
}

test "logging saves nothing if a test is repeated or unknown, and needs no tests" {
  body = `{"volume_ml":100,"collected_at":"2027-03-01T08:00:00Z","tests":TESTS}`
  with_three_tests(lab => {
    saved = stored_rows()
    for (tests, expected) in [
      (`["ph","ph"]`, "400 bad_request"),
      (`["ph","nitrate","ph"]`, "400 bad_request"),
      (`["ph","lead"]`, "400 unknown_test"),
    ] {
      expect refusal(lab.cleo.post("/samples", body.replace("TESTS", tests))) == expected
    }

    expect stored_rows() == saved

    for sample in [
      lab.cleo.post("/samples", body.replace("TESTS", "[]")).text_at("id"),
      lab.cleo.post("/samples", body.replace("TESTS", "null")).text_at("id"),
      lab.log_sample("100"),
    ] {
      expect lab.order_statuses(sample) == [] and lab.events(sample) == ["logged"]
    }
  })
}

test "a cancelled order stops no work, and stays cancelled until it's placed again" {
  with_three_tests(lab => {
    sample = lab.log_sample(tests: ["nitrate"])
    aliquot = draw(lab.ann, sample, "10").text_at("id")
    cancelled = call_off(lab.cleo, sample, "nitrate")
    expect cancelled.status() == 200 and cancelled.text_at("status") == "cancelled"
    expect lab.order_statuses(sample) == ["cancelled"] and lab.owed(sample) == "[]"
    expect lab.samples_due() == []
    expect column(lab.cleo.get("/deadlines"), "aliquot.id") == [aliquot]
    expect refusal(call_off(lab.cleo, sample, "nitrate")) == "409 not_open"

    made = result_of(lab.ann, aliquot)
    lab.release(made.id)
    expect lab.reported(made) == [made.id] and lab.order_statuses(sample) == ["cancelled"]

    again = ask_for(lab.cleo, sample, "nitrate")
    expect again.status() == 201 and again.text_at("status") == "done"
    expect refusal(ask_for(lab.cleo, sample, "nitrate")) == "409 already_ordered"
    expect refusal(call_off(lab.cleo, sample, "nitrate")) == "409 not_open"
    expect lab.order_statuses(sample) == ["done"]
    expect lab.events(sample) == ["logged", "ordered", "drawn", "order_cancelled", "ordered"]
    expect lab.cleo.get("/samples/{sample}/history").json_at("items.3.what")
      == `{"event":"order_cancelled","test":"nitrate","reason":"client withdrew it"}`
  })
}

test "cancelling needs a clerk, a reason and an order" {
  with_three_tests(lab => {
    sample = lab.log_sample(tests: ["nitrate"])
    for client in [lab.ann, lab.rita, lab.manager] {
      expect refusal(call_off(client, sample, "nitrate")) == "403 wrong_role"
    }

    expect lab.cleo.post("/samples/{sample}/orders/nitrate/cancel", `{}`).status() == 400
    for name in ["ph", "lead"] { expect call_off(lab.cleo, sample, name).status() == 404 }
    expect call_off(lab.cleo, "nowhere", "nitrate").status() == 404
    expect lab.order_statuses(sample) == ["open"]
  })
}

test "every page of a report names the tests that its sample is still owed" {
  with_three_tests(lab => {
    sample = lab.log_sample(tests: ["ph", "nitrite", "nitrate"])
    expect lab.cleo.get("/samples/{sample}/report").body
      == `{"items":[],"next":null,"outstanding":["nitrate","nitrite","ph"],"withdrawn":[]}`
    expect lab.owed(lab.log_sample("100")) == "[]"

    for _ in 0..2 {
      lab.release(result_of(lab.ann, draw(lab.ann, sample, "1").text_at("id")).id)
    }

    first = lab.cleo.get("/samples/{sample}/report?limit=1")
    second = lab.cleo.get("/samples/{sample}/report?limit=1&from={first.text_at("next")}")
    for page in [first, second] { expect page.json_at("outstanding") == `["nitrite","ph"]` }
  })
}
