import tasks
import time
import server/scenarios { TestClient, kill, move_clock, start }
import ./lab {
  Lab, because, close_run, column, define_test, draw, enter, open_run, refusal, reject_result,
  result_of, retype, set_clock, sign, ten_o_clock, void_run, with_lab,
}

with scenarios

const retyped = `{"value":2.4,"reason":"Two digits were swapped."}`

test "a correction replaces a released result, and needs two approvals of its own" {
  with_lab(lab => {
    made = lab.result_by(lab.ann)
    lab.release(made.id)
    fixed = lab.ann.post("/results/{made.id}/correct", retyped)
    expect fixed.text_at("correction.of") == made.id and fixed.int_at("approvals.size") == 0
    expect lab.reported(made) == []

    original = lab.rita.get("/results/{made.id}")
    expect original.text_at("status") == "superseded" and original.json_at("value") == "4.200000"
    expect original.text_at("superseded_by") == fixed.text_at("id")

    lab.release(fixed.text_at("id"))
    expect lab.reported(made) == [fixed.text_at("id")]
  })
}

test "a reviewer who saw the old value can't approve the new one by accident" {
  with_lab(lab => {
    made = lab.result_by(lab.ann)
    expect lab.ann.post("/results/{made.id}/correct", retyped).status() == 201
    expect refusal(sign(lab.rita, made.id)) == "409 superseded"
    expect refusal(lab.ann.post("/results/{made.id}/correct", retyped)) == "409 superseded"
  })
}

test "a correction is no earlier or later than the test itself" {
  with_lab(lab => {
    in_time = lab.result_by(lab.ann)
    move_clock(48h)
    late = lab.result_by(lab.ann)
    expect lab.ann.post("/results/{in_time.id}/correct", retyped).json_at("late") == "false"
    expect lab.ann.post("/results/{late.id}/correct", retyped).json_at("late") == "true"
  })
}

// Records 4.2 in a valid run, this long after a sample that keeps for 15 minutes was collected.
fn Lab.quick_test(self, after: Duration) -> scenarios.Reply {
  define_test("chlorine", holding_minutes: 15)
  set_clock(ten_o_clock + after)
  sample = @log_sample("9", "2027-03-01T10:00:00Z")
  aliquot =
    @ann.post("/samples/{sample}/aliquots", `{"volume_ml":1,"test":"chlorine"}`).text_at("id")
  run = @ann.post("/runs", `{"test":"chlorine"}`).text_at("id")
  reply = enter(@ann, run, aliquot)
  expect close_run(@ann, run, "0").text_at("status") == "valid"
  reply
}

// Those of a result's three marks that are true. Checks that the others are false.
fn marks(reply: scenarios.Reply, path: Str = "") -> List<Text> {
  names: List<Text> = ["late", "late_by_earlier_time", "corrected_after_deadline"]
  for name in names { expect reply.json_at("{path}{name}") is "true" | "false" }
  names.filter(name => reply.json_at("{path}{name}") == "true")
}

test "a correction is marked if it's made after the deadline, and not at it" {
  with_lab(lab => {
    first = lab.quick_test(5m)
    set_clock(ten_o_clock + 15m)
    second = retype(lab.ann, first.text_at("id"), "4.3")
    expect second.text_at("correction.at") == second.text_at("deadline")
    set_clock(ten_o_clock + 16m)
    third = retype(lab.ann, second.text_at("id"), "4.4")
    expect marks(second) == [] and marks(third) == ["corrected_after_deadline"]

    lab.release(third.text_at("id"))
    expect marks(lab.cleo.get("/samples/{first.text_at("sample")}/report"), "items.0.")
      == ["corrected_after_deadline"]
    for earlier in [first, second] {
      expect marks(lab.rita.get("/results/{earlier.text_at("id")}")) == []
    }
  })
}

test "a correction's mark follows a corrected collection time" {
  with_lab(lab => {
    first = lab.quick_test(5m)
    set_clock(ten_o_clock + 12m)
    second = retype(lab.ann, first.text_at("id"), "4.3")
    expect marks(second) == []

    expect amend(lab.cleo, first.text_at("sample"), `"collected_at":"2027-03-01T09:55:00Z"`)
        .status()
      == 200
    expect marks(lab.rita.get("/results/{first.text_at("id")}")) == []
    expect marks(lab.rita.get("/results/{second.text_at("id")}")) == ["corrected_after_deadline"]
  })
}

test "a first result that's late isn't marked as a correction" {
  with_lab(lab => { expect marks(lab.quick_test(20m)) == ["late"] })
}

test "only its analyst corrects a result, and not to rescue it from a void run" {
  with_lab(lab => {
    run = open_run(lab.ann)
    id = enter(lab.ann, run, lab.aliquot_for(lab.ann)).text_at("id")
    expect refusal(lab.bo.post("/results/{id}/correct", retyped)) == "403 not_your_run"
    expect refusal(lab.rita.post("/results/{id}/correct", retyped)) == "403 wrong_role"
    expect close_run(lab.ann, run, "1").status() == 200
    expect refusal(lab.ann.post("/results/{id}/correct", retyped)) == "409 run_void"
  })
}

test "a rejected result comes back only with a new value" {
  with_lab(lab => {
    made = lab.result_by(lab.ann)
    expect reject_result(lab.rita, made.id).status() == 200
    same = retyped.replace("2.4", "4.20")
    expect refusal(lab.ann.post("/results/{made.id}/correct", same)) == "409 unchanged"
    expect lab.ann.post("/results/{made.id}/correct", retyped).text_at("status") == "in_review"
  })
}

fn amend(client: TestClient, sample: Str, field: Str) -> scenarios.Reply {
  client.post("/samples/{sample}/correct", "\{{field},\"reason\":\"Misread.\"}")
}

test "a clerk corrects a volume, though not to less than has been drawn" {
  with_lab(lab => {
    sample = lab.log_sample("100")
    expect draw(lab.ann, sample, "30").status() == 201
    expect refusal(amend(lab.ann, sample, `"volume_ml":200`)) == "403 wrong_role"
    expect refusal(amend(lab.cleo, sample, `"volume_ml":29.999`)) == "409 already_drawn"
    expect refusal(amend(lab.cleo, sample, `"volume_ml":100`)) == "409 unchanged"
    expect amend(lab.cleo, sample, `"volume_ml":50`).json_at("remaining_ml") == "20.000"

    events = lab.rita.get("/samples/{sample}/history")
    expect events.json_at("items.0.what.volume_ml") == "100.000"
    expect events.json_at("items.2.what.volume_ml") == "50.000"

    expect lab.cleo.post("/samples/{sample}/discard", because).status() == 204
    expect refusal(amend(lab.cleo, sample, `"volume_ml":60`)) == "409 empty"
    expect amend(lab.cleo, sample, `"label":"Well 2"`).text_at("label") == "Well 2"
  })
}

test "a label can be replaced by one of up to 500 characters, and not removed" {
  with_lab(lab => {
    sample = lab.log_sample(label: "W-1")
    expect refusal(amend(lab.cleo, sample, `"label":null`)) == "409 unchanged"
    resized = amend(lab.cleo, sample, `"label":null,"volume_ml":90`)
    expect resized.status() == 200 and resized.text_at("label") == "W-1"
    for (size, status) in [(500, 200), (501, 400)] {
      expect amend(lab.cleo, sample, "\"label\":\"{"x".repeat(size)}\"").status() == status
    }
  })
}

test "an untested sample's collection time moves either way, up to when it was logged" {
  with_lab(lab => {
    sample = lab.log_sample("100")
    move_clock(24h)
    expect amend(lab.cleo, sample, `"collected_at":"2027-03-01T08:45:00Z"`).status() == 200
    after_logging = amend(lab.cleo, sample, `"collected_at":"2027-03-01T10:00:00Z"`)
    expect refusal(after_logging) == "400 not_yet_collected"
  })
}

test "a collection time may be anywhere in the millisecond in which the sample was logged" {
  with_lab(lab => {
    sample = lab.log_sample("100")
    shown = lab.cleo.get("/samples/{sample}").text_at("logged_at")
    logged_at = time.parse(shown) else panic("the server sends RFC 3339")
    expect refusal(amend(lab.cleo, sample, "\"collected_at\":\"{logged_at + 1ms}\""))
      == "400 not_yet_collected"
    for (sent, saved) in [(logged_at - 1us, logged_at - 1us), (logged_at + 999us, logged_at)] {
      reply = amend(lab.cleo, sample, "\"collected_at\":\"{sent}\"")
      expect reply.text_at("collected_at") == "{saved}"
    }
  })
}

test "a corrected collection time can mark a released result late, but never clears the mark" {
  with_lab(lab => {
    made = lab.result_by(lab.ann)
    lab.release(made.id)
    expect amend(lab.cleo, made.sample, `"collected_at":"2027-02-01T08:00:00Z"`).status() == 200
    back = amend(lab.cleo, made.sample, `"collected_at":"2027-03-01T08:00:00Z"`)
    expect refusal(back) == "409 already_tested"
    expect lab.cleo.get("/samples/{made.sample}/report").json_at("items.0.late") == "true"
  })
}

fn Lab.redate(self, sample: Str, collected_at: Str) -> scenarios.Reply {
  amend(@cleo, sample, "\"collected_at\":\"{collected_at}\"")
}

test "an overdue sample whose collection time was moved later is released with a mark" {
  with_lab(lab => {
    sample = lab.log_sample(collected_at: "2027-02-26T09:00:00Z")
    for at in ["2027-03-01T08:00:00Z", "2027-03-01T08:30:00Z"] {
      expect lab.redate(sample, at).status() == 200
    }

    first = result_of(lab.ann, draw(lab.ann, sample, "10").text_at("id")).id
    lab.release(first)
    for _ in 0..2 {
      expect marks(lab.rita.get("/results/{first}")) == ["late_by_earlier_time"]
      expect marks(lab.cleo.get("/samples/{sample}/report"), "items.0.") == ["late_by_earlier_time"]
      kill()
      start([])
    }

    second = retype(lab.ann, first, "4.3")
    expect marks(second) == ["late_by_earlier_time"]
    expect lab.redate(sample, "2027-02-25T09:00:00Z").status() == 200
    expect marks(lab.rita.get("/results/{first}")) == ["late"]
    expect marks(lab.rita.get("/results/{second.text_at("id")}"))
      == ["late", "corrected_after_deadline"]
  })
}

test "the earliest collection time counts, whenever it was given, from just after its deadline" {
  (times, after, expected) = each(
    (["2027-02-27T10:00:00Z", "2027-03-01T08:00:00Z"][..], 0ms, ""),
    (["2027-02-27T10:00:00Z", "2027-03-01T08:00:00Z"][..], 1ms, "late_by_earlier_time"),
    (
      ["2027-03-01T08:00:00Z", "2027-02-26T09:00:00Z", "2027-03-01T08:00:00Z"][..],
      0ms,
      "late_by_earlier_time",
    ),
    (["0000-01-01T00:00:00Z", "2027-03-01T08:00:00Z"][..], 0ms, "late_by_earlier_time"),
    (["2027-02-26T09:00:00Z"][..], 0ms, "late"),
  )

  with_lab(lab => {
    sample = lab.log_sample(collected_at: times[0])
    for at in times[1..] { expect lab.redate(sample, at).status() == 200 }
    (aliquot, run) = (draw(lab.ann, sample, "10").text_at("id"), open_run(lab.ann))
    lab.stop_clock_at(ten_o_clock + after)
    recorded = enter(lab.ann, run, aliquot)
    expect recorded.text_at("tested_at") == "{ten_o_clock + after}"
    expect marks(recorded).join(" ") == expected
    expect marks(enter(lab.ann, run, lab.aliquot_for(lab.ann))) == []
  })
}

test "a value that's corrected after an earlier deadline, and before the present one, has no mark" {
  with_lab(lab => {
    sample = lab.log_sample(collected_at: "2027-02-27T10:00:00Z")
    expect lab.redate(sample, "2027-03-01T08:00:00Z").status() == 200
    made = result_of(lab.ann, draw(lab.ann, sample, "10").text_at("id"))
    set_clock(ten_o_clock + 2h)
    corrected = retype(lab.ann, made.id, "4.3")
    expect corrected.text_at("deadline") == "2027-03-03T08:00:00.000Z"
    expect marks(corrected) == []
  })
}

test "a corrected collection time can't be ahead of the clock, even if its sample's logging is" {
  with_lab(lab => {
    move_clock(24h)
    (s, t) = (lab.log_sample("100"), lab.log_sample(collected_at: "2027-03-02T08:00:00Z"))
    lab.stop_clock_at(ten_o_clock - 1h)

    paths = ["/samples/{s}", "/samples/{s}/history"]
    shown = paths.map(path => lab.cleo.get(path).body)
    for at in ["2027-03-02T08:00:00Z", "2027-03-01T09:00:01Z", "2027-03-01T09:00:00.001Z"] {
      expect refusal(lab.redate(s, at)) == "400 not_yet_collected"
    }

    expect paths.map(path => lab.cleo.get(path).body) == shown
    expect lab.redate(s, "2027-03-01T08:30:00Z").status() == 200
    expect lab.redate(s, "2027-03-01T09:00:00.000999Z").text_at("collected_at")
      == "2027-03-01T09:00:00.000Z"

    expect amend(lab.cleo, t, `"label":"Well 2"`).status() == 200
    for at in ["2027-03-02T08:00:00Z", "2027-03-02T07:00:00Z"] {
      expect refusal(lab.redate(t, at)) == "400 not_yet_collected"
    }

    expect lab.redate(t, "2027-03-01T08:00:00Z").status() == 200
  })
}

test "a late mark stays, whatever has become of the result" {
  fate = each("rejected", "superseded", "void")
  with_lab(lab => {
    move_clock(47h)
    made = lab.result_by(lab.ann)
    reply = match fate {
      "rejected" => reject_result(lab.rita, made.id)
      "superseded" => lab.ann.post("/results/{made.id}/correct", retyped)
      else => void_run(lab.rita, made.run)
    }

    expect reply.status() < 300
    later = amend(lab.cleo, made.sample, `"collected_at":"2027-03-01T09:00:00Z"`)
    expect refusal(later) == "409 already_tested"

    shown = lab.rita.get("/results/{made.id}")
    expect shown.text_at("status") == fate and shown.json_at("late") == "true"
    if fate == "rejected" {
      expect lab.ann.post("/results/{made.id}/correct", retyped).json_at("late") == "true"
    }
  })
}

test "a correction is sent with the test's own time, and the correction's beside it" {
  with_lab(lab => {
    made = lab.result_by(lab.ann)
    original = lab.rita.get("/results/{made.id}")
    move_clock(24h)
    id = lab.ann.post("/results/{made.id}/correct", retyped).text_at("id")
    move_clock(24h)
    expect sign(lab.rita, id).status() == 200
    move_clock(24h)
    expect sign(lab.rex, id).status() == 200

    shown = lab.cleo.get("/samples/{made.sample}/report")
    for field in ["sample", "aliquot", "run", "test", "unit", "analyst", "tested_at", "deadline"] {
      expect shown.text_at("items.0.{field}") == original.text_at(field)
    }

    for (field, start) in [
      ("analyst", "ann"),
      ("tested_at", "2027-03-01T09:00"),
      ("correction.at", "2027-03-02T09:00"),
      ("approvals.0.by", "rita"),
      ("approvals.0.at", "2027-03-03T09:00"),
      ("approvals.1.by", "rex"),
      ("released_at", "2027-03-04T09:00"),
    ] {
      expect shown.text_at("items.0.{field}").starts_with(start)
    }

    expect shown.json_at("items.0.value") == "2.400000" and shown.json_at("items.0.late") == "false"
    expect lab.rita.get("/results/{id}").text_at("correction.reason").starts_with("Two digits")
  })
}

test "a result that races a later collection time keeps the mark that it was given" {
  with_lab(lab => {
    sample = lab.log_sample("100")
    (aliquot, run) = (draw(lab.ann, sample, "10").text_at("id"), open_run(lab.ann))
    move_clock(47h + 30m)
    (recorded, amended) = simulate(
      only: [],
      () => tasks.all(
        () => enter(lab.ann, run, aliquot),
        () => amend(lab.cleo, sample, `"collected_at":"2027-03-01T09:00:00Z"`),
      ),
    )

    is_late = recorded.json_at("late")
    expect (is_late, amended.status()) is ("true", 409) | ("false", 200)
    expect lab.rita.get("/results/{recorded.text_at("id")}").json_at("late") == is_late
  })
}

test "a draw that races a smaller volume never overdraws" {
  with_lab(lab => {
    sample = lab.log_sample("100")
    statuses = simulate(
      only: [],
      () => tasks.all(
        () => draw(lab.ann, sample, "60").status(),
        () => amend(lab.cleo, sample, `"volume_ml":50`).status(),
      ),
    )

    remaining = lab.cleo.get("/samples/{sample}").json_at("remaining_ml")
    expect (statuses, remaining) is ((201, 409), "40.000") | ((409, 200), "50.000")
  })
}

test "two corrections that race the last approval leave one successor, with no approvals" {
  with_lab(lab => {
    made = lab.result_by(lab.ann)
    expect sign(lab.rita, made.id).status() == 200
    statuses = simulate(only: [], () => tasks.map_index(3, i => {
      if i == 0 {
        sign(lab.rex, made.id).status()
      } else {
        lab.ann.post("/results/{made.id}/correct", retyped).status()
      }
    }))

    shown = lab.rita.get("/runs/{made.run}/results")
    expect (statuses[0], shown.int_at("items.0.approvals.size")) is (200, 2) | (409, 1)
    expect statuses[1..].sorted() == [201, 409] and shown.int_at("items.size") == 2
    expect shown.int_at("items.1.approvals.size") == 0 and lab.reported(made) == []
  })
}

test "whatever fails, a correction is saved whole or not at all, and a retry adds no other" {
  with_lab(lab => {
    made = lab.result_by(lab.ann)
    lab.release(made.id)
    ann = lab.ann.with_header("idempotency-key", "k")
    reply = simulate(() => ann.post("/results/{made.id}/correct", retyped))

    saved = column(lab.rita.get("/runs/{made.run}/results"), "id")
    if reply.end is :status(201) { expect saved == [made.id, reply.text_at("id")] }
    expect lab.reported(made) == if saved.size == 1 { saved } else { [] }

    id = ann.post("/results/{made.id}/correct", retyped).text_at("id")
    expect column(lab.rita.get("/runs/{made.run}/results"), "id") == [made.id, id]
  })
}
