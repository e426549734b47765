import server/scenarios { move_clock }
import ./lab {
  Lab, ask_for, because, call_off, close_run, divide, draw, enter, hire, open_run, refusal,
  reject_result, result_of, retype, set_clock, ten_o_clock, void_run, with_three_tests,
}

with scenarios

// The status, stage and `overdue` of each of the sample's orders, as an analyst sees them.
fn Lab.standing(self, sample: Str) -> List<Text> {
  page = @ann.get("/samples/{sample}/orders")
  List.filled_by(page.int_at("items.size"), i => {
    fields = ["status", "stage", "overdue"].map(field => page.json_at("items.{i}.{field}"))
    fields.join(" ").replace(`"`, "")
  })
}

// Also checks that a clerk and the manager still see `at_first`.
fn Lab.expect_open(self, sample: Str, stage: Str, at_first: Str) {
  expect @standing(sample) == ["open {stage} false"]
  for client in [@cleo, @manager] {
    expect client.get("/samples/{sample}/orders").body == at_first
    expect client.get("/orders").body == at_first
  }
}

test "an order follows its work through a bad blank, a retest and a voiding" {
  with_three_tests(lab => {
    sample = lab.log_sample(tests: ["nitrate"])
    at_first = lab.cleo.get("/samples/{sample}/orders").body
    expect not at_first.contains("stage") and not at_first.contains("overdue")

    (aliquot, run) = (draw(lab.ann, sample, "10").text_at("id"), open_run(lab.ann))
    lab.expect_open(sample, "drawn", at_first)
    expect enter(lab.ann, run, aliquot).status() == 201
    lab.expect_open(sample, "awaiting_blank", at_first)
    expect close_run(lab.ann, run, "0.06").status() == 200
    lab.expect_open(sample, "to_draw", at_first)
    expect refusal(lab.cleo.post("/samples/{sample}/discard", because)) == "409 tests_owed"

    retest = result_of(lab.ann, draw(lab.ann, sample, "10").text_at("id"))
    lab.expect_open(sample, "in_review", at_first)
    move_clock(72h)
    lab.expect_open(sample, "in_review", at_first)

    lab.release(retest.id)
    expect lab.standing(sample) == ["done null false"] and lab.owed(sample) == "[]"
    expect lab.samples_due() == []
    expect refusal(call_off(lab.cleo, sample, "nitrate")) == "409 not_open"
    expect lab.cleo.post("/samples/{sample}/discard", because).status() == 204

    expect void_run(lab.rita, retest.run).status() == 200
    expect lab.standing(sample) == ["open exhausted true"] and lab.samples_due() == [sample]
  })
}

test "an order is done while either of two results is released" {
  (first, second) = each((0, 1), (1, 0))
  with_three_tests(lab => {
    sample = lab.log_sample(tests: ["nitrate"])
    ids = List.filled_by(2, _ => result_of(lab.ann, draw(lab.ann, sample, "10").text_at("id")).id)
    for id in ids { lab.release(id) }
    expect reject_result(lab.rita, ids[first]).status() == 200
    expect lab.standing(sample) == ["done null false"]

    correction = retype(lab.ann, ids[second], "4.3").text_at("id")
    expect lab.standing(sample) == ["open in_review false"]
    lab.release(correction)
    expect lab.standing(sample) == ["done null false"]
  })
}

test "an order is exhausted once nothing is left in its sample or any aliquot" {
  with_three_tests(lab => {
    sample = lab.log_sample("10", tests: ["nitrate", "ph"])
    whole = lab.ann.post("/samples/{sample}/aliquots", `{"volume_ml":10}`).text_at("id")
    expect lab.standing(sample) == ["open to_draw false", "open to_draw true"]
    expect refusal(lab.cleo.post("/samples/{sample}/discard", because)) == "409 empty"

    poured = divide(lab.ann, whole, "10").text_at("id")
    expect lab.standing(sample) == ["open drawn false", "open to_draw true"]
    expect lab.ann.post("/aliquots/{poured}/discard", because).status() == 204
    expect ask_for(lab.cleo, sample, "nitrite").status() == 201
    expect lab.standing(sample)
      == ["open exhausted false", "open exhausted false", "open exhausted true"]
  })
}

test "an order is overdue after its deadline, and not at it" {
  with_three_tests(lab => {
    set_clock(ten_o_clock + 5m)
    sample = lab.log_sample(collected_at: "2027-03-01T10:00:00Z", tests: ["ph"])
    set_clock(ten_o_clock + 15m)
    expect lab.standing(sample) == ["open to_draw false"]
    set_clock(ten_o_clock + 15m + each(1ms, 1m))
    expect lab.standing(sample) == ["open to_draw true"]
  })
}

test "placing or cancelling shows a clerk the stage only while they're also an analyst" {
  with_three_tests(lab => {
    sample = lab.result_by(lab.ann).sample
    for reply in [ask_for(lab.cleo, sample, "nitrate"), call_off(lab.cleo, sample, "nitrate")] {
      expect reply.contains("deadline")
        and not reply.contains("stage")
        and not reply.contains("overdue")
    }

    both = hire("di", ["clerk", "analyst"])
    retrying = both.with_header("idempotency-key", "once")
    expect ask_for(retrying, sample, "nitrate").text_at("stage") == "in_review"
    expect call_off(both, sample, "nitrate").body.ends_with(`"stage":null,"overdue":false}`)
    expect lab.manager.put("/staff/di/roles", `{"roles":["clerk"]}`).status() == 200
    expect ask_for(retrying, sample, "nitrate").status() == 409
  })
}
