import tasks
import server/scenarios
import ./lab { ask_for, because, call_off, divide, draw, hire, refusal, with_lab, with_three_tests }

with scenarios

test "a clerk discards the rest of a sample, and its aliquots are still good" {
  with_lab(lab => {
    sample = lab.log_sample("100")
    aliquot = draw(lab.ann, sample, "10").text_at("id")
    expect refusal(lab.ann.post("/samples/{sample}/discard", because)) == "403 wrong_role"
    expect lab.cleo.post("/samples/{sample}/discard", "\{}").status() == 400
    expect lab.cleo.post("/samples/{sample}/discard", because).status() == 204

    expect lab.cleo.get("/samples/{sample}/history").json_at("items.2.what.volume_ml") == "90.000"
    expect refusal(draw(lab.ann, sample, "1")) == "409 not_enough"
    expect divide(lab.ann, aliquot, "1").status() == 201
  })
}

test "only its custodian discards an aliquot, and only once" {
  with_lab(lab => {
    id = lab.aliquot_for(lab.ann)
    expect refusal(lab.bo.post("/aliquots/{id}/discard", because)) == "403 not_custodian"
    expect lab.ann.post("/aliquots/{id}/discard", because).status() == 204
    expect refusal(lab.ann.post("/aliquots/{id}/discard", because)) == "409 empty"
    expect refusal(divide(lab.ann, id, "1")) == "409 not_enough"
    expect lab.bo.get("/aliquots/{id}").text_at("custodian") == "ann"
  })
}

test "a broken bottle is discarded once all of its orders are cancelled" {
  with_three_tests(lab => {
    sample = lab.log_sample(tests: ["nitrate", "ph"])
    for test in ["nitrate", "ph"] {
      expect refusal(lab.cleo.post("/samples/{sample}/discard", because)) == "409 tests_owed"
      expect call_off(lab.cleo, sample, test).status() == 200
    }

    expect lab.cleo.post("/samples/{sample}/discard", because).status() == 204
  })
}

test "a discard that races an order is refused, or comes first" {
  with_three_tests(lab => {
    (sample, cal) = (lab.log_sample("100"), hire("cal", ["clerk"]))
    replies = simulate(only: [], () => tasks.map_index(2, i => match i {
      0 => ask_for(lab.cleo, sample, "ph")
      else => cal.post("/samples/{sample}/discard", because)
    }))

    expect replies[0].status() == 201
    if replies[1].status() == 204 {
      expect lab.events(sample) == ["logged", "discarded", "ordered"]
    } else {
      expect refusal(replies[1]) == "409 tests_owed" and lab.events(sample) == ["logged", "ordered"]
    }
  })
}
