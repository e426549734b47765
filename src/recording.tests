import tasks
import time
import server/scenarios { kill, move_clock, start }
import ./lab {
  close_run, column, divide, draw, enter, hand, open_run, refusal, retype, set_clock, ten_o_clock,
  with_lab, with_three_tests,
}

with scenarios

test "a result uses up its aliquot" {
  with_lab(lab => {
    (aliquot, run) = (lab.aliquot_for(lab.ann), open_run(lab.ann))
    id = enter(lab.ann, run, aliquot).text_at("id")
    shown = lab.rita.get("/results/{id}")
    expect shown.json_at("value") == "4.200000" and shown.text_at("unit") == "mg/L"
    expect shown.text_at("status") == "awaiting_blank"
    expect refusal(lab.cleo.get("/results/{id}")) == "403 wrong_role"
    expect refusal(lab.cleo.get("/runs/{run}/results")) == "403 wrong_role"

    expect lab.cleo.get("/aliquots/{aliquot}/history").text_at("items.1.what.run") == run
    expect refusal(enter(lab.ann, open_run(lab.ann), aliquot)) == "409 empty"
    expect refusal(divide(lab.ann, aliquot, "1")) == "409 not_enough"
  })
}

test "a result needs the analyst's own open run, and their own aliquot for its test" {
  with_lab(lab => {
    (aliquot, run) = (lab.aliquot_for(lab.ann), open_run(lab.ann))
    expect refusal(enter(lab.ann, open_run(lab.bo), aliquot)) == "403 not_your_run"
    expect refusal(enter(lab.ann, run, lab.aliquot_for(lab.bo))) == "403 not_custodian"
    expect refusal(enter(lab.ann, run, "nope")) == "400 unknown_aliquot"

    spare = lab.ann.post("/aliquots/{aliquot}/aliquots", `{"volume_ml":1}`).text_at("id")
    expect refusal(enter(lab.ann, run, spare)) == "409 wrong_test"

    expect close_run(lab.ann, run, "0").status() == 200
    expect refusal(enter(lab.ann, run, aliquot)) == "409 run_not_open"
  })
}

test "a result can't be backdated" {
  with_lab(lab => {
    body = json.object()
      .put("aliquot", lab.aliquot_for(lab.ann))
      .put("value", 1)
      .put("tested_at", "2027-03-01T08:30:00Z")
    expect lab.ann.post("/runs/{open_run(lab.ann)}/results", body.finish()).status() == 400
  })
}

test "a clock that has been reset doesn't put an overdue test in time" {
  ten_years = 24h * 3650
  with_lab(lab => {
    (aliquot, run) = (lab.aliquot_for(lab.ann), open_run(lab.ann))
    move_clock(48h)
    kill()
    move_clock(-ten_years)
    start([])
    expect refusal(enter(lab.ann, run, aliquot)) == "409 clock_is_behind"

    move_clock(ten_years)
    expect enter(lab.ann, run, aliquot).json_at("late") == "true"
  })
}

test "a result isn't dated before its run was opened, though it may be in the same millisecond" {
  with_lab(lab => {
    sample = lab.log_sample("100")
    move_clock(71h)
    aliquots = List.filled_by(2, _ => draw(lab.ann, sample, "10").text_at("id"))
    opened = lab.ann.post("/runs", `{"test":"nitrate"}`)
    (run, opened_at) = (opened.text_at("id"), opened.text_at("opened_at"))
    kill()
    move_clock(-48h)
    start([])
    expect refusal(enter(lab.ann, run, aliquots[0])) == "409 clock_is_behind"
    expect column(lab.ann.get("/runs/{run}/results"), "id") == []
    expect lab.ann.get("/aliquots/{aliquots[0]}").json_at("remaining_ml") == "10.000"
    expect column(lab.ann.get("/aliquots/{aliquots[0]}/history"), "what.event") == ["drawn"]

    opening = time.parse(opened_at) else panic("the server sends RFC 3339")
    lab.stop_clock_at(opening - 1ms)
    expect refusal(enter(lab.ann, run, aliquots[0])) == "409 clock_is_behind"
    lab.stop_clock_at(opening)
    for aliquot in aliquots {
      recorded = enter(lab.ann, run, aliquot)
      expect recorded.status() == 201 and recorded.json_at("late") == "true"
      expect recorded.text_at("tested_at") == opened_at
    }
  })
}

test "a clock that's behind the sample is refused before `empty`, and one behind the run after" {
  with_lab(lab => {
    (aliquot, run) = (lab.aliquot_for(lab.ann), open_run(lab.ann))
    expect enter(lab.ann, run, aliquot).status() == 201

    // These restart it at 08:30, and then at 07:30. The sample was collected at 08:00.
    for (step_back, expected) in [(30m, "409 empty"), (1h, "409 clock_is_behind")] {
      kill()
      move_clock(-step_back)
      start([])
      expect refusal(enter(lab.ann, run, aliquot)) == expected
    }
  })
}

test "once a fast clock is put right, its run takes no more results, and all other work goes on" {
  with_three_tests(lab => {
    run = open_run(lab.ann)
    (used, waiting) = (lab.aliquot_for(lab.ann), lab.aliquot_for(lab.ann))
    for_nitrite = lab.ann.post("/aliquots/{waiting}/aliquots", `{"volume_ml":1,"test":"nitrite"}`)
    early = enter(lab.ann, run, lab.aliquot_for(lab.ann)).text_at("id")
    move_clock(72h)
    ahead = enter(lab.ann, run, used).text_at("id")
    set_clock(ten_o_clock)

    // The run's newest result is now one with an early time.
    expect retype(lab.ann, early, "4.3").status() == 201
    expect refusal(enter(lab.ann, run, waiting)) == "409 clock_is_behind"
    expect refusal(enter(lab.ann, run, for_nitrite.text_at("id"))) == "409 wrong_test"
    expect refusal(enter(lab.ann, run, used)) == "409 empty"

    recorded = enter(lab.ann, open_run(lab.ann), waiting)
    expect recorded.status() == 201 and recorded.json_at("late") == "false"
    expect close_run(lab.ann, run, "0.01").status() == 200
    lab.release(retype(lab.ann, ahead, "4.3").text_at("id"))
  })
}

test "an aliquot that's tested twice and handed on, all at once, goes one way" {
  with_lab(lab => {
    (aliquot, run) = (lab.aliquot_for(lab.ann), open_run(lab.ann))
    replies = simulate(only: [], () => tasks.map_index(3, i => {
      if i == 0 { hand(lab.ann, aliquot, "bo") } else { enter(lab.ann, run, aliquot) }
    }))

    expect replies.count(reply => reply.status() < 300) == 1
  })
}

test "a result that races its run's blank is either refused, or voided by it" {
  with_lab(lab => {
    (aliquot, run) = (lab.aliquot_for(lab.ann), open_run(lab.ann))
    (recorded, closed) = simulate(
      only: [],
      () => tasks.all(() => enter(lab.ann, run, aliquot), () => close_run(lab.ann, run, "1")),
    )

    expect closed.text_at("status") == "void"
    listed = lab.rita.get("/runs/{run}/results")
    if recorded.status() == 201 {
      expect listed.text_at("items.0.status") == "void"
    } else {
      expect refusal(recorded) == "409 run_not_open" and listed.int_at("items.size") == 0
      expect lab.ann.get("/aliquots/{aliquot}").json_at("remaining_ml") == "10.000"
    }
  })
}
