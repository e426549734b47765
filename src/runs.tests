import tasks
import server/scenarios { TestClient, anonymous, kill, move_clock, start }
import ./lab {
  Lab, Made, close_run, column, draw, enter, hand, hand_run, hire, open_run, refusal, retype,
  set_clock, ten_o_clock, void_run, with_lab,
}

with scenarios

test "a run is valid up to its blank limit, and void over it" {
  with_lab(lab => {
    for (blank, status) in [("-0.2", "valid"), ("0.05", "valid"), ("0.050001", "void")] {
      run = open_run(lab.ann)
      expect lab.rita.get("/runs/{run}").text_at("status") == "open"
      expect close_run(lab.ann, run, blank).text_at("status") == status
      expect lab.rita.get("/runs").text_at("items.0.status") == status
    }
  })
}

test "a bad blank can't be replaced by a good one" {
  with_lab(lab => {
    run = open_run(lab.ann)
    expect close_run(lab.ann, run, "1").status() == 200
    expect refusal(close_run(lab.ann, run, "0")) == "409 run_not_open"
  })
}

test "a run is its analyst's, and clerks don't see it" {
  with_lab(lab => {
    expect refusal(lab.rita.post("/runs", `{"test":"nitrate"}`)) == "403 wrong_role"
    expect refusal(lab.ann.post("/runs", `{"test":"lead"}`)) == "400 unknown_test"
    run = open_run(lab.ann)
    expect refusal(close_run(lab.bo, run, "0")) == "403 not_your_run"
    expect refusal(void_run(lab.bo, run)) == "403 not_your_run"
    expect refusal(lab.cleo.get("/runs/{run}")) == "403 wrong_role"
    expect refusal(lab.cleo.get("/runs")) == "403 wrong_role"
  })
}

test "its analyst or a reviewer voids a run, for good" {
  with_lab(lab => {
    (abandoned, closed) = (open_run(lab.ann), open_run(lab.ann))
    expect void_run(lab.ann, abandoned).text_at("status") == "void"
    expect refusal(close_run(lab.ann, abandoned, "0")) == "409 run_not_open"

    expect close_run(lab.ann, closed, "0").text_at("status") == "valid"
    expect void_run(lab.rita, closed).text_at("voided.by") == "rita"
    expect refusal(void_run(lab.rex, closed)) == "409 run_void"
  })
}

// Runs a scene with an order for nitrate, and a result for it in Ann's open run. Cy is an analyst.
fn with_open_run(scene: fn(Lab, TestClient, Made)) {
  with_lab(lab => {
    (sample, run) = (lab.log_sample(tests: ["nitrate"]), open_run(lab.ann))
    id = enter(lab.ann, run, draw(lab.ann, sample, "10").text_at("id")).text_at("id")
    scene(lab, hire("cy", ["analyst"]), Made { id, run, sample })
  })
}

fn handovers_in(run: scenarios.Reply) -> List<Text> {
  List.filled_by(run.int_at("handovers.size"), i => {
    item = "handovers.{i}"
    "{run.text_at("{item}.from")} to {run.text_at("{item}.to")} by {run.text_at("{item}.by")}"
  })
}

test "a run's receiver finishes it, and its blank covers the giver's results too" {
  with_open_run((lab, _, made) => {
    opened = lab.ann.get("/runs/{made.run}")
    expect opened.json_at("handovers") == "[]"

    set_clock(ten_o_clock)
    handed = lab.ann.post("/runs/{made.run}/handover", `{"to":"bo","note":"end of shift"}`)
    expect handed.status() == 200
    expect handed.text_at("status") == "open" and handed.text_at("analyst") == "bo"
    expect handed.text_at("opened_at") == opened.text_at("opened_at")
    expect handed.json_at("handovers")
      == `[{"from":"ann","to":"bo","by":"ann","at":"2027-03-01T10:00:00.000Z","note":"end of shift"}]`
    for _ in 0..2 {
      expect lab.rita.get("/runs/{made.run}").body == handed.body
      expect lab.rita.get("/runs").json_at("items.0") == handed.body
      kill()
      start([])
    }

    second = enter(lab.bo, made.run, draw(lab.bo, made.sample, "10").text_at("id")).text_at("id")
    expect close_run(lab.bo, made.run, "0.01").json_at("handovers") == handed.json_at("handovers")
    expect column(lab.bo.get("/runs/{made.run}/results"), "status") == ["in_review", "in_review"]
    for id in [made.id, second] { lab.release(id) }
    expect lab.reported(made) == [made.id, second]
    expect column(lab.cleo.get("/samples/{made.sample}/report"), "analyst") == ["ann", "bo"]
    expect lab.order_statuses(made.sample) == ["done"]
  })
}

test "a run's giver keeps their aliquots, and can no longer act as its analyst" {
  with_open_run((lab, _, made) => {
    aliquot = draw(lab.ann, made.sample, "10").text_at("id")
    expect hand_run(lab.ann, made.run, "bo").status() == 200
    expect lab.bo.get("/aliquots/{aliquot}").text_at("custodian") == "ann"
    expect refusal(enter(lab.bo, made.run, aliquot)) == "403 not_custodian"
    for reply in [
      enter(lab.ann, made.run, aliquot),
      close_run(lab.ann, made.run, "0.01"),
      void_run(lab.ann, made.run),
      hand_run(lab.ann, made.run, "cy"),
    ] {
      expect refusal(reply) == "403 not_your_run"
    }

    expect hand(lab.ann, aliquot, "bo").status() == 200
    expect enter(lab.bo, made.run, aliquot).status() == 201
    expect void_run(lab.bo, made.run).text_at("voided.by") == "bo"
    expect refusal(hand_run(lab.bo, made.run, "cy")) == "409 run_not_open"
  })
}

test "a run's receiver corrects the giver's result in their own name, and the giver can't" {
  is_closed = each(false, true)
  with_open_run((lab, _, made) => {
    expect hand_run(lab.ann, made.run, "bo").status() == 200
    if is_closed { expect close_run(lab.bo, made.run, "0.01").status() == 200 }
    expect refusal(retype(lab.ann, made.id, "4.3")) == "403 not_your_run"

    fixed = retype(lab.bo, made.id, "4.3")
    expect fixed.status() == 201 and fixed.text_at("analyst") == "bo"
    original = lab.bo.get("/results/{made.id}")
    expect original.text_at("status") == "superseded" and original.text_at("analyst") == "ann"
    expect fixed.text_at("tested_at") == original.text_at("tested_at")
  })
}

test "a reviewer hands over the run of someone who has left" {
  with_open_run((lab, _, made) => {
    expect lab.manager.delete("/staff/ann/token").status() == 204
    expect refusal(hand_run(lab.rita, made.run, "ann")) == "409 not_an_analyst"
    handed = hand_run(lab.rita, made.run, "bo")
    expect handed.status() == 200 and handovers_in(handed) == ["ann to bo by rita"]
    expect handed.json_at("handovers.0.note") == "null"
    expect refusal(hand_run(lab.bo, made.run, "ann")) == "409 not_an_analyst"

    expect enter(lab.bo, made.run, draw(lab.bo, made.sample, "10").text_at("id")).status() == 201
    expect close_run(lab.bo, made.run, "0.06").text_at("status") == "void"
    expect column(lab.bo.get("/runs/{made.run}/results"), "status") == ["void", "void"]
    expect column(lab.bo.get("/orders"), "stage") == ["to_draw"]
    expect refusal(hand_run(lab.bo, made.run, "cy")) == "409 run_not_open"
  })
}

test "a run is handed on and handed back, until it has its blank" {
  with_open_run((lab, cy, made) => {
    other = open_run(lab.ann)
    expect hand_run(lab.ann, made.run, "bo").status() == 200
    expect hand_run(lab.bo, made.run, "cy").status() == 200

    // Their order doesn't depend on the clock.
    kill()
    move_clock(-1h)
    start([])
    expect handovers_in(hand_run(cy, made.run, "ann"))
      == ["ann to bo by ann", "bo to cy by bo", "cy to ann by cy"]
    expect handovers_in(lab.ann.get("/runs/{other}")) == []

    expect close_run(lab.ann, made.run, "0.05").status() == 200
    for to in ["bo", "cleo", "ann"] {
      expect refusal(hand_run(lab.ann, made.run, to)) == "409 run_not_open"
    }
  })
}

test "a handover that's refused leaves the run as it was" {
  with_open_run((lab, _, made) => {
    expect refusal(hand_run(lab.bo, made.run, "cy")) == "403 not_your_run"
    for client in [lab.cleo, lab.manager] {
      expect refusal(hand_run(client, made.run, "cy")) == "403 wrong_role"
    }

    expect hand_run(anonymous(), made.run, "cy").status() == 401
    for to in ["cleo", "rita", "manager", "nobody"] {
      expect refusal(hand_run(lab.ann, made.run, to)) == "409 not_an_analyst"
    }

    expect refusal(hand_run(lab.ann, made.run, "ann")) == "409 already_analyst"
    expect lab.ann.post("/runs/{made.run}/handover", `{"note":"end of shift"}`).status() == 400
    for client in [lab.ann, lab.rita] { expect hand_run(client, "nope", "cy").status() == 404 }

    shown = lab.ann.get("/runs/{made.run}")
    expect shown.text_at("analyst") == "ann" and shown.json_at("handovers") == "[]"
  })
}

test "a run that's handed to two people at once goes to just one" {
  with_open_run((lab, _, made) => {
    names = ["bo", "cy"]
    replies =
      simulate(only: [], () => tasks.map_index(2, i => hand_run(lab.ann, made.run, names[i])))
    won = if replies[0].status() == 200 { 0 } else { 1 }
    expect replies[won].status() == 200 and refusal(replies[1 - won]) == "403 not_your_run"
    shown = lab.ann.get("/runs/{made.run}")
    expect shown.text_at("analyst") == names[won]
    expect handovers_in(shown) == ["ann to {names[won]} by ann"]
  })
}

test "two reviewers who hand over a run while its analyst closes it leave a true record" {
  with_open_run((lab, _, made) => {
    statuses = simulate(only: [], () => tasks.map_index(3, i => match i {
      0 => hand_run(lab.rita, made.run, "bo").status()
      1 => hand_run(lab.rex, made.run, "cy").status()
      else => close_run(lab.ann, made.run, "0").status()
    }))

    shown = lab.ann.get("/runs/{made.run}")
    (analyst, record) = (shown.text_at("analyst"), handovers_in(shown).join(", "))
    expect statuses == if analyst == "ann" { [409, 409, 200] } else { [200, 200, 403] }
    expect record == match analyst {
      "bo" => "ann to cy by rex, cy to bo by rita"
      "cy" => "ann to bo by rita, bo to cy by rex"
      else => ""
    }
  })
}
