import server/scenarios
import ./lab { because, close_run, open_run, refusal, with_lab }

with scenarios

test "a run is valid up to its blank limit, and void over it" {
  with_lab(lab => {
    for (blank, status) in [("-0.2", "valid"), ("0.05", "valid"), ("0.050001", "void")] {
      run = open_run(lab.ann)
      expect lab.rita.get("/runs/{run}").text_at("status") == "open"
      expect close_run(lab.ann, run, blank).text_at("status") == status
      expect lab.rita.get("/runs").text_at("items.0.status") == status
    }
  })
}

test "a bad blank can't be replaced by a good one" {
  with_lab(lab => {
    run = open_run(lab.ann)
    expect close_run(lab.ann, run, "1").status() == 200
    expect refusal(close_run(lab.ann, run, "0")) == "409 run_not_open"
  })
}

test "a run is its analyst's, and clerks don't see it" {
  with_lab(lab => {
    expect refusal(lab.rita.post("/runs", `{"test":"nitrate"}`)) == "403 wrong_role"
    expect refusal(lab.ann.post("/runs", `{"test":"lead"}`)) == "400 unknown_test"
    run = open_run(lab.ann)
    expect refusal(close_run(lab.bo, run, "0")) == "403 not_your_run"
    expect refusal(lab.bo.post("/runs/{run}/void", because)) == "403 not_your_run"
    expect refusal(lab.cleo.get("/runs/{run}")) == "403 wrong_role"
    expect refusal(lab.cleo.get("/runs")) == "403 wrong_role"
  })
}

test "its analyst or a reviewer voids a run, for good" {
  with_lab(lab => {
    (abandoned, closed) = (open_run(lab.ann), open_run(lab.ann))
    expect lab.ann.post("/runs/{abandoned}/void", because).text_at("status") == "void"
    expect refusal(close_run(lab.ann, abandoned, "0")) == "409 run_not_open"

    expect close_run(lab.ann, closed, "0").text_at("status") == "valid"
    expect lab.rita.post("/runs/{closed}/void", because).text_at("voided.by") == "rita"
    expect refusal(lab.rex.post("/runs/{closed}/void", because)) == "409 run_void"
  })
}
