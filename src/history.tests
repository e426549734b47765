import server/scenarios { Reply }
import ./lab { divide, draw, enter, open_run, reject_result, void_run, with_lab }

with scenarios

// Each event as "who did what", with its reason or its note.
fn story(page: Reply) -> List<Text> {
  List.filled_by(page.int_at("items.size"), i => {
    what = json.parse(page.json_at("items.{i}.what")) catch _ { panic("a reply is JSON") }
    words = what.at("reason").as_text() else what.at("note").as_text() else "-"
    "{page.text_at("items.{i}.by")} {page.text_at("items.{i}.what.event")} {words}"
  })
}

test "a history has each thing that happened, in order, with the words that were given" {
  with_lab(lab => {
    sample = lab.log_sample("100")
    parent = draw(lab.ann, sample, "10").text_at("id")
    for (client, path, body) in [
      (lab.cleo, "/samples/{sample}/correct", `{"volume_ml":90,"reason":"Misread."}`),
      (lab.cleo, "/samples/{sample}/discard", `{"reason":"Expired."}`),
      (lab.ann, "/aliquots/{parent}/handover", `{"to":"bo","note":"On ice."}`),
    ] {
      expect client.post(path, body).status() < 300
    }

    child = divide(lab.bo, parent, "1").text_at("id")
    expect enter(lab.bo, open_run(lab.bo), child).status() == 201
    expect lab.bo.post("/aliquots/{parent}/discard", `{"reason":"Spilled."}`).status() == 204

    expect story(lab.rita.get("/samples/{sample}/history"))
      == ["cleo logged -", "ann drawn -", "cleo corrected Misread.", "cleo discarded Expired."]
    expect story(lab.rita.get("/aliquots/{parent}/history"))
      == ["ann drawn -", "ann handed_over On ice.", "bo drawn -", "bo discarded Spilled."]
    expect story(lab.rita.get("/aliquots/{child}/history")) == ["bo drawn -", "bo tested -"]
  })
}

test "an event has just its time, its person and what happened, and no field that wasn't given" {
  with_lab(lab => {
    (sample, run) = (lab.log_sample("100"), open_run(lab.ann))
    a = draw(lab.ann, sample, "10").text_at("id")
    b = divide(lab.ann, a, "4").text_at("id")
    expect enter(lab.ann, run, a).status() == 201
    expect lab.cleo.get("/samples/{sample}/history").json_at("items.0.what")
      == `{"event":"logged","volume_ml":100.000,"collected_at":"2027-03-01T08:00:00.000Z"}`

    events = lab.cleo.get("/aliquots/{a}/history")
    expect events.int_at("items.size") == 3
    for i, what in [
      "\"drawn\",\"from\":\"{sample}\",\"into\":\"{a}\",\"volume_ml\":10.000",
      "\"drawn\",\"from\":\"{a}\",\"into\":\"{b}\",\"volume_ml\":4.000",
      "\"tested\",\"run\":\"{run}\",\"volume_ml\":6.000",
    ] {
      at = events.json_at("items.{i}.at")
      expect events.json_at("items.{i}")
        == "\{\"at\":{at},\"by\":\"ann\",\"what\":\{\"event\":{what}}}"
    }
  })
}

test "a rejection and a voiding keep their reasons" {
  with_lab(lab => {
    made = lab.result_by(lab.ann)
    expect reject_result(lab.rita, made.id, "Peak is split.").status() == 200
    expect void_run(lab.rex, made.run, "Lamp failed.").status() == 200
    expect lab.ann.get("/results/{made.id}").text_at("rejection.reason") == "Peak is split."
    expect lab.ann.get("/runs/{made.run}").text_at("voided.reason") == "Lamp failed."
  })
}
