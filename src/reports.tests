import server/scenarios { Reply, move_clock }
import ./lab {
  column, draw, hire, list_from, reject_result, result_of, retype, sign, void_run, with_lab,
}

with scenarios

test "voiding a run takes its released results off the report" {
  with_lab(lab => {
    made = lab.result_by(lab.ann)
    lab.release(made.id)
    expect void_run(lab.rex, made.run).status() == 200
    expect lab.reported(made) == []
    shown = lab.ann.get("/results/{made.id}")
    expect shown.text_at("status") == "void" and shown.json_at("released_at") != "null"
  })
}

// What a report's `withdrawn` should be, given how those results were shown while they stood.
fn notices_of(released: [Reply]) -> Text {
  list_from(released, [("id", "id"), ("test", "test"), ("released_at", "released_at")])
}

test "every page of a report lists the results that were released, and have been withdrawn" {
  with_lab(lab => {
    (roy, sample) = (hire("roy", ["reviewer"]), lab.log_sample("100"))
    path = "/samples/{sample}/report"
    [a, b, c, d, e] = List.filled_by(5, _ => {
      result_of(lab.ann, draw(lab.ann, sample, "10").text_at("id"))
    }) else panic("five were made")

    for made in [e, c, b, a] { lab.release(made.id) }
    expect sign(lab.rita, d.id).status() == 200
    expect lab.cleo.get(path).json_at("withdrawn") == "[]"
    notices = notices_of([a, b, c].map(made => lab.rita.get("/results/{made.id}")))

    corrected = retype(lab.ann, c.id, "4.3").text_at("id")
    for made in [d, b] { expect reject_result(roy, made.id).status() == 200 }

    expect void_run(lab.rita, a.run).status() == 200
    expect lab.reported(e) == [e.id] and lab.cleo.get(path).json_at("withdrawn") == notices

    lab.release(corrected)
    first = lab.cleo.get("{path}?limit=1")
    second = lab.cleo.get("{path}?limit=1&from={first.text_at("next")}")
    expect column(first, "id") == [e.id] and column(second, "id") == [corrected]
    for page in [first, second] { expect page.json_at("withdrawn") == notices }
    expect lab.cleo.get("/samples/{lab.log_sample("100")}/report").json_at("withdrawn") == "[]"
  })
}

test "a result is withdrawn once, whatever becomes of it afterwards" {
  with_lab(lab => {
    (roy, made) = (hire("roy", ["reviewer"]), lab.result_by(lab.ann))
    lab.release(made.id)
    notices = notices_of([lab.rita.get("/results/{made.id}")])
    path = "/samples/{made.sample}/report"
    expected = "\{\"items\":[],\"next\":null,\"outstanding\":[],\"withdrawn\":{notices}}"

    expect reject_result(roy, made.id).status() == 200
    expect lab.cleo.get(path).body == expected
    corrected = retype(lab.ann, made.id, "4.3").text_at("id")
    expect lab.cleo.get(path).body == expected
    expect sign(lab.rita, corrected).status() == 200
    expect lab.cleo.get(path).body == expected
    expect void_run(lab.rita, made.run).status() == 200
    expect lab.cleo.get(path).body == expected
  })
}

const reported_fields: List<Str> = [
  "id", "sample", "aliquot", "run", "test", "value", "unit", "analyst", "tested_at", "deadline",
  "late", "late_by_earlier_time", "corrected_after_deadline", "status", "approvals", "released_at",
  "rejection", "superseded_by", "correction",
]

test "a report's item has the result's fields in the same order, except for earlier rejections" {
  with_lab(lab => {
    made = lab.result_by(lab.ann)
    lab.release(made.id)
    shown = lab.rita.get("/results/{made.id}")
    for field in ["rejection", "superseded_by", "correction"] {
      expect shown.json_at(field) == "null"
    }

    var fields = reported_fields.map(name => (name, name))
    expect lab.cleo.get("/samples/{made.sample}/report").json_at("items")
      == list_from([shown], fields)
    fields.push(("earlier_rejections", "earlier_rejections"))
    expect "[{shown.body}]" == list_from([shown], fields)
  })
}

test "a late result is released with its mark" {
  with_lab(lab => {
    move_clock(48h)
    made = lab.result_by(lab.ann)
    lab.release(made.id)
    expect lab.cleo.get("/samples/{made.sample}/report").json_at("items.0.late") == "true"
  })
}

test "a report says when a correction was made, and nothing else of it, whoever asks" {
  with_lab(lab => {
    made = lab.result_by(lab.ann)
    lab.release(made.id)
    path = "/samples/{made.sample}/report"
    expect lab.cleo.get(path).json_at("items.0.correction") == "null"

    notices = notices_of([lab.rita.get("/results/{made.id}")])
    id = retype(lab.ann, made.id, "4.3").text_at("id")
    lab.release(id)
    whole = lab.rita.get("/results/{id}")
    expect whole.text_at("correction.of") == made.id
    expect whole.text_at("correction.reason") == "Mistyped."
    for client in [lab.cleo, lab.manager, lab.ann, lab.rita] {
      shown = client.get(path)
      expect shown.json_at("items.0.correction") == "\{\"at\":{whole.json_at("correction.at")}}"
      expect shown.json_at("withdrawn") == notices
      expect not shown.body.replace(notices, "").contains(made.id)
      expect not shown.contains("Mistyped.")
    }
  })
}
