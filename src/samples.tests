import json
import time
import server/scenarios { anonymous, power_loss, start }
import ./lab { draw, refusal, with_lab }

with scenarios

const river = `{"label":"River","volume_ml":250.5,"collected_at":"2027-03-01T09:30:00+01:00"}`

test "a clerk logs a sample, which outlasts a power failure" {
  with_lab(lab => {
    id = lab.cleo.post("/samples", river).text_at("id")
    power_loss()
    start([])

    sample = lab.ann.get("/samples/{id}")
    expect sample.text_at("label") == "River"
    expect sample.text_at("collected_at") == "2027-03-01T08:30:00.000Z"
    expect sample.json_at("remaining_ml") == "250.500"
    expect lab.rita.get("/samples").json_at("items.0") == sample.body

    events = lab.rita.get("/samples/{id}/history")
    expect events.text_at("items.0.by") == "cleo"
    expect events.text_at("items.0.what.event") == "logged"
  })
}

test "only a clerk logs a sample" {
  with_lab(lab => {
    for client in [lab.manager, lab.ann, lab.rita] {
      expect refusal(client.post("/samples", river)) == "403 wrong_role"
    }

    expect anonymous().post("/samples", river).status() == 401
  })
}

test "a sample needs a real volume, and a collection time that has passed" {
  with_lab(lab => {
    for volume in ["0", "-1", "0.0001", "1000000.001", "1e400", "null"] {
      expect lab.cleo.post("/samples", river.replace("250.5", volume)).status() == 400
    }

    future = river.replace("+01:00", "Z")
    expect refusal(lab.cleo.post("/samples", future)) == "400 not_yet_collected"
    expect lab.cleo.get("/samples").int_at("items.size") == 0
  })
}

test "a collection time at the edge of the calendar doesn't break the list" {
  with_lab(lab => {
    for (sent, status) in [
      ("0000-01-01T00:00:00Z", 201),
      ("0000-01-01T00:00:00+23:59", 400),
      ("-010000-01-01T00:00:00Z", 400),
    ] {
      reply = lab.cleo.post("/samples", river.replace("2027-03-01T09:30:00+01:00", sent))
      expect reply.status() == status
    }

    expect lab.cleo.get("/samples").text_at("items.0.collected_at") == "0000-01-01T00:00:00.000Z"
  })
}

// Any time up to the start of the scene.
type Past = Moment where it <= Moment.from_seconds(1_803_891_600)

// `time.parse` reads RFC 3339 and nothing else, as a strict client does.
test "a past time is taken exactly if it can be sent back as RFC 3339" (collected_at: Past) {
  is_correction = each(false, true)
  with_lab(lab => {
    body = json.object().put("volume_ml", 5).put("collected_at", "{collected_at}")
    reply = if is_correction {
      lab.cleo.post(
        "/samples/{lab.log_sample("9")}/correct",
        body.put("reason", "Misread.").finish(),
      )
    } else {
      lab.cleo.post("/samples", body.finish())
    }

    if time.parse("{collected_at}") is none {
      expect reply.status() == 400
      return
    }

    aliquot = draw(lab.ann, reply.text_at("id"), "1")
    expect time.parse(reply.text_at("collected_at")) == collected_at
    expect time.parse(aliquot.text_at("deadline")) == collected_at + 48h
  })
}

test "an unknown sample isn't found" {
  with_lab(lab => {
    expect lab.ann.get("/samples/nope").status() == 404
    expect lab.ann.get("/samples/nope/history").status() == 404
  })
}
