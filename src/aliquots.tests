import tasks
import server/scenarios { TestClient }
import ./lab { divide, draw, enter, open_run, refusal, with_lab }

with scenarios

test "a sample is drawn down to its last microliter, and no further" {
  with_lab(lab => {
    sample = lab.log_sample("0.3")
    for _ in 0..2 { expect draw(lab.ann, sample, "0.1").status() == 201 }
    expect refusal(draw(lab.bo, sample, "0.101")) == "409 not_enough"
    expect draw(lab.bo, sample, "0.1").text_at("custodian") == "bo"
    expect refusal(draw(lab.bo, sample, "0.001")) == "409 not_enough"
    expect lab.cleo.get("/samples/{sample}").json_at("remaining_ml") == "0.000"
    expect lab.cleo.get("/samples/{sample}/aliquots").int_at("items.size") == 3
  })
}

test "an aliquot is divided again, by its custodian alone" {
  with_lab(lab => {
    sample = lab.log_sample("100")
    parent = draw(lab.ann, sample, "30").text_at("id")
    expect refusal(divide(lab.bo, parent, "10")) == "403 not_custodian"
    expect refusal(divide(lab.ann, parent, "30.001")) == "409 not_enough"

    child = divide(lab.ann, parent, "10")
    expect child.text_at("parent") == parent and child.text_at("sample") == sample
    expect lab.bo.get("/aliquots/{parent}").json_at("remaining_ml") == "20.000"
    expect lab.bo.get("/samples/{sample}").json_at("remaining_ml") == "70.000"

    events = lab.bo.get("/aliquots/{parent}/history")
    expect events.text_at("items.0.what.from") == sample
    expect events.text_at("items.1.what.into") == child.text_at("id")
  })
}

test "however often it's divided, an aliquot has its own sample's deadline" {
  with_lab(lab => {
    sample = lab.log_sample("9", "2027-02-01T08:00:00Z")
    _ = lab.log_sample("100")
    var id = draw(lab.ann, sample, "9").text_at("id")
    for volume in ["8", "7", "6"] {
      child = divide(lab.ann, id, volume)
      expect child.text_at("sample") == sample
      expect child.text_at("deadline") == "2027-02-03T08:00:00.000Z"
      id = child.text_at("id")
    }

    recorded = enter(lab.ann, open_run(lab.ann), id)
    expect recorded.text_at("sample") == sample and recorded.json_at("late") == "true"
  })
}

test "a draw that's refused takes nothing" {
  with_lab(lab => {
    sample = lab.log_sample("100")
    for client in [lab.manager, lab.cleo, lab.rita] {
      expect refusal(draw(client, sample, "1")) == "403 wrong_role"
    }

    for volume in ["0", "-1"] { expect draw(lab.ann, sample, volume).status() == 400 }
    unknown = lab.ann.post("/samples/{sample}/aliquots", `{"volume_ml":1,"test":"lead"}`)
    expect refusal(unknown) == "400 unknown_test"
    expect draw(lab.ann, "nope", "1").status() == 404
    expect divide(lab.ann, sample, "1").status() == 404
    expect lab.ann.get("/samples/{sample}").json_at("remaining_ml") == "100.000"
  })
}

test "when people draw at once, they get no more than there is" {
  with_lab(lab => {
    sample = lab.log_sample("100")
    statuses = simulate(only: [], () => {
      tasks.map_index(
        4,
        i => draw(if i % 2 == 0 { lab.ann } else { lab.bo }, sample, "40").status(),
      )
    })

    expect statuses.sorted() == [201, 201, 409, 409]
    expect lab.ann.get("/samples/{sample}").json_at("remaining_ml") == "20.000"
  })
}

fn draw_once(client: TestClient, sample: Str, i: Int) -> scenarios.Reply {
  draw(client.with_header("idempotency-key", "key-{i}"), sample, "10")
}

test "whatever fails, an acknowledged draw is kept, and a retry doesn't draw twice" {
  with_lab(lab => {
    sample = lab.log_sample("100")
    replies = simulate(() => tasks.map_index(3, i => draw_once(lab.ann, sample, i)))

    saved = lab.ann.get("/samples/{sample}/aliquots")
    for reply in replies {
      if reply.end is :status(201) { expect saved.contains(reply.text_at("id")) }
    }

    for i in 0..3 { expect draw_once(lab.ann, sample, i).status() == 201 }
    expect lab.ann.get("/samples/{sample}/aliquots").int_at("items.size") == 3
    expect lab.ann.get("/samples/{sample}").json_at("remaining_ml") == "70.000"
  })
}
