import tasks
import server/scenarios { Reply, kill, move_clock, start }
import ./lab {
  close_run, column, draw, enter, hire, list_from, open_run, refusal, reject_result, retype, sign,
  void_run, with_lab, with_three_tests,
}

with scenarios

// What `earlier_rejections` should be, given the replies to those rejections.
fn listing_of(rejected: [Reply]) -> Text {
  list_from(rejected, [
    ("result", "id"),
    ("value", "value"),
    ("by", "rejection.by"),
    ("at", "rejection.at"),
    ("reason", "rejection.reason"),
  ])
}

test "a rejected value can't come back by way of another" {
  with_lab(lab => {
    a = lab.result_by(lab.ann).id
    rejected = reject_result(lab.rita, a, "printout says 4.3")
    expect refusal(retype(lab.ann, a, "4.2")) == "409 unchanged"
    b = retype(lab.ann, a, "4.3").text_at("id")
    expect refusal(retype(lab.ann, b, "4.20")) == "409 was_rejected"

    shown = lab.rex.get("/results/{b}")
    expect shown.text_at("status") == "in_review"
    expect shown.json_at("earlier_rejections") == listing_of([rejected])
    expect lab.rex.get("/results/{a}").json_at("earlier_rejections") == "[]"
    expect column(lab.rex.get("/results"), "id") == [b, a]

    // Nothing can tell this from an honest correction, so it's left to the reviewers.
    expect retype(lab.ann, b, "4.200001").json_at("earlier_rejections") == listing_of([rejected])
  })
}

test "reviewers see each earlier rejection, oldest first, and a report shows none" {
  with_lab(lab => {
    roy = hire("roy", ["reviewer"])
    made = lab.result_by(lab.ann)
    first = reject_result(lab.rita, made.id, "printout says 4.3")
    b = retype(lab.ann, made.id, "4.3").text_at("id")
    c = retype(lab.ann, b, "4.4").text_at("id")
    second = reject_result(lab.rex, c, "so does the bench book")
    expect refusal(retype(lab.ann, c, "4.2")) == "409 was_rejected"

    // 4.3 was only superseded.
    corrected = retype(lab.ann, c, "4.3")
    expect corrected.status() == 201
    (d, both) = (corrected.text_at("id"), listing_of([first, second]))
    for (list, at) in [
      ("/results?status=in_review", 0),
      ("/results", 0),
      ("/runs/{made.run}/results", 3),
    ] {
      expect roy.get(list).json_at("items.{at}.earlier_rejections") == both
    }

    for reply in [corrected, roy.get("/results/{d}"), sign(lab.rita, d), sign(roy, d)] {
      expect reply.json_at("earlier_rejections") == both
    }

    for client in [lab.cleo, lab.rita] {
      report = client.get("/samples/{made.sample}/report")
      expect column(report, "id") == [d]
      expect not report.contains("earlier_rejections") and not report.contains("printout")
    }

    expect reject_result(lab.rex, d, "on second thought").json_at("earlier_rejections") == both
  })
}

test "a retest may have a value that was rejected" {
  with_lab(lab => {
    made = lab.result_by(lab.ann)
    rejections = listing_of([reject_result(lab.rita, made.id, "printout says 4.3")])
    retest = enter(lab.ann, open_run(lab.ann), draw(lab.ann, made.sample, "10").text_at("id"))
    expect retest.status() == 201 and retest.json_at("earlier_rejections") == rejections

    other = retype(lab.ann, retest.text_at("id"), "4.3").text_at("id")
    expect retype(lab.ann, other, "4.2").json_at("earlier_rejections") == rejections
  })
}

test "reviewers see each earlier rejection for the sample and test, in any aliquot or run" {
  with_three_tests(lab => {
    (roy, sample, run) = (hire("roy", ["reviewer"]), lab.log_sample("100"), open_run(lab.ann))
    [a, b] = List.filled_by(2, _ => {
      enter(lab.ann, run, draw(lab.ann, sample, "10").text_at("id")).text_at("id")
    }) else panic("two were recorded")

    of_a = reject_result(roy, a, "the peak is split")
    expect roy.get("/results/{b}").json_at("earlier_rejections") == listing_of([of_a])
    c = retype(lab.ann, a, "4.3").text_at("id")
    of_c = reject_result(roy, c, "it's still split")
    of_b = reject_result(roy, b, "so is this one")
    expect void_run(lab.rita, run).status() == 200

    new_run = open_run(lab.ann)
    d = enter(lab.ann, new_run, draw(lab.ann, sample, "0.001").text_at("id"))
    expect d.status() == 201 and d.json_at("earlier_rejections") == listing_of([of_a, of_b, of_c])
    expect [a, b, c].map(id => roy.get("/results/{id}").json_at("earlier_rejections"))[..]
      == ["[]", listing_of([of_a]), listing_of([of_a, of_b])]

    nitrite_run = lab.ann.post("/runs", `{"test":"nitrite"}`).text_at("id")
    for_nitrite = lab.ann.post("/samples/{sample}/aliquots", `{"volume_ml":1,"test":"nitrite"}`)
    for unrelated in [
      enter(lab.ann, nitrite_run, for_nitrite.text_at("id")),
      enter(lab.ann, new_run, lab.aliquot_for(lab.ann)),
    ] {
      expect unrelated.json_at("earlier_rejections") == "[]"
    }

    // 4.3 was only rejected in another chain.
    corrected = retype(lab.ann, d.text_at("id"), "4.3")
    expect corrected.status() == 201 and close_run(lab.ann, new_run, "0.01").status() == 200
    lab.release(corrected.text_at("id"))
    report = lab.cleo.get("/samples/{sample}/report")
    expect column(report, "id") == [corrected.text_at("id")]
    expect not report.contains("earlier_rejections") and not report.contains("split")
  })
}

test "a chain keeps its order when the clock goes back" {
  with_lab(lab => {
    a = lab.result_by(lab.ann).id
    first = reject_result(lab.rita, a, "printout says 4.3")
    kill()
    move_clock(-24h)
    start([])
    b = retype(lab.ann, a, "4.3").text_at("id")
    second = reject_result(lab.rex, b, "it says 4.4")
    expect retype(lab.ann, b, "4.4").json_at("earlier_rejections") == listing_of([first, second])
    expect lab.rex.get("/results/{a}").json_at("earlier_rejections") == "[]"
  })
}

test "a rejection that races a correction is either refused, or final" {
  with_lab(lab => {
    a = lab.result_by(lab.ann).id
    (rejected, corrected) = simulate(
      only: [],
      () => tasks.all(
        () => reject_result(lab.rita, a, "printout says 4.3"),
        () => retype(lab.ann, a, "4.3"),
      ),
    )

    back = retype(lab.ann, corrected.text_at("id"), "4.2")
    if rejected.status() == 200 {
      expect corrected.json_at("earlier_rejections") == listing_of([rejected])
      expect refusal(back) == "409 was_rejected"
    } else {
      expect refusal(rejected) == "409 superseded" and back.json_at("earlier_rejections") == "[]"
    }
  })
}
