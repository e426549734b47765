import server/scenarios { move_clock }
import ./lab {
  because, column, divide, draw, enter, open_run, set_clock, ten_o_clock, with_lab,
  with_three_tests,
}

with scenarios

test "the most urgent aliquot comes first, by its test and its sample's collection time" {
  with_lab(lab => {
    ph = `{"name":"ph","unit":"pH","blank_limit":7.5,"holding_minutes":90}`
    expect lab.manager.post("/tests", ph).status() == 201
    (first, second) = (lab.log_sample("100"), lab.log_sample("100"))
    slow = draw(lab.ann, first, "10").text_at("id")
    old_one = draw(lab.ann, second, "10").text_at("id")
    quick = lab.bo.post("/samples/{first}/aliquots", `{"volume_ml":5,"test":"ph"}`)
    expect quick.text_at("deadline") == "2027-03-01T09:30:00.000Z"

    earlier = `{"collected_at":"2027-02-28T08:00:00Z","reason":"Wrong day."}`
    expect lab.cleo.post("/samples/{second}/correct", earlier).status() == 200
    move_clock(1h)
    queue = lab.cleo.get("/deadlines")
    expect column(queue, "aliquot.id") == [quick.text_at("id"), old_one, slow]
    expect queue.json_at("items.0.overdue") == "true"
      and queue.json_at("items.1.overdue") == "false"
  })
}

test "an aliquot has no deadline to meet once it's empty, or if it has no test" {
  with_lab(lab => {
    tested = lab.aliquot_for(lab.ann)
    expect enter(lab.ann, open_run(lab.ann), tested).status() == 201
    expect lab.ann.post("/aliquots/{lab.aliquot_for(lab.ann)}/discard", because).status() == 204
    poured = divide(lab.ann, lab.aliquot_for(lab.ann), "10").text_at("id")
    spare = lab.ann.post("/aliquots/{poured}/aliquots", `{"volume_ml":1}`)
    expect spare.json_at("deadline") == "null"
    expect column(lab.ann.get("/deadlines"), "aliquot.id") == [poured]
  })
}

test "pages miss none of the aliquots that share a deadline" {
  with_lab(lab => {
    ids = List.filled_by(4, _ => lab.aliquot_for(lab.ann))
    first = lab.ann.get("/deadlines?limit=2&from=nonsense")
    expect lab.ann.post("/aliquots/{ids[1]}/discard", because).status() == 204
    second = lab.ann.get("/deadlines?limit=2&from={first.text_at("next")}")
    expect column(first, "aliquot.id") + column(second, "aliquot.id") == ids
    expect second.json_at("next") == "null"
  })
}

test "an aliquot is overdue within the millisecond of its deadline, and its order only after it" {
  with_three_tests(lab => {
    set_clock(ten_o_clock + 5m)
    sample = lab.log_sample(collected_at: "2027-03-01T10:00:00Z", tests: ["ph"])
    expect lab.ann.post("/samples/{sample}/aliquots", `{"volume_ml":1,"test":"ph"}`).status() == 201
    for (list, overdue) in [("/deadlines", "true"), ("/orders", "false")] {
      set_clock(ten_o_clock + 15m)
      expect lab.ann.get(list).json_at("items.0.overdue") == overdue
    }
  })
}
