import server/scenarios { move_clock }
import ./lab { close_run, divide, enter, open_run, with_lab }

with scenarios

test "a blank over its limit voids every result in its run, and no others" {
  with_lab(lab => {
    (dirty, clean) = (open_run(lab.ann), open_run(lab.ann))
    for run in [dirty, clean, dirty] {
      expect enter(lab.ann, run, lab.aliquot_for(lab.ann)).status() == 201
    }

    expect close_run(lab.ann, dirty, "0.06").status() == 200
    expect close_run(lab.ann, clean, "0.04").status() == 200
    voided = lab.rita.get("/runs/{dirty}/results")
    expect voided.int_at("items.size") == 2
    for i in 0..2 { expect voided.text_at("items.{i}.status") == "void" }
    expect lab.rita.get("/runs/{clean}/results").text_at("items.0.status") == "in_review"
  })
}

test "the holding time runs from collection, whenever the run was opened or the aliquot drawn" {
  with_lab(lab => {
    (aliquot, run) = (lab.aliquot_for(lab.ann), open_run(lab.ann))
    move_clock(46h + 59m)
    in_time = enter(lab.ann, run, divide(lab.ann, aliquot, "1").text_at("id"))
    expect in_time.text_at("deadline") == "2027-03-03T08:00:00.000Z"

    move_clock(1m)
    expect enter(lab.ann, run, divide(lab.ann, aliquot, "1").text_at("id")).json_at("late")
      == "true"
    expect lab.ann.get("/results/{in_time.text_at("id")}").json_at("late") == "false"
  })
}
