import server/scenarios { kill, start }
import ./lab {
  ask_for, close_run, column, define_test, divide, draw, enter, open_run, ten_o_clock, whole_list,
  with_lab,
}

with scenarios

test "every list has the same rows in small pages as in one" {
  with_lab(lab => {
    define_test("nitrite")
    expect lab.manager.delete("/staff/bo/token").status() == 204
    sample = lab.result_by(lab.ann).sample
    _ = lab.log_sample("1")
    for test in ["nitrate", "nitrite"] { expect ask_for(lab.cleo, sample, test).status() == 201 }
    (parent, run) = (draw(lab.ann, sample, "10").text_at("id"), open_run(lab.ann))
    _ = divide(lab.ann, parent, "1")
    ids = List.filled_by(5, _ => {
      enter(lab.ann, run, divide(lab.ann, parent, "1").text_at("id")).text_at("id")
    })

    // The report and the filtered list each have rows to skip between their items.
    expect close_run(lab.ann, run, "0").status() == 200
    for i in [0, 2, 3] { lab.release(ids[i]) }

    for (list, size) in [
      ("/tests", 2),
      ("/staff", 5),
      ("/staff/ann/aliquots", 2),
      ("/staff/bo/history", 2),
      ("/samples", 2),
      ("/samples/{sample}/aliquots", 8),
      ("/samples/{sample}/history", 5),
      ("/samples/{sample}/orders", 2),
      ("/samples/{sample}/report", 3),
      ("/aliquots/{parent}/history", 7),
      ("/deadlines", 2),
      ("/runs", 2),
      ("/runs/{run}/results", 5),
      ("/results", 6),
      ("/results?status=in_review", 3),
    ] {
      expect whole_list(lab.rita, list).int_at("items.size") == size
    }
  })
}

test "the lists by deadline have 50 items on a page, and their cursors outlast a restart" {
  with_lab(lab => {
    samples = List.filled_by(51, _ => lab.log_sample(tests: ["nitrate"]))
    for sample in samples { expect draw(lab.ann, sample, "10").status() == 201 }

    for (list, field) in [("/deadlines", "aliquot.sample"), ("/orders", "sample")] {
      first = lab.cleo.get(list)
      kill()
      start([])
      last = lab.cleo.get("{list}?from={first.text_at("next")}")
      expect column(first, field) == samples[..50] and column(last, field) == samples[50..]
      expect last.json_at("next") == "null"
      for limit in [0, 201] { expect lab.cleo.get("{list}?limit={limit}").status() == 400 }
    }
  })
}

test "a cursor in a list by deadline names the last item, and part of one asks for the first page" {
  with_lab(lab => {
    samples = List.filled_by(2, _ => lab.log_sample(tests: ["nitrate"]))
    aliquots = samples.map(sample => draw(lab.ann, sample, "10").text_at("id"))
    deadline = "{(ten_o_clock + 46h).micros()}"
    for (list, whole, part) in [
      ("/deadlines", "{deadline}_{aliquots[0]}", "{deadline}"),
      ("/orders", "{deadline}_{samples[0]}_nitrate", "{deadline}_{samples[1]}"),
    ] {
      expect lab.cleo.get("{list}?limit=1").text_at("next") == whole
      expect lab.cleo.get("{list}?from={part}").body == lab.cleo.get(list).body
    }
  })
}
