import server/scenarios { TestClient, anonymous, kill, start }
import ./lab {
  column, define_test, draw, nitrate, refusal, reject_result, result_of, set_clock, ten_o_clock,
  void_run, whole_list, with_three_tests,
}

with scenarios

// The label and test of each order in the list.
fn listed(client: TestClient, query: Str = "") -> List<Text> {
  whole = whole_list(client, "/orders?{query}")
  (labels, tests) = (column(whole, "label"), column(whole, "test"))
  List.filled_by(labels.size, i => "{labels[i]} {tests[i]}")
}

test "the earliest deadline comes first, even after a restart or a correction" {
  with_three_tests(lab => {
    set_clock(ten_o_clock + 5m)
    first = lab.log_sample(collected_at: "2027-03-01T10:00:00Z", label: "W-1", tests: [
      "ph", "nitrite", "nitrate",
    ])
    _ = lab.log_sample(collected_at: "2027-03-01T09:58:00Z", label: "W-2", tests: ["nitrate"])
    expect listed(lab.cleo) == ["W-1 ph", "W-2 nitrate", "W-1 nitrate", "W-1 nitrite"]
    for (after, overdue) in [(15m, false), (16m, true)] {
      set_clock(ten_o_clock + after)
      expect lab.rita.get("/orders").json_at("items.0.overdue") == "{overdue}"
    }

    kill()
    start([])
    expect listed(lab.manager) == ["W-1 ph", "W-2 nitrate", "W-1 nitrate", "W-1 nitrite"]

    shown = lab.ann.get("/orders?from=nonsense")
    expect shown.text_at("items.0.deadline") == "2027-03-01T10:15:00.000Z"
    expect column(shown, "stage") == ["to_draw", "to_draw", "to_draw", "to_draw"]
    expect listed(lab.ann, "test=nitrate&stage=to_draw") == ["W-2 nitrate", "W-1 nitrate"]

    earlier = `{"collected_at":"2027-03-01T09:50:00Z","reason":"Misread."}`
    expect lab.cleo.post("/samples/{first}/correct", earlier).status() == 200
    expect listed(lab.cleo) == ["W-1 ph", "W-1 nitrate", "W-1 nitrite", "W-2 nitrate"]
  })
}

test "ties go by sample and then by test, whatever the date or the names" {
  collected_at = each("2027-03-01T08:00:00.000001Z", "0000-01-01T00:00:00Z")
  with_three_tests(lab => {
    for name in ["a", "a_", "a_b"] { define_test(name) }
    for label in ["Z", "Y"] {
      _ = lab.log_sample(collected_at: collected_at, label: label, tests: ["a_b", "a", "a_"])
    }

    expect listed(lab.cleo) == ["Z a", "Z a_", "Z a_b", "Y a", "Y a_", "Y a_b"]
  })
}

test "anyone narrows the worklist by test, and only analysts and reviewers by stage" {
  with_three_tests(lab => {
    ids = ["A", "B"].map(label => lab.log_sample(label: label, tests: ["nitrate", "ph"]))
    expect draw(lab.ann, ids[0], "10").status() == 201
    expect listed(lab.cleo, "test=ph") == ["A ph", "B ph"]
    expect listed(lab.rita, "stage=to_draw") == ["A ph", "B ph", "B nitrate"]
    expect listed(lab.ann, "stage=drawn&test=nitrate") == ["A nitrate"]
    expect listed(lab.ann, "stage=drawn&test=ph") == []
    expect listed(lab.cleo, "stage=&test=") == listed(lab.cleo)

    for client in [lab.cleo, lab.manager] {
      expect refusal(client.get("/orders?stage=in_review")) == "403 wrong_role"
    }

    for client in [lab.ann, lab.cleo] {
      expect refusal(client.get("/orders?test=lead")) == "400 unknown_test"
      expect client.get("/orders?stage=soon").status() == 400
    }

    expect anonymous().get("/orders").status() == 401
  })
}

test "an order with two answers comes back once both are withdrawn, in any way and either order" {
  turns = each([0, 1], [1, 0])
  voids = [each(false, true), each(false, true)]
  with_three_tests(lab => {
    sample = lab.log_sample(tests: ["nitrate"])
    made = List.filled_by(2, _ => result_of(lab.ann, draw(lab.ann, sample, "10").text_at("id")))
    for one in made { lab.release(one.id) }
    for i in turns {
      expect lab.samples_due() == []
      reply = if voids[i] {
        void_run(lab.rita, made[i].run)
      } else {
        reject_result(lab.rita, made[i].id)
      }

      expect reply.status() == 200
    }

    expect lab.samples_due() == [sample]
  })
}
