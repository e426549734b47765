import json
import tasks
import server/scenarios { Reply, anonymous, kill, move_clock, start }
import server/two_worlds
import ./lab {
  Lab, ask_for, because, call_off, close_run, draw, enter, hand, hand_run, hire, open_run, refusal,
  reject_result, retype, set_up_lab, sign, void_run, with_lab, with_new_token, with_server,
}

with scenarios

test "a result is released by its second approval, and not before" {
  with_lab(lab => {
    made = lab.result_by(lab.ann)
    expect lab.rita.get("/results?status=in_review").text_at("items.0.id") == made.id
    expect sign(lab.rita, made.id).text_at("status") == "in_review"
    expect refusal(sign(lab.rita, made.id)) == "409 already_approved"
    expect lab.reported(made) == []

    expect sign(lab.rex, made.id).text_at("status") == "released"
    kill()
    start([])
    expect lab.reported(made) == [made.id]
    expect lab.rita.get("/results?status=in_review").int_at("items.size") == 0
    expect lab.rita.get("/results").text_at("items.0.approvals.1.by") == "rex"
    expect refusal(lab.cleo.get("/results")) == "403 wrong_role"
  })
}

test "saying no doesn't approve a result" {
  with_lab(lab => {
    id = lab.result_by(lab.ann).id
    for body in [`{"approve":false}`, "no"] {
      expect lab.rita.post("/results/{id}/approve", body).status() == 400
    }

    expect lab.rita.get("/results/{id}").json_at("approvals") == "[]"
    expect lab.rita.post("/results/{id}/approve", `{}`).status() == 200
    expect lab.rex.post("/results/{id}/approve", "").text_at("status") == "released"
  })
}

test "only reviewers approve, and never their own work" {
  with_lab(lab => {
    both = hire("di", ["analyst", "reviewer"])
    made = lab.result_by(both)
    expect refusal(sign(both, made.id)) == "403 own_work"
    for client in [lab.manager, lab.cleo, lab.ann] {
      expect refusal(sign(client, made.id)) == "403 wrong_role"
    }

    expect sign(both, lab.result_by(lab.ann).id).status() == 200
  })
}

test "nobody who has held a run reviews any of its results, whoever entered them" {
  with_lab(lab => {
    [di, ed, flo] = ["di", "ed", "flo"].map(name => hire(name, ["analyst", "reviewer"]))
      else panic("three were hired")
    run = open_run(di)
    (kept, mistyped) = (enter(di, run, lab.aliquot_for(di)), enter(di, run, lab.aliquot_for(di)))
    expect hand_run(di, run, "ed").status() == 200
    expect hand_run(ed, run, "bo").status() == 200
    added = enter(lab.bo, run, lab.aliquot_for(lab.bo))
    corrected = retype(lab.bo, mistyped.text_at("id"), "4.3")
    expect hand_run(lab.bo, run, "flo").status() == 200
    expect close_run(flo, run, "0").status() == 200

    for id in [kept, added, corrected].map(reply => reply.text_at("id")) {
      for client in [di, ed, flo] {
        expect refusal(sign(client, id)) == "403 own_work"
        expect refusal(reject_result(client, id)) == "403 own_work"
      }

      lab.release(id)
    }

    expect sign(ed, lab.result_by(lab.ann).id).status() == 200
  })
}

test "a reviewer who only moved a run may review it, and one who took it no longer may" {
  with_lab(lab => {
    (di, run) = (hire("di", ["analyst", "reviewer"]), open_run(lab.ann))
    first = enter(lab.ann, run, lab.aliquot_for(lab.ann)).text_at("id")
    expect reject_result(di, first).status() == 200
    expect hand_run(di, run, "di").text_at("analyst") == "di"
    expect di.get("/results/{first}").text_at("status") == "rejected"

    expect hand_run(lab.rita, run, "ann").status() == 200
    second = retype(lab.ann, first, "4.3").text_at("id")
    expect close_run(lab.ann, run, "0").status() == 200
    expect refusal(sign(di, second)) == "403 own_work"
    lab.release(second)
  })
}

test "a new role or a new token doesn't make a different person" {
  with_lab(lab => {
    made = lab.result_by(lab.ann)
    expect lab.manager.put("/staff/ann/roles", `{"roles":["reviewer"]}`).status() == 200
    expect refusal(sign(lab.ann, made.id)) == "403 own_work"

    expect sign(lab.rita, made.id).status() == 200
    expect refusal(sign(with_new_token("rita"), made.id)) == "409 already_approved"
  })
}

test "an approval still counts once its reviewer's token is revoked" {
  with_lab(lab => {
    id = lab.result_by(lab.ann).id
    expect sign(hire("roy", ["reviewer"]), id).status() == 200
    expect lab.manager.delete("/staff/roy/token").status() == 204
    released = sign(lab.rex, id)
    expect released.text_at("status") == "released"
    expect [0, 1].map(i => released.text_at("approvals.{i}.by")) == ["roy", "rex"]
  })
}

test "nothing is approved before the blank is in, or if it's over its limit" {
  with_lab(lab => {
    run = open_run(lab.ann)
    id = enter(lab.ann, run, lab.aliquot_for(lab.ann)).text_at("id")
    expect refusal(sign(lab.rita, id)) == "409 run_open"
    expect close_run(lab.ann, run, "0.050001").status() == 200
    expect refusal(sign(lab.rita, id)) == "409 run_void"
  })
}

test "one rejection stops a result, before its release or after" {
  with_lab(lab => {
    (early, late) = (lab.result_by(lab.ann), lab.result_by(lab.ann))
    expect refusal(reject_result(lab.bo, early.id)) == "403 wrong_role"
    expect sign(lab.rita, early.id).status() == 200
    expect reject_result(lab.rita, early.id).text_at("status") == "rejected"
    expect refusal(sign(lab.rex, early.id)) == "409 rejected"
    expect refusal(reject_result(lab.rex, early.id)) == "409 rejected"

    lab.release(late.id)
    expect reject_result(lab.rex, late.id).text_at("rejection.by") == "rex"
    expect lab.reported(late) == []
  })
}

test "one reviewer who approves twice at once counts once" {
  with_lab(lab => {
    made = lab.result_by(lab.ann)
    statuses = simulate(only: [], () => tasks.map_index(2, _ => sign(lab.rita, made.id).status()))
    expect statuses.sorted() == [200, 409] and lab.reported(made) == []
  })
}

test "a run that's voided while reviewers approve ends with nothing reported" {
  with_lab(lab => {
    made = lab.result_by(lab.ann)
    statuses = simulate(only: [], () => tasks.map_index(3, i => match i {
      0 => sign(lab.rita, made.id).status()
      1 => sign(lab.rex, made.id).status()
      else => void_run(lab.ann, made.run).status()
    }))

    approvals = lab.ann.get("/results/{made.id}").int_at("approvals.size")
    expect statuses[2] == 200 and approvals == statuses[..2].count(status => status == 200)
    expect lab.reported(made) == []
  })
}

type Secret = value | blank | review | earlier_review | correction | stage | withdrawal

// Does one of two things, as `choice` is 0 or 1. A blank of 1 voids the run.
fn act_in_secret(lab: Lab, secret: Secret, run: Str, aliquot: Str, id: Str, choice: Int) -> Reply {
  body = json.object().put("value", choice)
  match secret {
    :value => lab.ann.post("/runs/{run}/results", body.put("aliquot", aliquot).finish())
    :blank | :stage => close_run(lab.ann, run, "{choice}")
    :review | :earlier_review => if choice == 0 {
      sign(lab.rita, id)
    } else {
      reject_result(lab.rita, id)
    }
    :correction => lab.ann.post("/results/{id}/correct", body.put("reason", "Mistyped.").finish())
    :withdrawal => if choice == 0 { void_run(lab.rita, run) } else { reject_result(lab.rita, id) }
  }
}

// The sample also has a released result, so that its report has something to count and to page.
test "a clerk or the manager can't tell what an unreleased result says, or how it's faring" {
  set_time_limit(5m)
  secret = each(Secret.all)
  two_worlds.run(with_server, worlds => {
    lab = set_up_lab()
    made = lab.result_by(lab.ann)
    lab.release(made.id)
    (run, aliquot) = (open_run(lab.ann), draw(lab.ann, made.sample, "1").text_at("id"))
    id = if secret == :value { "" } else { enter(lab.ann, run, aliquot).text_at("id") }
    if secret is :review | :earlier_review | :withdrawal {
      expect close_run(lab.ann, run, "0").status() == 200
    }

    if secret == :withdrawal { lab.release(id) }

    // With its order open again and past its deadline, the blank settles `stage` and `overdue`.
    expect ask_for(lab.cleo, made.sample, "nitrate").status() == 201
    if secret == :stage {
      expect void_run(lab.rita, made.run).status() == 200
      move_clock(48h)
    }

    _ = worlds.secretly_either(
      owner: lab.rita,
      outsiders: [lab.cleo, lab.manager, anonymous()],
      () => act_in_secret(lab, secret, run, aliquot, id, 0),
      () => act_in_secret(lab, secret, run, aliquot, id, 1),
    )

    // A correction that's released mustn't give away how the result that it replaced had fared.
    if secret == :earlier_review { lab.release(retype(lab.ann, id, "4.3").text_at("id")) }

    // The test can't make up these requests by itself.
    for client in [lab.cleo, lab.manager, anonymous()] {
      _ = hand(client, aliquot, "bo")
      _ = hand_run(client, run, "bo")
      _ = reject_result(client, made.id)
      _ = client.post("/samples/{made.sample}/discard", because)
      _ = call_off(client, made.sample, "nitrate")
      _ = ask_for(client, made.sample, "nitrate")
      _ = client.post("/samples/{made.sample}/correct", `{"label":"W-1","reason":"Misread."}`)
      _ = client.post("/staff/rex/token", "")
      _ = client.delete("/staff/rex/token")
    }

    worlds.also_get(["/samples/{made.sample}/report?limit=1", "/orders?stage=in_review"])
  })
}
