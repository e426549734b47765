import tasks
import server/scenarios
import ./lab { divide, hand, hire, refusal, with_lab }

with scenarios

test "a handover moves custody, and goes on record" {
  with_lab(lab => {
    id = lab.aliquot_for(lab.ann)
    expect refusal(hand(lab.bo, id, "bo")) == "403 not_custodian"
    expect hand(lab.ann, id, "bo").text_at("custodian") == "bo"
    expect refusal(hand(lab.ann, id, "ann")) == "403 not_custodian"
    expect refusal(divide(lab.ann, id, "1")) == "403 not_custodian"

    expect lab.cleo.get("/staff/ann/aliquots").int_at("items.size") == 0
    expect lab.cleo.get("/staff/bo/aliquots").text_at("items.0.id") == id
    expect lab.cleo.get("/aliquots/{id}/history").json_at("items.1.what")
      == `{"event":"handed_over","from":"ann","to":"bo"}`
  })
}

test "an aliquot only goes to another analyst who still works here" {
  with_lab(lab => {
    id = lab.aliquot_for(lab.ann)
    expect lab.manager.delete("/staff/bo/token").status() == 204
    for name in ["bo", "cleo", "rita", "manager", "nobody"] {
      expect refusal(hand(lab.ann, id, name)) == "409 not_an_analyst"
    }

    expect refusal(hand(lab.ann, id, "ann")) == "409 already_custodian"
  })
}

test "the manager moves the aliquots of someone who has left" {
  with_lab(lab => {
    id = lab.aliquot_for(lab.ann)
    expect lab.manager.delete("/staff/ann/token").status() == 204
    expect lab.manager.get("/staff/ann/aliquots").text_at("items.0.id") == id
    expect hand(lab.manager, id, "bo").text_at("custodian") == "bo"
    expect lab.bo.get("/aliquots/{id}/history").text_at("items.1.by") == "manager"
    expect refusal(divide(lab.manager, id, "1")) == "403 wrong_role"
  })
}

test "an aliquot that's all been drawn stays with its last custodian" {
  with_lab(lab => {
    id = lab.aliquot_for(lab.ann)
    expect divide(lab.ann, id, "10").status() == 201
    expect refusal(hand(lab.ann, id, "bo")) == "409 empty"
    expect lab.ann.get("/aliquots/{id}").text_at("custodian") == "ann"
    expect not lab.ann.get("/staff/ann/aliquots").contains("\"id\":\"{id}\"")
  })
}

test "an aliquot that's handed to two people at once goes to just one" {
  with_lab(lab => {
    _ = hire("cy", ["analyst"])
    id = lab.aliquot_for(lab.ann)
    names = ["bo", "cy"]
    statuses =
      simulate(only: [], () => tasks.map_index(2, i => hand(lab.ann, id, names[i]).status()))
    expect statuses.sorted() == [200, 403]
    expect lab.ann.get("/aliquots/{id}").text_at("custodian")
      == if statuses[0] == 200 { "bo" } else { "cy" }
  })
}
