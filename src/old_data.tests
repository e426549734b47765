// Opens data folders that earlier builds of the server wrote. They're in test/, and each is named
// for the feature that it came before.
import server/scenarios { TestClient, kill, start }
import ./lab {
  ask_for, close_run, column, draw, enter, refusal, retype, sign, the_manager, with_files,
  with_new_token,
}

with scenarios

// The server wrote this one at commit 45f68e0, when a correction could also still restore a
// rejected value. Rita rejected Ann's 4.2, Ann corrected that to 4.3 and then back, and Rex and Roy
// released it. Cleo is the clerk.
const files_before_staff_histories: [(Str, [u8])] = embed "../test/lab_before_staff_histories/"

test "a rejected value that was released earlier stays released, and shows its rejection" {
  with_files(files_before_staff_histories, () => {
    ann = with_new_token("ann")
    [released, _, rejected] =
      column(ann.get("/results"), "id") else panic("the chain has three results")
    shown = ann.get("/results/{released}")
    expect shown.text_at("status") == "released" and shown.json_at("value") == "4.200000"
    expect shown.int_at("earlier_rejections.size") == 1
    expect ["result", "by", "at", "reason"].map(
      field => shown.text_at("earlier_rejections.0.{field}")
    ) == [rejected, "rita", "2027-01-06T09:30:38.234Z", "printout says 4.3"]
    expect column(ann.get("/samples/{shown.text_at("sample")}/report"), "id") == [released]

    expect refusal(retype(ann, released, "4.2")) == "409 unchanged"
    next = retype(ann, released, "4.3").text_at("id")
    expect refusal(retype(ann, next, "4.2")) == "409 was_rejected"
  })
}

test "someone who was enrolled earlier has an empty history until their next change" {
  with_files(files_before_staff_histories, () => {
    for name in ["cleo", "ann", "rita", "rex", "roy"] {
      expect the_manager().get("/staff/{name}/history").body == `{"items":[],"next":null}`
      expect the_manager().delete("/staff/{name}/token").status() == 204
      events = the_manager().get("/staff/{name}/history")
      expect events.int_at("items.size") == 1
      expect events.text_at("items.0.what.event") == "token_revoked"
    }
  })
}

// The server wrote this one at commit 55f384d. Its only sample has one result, for nitrate.
const files_before_orders: [(Str, [u8])] = embed "../test/lab_before_orders/"

test "a sample that was saved earlier has no orders, and its released result answers a new one" {
  with_files(files_before_orders, () => {
    cleo = with_new_token("cleo")
    sample = cleo.get("/samples").text_at("items.0.id")
    expect cleo.get("/orders").body == `{"items":[],"next":null}`
    expect cleo.get("/samples/{sample}/report").json_at("outstanding") == "[]"
    expect ask_for(cleo, sample, "nitrate").text_at("status") == "done"
    expect ask_for(cleo, sample, "ph").text_at("status") == "open"
    expect column(cleo.get("/orders"), "test") == ["ph"]
  })
}

// The server wrote this one at commit 5639f3d. Its only sample has an order for nitrate, and Ann
// has recorded a result for it in a run that's still open.
const files_before_handovers: [(Str, [u8])] = embed "../test/lab_before_handovers/"

test "a run that was saved earlier has no handovers, and can be handed over and finished" {
  with_files(files_before_handovers, () => {
    [ann, bo, rita, rex] = ["ann", "bo", "rita", "rex"].map(name => with_new_token(name))
      else panic("four were signed in")

    (runs, sample) = (ann.get("/runs"), ann.get("/samples").text_at("items.0.id"))
    expect runs.json_at("items.0.handovers") == "[]"
    run = runs.text_at("items.0.id")
    handed = ann.post("/runs/{run}/handover", `{"to":"bo","note":"end of shift"}`)
    expect ["status", "analyst", "opened_at"].map(field => handed.text_at(field))
      == ["open", "bo", runs.text_at("items.0.opened_at")]
    expect handed.int_at("handovers.size") == 1
    expect ["from", "to", "by", "note"].map(field => handed.text_at("handovers.0.{field}"))
      == ["ann", "bo", "ann", "end of shift"]

    kill()
    start([])
    expect bo.get("/runs/{run}").body == handed.body
    expect enter(bo, run, draw(bo, sample, "10").text_at("id")).status() == 201
    expect close_run(bo, run, "0.01").status() == 200
    for id in column(bo.get("/runs/{run}/results"), "id") {
      for reviewer in [rita, rex] { expect sign(reviewer, id).status() == 200 }
    }

    expect column(bo.get("/samples/{sample}/report"), "analyst") == ["ann", "bo"]
    expect column(bo.get("/samples/{sample}/orders"), "status") == ["done"]
  })
}

// The server wrote this one at commit 526a8b6. It has three samples, each labeled with what became
// of it:
// - "redated" was logged as three days old and corrected twice, and then its result was released.
// - "voided" had a result released, whose run was then voided.
// - "retested" had a result rejected by Roy, and then another recorded.
const files_before_warnings: [(Str, [u8])] = embed "../test/lab_before_warnings/"

// Runs a scene in that lab, with Rita, who's a reviewer, and the id of the sample with that label.
fn with_saved_sample(label: Str, scene: fn(TestClient, Str)) {
  with_files(files_before_warnings, () => {
    rita = with_new_token("rita")
    samples = rita.get("/samples")
    at = column(samples, "label").find(label) else panic("no sample has that label")
    scene(rita, column(samples, "id")[at])
  })
}

test "a result that was saved earlier is marked if it's late by an earlier collection time" {
  with_saved_sample("redated", (rita, sample) => {
    report = rita.get("/samples/{sample}/report")
    expect report.json_at("items.0.late") == "false"
    expect report.json_at("items.0.late_by_earlier_time") == "true"
    expect rita.get("/results").json_at("items.0.late_by_earlier_time") == "false"
  })
}

test "a released result whose run was voided earlier is listed as withdrawn" {
  with_saved_sample("voided", (rita, sample) => {
    report = rita.get("/samples/{sample}/report")
    expect column(report, "id") == [] and report.int_at("withdrawn.size") == 1
    expect ["id", "test", "released_at"].map(field => report.text_at("withdrawn.0.{field}"))
      == [column(rita.get("/results?status=void"), "id")[0], "nitrate", "2027-01-07T03:55:10.553Z"]
  })
}

test "a retest that was saved earlier shows the rejection that came before it" {
  with_saved_sample("retested", (rita, sample) => {
    retest = rita.get("/results?status=in_review")
    expect column(retest, "sample") == [sample]
    expect retest.int_at("items.0.earlier_rejections.size") == 1
    expect ["result", "by"].map(field => retest.text_at("items.0.earlier_rejections.0.{field}"))
      == [column(rita.get("/results?status=rejected"), "id")[0], "roy"]
  })
}
