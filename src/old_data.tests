// Opens a data folder that the server wrote at commit 45f68e0. In it, Rita rejected Ann's 4.2, Ann
// corrected that to 4.3 and then back, and Rex and Roy released it. Cleo is the clerk.
import server/scenarios
import ./lab { ask_for, column, hire, ids_in, refusal, retype, the_manager, with_files, with_token }

with scenarios

const old_files: [(Str, [u8])] = embed "../test/old_lab/"

test "a rejected value that was released earlier stays released, and shows its rejection" {
  with_files(old_files, () => {
    ann = with_token("ann", the_manager().post("/staff/ann/token", "").text_at("token"))
    [released, _, rejected] = ids_in(ann.get("/results")) else panic("the chain has three results")
    shown = ann.get("/results/{released}")
    expect shown.text_at("status") == "released" and shown.json_at("value") == "4.200000"
    expect shown.int_at("earlier_rejections.size") == 1
    expect ["result", "by", "at", "reason"].map(
      field => shown.text_at("earlier_rejections.0.{field}")
    ) == [rejected, "rita", "2027-01-06T09:30:38.234Z", "printout says 4.3"]
    expect ids_in(ann.get("/samples/{shown.text_at("sample")}/report")) == [released]

    expect refusal(retype(ann, released, "4.2")) == "409 unchanged"
    next = retype(ann, released, "4.3").text_at("id")
    expect refusal(retype(ann, next, "4.2")) == "409 was_rejected"
  })
}

test "someone who was enrolled earlier has an empty history until their next change" {
  with_files(old_files, () => {
    for name in ["cleo", "ann", "rita", "rex", "roy"] {
      expect the_manager().get("/staff/{name}/history").body == `{"items":[],"next":null}`
      expect the_manager().delete("/staff/{name}/token").status() == 204
      events = the_manager().get("/staff/{name}/history")
      expect events.int_at("items.size") == 1
      expect events.text_at("items.0.what.event") == "token_revoked"
    }
  })
}

// The server wrote this one at commit 55f384d. Its only sample has one result, for nitrate.
const files_before_orders: [(Str, [u8])] = embed "../test/lab_before_orders/"

test "a sample that was saved earlier has no orders, and its released result answers a new one" {
  with_files(files_before_orders, () => {
    cleo = with_token("cleo", the_manager().post("/staff/cleo/token", "").text_at("token"))
    sample = cleo.get("/samples").text_at("items.0.id")
    expect cleo.get("/orders").body == `{"items":[],"next":null}`
    expect cleo.get("/samples/{sample}/report").json_at("outstanding") == "[]"
    expect ask_for(cleo, sample, "nitrate").text_at("status") == "done"
    expect ask_for(cleo, sample, "ph").text_at("status") == "open"
    expect column(cleo.get("/orders"), "test") == ["ph"]
  })
}
