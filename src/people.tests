import tasks
import server/scenarios { anonymous, checkpoint, count_writes_containing, wait }
import ./lab { enter, hire, open_run, refusal, the_manager, with_lab, with_new_token, with_server }

with scenarios

test "only the manager enrolls people and sets their roles" {
  with_server(() => {
    ann = hire("ann", ["analyst"])
    expect ann.post("/staff", `{"name":"twin","roles":["reviewer"]}`).status() == 403
    expect ann.put("/staff/ann/roles", `{"roles":["reviewer"]}`).status() == 403
    expect ann.post("/staff/ann/token", "").status() == 403
    expect anonymous().get("/staff").status() == 401

    expect the_manager().put("/staff/ann/roles", `{"roles":[]}`).status() == 400
    expect the_manager().put("/staff/ann/roles", `{"roles":["clerk"]}`).status() == 200
    expect ann.get("/staff").json_at("items") == `[{"name":"ann","roles":["clerk"],"active":true}]`
  })
}

test "a name is never given to a second person" {
  with_server(() => {
    _ = hire("ann", ["analyst"])
    expect the_manager().delete("/staff/ann/token").status() == 204
    for body in [`{"name":"ann","roles":["clerk"]}`, `{"name":"manager","roles":["clerk"]}`] {
      expect refusal(the_manager().post("/staff", body)) == "409 name_taken"
    }
  })
}

test "a token stops working once it's replaced or revoked" {
  with_server(() => {
    first = hire("ann", ["analyst"])
    second = with_new_token("ann")
    expect first.get("/staff").status() == 401
    expect second.get("/staff").status() == 200

    expect the_manager().delete("/staff/ann/token").status() == 204
    expect second.get("/staff").status() == 401
    expect the_manager().get("/staff").json_at("items.0.active") == "false"
  })
}

test "asking to keep a token neither replaces nor revokes it" {
  method = each("POST", "DELETE")
  with_server(() => {
    roy = hire("roy", ["reviewer"])
    expect the_manager().call(method, "/staff/roy/token", `{"keep":true}`).status() == 400
    expect roy.get("/staff").status() == 200
  })
}

test "a request that's under way when its token is replaced saves nothing" {
  // The library turns away the slower one itself, before it gets as far as `check_caller`.
  (delay, expected) = each((400ms, "401 token_revoked"), (4s, "503 unavailable"))
  with_server(() => {
    cleo = hire("cleo", ["clerk"]).with_slow_body(delay)
    (slow, _) = tasks.all(
      () => cleo.post("/samples", `{"volume_ml":1,"collected_at":"2027-03-01T08:00:00Z"}`),
      () => {
        wait(100ms)
        the_manager().post("/staff/cleo/token", "")
      },
    )

    expect refusal(slow) == expected
    expect the_manager().get("/samples").int_at("items.size") == 0
  })
}

test "a token is never saved or logged" {
  with_server(() => {
    since = checkpoint()
    token = the_manager()
      .with_header("idempotency-key", "k")
      .post("/staff", `{"name":"ann.lee","roles":["clerk"]}`)
      .text_at("token")
    expect count_writes_containing("ann.lee") > 0
    expect count_writes_containing(token) == 0 and not since.was_logged(token)
  })
}

test "a list comes in pages" {
  with_server(() => {
    for name in ["cy", "ann", "bo"] { _ = hire(name, ["clerk"]) }
    first = the_manager().get("/staff?limit=2")
    expect first.int_at("items.size") == 2
    second = the_manager().get("/staff?limit=2&from={first.text_at("next")}")
    expect second.text_at("items.0.name") == "cy" and second.json_at("next") == "null"
  })
}

test "a repeated request doesn't show a result to someone who has since become a clerk" {
  with_lab(lab => {
    (ann, run) = (lab.ann.with_header("idempotency-key", "k"), open_run(lab.ann))
    aliquot = lab.aliquot_for(lab.ann)
    first = enter(ann, run, aliquot)
    expect first.contains("4.200000") and enter(ann, run, aliquot).body == first.body

    expect lab.manager.put("/staff/ann/roles", `{"roles":["clerk"]}`).status() == 200
    repeat = enter(ann, run, aliquot)
    expect not repeat.contains("4.200000")
    expect refusal(repeat) == "409 already_done"
  })
}
