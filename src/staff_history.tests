import server/scenarios { Reply, anonymous, kill, start }
import ./lab { hire, refusal, sign, the_manager, with_lab, with_server, with_token }

with scenarios

// Each event's `what`. Beside that it must have just its time and the manager's name, so no token.
fn changes_in(page: Reply) -> List<Text> {
  List.filled_by(page.int_at("items.size"), i => {
    (at, what) = (page.json_at("items.{i}.at"), page.json_at("items.{i}.what"))
    expect page.json_at("items.{i}") == "\{\"at\":{at},\"by\":\"manager\",\"what\":{what}}"
    what
  })
}

const enrolled = `{"event":"enrolled","roles":["reviewer"]}`
const replaced = `{"event":"token_replaced"}`
const revoked = `{"event":"token_revoked"}`

test "a manager who releases a result with two reviewers' new tokens leaves a record" {
  with_lab(lab => {
    made = lab.result_by(lab.ann)
    for name in ["rita", "rex"] {
      token = lab.manager.post("/staff/{name}/token", "").text_at("token")
      expect sign(with_token(name, token), made.id).status() == 200
    }

    report = lab.cleo.get("/samples/{made.sample}/report")
    for i, name in ["rita", "rex"] {
      history = lab.cleo.get("/staff/{name}/history")
      expect changes_in(history) == [enrolled, replaced]
      expect history.text_at("items.0.at")
        < history.text_at("items.1.at")
        < report.text_at("items.0.approvals.{i}.at")
    }
  })
}

test "each accepted request adds one event, and a refusal or a retry adds none" {
  with_server(() => {
    (boss, cleo) = (the_manager(), hire("cleo", ["clerk"]))
    _ = hire("uma", ["reviewer"])
    expect boss.put("/staff/uma/roles", `{"roles":["analyst","reviewer"]}`).status() == 200
    retrying = boss.with_header("idempotency-key", "k")
    expect retrying.post("/staff/uma/token", "").status() == 201
    expect refusal(retrying.post("/staff/uma/token", "")) == "409 already_done"
    expect boss.post("/staff", `{"name":"uma","roles":["clerk"]}`).status() == 409
    for _ in 0..2 { expect boss.delete("/staff/uma/token").status() == 204 }

    promoted = `{"event":"roles_changed","roles":["analyst","reviewer"]}`
    whole = cleo.get("/staff/uma/history")
    expect changes_in(whole) == [enrolled, promoted, replaced, revoked, revoked]

    kill()
    start([])
    expect cleo.get("/staff/uma/history").body == whole.body
    first = cleo.get("/staff/uma/history?limit=2")
    second = cleo.get("/staff/uma/history?limit=2&from={first.text_at("next")}")
    third = cleo.get("/staff/uma/history?limit=2&from={second.text_at("next")}")
    expect [first, second, third].map(changes_in)
      == [[enrolled, promoted], [replaced, revoked], [revoked]]
    expect third.json_at("next") == "null"

    for name in ["nobody", "manager"] { expect cleo.get("/staff/{name}/history").status() == 404 }
    expect anonymous().get("/staff/uma/history").status() == 401
  })
}
