import tasks
import server/scenarios { Reply, anonymous, kill, start }
import ./lab { hire, refusal, sign, the_manager, with_lab, with_new_token, with_server, with_token }

with scenarios

// Each event's `what`. Beside that it must have just its time and the manager's name, so no token.
fn changes_in(page: Reply) -> List<Text> {
  List.filled_by(page.int_at("items.size"), i => {
    (at, what) = (page.json_at("items.{i}.at"), page.json_at("items.{i}.what"))
    expect page.json_at("items.{i}") == "\{\"at\":{at},\"by\":\"manager\",\"what\":{what}}"
    what
  })
}

const enrolled = `{"event":"enrolled","roles":["reviewer"]}`
const replaced = `{"event":"token_replaced"}`
const revoked = `{"event":"token_revoked"}`

test "a manager who releases a result with two reviewers' new tokens leaves a record" {
  with_lab(lab => {
    made = lab.result_by(lab.ann)
    for name in ["rita", "rex"] { expect sign(with_new_token(name), made.id).status() == 200 }

    report = lab.cleo.get("/samples/{made.sample}/report")
    for i, name in ["rita", "rex"] {
      history = lab.cleo.get("/staff/{name}/history")
      expect changes_in(history) == [enrolled, replaced]
      expect history.text_at("items.0.at")
        < history.text_at("items.1.at")
        < report.text_at("items.0.approvals.{i}.at")
    }
  })
}

test "each accepted request adds one event, and a refusal or a retry adds none" {
  with_server(() => {
    (boss, cleo) = (the_manager(), hire("cleo", ["clerk"]))
    _ = hire("uma", ["reviewer"])
    expect boss.put("/staff/uma/roles", `{"roles":["analyst","reviewer"]}`).status() == 200
    retrying = boss.with_header("idempotency-key", "k")
    expect retrying.post("/staff/uma/token", "").status() == 201
    expect refusal(retrying.post("/staff/uma/token", "")) == "409 already_done"
    expect boss.post("/staff", `{"name":"uma","roles":["clerk"]}`).status() == 409
    for _ in 0..2 { expect boss.delete("/staff/uma/token").status() == 204 }

    promoted = `{"event":"roles_changed","roles":["analyst","reviewer"]}`
    whole = cleo.get("/staff/uma/history")
    expect changes_in(whole) == [enrolled, promoted, replaced, revoked, revoked]

    kill()
    start([])
    expect cleo.get("/staff/uma/history").body == whole.body
    first = cleo.get("/staff/uma/history?limit=2")
    second = cleo.get("/staff/uma/history?limit=2&from={first.text_at("next")}")
    third = cleo.get("/staff/uma/history?limit=2&from={second.text_at("next")}")
    expect [first, second, third].map(changes_in)
      == [[enrolled, promoted], [replaced, revoked], [revoked]]
    expect third.json_at("next") == "null"

    for name in ["nobody", "manager"] { expect cleo.get("/staff/{name}/history").status() == 404 }
    expect anonymous().get("/staff/uma/history").status() == 401
  })
}

test "a history has only its own person's events, whatever their name looks like" {
  with_lab(lab => {
    sample = lab.log_sample("1")
    for name in [sample, "rex.b", "re"] {
      _ = hire(name, ["reviewer"])
      expect changes_in(lab.cleo.get("/staff/{name}/history")) == [enrolled]
    }

    expect changes_in(lab.cleo.get("/staff/rex/history")) == [enrolled]
    expect lab.cleo.get("/samples/{sample}/history").int_at("items.size") == 1
  })
}

test "a replacement that races a revocation is on record in the order that it took effect" {
  with_lab(lab => {
    (issued, _) = simulate(
      only: [],
      () => tasks.all(
        () => lab.manager.post("/staff/rex/token", ""),
        () => lab.manager.delete("/staff/rex/token"),
      ),
    )

    works = with_token("rex", issued.text_at("token")).get("/staff").status() == 200
    expect changes_in(lab.cleo.get("/staff/rex/history"))
      == if works { [enrolled, revoked, replaced] } else { [enrolled, replaced, revoked] }
  })
}

test "whatever fails, a token is replaced with its event or not at all, and a retry adds no other" {
  with_lab(lab => {
    boss = lab.manager.with_header("idempotency-key", "k")
    _ = simulate(() => boss.post("/staff/rex/token", ""))
    saved = changes_in(lab.cleo.get("/staff/rex/history"))
    expect (lab.rex.get("/staff").status(), saved.size) is (200, 1) | (401, 2)

    expect boss.post("/staff/rex/token", "").status() == if saved.size == 1 { 201 } else { 409 }
    expect changes_in(lab.cleo.get("/staff/rex/history")) == [enrolled, replaced]
  })
}
