import server/scenarios { anonymous, kill, start }
import ./lab { hire, nitrate, refusal, the_manager, with_server, with_token }

with scenarios

test "only the manager defines a test, and all staff see it" {
  with_server(() => {
    ann = hire("ann", ["clerk", "analyst", "reviewer"])
    expect ann.post("/tests", nitrate).status() == 403
    expect anonymous().post("/tests", nitrate).status() == 401
    expect with_token("eve", "a-token-that-nobody-issued").post("/tests", nitrate).status() == 401
    expect the_manager().post("/tests", nitrate).status() == 201
    expect ann.get("/tests").json_at("items.0") == nitrate.replace("0.05", "0.050000")
  })
}

test "a test can't be defined again, even after a crash" {
  with_server(() => {
    expect the_manager().post("/tests", nitrate).status() == 201
    kill()
    start([])
    expect refusal(the_manager().post("/tests", nitrate.replace("0.05", "9"))) == "409 name_taken"
  })
}

test "a definition that's out of range is refused" {
  with_server(() => {
    for (good, bad) in [
      ("nitrate", "Nitrate"),
      ("nitrate", ".."),
      ("nitrate", ""),
      ("mg/L", " "),
      ("0.05", "0.0000001"),
      ("0.05", "1000000001"),
      ("2880", "0"),
    ] {
      expect the_manager().post("/tests", nitrate.replace(good, bad)).status() == 400
    }
  })
}
