import server/scenarios { BodyType }
import ./lab { refusal, with_lab }

with scenarios

// `:messages` is left out, as the test client wraps such a body in an RPC frame.
const plain_types: List<BodyType> = [:json, :form, :text, :bytes]

test "a write that takes no body accepts an empty one or an empty object, whatever its type" {
  (body, body_type) = (each("", `{}`, " \{ }\n"), each(plain_types))
  with_lab(lab => {
    id = lab.result_by(lab.ann).id
    expect lab.rita.post("/results/{id}/approve", body, body_type).status() == 200
    expect lab.manager.post("/staff/rex/token", body, body_type).status() == 201
    expect lab.manager.call("DELETE", "/staff/rex/token", body, body_type).status() == 204
  })
}

test "it refuses anything else, whatever its type" {
  with_lab(lab => {
    path = "/results/{lab.result_by(lab.ann).id}/approve"
    for body_type in plain_types {
      expect refusal(lab.rita.post(path, "approve=false", body_type)) == "400 bad_request"
    }

    expect lab.rita.call_with_bytes("POST", path, [0xff]).status() == 400
  })
}
