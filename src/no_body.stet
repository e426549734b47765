// For a write that takes no body. The library ignores a body that no handler reads, so without
// this, {"approve":false} would approve.
import error
import json
import server/http

pub fn check(body: http.TextBody) {
  if body.text.is_empty() or json.try_decode<Map<Text, Bool>>(body.text)?.size == 0 { return }
  fail error.bad_request("the body must be empty, or \{}")
}
