// The library ignores a body or a query that a handler doesn't read. But an action that can't be
// undone mustn't go ahead if its caller has asked for part of it, or for a dry run.
import error
import json { Json }
import server/http

pub data NoFields is Json {}

// Fails with 400 if there's a query, or any body but an empty object.
pub fn check_request(request: http.Request, body: http.Body, fields: http.Later<NoFields>) {
  if not body.bytes.is_empty() { _ = fields.read() }
  if request.target().cut('?').1 is some(query) and not query.is_empty() {
    fail error.bad_request("This takes no query parameters.")
  }
}
