// Why something was rejected. A client is told every reason at once, so that it can mend them all.
import json { Json }
import server/http

pub type Code =
  // of a block
  | repeated_trip
  | trips_overlap
  | trips_do_not_connect
  | not_a_relief_point
  | bad_cut

// `code` is for programs, and `message` is for people.
pub data Reason { code: Code, message: Text }
pub Reason is Json

data Rejection is Json { error: Text = "rejected", message: Text, reasons: List<Reason> }

// The 422 response for a request that's well formed, but breaks the operator's rules.
pub fn reject(message: Str, take reasons: List<Reason>) -> http.Response {
  http.json(422, json.encode(Rejection { message, reasons }))
}
