// Why something was rejected. A client is told every reason at once, so that it can mend them all.
import json { Json }
import time { Date }
import server/http

pub type Code =
  // of a block
  | repeated_trip
  | trips_overlap
  | trips_do_not_connect
  | not_a_relief_point
  | bad_cut
  // of a duty
  | unknown_piece
  | piece_in_use
  | pieces_overlap
  | no_travel_time
  | cannot_reach_bus
  | too_long_without_break
  | too_little_break_time
  | too_much_daily_driving
  | duty_too_long
  // of giving a duty to a driver
  | not_an_active_driver
  | unknown_duty
  | duty_taken
  | second_duty_in_day
  | too_little_rest
  | too_much_weekly_driving
  // of a roster
  | no_driver
  | trips_not_covered
  // of a pick or a withdrawal
  | duty_has_begun

// `code` is for programs, and `message` is for people. Where a request is about several duties,
// `date` and `duty` say which is at fault, and `trips` lists any that lack a duty.
pub data Reason {
  code: Code,
  message: Text,
  date: Date? = none,
  duty: Text? = none,
  trips: List<Text>? = none,
}

pub Reason is Json

pub fn about(duty: (Date, Text), reasons: [Reason]) -> List<Reason> {
  reasons.map(reason => Reason { ..reason, date: duty.0, duty: duty.1 })
}

pub const most_listed = 50_000

// The reasons that one reply gives.
pub type Listed = List<Reason> where it.size <= most_listed

data Rejection is Json { error: Text = "rejected", message: Text, reasons: Listed }

// The 422 response for a request that's well formed, but breaks the operator's rules.
pub fn reject(message: Str, take reasons: List<Reason>) -> http.Response {
  http.json(422, json.encode(Rejection { message, reasons }))
}
