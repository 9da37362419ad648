// Why something was rejected. A client is told every reason at once, up to a limit, so that it can
// mend them all.
import json { Json }
import time { Date }
import server/http

pub type Code =
  // of a block
  | repeated_trip
  | trips_overlap
  | trips_do_not_connect
  | not_a_relief_point
  | bad_cut
  // of a duty
  | unknown_piece
  | piece_in_use
  | pieces_overlap
  | no_travel_time
  | cannot_reach_bus
  | too_long_without_break
  | too_little_break_time
  | too_much_daily_driving
  | duty_too_long
  // of giving a duty to a driver
  | not_an_active_driver
  | unknown_duty
  | duty_taken
  | second_duty_in_day
  | too_little_rest
  | too_much_weekly_driving
  // of a roster
  | no_driver
  | trips_not_covered
  // of a pick or a withdrawal
  | duty_has_begun

// `code` is for programs, and `message` is for people. Where a request is about several duties,
// `date` and `duty` say which is at fault, and `trips` lists any that lack a duty.
pub data Reason {
  code: Code,
  message: Text,
  date: Date? = none,
  duty: Text? = none,
  trips: List<Text>? = none,
}

pub Reason is Json

pub fn about(duty: (Date, Text), reasons: [Reason]) -> List<Reason> {
  reasons.map(reason => Reason { ..reason, date: duty.0, duty: duty.1 })
}

const most_listed = 50_000

// For a route that judges a whole day or week. Its longest reply is about 200 MB, and the text may
// take twice that as it grows.
pub const request_memory = 512 << 20

// The reasons that one reply gives.
pub type Listed = List<Reason> where it.size <= most_listed

// Returns each item's reasons in turn, but a week's may not fit in memory. So this stops at one
// more than a reply lists, which shows that there are more.
pub fn gather<T>(items: [T], reasons_for: fn(T) -> List<Reason>) -> List<Reason> {
  claim result.is_empty() == every item in items { reasons_for(item).is_empty() }

  var found = List<Reason>()
  for item in items {
    if found.size > most_listed { break }
    found.append(reasons_for(item))
  }

  found.truncate(most_listed + 1)
  found
}

// Returns the reasons that a reply lists, and its `more`, which is left out if that's all of them.
pub fn shorten(take reasons: List<Reason>) -> (Listed, Bool?) {
  claim result.0 == (old reasons).first_items(50_000)
  claim result.1 == if (old reasons).size > 50_000 { some(true) } else { none }

  if reasons.size <= most_listed { return (reasons, none) }
  reasons.truncate(most_listed)
  (reasons, true)
}

data Rejection is Json { error: Text = "rejected", message: Text, reasons: Listed, more: Bool? }

// The 422 response for a request that's well formed, but breaks the operator's rules.
pub fn reject(message: Str, take found: List<Reason>) -> http.Response {
  (reasons, more) = shorten(found)
  http.json(422, json.encode(Rejection { message, reasons, more }))
}
