import ./duties { Duty }
import ./law { Law }
import ./network { Name }
import ./samples { clock, usual_law, usual_network }
import ./seniority { Driver }
import ./state { current }
import ./weeks { Assignment }

// The clocks go forward early on this week's Sunday.
const monday: Monday = Date { year: 2027, month: 3, day: 22 }

fn day(number: Int) -> calendar.ServiceDate { monday.with_day(number) }

// Ann is the only driver. Each duty is written as "22 dawn 05:00 09:00", with its day of March.
fn state_with(limits: Law, lines: [Str]) -> State {
  var state = State {}
  state.law.put(current, limits)
  state.network.put(current, Frozen.of(usual_network()))
  state.drivers.put("ann", Driver { name: "ann", badge: 1, serving_since: monday })
  for line in lines {
    [number, name, starts, ends] = line.words().list() else panic("that isn't a duty")
    date = day(number.to_int() else panic("that isn't a day"))
    piece = samples.piece("{name} depot {starts} depot {ends}")
    state.duties.put((date, name), Duty { pieces: [piece] })
  }

  state
}

// The names of the duties that Ann's bid finds, with spaces between them.
fn found(
  state: State,
  choices: bids.Choices,
  now: Moment = Moment.epoch(),
  most: bids.DutyCount = 7,
) -> Text {
  (rules, bid) = (state.work_rules(), Bid { choices, min_duties: 0, max_duties: most })
  keys = Offers.of(state, monday, rules, now).find(state, monday, "ann", bid, rules)
  keys.map(key => key.1).join(" ")
}

fn on(number: Int, name: Name? = none) -> Choice { Choice { date: day(number), name } }

test "a choice finds the earliest duty that meets all that it gives, and then the first by name" {
  state = state_with(usual_law(), ["22 z 05:59 10:01", "22 b 06:00 09:00", "22 a 06:00 10:00"])
  expect found(state, [on(22)]) == "z"
  expect found(state, [Choice { ..on(22), starts_from: clock("06:00") }]) == "a"
  expect found(state, [Choice { ..on(22), starts_from: clock("06:01") }]) == ""
  expect found(state, [Choice { ..on(22), ends_by: clock("10:00") }]) == "a"
  expect found(state, [Choice { ..on(22), ends_by: clock("09:59") }]) == "b"
  expect found(state, [on(22, "b")]) == "b"
  expect found(state, [Choice { ..on(22, "a"), ends_by: clock("09:59") }]) == ""
  expect found(state, [on(23)]) == ""
}

test "choices are tried in order, each for one duty, until there are enough" {
  state = state_with(usual_law(), ["22 a 01:00 02:00", "22 b 20:00 21:00", "24 c 06:00 10:00"])
  choices: bids.Choices = [on(24), on(24), on(22), on(22, "b")]
  expect [0, 1, 7].map(most => found(state, choices, most: most)) == ["", "c", "c a"]
}

test "a duty that's taken, has begun or is now forbidden is passed over" {
  var state = state_with(Law { ..usual_law(), max_duty_minutes: 239 }, [
    "22 begun 05:00 06:00",
    "22 taken 06:00 07:00",
    "22 long 07:00 11:00",
    "22 free 08:00 09:00",
  ])
  state.assignments.put((monday, "taken"), Assignment { driver: "bob", source: :picked })
  expect found(state, [on(22)], monday.start_of_day() + 5h - 1s) == "begun"
  expect found(state, [on(22)], monday.start_of_day() + 5h) == "free"
}

test "rest goes by real time, and a choice by the timetable's" {
  state = state_with(usual_law(), [
    "27 evening 18:00 22:00",
    "28 too-soon 09:59 12:00",
    "28 rested 10:00 12:00",
  ])
  expect found(state, [on(27), on(28)]) == "evening rested"
  expect found(state, [Choice { ..on(28), starts_from: clock("09:59") }, on(27)]) == "too-soon"
}

test "a record in the week before counts, and so does a duty in the week after" {
  var state = state_with(usual_law(), [
    "21 owl 22:00 26:00",
    "22 lark 12:59 16:00",
    "22 rested 13:00 16:00",
    "28 late 16:00 20:00",
    "29 dawn 05:00 09:00",
  ])
  state.records.put((day(21), "owl", "ann"), state.assigned_duty((day(21), "owl")))
  state.assignments.put((day(29), "dawn"), Assignment { driver: "ann", source: :picked })
  expect found(state, [on(22), on(28)]) == "rested"
}

test "a duty that's removed is no longer found, but its namesake on another date is" {
  state = state_with(usual_law(), ["22 a 06:00 10:00", "23 a 06:00 10:00"])
  rules = state.work_rules()
  var offers = Offers.of(state, monday, rules, Moment.epoch())
  offers.remove([(monday, "a")])
  bid = Bid { choices: [on(22), on(23)], min_duties: 0, max_duties: 7 }
  expect offers.find(state, monday, "ann", bid, rules) == [(day(23), "a")]
}
