// What the law asks of a roster, for the claims in roster.stet. None of this runs. It reads the
// tables row by row, and uses no index.
import time { Date }
import zone { Zone }
import ./duty_spec
import ./shifts { Shift, real_end, real_start }
import ./state { DayKey, State, WorkRules }

pub spec fn works(state: State, driver: Str, key: DayKey) -> Bool {
  state.assignments.row(key) is some(assignment) and assignment.driver == driver
}

// ## Rest

// Whether one driver would have the full rest between these two duties, whichever comes first.
pub spec fn leave_rest(state: State, a: DayKey, b: DayKey, rules: WorkRules) -> Bool {
  duty_a = state.duties.row(a) else return true
  duty_b = state.duties.row(b) else return true
  (rest, local) = (rules.law.min_rest_minutes, rules.local)
  a.0 != b.0
    and (real_end(a.0, duty_a, local) + rest <= real_start(b.0, duty_b, local)
      or real_end(b.0, duty_b, local) + rest <= real_start(a.0, duty_a, local))
}

// The same, between this duty and every other that the driver has, on any date at all.
pub spec fn keeps_rest(state: State, driver: Str, key: DayKey, rules: WorkRules) -> Bool {
  every other: DayKey {
    if other != key and works(state, driver, other) { leave_rest(state, key, other, rules) }
  }
}

// ## Weekly driving

// What a duty adds to a week's driving.
pub spec fn driving_in(state: State, week: Date, key: DayKey) -> Int {
  duty = state.duties.row(key) else return 0
  if key.0.monday() == week { duty_spec.driving(duty.pieces) } else { 0 }
}

pub spec fn weekly_driving(state: State, driver: Str, week: Date) -> Int {
  state.assignments.contents()
    .keys()
    .sum(key => if works(state, driver, key) { driving_in(state, week, key) } else { 0 })
}

// ## The shifts that the code compares

// Whether this is a stored duty, at its real times.
pub spec fn is_placed(state: State, shift: Shift, local: Zone) -> Bool {
  state.duties.row(shift.key()) is some(duty) and shift.places(duty, local)
}

// Whether these are the driver's own shifts, once each, with none missing within five days of the
// week.
pub spec fn are_shifts_around(
  state: State,
  driver: Str,
  week: Date,
  held: [Shift],
  local: Zone,
) -> Bool {
  held.all_distinct(shift => shift.key())
    and (every shift in held {
      works(state, driver, shift.key()) and is_placed(state, shift, local)
    })
    and every key: DayKey {
      if works(state, driver, key) and -5 <= key.0.day_number() - week.day_number() <= 11 {
        any shift in held { shift.key() == key }
      }
    }
}
