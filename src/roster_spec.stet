// What the law and NOTES.md ask of a roster, in the terms that the claims of the state, the routes
// and the bids share. None of this runs. It reads the tables row by row, and uses no index.
import time { Date }
import tzdata
import zone { Zone }
import ./coverage
import ./duties { Duty }
import ./duty_spec
import ./shifts { Shift, day_origin, is_within_a_day_of_utc, real_end, real_start }
import ./state { DayKey, RecordKey, State, WorkRules, current }

// The rules as the administrator last supplied them.
pub spec fn rules_of(state: State) -> WorkRules? {
  law = try state.law.row(current)
  WorkRules { law, network: try state.network.row(current), local: try tzdata.load(law.time_zone) }
}

pub spec fn works(state: State, driver: Str, key: DayKey) -> Bool {
  state.assignments.row(key) is some(assignment) and assignment.driver == driver
}

// The duty as it stood when this driver was taken off it. This spells out the key, so that a slip
// in `record_key` can't change the code and its claims together.
pub spec fn record_of(state: State, driver: Str, key: DayKey) -> Duty? {
  state.records.row((key.0, key.1, driver))
}

pub spec fn has_or_had(state: State, driver: Str, key: DayKey) -> Bool {
  works(state, driver, key) or record_of(state, driver, key) is not none
}

// What counts toward a driver's rest and driving, under that date and name.
pub spec fn counted(state: State, driver: Str, key: DayKey) -> Duty? {
  if works(state, driver, key) { state.duties.row(key) } else { record_of(state, driver, key) }
}

// Whether she has a record under this duty's date and name that's of other work: one whose first
// departure isn't the duty's.
pub spec fn has_other_record(state: State, driver: Str, key: DayKey) -> Bool {
  record_of(state, driver, key) is some(record)
    and state.duties.row(key) is some(duty)
    and duty_spec.start(record.pieces[0]) != duty_spec.start(duty.pieces[0])
}

pub spec fn is_active(state: State, driver: Str) -> Bool {
  state.drivers.row(driver) is some(found) and found.is_active
}

// Whether the duty exists, and these rules allow it.
pub spec fn is_allowed(state: State, key: DayKey, rules: WorkRules) -> Bool {
  state.duties.row(key) is some(duty)
    and duty_spec.is_workable(duty.pieces, rules.law, rules.network)
}

// ## What every change has to do

// Whoever has been given a duty may work it, with all else that they have after the change. It
// takes the place of no other work that they had begun.
pub spec fn gives_duties_lawfully(before: State, after: State) -> Bool {
  every key: DayKey {
    if after.assignments.row(key) is some(given) and not works(before, given.driver, key) {
      rules_of(after) is some(rules)
        and if is_within_a_day_of_utc(rules.local) {
          may_work(after, given.driver, key, rules)
            and not has_other_record(before, given.driver, key)
        }
    }
  }
}

// No duty that has begun gets a driver during picking, which is the only time that one is picked.
pub spec fn picks_in_time(before: State, after: State, now: Moment) -> Bool {
  every key: DayKey {
    if after.assignments.row(key) is some(given)
        and not works(before, given.driver, key)
        and before.stages.row(key.0.monday()) is some(:picking(_)) {
      not has_begun(before, key, now)
    }
  }
}

pub spec fn finalizes_lawfully(before: State, after: State, now: Moment) -> Bool {
  every week: Date {
    if after.stages.row(week) is some(:final) and before.stages.row(week) is not some(:final) {
      rules_of(after) is some(rules)
        and if is_within_a_day_of_utc(rules.local) { may_finalize(after, week, rules, now) }
    }
  }
}

// Work that has begun loses its driver only by a change that's about that one duty. It still counts
// as hers, unless the duty is just left free, as for an absence. A rule can't see the request, so
// it's `take_off` that claims that only an absence does that.
pub spec fn remembers_work(before: State, after: State, now: Moment) -> Bool {
  every key: DayKey {
    if work_has_begun(before, key, now)
        and before.assignments.row(key) is some(was)
        and not works(after, was.driver, key) {
      after.assignments.differs_only_at(before.assignments, key)
        and identical(after.stages, before.stages)
        and (identical(counted(after, was.driver, key), before.duties.row(key))
          or after.assignments.row(key) is none)
    }
  }
}

// Whether the duty's first departure has come.
pub spec fn has_begun(state: State, key: DayKey, now: Moment) -> Bool {
  state.duties.row(key) is some(duty)
    and rules_of(state) is some(rules)
    and real_start(key.0, duty, rules.local) * 60 <= now.seconds()
}

pub spec fn work_has_begun(state: State, key: DayKey, now: Moment) -> Bool {
  state.assignments.row(key) is not none and has_begun(state, key, now)
}

// Whether nobody has started work in this week, whether or not they still have the duty.
pub spec fn is_unworked(state: State, week: Date, now: Moment) -> Bool {
  (every key: DayKey {
    not (key.0.monday() == week and work_has_begun(state, key, now))
  }) and every key: RecordKey { key.0.monday() != week or state.records.row(key) is none }
}

// Whether some trip of this week, in a duty or not, leaves in at most 24 hours or has already left.
pub spec fn may_close_picking(state: State, week: Date, now: Moment) -> Bool {
  any key: DayKey {
    key.0.monday() == week and leaves_within_a_day(state, key, now)
  }
}

// The same, for the trips of one block.
pub spec fn leaves_within_a_day(state: State, key: DayKey, now: Moment) -> Bool {
  state.blocks.row(key) is some(block)
    and rules_of(state) is some(rules)
    and any trip in block.trips {
      (day_origin(key.0, rules.local) + trip.departs.minutes) * 60 - now.seconds() <= 86_400
    }
}

// ## Giving out duties

// Whether a driver may be given all of these duties, which are in that week. They're judged without
// the driver's records of them. A record of other work rules one out, as a second duty on its date.
pub spec fn may_take(
  state: State,
  driver: Str,
  week: Date,
  wanted: [DayKey],
  rules: WorkRules,
) -> Bool {
  is_active(state, driver)
    and (every key in wanted { not has_other_record(state, driver, key) })
    and (every at in 0..wanted.size {
      may_add(state, driver, wanted[..at], wanted[at], wanted, rules)
    })
    and (wanted.is_empty()
      or weekly_driving(state, driver, week, wanted)
          + wanted.sum(key => driving_in(state, week, key))
        <= rules.law.max_weekly_driving_minutes)
}

// Whether they may have this duty as well as the `earlier` ones, but for their weekly driving.
pub spec fn may_add(
  state: State,
  driver: Str,
  earlier: [DayKey],
  key: DayKey,
  left_out: [DayKey],
  rules: WorkRules,
) -> Bool {
  is_allowed(state, key, rules)
    and state.assignments.row(key) is none
    and keeps_rest(state, driver, key, left_out, rules)
    and every other in earlier {
      leave_rest(state, key, other.0, state.duties.row(other), rules)
    }
}

// ## Finalizing

pub spec fn may_finalize(state: State, week: Date, rules: WorkRules, now: Moment) -> Bool {
  (every date: Date {
    if date.monday() == week { is_covered(state, date) }
  }) and every driver: Text { may_work_week(state, driver, week, rules, now) }
}

// Whether each of a date's duties has a driver, and each of its trips has exactly one.
pub spec fn is_covered(state: State, date: Date) -> Bool {
  (every key: DayKey {
    if key.0 == date and state.duties.row(key) is not none {
      state.assignments.row(key) is not none
    }
  })
    and every key: DayKey {
      if key.0 == date and state.blocks.row(key) is some(block) {
        every trip in block.trips { drivers_of(state, date, trip.id) == 1 }
      }
    }
}

pub spec fn drivers_of(state: State, date: Date, trip: Text) -> Int {
  state.duties.contents().keys().sum(key => times_driven(state, key, date, trip))
}

// How many times a duty's driver works this trip of that date.
pub spec fn times_driven(state: State, key: DayKey, date: Date, trip: Text) -> Int {
  duty = state.duties.row(key) else return 0
  if key.0 == date and state.assignments.row(key) is not none {
    coverage.times_in(duty, trip)
  } else {
    0
  }
}

// Whether the driver may work each of their duties of this week that isn't over yet.
pub spec fn may_work_week(
  state: State,
  driver: Str,
  week: Date,
  rules: WorkRules,
  now: Moment,
) -> Bool {
  every key: DayKey {
    if works(state, driver, key)
        and key.0.monday() == week
        and not is_over(state, key, rules.local, now) {
      may_work(state, driver, key, rules)
    }
  }
}

// Whether a driver may work a duty that they already have.
pub spec fn may_work(state: State, driver: Str, key: DayKey, rules: WorkRules) -> Bool {
  is_active(state, driver)
    and is_allowed(state, key, rules)
    and keeps_rest(state, driver, key, [], rules)
    and weekly_driving(state, driver, key.0.monday(), []) <= rules.law.max_weekly_driving_minutes
}

pub spec fn is_over(state: State, key: DayKey, local: Zone, now: Moment) -> Bool {
  state.duties.row(key) is some(duty) and real_end(key.0, duty, local) * 60 <= now.seconds()
}

// ## Rest

// Whether one driver would have the full rest between a stored duty and the `other` of that date,
// whichever comes first.
pub spec fn leave_rest(
  state: State,
  key: DayKey,
  date: Date,
  other: Duty?,
  rules: WorkRules,
) -> Bool {
  a = state.duties.row(key) else return true
  b = other else return true
  (rest, local) = (rules.law.min_rest_minutes, rules.local)
  key.0 != date
    and (real_end(key.0, a, local) + rest <= real_start(date, b, local)
      or real_end(date, b, local) + rest <= real_start(key.0, a, local))
}

// The same, between this duty and every other that counts as the driver's, on any date at all.
pub spec fn keeps_rest(
  state: State,
  driver: Str,
  key: DayKey,
  left_out: [DayKey],
  rules: WorkRules,
) -> Bool {
  every other: DayKey {
    if other != key and not left_out.has(other) {
      leave_rest(state, key, other.0, counted(state, driver, other), rules)
    }
  }
}

// ## Weekly driving

// What a stored duty adds to a week's driving.
pub spec fn driving_in(state: State, week: Date, key: DayKey) -> Int {
  duty = state.duties.row(key) else return 0
  if key.0.monday() == week { duty_spec.driving(duty.pieces) } else { 0 }
}

// The same, for what counts as this driver's.
pub spec fn counted_driving(state: State, driver: Str, week: Date, key: DayKey) -> Int {
  duty = counted(state, driver, key) else return 0
  if key.0.monday() == week { duty_spec.driving(duty.pieces) } else { 0 }
}

// The duties that have a driver or a record, once each.
pub spec fn worked_duties(state: State) -> [DayKey] {
  claim result.all_distinct(key => key)
  claim every driver: Text {
    every key: DayKey {
      if has_or_had(state, driver, key) { result.has(key) }
    }
  }

  recorded = state.records.contents().keys().map(key => (key.0, key.1))
  once_each(state.assignments.contents().keys() + recorded)
}

spec fn once_each(keys: [DayKey]) -> [DayKey] {
  claim result.all_distinct(key => key)
  claim every key: DayKey { result.has(key) == keys.has(key) }

  last = keys.last() else return []
  earlier = once_each(keys[..keys.size - 1])
  if earlier.has(last) { earlier } else { earlier + [last] }
}

pub spec fn weekly_driving(state: State, driver: Str, week: Date, left_out: [DayKey]) -> Int {
  worked_duties(state)
    .sum(key => if left_out.has(key) { 0 } else { counted_driving(state, driver, week, key) })
}

// ## The shifts that the code compares

// Whether this is a stored duty, at its real times.
pub spec fn is_placed(state: State, shift: Shift, local: Zone) -> Bool {
  state.duties.row(shift.key()) is some(duty) and shift.places(duty, local)
}

// Whether these are the shifts that count as the driver's, once each, with none missing within five
// days of the week but those that are left out.
pub spec fn are_shifts_around(
  state: State,
  driver: Str,
  week: Date,
  left_out: [DayKey],
  held: [Shift],
  local: Zone,
) -> Bool {
  held.all_distinct(shift => shift.key())
    and (every shift in held {
      not left_out.has(shift.key())
        and counted(state, driver, shift.key()) is some(duty)
        and shift.places(duty, local)
    })
    and every key: DayKey {
      if has_or_had(state, driver, key)
          and not left_out.has(key)
          and -5 <= key.0.day_number() - week.day_number() <= 11 {
        any shift in held { shift.key() == key }
      }
    }
}
