// Picks, assignments and bids all gather a driver's shifts, and then fit duties in beside them, one
// at a time. This proves that doing so decides `roster_spec.may_take`, so that their loops needn't
// know about drivers or records. None of this runs.
import time { Date }
import zone { Zone }
import ./roster_spec {
  are_shifts_around, driving_in, has_or_had, has_other_record, is_active, is_allowed, is_placed,
  keeps_rest, leave_rest, may_take, weekly_driving,
}
import ./shifts { Shift, is_within_a_day_of_utc, real_end, real_start }
import ./state { DayKey, State, WorkRules }

// Whether someone who has the shifts `held` could work all of these duties of that week too.
pub spec fn all_fit(
  state: State,
  held: [Shift],
  week: Date,
  wanted: [DayKey],
  rules: WorkRules,
) -> Bool {
  (every at in 0..wanted.size { fits(state, held, wanted[..at], wanted[at], rules) })
    and (wanted.is_empty()
      or shifts.driving_in(held, week) + wanted.sum(key => driving_in(state, week, key))
        <= rules.law.max_weekly_driving_minutes)
}

// Whether this duty fits beside those shifts and the `earlier` duties, but for weekly driving.
pub spec fn fits(
  state: State,
  held: [Shift],
  earlier: [DayKey],
  key: DayKey,
  rules: WorkRules,
) -> Bool {
  is_allowed(state, key, rules)
    and state.assignments.row(key) is none
    and (every shift in held { is_apart(state, key, shift, rules) })
    and every other in earlier {
      leave_rest(state, key, other.0, state.duties.row(other), rules)
    }
}

spec fn is_apart(state: State, key: DayKey, shift: Shift, rules: WorkRules) -> Bool {
  duty = state.duties.row(key) else return true
  key.0 != shift.date
    and (real_end(key.0, duty, rules.local) + rules.law.min_rest_minutes <= shift.start
      or shift.end + rules.law.min_rest_minutes <= real_start(key.0, duty, rules.local))
}

// Whether `held` is the shifts that she had at `first`, and then those of the duties `taken`.
pub spec fn extends(
  state: State,
  held: [Shift],
  first: [Shift],
  week: Date,
  taken: [DayKey],
  local: Zone,
) -> Bool {
  held.size == first.size + taken.size
    and (every at, shift in first { held[at] == shift })
    and (every at, key in taken {
      held[first.size + at].key() == key and is_placed(state, held[first.size + at], local)
    })
    and shifts.driving_in(held, week)
      == shifts.driving_in(first, week) + taken.sum(key => driving_in(state, week, key))
}

pub proof fn one_more(
  state: State,
  held: [Shift],
  week: Date,
  taken: [DayKey],
  key: DayKey,
  rules: WorkRules,
) {
  claim all_fit(state, held, week, taken + [key], rules)
    == (all_fit(state, held, week, taken, rules)
      and fits(state, held, taken, key, rules)
      and shifts.driving_in(held, week)
          + taken.sum(each => driving_in(state, week, each))
          + driving_in(state, week, key)
        <= rules.law.max_weekly_driving_minutes)
}

// The same, for code that has compared shifts.
pub proof fn one_more_shift(
  state: State,
  held: [Shift],
  first: [Shift],
  week: Date,
  taken: [DayKey],
  shift: Shift,
  rules: WorkRules,
) {
  require extends(state, held, first, week, taken, rules.local)
  require all_fit(state, first, week, taken, rules)
  require is_placed(state, shift, rules.local), shift.date.monday() == week
  require is_allowed(state, shift.key(), rules), state.assignments.row(shift.key()) is none
  require every other in held { shifts.are_apart(shift, other, rules.law) }
  require shift.driving_minutes + shifts.driving_in(held, week)
    <= rules.law.max_weekly_driving_minutes
  claim all_fit(state, first, week, taken + [shift.key()], rules)
}

// Whether an active driver's shifts were gathered for these duties, as `State.shifts_around` does.
spec fn were_gathered(
  state: State,
  driver: Str,
  week: Date,
  wanted: [DayKey],
  left_out: [DayKey],
  held: [Shift],
  local: Zone,
) -> Bool {
  is_active(state, driver)
    and (every key in wanted { key.0.monday() == week })
    and are_shifts_around(state, driver, week, left_out, held, local)
    and shifts.driving_in(held, week) == weekly_driving(state, driver, week, left_out)
}

// A pick or an assignment leaves out the records that it would replace.
pub proof fn decides_giving(
  state: State,
  driver: Str,
  week: Date,
  wanted: [DayKey],
  left_out: [DayKey],
  held: [Shift],
  rules: WorkRules,
) {
  require were_gathered(state, driver, week, wanted, left_out, held, rules.local)
  require every key: DayKey {
    left_out.has(key) == (wanted.has(key) and not has_other_record(state, driver, key))
  }

  claim if all_fit(state, held, week, wanted, rules) {
    every key in wanted { not has_other_record(state, driver, key) }
  }

  claim if is_within_a_day_of_utc(rules.local) {
    all_fit(state, held, week, wanted, rules) == may_take(state, driver, week, wanted, rules)
  }

  if is_within_a_day_of_utc(rules.local)
      and every key in wanted { not has_other_record(state, driver, key) } {
    agrees_with_may_take(state, driver, week, wanted, left_out, held, rules)
  }
}

// A bid leaves out nothing, since it gathers her shifts before it knows what it will find. So a
// duty that fits is one that she has no record of, and there was nothing to leave out.
pub proof fn suffices_for_a_bid(
  state: State,
  driver: Str,
  week: Date,
  found: [DayKey],
  held: [Shift],
  rules: WorkRules,
) {
  require were_gathered(state, driver, week, found, [], held, rules.local)
  require all_fit(state, held, week, found, rules)
  claim if is_within_a_day_of_utc(rules.local) { may_take(state, driver, week, found, rules) }

  prove every key in found { not has_or_had(state, driver, key) }

  if is_within_a_day_of_utc(rules.local) {
    agrees_with_may_take(state, driver, week, found, [], held, rules)
  }
}

proof fn agrees_with_may_take(
  state: State,
  driver: Str,
  week: Date,
  wanted: [DayKey],
  left_out: [DayKey],
  held: [Shift],
  rules: WorkRules,
) {
  require is_within_a_day_of_utc(rules.local)
  require were_gathered(state, driver, week, wanted, left_out, held, rules.local)
  require every key in wanted { not has_other_record(state, driver, key) }
  require every key: DayKey {
    if has_or_had(state, driver, key) { left_out.has(key) == wanted.has(key) }
  }

  claim all_fit(state, held, week, wanted, rules) == may_take(state, driver, week, wanted, rules)

  prove weekly_driving(state, driver, week, wanted) == weekly_driving(state, driver, week, left_out)
  prove every key in wanted {
    keeps_rest(state, driver, key, wanted, rules)
      == every shift in held { is_apart(state, key, shift, rules) }
  }
}
