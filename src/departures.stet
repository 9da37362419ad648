// What depends on a first departure: whether a duty can still be picked, whether a week can still
// be withdrawn, and whether its picking can be closed yet.
part of state

// Whether there's such a duty, and its first departure has come.
pub fn State.has_begun(self, key: DayKey, local: Zone, now: Moment) -> Bool {
  claim if roster_spec.rules_of(self) is some(rules) and identical(rules.local, local) {
    result == roster_spec.has_begun(self, key, now)
  }

  @duties.get(key) is some(duty) and Shift.of(key.0, key.1, duty, local).has_begun(now)
}

// Returns a reason for each of these duties that's free, but has begun.
pub fn State.too_late_to_pick(self, wanted: [DayKey], local: Zone, now: Moment) -> List<Reason> {
  claim if roster_spec.rules_of(self) is some(rules) and identical(rules.local, local) {
    result.is_empty() == every key in wanted {
      @assignments.row(key) is not none or not roster_spec.has_begun(self, key, now)
    }
  }

  begun = wanted.filter(key => not @assignments.has(key) and @has_begun(key, local, now))
  begun_reasons(begun, "its first departure has come")
}

// Returns a reason for each duty that a driver has started, whether or not they still have it.
// Their rest and weekly driving depend on those, so the week can't be withdrawn.
pub fn State.work_begun(self, week: Monday, now: Moment) -> List<Reason> {
  claim succeeds == (roster_spec.rules_of(self) is not none)
  claim if succeeds {
    result.is_empty() == roster_spec.is_unworked(self, week, now)
  }

  local = @work_rules().local
  held = @assigned_duties(week).filter(key => @has_begun(key, local, now))
  prove held.is_empty() == every key: DayKey {
    not (key.0.monday() == week and roster_spec.work_has_begun(self, key, now))
  }

  recorded = calendar.days_of(week).flat_map(date => @duties_with_records(date))
  prove recorded.is_empty()
    == every key: RecordKey { key.0.monday() != week or @records.row(key) is none }

  begun_reasons(held + recorded, "its driver has started it")
}

// Names each of these duties once, in order.
fn begun_reasons(keys: [DayKey], message: Str) -> List<Reason> {
  claim result.is_empty() == keys.is_empty()

  Set.of(keys)
    .keys()
    .sorted()
    .map(key => Reason { code: :duty_has_begun, message, date: key.0, duty: key.1 })
}

// Whether the week's earliest departure is at most 24 hours away. That needn't be on its first date
// with a trip, since Monday's 26:00 comes after Tuesday's 01:00.
pub fn State.may_close_picking(self, week: Date, now: Moment) -> Bool {
  claim if week.weekday() == 1 and roster_spec.rules_of(self) is not none {
    result == roster_spec.may_close_picking(self, week, now)
  }

  calendar.days_of(week).any(date => @has_trip_within_a_day(date, now))
}

fn State.has_trip_within_a_day(self, date: Date, now: Moment) -> Bool {
  claim if roster_spec.rules_of(self) is not none {
    result == any key: DayKey {
      key.0 == date and roster_spec.leaves_within_a_day(self, key, now)
    }
  }

  local = @law.get(current)?.local_zone() else return false
  keys = @blocks.all().under(date).keys()
  prove every key: DayKey {
    keys.has(key) == (key.0 == date and @blocks.row(key) is not none)
  }

  keys.any(key => @leaves_within_a_day(key, local, now))
}

fn State.leaves_within_a_day(self, key: DayKey, local: Zone, now: Moment) -> Bool {
  claim if roster_spec.rules_of(self) is some(rules) and identical(rules.local, local) {
    result == roster_spec.leaves_within_a_day(self, key, now)
  }

  day_before = shifts.day_origin(key.0, local) - 24 * 60
  @blocks.get(key) is some(block)
    and block.trips.any(trip => (day_before + trip.departs.minutes) * 60 <= now.seconds())
}
