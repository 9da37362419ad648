// Finds the shifts that count toward a driver's rest and weekly driving.
part of state

// A driver's shifts in this week, and any that are near enough to affect their rest in it. Their
// records count too. `nearby_shifts_decide_rest` proves that five days is far enough.
pub fn State.shifts_around(
  self,
  driver: Str,
  week: Date,
  left_out: [DayKey],
  local: Zone,
) -> List<Shift> {
  claim roster_spec.are_shifts_around(self, driver, week, left_out, result, local)
  claim shifts.driving_in(result, week) == roster_spec.weekly_driving(self, driver, week, left_out)

  nearby = @counted_keys(driver, calendar.days_after(week, -5), calendar.days_after(week, 6 + 5))
  keys = nearby.filter(key => not left_out.has(key))
  proof roster_lemmas.adds_up_to_weekly_driving(self, driver, week, left_out, keys)
  held = keys.map(key => @counted_shift(driver, key, local))
  proof roster_lemmas.shifts_add_up(self, driver, week, keys, held, local)
  held
}

// The duties of these dates that count as a driver's.
fn State.counted_keys(self, driver: Str, first: Date, last: Date) -> List<DayKey> {
  claim every key: DayKey {
    result.has(key)
      == (roster_spec.has_or_had(self, driver, key)
        and first.day_number() <= key.0.day_number() <= last.day_number())
  }

  claim result.all_distinct(key => key)

  var found = @duties_of(driver, first, last)
  spec held = found
  recorded = @duties_recorded_for(driver, first, last)
  for at, key in recorded {
    invariant every each: DayKey {
      found.has(each) == (held.has(each) or recorded[..at].has(each))
    }

    found.push_unique(key)
  }

  found
}

fn State.counted_shift(self, driver: Str, key: DayKey, local: Zone) -> Shift {
  claim result.key() == key
  claim roster_spec.counted(self, driver, key) is some(counted) and result.places(counted, local)

  duty = if @is_driver_of(driver, key) {
    @assigned_duty(key)
  } else {
    @records.get(record_key(key, driver)) else panic("the driver has the duty, or a record of it")
  }

  Shift.of(key.0, key.1, duty, local)
}
