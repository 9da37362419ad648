// Finds the duties of a date, a week or a driver. Each claim says that a lookup misses no row, so
// that the proofs of its callers needn't know the indexes.
part of state

fn State.duties_on(self, date: Date) -> List<DayKey> {
  claim every key: DayKey {
    result.has(key) == (key.0 == date and @duties.row(key) is not none)
  }

  claim result.all_distinct(key => key)

  @duties.all().under(date).keys()
}

pub fn State.assigned_duty(self, key: DayKey) -> Duty {
  @duties.get(key) else panic("a duty that has a driver can't be deleted")
}

// The duties of this week that have drivers.
pub fn State.assigned_duties(self, week: Monday) -> List<DayKey> {
  claim every key: DayKey {
    result.has(key) == (key.0.monday() == week and @assignments.row(key) is not none)
  }

  calendar.days_of(week).flat_map(date => @assigned_on(date))
}

fn State.assigned_on(self, date: Date) -> List<DayKey> {
  claim every key: DayKey {
    result.has(key) == (key.0 == date and @assignments.row(key) is not none)
  }

  @assignments.all().under(date).keys()
}

pub fn State.duties_of(self, driver: Str, first: Date, last: Date) -> List<DayKey> {
  claim every key: DayKey {
    result.has(key)
      == (roster_spec.works(self, driver, key)
        and first.day_number() <= key.0.day_number() <= last.day_number())
  }

  claim result.all_distinct(key => key)

  keys = @assignments
    .all_by(it => it.driver_day)
    .from((driver, first.day_number()))
    .through((driver, last.day_number()))
    .keys()
  prove every key in keys {
    roster_spec.works(self, driver, key)
      and first.day_number() <= key.0.day_number() <= last.day_number()
  }

  prove every key: DayKey {
    if roster_spec.works(self, driver, key)
        and first.day_number() <= key.0.day_number() <= last.day_number() {
      keys.has(key)
    }
  }

  // A proof doesn't know that this index gives each row only once.
  var found = List<DayKey>()
  for key in keys { found.push_unique(key) }
  found
}
