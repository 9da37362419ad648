// What stands in the way of a week's roster, under today's rules.
part of state

// Duties were workable when they were saved, but the rules may have changed since.
pub fn State.unworkable_duties(self, week: Date) -> List<Reason> {
  rules = @work_rules()
  var found = List<Reason>()
  for date in calendar.days_of(week) {
    for row in @duties.all().under(date) {
      found.append(reasons.about(row.key(), row.value().problems(rules.law, rules.network)))
    }
  }

  found
}

pub fn State.duties_of(self, driver: Str, first: Date, last: Date) -> List<DayKey> {
  claim every key: DayKey {
    result.has(key)
      == (roster_spec.works(self, driver, key)
        and first.day_number() <= key.0.day_number() <= last.day_number())
  }

  claim result.all_distinct(key => key)

  keys = @assignments
    .all_by(it => it.driver_day)
    .from((driver, first.day_number()))
    .through((driver, last.day_number()))
    .keys()
  prove every key in keys {
    roster_spec.works(self, driver, key)
      and first.day_number() <= key.0.day_number() <= last.day_number()
  }

  prove every key: DayKey {
    if roster_spec.works(self, driver, key)
        and first.day_number() <= key.0.day_number() <= last.day_number() {
      keys.has(key)
    }
  }

  // The store doesn't promise that an index gives each row only once.
  var found = List<DayKey>()
  for key in keys { found.push_unique(key) }
  found
}

pub fn State.assigned_duty(self, key: DayKey) -> Duty {
  @duties.get(key) else panic("a duty that has a driver can't be deleted")
}

// A driver's shifts in this week, and any that are near enough to affect their rest in it.
// `nearby_shifts_decide_rest` proves that five days is far enough.
fn State.shifts_around(self, driver: Str, week: Date, local: Zone) -> List<Shift> {
  claim roster_spec.are_shifts_around(self, driver, week, result, local)
  claim shifts.driving_in(result, week) == roster_spec.weekly_driving(self, driver, week)

  keys = @duties_of(driver, calendar.days_after(week, -5), calendar.days_after(week, 6 + 5))
  proof roster_lemmas.adds_up_to_weekly_driving(self, driver, week, keys)
  keys.map(key => Shift.of(key.0, key.1, @assigned_duty(key), local))
}

// Returns every reason that this driver can't be given all of these duties of one week.
pub fn State.problems_giving(
  self,
  driver: Str,
  week: Date,
  wanted: [DayKey],
  rules: WorkRules,
) -> List<Reason> {
  claim if shifts.is_within_a_day_of_utc(rules.local)
      and every key in wanted { key.0.monday() == week } {
    result.is_empty() == roster_spec.may_take(self, driver, week, wanted, rules)
  }

  if not @is_active_driver(driver) {
    return [Reason { code: :not_an_active_driver, message: "no active driver has that id" }]
  }

  var found = List<Reason>(), held = @shifts_around(driver, week, rules.local)
  spec around = held
  spec applies = shifts.is_within_a_day_of_utc(rules.local)
    and every key in wanted { key.0.monday() == week }
  for at, key in wanted {
    invariant if applies {
      found.is_empty() == roster_spec.may_take(self, driver, week, wanted[..at], rules)
    }

    invariant if found.is_empty() {
      roster_lemmas.extends(self, held, around, wanted[..at], rules.local)
    }

    invariant if found.is_empty() {
      shifts.driving_in(held, week)
        == shifts.driving_in(around, week)
          + wanted[..at].sum(each => roster_spec.driving_in(self, week, each))
    }

    proof roster_lemmas.taking_one_more(self, driver, week, wanted, at, rules)
    duty = @duties.get(key) else {
      found.append(reasons.about(key, [
        Reason { code: :unknown_duty, message: "there's no such duty" },
      ]))
      continue
    }

    if @assignments.has(key) {
      found.append(reasons.about(key, [
        Reason { code: :duty_taken, message: "it already has a driver" },
      ]))
      continue
    }

    shift = Shift.of(key.0, key.1, duty, rules.local)
    proof {
      if applies and found.is_empty() {
        roster_lemmas.held_shifts_decide_rest(
          self,
          driver,
          shift,
          held,
          around,
          wanted[..at],
          rules,
        )
      }
    }

    found.append(
      reasons.about(key, duty.problems(rules.law, rules.network) + shift.problems(held, rules.law))
    )
    held.push(shift)
  }

  found
}

// The duties of this week that have drivers.
pub fn State.assigned_duties(self, week: Date) -> List<DayKey> {
  calendar.days_of(week).flat_map(date => @assignments.all().under(date).keys())
}

// Returns every reason that the week can't be finalized.
pub fn State.roster_problems(self, week: Date, now: Moment) -> List<Reason> {
  rules = @work_rules()
  var found = calendar.days_of(week).flat_map(date => @coverage_problems(date))
  for row in @drivers.all() { found.append(@driver_problems(row.key(), week, rules, now)) }
  found
}

fn State.coverage_problems(self, date: Date) -> List<Reason> {
  day = @duties.all().under(date).map(row => {
    coverage.Staffing {
      name: row.key().1,
      duty: row.value(),
      driver: @assignments.get(row.key())?.driver,
    }
  })

  coverage.problems(@blocks.all().under(date).values(), day)
    .map(reason => Reason { ..reason, date })
}

// Each duty was checked when it was given, but since then the rules may have changed or its driver
// may have left. One that's over is history, and mustn't keep the rest of its week from being
// mended.
fn State.driver_problems(
  self,
  driver: Str,
  week: Date,
  rules: WorkRules,
  now: Moment,
) -> List<Reason> {
  held = @shifts_around(driver, week, rules.local)
  var found = List<Reason>()
  for shift in held {
    if shift.date.monday() != week or shift.is_over(now) { continue }
    key: DayKey = (shift.date, shift.duty)
    var faults = @assigned_duty(key).problems(rules.law, rules.network)
      + shift.problems(held.filter(other => other.date != shift.date), rules.law)
    if not @is_active_driver(driver) {
      faults.push(Reason { code: :not_an_active_driver, message: "its driver is no longer active" })
    }

    found.append(reasons.about(key, faults))
  }

  found
}
