// What stands in the way of a week's roster, under today's rules.
part of state

// Duties were workable when they were saved, but the rules may have changed since.
pub fn State.unworkable_duties(self, week: Date) -> List<Reason> {
  rules = @work_rules()
  var found = List<Reason>()
  for date in calendar.days_of(week) {
    for row in @duties.all().under(date) {
      found.append(reasons.about(row.key(), row.value().problems(rules.law, rules.network)))
    }
  }

  found
}

pub fn State.duties_of(self, driver: Str, first: Date, last: Date) -> List<DayKey> {
  @assignments.all_by(it => it.driver_day).from((driver, first)).through((driver, last)).keys()
}

pub fn State.assigned_duty(self, key: DayKey) -> Duty {
  @duties.get(key) else panic("a duty that has a driver can't be deleted")
}

// A driver's shifts in this week, and any that are near enough to affect their rest in it. A duty
// ends within two days of its date, and a rest is at most two days, so five days is far enough.
fn State.shifts_around(self, driver: Str, week: Date, local: Zone) -> List<Shift> {
  keys = @duties_of(driver, calendar.days_after(week, -5), calendar.days_after(week, 6 + 5))
  keys.map(key => Shift.of(key.0, key.1, @assigned_duty(key), local))
}

// Returns every reason that this driver can't be given all of these duties of one week.
pub fn State.problems_giving(
  self,
  driver: Str,
  week: Date,
  wanted: [DayKey],
  rules: WorkRules,
) -> List<Reason> {
  if not @is_active_driver(driver) {
    return [Reason { code: :not_an_active_driver, message: "no active driver has that id" }]
  }

  var found = List<Reason>(), held = @shifts_around(driver, week, rules.local)
  for key in wanted {
    duty = @duties.get(key) else {
      found.append(reasons.about(key, [
        Reason { code: :unknown_duty, message: "there's no such duty" },
      ]))
      continue
    }

    if @assignments.has(key) {
      found.append(reasons.about(key, [
        Reason { code: :duty_taken, message: "it already has a driver" },
      ]))
      continue
    }

    shift = Shift.of(key.0, key.1, duty, rules.local)
    found.append(
      reasons.about(key, duty.problems(rules.law, rules.network) + shift.problems(held, rules.law))
    )
    held.push(shift)
  }

  found
}

// The duties of this week that have drivers.
pub fn State.assigned_duties(self, week: Date) -> List<DayKey> {
  calendar.days_of(week).flat_map(date => @assignments.all().under(date).keys())
}

// Returns every reason that the week can't be finalized.
pub fn State.roster_problems(self, week: Date, now: Moment) -> List<Reason> {
  rules = @work_rules()
  var found = calendar.days_of(week).flat_map(date => @coverage_problems(date))
  for row in @drivers.all() { found.append(@driver_problems(row.key(), week, rules, now)) }
  found
}

fn State.coverage_problems(self, date: Date) -> List<Reason> {
  day = @duties.all().under(date).map(row => {
    coverage.Staffing {
      name: row.key().1,
      duty: row.value(),
      driver: @assignments.get(row.key())?.driver,
    }
  })

  coverage.problems(@blocks.all().under(date).values(), day)
    .map(reason => Reason { ..reason, date })
}

// Each duty was checked when it was given, but since then the rules may have changed or its driver
// may have left. One that's over is history, and mustn't keep the rest of its week from being
// mended.
fn State.driver_problems(
  self,
  driver: Str,
  week: Date,
  rules: WorkRules,
  now: Moment,
) -> List<Reason> {
  held = @shifts_around(driver, week, rules.local)
  var found = List<Reason>()
  for shift in held {
    if shift.date.monday() != week or shift.is_over(now) { continue }
    key: DayKey = (shift.date, shift.duty)
    var faults = @assigned_duty(key).problems(rules.law, rules.network)
      + shift.problems(held.filter(other => other.date != shift.date), rules.law)
    if not @is_active_driver(driver) {
      faults.push(Reason { code: :not_an_active_driver, message: "its driver is no longer active" })
    }

    found.append(reasons.about(key, faults))
  }

  found
}
