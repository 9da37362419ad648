// What stands in the way of making a week's roster final, under today's rules.
part of state

// Returns the reasons that the week can't be finalized. If a reply can list them all, none is left
// out.
pub fn State.roster_problems(self, week: Monday, rules: WorkRules, now: Moment) -> List<Reason> {
  claim if shifts.is_within_a_day_of_utc(rules.local) {
    result.is_empty() == roster_spec.may_finalize(self, week, rules, now)
  }

  uncovered = calendar.days_of(week).flat_map(date => @coverage_problems(date))
  prove uncovered.is_empty() == every date: Date {
    if date.monday() == week { roster_spec.is_covered(self, date) }
  }

  drivers = @drivers_in(week)
  faults = reasons.gather(drivers, driver => @driver_problems(driver, week, rules, now))
  prove if shifts.is_within_a_day_of_utc(rules.local) {
    faults.is_empty()
      == every driver in drivers { roster_spec.may_work_week(self, driver, week, rules, now) }
  }

  uncovered + faults
}

// The ids of those who have a duty in this week, in order.
fn State.drivers_in(self, week: Monday) -> List<Text> {
  claim every key: DayKey {
    if key.0.monday() == week and @assignments.row(key) is some(assignment) {
      result.has(assignment.driver)
    }
  }

  ids = @assigned_duties(week).filter_map(key => @assignments.get(key)?.driver)
  prove every key: DayKey {
    if key.0.monday() == week and @assignments.row(key) is some(assignment) {
      ids.has(assignment.driver)
    }
  }

  Set.of(ids).keys().sorted()
}

fn State.coverage_problems(self, date: Date) -> List<Reason> {
  claim result.is_empty() == roster_spec.is_covered(self, date)

  blocks = @blocks.all().under(date).values()
  coverage.problems(blocks, @staffing(date)).map(reason => Reason { ..reason, date })
}

fn State.staffing(self, date: Date) -> List<coverage.Staffing> {
  claim result.all(each => each.driver is not none) == every key: DayKey {
    if key.0 == date and @duties.row(key) is not none { @assignments.row(key) is not none }
  }

  claim every trip: Text {
    coverage.drivers_of(result, trip) == roster_spec.drivers_of(self, date, trip)
  }

  keys = @duties_on(date)
  prove every trip: Text {
    keys.sum(key => roster_spec.times_driven(self, key, date, trip))
      == roster_spec.drivers_of(self, date, trip)
  } by {
    roster_lemmas.same_sum(
      keys,
      @duties.contents().keys(),
      key => roster_spec.times_driven(self, key, date, trip),
    )
  }

  keys.map(key => coverage.Staffing {
    name: key.1,
    duty: @duties.get(key) else panic("the key came from this table"),
    driver: @assignments.get(key)?.driver,
  })
}

// Each duty was checked when it was given, but since then the rules may have changed or its driver
// may have left. One that's over is history, and mustn't keep the rest of its week from being
// mended.
fn State.driver_problems(
  self,
  driver: Str,
  week: Date,
  rules: WorkRules,
  now: Moment,
) -> List<Reason> {
  claim if shifts.is_within_a_day_of_utc(rules.local) {
    result.is_empty() == roster_spec.may_work_week(self, driver, week, rules, now)
  }

  held = @shifts_around(driver, week, [], rules.local)
  var found = List<Reason>()
  for at, shift in held {
    invariant if shifts.is_within_a_day_of_utc(rules.local) {
      found.is_empty() == every done in held[..at] {
        done.date.monday() != week
          or roster_spec.is_over(self, done.key(), rules.local, now)
          or not roster_spec.works(self, driver, done.key())
          or roster_spec.may_work(self, driver, done.key(), rules)
      }
    }

    if not @is_driver_of(driver, shift.key()) { continue }  // A record is history too.
    prove shift.is_over(now) == roster_spec.is_over(self, shift.key(), rules.local, now)
    if shift.date.monday() != week or shift.is_over(now) { continue }
    found.append(reasons.about(shift.key(), @problems_working(driver, shift, held, rules)))
  }

  found
}

// Returns every reason that a driver can't work this shift, which is one of those that they hold.
fn State.problems_working(
  self,
  driver: Str,
  shift: Shift,
  held: [Shift],
  rules: WorkRules,
) -> List<Reason> {
  proved require held.has(shift) and roster_spec.works(self, driver, shift.key())
  proved require roster_spec.are_shifts_around(
    self,
    driver,
    shift.date.monday(),
    [],
    held,
    rules.local,
  )
  proved require shifts.driving_in(held, shift.date.monday())
    == roster_spec.weekly_driving(self, driver, shift.date.monday(), [])
  claim if shifts.is_within_a_day_of_utc(rules.local) {
    result.is_empty() == roster_spec.may_work(self, driver, shift.key(), rules)
  }

  proof {
    if shifts.is_within_a_day_of_utc(rules.local) {
      roster_lemmas.nearby_shifts_decide_rest(self, driver, shift, [], held, rules)
    }
  }

  proof roster_lemmas.setting_one_aside(held, shift, rules.law)
  var faults = @assigned_duty(shift.key()).problems(rules.law, rules.network)
    + shift.problems(held.filter(other => other != shift), rules.law)
  if not @is_active_driver(driver) {
    faults.push(Reason { code: :not_an_active_driver, message: "its driver is no longer active" })
  }

  faults
}
