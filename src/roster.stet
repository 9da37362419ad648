// What stands in the way of a week's roster, under today's rules.
part of state

// Duties were workable when they were saved, but the rules may have changed since.
pub fn State.unworkable_duties(self, week: Monday) -> List<Reason> {
  claim if succeeds {
    roster_spec.rules_of(self) is some(rules)
      and result.is_empty() == every key: DayKey {
        if key.0.monday() == week and @duties.row(key) is not none {
          roster_spec.is_allowed(self, key, rules)
        }
      }
  }

  keys = calendar.days_of(week).flat_map(date => @duties_on(date))
  prove every key: DayKey {
    keys.has(key) == (key.0.monday() == week and @duties.row(key) is not none)
  }

  rules = @work_rules()
  reasons.gather(keys, key => @duty_problems(key, rules))
}

pub fn State.unworkable_duties_on(self, date: Date) -> List<Reason> {
  claim if succeeds and result.is_empty() {
    every key: DayKey {
      if key.0 == date and @duties.row(key) is not none {
        roster_spec.rules_of(self) is some(rules) and roster_spec.is_allowed(self, key, rules)
      }
    }
  }

  keys = @duties_on(date)
  if keys.is_empty() { return [] }  // Blocks can be loaded before there are any rules.
  rules = @work_rules()
  reasons.gather(keys, key => @duty_problems(key, rules))
}

fn State.duties_on(self, date: Date) -> List<DayKey> {
  claim every key: DayKey {
    result.has(key) == (key.0 == date and @duties.row(key) is not none)
  }

  @duties.all().under(date).keys()
}

fn State.duty_problems(self, key: DayKey, rules: WorkRules) -> List<Reason> {
  claim result.is_empty() == roster_spec.is_allowed(self, key, rules)

  duty = @duties.get(key) else panic("the key came from this table")
  reasons.about(key, duty.problems(rules.law, rules.network))
}

// A relief point may have been closed since a block was saved.
pub fn State.unusable_blocks_on(self, date: Date) -> List<Reason> {
  points = @current_network()
  var found = List<Reason>()
  for row in @blocks.all().under(date) {
    for reason in row.value().problems(points) {
      found.push(Reason { ..reason, date, message: "in block {row.key().1}, {reason.message}" })
    }
  }

  found
}

pub fn State.duties_of(self, driver: Str, first: Date, last: Date) -> List<DayKey> {
  claim every key: DayKey {
    result.has(key)
      == (roster_spec.works(self, driver, key)
        and first.day_number() <= key.0.day_number() <= last.day_number())
  }

  claim result.all_distinct(key => key)

  keys = @assignments
    .all_by(it => it.driver_day)
    .from((driver, first.day_number()))
    .through((driver, last.day_number()))
    .keys()
  prove every key in keys {
    roster_spec.works(self, driver, key)
      and first.day_number() <= key.0.day_number() <= last.day_number()
  }

  prove every key: DayKey {
    if roster_spec.works(self, driver, key)
        and first.day_number() <= key.0.day_number() <= last.day_number() {
      keys.has(key)
    }
  }

  // A proof doesn't know that this index gives each row only once.
  var found = List<DayKey>()
  for key in keys { found.push_unique(key) }
  found
}

pub fn State.assigned_duty(self, key: DayKey) -> Duty {
  @duties.get(key) else panic("a duty that has a driver can't be deleted")
}

// The duties of these dates that a driver has a record of.
fn State.relieved_of(self, driver: Str, first: Date, last: Date) -> List<DayKey> {
  claim every key: DayKey {
    result.has(key)
      == (roster_spec.record_of(self, driver, key) is not none
        and first.day_number() <= key.0.day_number() <= last.day_number())
  }

  records = @relieved
    .all_by(it => it.driver_day)
    .from((driver, first.day_number()))
    .through((driver, last.day_number()))
    .keys()
  prove every key in records {
    @relieved.row(key) is not none
      and key.2 == driver
      and first.day_number() <= key.0.day_number() <= last.day_number()
  }

  prove every key: DayKey {
    if roster_spec.record_of(self, driver, key) is not none
        and first.day_number() <= key.0.day_number() <= last.day_number() {
      records.has((key.0, key.1, driver))
    }
  }

  records.map(key => (key.0, key.1))
}

// The duties of these dates that count as a driver's.
fn State.counted_keys(self, driver: Str, first: Date, last: Date) -> List<DayKey> {
  claim every key: DayKey {
    result.has(key)
      == (roster_spec.has_or_had(self, driver, key)
        and first.day_number() <= key.0.day_number() <= last.day_number())
  }

  claim result.all_distinct(key => key)

  var found = @duties_of(driver, first, last)
  spec held = found
  recorded = @relieved_of(driver, first, last)
  for at, key in recorded {
    invariant every each: DayKey {
      found.has(each) == (held.has(each) or recorded[..at].has(each))
    }

    found.push_unique(key)
  }

  found
}

fn State.counted_shift(self, driver: Str, key: DayKey, local: Zone) -> Shift {
  claim result.key() == key
  claim roster_spec.counted(self, driver, key) is some(counted) and result.places(counted, local)

  duty = if @is_driver_of(driver, key) {
    @assigned_duty(key)
  } else {
    @relieved.get((key.0, key.1, driver)) else panic("the driver has the duty, or a record of it")
  }

  Shift.of(key.0, key.1, duty, local)
}

// A driver's shifts in this week, and any that are near enough to affect their rest in it. Those
// that they were relieved of count too. `nearby_shifts_decide_rest` proves that five days is far
// enough.
pub fn State.shifts_around(
  self,
  driver: Str,
  week: Date,
  left_out: [DayKey],
  local: Zone,
) -> List<Shift> {
  claim roster_spec.are_shifts_around(self, driver, week, left_out, result, local)
  claim shifts.driving_in(result, week) == roster_spec.weekly_driving(self, driver, week, left_out)

  nearby = @counted_keys(driver, calendar.days_after(week, -5), calendar.days_after(week, 6 + 5))
  keys = nearby.filter(key => not left_out.has(key))
  proof roster_lemmas.adds_up_to_weekly_driving(self, driver, week, left_out, keys)
  held = keys.map(key => @counted_shift(driver, key, local))
  proof roster_lemmas.shifts_add_up(self, driver, week, keys, held, local)
  held
}

// A name can be used again, so a record is of this duty only if its first departure is the same.
fn State.has_other_record(self, driver: Str, key: DayKey) -> Bool {
  claim result == roster_spec.has_other_record(self, driver, key)

  record = @relieved.get((key.0, key.1, driver)) else return false
  @duties.get(key) is some(duty) and duty.starts() != record.starts()
}

// Returns every reason that this driver can't be given all of these duties of one week.
pub fn State.problems_giving(
  self,
  driver: Str,
  week: Date,
  wanted: [DayKey],
  rules: WorkRules,
) -> List<Reason> {
  claim if shifts.is_within_a_day_of_utc(rules.local)
      and every key in wanted { key.0.monday() == week } {
    result.is_empty() == roster_spec.may_take(self, driver, week, wanted, rules)
  }

  // The rules about turns and records need this much in any zone.
  claim if result.is_empty() {
    every key in wanted {
      @assignments.row(key) is none
        and (key.0.monday() != week or not roster_spec.has_other_record(self, driver, key))
    }
  }

  if not @is_active_driver(driver) {
    return [Reason { code: :not_an_active_driver, message: "no active driver has that id" }]
  }

  // A duty takes the place of the driver's record of it, so it's judged without that.
  left_out = wanted.filter(key => not @has_other_record(driver, key))
  var found = List<Reason>(), held = @shifts_around(driver, week, left_out, rules.local)
  spec around = held
  spec applies = shifts.is_within_a_day_of_utc(rules.local) and every key in wanted {
    key.0.monday() == week and not roster_spec.has_other_record(self, driver, key)
  }

  for at, key in wanted {
    // A record of other work is among those held, and clashes with any duty of its date.
    invariant if found.is_empty() {
      every done in wanted[..at] {
        done.0.monday() != week or not roster_spec.has_other_record(self, driver, done)
      }
    }

    invariant if applies {
      found.is_empty()
        == roster_spec.may_take_without(self, driver, week, wanted[..at], wanted, rules)
    }

    invariant if found.is_empty() {
      roster_lemmas.extends(self, held, around, wanted[..at], rules.local)
    }

    invariant if found.is_empty() {
      shifts.driving_in(held, week)
        == shifts.driving_in(around, week)
          + wanted[..at].sum(each => roster_spec.driving_in(self, week, each))
    }

    proof roster_lemmas.taking_one_more(self, driver, week, wanted, at, rules)
    duty = @duties.get(key) else {
      found.append(reasons.about(key, [
        Reason { code: :unknown_duty, message: "there's no such duty" },
      ]))
      continue
    }

    if @assignments.has(key) {
      found.append(reasons.about(key, [
        Reason { code: :duty_taken, message: "it already has a driver" },
      ]))
      continue
    }

    shift = Shift.of(key.0, key.1, duty, rules.local)
    proof {
      if applies and found.is_empty() {
        roster_lemmas.held_shifts_decide_rest(
          self,
          driver,
          shift,
          held,
          around,
          wanted[..at],
          wanted,
          rules,
        )
      }
    }

    found.append(
      reasons.about(key, duty.problems(rules.law, rules.network) + shift.problems(held, rules.law))
    )
    held.push(shift)
  }

  found
}

// The duties of this week that have drivers.
pub fn State.assigned_duties(self, week: Monday) -> List<DayKey> {
  claim every key: DayKey {
    result.has(key) == (key.0.monday() == week and @assignments.row(key) is not none)
  }

  calendar.days_of(week).flat_map(date => @assigned_on(date))
}

fn State.assigned_on(self, date: Date) -> List<DayKey> {
  claim every key: DayKey {
    result.has(key) == (key.0 == date and @assignments.row(key) is not none)
  }

  @assignments.all().under(date).keys()
}

// Whether there's such a duty, and its first departure has come.
pub fn State.has_begun(self, key: DayKey, local: Zone, now: Moment) -> Bool {
  claim if roster_spec.rules_of(self) is some(rules) and identical(rules.local, local) {
    result == roster_spec.has_begun(self, key, now)
  }

  @duties.get(key) is some(duty) and Shift.of(key.0, key.1, duty, local).has_begun(now)
}

// Returns a reason for each of these duties that's free, but has begun.
pub fn State.too_late_to_pick(self, wanted: [DayKey], local: Zone, now: Moment) -> List<Reason> {
  claim if roster_spec.rules_of(self) is some(rules) and identical(rules.local, local) {
    result.is_empty() == every key in wanted {
      @assignments.row(key) is not none or not roster_spec.has_begun(self, key, now)
    }
  }

  begun = wanted.filter(key => not @assignments.has(key) and @has_begun(key, local, now))
  begun_reasons(begun, "its first departure has come")
}

// Names each of these duties once, in order.
fn begun_reasons(keys: [DayKey], message: Str) -> List<Reason> {
  claim result.is_empty() == keys.is_empty()

  Set.of(keys)
    .keys()
    .sorted()
    .map(key => Reason { code: :duty_has_begun, message, date: key.0, duty: key.1 })
}

fn State.relieved_on(self, date: Date) -> List<DayKey> {
  claim result.is_empty() == every key: RecordKey { key.0 != date or @relieved.row(key) is none }

  @relieved.all().under(date).keys().map(key => (key.0, key.1))
}

// Returns a reason for each duty that a driver has started, whether or not they still have it.
// Their rest and weekly driving depend on those, so the week can't be withdrawn.
pub fn State.work_begun(self, week: Monday, now: Moment) -> List<Reason> {
  claim succeeds == (roster_spec.rules_of(self) is not none)
  claim if succeeds {
    result.is_empty() == roster_spec.is_unworked(self, week, now)
  }

  local = @work_rules().local
  held = @assigned_duties(week).filter(key => @has_begun(key, local, now))
  prove held.is_empty() == every key: DayKey {
    not (key.0.monday() == week and roster_spec.work_has_begun(self, key, now))
  }

  recorded = calendar.days_of(week).flat_map(date => @relieved_on(date))
  prove recorded.is_empty()
    == every key: RecordKey { key.0.monday() != week or @relieved.row(key) is none }

  begun_reasons(held + recorded, "its driver has started it")
}

// Whether the week's earliest departure is at most 24 hours away. That needn't be on its first date
// with a trip, since Monday's 26:00 comes after Tuesday's 01:00.
pub fn State.may_close_picking(self, week: Date, now: Moment) -> Bool {
  claim if week.weekday() == 1 and roster_spec.rules_of(self) is not none {
    result == roster_spec.may_close_picking(self, week, now)
  }

  calendar.days_of(week).any(date => @has_trip_due(date, now))
}

fn State.has_trip_due(self, date: Date, now: Moment) -> Bool {
  claim if roster_spec.rules_of(self) is not none {
    result == any key: DayKey { key.0 == date and roster_spec.is_due(self, key, now) }
  }

  local = @law.get(current)?.local_zone() else return false
  keys = @blocks.all().under(date).keys()
  prove every key: DayKey {
    keys.has(key) == (key.0 == date and @blocks.row(key) is not none)
  }

  keys.any(key => @is_due(key, local, now))
}

fn State.is_due(self, key: DayKey, local: Zone, now: Moment) -> Bool {
  claim if roster_spec.rules_of(self) is some(rules) and identical(rules.local, local) {
    result == roster_spec.is_due(self, key, now)
  }

  day_before = shifts.day_origin(key.0, local) - 24 * 60
  @blocks.get(key) is some(block)
    and block.trips.any(trip => (day_before + trip.departs.minutes) * 60 <= now.seconds())
}

// Returns the reasons that the week can't be finalized. If a reply can list them all, none is left
// out.
pub fn State.roster_problems(self, week: Monday, rules: WorkRules, now: Moment) -> List<Reason> {
  claim if shifts.is_within_a_day_of_utc(rules.local) {
    result.is_empty() == roster_spec.may_finalize(self, week, rules, now)
  }

  uncovered = calendar.days_of(week).flat_map(date => @coverage_problems(date))
  prove uncovered.is_empty() == every date: Date {
    if date.monday() == week { roster_spec.is_covered(self, date) }
  }

  drivers = @drivers_in(week)
  faults = reasons.gather(drivers, driver => @driver_problems(driver, week, rules, now))
  prove if shifts.is_within_a_day_of_utc(rules.local) {
    faults.is_empty()
      == every driver in drivers { roster_spec.may_work_week(self, driver, week, rules, now) }
  }

  uncovered + faults
}

// The ids of those who have a duty in this week, in order.
fn State.drivers_in(self, week: Monday) -> List<Text> {
  claim every key: DayKey {
    if key.0.monday() == week and @assignments.row(key) is some(assignment) {
      result.has(assignment.driver)
    }
  }

  ids = @assigned_duties(week).filter_map(key => @assignments.get(key)?.driver)
  prove every key: DayKey {
    if key.0.monday() == week and @assignments.row(key) is some(assignment) {
      ids.has(assignment.driver)
    }
  }

  Set.of(ids).keys().sorted()
}

fn State.coverage_problems(self, date: Date) -> List<Reason> {
  claim result.is_empty() == roster_spec.is_covered(self, date)

  blocks = @blocks.all().under(date).values()
  coverage.problems(blocks, @staffing(date)).map(reason => Reason { ..reason, date })
}

fn State.staffing(self, date: Date) -> List<coverage.Staffing> {
  claim result.all(each => each.driver is not none) == every key: DayKey {
    if key.0 == date and @duties.row(key) is not none { @assignments.row(key) is not none }
  }

  claim every trip: Text {
    coverage.drivers_of(result, trip) == roster_spec.drivers_of(self, date, trip)
  }

  keys = @duties.all().under(date).keys()
  prove every key: DayKey {
    keys.has(key) == (key.0 == date and @duties.row(key) is not none)
  }

  prove every trip: Text {
    keys.sum(key => roster_spec.times_driven(self, key, date, trip))
      == roster_spec.drivers_of(self, date, trip)
  } by {
    roster_lemmas.same_sum(
      keys,
      @duties.contents().keys(),
      key => roster_spec.times_driven(self, key, date, trip),
    )
  }

  keys.map(key => coverage.Staffing {
    name: key.1,
    duty: @duties.get(key) else panic("the key came from this table"),
    driver: @assignments.get(key)?.driver,
  })
}

// Each duty was checked when it was given, but since then the rules may have changed or its driver
// may have left. One that's over is history, and mustn't keep the rest of its week from being
// mended.
fn State.driver_problems(
  self,
  driver: Str,
  week: Date,
  rules: WorkRules,
  now: Moment,
) -> List<Reason> {
  claim if shifts.is_within_a_day_of_utc(rules.local) {
    result.is_empty() == roster_spec.may_work_week(self, driver, week, rules, now)
  }

  held = @shifts_around(driver, week, [], rules.local)
  var found = List<Reason>()
  for at, shift in held {
    invariant if shifts.is_within_a_day_of_utc(rules.local) {
      found.is_empty() == every done in held[..at] {
        done.date.monday() != week
          or roster_spec.is_over(self, done.key(), rules.local, now)
          or not roster_spec.works(self, driver, done.key())
          or roster_spec.may_work(self, driver, done.key(), rules)
      }
    }

    if not @is_driver_of(driver, shift.key()) { continue }  // A record is history too.
    prove shift.is_over(now) == roster_spec.is_over(self, shift.key(), rules.local, now)
    if shift.date.monday() != week or shift.is_over(now) { continue }
    found.append(reasons.about(shift.key(), @problems_working(driver, shift, held, rules)))
  }

  found
}

// Returns every reason that a driver can't work this shift, which is one of those that they hold.
fn State.problems_working(
  self,
  driver: Str,
  shift: Shift,
  held: [Shift],
  rules: WorkRules,
) -> List<Reason> {
  proved require held.has(shift) and roster_spec.works(self, driver, shift.key())
  proved require roster_spec.are_shifts_around(
    self,
    driver,
    shift.date.monday(),
    [],
    held,
    rules.local,
  )
  proved require shifts.driving_in(held, shift.date.monday())
    == roster_spec.weekly_driving(self, driver, shift.date.monday(), [])
  claim if shifts.is_within_a_day_of_utc(rules.local) {
    result.is_empty() == roster_spec.may_work(self, driver, shift.key(), rules)
  }

  proof {
    if shifts.is_within_a_day_of_utc(rules.local) {
      roster_lemmas.nearby_shifts_decide_rest(self, driver, shift, [], held, rules)
    }
  }

  proof roster_lemmas.setting_one_aside(held, shift, rules.law)
  var faults = @assigned_duty(shift.key()).problems(rules.law, rules.network)
    + shift.problems(held.filter(other => other != shift), rules.law)
  if not @is_active_driver(driver) {
    faults.push(Reason { code: :not_an_active_driver, message: "its driver is no longer active" })
  }

  faults
}
