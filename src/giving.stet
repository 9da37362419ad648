// Whether a driver may be given some duties, by a pick or by a scheduler.
part of state

// Returns every reason that this driver can't be given all of these duties of one week.
pub fn State.problems_giving(
  self,
  driver: Str,
  week: Date,
  wanted: [DayKey],
  rules: WorkRules,
) -> List<Reason> {
  proved require every key in wanted { key.0.monday() == week }
  claim if shifts.is_within_a_day_of_utc(rules.local) {
    result.is_empty() == roster_spec.may_take(self, driver, week, wanted, rules)
  }

  // The rules about turns and records need this much in any zone.
  claim if result.is_empty() {
    every key in wanted {
      @assignments.row(key) is none and not roster_spec.has_other_record(self, driver, key)
    }
  }

  if not @is_active_driver(driver) {
    return [Reason { code: :not_an_active_driver, message: "no active driver has that id" }]
  }

  // A duty takes the place of the driver's record of it, so it's judged without that. A record of
  // other work stays among her shifts, where it clashes with any duty of its date.
  replacing = wanted.filter(key => not @has_other_record(driver, key))
  held = @shifts_around(driver, week, replacing, rules.local)
  proof fitting.decides_giving(self, driver, week, wanted, replacing, held, rules)
  @problems_fitting(held, week, wanted, rules)
}

// Judges each duty in turn, beside the shifts that are `held` and the duties before it.
fn State.problems_fitting(
  self,
  take held: List<Shift>,
  week: Date,
  wanted: [DayKey],
  rules: WorkRules,
) -> List<Reason> {
  proved require every key in wanted { key.0.monday() == week }
  claim result.is_empty() == fitting.all_fit(self, old held, week, wanted, rules)

  var found = List<Reason>()
  for at, key in wanted {
    invariant found.is_empty() == fitting.all_fit(self, old held, week, wanted[..at], rules)
    invariant if found.is_empty() {
      fitting.extends(self, held, old held, week, wanted[..at], rules.local)
    }

    proof fitting.one_more(self, old held, week, wanted[..at], key, rules)
    found.append(reasons.about(key, @add_shift(edit held, key, rules)))
  }

  found
}

// Returns the reasons against one duty. If it's free, it joins those `held` even so, since a clash
// with a later one is a reason too.
fn State.add_shift(self, edit held: List<Shift>, key: DayKey, rules: WorkRules) -> List<Reason> {
  duty =
    @duties.get(key) else return [Reason { code: :unknown_duty, message: "there's no such duty" }]
  if @assignments.has(key) {
    return [Reason { code: :duty_taken, message: "it already has a driver" }]
  }

  shift = Shift.of(key.0, key.1, duty, rules.local)
  problems = duty.problems(rules.law, rules.network) + shift.problems(held, rules.law)
  held.push(shift)
  problems
}
