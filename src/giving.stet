// Whether a driver may be given some duties, by a pick or by a scheduler.
part of state

// Returns every reason that this driver can't be given all of these duties of one week.
pub fn State.problems_giving(
  self,
  driver: Str,
  week: Date,
  wanted: [DayKey],
  rules: WorkRules,
) -> List<Reason> {
  claim if shifts.is_within_a_day_of_utc(rules.local)
      and every key in wanted { key.0.monday() == week } {
    result.is_empty() == roster_spec.may_take(self, driver, week, wanted, rules)
  }

  // The rules about turns and records need this much in any zone.
  claim if result.is_empty() {
    every key in wanted {
      @assignments.row(key) is none
        and (key.0.monday() != week or not roster_spec.has_other_record(self, driver, key))
    }
  }

  if not @is_active_driver(driver) {
    return [Reason { code: :not_an_active_driver, message: "no active driver has that id" }]
  }

  // A duty takes the place of the driver's record of it, so it's judged without that.
  left_out = wanted.filter(key => not @has_other_record(driver, key))
  var found = List<Reason>(), held = @shifts_around(driver, week, left_out, rules.local)
  spec around = held
  spec applies = shifts.is_within_a_day_of_utc(rules.local) and every key in wanted {
    key.0.monday() == week and not roster_spec.has_other_record(self, driver, key)
  }

  for at, key in wanted {
    // A record of other work is among those held, and clashes with any duty of its date.
    invariant if found.is_empty() {
      every done in wanted[..at] {
        done.0.monday() != week or not roster_spec.has_other_record(self, driver, done)
      }
    }

    invariant if applies {
      found.is_empty()
        == roster_spec.may_take_without(self, driver, week, wanted[..at], wanted, rules)
    }

    invariant if found.is_empty() {
      roster_lemmas.extends(self, held, around, wanted[..at], rules.local)
    }

    invariant if found.is_empty() {
      shifts.driving_in(held, week)
        == shifts.driving_in(around, week)
          + wanted[..at].sum(each => roster_spec.driving_in(self, week, each))
    }

    proof roster_lemmas.taking_one_more(self, driver, week, wanted, at, rules)
    duty = @duties.get(key) else {
      found.append(reasons.about(key, [
        Reason { code: :unknown_duty, message: "there's no such duty" },
      ]))
      continue
    }

    if @assignments.has(key) {
      found.append(reasons.about(key, [
        Reason { code: :duty_taken, message: "it already has a driver" },
      ]))
      continue
    }

    shift = Shift.of(key.0, key.1, duty, rules.local)
    proof {
      if applies and found.is_empty() {
        roster_lemmas.held_shifts_decide_rest(
          self,
          driver,
          shift,
          held,
          around,
          wanted[..at],
          wanted,
          rules,
        )
      }
    }

    found.append(
      reasons.about(key, duty.problems(rules.law, rules.network) + shift.problems(held, rules.law))
    )
    held.push(shift)
  }

  found
}
