// Whether today's rules and relief points still allow a schedule that's being published or copied.
part of state

// Duties were workable when they were saved, but the rules may have changed since.
pub fn State.unworkable_duties(self, dates: [Date]) -> List<Reason> {
  claim if succeeds {
    result.is_empty() == every key: DayKey {
      if dates.has(key.0) and @duties.row(key) is not none {
        roster_spec.rules_of(self) is some(rules) and roster_spec.is_allowed(self, key, rules)
      }
    }
  }

  keys = dates.flat_map(date => @duties_on(date))
  prove every key: DayKey {
    keys.has(key) == (dates.has(key.0) and @duties.row(key) is not none)
  }

  if keys.is_empty() { return [] }  // Blocks can be loaded before there are any rules.
  rules = @work_rules()
  reasons.gather(keys, key => @duty_problems(key, rules))
}

fn State.duty_problems(self, key: DayKey, rules: WorkRules) -> List<Reason> {
  claim result.is_empty() == roster_spec.is_allowed(self, key, rules)

  duty = @duties.get(key) else panic("the key came from this table")
  reasons.about(key, duty.problems(rules.law, rules.network))
}

// A relief point may have been closed since a block was saved.
pub fn State.unusable_blocks_on(self, date: Date) -> List<Reason> {
  points = @current_network()
  var found = List<Reason>()
  for row in @blocks.all().under(date) {
    for reason in row.value().problems(points) {
      found.push(Reason { ..reason, date, message: "in block {row.key().1}, {reason.message}" })
    }
  }

  found
}
