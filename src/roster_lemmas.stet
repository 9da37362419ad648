// Why the code, which looks at a few days, gives the answers that roster_spec.stet does for all
// time.
import time { Date }
import zone { Zone }
import ./law { Law }
import ./roster_spec {
  are_shifts_around, counted, counted_driving, driving_in, gives_duties_lawfully, has_or_had,
  is_placed, keeps_rest, leave_rest, may_take, may_work, record_of, rules_of, weekly_driving,
  worked_duties, works,
}
import ./shifts { Shift, are_apart, is_within_a_day_of_utc }
import ./state { DayKey, State, WorkRules }

// Five days is far enough: a duty ends within two days of its origin, a rest is at most two days,
// and each of the two origins is within a day of midnight in UTC.
pub proof fn nearby_shifts_decide_rest(
  state: State,
  driver: Str,
  shift: Shift,
  left_out: [DayKey],
  held: [Shift],
  rules: WorkRules,
) {
  require is_within_a_day_of_utc(rules.local), is_placed(state, shift, rules.local)
  require are_shifts_around(state, driver, shift.date.monday(), left_out, held, rules.local)
  claim keeps_rest(state, driver, shift.key(), left_out, rules) == every other in held {
    other.key() == shift.key() or are_apart(shift, other, rules.law)
  }
}

pub proof fn adds_up_to_weekly_driving(
  state: State,
  driver: Str,
  week: Date,
  left_out: [DayKey],
  keys: [DayKey],
) {
  require keys.all_distinct(key => key)
  require every key in keys { has_or_had(state, driver, key) and not left_out.has(key) }
  require every key: DayKey {
    if has_or_had(state, driver, key) and key.0.monday() == week {
      keys.has(key) or left_out.has(key)
    }
  }

  claim keys.sum(key => counted_driving(state, driver, week, key))
    == weekly_driving(state, driver, week, left_out)

  same_sum(keys, worked_duties(state), key => if left_out.has(key) {
    0
  } else {
    counted_driving(state, driver, week, key)
  })
}

pub proof fn shifts_add_up(
  state: State,
  driver: Str,
  week: Date,
  keys: [DayKey],
  held: [Shift],
  local: Zone,
) {
  require held.size == keys.size
  require every at, key in keys {
    held[at].key() == key
      and counted(state, driver, key) is some(duty)
      and held[at].places(duty, local)
  }

  claim shifts.driving_in(held, week) == keys.sum(key => counted_driving(state, driver, week, key))
  decreases keys.size

  if not keys.is_empty() {
    shifts_add_up(state, driver, week, keys[..keys.size - 1], held[..held.size - 1], local)
  }
}

// A sum over some keys can leave out those that add nothing, and take the others in any order.
pub proof fn same_sum(part: [DayKey], whole: [DayKey], amount: fn(DayKey) -> Int) {
  require part.all_distinct(key => key), whole.all_distinct(key => key)
  require every key in part { whole.has(key) }
  require every key in whole { part.has(key) or amount(key) == 0 }
  claim part.sum(amount) == whole.sum(amount)
  decreases part.size

  if part.last() is some(last) and whole.find(last) is some(at) {
    same_sum(part[..part.size - 1], whole.without(at), amount)
  }
}

// ## Giving out duties

// Whether two states have the same rules, drivers and schedule.
pub spec fn share_a_schedule(a: State, b: State) -> Bool {
  identical(a.law, b.law)
    and identical(a.network, b.network)
    and identical(a.drivers, b.drivers)
    and identical(a.blocks, b.blocks)
    and identical(a.duties, b.duties)
}

// Whether these duties have gone to this driver, and no other has changed hands.
pub spec fn were_given(before: State, after: State, driver: Str, wanted: [DayKey]) -> Bool {
  every key: DayKey {
    if wanted.has(key) {
      works(after, driver, key)
    } else {
      identical(after.assignments.row(key), before.assignments.row(key))
        and identical(record_of(after, driver, key), record_of(before, driver, key))
    }
  }
}

pub proof fn giving_is_lawful(
  before: State,
  after: State,
  driver: Str,
  week: Date,
  wanted: [DayKey],
  rules: WorkRules,
) {
  require share_a_schedule(before, after), were_given(before, after, driver, wanted)
  require identical(rules_of(before), some(rules)), every key in wanted { key.0.monday() == week }
  require if is_within_a_day_of_utc(rules.local) { may_take(before, driver, week, wanted, rules) }
  claim gives_duties_lawfully(before, after)

  prove identical(rules_of(after), some(rules))

  if is_within_a_day_of_utc(rules.local) {
    giving_adds_driving(before, after, driver, week, wanted)
    prove every at in 0..wanted.size { keeps_rest(after, driver, wanted[at], [], rules) } by {
      giving_keeps_rest(before, after, driver, wanted, at, rules)
    }

    prove every key in wanted { may_work(after, driver, key, rules) }
  }
}

proof fn giving_keeps_rest(
  before: State,
  after: State,
  driver: Str,
  wanted: [DayKey],
  at: Int,
  rules: WorkRules,
) {
  require share_a_schedule(before, after), were_given(before, after, driver, wanted)
  require 0 <= at < wanted.size, keeps_rest(before, driver, wanted[at], wanted, rules)
  require every later in 0..wanted.size {
    every earlier in 0..later {
      leave_rest(
        before,
        wanted[later],
        wanted[earlier].0,
        before.duties.row(wanted[earlier]),
        rules,
      )
    }
  }

  claim keeps_rest(after, driver, wanted[at], [], rules)
}

proof fn giving_adds_driving(
  before: State,
  after: State,
  driver: Str,
  week: Date,
  wanted: [DayKey],
) {
  require share_a_schedule(before, after), were_given(before, after, driver, wanted)
  require wanted.all_distinct(key => key),
    every key in wanted { before.assignments.row(key) is none }
  claim weekly_driving(after, driver, week, [])
    == weekly_driving(before, driver, week, wanted)
      + wanted.sum(key => driving_in(before, week, key))

  held =
    worked_duties(before).filter(key => has_or_had(before, driver, key) and not wanted.has(key))
  adds_up_to_weekly_driving(before, driver, week, wanted, held)
  adds_up_to_weekly_driving(after, driver, week, [], held + wanted)
  prove every key in held {
    counted_driving(after, driver, week, key) == counted_driving(before, driver, week, key)
  }

  prove held.sum(key => counted_driving(after, driver, week, key))
    == held.sum(key => counted_driving(before, driver, week, key))
  prove every key in wanted { works(after, driver, key) }
  prove every key in wanted {
    counted_driving(after, driver, week, key) == driving_in(before, week, key)
  }
}

// ## Several drivers' duties in one change

// Whether each of the week's drivers may still work whatever they could before.
pub spec fn keeps_lawful(before: State, after: State, week: Date, rules: WorkRules) -> Bool {
  every key: DayKey {
    if before.assignments.row(key) is some(held)
        and key.0.monday() == week
        and may_work(before, held.driver, key, rules) {
      may_work(after, held.driver, key, rules)
    }
  }
}

pub proof fn giving_keeps_lawful(
  before: State,
  after: State,
  driver: Str,
  week: Date,
  wanted: [DayKey],
  rules: WorkRules,
) {
  require share_a_schedule(before, after), were_given(before, after, driver, wanted)
  require identical(before.records, after.records)
  require every key in wanted {
    key.0.monday() == week
      and before.assignments.row(key) is none
      and may_work(after, driver, key, rules)
  }

  claim keeps_lawful(before, after, week, rules)

  prove every other: Text {
    if other != driver or wanted.is_empty() {
      weekly_driving(after, other, week, []) == weekly_driving(before, other, week, [])
    }
  } by {
    same_work_same_driving(before, after, other, week)
  }

  prove if not wanted.is_empty() {
    may_work(after, driver, wanted[0], rules)
      and weekly_driving(after, driver, week, []) <= rules.law.max_weekly_driving_minutes
  }

  prove every key: DayKey {
    if before.assignments.row(key) is some(held)
        and keeps_rest(before, held.driver, key, [], rules) {
      keeps_rest(after, held.driver, key, [], rules)
    }
  }
}

proof fn same_work_same_driving(before: State, after: State, driver: Str, week: Date) {
  require share_a_schedule(before, after), identical(before.records, after.records)
  require every key: DayKey { works(before, driver, key) == works(after, driver, key) }
  claim weekly_driving(after, driver, week, []) == weekly_driving(before, driver, week, [])

  held = worked_duties(before).filter(key => has_or_had(before, driver, key))
  adds_up_to_weekly_driving(before, driver, week, [], held)
  adds_up_to_weekly_driving(after, driver, week, [], held)
  prove every key in held {
    counted_driving(after, driver, week, key) == counted_driving(before, driver, week, key)
  }
}

// Whether duties of this week have been given out lawfully, and none has been taken back.
pub spec fn only_adds_lawfully(before: State, after: State, week: Date) -> Bool {
  share_a_schedule(before, after)
    and identical(before.records, after.records)
    and (every key: DayKey {
      identical(after.assignments.row(key), before.assignments.row(key))
        or (before.assignments.row(key) is none and key.0.monday() == week)
    })
    and gives_duties_lawfully(before, after)
    and if rules_of(before) is some(rules) and is_within_a_day_of_utc(rules.local) {
      keeps_lawful(before, after, week, rules)
    }
}

pub proof fn giving_adds_lawfully(
  before: State,
  after: State,
  driver: Str,
  week: Date,
  wanted: [DayKey],
  rules: WorkRules,
) {
  require share_a_schedule(before, after), were_given(before, after, driver, wanted)
  require identical(before.records, after.records), identical(rules_of(before), some(rules))
  require every key in wanted {
    key.0.monday() == week and before.assignments.row(key) is none
  }

  require if is_within_a_day_of_utc(rules.local) { may_take(before, driver, week, wanted, rules) }
  claim only_adds_lawfully(before, after, week)

  giving_is_lawful(before, after, driver, week, wanted, rules)
  prove identical(rules_of(after), some(rules))
  if is_within_a_day_of_utc(rules.local) {
    giving_keeps_lawful(before, after, driver, week, wanted, rules)
  }
}

pub proof fn giving_nothing_adds_lawfully(before: State, after: State, week: Date) {
  require share_a_schedule(before, after), identical(before.records, after.records)
  require identical(before.assignments, after.assignments)
  claim only_adds_lawfully(before, after, week)

  if rules_of(before) is some(rules) { giving_keeps_lawful(before, after, "", week, [], rules) }
}

pub proof fn adding_lawfully_is_transitive(first: State, second: State, third: State, week: Date) {
  require only_adds_lawfully(first, second, week), only_adds_lawfully(second, third, week)
  claim only_adds_lawfully(first, third, week)

  prove identical(rules_of(first), rules_of(second))
    and identical(rules_of(second), rules_of(third))
}

// ## Finalizing

// A shift is checked against the others that its driver holds, and so is counted just once.
pub proof fn setting_one_aside(held: [Shift], shift: Shift, law: Law) {
  require held.all_distinct(each => each.key()), held.has(shift)

  spec others = held.filter(other => other != shift)
  spec week = shift.date.monday()
  claim shift.driving_minutes + shifts.driving_in(others, week) == shifts.driving_in(held, week)
  claim (every other in others { are_apart(shift, other, law) })
    == every other in held { other.key() == shift.key() or are_apart(shift, other, law) }

  if held.find(shift) is some(at) {
    sum_differs_at(
      held,
      at,
      each => if each.date.monday() == week { each.driving_minutes } else { 0 },
      each => if each != shift and each.date.monday() == week { each.driving_minutes } else { 0 },
    )
  }
}
