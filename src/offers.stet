// Which duties a bid finds. One request may run 10,000 bids, so each duty is read and checked just
// once, and a bid then only compares times.
part offer_lemmas

import time { Date }
import ./bid_spec
import ./bids { Bid, Choice }
import ./calendar { ClockTime, Monday }
import ./fitting
import ./roster_spec
import ./shifts { Shift }
import ./state { DayKey, State, WorkRules }

// A duty that's free, hasn't begun, and is allowed by today's rules.
data Offer { shift: Shift, starts: ClockTime, ends: ClockTime }

fn Offer.of(state: State, key: DayKey, rules: WorkRules, now: Moment) -> Offer? {
  claim if result is some(offer) {
    offer.shift.key() == key and offer.is_available(state, rules, now)
  }

  if state.assignments.has(key) { return none }
  duty = try state.duties.get(key)
  shift = Shift.of(key.0, key.1, duty, rules.local)
  if shift.has_begun(now) or not duty.problems(rules.law, rules.network).is_empty() { return none }
  Offer { shift, starts: duty.starts(), ends: duty.ends() }
}

fn Offer.matches(self, choice: Choice) -> Bool {
  if choice.starts_from is some(earliest) and @starts.minutes < earliest.minutes { return false }
  if choice.ends_by is some(latest) and @ends.minutes > latest.minutes { return false }
  if choice.name is some(name) and @shift.duty != name { return false }
  @shift.date == choice.date
}

// The earliest comes first, and then the first by name.
fn offers_on(state: State, date: Date, rules: WorkRules, now: Moment) -> List<Offer> {
  claim every offer in result {
    offer.shift.date == date and offer.is_available(state, rules, now)
  }

  keys = state.duties.all().under(date).keys()
  prove every key in keys { key.0 == date }
  available = keys.filter_map(key => Offer.of(state, key, rules, now))
  prove every offer in available {
    offer.shift.date == date and offer.is_available(state, rules, now)
  }

  available.sorted_by(offer => (offer.starts.minutes, offer.shift.duty[..]))
}

// What's left to pick on each day of a week, from Monday on.
pub type Offers { days: List<List<Offer>>, listed_at: ProofOnly<Moment> }

pub fn Offers.of(state: State, week: Monday, rules: WorkRules, now: Moment) -> Offers {
  claim result.are_available(state, week, rules, now)

  Offers {
    days: calendar.days_of(week).map(date => offers_on(state, date, rules, now)),
    listed_at: proof_only(now),
  }
}

pub fn Offers.remove(edit self, taken: [DayKey]) {
  claim @are_left_of(old self, taken)

  for key in taken {
    @days[key.0.weekday() - 1].retain(offer => offer.shift.duty != key.1)
  }
}

// Returns the duties that this driver's bid finds, in the order of its choices.
pub fn Offers.find(
  self,
  state: State,
  week: Monday,
  driver: Str,
  bid: Bid,
  rules: WorkRules,
) -> List<DayKey> {
  proved require @are_available(state, week, rules, @listed_at)
  proved require identical(roster_spec.rules_of(state), some(rules))
  claim result.size <= bid.max_duties and result.all_distinct(key => key)
  claim every key in result {
    bid_spec.asks_for(state, bid, key) and bid_spec.is_on_offer(state, week, key, @listed_at)
  }

  claim if shifts.is_within_a_day_of_utc(rules.local) and roster_spec.is_active(state, driver) {
    roster_spec.may_take(state, driver, week, result, rules)
  }

  if not state.is_active_driver(driver) { return [] }
  var found = List<DayKey>(), held = state.shifts_around(driver, week, [], rules.local)
  spec first = held
  for choice in bid.choices {
    // No choice takes her past her maximum, or finds a duty again.
    invariant found.size <= bid.max_duties and found.all_distinct(key => key)
    invariant every key in found {
      bid_spec.asks_for(state, bid, key) and bid_spec.is_on_offer(state, week, key, @listed_at)
    }

    invariant fitting.extends(state, held, first, week, found, rules.local)
    invariant fitting.all_fit(state, first, week, found, rules)

    if found.size == bid.max_duties { break }
    shift = @best_match(choice, held, rules) else continue
    prove roster_spec.is_placed(state, shift, rules.local) and shift.date.monday() == week
    prove bid_spec.matches(state, choice, shift.key())
    prove not roster_spec.has_begun(state, shift.key(), @listed_at)
    prove state.assignments.row(shift.key()) is none
    prove roster_spec.is_allowed(state, shift.key(), rules)
    proof fitting.one_more_shift(state, held, first, week, found, shift, rules)
    found.push(shift.key())
    held.push(shift)
  }

  proof fitting.suffices_for_a_bid(state, driver, week, found, first, rules)
  found
}

// The first match that a driver who has `held` can work too.
fn Offers.best_match(self, choice: Choice, held: [Shift], rules: WorkRules) -> Shift? {
  claim if result is some(shift) {
    (any offer in @days[choice.date.weekday() - 1] {
      offer.shift == shift and offer.matches(choice)
    })
      and (every other in held { shifts.are_apart(shift, other, rules.law) })
      and shift.driving_minutes + shifts.driving_in(held, shift.date.monday())
        <= rules.law.max_weekly_driving_minutes
  }

  spare_minutes =
    rules.law.max_weekly_driving_minutes - shifts.minutes_driven(held, choice.date.monday())
  best = @days[choice.date.weekday() - 1].first_where(offer => {
    offer.matches(choice)
      and offer.shift.driving_minutes <= spare_minutes
      and held.all(other => offer.shift.is_apart_from(other, rules.law))
  })

  best?.shift
}
