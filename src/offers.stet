// Which duties a bid finds. One request may run 10,000 bids, so each duty is read and checked just
// once, and a bid then only compares times.
import time { Date }
import ./bids { Bid, Choice }
import ./calendar { ClockTime, Monday }
import ./shifts { Shift }
import ./state { DayKey, State, WorkRules }

// A duty that's free, hasn't begun, and is allowed by today's rules.
data Offer { shift: Shift, starts: ClockTime, ends: ClockTime }

fn Offer.of(state: State, key: DayKey, rules: WorkRules, now: Moment) -> Offer? {
  if state.assignments.has(key) { return none }
  duty = try state.duties.get(key)
  shift = Shift.of(key.0, key.1, duty, rules.local)
  if shift.has_begun(now) or not duty.problems(rules.law, rules.network).is_empty() { return none }
  Offer { shift, starts: duty.starts(), ends: duty.ends() }
}

fn Offer.matches(self, choice: Choice) -> Bool {
  if choice.starts_from is some(earliest) and @starts.minutes < earliest.minutes { return false }
  if choice.ends_by is some(latest) and @ends.minutes > latest.minutes { return false }
  if choice.name is some(name) and @shift.duty != name { return false }
  @shift.date == choice.date
}

// The earliest comes first, and then the first by name.
fn offers_on(state: State, date: Date, rules: WorkRules, now: Moment) -> List<Offer> {
  keys = state.duties.all().under(date).keys()
  keys
    .filter_map(key => Offer.of(state, key, rules, now))
    .sorted_by(offer => (offer.starts.minutes, offer.shift.duty[..]))
}

// What's left to pick on each day of a week, from Monday on.
pub type Offers { days: List<List<Offer>> }

pub fn Offers.of(state: State, week: Monday, rules: WorkRules, now: Moment) -> Offers {
  Offers { days: calendar.days_of(week).map(date => offers_on(state, date, rules, now)) }
}

pub fn Offers.remove(edit self, taken: DayKey) {
  @days[taken.0.weekday() - 1].retain(offer => offer.shift.duty != taken.1)
}

// Returns the duties that this driver's bid finds, in the order of its choices.
pub fn Offers.find(
  self,
  state: State,
  week: Monday,
  driver: Str,
  bid: Bid,
  rules: WorkRules,
) -> List<DayKey> {
  if not state.is_active_driver(driver) { return [] }
  var found = List<DayKey>(), held = state.shifts_around(driver, week, [], rules.local)
  for choice in bid.choices {
    if found.size == bid.max_duties { break }
    shift = @best_match(choice, held, rules) else continue
    found.push(shift.key())
    held.push(shift)
  }

  found
}

// The first match that a driver who has `held` can work too.
fn Offers.best_match(self, choice: Choice, held: [Shift], rules: WorkRules) -> Shift? {
  spare_minutes =
    rules.law.max_weekly_driving_minutes - shifts.minutes_driven(held, choice.date.monday())
  best = @days[choice.date.weekday() - 1].first_where(offer => {
    offer.matches(choice)
      and offer.shift.driving_minutes <= spare_minutes
      and held.all(other => offer.shift.is_apart_from(other, rules.law))
  })

  best?.shift
}
