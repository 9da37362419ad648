// What the claims in offers.stet say of the offers, which have to stay true to the stored rows.
part of offers

import ./roster_lemmas

spec fn Offer.is_available(self, state: State, rules: WorkRules, now: Moment) -> Bool {
  state.assignments.row(@shift.key()) is none
    and not @shift.has_begun(now)
    and roster_spec.is_allowed(state, @shift.key(), rules)
    and roster_spec.is_placed(state, @shift, rules.local)
    and state.duties.row(@shift.key()) is some(duty)
    and @starts == duty.starts()
    and @ends == duty.ends()
}

// Whether each offer is available, and is listed under its own day of that week.
pub spec fn Offers.are_available(
  self,
  state: State,
  week: Date,
  rules: WorkRules,
  now: Moment,
) -> Bool {
  @listed_at == now and every at, day in @days {
    every offer in day {
      offer.shift.date.monday() == week
        and offer.shift.date.weekday() == at + 1
        and offer.is_available(state, rules, now)
    }
  }
}

pub spec fn Offers.are_left_of(self, earlier: Offers, taken: [DayKey]) -> Bool {
  @listed_at == earlier.listed_at and @days.size == earlier.days.size and every at, day in @days {
    every offer in day {
      earlier.days[at].has(offer)
        and (offer.shift.date.weekday() != at + 1 or not taken.has(offer.shift.key()))
    }
  }
}

pub proof fn untaken_offers_stay_available(
  before: State,
  after: State,
  earlier: Offers,
  left: Offers,
  driver: Str,
  week: Date,
  taken: [DayKey],
  rules: WorkRules,
  now: Moment,
) {
  require earlier.are_available(before, week, rules, now), left.are_left_of(earlier, taken)
  require roster_lemmas.share_a_schedule(before, after),
    roster_lemmas.were_given(before, after, driver, taken)
  claim left.are_available(after, week, rules, now)
}
