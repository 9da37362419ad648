// What a driver can count on from her bid, for the claims. None of this runs.
import time { Date }
import ./bids { Bid, Choice, Run }
import ./duty_spec
import ./roster_spec
import ./state { BidKey, DayKey, State }

pub spec fn matches(state: State, choice: Choice, key: DayKey) -> Bool {
  state.duties.row(key) is some(duty)
    and key.0 == choice.date
    and (if choice.name is some(name) { key.1 == name })
    and (if choice.starts_from is some(earliest) {
      duty_spec.start(duty.pieces[0]) >= earliest.minutes
    })
    and if choice.ends_by is some(latest) {
      duty_spec.end(duty.pieces[duty.pieces.size - 1]) <= latest.minutes
    }
}

pub spec fn asks_for(state: State, bid: Bid, key: DayKey) -> Bool {
  any choice in bid.choices { matches(state, choice, key) }
}

// Whether this duty is in that week, is free, and hasn't begun.
pub spec fn is_on_offer(state: State, week: Date, key: DayKey, now: Moment) -> Bool {
  key.0.monday() == week
    and state.assignments.row(key) is none
    and not roster_spec.has_begun(state, key, now)
}

// Whether the driver has each of these duties, asked for it, and wanted that many.
pub spec fn is_filled_with(state: State, bidder: BidKey, found: [DayKey]) -> Bool {
  state.bids.row(bidder) is some(bid)
    and bid.min_duties <= found.size <= bid.max_duties
    and found.all_distinct(key => key)
    and every key in found {
      asks_for(state, bid, key) and roster_spec.works(state, bidder.1, key)
    }
}

pub spec fn fills_bids_as_asked(before: State, after: State) -> Bool {
  every bidder: BidKey {
    if after.bid_runs.row(bidder) is some(run) and run.is_filled {
      identical(before.bid_runs.row(bidder), some(run)) or is_filled_with(after, bidder, run.found)
    }
  }
}

// Whether this duty was free, and has gone to a driver whose waiting bid was filled with it.
pub spec fn went_by_bid(before: State, after: State, key: DayKey) -> Bool {
  before.assignments.row(key) is none
    and after.assignments.row(key) is some(given)
    and before.bid_runs.row((key.0.monday(), given.driver)) is none
    and after.bid_runs.row((key.0.monday(), given.driver)) is some(run)
    and run.is_filled
    and run.found.has(key)
}
