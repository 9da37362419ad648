// What any number of turns add up to. `State.rules` sees only the start and the end of a change,
// so its proofs go by this.
import time { Date }
import ./bid_spec
import ./roster_lemmas
import ./roster_spec
import ./state { BidKey, DayKey, State }
import ./weeks { Turn }

// Whether the turn has gone down the queue from `first`, if it has moved at all.
pub spec fn follows_queue(
  before: State,
  after: State,
  week: Date,
  first: Turn,
  now: Moment,
) -> Bool {
  roster_lemmas.share_a_schedule(before, after)
    and identical(before.records, after.records)
    and identical(before.bids, after.bids)
    and (every key: (Date, Int) {
      after.queue.row(key)?.driver == before.queue.row(key)?.driver
    })
    and (every other: Date {
      other == week or identical(after.stages.row(other), before.stages.row(other))
    })
    and if after.stages.row(week) is some(:picking(turn)) {
      turn == first
        or (turn.position > first.position
          and turn.began_at == now
          and turn.minutes == first.minutes
          and after.queue.row((week, turn.position))?.driver == turn.driver)
    } else {
      after.stages.row(week) is some(:assigning)
    }
}

// Whether each new run is of a bid that was waiting, in a turn from `first` on that has come.
pub spec fn runs_in_turn(before: State, after: State, week: Date, first: Turn) -> Bool {
  every bidder: BidKey {
    identical(after.bid_runs.row(bidder), before.bid_runs.row(bidder))
      or (bidder.0 == week
        and before.bid_runs.row(bidder) is none
        and after.bids.row(bidder) is not none
        and after.bid_runs.row(bidder) is some(run)
        and after.queue.row((week, run.position))?.driver == bidder.1
        and run.position >= first.position
        and after.stage(week).is_past(run.position - 1)
        and if run.is_filled {
          after.stage(week).is_past(run.position)
            and bid_spec.is_filled_with(after, bidder, run.found)
        })
  }
}

pub spec fn gives_only_by_bids(before: State, after: State, week: Date, now: Moment) -> Bool {
  every key: DayKey {
    identical(after.assignments.row(key), before.assignments.row(key))
      or (key.0.monday() == week
        and bid_spec.went_by_bid(before, after, key)
        and not roster_spec.has_begun(before, key, now))
  }
}

// Whether the turn has only moved down the queue, running the bids that it came to, and no duty has
// been given out except by those.
pub spec fn advances_in_turn(
  before: State,
  after: State,
  week: Date,
  first: Turn,
  now: Moment,
) -> Bool {
  follows_queue(before, after, week, first, now)
    and runs_in_turn(before, after, week, first)
    and gives_only_by_bids(before, after, week, now)
}

// Whether a filled bid has ended each turn that's over, from position `start` on.
pub spec fn passes_only_filled(state: State, week: Date, start: Int) -> Bool {
  if state.stages.row(week) is some(:picking(turn)) {
    every position in start..turn.position { state.is_filled_at(week, position) }
  } else {
    any end: Int {
      end > start
        and state.queue.row((week, end)) is none
        and every position in start..end { state.is_filled_at(week, position) }
    }
  }
}

// Whether this turn has ended, along with any after it whose bids were filled.
pub spec fn ends_turn(before: State, after: State, week: Date, turn: Turn, now: Moment) -> Bool {
  follows_queue(before, after, week, turn, now)
    and runs_in_turn(before, after, week, turn)
    and after.stage(week).is_past(turn.position)
    and (passes_only_filled(after, week, turn.position + 1)
      or (after.stage(week) is :assigning and after.queue.row((week, turn.position + 1)) is none))
}

pub proof fn advancing_in_turn_is_transitive(
  before: State,
  between: State,
  after: State,
  week: Date,
  first: Turn,
  turn: Turn,
  now: Moment,
) {
  require between.stages.row(week) == some(:picking(turn))
  require advances_in_turn(before, between, week, first, now),
    advances_in_turn(between, after, week, turn, now)
  claim advances_in_turn(before, after, week, first, now)

  prove every bidder: BidKey {
    if between.bid_runs.row(bidder) is some(run)
        and bid_spec.is_filled_with(between, bidder, run.found) {
      bid_spec.is_filled_with(after, bidder, run.found)
    }
  }
}
