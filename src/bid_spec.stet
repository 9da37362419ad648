// What a driver can count on from her bid, for the claims. None of this runs.
import ./state { DayKey, State }

// Whether this duty was free, and has gone to a driver whose waiting bid was filled with it.
pub spec fn went_by_bid(before: State, after: State, key: DayKey) -> Bool {
  before.assignments.row(key) is none
    and after.assignments.row(key) is some(given)
    and before.bid_runs.row((key.0.monday(), given.driver)) is none
    and after.bid_runs.row((key.0.monday(), given.driver)) is some(run)
    and run.is_filled
    and run.found.has(key)
}
