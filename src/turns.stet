// How the turn moves down a week's queue, running the bids that it comes to.
import server/http
import ./bids { Bid, Run }
import ./calendar { Monday }
import ./offers { Offers }
import ./state { State, WorkRules }
import ./weeks { Assignment, Outcome, Place, Turn }

// For a route that can run bids, which mustn't fail however many there are. With a time limit, its
// change shares the core with other requests, and isn't stopped for its CPU time.
pub const route_options = http.Options { time_limit: 10m }

pub fn end_turn(edit state: State, week: Monday, turn: Turn, outcome: Outcome, now: Moment) {
  pass_on(edit state, week, turn, outcome, now)
  run_due_bids(edit state, week, now)
}

fn pass_on(edit state: State, week: Monday, turn: Turn, outcome: Outcome, now: Moment) {
  state.queue.put((week, turn.position), Place { driver: turn.driver, outcome })
  position = turn.position + 1
  next = state.queue.get((week, position)) else return state.stages.put(week, :assigning)
  state.stages.put(week, :picking(Turn { ..turn, position, driver: next.driver, began_at: now }))
}

// Runs bids until it's the turn of a driver who has none waiting.
pub fn run_due_bids(edit state: State, week: Monday, now: Moment) {
  // Listing the offers reads every duty of the week, which most turns can do without.
  if state.stage(week) is :picking(turn) and state.waiting_bid(week, turn.driver) is not none {
    go_down_queue(edit state, week, now, is_closing: false)
  }
}

// Runs every waiting bid, and marks each turn that isn't filled as missed.
pub fn close(edit state: State, week: Monday, now: Moment) {
  go_down_queue(edit state, week, now, is_closing: true)
}

fn go_down_queue(edit state: State, week: Monday, now: Moment, is_closing: Bool) {
  rules = state.work_rules()
  var left = Offers.of(state, week, rules, now)
  while state.stage(week) is :picking(turn) {
    if state.waiting_bid(week, turn.driver) is some(bid) {
      run_bid(edit state, edit left, week, turn, bid, rules, now)
    } else if is_closing {
      pass_on(edit state, week, turn, :missed, now)
    } else {
      break
    }
  }
}

fn run_bid(
  edit state: State,
  edit left: Offers,
  week: Monday,
  turn: Turn,
  bid: Bid,
  rules: WorkRules,
  now: Moment,
) {
  driver = turn.driver
  found = left.find(state, week, driver, bid, rules)
  is_filled = found.size >= bid.min_duties and state.is_active_driver(driver)
  state.bid_runs.put((week, driver), Run { position: turn.position, found, is_filled })
  if not is_filled { return }

  for key in found {
    state.assignments.put(key, Assignment { driver, source: :picked })
  }

  for key in found { left.remove(key) }
  pass_on(edit state, week, turn, :picked, now)
}
