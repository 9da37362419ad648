// How the turn moves down a week's queue, running the bids that it comes to.
import server/http
import ./bid_spec
import ./bids { Bid, Run }
import ./calendar { Monday }
import ./offers { Offers }
import ./roster_lemmas { only_adds_lawfully }
import ./roster_spec
import ./state { State, WorkRules }
import ./turn_lemmas { advances_in_turn, passes_only_filled }
import ./weeks { Assignment, Outcome, Place, Turn }

// For a route that can run bids, which mustn't fail however many there are. With a time limit, its
// change shares the core with other requests. It's still stopped at 40 times `cpu`, so that's set
// to allow the same ten minutes.
pub const route_options = http.Options { time_limit: 10m, cpu: 15s }

pub fn end_turn(edit state: State, week: Monday, turn: Turn, outcome: Outcome, now: Moment) {
  proved require state.stages.row(week) == some(:picking(turn))
  claim succeeds or roster_spec.rules_of(old state) is none
  claim turn_lemmas.ends_turn(old state, state, week, turn, now)
  claim turn_lemmas.gives_only_by_bids(old state, state, week, now)
  claim only_adds_lawfully(old state, state, week)

  pass_on(edit state, week, turn, outcome, now)
  spec passed = state

  // Passing on gives no duty.
  proof roster_lemmas.giving_nothing_adds_lawfully(old state, passed, week)
  run_next_bids(edit state, week, now)

  // Each of the two steps is lawful, and so the whole is.
  proof roster_lemmas.adding_lawfully_is_transitive(old state, passed, state, week)
}

fn pass_on(edit state: State, week: Monday, turn: Turn, outcome: Outcome, now: Moment) {
  _ = state.queue.update((week, turn.position), place => { place.outcome = outcome })
  position = turn.position + 1
  next = state.queue.get((week, position)) else return state.stages.put(week, :assigning)
  state.stages.put(week, :picking(Turn { ..turn, position, driver: next.driver, began_at: now }))
}

// Runs bids until it's the turn of a driver who has none waiting.
pub fn run_next_bids(edit state: State, week: Monday, now: Moment) {
  // Listing the offers reads every duty of the week, which most turns can do without.
  if state.stage(week) is :picking(turn) and state.waiting_bid(week, turn.driver) is not none {
    go_down_queue(edit state, week, turn, now, is_closing: false)
  }
}

// Runs every waiting bid, and marks each turn that isn't filled as missed.
pub fn close(edit state: State, week: Monday, turn: Turn, now: Moment) {
  proved require state.stages.row(week) == some(:picking(turn))

  go_down_queue(edit state, week, turn, now, is_closing: true)
}

fn go_down_queue(edit state: State, week: Monday, first: Turn, now: Moment, is_closing: Bool) {
  require state.queue.get((week, first.position))?.driver == first.driver
  proved require state.stages.row(week) == some(:picking(first))
  claim succeeds == (roster_spec.rules_of(old state) is not none)
  claim advances_in_turn(old state, state, week, first, now)
  claim only_adds_lawfully(old state, state, week)
  claim is_closing or passes_only_filled(state, week, first.position)
  claim if succeeds and state.stages.row(week) is some(:picking(turn)) {
    not is_closing and state.waiting_bid(week, turn.driver) is none
  }

  rules = state.work_rules()
  var left = Offers.of(state, week, rules, now)
  while state.stage(week) is :picking(turn) {
    invariant identical(roster_spec.rules_of(state), some(rules))
    invariant left.are_available(state, week, rules, now)
    invariant advances_in_turn(old state, state, week, first, now)
    invariant is_closing or passes_only_filled(state, week, first.position)

    // No later bid makes an earlier one's duties unlawful.
    invariant only_adds_lawfully(old state, state, week)

    spec between = state
    if state.waiting_bid(week, turn.driver) is some(bid) {
      run_bid(edit state, edit left, week, turn, bid, rules, now)
    } else if is_closing {
      pass_on(edit state, week, turn, :missed, now)
    } else {
      break
    }

    proof turn_lemmas.advancing_in_turn_is_transitive(
      old state,
      between,
      state,
      week,
      first,
      turn,
      now,
    )
    proof roster_lemmas.adding_lawfully_is_transitive(old state, between, state, week)
  }
}

fn run_bid(
  edit state: State,
  edit left: Offers,
  week: Monday,
  turn: Turn,
  bid: Bid,
  rules: WorkRules,
  now: Moment,
) {
  proved require state.stages.row(week) == some(:picking(turn))
  proved require state.queue.row((week, turn.position))?.driver == turn.driver
  proved require state.waiting_bid(week, turn.driver) == bid
  proved require identical(roster_spec.rules_of(state), some(rules))
  proved require left.are_available(state, week, rules, now)
  claim left.are_available(state, week, rules, now)
  claim advances_in_turn(old state, state, week, turn, now)
  claim only_adds_lawfully(old state, state, week)
  claim passes_only_filled(state, week, turn.position)

  driver = turn.driver
  found = left.find(state, week, driver, bid, rules)
  is_filled = found.size >= bid.min_duties and state.is_active_driver(driver)
  state.bid_runs.put((week, driver), Run { position: turn.position, found, is_filled })
  if not is_filled { return }

  for key in found {
    state.assignments.put(key, Assignment { driver, source: :picked })
  }

  left.remove(found)
  pass_on(edit state, week, turn, :picked, now)
  proof roster_lemmas.giving_adds_lawfully(old state, state, driver, week, found, rules)
  proof offers.untaken_offers_stay_available(
    old state,
    state,
    old left,
    left,
    driver,
    week,
    found,
    rules,
    now,
  )
  prove bid_spec.is_filled_with(state, (week, driver), found)
  prove state.is_filled_at(week, turn.position)
}
