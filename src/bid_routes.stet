// The routes for a driver's own bid. None of them takes a driver's id, so none can reach another's.
import error
import json { Json }
import time { Date }
import server/http { Request, Response }
import server/verbs { Verbs }
import ./access { Employee }
import ./bids { Bid, Choice, Choices, DutyCount }
import ./calendar { Monday }
import ./reasons { Reason, reject }
import ./roster_lemmas
import ./roster_spec
import ./state { State, database }
import ./turns

pub fn add_routes(edit router: http.Router<Text>) {
  router.read("GET /weeks/:week/bid", show)
  router.write("DELETE /weeks/:week/bid", delete)
  router.with(turns.route_options, group => group.write("PUT /weeks/:week/bid", leave))
}

type Status = waiting | filled | short
data FoundDuty { date: Date, name: Text }

data BidView is Json {
  choices: List<Choice>,
  min_duties: Int,
  max_duties: Int,
  status: Status,
  found: List<FoundDuty>,
}

fn view(state: State, week: Monday, driver: Str) -> BidView {
  Bid { choices, min_duties, max_duties } = error.found(state.bids.get((week, driver)))
  waiting = BidView { choices, min_duties, max_duties, status: :waiting, found: [] }
  run = state.bid_runs.get((week, driver)) else return waiting
  found = run.found.map(((date, name)) => FoundDuty { date, name })
  BidView { ..waiting, status: if run.is_filled { :filled } else { :short }, found }
}

fn show(caller: Employee, week: Monday) -> BidView { view(database.state(), week, caller.id) }

fn ends_before_it_starts(choice: Choice) -> Bool {
  choice.starts_from is some(earliest)
    and choice.ends_by is some(latest)
    and latest.minutes < earliest.minutes
}

// A bid that's already saved may have such a choice, so a Bid allows it.
type NewChoices = Choices
  where not it.any(choice => ends_before_it_starts(choice)),
    "can't have an ends_by before its starts_from (write 02:00 the next morning as 26:00)"

data NewBid is Json { choices: NewChoices, min_duties: DutyCount, max_duties: DutyCount }
  where min_duties <= max_duties, "min_duties can't be more than max_duties"

fn leave(caller: Employee, request: Request, week: Monday, new: NewBid) -> Response {
  database.write(request, caller, (state, tx) => {
    bid = Bid { choices: new.choices, min_duties: new.min_duties, max_duties: new.max_duties }
    check_has_turn_left(state, week, tx.user_id)
    error.check(
      bid.choices.all(choice => choice.date.monday() == week),
      "every choice must be in that week",
    )
    unknown = bid.choices.filter_map(choice => unknown_duty(state, choice))
    if not unknown.is_empty() {
      return reject("the bid names duties that don't exist", unknown)
    }

    replace_bid(edit state, week, tx.user_id, bid, tx.now)
    http.json_of(200, view(state, week, tx.user_id))
  })
}

fn replace_bid(edit state: State, week: Monday, driver: Str, bid: Bid, now: Moment) {
  claim roster_spec.gives_duties_lawfully(old state, state)

  state.bids.put((week, driver), bid)
  state.bid_runs.remove((week, driver))
  if state.stage(week) is :picking(turn) and turn.driver == driver {
    spec saved = state
    proof roster_lemmas.giving_nothing_adds_lawfully(old state, saved, week)
    turns.run_next_bids(edit state, week, now)
    proof roster_lemmas.adding_lawfully_is_transitive(old state, saved, state, week)
  }
}

fn unknown_duty(state: State, choice: Choice) -> Reason? {
  name = try choice.name
  if state.duties.has((choice.date, name)) { return none }
  Reason { code: :unknown_duty, message: "there's no such duty", date: choice.date, duty: name }
}

fn delete(caller: Employee, request: Request, week: Monday) -> Response {
  database.write(request, caller, (state, tx) => {
    check_has_turn_left(state, week, tx.user_id)
    _ = error.found(state.bids.get((week, tx.user_id)))
    state.bids.remove((week, tx.user_id))
    state.bid_runs.remove((week, tx.user_id))
    http.empty(204)
  })
}

fn check_has_turn_left(state: State, week: Monday, user: Str) {
  :picking(turn) = state.stage(week) else fail state.wrong_stage(week)
  to_come = state.queue.all().under(week).from((week, turn.position))
  if not to_come.any(row => row.value().driver == user) {
    fail error.conflict("you have no turn left in that week", code: "no_turn_left")
  }
}
