// The routes for publishing a week's duties, and for the turns in which drivers pick them.
import error
import json { Json }
import server/http { Request, Response }
import server/verbs { Verbs }
import ./access { Employee, Scheduler }
import ./bid_spec
import ./calendar { Monday, ServiceDate }
import ./network { Name }
import ./reasons { reject }
import ./roster_lemmas
import ./roster_spec { works }
import ./shifts
import ./state { DayKey, State, database }
import ./turn_lemmas
import ./turns { end_turn }
import ./views
import ./weeks { Assignment, Outcome, Place, Turn, TurnMinutes }

pub fn add_routes(edit router: http.Router<Text>) {
  router.read("GET /weeks/:week", show_week)
  router.read("GET /weeks/:week/queue", show_queue)
  router.with(turns.route_options, group => {
    group.write("POST /weeks/:week/picks", pick)
    group.write("POST /weeks/:week/skip", skip)
    group.write("POST /weeks/:week/close-picking", close_picking)
  })

  // These go through every duty of the week.
  router.with(http.Options { cpu: 2s, memory: reasons.request_memory }, group => {
    group.write("POST /weeks/:week/publish", publish)
    group.write("POST /weeks/:week/withdraw", withdraw)
  })
}

fn show_week(_: Employee, week: Monday) -> views.WeekView { views.of_week(database.state(), week) }

data Queue is Json { queue: List<PlaceView> }
data PlaceView is Json { driver: views.DriverName, outcome: Outcome, has_bid: Bool }

fn show_queue(_: Employee, request: Request, week: Monday) -> Queue {
  database.read(request, state => {
    places = state.queue.all().under(week).values()
    Queue {
      queue: places.map(place => PlaceView {
        driver: views.of_driver(state, place.driver),
        outcome: place.outcome,
        has_bid: state.bids.has((week, place.driver)),
      }),
    }
  })
}

data Publication is Json { turn_minutes: TurnMinutes }

fn publish(by: Scheduler, request: Request, week: Monday, sent: Publication) -> Response {
  database.write(
    request,
    by.caller,
    (state, tx) => start_picking(edit state, week, sent.turn_minutes, tx.now),
  )
}

fn start_picking(edit state: State, week: Monday, minutes: TurnMinutes, now: Moment) -> Response {
  // A week is rejected just if today's rules forbid one of its duties.
  claim if succeeds {
    (result.status == 200) == every key: DayKey {
      if key.0.monday() == week and (old state).duties.row(key) is not none {
        roster_spec.rules_of(old state) is some(rules)
          and roster_spec.is_allowed(old state, key, rules)
      }
    }
  }

  if state.stage(week) is not :draft { fail state.wrong_stage(week) }
  dates = calendar.days_of(week)
  if dates.all(date => state.duties.count_under(date) == 0) {
    fail error.conflict("the week has no duties", code: "no_duties")
  }

  problems = state.unworkable_duties(dates)
  if not problems.is_empty() {
    return reject("the rules have changed since some duties were made", problems)
  }

  for position, driver in state.picking_order() {
    state.queue.put((week, position), Place { driver })
  }

  first =
    state.queue.get((week, 0)) else fail error.conflict("there are no drivers", code: "no_drivers")
  turn = Turn { position: 0, driver: first.driver, began_at: now, minutes }
  state.stages.put(week, :picking(turn))
  http.json_of(200, views.of_week(state, week))
}

// This is how the schedule is changed during picking. Every pick and bid is dropped, so that nobody
// has chosen from different duties than their juniors will.
fn withdraw(by: Scheduler, request: Request, week: Monday) -> Response {
  database.write(request, by.caller, (state, tx) => make_draft(edit state, week, tx.now))
}

fn make_draft(edit state: State, week: Monday, now: Moment) -> Response {
  // A week that isn't final can be withdrawn until someone starts work in it.
  claim if roster_spec.rules_of(old state) is not none {
    (succeeds and result.status == 200)
      == ((old state).stages.row(week) is some(:picking(_) | :assigning)
        and roster_spec.is_unworked(old state, week, now))
  }

  if state.stage(week) is not :picking(_) | :assigning { fail state.wrong_stage(week) }
  begun = state.work_begun(week, now)
  if not begun.is_empty() {
    return reject("drivers have started work in that week", begun)
  }

  _ = state.queue.remove_range(:under(week))
  _ = state.bids.remove_range(:under(week))
  _ = state.bid_runs.remove_range(:under(week))
  state.stages.remove(week)
  for key in state.assigned_duties(week) { state.assignments.remove(key) }
  http.json_of(200, views.of_week(state, week))
}

data PickedDuty is Json { date: ServiceDate, name: Name }
fn PickedDuty.key(self) -> DayKey { (@date, @name) }

type PickedDuties = List<PickedDuty> where it.size <= 7, "must have at most one duty for each day"
data Picks is Json { duties: PickedDuties }

// A driver takes their whole week at once, or none of it. An empty list passes.
fn pick(caller: Employee, request: Request, week: Monday, sent: Picks) -> Response {
  wanted = sent.duties.map(duty => duty.key())
  database.write(
    request,
    caller,
    (state, tx) => take_turn(edit state, week, tx.user_id, wanted, tx.now),
  )
}

fn take_turn(
  edit state: State,
  week: Monday,
  user: Str,
  wanted: [DayKey],
  now: Moment,
) -> Response {
  // Every legal pick is accepted, and no other.
  claim if roster_spec.rules_of(old state) is some(rules)
      and shifts.is_within_a_day_of_utc(rules.local) {
    (succeeds and result.status == 200)
      == ((old state).stages.row(week) is some(:picking(turn))
        and turn.driver == user
        and (every key in wanted { key.0.monday() == week })
        and (every key in wanted { not roster_spec.has_begun(old state, key, now) })
        and roster_spec.may_take(old state, user, week, wanted, rules))
  }

  // The driver gets all that they asked for, and nothing else. `guard_bids` sees to it that no bid
  // of theirs is waiting in their own turn.
  claim if succeeds and result.status == 200 and (old state).waiting_bid(week, user) is none {
    every key: DayKey {
      works(state, user, key) == (wanted.has(key) or works(old state, user, key))
    }
  }

  claim roster_spec.gives_duties_lawfully(old state, state)

  // Beyond that, a pick only ends its turn and runs the bids behind it.
  claim if succeeds and result.status != 200 { identical(state, old state) }
  claim if succeeds and result.status == 200 {
    (old state).stages.row(week) is some(:picking(turn))
      and turn.driver == user
      and turn_lemmas.ends_turn(old state, state, week, turn, now)
  }

  claim every key: DayKey {
    identical(state.assignments.row(key), (old state).assignments.row(key))
      or (bid_spec.is_on_offer(old state, week, key, now)
        and (works(state, user, key) or bid_spec.went_by_bid(old state, state, key)))
  }

  :picking(turn) = state.stage(week) else fail state.wrong_stage(week)
  if turn.driver != user {
    fail error.conflict("it isn't your turn", code: "not_your_turn")
  }

  error.check(wanted.all(key => key.0.monday() == week), "every duty must be in that week")
  rules = state.work_rules()
  problems = state.problems_giving(user, week, wanted, rules)
    + state.too_late_to_pick(wanted, rules.local, now)
  if not problems.is_empty() { return reject("you can't take those duties", problems) }

  for key in wanted {
    state.assignments.put(key, Assignment { driver: user, source: :picked })
  }

  spec picked = state
  proof roster_lemmas.giving_adds_lawfully(old state, picked, user, week, wanted, rules)
  end_turn(edit state, week, turn, :picked, now)
  proof roster_lemmas.adding_lawfully_is_transitive(old state, picked, state, week)
  http.json_of(200, views.of_week(state, week))
}

// Naming the driver keeps a late or repeated request from skipping someone else.
data Skip is Json { driver: Text }

// A turn never ends by itself, so neither a night nor an outage can cost a driver their place.
fn skip(by: Scheduler, request: Request, week: Monday, sent: Skip) -> Response {
  database.write(request, by.caller, (state, tx) => {
    :picking(turn) = state.stage(week) else fail state.wrong_stage(week)
    if turn.driver != sent.driver {
      fail error.conflict("it isn't that driver's turn", code: "not_their_turn")
    }

    if tx.now < turn.due_at() and state.is_active_driver(turn.driver) {
      fail error.conflict("the driver has until {turn.due_at()}", code: "turn_not_over")
    }

    end_turn(edit state, week, turn, :missed, tx.now)
    http.json_of(200, views.of_week(state, week))
  })
}

// Leftovers can't be assigned during picking, so this keeps slow turns from stranding a bus.
fn close_picking(by: Scheduler, request: Request, week: Monday) -> Response {
  database.write(request, by.caller, (state, tx) => end_all_turns(edit state, week, tx.now))
}

fn end_all_turns(edit state: State, week: Monday, now: Moment) -> Response {
  // Picking can be closed from a day before the week's first trip, and no sooner.
  claim if roster_spec.rules_of(old state) is not none {
    (succeeds and result.status == 200)
      == ((old state).stages.row(week) is some(:picking(_))
        and roster_spec.may_close_picking(old state, week, now))
  }

  claim if succeeds { state.stages.row(week) is some(:assigning) }

  // Every pick is kept, and only a filled bid adds to them.
  claim every key: DayKey {
    identical(state.assignments.row(key), (old state).assignments.row(key))
      or bid_spec.went_by_bid(old state, state, key)
  }

  :picking(turn) = state.stage(week) else fail state.wrong_stage(week)
  if not state.may_close_picking(week, now) {
    fail error.conflict("the week's first trip is more than 24 hours away", code: "too_early")
  }

  turns.close(edit state, week, turn, now)
  http.json_of(200, views.of_week(state, week))
}
