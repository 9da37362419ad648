// These break each rule in `State.rules` on purpose. The routes never do, so nothing else would
// notice if a rule were weakened or removed.
import ./calendar { ClockTime }
import ./samples { trip, usual_law, usual_network }
import ./weeks { Turn }

const monday = Date { year: 2027, month: 3, day: 8 }
const tuesday = Date { year: 2027, month: 3, day: 9 }

fn turn_of(driver: Str, position: Size) -> Stage {
  :picking(Turn { position, driver, began_at: Moment.epoch(), minutes: 60 })
}

fn put_duty(edit state: State, date: Date, name: Name, times: Str) {
  trips = [trip("{name} depot {times.replace("-", " depot ")}")]
  state.blocks.put((date, name), Block { trips, cut_after: Set() })
  state.duties.put((date, name), Duty { pieces: [Piece { block: name, trips }] })
}

fn give(edit state: State, date: Date, name: Name, driver: Str, source: weeks.Source) {
  state.assignments.put((date, name), Assignment { driver, source })
}

// Ann, Bob and Cat are queued in that order. Once it's published, Ann has "night", and "early" is
// free.
fn sample_state(stage: Stage) -> State {
  var state = State {}
  state.law.put(current, usual_law())
  state.network.put(current, Frozen.of(usual_network()))
  put_duty(edit state, monday, "night", "21:00-25:00")
  put_duty(edit state, tuesday, "early", "08:00-12:00")
  for at, name in ["ann", "bob", "cat"] {
    state.drivers.put(name, Driver { name, badge: at + 1, serving_since: monday })
    state.queue.put((monday, at), Place { driver: name })
  }

  if stage is :draft { return state }
  state.stages.put(monday, stage)
  give(edit state, monday, "night", "ann", :picked)
  state
}

// Returns the first rule that the edit breaks, or "". Sam is a scheduler.
fn broken(user: Str, stage: Stage, make_edit: fn(edit State)) -> Text {
  broken_from(sample_state(stage), user, Moment.epoch(), make_edit)
}

fn broken_from(before: State, user: Str, now: Moment, make_edit: fn(edit State)) -> Text {
  role = match user {
    "admin" => 2
    "sam" => 1
    else => 0
  }

  var after = copy before, tx = saved_state.fake_tx(user, now, role)
  make_edit(edit after)
  saved_state.run_rules(before, after, edit tx)
  tx.broken_rule.map(rule => "{rule.text()}") else ""
}

test "only the driver whose turn it is takes a duty, and only a free one" {
  (stage, rule) = (turn_of("bob", 1), "nobody picks out of turn")
  expect broken("bob", stage, state => give(edit state, tuesday, "early", "bob", :picked)) == ""
  expect broken("cat", stage, state => give(edit state, tuesday, "early", "cat", :picked)) == rule
  expect broken("sam", stage, state => give(edit state, tuesday, "early", "bob", :assigned)) == rule
  expect broken("bob", stage, state => give(edit state, monday, "night", "bob", :picked)) == rule
  expect broken("sam", stage, state => state.assignments.remove((monday, "night"))) == rule
  expect broken("bob", :assigning, state => give(edit state, tuesday, "early", "bob", :picked))
    == rule
  expect broken("sam", :final, state => state.assignments.remove((monday, "night"))) == rule
}

test "a turn passes only to the next driver, and only its own driver ends it early" {
  (stage, rule) = (turn_of("ann", 0), "turns follow the queue")
  expect broken("ann", stage, state => state.stages.put(monday, turn_of("bob", 1))) == ""
  expect broken("sam", stage, state => state.stages.put(monday, turn_of("bob", 1))) == rule
  for next in [turn_of("cat", 2), turn_of("cat", 1), :assigning, :final] {
    expect broken("ann", stage, state => state.stages.put(monday, next)) == rule
  }
}

test "only a scheduler closes picking, and only from a day before the week's first trip" {
  (before, day_before) = (sample_state(turn_of("bob", 1)), monday.start_of_day() - 3h)
  (user, now, rule) = each(
    ("sam", day_before, ""),
    ("sam", day_before - 1ms, "turns follow the queue"),
    (
      "bob",
      day_before,
      "only a scheduler moves a week on, apart from a driver who ends their own turn",
    ),
  )
  expect broken_from(before, user, now, state => state.stages.put(monday, :assigning)) == rule
}

test "a turn starts with all of its time" {
  rule = "turns follow the queue"
  next = Turn { position: 1, driver: "bob", began_at: Moment.epoch(), minutes: 60 }
  backdated = Turn { ..next, began_at: Moment.epoch() - 1m }
  for short in [backdated, Turn { ..next, minutes: 59 }] {
    expect broken("ann", turn_of("ann", 0), state => state.stages.put(monday, :picking(short)))
      == rule
  }

  first = Turn { ..backdated, position: 0, driver: "ann" }
  expect broken("sam", :draft, state => state.stages.put(monday, :picking(first))) == rule
}

test "no pick outlives a withdrawal" {
  expect broken("sam", :assigning, state => state.stages.remove(monday))
    == "a withdrawn week has no drivers"
  expect broken("sam", :assigning, state => {
    state.stages.remove(monday)
    state.assignments.remove((monday, "night"))
  }) == ""
}

test "a week can't pass for a draft and keep its queue and its picks" {
  expect broken("sam", :assigning, state => state.stages.put(monday, :draft))
    == "turns follow the queue"
}

test "the queue is by seniority, and stays as it was published" {
  expect broken("sam", :draft, state => state.stages.put(monday, turn_of("ann", 0))) == ""
  expect broken("sam", :draft, state => {
    state.queue.remove((monday, 2))
    state.stages.put(monday, turn_of("ann", 0))
  }).contains("seniority")

  expect broken("sam", turn_of("ann", 0), state => state.queue.put((monday, 1), Place {
    driver: "cat",
  })) == "a published queue keeps its order"
}

// Cat has served longest, Ann and Bob are tied but for their badges, and Dan has left.
test "of all the queues of up to four places, only the right one can be published" {
  queue = List.filled_by(4, _ => each("ann", "bob", "cat", "dan", "stranger", "gap").text())
  rule = broken("admin", :draft, state => {
    _ = state.drivers.update("cat", driver => { driver.serving_since = monday.with_day(7) })
    state.drivers.put("dan", Driver {
      name: "dan",
      badge: 4,
      serving_since: tuesday,
      is_active: false,
    })

    state.queue.clear()
    for position, driver in queue {
      if driver != "gap" { state.queue.put((monday, position), Place { driver }) }
    }

    state.stages.put(monday, turn_of(queue[0], 0))
  })

  expect (rule == "") == (queue.join(" ") == "cat ann bob gap")
}

test "a duty leaves its driver their rest" {
  expect broken("sam", :assigning, state => give(edit state, tuesday, "early", "bob", :assigned))
    == ""
  expect broken("sam", :assigning, state => give(edit state, tuesday, "early", "ann", :assigned))
    .contains("rest")
}

const record_rule = "a record comes and goes only as its driver leaves or regains the duty"

// Saves a record under the name "night", which has a copy of that duty.
fn record_night(edit state: State, driver: Str, duty: DayKey) {
  state.records.put((monday, "night", driver), state.assigned_duty(duty))
}

test "a record is made only of the duty that its driver is taken off, as it stands" {
  (driver, is_taken_off) = (each("ann", "bob"), each(true, false))
  duty: DayKey = each((monday, "night"), (tuesday, "early"))
  expect broken("sam", :assigning, state => {
    if is_taken_off { state.assignments.remove((monday, "night")) }
    record_night(edit state, driver, duty)
  }) == if driver == "ann" and is_taken_off and duty.1 == "night" { "" } else { record_rule }
}

test "a record stays until its own driver is given the duty again" {
  var recorded = sample_state(:assigning)
  recorded.assignments.remove((monday, "night"))
  record_night(edit recorded, "ann", (monday, "night"))
  taker = each("ann", "bob", "nobody")
  expect broken_from(recorded, "sam", Moment.epoch(), state => {
    if taker != "nobody" { give(edit state, monday, "night", taker, :assigned) }
    state.records.remove((monday, "night", "ann"))
  }) == if taker == "ann" { "" } else { record_rule }
}

test "a record isn't replaced by a duty with another first departure" {
  var recorded = sample_state(:assigning)
  recorded.assignments.remove((monday, "night"))
  record_night(edit recorded, "ann", (monday, "night"))
  times = each("21:00-22:00", "21:00-25:30", "20:59-25:00", "21:01-25:00")
  put_duty(edit recorded, monday, "night", times)
  expect broken_from(recorded, "sam", Moment.epoch(), state => {
    give(edit state, monday, "night", "ann", :assigned)
    state.records.remove((monday, "night", "ann"))
  }) == if times.starts_with("21:00") { "" } else { record_rule }
}

test "a duty goes only to an active driver" {
  rule = "a duty goes only to an active driver"
  expect broken("sam", :assigning, state => give(edit state, tuesday, "early", "sam", :assigned))
    == rule

  // Ann keeps the duty that she has, but Bob can't be given one.
  leaver = each("ann", "bob")
  expect broken("admin", :assigning, state => {
    _ = state.drivers.update(leaver, driver => { driver.is_active = false })
    give(edit state, tuesday, "early", "bob", :assigned)
  }) == if leaver == "bob" { rule } else { "" }
}

test "a duty is given out only if today's rules allow it, but can always be taken back" {
  rule = "a duty is given out only if today's rules allow it"
  stricter = Law { ..usual_law(), max_duty_minutes: 239 }
  expect broken("sam", :assigning, state => give(edit state, tuesday, "none", "bob", :assigned))
    == rule
  expect broken("admin", :assigning, state => {
    state.law.put(current, stricter)
    give(edit state, tuesday, "early", "bob", :assigned)
  }) == rule

  expect broken("admin", :assigning, state => {
    state.law.put(current, stricter)
    state.assignments.remove((monday, "night"))
  }) == ""
}

test "a final roster has a driver for every trip" {
  expect broken("sam", :assigning, state => state.stages.put(monday, :final)).contains("every trip")
  expect broken("sam", :assigning, state => {
    give(edit state, tuesday, "early", "bob", :assigned)
    state.stages.put(monday, :final)
  }) == ""
}

test "a trip with no driver stops its own week from being final, on whichever day it is" {
  day = each(7..=15)
  rule = broken("sam", :assigning, state => {
    give(edit state, tuesday, "early", "bob", :assigned)
    put_duty(edit state, monday.with_day(day), "extra", "12:00-13:00")
    state.stages.put(monday, :final)
  })

  expect rule == if 8 <= day <= 14 { "every trip of a final roster has a driver" } else { "" }
}

test "a roster isn't covered by someone who isn't on file as a driver" {
  var state = sample_state(:assigning)
  give(edit state, tuesday, "early", "nobody", :assigned)
  problems = state.roster_problems(monday, state.work_rules(), Moment.epoch())
  expect problems.map(reason => reason.code) == [:not_an_active_driver]
}

test "the schedule changes only in an editable week, and not under a driver" {
  expect broken("sam", :assigning, state => put_duty(edit state, tuesday, "early", "09:00-10:00"))
    == ""
  expect broken("sam", :assigning, state => put_duty(edit state, monday, "night", "09:00-10:00"))
    .contains("under its driver")
  for stage in [turn_of("ann", 0), :final] {
    expect broken("sam", stage, state => put_duty(edit state, tuesday, "new", "09:00-10:00"))
      .contains("stands still")
  }
}

test "a duty is workable, and is made of its blocks' pieces" {
  expect broken("sam", :draft, state => put_duty(edit state, tuesday, "long", "06:00-16:00"))
    .contains("workable")
  expect broken("sam", :draft, state => state.blocks.remove((monday, "night"))).contains("pieces")
  expect broken("sam", :draft, state => {
    put_duty(edit state, tuesday, "new", "09:00-10:00")
    state.blocks.remove((tuesday, "new"))
  }).contains("pieces")
}

// One driver would count for both trips, since coverage goes by their ids.
test "no two trips of a block share an id" {
  second = each("a", "b")
  trips = [trip("a depot 08:00 depot 09:00"), trip("{second} depot 09:00 depot 10:00")]
  block = Block { trips, cut_after: Set.of(["a"]) }
  expect broken("sam", :draft, state => state.blocks.put((monday, "bus"), block))
    == if second == "a" { "a block can be run when it's saved" } else { "" }
}

test "each role changes only what's theirs" {
  expect broken("admin", :draft, state => state.drivers.remove("cat")) == ""
  expect broken("sam", :draft, state => state.drivers.remove("cat")).contains("administrator")
  expect broken("sam", :draft, state => state.law.remove(current)).contains("administrator")
  expect broken("bob", :draft, state => state.duties.remove((monday, "night")))
    .contains("scheduler")
  expect broken("bob", :assigning, state => give(edit state, tuesday, "early", "bob", :assigned))
    .contains("scheduler")
  expect broken("bob", :final, state => state.stages.put(monday, :assigning)).contains("scheduler")
}

test "a driver marks only their own place in the queue" {
  (position, driver) = each((0, "ann"), (1, "bob"))
  place = Place { driver, outcome: :picked }
  expect broken("ann", turn_of("ann", 0), state => state.queue.put((monday, position), place))
    == if driver == "ann" { "" } else { "only a scheduler changes another's place in the queue" }
}

test "a day's trips and duties, and the drivers, have quotas" {
  expect broken(
    "sam",
    :draft,
    state => for bus in 0..50 {
      trips = List.filled_by(500, at => {
        trip("{bus}/{at} depot {ClockTime { minutes: at }} depot {ClockTime { minutes: at + 1 }}")
      })

      state.blocks.put((monday, "{bus}"), Block { trips, cut_after: Set() })
    },
  ).contains("25,000")
  expect broken(
    "sam",
    :draft,
    state => for at in 0..3_000 { put_duty(edit state, monday, "{at}", "08:00-09:00") },
  ).contains("3,000")
  expect broken(
    "admin",
    :draft,
    state => for badge in 4..=10_001 {
      state.drivers.put("{badge}", Driver { name: "", badge, serving_since: monday })
    },
  ).contains("10,000")
}

// It asks for any one duty on Tuesday.
fn put_bid(edit state: State, driver: Str) {
  choices: bids.Choices = [bids.Choice { date: tuesday }]
  state.bids.put((monday, driver), Bid { choices, min_duties: 1, max_duties: 1 })
}

test "only its driver leaves or removes a bid, and only during picking" {
  (user, rule) = (each("bob", "ann", "sam", "admin"), "nobody bids for another")
  expected = if user == "bob" { "" } else { rule }
  var before = sample_state(turn_of("ann", 0))
  expect broken_from(before, user, Moment.epoch(), state => put_bid(edit state, "bob")) == expected
  put_bid(edit before, "bob")
  expect broken_from(before, user, Moment.epoch(), state => state.bids.remove((monday, "bob")))
    == expected
  expect broken(user, :assigning, state => put_bid(edit state, "bob")) == rule
}

test "a bid is saved only if each choice's times are in order" {
  ends_by = each("02:00", "17:59", "18:00", "26:00")
  choices: bids.Choices = [
    bids.Choice { date: tuesday },
    bids.Choice {
      date: monday,
      starts_from: samples.clock("18:00"),
      ends_by: samples.clock(ends_by),
    },
  ]
  expect broken("bob", turn_of("ann", 0), state => {
    state.bids.put((monday, "bob"), Bid { choices, min_duties: 0, max_duties: 5 })
  }) == if ends_by < "18:00" { "no new bid asks for a duty that ends before it starts" } else { "" }
}

test "no bid outlives a withdrawal" {
  var before = sample_state(:assigning)
  put_bid(edit before, "bob")
  drops_bid = each(true, false)
  expect broken_from(before, "sam", Moment.epoch(), state => {
    state.stages.remove(monday)
    state.assignments.remove((monday, "night"))
    if drops_bid { state.bids.remove((monday, "bob")) }
  }) == if drops_bid { "" } else { "a withdrawn week has no bids" }
}

// It's Ann's turn, and these drivers have bids waiting.
fn with_bids(drivers: [Str]) -> State {
  var state = sample_state(turn_of("ann", 0))
  for driver in drivers { put_bid(edit state, driver) }
  state
}

// Saves a run that found Tuesday's "early".
fn put_run(edit state: State, driver: Str, position: Size, is_filled: Bool) {
  state.bid_runs.put((monday, driver), Run { position, found: [(tuesday, "early")], is_filled })
}

test "a turn passes over a driver only if her bid is filled" {
  (is_filled, next) = (each(true, false), each(turn_of("cat", 2), Stage.assigning))
  expect broken_from(with_bids(["bob"]), "ann", Moment.epoch(), state => {
    put_run(edit state, "bob", 1, is_filled)
    state.stages.put(monday, next)
  }) == if is_filled and next is :picking(_) { "" } else { "turns follow the queue" }
}

test "another's request gives a driver only what her filled bid found, and ends her turn" {
  var before = with_bids(["bob"])
  put_duty(edit before, tuesday, "late", "12:00-16:00")
  (name, is_filled, is_ended) = (each("early", "late"), each(true, false), each(true, false))
  expect broken_from(before, "ann", Moment.epoch(), state => {
    put_run(edit state, "bob", 1, is_filled)
    give(edit state, tuesday, name, "bob", :picked)
    state.stages.put(monday, if is_ended { turn_of("cat", 2) } else { turn_of("bob", 1) })
  }) == if name == "early" and is_filled and is_ended { "" } else { "nobody picks out of turn" }
}

test "a bid is run only in its driver's own place, and only once" {
  rule = "a bid is run once, in its turn"
  for position in [0, 1] {
    expect broken_from(with_bids(["bob"]), "bob", Moment.epoch(), state => {
      put_run(edit state, "bob", position, false)
    }) == rule
  }

  expect broken("bob", turn_of("bob", 1), state => put_run(edit state, "bob", 1, false)) == rule

  var short = with_bids(["bob"])
  put_run(edit short, "bob", 1, false)
  (user, is_over) = (each("bob", "sam"), each(true, false))
  short.stages.put(monday, if is_over { turn_of("cat", 2) } else { turn_of("bob", 1) })
  expect broken_from(short, user, Moment.epoch(), state => put_run(edit state, "bob", 1, true))
    == if user == "bob" and not is_over { "" } else { rule }
}

test "no bid is left waiting once its turn has begun" {
  (before, rule) = (with_bids(["bob"]), "no bid is left waiting once its turn has begun")
  expect broken_from(before, "ann", Moment.epoch(), state => put_bid(edit state, "ann")) == rule
  expect broken_from(before, "ann", Moment.epoch(), state => {
    state.stages.put(monday, turn_of("bob", 1))
  }) == rule

  expect broken_from(before, "sam", monday.start_of_day(), state => {
    state.stages.put(monday, :assigning)
  }) == rule
}
