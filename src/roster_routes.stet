// The routes that show a week's roster and its problems, and those by which schedulers finish it
// once picking is over.
import error
import json { Json }
import time { Date }
import server/http { Request, Response }
import server/verbs { Verbs }
import ./access { Employee, Scheduler }
import ./calendar { ClockTime, Monday, ServiceDate }
import ./duties { Duty }
import ./network { Name }
import ./reasons { Listed, reject }
import ./roster_lemmas
import ./roster_spec
import ./shifts
import ./state { DayKey, State, database, record_key }
import ./views { DriverName, DutyView }
import ./weeks { Assignment }

pub fn add_routes(edit router: http.Router<Text>) {
  router.read("GET /weeks/:week/roster", show_roster)
  router.read("GET /weeks/:week/my-duties", show_own_duties)
  router.read("GET /days/:date/duties/:name/candidates", list_candidates)
  router.write("PUT /days/:date/duties/:name/driver", assign)
  router.write("DELETE /days/:date/duties/:name/driver", unassign)
  router.write("POST /weeks/:week/reopen", reopen)

  // These go through every trip of the week.
  router.with(http.Options { cpu: 2s, memory: reasons.request_memory }, group => {
    group.read("GET /weeks/:week/problems", list_problems)
    group.write("POST /weeks/:week/finalize", finalize)
  })
}

data Roster { stage: Text, duties: List<RosterLine>, records: List<RosterLine> }
Roster is Json { records as "relieved" }
data RosterLine { date: Date, name: Text, starts: ClockTime, ends: ClockTime, driver: DriverName? }
RosterLine is Json { writes_null = true }

fn RosterLine.of(key: DayKey, duty: Duty, driver: DriverName?) -> RosterLine {
  RosterLine { date: key.0, name: key.1, starts: duty.starts(), ends: duty.ends(), driver }
}

fn show_roster(caller: Employee, request: Request, week: Monday) -> Roster {
  database.read(request, state => {
    access.check_may_see(caller, state.stage(week))
    duties = calendar.days_of(week).flat_map(date => {
      state.duties.all().under(date).map(row => {
        driver = state.assignments.get(row.key()).map(each => views.of_driver(state, each.driver))
        RosterLine.of(row.key(), row.value(), driver)
      })
    })

    records = calendar.days_of(week).flat_map(date => record_lines(state, date))
    Roster { stage: state.stage(week).name(), duties, records }
  })
}

fn record_lines(state: State, date: Date) -> List<RosterLine> {
  lines = state.records.all().under(date).map(row => {
    (_, name, driver) = row.key()
    RosterLine.of((date, name), row.value(), views.of_driver(state, driver))
  })

  lines.sorted_by(line => (line.name, line.driver?.name else panic("a record has a driver")))
}

data OwnDuties is Json { stage: Text, duties: List<DutyView> }

fn show_own_duties(caller: Employee, week: Monday) -> OwnDuties {
  state = database.state()
  keys = state.duties_of(caller.id, week, calendar.days_after(week, 6))
  duties = keys.map(key => views.of_duty(state, key, state.assigned_duty(key)))
  OwnDuties { stage: state.stage(week).name(), duties }
}

data Candidates is Json { drivers: List<DriverName> }

// The drivers who could be given a leftover duty, most junior first, as is the custom for work that
// nobody chose.
fn list_candidates(_: Scheduler, request: Request, date: ServiceDate, name: Name) -> Candidates {
  database.read(request, state => {
    _ = error.found(state.duties.get((date, name)))
    rules = state.work_rules()
    able = state.picking_order().reversed().filter(driver => {
      state.problems_giving(driver, date.monday(), [(date, name)], rules).is_empty()
    })

    Candidates { drivers: able.map(driver => views.of_driver(state, driver)) }
  })
}

data Chosen is Json { driver: Text }

fn assign(
  by: Scheduler,
  request: Request,
  date: ServiceDate,
  name: Name,
  sent: Chosen,
) -> Response {
  database.write(
    request,
    by.caller,
    (state, _) => give_leftover(edit state, (date, name), sent.driver),
  )
}

fn give_leftover(edit state: State, key: DayKey, driver: Str) -> Response {
  // Every legal assignment is accepted, and no other.
  claim if roster_spec.rules_of(old state) is some(rules)
      and shifts.is_within_a_day_of_utc(rules.local) {
    (succeeds and result.status == 200)
      == ((old state).stages.row(key.0.monday()) is some(:assigning)
        and roster_spec.may_take(old state, driver, key.0.monday(), [key], rules))
  }

  claim if succeeds and result.status == 200 {
    roster_spec.works(state, driver, key) and roster_spec.record_of(state, driver, key) is none
  }

  claim roster_spec.gives_duties_lawfully(old state, state)

  check_assigning(state, key.0.monday())
  duty = error.found(state.duties.get(key))
  rules = state.work_rules()
  problems = state.problems_giving(driver, key.0.monday(), [key], rules)
  if not problems.is_empty() { return reject("that driver can't take the duty", problems) }

  state.assignments.put(key, Assignment { driver, source: :assigned })
  state.records.remove(record_key(key, driver))
  proof roster_lemmas.giving_is_lawful(old state, state, driver, key.0.monday(), [key], rules)
  http.json_of(200, views.of_duty(state, key, duty))
}

// A query's Bool accepts other spellings too.
type TrueOrFalse = Text where it == "true" or it == "false", "must be true or false"

// `absent` says that the driver drove none of the duty.
data Removal is http.Query { absent: TrueOrFalse = "false" }

fn unassign(
  by: Scheduler,
  request: Request,
  date: ServiceDate,
  name: Name,
  sent: Removal,
) -> Response {
  database.write(request, by.caller, (state, tx) => {
    take_off(edit state, (date, name), sent.absent == "true", tx.now)
    http.empty(204)
  })
}

fn take_off(edit state: State, key: DayKey, was_absent: Bool, now: Moment) {
  claim if succeeds { state.assignments.row(key) is none }

  // Unless the driver was absent, everyone's work counts just as it did once the duty has begun.
  claim if roster_spec.work_has_begun(old state, key, now) and not was_absent {
    every driver: Text {
      every other: DayKey {
        identical(
          roster_spec.counted(state, driver, other),
          roster_spec.counted(old state, driver, other),
        )
      }
    }
  } else {
    identical(state.records, (old state).records)
  }

  check_assigning(state, key.0.monday())
  driver = error.found(state.assignments.get(key)).driver
  if not was_absent and state.has_begun(key, state.work_rules().local, now) {
    state.records.put(record_key(key, driver), state.assigned_duty(key))
  }

  state.assignments.remove(key)
}

data Problems is Json { problems: Listed, more: Bool? }

fn list_problems(_: Scheduler, request: Request, week: Monday) -> Problems {
  now = Clock.now()
  database.read(request, state => {
    (problems, more) = reasons.shorten(state.roster_problems(week, state.work_rules(), now))
    Problems { problems, more }
  })
}

fn finalize(by: Scheduler, request: Request, week: Monday) -> Response {
  database.write(request, by.caller, (state, tx) => make_final(edit state, week, tx.now))
}

fn make_final(edit state: State, week: Monday, now: Moment) -> Response {
  // Every legal roster is accepted, and no other.
  claim if roster_spec.rules_of(old state) is some(rules)
      and shifts.is_within_a_day_of_utc(rules.local) {
    (succeeds and result.status == 200)
      == ((old state).stages.row(week) is some(:assigning)
        and roster_spec.may_finalize(old state, week, rules, now))
  }

  claim if succeeds and result.status == 200 { state.stages.row(week) is some(:final) }
  claim roster_spec.finalizes_lawfully(old state, state, now)

  check_assigning(state, week)
  problems = state.roster_problems(week, state.work_rules(), now)
  if not problems.is_empty() { return reject("the roster can't be finalized", problems) }

  state.stages.put(week, :final)
  http.json_of(200, views.of_week(state, week))
}

// This is how a final roster is changed. Everyone keeps their duties until a scheduler moves them.
fn reopen(by: Scheduler, request: Request, week: Monday) -> Response {
  database.write(request, by.caller, (state, _) => {
    if state.stage(week) is not :final { fail state.wrong_stage(week) }
    state.stages.put(week, :assigning)
    http.json_of(200, views.of_week(state, week))
  })
}

// Until every driver has had their turn, assigning a duty would be a way to jump the queue.
fn check_assigning(state: State, week: Date) {
  if state.stage(week) is not :assigning { fail state.wrong_stage(week) }
}
