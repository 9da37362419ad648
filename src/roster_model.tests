// Runs random requests on the server and on a plain model of NOTES.md, which calls none of the
// server's code. They must agree on every status, so a legal request that's refused fails this as
// surely as an illegal one that's accepted.
import json
import random { Rng }
import time { Date }
import server/scenarios
import ./bid_scenes
import ./law { Law }
import ./samples { usual_law }
import ./scenes { Depot, Person, with_server }

with scenarios

// ## The model

// Two weeks, with the clocks going forward early on the Sunday between them, which is day 6.
table Fortnight   | time_zone: Str     | first_day: Str | offset: Str | forward_minutes: Int {
  new_york_spring | "America/New_York" | "2027-03-08"   | "-05:00"    | 60
  new_york_autumn | "America/New_York" | "2027-11-01"   | "-04:00"    | -60
  auckland_spring | "Pacific/Auckland" | "2027-09-20"   | "+12:00"    | 60
}

// The model's clock counts real minutes from the start of the first day.
const well_ahead = -2 * 1_440

// A duty of one trip. Its name is one digit, which its copies share. Drivers are numbered from the
// longest-serving.
data Job { day: Int, name: Int, starts: Int, minutes: Int, driver: Int? = none }

// The job at that position, as it was when its driver was taken off.
data Record { at: Int, job: Job }

// One choice of a bid. `at` names the job at that position.
data Wish { day: Int, at: Int?, starts_from: Int?, ends_by: Int? }

type Status = waiting | filled | short

data Bid {
  wishes: List<Wish>,
  least: Int,
  most: Int,
  status: Status = :waiting,
  found: List<Int> = [],
}

type Phase = draft | picking(List<Int>) | assigning | final

data Model {
  fortnight: Fortnight,
  law: Law,
  jobs: List<Job>,
  strays: List<Job> = [],  // trips that are in no duty
  is_active: [Bool; 3] = [true; 3],
  phases: List<Phase> = [:draft, :draft],
  records: List<Record> = [],
  bids: Map<(Int, Int), Bid> = Map(),  // by week and driver
  now: Int = well_ahead,
}

fn Model.real_start(self, job: Job) -> Int {
  job.day * 1_440 + job.starts - if job.day >= 6 { @fortnight.forward_minutes } else { 0 }
}

fn Model.has_begun(self, at: Int) -> Bool { @real_start(@jobs[at]) <= @now }
fn Model.is_over(self, at: Int) -> Bool { @real_start(@jobs[at]) + @jobs[at].minutes <= @now }

// Whether this job has a driver who may work it.
fn Model.is_legal(self, at: Int) -> Bool {
  job = @jobs[at]
  driver = job.driver else return false
  var driving = 0
  for other_at, other in @jobs + @records.map(record => record.job) {
    if other.driver != driver { continue }
    if other.day / 7 == job.day / 7 { driving += other.minutes }
    later_by = @real_start(other) - @real_start(job)
    rest = if later_by >= 0 { later_by - job.minutes } else { -later_by - other.minutes }
    if other_at != at and (other.day == job.day or rest < @law.min_rest_minutes) { return false }
  }

  @is_active[driver]
    and job.minutes <= @law.max_duty_minutes
    and driving <= @law.max_weekly_driving_minutes
}

// These return the status that the server should.
fn Model.give(edit self, driver: Int, wanted: [Int]) -> Int {
  var trial = copy self
  for at in wanted {
    if trial.jobs[at].driver is not none { return 422 }
    trial.jobs[at].driver = driver
    trial.records.retain(record => {
      record.at != at or record.job.driver != driver or record.job.starts != @jobs[at].starts
    })
  }

  if not @is_active[driver] or not wanted.all(at => trial.is_legal(at)) { return 422 }
  @jobs = trial.jobs
  @records = trial.records
  200
}

fn Model.pick(edit self, week: Int, driver: Int, wanted: [Int]) -> Int {
  if not @is_active[driver] { return 401 }
  :picking(queue) = copy @phases[week] else return 409
  if queue[0] != driver { return 409 }
  if wanted.any(at => @has_begun(at)) { return 422 }
  status = @give(driver, wanted)
  if status == 200 { @begin_turn(week, queue[1..]) }
  status
}

fn Model.begin_turn(edit self, week: Int, queue: [Int]) {
  @phases[week] = if queue.is_empty() { :assigning } else { :picking(copy queue) }
  if queue.first() is some(driver) and @run_bid(week, driver) { @begin_turn(week, queue[1..]) }
}

fn Model.could_pick(self, driver: Int, wanted: [Int]) -> Bool {
  var trial = copy self
  not wanted.any(at => @has_begun(at)) and trial.give(driver, wanted) == 200
}

fn Wish.matches(self, at: Int, job: Job) -> Bool {
  job.day == @day
    and (@at else at) == at
    and job.starts >= (@starts_from else 0)
    and job.starts + job.minutes <= (@ends_by else 2_880)
}

fn Wish.is_backward(self) -> Bool {
  @starts_from is some(earliest) and @ends_by is some(latest) and latest < earliest
}

// Returns whether she had a bid waiting that's now filled.
fn Model.run_bid(edit self, week: Int, driver: Int) -> Bool {
  bid = copy @bids.get((week, driver)) else return false
  if bid.status != :waiting { return false }
  var found = List<Int>()
  for wish in bid.wishes {
    available =
      @jobs_in(week).filter(at => wish.matches(at, @jobs[at]) and @could_pick(driver, found + [at]))
    if found.size < bid.most
        and available.min_by(at => (@jobs[at].starts, @jobs[at].name)) is some(best) {
      found.push(best)
    }
  }

  is_filled = found.size >= bid.least and @give(driver, found) == 200
  @bids[(week, driver)] = Bid { ..bid, status: if is_filled { :filled } else { :short }, found }
  is_filled
}

// With no bid, this deletes hers.
fn Model.set_bid(edit self, week: Int, driver: Int, bid: Bid?) -> Int {
  if not @is_active[driver] { return 401 }
  if bid is some(sent) and sent.wishes.any(wish => wish.is_backward()) { return 400 }
  :picking(queue) = copy @phases[week] else return 409
  if not queue.has(driver) { return 409 }
  had_one = @bids.swap_remove((week, driver)) is not none
  @bids[(week, driver)] = bid else return if had_one { 204 } else { 404 }
  if queue[0] == driver { @begin_turn(week, queue) }
  200
}

fn Model.assign(edit self, at: Int, driver: Int) -> Int {
  if @phases[@jobs[at].day / 7] is :assigning { @give(driver, [at]) } else { 409 }
}

fn Model.unassign(edit self, at: Int, was_absent: Bool) -> Int {
  if @phases[@jobs[at].day / 7] is not :assigning { return 409 }
  if @jobs[at].driver is none { return 404 }
  if @has_begun(at) and not was_absent { @records.push(Record { at, job: @jobs[at] }) }
  @jobs[at].driver = none
  204
}

fn Model.retime(edit self, at: Int, job: Job) -> Int {
  if @phases[job.day / 7] is :picking(_) | :final or @jobs[at].driver is not none { return 409 }
  @jobs[at] = job
  204
}

fn Model.copy_day(edit self, from: Int, to: Int) -> Int {
  originals = @jobs.filter(job => job.day == from)
  if from == to { return 400 }
  if @phases[to / 7] is :picking(_) | :final { return 409 }
  if @jobs.any(job => job.day == to) or originals.is_empty() { return 409 }
  if originals.any(job => job.minutes > @law.max_duty_minutes) { return 422 }
  for job in originals { @jobs.push(Job { ..job, day: to, driver: none }) }
  200
}

fn Model.publish(edit self, week: Int) -> Int {
  queue = [0, 1, 2].filter(driver => @is_active[driver])
  if @phases[week] is not :draft { return 409 }
  if @jobs_in(week).any(at => @jobs[at].minutes > @law.max_duty_minutes) { return 422 }
  if queue.is_empty() { return 409 }
  @phases[week] = :picking(queue)
  200
}

fn Model.first_departure(self, week: Int) -> Int {
  trips = (@jobs + @strays).filter(trip => trip.day / 7 == week)
  trips.map(trip => @real_start(trip)).min() else panic("each week has jobs")
}

fn Model.close(edit self, week: Int) -> Int {
  :picking(queue) = copy @phases[week] else return 409
  if @first_departure(week) - @now > 1_440 { return 409 }
  for driver in queue { _ = @run_bid(week, driver) }
  @phases[week] = :assigning
  200
}

fn Model.withdraw(edit self, week: Int) -> Int {
  if @phases[week] is :draft | :final { return 409 }
  if @jobs_in(week).any(at => @jobs[at].driver is not none and @has_begun(at)) { return 422 }
  if not @records_in(week).is_empty() { return 422 }
  for at in @jobs_in(week) { @jobs[at].driver = none }
  @bids.retain((key, _) => key.0 != week)
  @phases[week] = :draft
  200
}

fn Model.finalize(edit self, week: Int) -> Int {
  if @phases[week] is not :assigning { return 409 }
  if @jobs_in(week).any(at => @jobs[at].driver is none) { return 422 }
  if not @jobs_in(week).all(at => @is_over(at) or @is_legal(at)) { return 422 }
  @phases[week] = :final
  200
}

fn Model.reopen(edit self, week: Int) -> Int {
  if @phases[week] is not :final { return 409 }
  @phases[week] = :assigning
  200
}

fn Model.jobs_in(self, week: Int) -> List<Int> {
  List
    .filled_by(@jobs.size, at => Int(at))
    .filter(at => @jobs[at].day / 7 == week)
    .sorted_by(at => (@jobs[at].day, @jobs[at].name))
}

fn Model.records_in(self, week: Int) -> List<Record> {
  @records.filter(record => record.job.day / 7 == week)
}

fn Model.date(self, day: Int) -> Text {
  "{Date.parse(@fortnight.first_day)?.plus_days(day) else panic("that's a date")}"
}

// ## Running it beside the server

type Step =
  | pick
  | bid
  | delete_bid
  | assign
  | unassign
  | retime
  | copy_day
  | publish
  | close
  | withdraw
  | finalize
  | reopen

// Only some trials have copies, since three drivers can seldom cover a week that's full of them.
data Trial { model: Model, depot: Depot, drivers: List<Person>, may_copy: Bool }

fn one_of<T: Copy>(edit rng: Rng, choices: [T]) -> T { choices[rng.below(choices.size)] }

fn clock(minutes: Int) -> Text { "{(minutes / 60).zero_pad(2)}:{(minutes % 60).zero_pad(2)}" }

// The times are chosen so that limits are often met exactly, or missed by a minute.
fn random_job(edit rng: Rng, day: Int, name: Int, lengths: [Int]) -> Job {
  starts = 60 * one_of(edit rng, [8, 9, 10, 18, 18, 22, 42]) - rng.below(2)
  Job { day, name, starts, minutes: one_of(edit rng, lengths) }
}

// Its times are those of one of the week's jobs, or miss them by a minute. Some end as they start,
// or as the clock on the wall would have it.
fn random_wish(edit rng: Rng, model: Model, week: Int) -> Wish {
  at = one_of(edit rng, model.jobs_in(week))
  job = model.jobs[at]
  ends = job.starts + job.minutes
  latest = one_of(edit rng, [ends, ends, ends, ends, ends % 1_440, job.starts])
  Wish {
    day: job.day,
    at: if rng.below(3) == 0 { at } else { none },
    starts_from: if rng.below(3) == 0 { job.starts + rng.below(2) } else { none },
    ends_by: if rng.below(3) == 0 { max(latest - rng.below(2), 0) } else { none },
  }
}

fn random_bid(edit rng: Rng, model: Model, week: Int) -> Bid {
  wishes = List.filled_by(rng.below(6), _ => random_wish(edit rng, model, week))
  least = rng.below(3)
  Bid { wishes, least, most: least + rng.below(3) }
}

fn bid_json(model: Model, bid: Bid) -> Text {
  choices = bid.wishes.map(wish => {
    var choice = json.object().put("date", model.date(wish.day))
    if wish.at is some(at) { choice = choice.put("name", "{model.jobs[at].name}") }
    if wish.starts_from is some(minutes) { choice = choice.put("starts_from", clock(minutes)) }
    if wish.ends_by is some(minutes) { choice = choice.put("ends_by", clock(minutes)) }
    choice.finish()
  })

  bid_scenes.bid_json(choices, bid.least, bid.most)
}

fn add_job(model: Model, depot: Depot, job: Job) {
  (starts, ends) = (clock(job.starts), clock(job.starts + job.minutes))
  scenes.add_duty(depot.scheduler, model.date(job.day), "{job.name}", starts, ends)
}

fn set_server_clock(model: Model) {
  origin = time.parse("{model.fortnight.first_day}T00:00:00{model.fortnight.offset}")
    else panic("that's a time")
  scenes.set_moment(origin + 1m * model.now)
}

fn start_trial(edit rng: Rng, may_copy: Bool) -> Trial {
  fortnight = one_of(edit rng, Fortnight.all)
  days = [0, 5, 6, 6, 7, 8, 13]
  jobs = List.filled_by(days.size, at => random_job(edit rng, days[at], at, [180, 240]))
  model = Model { fortnight, law: Law { ..usual_law(), time_zone: fortnight.time_zone }, jobs }
  set_server_clock(model)
  depot = scenes.open_depot()
  scenes.set_rules(depot.admin, model.law)
  for job in jobs { add_job(model, depot, job) }

  // They're hired last to first, so that their ids aren't in the order of their names.
  drivers = [2, 1, 0].map(at => scenes.hire(depot.admin, "d{at}", 3 - at, "200{at}-01-01"))
  Trial { model, depot, drivers: drivers.reversed(), may_copy }
}

// This goes to a moment at which an answer changes, or to a minute before it. It goes back as well
// as forward, or a long run would soon have nothing left to pick.
fn Trial.change_time(edit self, edit rng: Rng) {
  job = one_of(edit rng, @model.jobs)
  (starts, closes) = (@model.real_start(job), @model.first_departure(job.day / 7) - 1_440)
  now = one_of(edit rng, [starts, starts, starts + job.minutes, closes, closes, well_ahead])
    - rng.below(2)
  if now == @model.now - 1 { return }  // The store's clock doesn't follow so small a step back.
  @model.now = now
  set_server_clock(@model)
}

fn Trial.change_rules(edit self, edit rng: Rng) {
  @model.law.min_rest_minutes = one_of(edit rng, [660, 660, 661, 720, 2_880])
  @model.law.max_duty_minutes = one_of(edit rng, [780, 780, 240, 240, 239])
  @model.law.max_weekly_driving_minutes = one_of(edit rng, [2_400, 480, 479, 420, 419])
  scenes.set_rules(@depot.admin, @model.law)
}

fn Trial.set_active(edit self, driver: Int, is_active: Bool) {
  scenes.set_active(@depot.admin, @drivers[driver], is_active)
  if is_active and not @model.is_active[driver] {
    @drivers[driver].client = scenes.log_in("d{driver}")
  }

  @model.is_active[driver] = is_active
}

fn Trial.set_duty_limit(edit self, minutes: law.DailyMinutes) {
  @model.law.max_duty_minutes = minutes
  scenes.set_rules(@depot.admin, @model.law)
}

// The limit is tight for just this request, or the empty days would fill before any was rejected.
fn Trial.try_copy(edit self, edit rng: Rng, week: Int) -> (scenarios.Reply, Int) {
  (from, to, limit) = (rng.below(14), week * 7 + rng.below(7), @model.law.max_duty_minutes)
  @set_duty_limit(one_of(edit rng, [239, 240]))
  reply = scenes.copy_day(@depot.scheduler, @model.date(from), @model.date(to))
  expected = @model.copy_day(from, to)
  @set_duty_limit(limit)
  (reply, expected)
}

// Most steps suit the week's stage, or few would be accepted.
fn choose_step(edit rng: Rng, phase: Phase, may_copy: Bool) -> Step {
  if may_copy and rng.below(8) == 0 { return :copy_day }
  if rng.below(3) == 0 {
    return one_of(edit rng, Step.all.filter(step => step != :copy_day))
  }

  match phase {
    :draft => :publish
    :picking(_) if rng.below(2) == 0 => :bid
    :picking(_) => if rng.below(8) == 0 { :close } else { :pick }
    :assigning if rng.below(2) == 0 => :assign
    :assigning => one_of(edit rng, [
      Step.assign,
      :unassign,
      :unassign,
      :retime,
      :finalize,
      :finalize,
      :finalize,
    ])
    :final => :reopen
  }
}

// Returns the step that it took, and the status that both gave.
fn Trial.take_step(edit self, edit rng: Rng, week: Int, may_record: Bool) -> (Step, Int) {
  (step, driver) = (choose_step(edit rng, @model.phases[week], @may_copy), rng.below(3))
  (sam, monday, jobs) = (@depot.scheduler, @model.date(week * 7), @model.jobs_in(week))
  at = one_of(edit rng, jobs)
  (date, name) = (@model.date(@model.jobs[at].day), @model.jobs[at].name)
  (reply, expected) = match step {
    :pick => {
      wanted = List.filled_by(rng.below(4), _ => one_of(edit rng, jobs))
      names = wanted.map(job => "{@model.date(@model.jobs[job].day)}/{@model.jobs[job].name}")
      (
        scenes.pick_duties(@drivers[driver], monday, names.map(each => each[..])),
        @model.pick(week, driver, wanted),
      )
    }
    :bid => {
      bid = random_bid(edit rng, @model, week)
      sent = @drivers[driver].client.put("/weeks/{monday}/bid", bid_json(@model, bid))
      (sent, @model.set_bid(week, driver, bid))
    }
    :delete_bid =>
      (@drivers[driver].client.delete("/weeks/{monday}/bid"), @model.set_bid(week, driver, none))
    :assign =>
      (scenes.assign_duty(sam, date, "{name}", @drivers[driver].id), @model.assign(at, driver))
    :unassign => {
      query = if may_record {
        one_of(edit rng, ["", "?absent=false", "?absent=true"])
      } else {
        "?absent=true"
      }

      (
        sam.delete("/days/{date}/duties/{name}/driver{query}"),
        @model.unassign(at, query == "?absent=true"),
      )
    }
    :retime => {
      job = random_job(
        edit rng,
        @model.jobs[at].day,
        name,
        [180, 240].filter(length => length <= @model.law.max_duty_minutes),
      )
      deleted = sam.delete("/days/{date}/duties/{name}")
      if deleted.status() == 204 { add_job(@model, @depot, job) }
      (deleted, @model.retime(at, job))
    }
    :copy_day => @try_copy(edit rng, week)
    :publish => (scenes.publish(sam, monday), @model.publish(week))
    :close => (scenes.close_picking(sam, monday), @model.close(week))
    :withdraw => (sam.post("/weeks/{monday}/withdraw", ""), @model.withdraw(week))
    :finalize => (sam.post("/weeks/{monday}/finalize", ""), @model.finalize(week))
    :reopen => (sam.post("/weeks/{monday}/reopen", ""), @model.reopen(week))
  }

  expect reply.status() == expected
  (step, expected)
}

fn Trial.compare_rosters(self, week: Int) {
  roster = @depot.scheduler.get("/weeks/{@model.date(week * 7)}/roster")
  expect roster.int_at("duties.size") == @model.jobs_in(week).size
  for line, at in @model.jobs_in(week) {
    expect roster.text_at("duties.{line}.date") == @model.date(@model.jobs[at].day)
    expect roster.text_at("duties.{line}.starts") == clock(@model.jobs[at].starts)
    if @model.jobs[at].driver is some(driver) {
      expect roster.text_at("duties.{line}.driver.name") == "d{driver}"
    } else {
      expect roster.json_at("duties.{line}.driver") == "null"
    }
  }

  records = @model.records_in(week).sorted_by(
    record => (
      record.job.day,
      record.job.name,
      record.job.driver else panic("a record has a driver"),
    )
  )
  expect roster.int_at("relieved.size") == records.size
  for line, record in records {
    expect roster.text_at("relieved.{line}.name") == "{record.job.name}"
    expect roster.text_at("relieved.{line}.starts") == clock(record.job.starts)
    expect roster.text_at("relieved.{line}.driver.name").trim_prefix("d").to_int()
      == record.job.driver
  }
}

fn Trial.compare_bids(self, week: Int) {
  for driver, person in @drivers {
    if not @model.is_active[driver] { continue }
    shown = person.client.get("/weeks/{@model.date(week * 7)}/bid")
    if @model.bids.get((week, driver)) is some(bid) {
      found = bid.found.map(at => " {@model.jobs[at].name}").join("")
      expect bid_scenes.summary(shown) == bid.status.name + found
    } else {
      expect shown.status() == 404
    }
  }
}

fn run_trial(edit rng: Rng, steps: Int, may_copy: Bool = false) -> List<(Step, Int)> {
  var trial = start_trial(edit rng, may_copy), outcomes = List<(Step, Int)>()
  for done in 0..steps {
    if rng.below(12) == 0 { trial.change_rules(edit rng) }
    if rng.below(12) == 0 { trial.set_active(rng.below(3), rng.below(3) > 0) }
    if rng.below(4) == 0 { trial.change_time(edit rng) }
    week = rng.below(2)

    // A week with a record is never picked again, so none is left at first.
    outcomes.push(trial.take_step(edit rng, week, may_record: done > steps / 2))
    trial.compare_rosters(week)
    trial.compare_bids(week)
  }

  outcomes
}

test "the server accepts just what a plain model does" (seed: u64) {
  set_time_limit(120s)
  with_server(() => {
    var rng = random.new(seed)
    _ = run_trial(edit rng, 120)
  })
}

test "a long run has picks, bids, assignments and rosters of every outcome" {
  set_time_limit(120s)
  with_server(() => {
    var rng = random.new(1)
    outcomes = run_trial(edit rng, 4_000)
    for step in [Step.pick, :assign, :finalize] {
      for status in [200, 409, 422] {
        expect outcomes.count(outcome => outcome == (step, status)) >= 5
      }
    }

    for status in [200, 409] {
      expect outcomes.count(outcome => outcome == (Step.close, status)) >= 5
      expect outcomes.count(outcome => outcome == (Step.bid, status)) >= 5
    }

    expect outcomes.count(outcome => outcome == (Step.bid, 400)) >= 5
  })
}

test "the server accepts just what a plain model does, when days are copied too" (seed: u64) {
  set_time_limit(120s)
  with_server(() => {
    var rng = random.new(seed)
    _ = run_trial(edit rng, 120, may_copy: true)
  })
}

test "a long run has copies of every outcome" {
  set_time_limit(120s)
  with_server(() => {
    var rng = random.new(2)
    outcomes = run_trial(edit rng, 1_000, may_copy: true)
    for status in [200, 400, 409, 422] { expect outcomes.has((Step.copy_day, status)) }
  })
}

// The week's only duty is on its Sunday, when the clocks change. The other trips are in either
// week.
test "picking can be closed from just when the model says, wherever the trips are" (seed: u64) {
  with_server(() => {
    var rng = random.new(seed)
    fortnight = one_of(edit rng, Fortnight.all)
    var model = Model {
      fortnight,
      law: Law { ..usual_law(), time_zone: fortnight.time_zone },
      jobs: [random_job(edit rng, 6, 0, [180])],
      strays: List.filled_by(3, at => random_job(edit rng, rng.below(9), at + 1, [180])),
    }

    set_server_clock(model)
    depot = scenes.open_depot()
    (sam, monday) = (depot.scheduler, model.date(0))
    scenes.set_rules(depot.admin, model.law)
    _ = scenes.hire(depot.admin, "d0", 1, "2000-01-01")
    add_job(model, depot, model.jobs[0])
    for stray in model.strays {
      add_job(model, depot, stray)
      expect sam.delete("/days/{model.date(stray.day)}/duties/{stray.name}").status() == 204
    }

    expect scenes.publish(sam, monday).status() == model.publish(0)
    for minutes_ahead in [1_441, 1_440] {
      model.now = model.first_departure(0) - minutes_ahead
      set_server_clock(model)
      expect scenes.close_picking(sam, monday).status() == model.close(0)
    }

    expect model.phases[0] is :assigning
  })
}
