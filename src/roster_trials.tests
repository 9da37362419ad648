// Runs random requests on the server and on the model in roster_model.tests. They must agree on
// every status, so a legal request that's refused fails this as surely as an illegal one that's
// accepted.
import json
import random { Rng }
import time
import server/scenarios { Reply }
import ./bid_scenes
import ./law { Law }
import ./roster_model { Bid, Fortnight, Job, Model, Wish, well_ahead }
import ./samples { usual_law }
import ./scenes { Depot, Person, with_server }

with scenarios

// ## Random draws

type Step =
  | pick
  | bid
  | delete_bid
  | assign
  | unassign
  | retime
  | copy_day
  | delete_copy
  | publish
  | close
  | withdraw
  | finalize
  | reopen

fn one_of<T: Copy>(edit rng: Rng, choices: [T]) -> T { choices[rng.below(choices.size)] }

// The times are chosen so that limits are often met exactly, or missed by a minute.
fn random_job(edit rng: Rng, day: Int, name: Int, lengths: [Int]) -> Job {
  starts = 60 * one_of(edit rng, [8, 9, 10, 18, 18, 22, 42]) - rng.below(2)
  Job { day, name, starts, minutes: one_of(edit rng, lengths) }
}

// Its times are those of one of the week's jobs, or miss them by a minute. Some end as they start,
// or as the clock on the wall would have it.
fn random_wish(edit rng: Rng, model: Model, week: Int) -> Wish {
  job = model.jobs[one_of(edit rng, model.jobs_in(week))]
  ends = job.starts + job.minutes
  latest = one_of(edit rng, [ends, ends, ends, ends, ends % 1_440, job.starts])
  Wish {
    day: job.day,
    name: if rng.below(3) == 0 { job.name } else { none },
    starts_from: if rng.below(3) == 0 { job.starts + rng.below(2) } else { none },
    ends_by: if rng.below(3) == 0 { max(latest - rng.below(2), 0) } else { none },
  }
}

fn random_bid(edit rng: Rng, model: Model, week: Int) -> Bid {
  wishes = List.filled_by(rng.below(6), _ => random_wish(edit rng, model, week))
  least = rng.below(3)
  Bid { wishes, least, most: least + rng.below(3) }
}

// A trial starts with one job on each of these days, which is named for its position here.
const first_days = [0, 5, 6, 6, 7, 8, 13]

// The positions of a week's other jobs.
fn copies_in(model: Model, week: Int) -> List<Int> {
  model.jobs_in(week).filter(at => model.jobs[at].day != first_days[model.jobs[at].name])
}

// Most steps suit the week's stage, or few would be accepted. Copies are deleted now and then,
// since three drivers can seldom cover a week that's full of them.
fn choose_step(edit rng: Rng, model: Model, week: Int) -> Step {
  if rng.below(8) == 0 { return :copy_day }
  if rng.below(8) == 0 and not copies_in(model, week).is_empty() { return :delete_copy }
  if rng.below(3) == 0 {
    return one_of(edit rng, Step.all.filter(step => step is not :copy_day | :delete_copy))
  }

  match model.phases[week] {
    :draft => :publish
    :picking(_) if rng.below(2) == 0 => :bid
    :picking(_) => if rng.below(8) == 0 { :close } else { :pick }
    :assigning if rng.below(2) == 0 => :assign
    :assigning => one_of(edit rng, [
      Step.assign,
      :unassign,
      :unassign,
      :retime,
      :finalize,
      :finalize,
      :finalize,
    ])
    :final => :reopen
  }
}

// ## A server and a model that are kept alike

data Trial { model: Model, depot: Depot, drivers: List<Person> }

fn clock(minutes: Int) -> Text { "{(minutes / 60).zero_pad(2)}:{(minutes % 60).zero_pad(2)}" }

fn add_job(model: Model, depot: Depot, job: Job) {
  (starts, ends) = (clock(job.starts), clock(job.starts + job.minutes))
  scenes.add_duty(depot.scheduler, model.date(job.day), "{job.name}", starts, ends)
}

fn set_server_clock(model: Model) {
  origin = time.parse("{model.fortnight.first_day}T00:00:00{model.fortnight.offset}")
    else panic("that's a time")
  scenes.set_moment(origin + 1m * model.now)
}

fn start_trial(edit rng: Rng) -> Trial {
  fortnight = one_of(edit rng, Fortnight.all)
  jobs = List.filled_by(first_days.size, at => random_job(edit rng, first_days[at], at, [180, 240]))
  model = Model { fortnight, law: Law { ..usual_law(), time_zone: fortnight.time_zone }, jobs }
  set_server_clock(model)
  depot = scenes.open_depot()
  scenes.set_rules(depot.admin, model.law)
  for job in jobs { add_job(model, depot, job) }

  // They're hired last to first, so that their ids aren't in the order of their names.
  drivers = [2, 1, 0].map(at => scenes.hire(depot.admin, "d{at}", 3 - at, "200{at}-01-01"))
  Trial { model, depot, drivers: drivers.reversed() }
}

// This goes to a moment at which an answer changes, or to a minute before it. It goes back as well
// as forward, or a long run would soon have nothing left to pick.
fn Trial.change_time(edit self, edit rng: Rng) {
  job = one_of(edit rng, @model.jobs)
  (starts, closes) = (@model.real_start(job), @model.first_departure(job.day / 7) - 1_440)
  now = one_of(edit rng, [starts, starts, starts + job.minutes, closes, closes, well_ahead])
    - rng.below(2)
  if now == @model.now - 1 { return }  // The store's clock doesn't follow so small a step back.
  @model.now = now
  set_server_clock(@model)
}

fn Trial.change_rules(edit self, edit rng: Rng) {
  @model.law.min_rest_minutes = one_of(edit rng, [660, 660, 661, 720, 2_880])
  @model.law.max_duty_minutes = one_of(edit rng, [780, 780, 240, 240, 239])
  @model.law.max_weekly_driving_minutes = one_of(edit rng, [2_400, 480, 479, 420, 419])
  scenes.set_rules(@depot.admin, @model.law)
}

fn Trial.set_active(edit self, driver: Int, is_active: Bool) {
  scenes.set_active(@depot.admin, @drivers[driver], is_active)
  if is_active and not @model.is_active[driver] {
    @drivers[driver].client = scenes.log_in("d{driver}")
  }

  @model.is_active[driver] = is_active
}

fn Trial.set_duty_limit(edit self, minutes: law.DailyMinutes) {
  @model.law.max_duty_minutes = minutes
  scenes.set_rules(@depot.admin, @model.law)
}

// ## Requests
// Each of these makes one request of both, and returns the status that they agree on.

fn agree(reply: Reply, expected: Int) -> Int {
  expect reply.status() == expected
  expected
}

fn Trial.week_path(self, week: Int) -> Text { "/weeks/{@model.date(week * 7)}" }

fn Trial.duty_path(self, at: Int) -> Text {
  "/days/{@model.date(@model.jobs[at].day)}/duties/{@model.jobs[at].name}"
}

fn Trial.pick(edit self, edit rng: Rng, week: Int, driver: Int) -> Int {
  wanted = List.filled_by(rng.below(4), _ => one_of(edit rng, @model.jobs_in(week)))
  names = wanted.map(at => "{@model.date(@model.jobs[at].day)}/{@model.jobs[at].name}")
  reply = scenes.pick_duties(@drivers[driver], @model.date(week * 7), names.map(each => each[..]))
  agree(reply, @model.pick(week, driver, wanted))
}

fn bid_json(model: Model, bid: Bid) -> Text {
  choices = bid.wishes.map(wish => {
    var choice = json.object().put("date", model.date(wish.day))
    if wish.name is some(name) { choice = choice.put("name", "{name}") }
    if wish.starts_from is some(minutes) { choice = choice.put("starts_from", clock(minutes)) }
    if wish.ends_by is some(minutes) { choice = choice.put("ends_by", clock(minutes)) }
    choice.finish()
  })

  bid_scenes.bid_json(choices, bid.least, bid.most)
}

fn Trial.bid(edit self, edit rng: Rng, week: Int, driver: Int) -> Int {
  bid = random_bid(edit rng, @model, week)
  reply = @drivers[driver].client.put("{@week_path(week)}/bid", bid_json(@model, bid))
  agree(reply, @model.set_bid(week, driver, bid))
}

fn Trial.delete_bid(edit self, week: Int, driver: Int) -> Int {
  reply = @drivers[driver].client.delete("{@week_path(week)}/bid")
  agree(reply, @model.set_bid(week, driver, none))
}

fn Trial.assign(edit self, at: Int, driver: Int) -> Int {
  (date, name) = (@model.date(@model.jobs[at].day), "{@model.jobs[at].name}")
  reply = scenes.assign_duty(@depot.scheduler, date, name, @drivers[driver].id)
  agree(reply, @model.assign(at, driver))
}

fn Trial.unassign(edit self, edit rng: Rng, at: Int, may_record: Bool) -> Int {
  absent = "?absent=true"
  query = if may_record { one_of(edit rng, ["", "?absent=false", absent]) } else { absent }
  reply = @depot.scheduler.delete("{@duty_path(at)}/driver{query}")
  agree(reply, @model.unassign(at, query == absent))
}

fn Trial.retime(edit self, edit rng: Rng, at: Int) -> Int {
  lengths = [180, 240].filter(length => length <= @model.law.max_duty_minutes)
  job = random_job(edit rng, @model.jobs[at].day, @model.jobs[at].name, lengths)
  deleted = @depot.scheduler.delete(@duty_path(at))
  if deleted.status() == 204 { add_job(@model, @depot, job) }
  agree(deleted, @model.replace_job(at, job))
}

// The limit is tight for just this request, or the empty days would fill before any was rejected.
fn Trial.copy_day(edit self, edit rng: Rng, week: Int) -> Int {
  (from, to, limit) = (rng.below(14), week * 7 + rng.below(7), @model.law.max_duty_minutes)
  @set_duty_limit(one_of(edit rng, [239, 240]))
  reply = scenes.copy_day(@depot.scheduler, @model.date(from), @model.date(to))
  status = agree(reply, @model.copy_day(from, to))
  @set_duty_limit(limit)
  status
}

fn Trial.delete_copy(edit self, edit rng: Rng, week: Int) -> Int {
  at = one_of(edit rng, copies_in(@model, week))
  (sam, path) = (@depot.scheduler, @duty_path(at))
  deleted = sam.delete(path)
  if deleted.status() == 204 {
    expect sam.delete(path.replace("duties", "blocks")).status() == 204
  }

  agree(deleted, @model.replace_job(at, none))
}

fn Trial.take_step(edit self, edit rng: Rng, step: Step, week: Int, may_record: Bool) -> Int {
  (driver, at) = (rng.below(3), one_of(edit rng, @model.jobs_in(week)))
  (sam, monday) = (@depot.scheduler, @model.date(week * 7))
  match step {
    :pick => @pick(edit rng, week, driver)
    :bid => @bid(edit rng, week, driver)
    :delete_bid => @delete_bid(week, driver)
    :assign => @assign(at, driver)
    :unassign => @unassign(edit rng, at, may_record)
    :retime => @retime(edit rng, at)
    :copy_day => @copy_day(edit rng, week)
    :delete_copy => @delete_copy(edit rng, week)
    :publish => agree(scenes.publish(sam, monday), @model.publish(week))
    :close => agree(scenes.close_picking(sam, monday), @model.close(week))
    :withdraw => agree(sam.post("/weeks/{monday}/withdraw", ""), @model.withdraw(week))
    :finalize => agree(sam.post("/weeks/{monday}/finalize", ""), @model.finalize(week))
    :reopen => agree(sam.post("/weeks/{monday}/reopen", ""), @model.reopen(week))
  }
}

// ## Trials

fn Trial.compare_rosters(self, week: Int) {
  roster = @depot.scheduler.get("{@week_path(week)}/roster")
  expect roster.int_at("duties.size") == @model.jobs_in(week).size
  for line, at in @model.jobs_in(week) {
    expect roster.text_at("duties.{line}.date") == @model.date(@model.jobs[at].day)
    expect roster.text_at("duties.{line}.starts") == clock(@model.jobs[at].starts)
    if @model.jobs[at].driver is some(driver) {
      expect roster.text_at("duties.{line}.driver.name") == "d{driver}"
    } else {
      expect roster.json_at("duties.{line}.driver") == "null"
    }
  }

  records = @model.records_in(week).sorted_by(
    record => (record.day, record.name, record.driver else panic("a record has a driver"))
  )
  expect roster.int_at("relieved.size") == records.size
  for line, record in records {
    expect roster.text_at("relieved.{line}.name") == "{record.name}"
    expect roster.text_at("relieved.{line}.starts") == clock(record.starts)
    expect roster.text_at("relieved.{line}.driver.name").trim_prefix("d").to_int() == record.driver
  }
}

fn Trial.compare_bids(self, week: Int) {
  for driver, person in @drivers {
    if not @model.is_active[driver] { continue }
    shown = person.client.get("{@week_path(week)}/bid")
    if @model.bids.get((week, driver)) is some(bid) {
      found = bid.found.map(name => " {name}").join("")
      expect bid_scenes.summary(shown) == bid.status.name + found
    } else {
      expect shown.status() == 404
    }
  }
}

fn run_trial(edit rng: Rng, steps: Int) -> List<(Step, Int)> {
  var trial = start_trial(edit rng), outcomes = List<(Step, Int)>()
  for done in 0..steps {
    if rng.below(12) == 0 { trial.change_rules(edit rng) }
    if rng.below(12) == 0 { trial.set_active(rng.below(3), rng.below(3) > 0) }
    if rng.below(4) == 0 { trial.change_time(edit rng) }
    week = rng.below(2)
    step = choose_step(edit rng, trial.model, week)

    // A week with a record is never picked again, so none is left at first.
    outcomes.push((step, trial.take_step(edit rng, step, week, may_record: done > steps / 2)))
    trial.compare_rosters(week)
    trial.compare_bids(week)
  }

  outcomes
}

test "the server accepts just what a plain model does" (seed: u64) {
  set_time_limit(120s)
  with_server(() => {
    var rng = random.new(seed)
    _ = run_trial(edit rng, 240)
  })
}

// This shows that the draws reach every outcome. If a change to them leaves one short, make that
// outcome likelier, since any seed should do.
test "a long run has picks, bids, assignments, copies and rosters of every outcome" {
  set_time_limit(120s)
  with_server(() => {
    var rng = random.new(1)
    outcomes = run_trial(edit rng, 5_000)
    for step in [Step.pick, :assign, :copy_day, :finalize] {
      for status in [200, 409, 422] {
        expect outcomes.count(outcome => outcome == (step, status)) >= 5
      }
    }

    for status in [200, 409] {
      expect outcomes.count(outcome => outcome == (Step.close, status)) >= 5
      expect outcomes.count(outcome => outcome == (Step.bid, status)) >= 5
    }

    for step in [Step.bid, :copy_day] {
      expect outcomes.count(outcome => outcome == (step, 400)) >= 5
    }
  })
}

// Closing goes by trips, so the model's answer has to stand when the server has lost every duty but
// one. That's on Sunday, when the clocks change, and the other trips are in either week.
test "picking can be closed from just when the model says, wherever the trips are" (seed: u64) {
  with_server(() => {
    var rng = random.new(seed)
    fortnight = one_of(edit rng, Fortnight.all)
    kept = random_job(edit rng, 6, 0, [180])
    others = List.filled_by(3, at => random_job(edit rng, rng.below(9), at + 1, [180]))
    limits = Law { ..usual_law(), time_zone: fortnight.time_zone }
    var model = Model { fortnight, law: limits, jobs: [kept] + others }

    set_server_clock(model)
    depot = scenes.open_depot()
    (sam, monday) = (depot.scheduler, model.date(0))
    scenes.set_rules(depot.admin, model.law)
    _ = scenes.hire(depot.admin, "d0", 1, "2000-01-01")
    for job in model.jobs { add_job(model, depot, job) }
    for job in others {
      expect sam.delete("/days/{model.date(job.day)}/duties/{job.name}").status() == 204
    }

    expect scenes.publish(sam, monday).status() == model.publish(0)
    for minutes_ahead in [1_441, 1_440] {
      model.now = model.first_departure(0) - minutes_ahead
      set_server_clock(model)
      expect scenes.close_picking(sam, monday).status() == model.close(0)
    }

    expect model.phases[0] is :assigning
  })
}
