// A plain model of the rules in NOTES.md and README.md, which calls none of the server's code.
// roster_trials.tests runs it beside the server.
//
// It has two weeks and three drivers, and no turn is skipped. Each block is one trip that's a whole
// duty, so it can't say what finalizing or copying does with a trip that's in no duty.
import time { Date }
import ./law { Law }

// Two weeks, with the clocks going forward early on the Sunday between them, which is day 6.
pub table Fortnight | time_zone: Str     | first_day: Str | offset: Str | forward_minutes: Int {
  new_york_spring   | "America/New_York" | "2027-03-08"   | "-05:00"    | 60
  new_york_autumn   | "America/New_York" | "2027-11-01"   | "-04:00"    | -60
  auckland_spring   | "Pacific/Auckland" | "2027-09-20"   | "+12:00"    | 60
}

// The model's clock counts real minutes from the start of the first day.
pub const well_ahead = -2 * 1_440

// A duty of one trip. Its name is one digit, which its copies share. Drivers are numbered from the
// longest-serving.
pub data Job { day: Int, name: Int, starts: Int, minutes: Int, driver: Int? = none }

// One choice of a bid.
pub data Wish { day: Int, name: Int?, starts_from: Int?, ends_by: Int? }

pub type Status = waiting | filled | short

pub data Bid {
  wishes: List<Wish>,
  least: Int,
  most: Int,
  status: Status = :waiting,
  found: List<Int> = [],  // the jobs' names
}

pub type Phase = draft | picking(List<Int>) | assigning | final

pub data Model {
  fortnight: Fortnight,
  law: Law,
  jobs: List<Job>,
  is_active: [Bool; 3] = [true; 3],
  phases: List<Phase> = [:draft, :draft],
  records: List<Job> = [],             // each as it was when its driver was taken off
  bids: Map<(Int, Int), Bid> = Map(),  // by week and driver
  now: Int = well_ahead,
}

pub fn Model.real_start(self, job: Job) -> Int {
  job.day * 1_440 + job.starts - if job.day >= 6 { @fortnight.forward_minutes } else { 0 }
}

fn Model.has_begun(self, at: Int) -> Bool { @real_start(@jobs[at]) <= @now }
fn Model.is_over(self, at: Int) -> Bool { @real_start(@jobs[at]) + @jobs[at].minutes <= @now }

// Whether this job has a driver who may work it.
fn Model.is_legal(self, at: Int) -> Bool {
  job = @jobs[at]
  driver = job.driver else return false
  var driving = 0
  for other_at, other in @jobs + @records {
    if other.driver != driver { continue }
    if other.day / 7 == job.day / 7 { driving += other.minutes }
    later_by = @real_start(other) - @real_start(job)
    rest = if later_by >= 0 { later_by - job.minutes } else { -later_by - other.minutes }
    if other_at != at and (other.day == job.day or rest < @law.min_rest_minutes) { return false }
  }

  @is_active[driver]
    and job.minutes <= @law.max_duty_minutes
    and driving <= @law.max_weekly_driving_minutes
}

// These return the status that the server should.
fn Model.give(edit self, driver: Int, wanted: [Int]) -> Int {
  var trial = copy self
  for at in wanted {
    if trial.jobs[at].driver is not none { return 422 }
    trial.jobs[at].driver = driver

    // It replaces her record of the same day, name and start, however long that was.
    job = copy trial.jobs[at]
    trial.records.retain(record => Job { ..record, minutes: job.minutes } != job)
  }

  if not @is_active[driver] or not wanted.all(at => trial.is_legal(at)) { return 422 }
  @jobs = trial.jobs
  @records = trial.records
  200
}

pub fn Model.pick(edit self, week: Int, driver: Int, wanted: [Int]) -> Int {
  if not @is_active[driver] { return 401 }
  :picking(queue) = copy @phases[week] else return 409
  if queue[0] != driver { return 409 }
  if wanted.any(at => @has_begun(at)) { return 422 }
  status = @give(driver, wanted)
  if status == 200 { @begin_turn(week, queue[1..]) }
  status
}

fn Model.begin_turn(edit self, week: Int, queue: [Int]) {
  @phases[week] = if queue.is_empty() { :assigning } else { :picking(copy queue) }
  if queue.first() is some(driver) and @run_bid(week, driver) { @begin_turn(week, queue[1..]) }
}

fn Model.could_pick(self, driver: Int, wanted: [Int]) -> Bool {
  var trial = copy self
  not wanted.any(at => @has_begun(at)) and trial.give(driver, wanted) == 200
}

fn Wish.matches(self, job: Job) -> Bool {
  job.day == @day
    and (@name else job.name) == job.name
    and job.starts >= (@starts_from else 0)
    and job.starts + job.minutes <= (@ends_by else 2_880)
}

fn Wish.is_backward(self) -> Bool {
  @starts_from is some(earliest) and @ends_by is some(latest) and latest < earliest
}

// Returns whether she had a bid waiting that's now filled.
fn Model.run_bid(edit self, week: Int, driver: Int) -> Bool {
  bid = copy @bids.get((week, driver)) else return false
  if bid.status != :waiting { return false }
  var found = List<Int>()
  for wish in bid.wishes {
    available =
      @jobs_in(week).filter(at => wish.matches(@jobs[at]) and @could_pick(driver, found + [at]))
    if found.size < bid.most
        and available.min_by(at => (@jobs[at].starts, @jobs[at].name)) is some(best) {
      found.push(best)
    }
  }

  is_filled = found.size >= bid.least and @give(driver, found) == 200
  status: Status = if is_filled { :filled } else { :short }
  @bids[(week, driver)] = Bid { ..bid, status, found: found.map(at => @jobs[at].name) }
  is_filled
}

// With no bid, this deletes hers.
pub fn Model.set_bid(edit self, week: Int, driver: Int, bid: Bid?) -> Int {
  if not @is_active[driver] { return 401 }
  if bid is some(sent) and sent.wishes.any(wish => wish.is_backward()) { return 400 }
  :picking(queue) = copy @phases[week] else return 409
  if not queue.has(driver) { return 409 }
  had_one = @bids.swap_remove((week, driver)) is not none
  @bids[(week, driver)] = bid else return if had_one { 204 } else { 404 }
  if queue[0] == driver { @begin_turn(week, queue) }
  200
}

pub fn Model.assign(edit self, at: Int, driver: Int) -> Int {
  if @phases[@jobs[at].day / 7] is :assigning { @give(driver, [at]) } else { 409 }
}

pub fn Model.unassign(edit self, at: Int, was_absent: Bool) -> Int {
  if @phases[@jobs[at].day / 7] is not :assigning { return 409 }
  if @jobs[at].driver is none { return 404 }
  if @has_begun(at) and not was_absent { @records.push(@jobs[at]) }
  @jobs[at].driver = none
  204
}

// With no job, this deletes the one that's there.
pub fn Model.replace_job(edit self, at: Int, job: Job?) -> Int {
  if @phases[@jobs[at].day / 7] is :picking(_) | :final or @jobs[at].driver is not none {
    return 409
  }

  if job is some(new) { @jobs[at] = new } else { @jobs.remove(at) }
  204
}

pub fn Model.copy_day(edit self, from: Int, to: Int) -> Int {
  originals = @jobs.filter(job => job.day == from)
  if from == to { return 400 }
  if @phases[to / 7] is :picking(_) | :final { return 409 }
  if @jobs.any(job => job.day == to) or originals.is_empty() { return 409 }
  if originals.any(job => job.minutes > @law.max_duty_minutes) { return 422 }
  for job in originals { @jobs.push(Job { ..job, day: to, driver: none }) }
  200
}

pub fn Model.publish(edit self, week: Int) -> Int {
  queue = [0, 1, 2].filter(driver => @is_active[driver])
  if @phases[week] is not :draft { return 409 }
  if @jobs_in(week).any(at => @jobs[at].minutes > @law.max_duty_minutes) { return 422 }
  if queue.is_empty() { return 409 }
  @phases[week] = :picking(queue)
  200
}

pub fn Model.first_departure(self, week: Int) -> Int {
  @jobs_in(week).map(at => @real_start(@jobs[at])).min() else panic("each week has jobs")
}

pub fn Model.close(edit self, week: Int) -> Int {
  :picking(queue) = copy @phases[week] else return 409
  if @first_departure(week) - @now > 1_440 { return 409 }
  for driver in queue { _ = @run_bid(week, driver) }
  @phases[week] = :assigning
  200
}

pub fn Model.withdraw(edit self, week: Int) -> Int {
  if @phases[week] is :draft | :final { return 409 }
  if @jobs_in(week).any(at => @jobs[at].driver is not none and @has_begun(at)) { return 422 }
  if not @records_in(week).is_empty() { return 422 }
  for at in @jobs_in(week) { @jobs[at].driver = none }
  @bids.retain((key, _) => key.0 != week)
  @phases[week] = :draft
  200
}

pub fn Model.finalize(edit self, week: Int) -> Int {
  if @phases[week] is not :assigning { return 409 }
  if @jobs_in(week).any(at => @jobs[at].driver is none) { return 422 }
  if not @jobs_in(week).all(at => @is_over(at) or @is_legal(at)) { return 422 }
  @phases[week] = :final
  200
}

pub fn Model.reopen(edit self, week: Int) -> Int {
  if @phases[week] is not :final { return 409 }
  @phases[week] = :assigning
  200
}

pub fn Model.jobs_in(self, week: Int) -> List<Int> {
  List
    .filled_by(@jobs.size, at => Int(at))
    .filter(at => @jobs[at].day / 7 == week)
    .sorted_by(at => (@jobs[at].day, @jobs[at].name))
}

pub fn Model.records_in(self, week: Int) -> List<Job> {
  @records.filter(record => record.day / 7 == week)
}

pub fn Model.date(self, day: Int) -> Text {
  "{Date.parse(@fortnight.first_day)?.plus_days(day) else panic("that's a date")}"
}
