// The stored data, and the rules that every change to it has to follow.
part departures, driver_shifts, finalizing, giving, lookups, rechecking, records, state_rules

import error
import time { Date }
import zone { Zone }
import server/saved_state { Tx }
import server/store
import ./access { Role }
import ./bid_spec
import ./bids { Bid, Run }
import ./blocks { Block, Piece }
import ./calendar { Monday }
import ./coverage
import ./duties { Duty }
import ./fitting
import ./law { Law }
import ./network { Name, Network }
import ./reasons { Reason }
import ./roster_lemmas
import ./roster_spec
import ./seniority { Driver, Ranked }
import ./shifts { Shift }
import ./weeks { Assignment, Place, Stage }

// The key of the only row in a table that holds a setting.
pub const current = "current"

pub data DriverIndexes { badge: store.Index<Int> }

pub DriverIndexes is store.Indexes<Text, Driver> {
  fn add_keys(edit self, _id: Text, driver: Driver) { @badge.add_unique(driver.badge) }
}

// A block or a duty is known by its service date and its name.
pub type DayKey = (Date, Name)

pub data BlockIndexes { trip: store.Index<DayKey>, trips_on: store.Index<Date> }

pub BlockIndexes is store.Indexes<DayKey, Block> {
  fn add_keys(edit self, key: DayKey, block: Block) {
    for trip in block.trips { @trip.add_unique((key.0, trip.id)) }
    @trips_on.add_amount(key.0, block.trips.size)
  }
}

pub data DutyIndexes { trip: store.Index<DayKey> }

pub DutyIndexes is store.Indexes<DayKey, Duty> {
  fn add_keys(edit self, key: DayKey, duty: Duty) {
    for piece in duty.pieces {
      for trip in piece.trips { @trip.add_unique((key.0, trip.id)) }  // No trip is in two duties.
    }
  }
}

// This has the day's number, since a proof can follow a range of Ints but not one of Dates.
pub data AssignmentIndexes { driver_day: store.Index<(Text, Int)> }

pub AssignmentIndexes is store.Indexes<DayKey, Assignment> {
  fn add_keys(edit self, key: DayKey, assignment: Assignment) {
    @driver_day.add_unique((assignment.driver, key.0.day_number()))
  }
}

// A record is known by its duty's date and name, and its driver's id.
pub type RecordKey = (Date, Name, Text)

pub data RecordIndexes { driver_day: store.Index<(Text, Int)> }

pub RecordIndexes is store.Indexes<RecordKey, Duty> {
  fn add_keys(edit self, key: RecordKey, _duty: Duty) {
    @driver_day.add((key.2, key.0.day_number()))
  }
}

// A bid is known by its week's Monday and its driver's id.
pub type BidKey = (Date, Text)

pub type State {
  pub law: store.Table<Text, Law> = store.Table(),
  pub network: store.Table<Text, Frozen<Network>> = store.Table(),
  // by account
  pub drivers: store.Table<Text, Driver, store.InMemory, DriverIndexes> = store.Table(),
  pub blocks: store.Table<DayKey, Block, store.InMemory, BlockIndexes> = store.Table(),
  pub duties: store.Table<DayKey, Duty, store.InMemory, DutyIndexes> = store.Table(),
  pub stages: store.Table<Date, Stage> = store.Table(),  // by Monday, for weeks that aren't drafts
  pub queue: store.Table<(Date, Int), Place> = store.Table(),  // by Monday and position
  // By duty, so a duty can't have two drivers.
  pub assignments: store.Table<DayKey, Assignment, store.InMemory, AssignmentIndexes> =
    store.Table(),
  // Each record has its own copy of the duty, as it stood when the driver was taken off.
  pub records: store.Table<RecordKey, Duty, store.InMemory, RecordIndexes> = store.Table(),
  pub bids: store.Table<BidKey, Bid> = store.Table(),
  // These are apart from the bids, so that a change that runs thousands doesn't save them again.
  pub bid_runs: store.Table<BidKey, Run> = store.Table(),
}

pub State is store.Tables { records as "relieved" }

pub const database = saved_state.Database<State>.new()

// All that the administrator has supplied, ready to judge many duties by.
pub data WorkRules { law: Law, network: Frozen<Network>, local: Zone }

pub fn State.work_rules(self) -> WorkRules {
  claim if succeeds {
    identical(roster_spec.rules_of(self), some(result))
  } else {
    roster_spec.rules_of(self) is none
  }

  limits = @law.get(current) else fail not_set_up()
  WorkRules { law: limits, network: @current_network(), local: limits.local_zone() }
}

pub fn State.current_network(self) -> Frozen<Network> {
  @network.get(current) else fail not_set_up()
}

fn not_set_up() -> error.Error {
  error.conflict("the administrator has to supply the rules and relief points", code: "not_set_up")
}

pub fn State.drivers_by_seniority(self) -> List<Ranked> {
  claim every each in result { @drivers.row(each.id) == each.driver }
  claim every id: Text {
    @drivers.row(id) is none or any each in result { each.id == id }
  }

  claim result.all_distinct(each => each.id)
  claim seniority.is_in_order(result)

  seniority.in_order(@drivers.all().to_list().map(((id, driver)) => Ranked { id, driver }))
}

// The ids of the drivers who would get a turn if a week were published now.
pub fn State.picking_order(self) -> List<Text> {
  claim every id: Text { result.has(id) == roster_spec.is_active(self, id) }
  claim result.all_distinct(id => id)
  claim every later in 0..result.size {
    every earlier in 0..later {
      @drivers.row(result[earlier]) is some(a)
        and @drivers.row(result[later]) is some(b)
        and seniority.may_go_before(a, b)
    }
  }

  @drivers_by_seniority().filter(each => each.driver.is_active).map(each => each.id)
}

pub fn State.is_active_driver(self, id: Str) -> Bool { @drivers.get(id)?.is_active == true }

fn State.is_driver_of(self, driver: Str, key: DayKey) -> Bool {
  @assignments.get(key) is some(assignment) and assignment.driver == driver
}

pub fn State.stage(self, week: Date) -> Stage { @stages.get(week) else :draft }

pub fn State.waiting_bid(self, week: Date, driver: Str) -> Bid? {
  if @bid_runs.has((week, driver)) { none } else { @bids.get((week, driver)) }
}

pub fn State.wrong_stage(self, week: Date) -> error.Error {
  error.conflict(
    "that can't be done while the week's stage is {@stage(week).name()}",
    code: "wrong_stage",
  )
}

// Fails unless this date's blocks and duties may be changed.
pub fn State.check_editable(self, date: Date) {
  if not @stage(date.monday()).allows_schedule_changes() { fail @wrong_stage(date.monday()) }
}

pub fn State.find_piece(self, date: Date, id: Name) -> Piece? {
  ((_, name), block) = try @blocks.find(it => it.trip, (date, id))
  block.pieces(name).first_where(piece => piece.id() == id)
}

// Returns the duty's name.
pub fn State.duty_with_trip(self, date: Date, id: Name) -> Name? {
  @duties.all_with_key(it => it.trip, (date, id)).keys().first().map(key => key.1)
}

pub State is saved_state.Stored {
  keeps_members = true

  // This runs after every change, whichever route made it. If a rule is broken, nothing is saved.
  fn rules(before: State, after: State, edit tx: Tx) {
    // A new table won't compile until it's listed here.
    State {
      law: _,
      network: _,
      drivers: _,
      blocks: _,
      duties: _,
      stages: _,
      queue: _,
      assignments: _,
      records: _,
      bids: _,
      bid_runs: _,
    } = after

    // These are proved for every route, as well as checked.
    kept_still = tx.keeps_rule(
      "the schedule stands still during picking, and once it's final",
      changes_only_editable_weeks(before, after),
    )
    proved require kept_still

    kept_turns = tx.keeps_rule("nobody picks out of turn", gives_duties_in_turn(before, after, tx))
    proved require kept_turns

    kept_order = tx.keeps_rule("turns follow the queue", moves_stages_in_order(before, after, tx))
    proved require kept_order

    kept_duties = tx.keeps_rule(
      "a duty doesn't change under its driver",
      keeps_duties_that_have_drivers(before, after),
    )
    proved require kept_duties

    kept_records = tx.keeps_rule(
      "a record comes and goes only as its driver leaves or regains the duty",
      keeps_records(before, after),
    )
    proved require kept_records

    kept_bids = tx.keeps_rule("nobody bids for another", changes_only_own_bids(before, after, tx))
    proved require kept_bids

    kept_times = tx.keeps_rule(
      "no new bid asks for a duty that ends before it starts",
      keeps_bids_times_in_order(before, after),
    )
    proved require kept_times

    kept_runs =
      tx.keeps_rule("a bid is run once, in its turn", runs_bids_in_turn(before, after, tx))
    proved require kept_runs

    guard_roles(before, after, edit tx)
    guard_blocks(before, after, edit tx)
    guard_duties(before, after, edit tx)
    guard_stages(before, after, edit tx)
    guard_assignments(before, after, edit tx)
    guard_bids(before, after, edit tx)
    guard_quotas(before, after, edit tx)

    // These are proved for every route too. They read whole tables, so they never run.
    if not tx.skips_proof {
      proved require roster_spec.gives_duties_lawfully(before, after)
      proved require roster_spec.picks_in_time(before, after, tx.now)
      proved require roster_spec.finalizes_lawfully(before, after, tx.now)
      proved require roster_spec.remembers_work(before, after, tx.now)
      proved require bid_spec.fills_bids_as_asked(before, after)
    }
  }
}
