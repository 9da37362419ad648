// The stored data, and the rules that every change to it has to follow.
part state_rules

import error
import time { Date }
import server/saved_state { Tx }
import server/store
import ./access { Role }
import ./blocks { Block, Piece }
import ./duties { Duty }
import ./law { Law }
import ./network { Name, Network }
import ./seniority { Driver, Ranked }

// The key of the only row in a table that holds a setting.
pub const current = "current"

pub data DriverIndexes { badge: store.Index<Int> }

pub DriverIndexes is store.Indexes<Text, Driver> {
  fn add_keys(edit self, _id: Text, driver: Driver) { @badge.add_unique(driver.badge) }
}

// A block or a duty is known by its service date and its name.
pub type DayKey = (Date, Name)

pub data BlockIndexes { trip: store.Index<DayKey>, trips_on: store.Index<Date> }

pub BlockIndexes is store.Indexes<DayKey, Block> {
  fn add_keys(edit self, key: DayKey, block: Block) {
    for trip in block.trips { @trip.add_unique((key.0, trip.id)) }
    @trips_on.add_amount(key.0, block.trips.size)
  }
}

pub data DutyIndexes { trip: store.Index<DayKey> }

pub DutyIndexes is store.Indexes<DayKey, Duty> {
  fn add_keys(edit self, key: DayKey, duty: Duty) {
    for piece in duty.pieces {
      for trip in piece.trips { @trip.add_unique((key.0, trip.id)) }  // No trip is in two duties.
    }
  }
}

pub type State {
  pub law: store.Table<Text, Law> = store.Table(),
  pub network: store.Table<Text, Frozen<Network>> = store.Table(),
  // by account
  pub drivers: store.Table<Text, Driver, store.InMemory, DriverIndexes> = store.Table(),
  pub blocks: store.Table<DayKey, Block, store.InMemory, BlockIndexes> = store.Table(),
  pub duties: store.Table<DayKey, Duty, store.InMemory, DutyIndexes> = store.Table(),
}

pub State is store.Tables

pub const database = saved_state.Database<State>.new()

pub fn State.current_law(self) -> Law { @law.get(current) else fail not_set_up() }

pub fn State.current_network(self) -> Frozen<Network> {
  @network.get(current) else fail not_set_up()
}

fn not_set_up() -> error.Error {
  error.conflict("the administrator has to supply the rules and relief points", code: "not_set_up")
}

pub fn State.drivers_by_seniority(self) -> List<Ranked> {
  seniority.in_order(@drivers.all().map(row => Ranked { id: row.key(), driver: row.value() }))
}

pub fn State.find_piece(self, date: Date, id: Name) -> Piece? {
  ((_, name), block) = try @blocks.find(it => it.trip, (date, id))
  block.pieces(name).first_where(piece => piece.id() == id)
}

// Returns the duty's name.
pub fn State.duty_with_trip(self, date: Date, id: Name) -> Name? {
  @duties.all_with_key(it => it.trip, (date, id)).keys().first().map(key => key.1)
}

pub State is saved_state.Stored {
  keeps_members = true

  // This runs after every change, whichever route made it. If a rule is broken, nothing is saved.
  fn rules(before: State, after: State, edit tx: Tx) {
    // A new table won't compile until it's listed here.
    State { law: _, network: _, drivers: _, blocks: _, duties: _ } = after

    guard_roles(before, after, edit tx)
    guard_duties(before, after, edit tx)
    guard_quotas(before, after, edit tx)
  }
}
