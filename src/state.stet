// The stored data, and the rules that every change to it has to follow.
import error
import time { Date }
import server/saved_state { Tx }
import server/store
import ./access { Role }
import ./blocks { Block }
import ./law { Law }
import ./network { Name, Network }
import ./seniority { Driver, Ranked }

// The key of the only row in a table that holds a setting.
pub const current = "current"

pub data DriverIndexes { badge: store.Index<Int> }

pub DriverIndexes is store.Indexes<Text, Driver> {
  fn add_keys(edit self, _id: Text, driver: Driver) { @badge.add_unique(driver.badge) }
}

// A block or a duty is known by its service date and its name.
pub type DayKey = (Date, Name)

pub data BlockIndexes { trip: store.Index<DayKey>, trips_on: store.Index<Date> }

pub BlockIndexes is store.Indexes<DayKey, Block> {
  fn add_keys(edit self, key: DayKey, block: Block) {
    for trip in block.trips { @trip.add_unique((key.0, trip.id)) }
    @trips_on.add_amount(key.0, block.trips.size)
  }
}

pub type State {
  pub law: store.Table<Text, Law> = store.Table(),
  pub network: store.Table<Text, Frozen<Network>> = store.Table(),
  // by account
  pub drivers: store.Table<Text, Driver, store.InMemory, DriverIndexes> = store.Table(),
  pub blocks: store.Table<DayKey, Block, store.InMemory, BlockIndexes> = store.Table(),
}

pub State is store.Tables

pub const database = saved_state.Database<State>.new()

pub fn State.current_network(self) -> Frozen<Network> {
  @network.get(current) else fail error.conflict(
    "the administrator hasn't supplied the relief points",
    code: "not_set_up",
  )
}

pub fn State.drivers_by_seniority(self) -> List<Ranked> {
  seniority.in_order(@drivers.all().map(row => Ranked { id: row.key(), driver: row.value() }))
}

pub State is saved_state.Stored {
  keeps_members = true

  // This runs after every change, whichever route made it. If a rule is broken, nothing is saved.
  fn rules(before: State, after: State, edit tx: Tx) {
    // A new table won't compile until it's listed here.
    State { law, network, drivers, blocks } = after

    keeps_settings = law.all_changes(before.law, (_, _, _) => false)
      and network.all_changes(before.network, (_, _, _) => false)
      and drivers.all_changes(before.drivers, (_, _, _) => false)
    tx.guard_rule(
      "only the administrator changes the settings and seniority",
      tx.role >= Role.administrator.rank or keeps_settings,
    )

    tx.guard_rule(
      "only a scheduler changes the schedule",
      tx.role >= Role.scheduler.rank or blocks.all_changes(before.blocks, (_, _, _) => false),
    )

    // A request may break these, so each has a message, which is sent with a 409.
    tx.guard_rule(
      "a day has at most 25,000 trips",
      blocks.all_changes(
        before.blocks,
        ((date, _), _, _) => blocks.sum_by(it => it.trips_on, date) <= 25_000,
      ),
      message: "A day can have at most 25,000 trips.",
    )

    tx.guard_rule(
      "there are at most 10,000 drivers",
      drivers.size() <= 10_000,
      message: "There can be at most 10,000 drivers.",
    )
  }
}
