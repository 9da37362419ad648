// The stored data, and the rules that every change to it has to follow.
import server/saved_state { Tx }
import server/store
import ./access { Role }
import ./law { Law }
import ./network { Network }
import ./seniority { Driver, Ranked }

// The key of the only row in a table that holds a setting.
pub const current = "current"

pub data DriverIndexes { badge: store.Index<Int> }

pub DriverIndexes is store.Indexes<Text, Driver> {
  fn add_keys(edit self, _id: Text, driver: Driver) { @badge.add_unique(driver.badge) }
}

pub type State {
  pub law: store.Table<Text, Law> = store.Table(),
  pub network: store.Table<Text, Frozen<Network>> = store.Table(),
  // by account
  pub drivers: store.Table<Text, Driver, store.InMemory, DriverIndexes> = store.Table(),
}

pub State is store.Tables

pub const database = saved_state.Database<State>.new()

pub fn State.drivers_by_seniority(self) -> List<Ranked> {
  seniority.in_order(@drivers.all().map(row => Ranked { id: row.key(), driver: row.value() }))
}

pub State is saved_state.Stored {
  keeps_members = true

  // This runs after every change, whichever route made it. If a rule is broken, nothing is saved.
  fn rules(before: State, after: State, edit tx: Tx) {
    State { law, network, drivers } = after  // A new table won't compile until it's listed here.

    keeps_settings = law.all_changes(before.law, (_, _, _) => false)
      and network.all_changes(before.network, (_, _, _) => false)
      and drivers.all_changes(before.drivers, (_, _, _) => false)
    tx.guard_rule(
      "only the administrator changes the settings and seniority",
      tx.role >= Role.administrator.rank or keeps_settings,
    )

    tx.guard_rule(
      "there are at most 10,000 drivers",
      drivers.size() <= 10_000,
      message: "There can be at most 10,000 drivers.",
    )
  }
}
