// The stored data, and the rules that every change to it has to follow.
import server/saved_state { Tx }
import server/store
import ./access { Role }
import ./law { Law }

// The key of the only row in a table that holds a setting.
pub const current = "current"

pub type State { pub law: store.Table<Text, Law> = store.Table() }
pub State is store.Tables

pub const database = saved_state.Database<State>.new()

pub State is saved_state.Stored {
  keeps_members = true

  // This runs after every change, whichever route made it. If a rule is broken, nothing is saved.
  fn rules(before: State, after: State, edit tx: Tx) {
    State { law } = after  // A new table won't compile until it's listed here.

    is_administered =
      tx.role >= Role.administrator.rank or law.all_changes(before.law, (_, _, _) => false)
    tx.guard_rule("only the administrator changes the settings", is_administered)
  }
}
