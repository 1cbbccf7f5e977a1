// The stored data, and the rules that every change to it has to pass.
import server/saved_state { Tx }
import server/store
import ./volunteer { Volunteer }

// Versions are numbered from 1, in the order that they were added.
pub type VersionId = Int

// One reconstruction of the game.
pub data Version { name: Text, rules: Text }

pub type State {
  pub versions: store.Table<VersionId, Version> = store.Table(),
  pub volunteers: store.Table<Text, Volunteer> = store.Table(),  // by member id
}

pub State is store.Tables

pub const database = saved_state.Database<State>.new()

pub State is saved_state.Stored {
  keeps_members = true

  fn rules(before: State, after: State, edit tx: Tx) {
    State { versions, volunteers: _ } = after  // A new table won't compile until it's listed here.

    tx.guard_rule(
      "a version's rules never change",
      versions.all_old_rows(before.versions, _ => false),
    )
  }
}
