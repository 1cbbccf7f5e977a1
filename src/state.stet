// The stored data, and the rules that every change to it has to pass.
import server/saved_state { Tx }
import server/store
import ./diary { VersionId }
import ./spans { Span }
import ./volunteer { Volunteer }

// One reconstruction of the game.
pub data Version { name: Text, rules: Text }

// An assistant's offer to supervise one session.
pub data Table { assistant: Text, place: Text, time: Span }

pub data TableIndexes { starts: store.Index<Moment>, assistant: store.Index<(Text, Moment)> }

pub TableIndexes is store.Indexes<Text, Table> {
  fn add_keys(edit self, _id: Text, table: Table) {
    @starts.add(table.time.starts)
    @assistant.add((table.assistant, table.time.starts))
  }
}

pub type State {
  pub versions: store.Table<VersionId, Version> = store.Table(),
  pub volunteers: store.Table<Text, Volunteer> = store.Table(),  // by member id
  pub tables: store.Table<Text, Table, store.InMemory, TableIndexes> = store.Table(),
}

pub State is store.Tables

pub const database = saved_state.Database<State>.new()

pub State is saved_state.Stored {
  keeps_members = true

  fn rules(before: State, after: State, edit tx: Tx) {
    // A new table won't compile until it's listed here.
    State { versions, volunteers: _, tables: _ } = after

    tx.guard_rule(
      "a version's rules never change",
      versions.all_old_rows(before.versions, _ => false),
    )
  }
}
