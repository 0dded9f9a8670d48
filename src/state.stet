// The stored data, and the rules that every change to it has to pass.
import server/saved_state { Tx }
import server/store
import ./names { Label }

pub data Library { name: Label }

pub type State { pub libraries: store.Table<Text, Library> = store.Table() }
pub State is store.Tables

pub const database = saved_state.Database<State>.new()

pub State is saved_state.Stored {
  fn rules(before: State, after: State, edit tx: Tx) {
    // A new table won't compile until it's listed here. Give it a rule, or write `name: _`.
    State { libraries } = after

    // Otherwise its id could pass to another library, along with all that refers to it.
    libraries_stay = libraries.all_changes(before.libraries, (id, _, _) => libraries.has(id))
    tx.guard_rule("a library is never removed", libraries_stay)
  }
}
