// The stored data, and the rules that every change to it has to follow.
import server/saved_state
import server/store
import ./household { Household, Name }

pub type State {
  // A household has no row until it first changes something.
  pub households: store.Table<Name, Household> = store.Table(),
}

pub State is store.Tables

pub const database = saved_state.Database<State>.new()

pub State is saved_state.Stored {
  fn rules(_before: State, _after: State, edit _tx: saved_state.Tx) {}
}

pub fn State.household(self, name: Name) -> Household { @households.get(name) else Household {} }
