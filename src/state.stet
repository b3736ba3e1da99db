// The stored data, and the rules that every change to it has to follow.
import server/saved_state
import server/store
import ./fields { Code }
import ./refusal { refusal }

const max_parcels = 100_000

pub data Parcel { description: Text }

pub type State { pub readonly parcels: store.Table<Code, Parcel> = store.Table() }

pub State is store.Tables

pub const database = saved_state.Database<State>.new()

pub State is saved_state.Stored {
  // This runs after every change, and nothing is saved if a rule is broken.
  fn rules(_before: State, _after: State, edit _tx: saved_state.Tx) {}
}

// ## Parcels

pub fn State.parcel(self, id: Code) -> Parcel {
  @parcels.get(id) else fail refusal("there is no parcel {id}")
}

pub fn State.add_parcel(edit self, id: Code, description: Str) {
  if @parcels.has(id) { fail refusal("there is already a parcel {id}") }
  if @parcels.size() >= max_parcels { fail refusal("there's no room for another parcel") }
  @parcels.insert(id, Parcel { description })
}
