// The stored data, and the rules that every change to it has to follow.
import time
import unicode
import server/saved_state
import server/store
import ./fields { Code, Name }
import ./names
import ./ownership { Ownership }
import ./parcel { Parcel }
import ./refusal { Refusal, refusal }
import ./route { Route, Span }
import ./title

const max_parcels = 100_000
const max_routes = 1_000
const max_people = 1_000_000

// The same name is the same person on every parcel. `name` is how it was first spelled, and is what
// every other record uses.
pub data Person { name: Name, died: time.Date? = none, contact: Text = "" }

pub type State {
  pub readonly parcels: store.Table<Code, Parcel> = store.Table(),
  pub readonly routes: store.Table<Code, Route> = store.Table(),
  people: store.Table<Text, Person> = store.Table(),  // by unicode.name_key
}

pub State is store.Tables

pub const database = saved_state.Database<State>.new()

pub State is saved_state.Stored {
  // This runs after every change, and nothing is saved if a rule is broken.
  fn rules(before: State, after: State, edit tx: saved_state.Tx) {
    parcels_stay = after.parcels.all_changes(before.parcels, (id, _, _) => after.parcels.has(id))
    tx.guard_rule("a parcel is never removed, since a route may cross it", parcels_stay)

    names_stay = after.people.all_changes(before.people, (_, was, now) => {
      was is none or was?.name == now?.name
    })

    tx.guard_rule("a person is never removed or renamed, since deeds name them", names_stay)
  }
}

// ## Parcels

pub fn State.parcel(self, id: Code) -> Parcel {
  @parcels.get(id) else fail refusal("there is no parcel {id}")
}

pub fn State.parcel_to_edit(edit self, id: Code) -> edit Parcel fails Refusal {
  edit parcel = @parcels.get_to_edit(id) else fail refusal("there is no parcel {id}")
  parcel
}

pub fn State.add_parcel(edit self, id: Code, description: Str) {
  if @parcels.has(id) { fail refusal("there is already a parcel {id}") }
  if @parcels.size() >= max_parcels { fail refusal("there's no room for another parcel") }
  @parcels.insert(id, Parcel { description })
}

// ## Routes

pub fn State.route(self, id: Code) -> Route {
  @routes.get(id) else fail refusal("there is no route {id}")
}

pub fn State.route_to_edit(edit self, id: Code) -> edit Route fails Refusal {
  edit route = @routes.get_to_edit(id) else fail refusal("there is no route {id}")
  route
}

pub fn State.add_route(edit self, id: Code, whole: Span) {
  if @routes.size() >= max_routes { fail refusal("there's no room for another route") }
  @routes.insert(id, Route(whole))
}

// ## People

pub fn State.find_person(self, name: Str) -> Person? {
  key = unicode.name_key(name)
  if key == title.untraced { Person { name: title.untraced } } else { @people.get(key) }
}

pub fn State.person(self, name: Str) -> Person {
  @find_person(name) else fail refusal("no deed names {name}")
}

pub fn State.add_person(edit self, name: Name) {
  if names.is_placeholder(name) and not name.starts_with("?") {
    fail refusal("for owners who haven't been found, begin the name with a plain ?")
  }

  if @people.size() >= max_people { fail refusal("there's no room for another person") }
  @people.insert(unicode.name_key(name), Person { name })
}

// As `person`, but it refuses a name that only stands for owners who haven't been found.
pub fn State.known_person(self, name: Str) -> Person {
  if names.is_placeholder(name) { fail refusal("{name} isn't a known person") }
  @person(name)
}

pub fn State.person_to_edit(edit self, name: Str) -> edit Person fails Refusal {
  _ = @known_person(name)
  edit person = @people.get_to_edit(unicode.name_key(name)) else panic("it was just found")
  person
}

pub fn State.owner(self, name: Str) -> Person {
  @find_person(name) else panic("everyone in a deed is on file")
}

pub spec fn State.is_alive(self, name: Str) -> Bool {
  @find_person(name) is some(person) and person.died is none
}

pub fn State.dead_among(self, owners: Ownership) -> Set<Text> {
  claim every name in owners.parts.keys() { result.has(name) == not @is_alive(name) }

  var dead = Set<Text>()
  for name in owners.parts.keys() {
    if @owner(name).died is not none { dead.add(name) }
  }

  dead
}
