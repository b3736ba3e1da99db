// The stored data, and the rules that every change to it has to follow.
import time
import unicode
import server/saved_state
import server/store
import ./fields { Code, Name }
import ./ledger { Ledger }
import ./names
import ./parcel { Parcel }
import ./refusal { Refusal, refusal }
import ./route { Route, Span }
import ./title

const max_parcels = 100_000
const max_routes = 1_000
const max_people = 1_000_000

// The same name is the same person on every parcel. `name` is how it was first spelled, and is what
// every other record uses. To learn whether they've died, ask `had_died_by`, and not `died`.
pub data Person { name: Name, died: time.Date? = none, contact: Text = "" }

// It isn't unique, since earlier builds saved some names that read alike as different people.
data PersonIndexes { reading: store.Index<Text> }

PersonIndexes is store.Indexes<Text, Person> {
  fn add_keys(edit self, _key: Text, person: Person) {
    @reading.add(names.reading_key(person.name))
  }
}

pub type State {
  pub readonly parcels: store.Table<Code, Parcel> = store.Table(),
  pub readonly routes: store.Table<Code, Route> = store.Table(),
  pub ledger: Ledger = Ledger(),

  // By unicode.name_key.
  people: store.Table<Text, Person, store.InMemory, PersonIndexes> = store.Table(),
}

pub State is store.Tables

pub const database = saved_state.Database<State>.new()

pub State is saved_state.Stored {
  // This runs after every change, and nothing is saved if a rule is broken.
  fn rules(before: State, after: State, edit tx: saved_state.Tx) {
    parcels_stay = after.parcels.all_changes(before.parcels, (id, _, _) => after.parcels.has(id))
    tx.guard_rule("a parcel is never removed, since a route may cross it", parcels_stay)

    names_stay = after.people.all_changes(before.people, (_, was, now) => {
      was is none or was?.name == now?.name
    })

    tx.guard_rule("a person is never removed or renamed, since deeds name them", names_stay)
  }
}

// ## Parcels

pub fn State.parcel(self, id: Code) -> Parcel {
  @parcels.get(id) else fail refusal("there is no parcel {id}")
}

pub fn State.crossed_parcel(self, id: Code) -> Parcel {
  @parcels.get(id) else panic("a route only crosses parcels that exist")
}

pub fn State.parcel_to_edit(edit self, id: Code) -> edit Parcel fails Refusal {
  edit parcel = @parcels.get_to_edit(id) else fail refusal("there is no parcel {id}")
  parcel
}

pub fn State.add_parcel(edit self, id: Code, description: Str) {
  if @parcels.has(id) { fail refusal("there is already a parcel {id}") }
  if @parcels.size() >= max_parcels { fail refusal("there's no room for another parcel") }
  @parcels.insert(id, Parcel { description })
}

// ## Routes

pub fn State.route(self, id: Code) -> Route {
  @routes.get(id) else fail refusal("there is no route {id}")
}

pub fn State.route_to_edit(edit self, id: Code) -> edit Route fails Refusal {
  edit route = @routes.get_to_edit(id) else fail refusal("there is no route {id}")
  route
}

pub fn State.add_route(edit self, id: Code, whole: Span) {
  if @routes.size() >= max_routes { fail refusal("there's no room for another route") }
  @routes.insert(id, Route(whole))
}

// ## People

// If several on file read alike, the one that's spelled this way comes first.
pub fn State.find_person(self, name: Str) -> Person? {
  key = unicode.name_key(name)
  if @people.get(key) is some(person) { return person }

  // ?untraced is never on file, but an earlier build may have saved a name that reads like it. That
  // name then takes every spelling but ?untraced's own.
  alike = @people_who_read_as(name)
  spelling = if alike.is_empty() { names.reading_key(name) } else { key }
  if spelling == title.untraced { Person { name: title.untraced } } else { alike.first() }
}

fn State.people_who_read_as(self, name: Str) -> List<Person> {
  @people.all_with_key(it => it.reading, names.reading_key(name)).values()
}

pub fn State.person(self, name: Str) -> Person {
  @find_person(name) else fail refusal("no deed names {name}")
}

pub fn State.add_person(edit self, name: Name) {
  if names.is_placeholder(name) and not name.starts_with("?") {
    fail refusal("for owners who haven't been found, begin the name with a plain ?")
  }

  if @people.size() >= max_people { fail refusal("there's no room for another person") }
  @people.insert(unicode.name_key(name), Person { name })
}

// As `person`, but it refuses a name that only stands for owners who haven't been found.
pub fn State.known_person(self, name: Str) -> Person {
  if names.is_placeholder(name) { fail refusal("{name} isn't a known person") }
  @person(name)
}

// Edits everyone on file whose name reads as this one does.
pub fn State.edit_person(edit self, name: Str, apply: fn(edit Person)) {
  reading = names.reading_key(@known_person(name).name)
  for key in @people.all_with_key(it => it.reading, reading).keys() {
    _ = @people.update(key, apply)
  }
}

pub fn State.owner(self, name: Str) -> Person {
  @find_person(name) else panic("everyone in a deed is on file")
}

// ## Deaths
// `died` gives one date to everyone on file who reads alike. But an earlier build took some of them
// for different people, so one may have no date, or another date. Every one of those dates counts.

fn State.deaths_of(self, owner: Str) -> List<time.Date> {
  if owner == title.untraced { return [] }
  alike = @people_who_read_as(owner)
  if alike.is_empty() { panic("everyone in a deed is on file") }
  alike.filter_map(person => person.died)
}

// With no date, it's whether they've died at all.
pub fn State.had_died_by(self, owner: Str, date: time.Date?) -> Bool {
  claim if date is none { result == not @is_alive(owner) }

  @deaths_of(owner).any(day => day <= (date else day))
}

pub fn State.dead_among(self, owners: [Text], as_of: time.Date? = none) -> Set<Text> {
  claim every name in owners { result.has(name) == @had_died_by(name, as_of) }
  claim every name in result { owners.has(name) }
  claim if as_of is none {
    every name in owners { result.has(name) == not @is_alive(name) }
  }

  var dead = Set<Text>()
  for name in owners {
    if @had_died_by(name, as_of) { dead.add(name) }
  }

  dead
}

// An agent is shown the date that was entered for this spelling, if there is one. That needn't be
// the earliest, so it decides nothing.
pub fn State.death_to_show(self, person: Person) -> time.Date? {
  person.died else @deaths_of(person.name).first()
}

pub spec fn State.is_alive(self, name: Str) -> Bool {
  alike = @people_who_read_as(name)
  name == title.untraced or (alike.size > 0 and every person in alike { person.died is none })
}
