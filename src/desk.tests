// Enters an agent's commands with no server, for tests that need many runs or look at the state.
import time
import ./commands
import ./fields { Code }
import ./helpers { sample_policy }
import ./protocol
import ./report
import ./state { State, empty_state }
import ./views { Reply }

// It starts with parcel A open, and has no modes.
pub type Desk { pub state: State, open_parcel: Code = "A" }

pub fn Desk.new() -> Desk {
  var desk = Desk { state: empty_state() }
  desk.prepare(["new A"])
  desk
}

// As in the server, a line that's refused fails, and changes nothing.
pub fn Desk.run(edit self, line: Str) -> Reply {
  words = protocol.split_words(line)
  now = time.parse("2026-01-01T00:00:00Z") else panic("that's a time")
  policy = sample_policy()
  var draft = copy @state
  reply = match protocol.read_command(protocol.read_verb(words[0]), words[1..], now) {
    :new(id, description) => {
      draft.add_parcel(id, description)
      @open_parcel = id
      Reply { headline: "opened {id}" }
    }
    :change_parcel(change) => commands.change_parcel(edit draft, @open_parcel, change, policy)
    :change_person(name, change) => commands.change_person(edit draft, name, change)
    :change_route(id, change) => commands.change_route(edit draft, id, change)
    :show_parcel(view) => views.show_parcel(draft, @open_parcel, view, policy)
    :report(id, part) => report.write(draft, id, part, policy)
    :person(name) => views.person(draft, draft.person(name))
    else => panic("{line} needs a session")
  }

  @state = draft
  reply
}

// Runs lines that set the scene, each of which has to succeed.
pub fn Desk.prepare(edit self, lines: [Str]) {
  for line in lines { _ = @run(line) }
}

pub fn Desk.accepts(edit self, line: Str) -> Bool {
  _ = @run(line) catch _ { return false }
  true
}

// Ann Lee is the only owner of A, and has signed.
pub fn signed_parcel() -> Desk {
  var desk = Desk()
  desk.prepare(["root 1950-01-01 Ann Lee", "offer 2025-01-01 5", "sign 1 2025-01-05 Ann Lee"])
  desk
}

// Ann and Bo share A, which has an offer.
pub fn shared_parcel() -> Desk {
  var desk = Desk()
  desk.prepare(["root 1950-01-01 Ann; Bo", "offer 2025-01-01 5"])
  desk
}
