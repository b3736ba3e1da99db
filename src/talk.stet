// Handles one connection. A write gets its reply only once it's safely on disk, and a read sees
// only what's on disk.
import cores
import error
import net
import server/auth_throttle
import server/config
import server/listener
import server/rules
import ./budget
import ./commands
import ./fields { Code }
import ./policy { Policy }
import ./protocol { Command, Mode, Verb }
import ./refusal { Refusal, refusal }
import ./report
import ./route { Span }
import ./state { State, database }
import ./views { Reply }

const max_line_size = 4_096
const agent_idle_timeout = 1h  // An agent may be reading a deed, or on the phone.

pub const options: listener.Options = listener.Options {
  request_read_timeout: 5m,
  shutdown_timeout: 4s,
  files_per_connection: 0,
}

type Session {
  agent: Text,
  policy: Policy,
  parcel: Code? = none,
  mode: Mode = :title,
  has_quit: Bool = false,
}

pub fn handle_connection(
  edit connection: listener.Connection,
  agents: config.Tokens,
  policy: Policy,
) {
  agent = sign_in(edit connection, agents) else return
  connection.send("ok hello, {agent} (type help for the commands)\n")
  var session = Session { agent, policy }
  while not session.has_quit {
    connection.send(session.prompt())
    connection.mark_idle()  // A shutdown doesn't wait for a connection that is between requests.
    line = connection.read_line(max_line_size)
    response = session.respond(edit connection, line) catch e {
      match e {
        Refusal { reason } => "error: {reason}\n"
        listener.EndReason(reason) => fail reason

        // The lines that follow may depend on this one, so they aren't run.
        error.Error(failure) => return connection.send(report_failed_save(failure))
      }
    }

    connection.send(response)
  }
}

// Returns the agent's name. A client gets one try, so one that speaks another protocol is dropped.
fn sign_in(edit connection: listener.Connection, agents: config.Tokens) -> Text? {
  connection.send("Easement Signature Tracker\ntoken> ")
  connection.mark_idle()
  token = connection.read_line(max_line_size).utf8_lossy()
  match auth_throttle.verify_token_text(connection.socket, token.trim(), agents) {
    :valid(agent) => {
      connection.idle_timeout = agent_idle_timeout
      return agent
    }
    :invalid => connection.send("error: that isn't an agent's token\n")
    :try_later => connection.send("error: too many tries, so wait a while\n")
  }

  none
}

fn report_failed_save(failure: error.Error) -> Text {
  Log.line("can't save a change: {failure}")
  outcome = if failure.had_no_effect() { "wasn't saved" } else { "may not have been saved" }
  "error: the server is in trouble, and that {outcome}\n"
}

pub fn send_goodbye(socket: net.Conn, reason: listener.EndReason) {
  why = match reason {
    :full => "the server is busy"
    :draining => "the server is shutting down"
    :idle => "the session timed out"
    :too_long => "a line can't be over {max_line_size} bytes"
    :stopped(_) | :closed | :aborted => return
  }

  _ = Net.write(socket, "error: {why}\n")
}

fn Session.prompt(self) -> Text {
  if @parcel is some(id) { "{id} {@mode.name}> " } else { "> " }
}

fn Session.respond(edit self, edit connection: listener.Connection, line: [u8]) -> Text {
  if line.trim().is_empty() { return "" }

  // If this line is a failed or mistyped `open`, the lines that were pasted after it mustn't go to
  // the previous parcel. So that stays open only once the line is known to be something else.
  previous = @parcel.take()
  words = protocol.split_words(line)
  verb = protocol.read_verb(words.first() else return "")
  if verb is not :open | :new { @parcel = previous }

  if verb.mode is some(mode) {
    _ = @open_parcel()
    if mode != @mode {
      fail refusal("type {mode.name} first, to switch to that mode")
    }
  }

  reply = @run(edit connection, verb, protocol.read_command(verb, words[1..], Clock.now()))
  var response = "ok {reply.headline}\n"
  for detail in reply.details { response.add("  {detail}\n") }
  response
}

fn Session.run(
  edit self,
  edit connection: listener.Connection,
  verb: Verb,
  command: Command,
) -> Reply {
  match command {
    :help => views.help()
    :policy => views.consent_policy(@policy)
    :quit => {
      @has_quit = true
      Reply { headline: "goodbye" }
    }
    :new(id, description) => {
      @save(verb, id, state => state.add_parcel(id, description))
      @open(id)
    }
    :open(id) => @open(id)
    :parcels(after) => views.parcels(database.state(), after)
    :switch_to(mode) => {
      id = @open_parcel()
      @mode = mode
      Reply { headline: "{id} is in {mode.name} mode" }
    }
    :routes => long_read(database.state(), state => views.routes(state))
    :report(id, part) =>
      read_route(edit connection, id, part, state => report.write(state, id, part, @policy))
    :mileposts(id, part) =>
      read_route(edit connection, id, part, state => report.by_milepost(state, id, part, @policy))
    :change_route(id, change) =>
      @save(verb, id, state => commands.change_route(edit state, id, change))
    :person(name) => {
      state = database.state()
      views.person(state, state.person(name))
    }
    :change_person(name, change) => {
      @save(verb, "person", state => commands.change_person(edit state, name, change))
    }
    :change_parcel(change) => {
      id = @open_parcel()
      @save(verb, id, state => commands.change_parcel(edit state, id, change, @policy))
    }
    :show_parcel(view) => {
      id = @open_parcel()
      long_read(database.state(), state => views.show_parcel(state, id, view, @policy))
    }
  }
}

// Makes one change, waits until it's on disk, and logs who made it. Landowners' names and details
// stay out of the log.
fn Session.save<T: Copy + Owned>(
  self,
  verb: Verb,
  subject: Str,
  apply: pure fn(edit State) -> T fails Refusal uses nothing,
) -> T {
  database.change(rules.no_caller(), (state, tx) => {
    tx.log_after_commit("{@agent} ran {verb.name} on {subject}")
    apply(edit state)
  })
}

// Other agents go on being served while `view` runs.
fn long_read<T: Copy + Owned>(
  state: Frozen<State>,
  view: pure fn(State) -> T fails Refusal uses nothing,
) -> T {
  cores.compute(() => view(state)) else fail listener.EndReason.aborted
}

// Runs a view that surveys part of a route, if that's within a report's limit.
fn read_route(
  edit connection: listener.Connection,
  id: Code,
  part: Span?,
  view: pure fn(State) -> Reply fails Refusal uses nothing,
) -> Reply {
  snapshot = database.state()
  connection.reserve_memory(long_read(snapshot, state => budget.memory_needed(state, id, part)))
  long_read(snapshot, view)
}

fn Session.open_parcel(self) -> Code { @parcel else fail refusal("open a parcel first") }

fn Session.open(edit self, id: Code) -> Reply {
  description = database.state().parcel(id).description
  @parcel = id
  @mode = :title
  Reply { headline: "opened {views.labeled(id, description)}" }
}
