// Starts the built server for a script, and talks to it as an agent.
import exec
import io
import net
import settings

const token: Literal = "a-token-for-tests-only"
const policy = `{"tiers": [{"from_owners": 1, "more_than": "1/2"}]}`

pub fn with_server<E>(script: fn(net.Port) fails E) {
  program = Env.get("PROGRAM") else panic("PROGRAM isn't set")
  port = settings.port("PORT") else panic("PORT isn't set")
  io.save("policy.json", policy)
  command = exec.any_program(program, ["--listen", "127.0.0.1:{port}", "--policy", "policy.json"])
  start = exec.Start {
    output: :pipe,
    error: :inherit,
    settings: [exec.EnvVar { name: "AGENTS", value: "kim:{token}" }],
  }

  :started(server) = exec.start(command, start) else panic("the server didn't start")
  if Exec.stream(server, :output)?.next() is none { panic("the server didn't start") }

  script(port)
  if exec.stop(server, :term, 10s) is not :exited(0) { panic("the server didn't stop cleanly") }
}

// Closes the open parcel on the largest offer, and lays a route of the same name across it.
pub fn close_for_ann(agent: net.Conn, id: Str) {
  for line in [
    "signing",
    "offer 1960-01-01 1000000000000",
    "sign 1 1960-01-01 Ann",
    "close 1 1960-01-01",
    "route {id} 1",
    "cross {id} 0 1 {id}",
  ] {
    _ = run(agent, line)
  }
}

pub fn sign_in(port: net.Port) -> net.Conn {
  agent = net.connect("127.0.0.1", port)
  _ = read_to_prompt(agent)
  _ = run(agent, token)
  agent
}

pub fn run(agent: net.Conn, command: Str) -> Text {
  reply = send(agent, command)
  if not reply.starts_with("ok ") { panic("{command.first_bytes(60)}: {reply}") }
  reply
}

pub fn send(agent: net.Conn, command: Str) -> Text {
  agent.add("{command}\n".bytes)
  read_to_prompt(agent)
}

fn read_to_prompt(agent: net.Conn) -> Text {
  var received = List<u8>()
  while not received.ends_with("> ") { received.extend(agent.next() else panic("it hung up")) }
  received.utf8_lossy()
}
