// Runs the built server at its largest sizes, which a simulation can't show.
//
// It starts in an empty folder, with the program's path in PROGRAM and a free port in PORT.
import exec
import io
import net
import settings
import tasks

const token: Literal = "a-token-for-tests-only"
const policy = `{"tiers": [{"from_owners": 1, "more_than": "1/2"}]}`

// With its root, each large parcel has 4,981 transfers. So one report can cover 20, and not 21.
const large_parcels = 21
const deeds_per_parcel = 166
const heirs_per_deed = 30
const max_crossings = 10_000

fn main() {
  program = Env.get("PROGRAM") else panic("PROGRAM isn't set")
  port = settings.port("PORT") else panic("PORT isn't set")
  io.save("policy.json", policy)
  command = exec.any_program(program, ["--listen", "127.0.0.1:{port}", "--policy", "policy.json"])
  start = exec.Start {
    output: :pipe,
    error: :inherit,
    settings: [exec.EnvVar { name: "AGENTS", value: "kim:{token}" }],
  }

  :started(server) = exec.start(command, start) else panic("the server didn't start")
  if Exec.stream(server, :output)?.next() is none { panic("the server didn't start") }

  agent = sign_in(port)
  _ = run(agent, "route MAIN 100000000")
  _ = tasks.map_index(large_parcels, number => enter_large_parcel(sign_in(port), number))
  check_payments(agent)
  check_largest_report(agent)
  check_longest_route(agent)

  if exec.stop(server, :term, 10s) is not :exited(0) { panic("the server didn't stop cleanly") }
}

// Names are as long as they can be, and the shares' denominator has over 90 digits.
fn enter_large_parcel(agent: net.Conn, number: Int) {
  _ = run(agent, "new P{number}")
  _ = run(agent, "root 1900-01-01 Ann")
  for deed in 0..deeds_per_parcel {
    heirs = List<Text>.filled_by(heirs_per_deed, heir => "{number}-{deed}-{heir}".pad_end(120, 'x'))
    share = "1/{deeds_per_parcel + 1 - deed}"
    _ = run(agent, "convey D{deed} 1950-01-01 {share} of share from Ann to {heirs.join(";")}")
  }

  // This lengthens every share at once. Doing it last keeps the earlier deeds quick to enter.
  _ = run(
    agent,
    "amend ROOT 1900-01-01 {"8".repeat(90)}1/{"9".repeat(91)} of parcel from ?untraced to Ann",
  )
  _ = run(agent, "signing")
  _ = run(agent, "offer 1960-01-01 1000000000000")
  _ = run(agent, "cross MAIN {number * 100} {number * 100 + 100} P{number}")
}

fn check_payments(agent: net.Conn) {
  _ = run(agent, "open P0")
  var cents = 0
  for line in run(agent, "status").lines() {
    amount = (line.cut_text(", $").1 else continue).cut_text(", ").0
    cents += amount.replace(",", "").replace(".", "").to_int() else panic("{amount} isn't money")
  }

  if cents != 100_000_000_000_000 { panic("the payments add up to {cents} cents") }
}

fn check_largest_report(agent: net.Conn) {
  if not send(agent, "report MAIN").starts_with("error: that's too much for one report") {
    panic("a report over the limit wasn't refused")
  }

  listed = run(agent, "report MAIN 0 2000").count("hasn't answered")
  if listed != 20 * (1 + deeds_per_parcel * heirs_per_deed) { panic("{listed} owners were listed") }
}

fn check_longest_route(agent: net.Conn) {
  for line in [
    "new Q",
    "root 1900-01-01 Bo",
    "signing",
    "offer 1960-01-01 1",
    "sign 1 1960-01-01 Bo",
  ] {
    _ = run(agent, line)
  }

  _ = run(agent, "route LONG 20000")
  for at in 0..max_crossings { _ = run(agent, "cross LONG {2 * at} {2 * at + 1} Q") }
  if not send(agent, "cross LONG 1 2 Q").starts_with("error: a route can't have over") {
    panic("a crossing over the limit wasn't refused")
  }

  if not run(agent, "report LONG").starts_with("ok LONG has 10000 of 20000 ft cleared\n") {
    panic("the long route's report is wrong")
  }
}

fn sign_in(port: net.Port) -> net.Conn {
  agent = net.connect("127.0.0.1", port)
  _ = read_to_prompt(agent)
  _ = run(agent, token)
  agent
}

fn run(agent: net.Conn, command: Str) -> Text {
  reply = send(agent, command)
  if not reply.starts_with("ok ") { panic("{command.first_bytes(60)}: {reply}") }
  reply
}

fn send(agent: net.Conn, command: Str) -> Text {
  agent.add("{command}\n".bytes)
  read_to_prompt(agent)
}

fn read_to_prompt(agent: net.Conn) -> Text {
  var received = List<u8>()
  while not received.ends_with("> ") { received.extend(agent.next() else panic("it hung up")) }
  received.utf8_lossy()
}
