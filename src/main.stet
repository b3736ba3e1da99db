// easements --listen HOST:PORT --policy FILE [--data DIR]
//
// A console where land agents trace who owns each parcel, and whose signatures a pipeline needs.
// AGENTS holds each agent's name and token, as in ann:TOKEN,bo:TOKEN.
import cli
import io
import net
import settings
import system
import tasks
import server/config
import server/listener
import server/saved_state
import ./policy { Policy }
import ./state { database }
import ./talk

data Options is cli.Cli {
  listen: net.Address,  // where agents connect
  policy: cli.File,     // the company's consent policy, in JSON
  data: cli.File?,      // the folder that holds the records (data by default)
}

fn read_policy(file: cli.File) -> Policy {
  contents = io.read(file.path()) catch e { fail settings.invalid("--policy", "{e}") }
  policy.read(contents) catch e { fail settings.invalid("--policy", "{e.reason}") }
}

fn run_listener(address: net.Address, agents: config.Tokens, consent: Policy) {
  has_listened = listener.serve(
    address.host,
    address.port,
    talk.options,
    port => Console.line("listening on {address.line_with_port(port)}"),
    connection => talk.handle_connection(edit connection, agents, consent),
    talk.send_goodbye,
  )
  if not has_listened { tasks.quit(1) }
}

// The exit code is 2 for a bad setting, 3 if the data is in use, 4 if it's damaged, and 1 for any
// other failure.
fn main() {
  system.private_file_modes()  // so that this machine's other users can't read what it saves
  options = cli.read<Options>("easements")
  agents = config.tokens_from_env("AGENTS")
  consent = read_policy(options.policy)
  data: Path = options.data?.path() else "data"
  with saved_state.Store = database.open_in(data) {
    database.upkeep().run(() => run_listener(options.listen, agents, consent))
  }
}
