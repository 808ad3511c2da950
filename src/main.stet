// portal --listen HOST:PORT [--data DIR]
//
// Keeps the statements that agencies share, and what follows from them. PEERS has each peer's name
// and token. README.md describes the protocol.
import cli
import net
import system
import tasks
import server/config
import server/listener
import server/saved_state
import ./state { database }
import ./statement { Word }
import ./talk

data Options is cli.Cli {
  listen: net.Address,  // where peers connect
  data: cli.File?,      // the folder that holds the saved data (data by default)
}

fn read_peers() -> config.Tokens {
  tokens = config.tokens_from_env("PEERS")
  for name in tokens.names() {
    if Word.of(name) is none {
      fail config.exit_error(2, "PEERS: a name has to be 1 to 64 letters, digits, _, - and .")
    }
  }

  tokens
}

fn serve(address: net.Address, tokens: config.Tokens) {
  has_listened = listener.serve(
    address.host,
    address.port,
    talk.options,
    port => Console.line("listening on {address.line_with_port(port)}"),
    connection => talk.handle_connection(edit connection, tokens),
    talk.send_goodbye,
  )
  if not has_listened { tasks.quit(1) }
}

// The exit code is 2 for a bad setting, 3 if the data is in use, 4 if it's damaged, and 1 for any
// other failure.
fn main() {
  system.private_file_modes()
  options = cli.read<Options>("portal")
  tokens = read_peers()
  data: Path = options.data?.path() else "data"
  with saved_state.Store = database.open_in(data, saved_state.Options {}) {
    database.upkeep().run(() => serve(options.listen, tokens))
  }
}
