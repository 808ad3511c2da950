// portal --listen HOST:PORT --rules FILE [--data DIR]
//
// Keeps the statements that agencies share, and what follows from them. PEERS has each peer's name
// and token. README.md describes the protocol.
import cli
import io
import net
import runtime
import serving
import system
import tasks
import server/config
import server/listener
import server/saved_state
import server/saved_state_disk
import server/store
import ./configuration
import ./refusal { Refusal }
import ./quota { Quotas }
import ./rule { InvalidRule, RulesFile }
import ./state { State, database }
import ./statement { Word }
import ./talk
import ./turns

// Ids only change at a peer's request, and that function's claims say whose.
claim never uses State.put_revision except [talk.handle_connection]
claim never uses State.move_to_forgotten except [talk.handle_connection]

// No change goes straight to the store, which might drop a long one.
claim never uses saved_state.Database.change except [turns.change]

data Options is cli.Cli {
  listen: net.Address,  // where peers connect
  rules: cli.File,      // the file of rules
  data: cli.File?,      // the folder that holds the saved data (data by default)
}

// A retraction and all that it withdraws are one change, which mustn't be refused for its size. The
// quota on what may stand bounds it instead.
const store_options: saved_state.Options = saved_state.Options { max_change_bytes: system.no_limit }

fn read_peers() -> config.Tokens {
  tokens = config.tokens_from_env("PEERS")
  for name in tokens.names() {
    if Word.of(name) is none {
      fail config.exit_error(2, "PEERS: a name has to be 1 to 64 letters, digits, _, - and .")
    }
  }

  tokens
}

fn read_rules(file: Path) -> RulesFile {
  text = io.read_text(file) catch e { fail config.exit_error(2, "--rules: {e}") }
  rule.parse_file(text) catch e { fail config.exit_error(2, "--rules: {e}") }
}

fn check_agencies(file: RulesFile, tokens: config.Tokens) {
  peers = Set.of(tokens.names())
  store.read_state(database.state(), saved => {
    file.check_agencies(name => peers.has(name) or saved.has_used_an_id(name))
  }) catch InvalidRule(e) {
    fail config.exit_error(2, "--rules: {e}")
  }
}

fn apply_rules(file: RulesFile, quotas: Quotas) {
  turns.change((state, tx) => {
    // An agency that has filled the store mustn't stay trusted for that.
    if not configuration.adds_support(state, file.rules, file.trust) { tx.allow_when_full() }
    configuration.apply(edit state, file.rules, file.trust, quotas)
  }) catch Refusal(_) {
    fail config.exit_error(2, "--rules: these rules would make more stand than there's room for")
  }
}

fn serve(socket: net.Conn, address: net.Address, tokens: config.Tokens, quotas: Quotas) {
  _serving = serving.begin()
  port = LocalPort.of_conn(socket) else address.port.number()
  Console.line("listening on {address.line_with_port(port)}")
  listener.serve_on(
    socket,
    talk.options,
    () => Net.accept(socket),
    connection => talk.handle_connection(edit connection, tokens, quotas),
    talk.send_goodbye,
  )
}

// The exit code is 2 for a bad setting, 3 if the data is in use, 4 if it's damaged, and 1 for any
// other failure.
fn main() {
  system.private_file_modes()
  options = cli.read<Options>("portal")
  tokens = read_peers()
  file = read_rules(options.rules.path())
  quotas = Quotas.for_memory(runtime.read(:memory_limit))
  data: Path = options.data?.path() else "data"
  with saved_state.Store = saved_state_disk.open_in(database, data, store_options) {
    check_agencies(file, tokens)

    // Nothing may refuse the start once the rules are saved. Peers that connect meanwhile wait.
    socket = net.listen(options.listen.host, options.listen.port)

    // This comes before the store's upkeep begins, which could make a long change start again.
    apply_rules(file, quotas.as_of_now())
    database.upkeep().run(() => serve(socket, options.listen, tokens, quotas))
  }
}
