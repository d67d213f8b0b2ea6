// bookkeeper --listen HOST:PORT [--data DIR]
//
// Collects readings from battery test channels, and divides them into cycles. README.md describes
// the protocol. If TOKENS is set, each connection has to begin with one of its tokens.
import cli
import net
import settings
import system
import tasks
import server/config
import server/listener
import server/saved_state
import ./state { database }
import ./talk

data Options is cli.Cli {
  listen: net.Address,  // where channels and researchers connect
  data: cli.File?,      // the folder that holds the records (data by default)
}

fn serve(address: net.Address, tokens: config.Tokens?) {
  has_listened = listener.serve(
    address.host,
    address.port,
    talk.options,
    port => Console.line("listening on {address.line_with_port(port)}"),
    connection => talk.handle_connection(edit connection, tokens),
    talk.send_goodbye,
  )
  if not has_listened { tasks.quit(1) }
}

// Only an unset TOKENS leaves the server open. `settings.has` is false for an empty one too.
fn read_tokens() -> config.Tokens? {
  if settings.has("TOKENS") { return config.tokens_from_env("TOKENS") }
  if Env.names().has("TOKENS") { fail settings.invalid("TOKENS", "it's set, but empty") }
  none
}

// The exit code is 2 for a bad option or TOKENS, 3 if the data is in use, 4 if it's damaged, and 1
// for any other failure.
fn main() {
  system.private_file_modes()  // so that this machine's other users can't read what it saves
  options = cli.read<Options>("bookkeeper")
  tokens = read_tokens()
  folder: Path = options.data?.path() else "data"
  with saved_state.Store = database.open_in(folder, saved_state.Options {}) {
    database.upkeep().run(() => serve(options.listen, tokens))
  }
}
