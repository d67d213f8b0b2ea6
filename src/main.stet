// bookkeeper --listen HOST:PORT [--data DIR]
//
// Collects readings from battery test channels, and divides them into cycles. README.md describes
// the protocol. If TOKENS is set, each connection has to begin with one of its tokens.
import cli
import net
import settings
import system
import tasks
import server/config
import server/listener
import server/saved_state
import ./state { database }
import ./talk

data Options is cli.Cli {
  listen: net.Address,  // where channels and researchers connect
  data: cli.File?,      // the folder that holds the records (data by default)
}

fn serve(address: net.Address, tokens: config.Tokens?) {
  has_listened = listener.serve(
    address.host,
    address.port,
    talk.options,
    port => Console.line("listening on {address.line_with_port(port)}"),
    connection => talk.handle_connection(edit connection, tokens),
    talk.send_goodbye,
  )
  if not has_listened { tasks.quit(1) }
}

// The exit code is 2 for a bad option, 3 if the data is in use, 4 if it's damaged, and 1 for any
// other failure.
fn main() {
  system.private_file_modes()  // so that this machine's other users can't read what it saves
  options = cli.read<Options>("bookkeeper")
  tokens = if settings.has("TOKENS") { some(config.tokens_from_env("TOKENS")) } else { none }
  folder: Path = options.data?.path() else "data"
  with saved_state.Store = database.open_in(folder, saved_state.Options {}) {
    database.upkeep().run(() => serve(options.listen, tokens))
  }
}
