// Handles one connection. A write gets its reply only once it's on disk.
import error
import net
import server/listener
import server/rules
import server/store
import ./protocol { Command, Query }
import ./rejection { Rejection }
import ./reports
import ./state { State, database }

const max_line_size = 1_024

// A channel may say nothing for a long time while its cell rests.
pub const options: listener.Options = listener.Options {
  idle_timeout: 2h,
  request_read_timeout: 30s,
  shutdown_timeout: 4s,
  files_per_connection: 0,
}

pub fn handle_connection(edit connection: listener.Connection) {
  loop {
    connection.mark_idle()  // A shutdown doesn't wait for a connection that is between requests.
    line = connection.read_line(max_line_size)
    reply = respond(line) catch e {
      match e {
        // The client may be speaking another protocol, so its later lines mustn't run as commands.
        Rejection(:unknown_command) => return connection.send("ERR unknown_command\n")
        Rejection(rejection) => rejection.reply()
        error.Error(failure) => {
          Log.line("the store failed: {failure}")
          return connection.send("ERR down\n")
        }
      }
    }

    connection.send("{reply}\n")
  }
}

fn respond(line: [u8]) -> Text {
  match protocol.parse(line) {
    :command(command) =>
      database.change(rules.no_caller(), (state, tx) => run_command(edit state, command, tx.now))
    :query(query) => answer(query)
  }
}

// Returns the reply.
fn run_command(edit state: State, command: Command, now: Moment) -> Text {
  match command {
    :add_cell(cell, setup) => state.add_cell(cell, setup)
    :change_setup(cell, words) => state.change_setup(cell, words)
    :record(channel, reading) => state.record(channel, reading, now)
    :mount(cell, channel, at) => return "OK {state.mount(cell, channel, at, now)}"
    :unmount(cell, at) => return "OK {state.unmount(cell, at, now)}"
  }

  "OK"
}

// The report is made in a task of its own, so that a long one doesn't hold up the channels.
fn answer(query: Query) -> Text {
  rows = store.read_state(database.state(), state => reports.rows(state, query))
  var reply = "OK {rows.size}"
  for row in rows { reply.add("\n{row}") }
  reply
}

pub fn send_goodbye(socket: net.Conn, reason: listener.EndReason) {
  match reason {
    :full => _ = Net.write(socket, "ERR busy\n")
    :too_long => _ = Net.write(socket, "ERR too_long\n")
    :draining | :idle | :stopped(_) | :closed | :aborted => {}
  }
}
