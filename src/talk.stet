// Handles one connection. A write gets its reply only once it's on disk.
import error
import net
import server/auth_throttle
import server/config
import server/listener
import server/rules
import server/store
import ./protocol { Command, Query }
import ./rejection { Rejection }
import ./reports
import ./state { State, database }

const max_line_size = 1_024
const max_readings_per_change = 1_000

// A channel may say nothing for a long time while its cell rests.
pub const options: listener.Options = listener.Options {
  idle_timeout: 2h,
  request_read_timeout: 30s,
  shutdown_timeout: 4s,
  files_per_connection: 0,
}

pub fn handle_connection(edit connection: listener.Connection, tokens: config.Tokens?) {
  if tokens is some(known) and not sign_in(edit connection, known) { return }

  loop {
    connection.mark_idle()  // A shutdown doesn't wait for a connection that is between requests.
    line = connection.read_line(max_line_size)
    lines = with_waiting_readings(edit connection, line)
    reply = respond(lines) catch e {
      match e {
        // The client may be speaking another protocol, so its later lines mustn't run as commands.
        Rejection(:unknown_command) => return connection.send("ERR unknown_command\n")
        Rejection(rejection) => rejection.reply()
        // Going on could save a later reading, and the lost ones couldn't be sent again after that.
        error.Error(failure) => {
          Log.line("the store failed: {failure}")
          return connection.send("ERR down\n")
        }
      }
    }

    connection.send("{reply}\n")
  }
}

// Answers the first line, and returns whether it was AUTH with a known token.
fn sign_in(edit connection: listener.Connection, tokens: config.Tokens) -> Bool {
  connection.mark_idle()
  line = connection.read_line(max_line_size).utf8_lossy()
  is_known = line.strip_prefix("AUTH ") is some(token)
    and auth_throttle.verify_token_text(connection.socket, token, tokens) is :valid(_)
  connection.send(if is_known { "OK\n" } else { "ERR denied\n" })
  is_known
}

// If `first` is a reading, adds those that have already arrived behind it. They're saved together,
// so a channel with a backlog doesn't wait for the disk at every line.
fn with_waiting_readings(
  edit connection: listener.Connection,
  take first: List<u8>,
) -> List<List<u8>> {
  var lines: List<List<u8>> = [first]
  if not protocol.is_reading(lines[0]) { return lines }
  while lines.size < max_readings_per_change and begins_with_reading(connection.buffered()) {
    lines.push(connection.read_line(max_line_size))
  }

  lines
}

fn begins_with_reading(input: [u8]) -> Bool {
  (line, rest) = input.cut('\n')
  rest is not none and line.size <= max_line_size and protocol.is_reading(line)
}

// Answers a run of readings, or one line of any other kind.
fn respond(lines: [List<u8>]) -> Text {
  if protocol.is_reading(lines[0]) {
    return database.change(rules.no_caller(), (state, tx) => record_all(edit state, lines, tx.now))
  }

  match protocol.parse(lines[0]) {
    :command(command) =>
      database.change(rules.no_caller(), (state, tx) => run_command(edit state, command, tx.now))
    :query(query) => answer(query)
  }
}

// Returns a line of reply for each reading. One that's refused doesn't affect the others.
fn record_all(edit state: State, lines: [List<u8>], now: Moment) -> Text {
  var replies = List<Text>()
  for line in lines {
    reply = {
      (channel, reading) = protocol.parse_reading(line)
      state.record(channel, reading, now)
      Text("OK")
    } catch rejection {
      rejection.reply()
    }

    replies.push(reply)
  }

  replies.join("\n")
}

// Returns the reply.
fn run_command(edit state: State, command: Command, now: Moment) -> Text {
  match command {
    :add_cell(cell, setup) => state.add_cell(cell, setup)
    :change_setup(cell, words) => state.change_setup(cell, words)
    :mount(cell, channel, at) => return "OK {state.mount(cell, channel, at, now)}"
    :unmount(cell, at) => return "OK {state.unmount(cell, at, now)}"
    :exclude(cell, span, reason) => state.set_exclusion(cell, span, reason)
    :include(cell, span) => state.set_exclusion(cell, span, none)
    :incident(group, incident) =>
      return reply_with(reports.incident_rows(state.record_incident(group, incident)))
  }

  "OK"
}

// The report is made in a task of its own, so that a long one doesn't hold up the channels.
fn answer(query: Query) -> Text {
  reply_with(store.read_state(database.state(), state => reports.rows(state, query)))
}

fn reply_with(rows: [Text]) -> Text {
  var reply = "OK {rows.size}"
  for row in rows { reply.add("\n{row}") }
  reply
}

pub fn send_goodbye(socket: net.Conn, reason: listener.EndReason) {
  match reason {
    :full => _ = Net.write(socket, "ERR busy\n")
    :too_long => _ = Net.write(socket, "ERR too_long\n")
    :draining | :idle | :stopped(_) | :closed | :aborted => {}
  }
}
