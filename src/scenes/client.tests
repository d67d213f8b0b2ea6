// What every scene uses. A scene runs the real main on a simulated network, disk and clock.
import server/scenarios { close, power_loss, start, write_bytes }
import ../main

pub fn with_server(scenario: fn()) {
  scenarios.run(main.main, settings: ["--listen", "127.0.0.1:8090"], scenario)
}

// Sends lines on the named connection, which stays open, and returns the replies.
pub fn send(connection: Str, lines: Str) -> Text {
  write_bytes(connection, "{lines}\n", 10s).bytes().utf8_lossy().trim_end()
}

pub fn ask(lines: Str) -> Text { send("researcher", lines) }

// Sends a resting reading for each channel and time, such as "x 30", and returns the replies.
pub fn replies_to(connection: Str, points: [Text]) -> List<Text> {
  lines = points.map(point => "READING {point} 0 3.7")
  send(connection, lines.join("\n")).lines().map(reply => Text(reply))
}

// Returns the value of `key` in each row of a reply.
pub fn column(reply: Str, key: Str) -> List<Text> {
  reply.words().filter_map(word => word.strip_prefix("{key}=").map(value => Text(value)))
}

// Returns one of the cycles of the cell a.
pub fn cycle_row(number: Int) -> Text { ask("CYCLES a {number}").lines()[1] }

// After this, `ask` connects again.
pub fn cut_power_and_restart() {
  power_loss()
  start([])
  close("researcher")
}

// The reports are those of the cell a.
pub fn expect_same_reports_after_restart() {
  queries = "CELLS\nCYCLES a\nFADE a\nSISTERS a\nSTEPS a"
  before = ask(queries)
  cut_power_and_restart()
  expect ask(queries) == before
}
