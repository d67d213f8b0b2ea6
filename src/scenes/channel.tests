// Runs a cell in a scene, as its test channel would.
import ../samples { coin_base }
import ./client { ask, send }

// A steady current, which ends at the voltage `to`.
pub data Stage { milliamps: Text, seconds: Int, to: Text = "3.7", is_logged: Bool = true }

pub const full_charge = Stage { milliamps: "2", seconds: 3_600, to: "4.3" }
pub const full_discharge = Stage { milliamps: "-2", seconds: 3_600, to: "3" }
pub const short_rest = Stage { milliamps: "0", seconds: 300 }

// Returns a cycle for each percentage of the nominal capacity.
pub fn cycles_of(percents: [Int], c_rate: Int = 1, down_to: Str = "3") -> List<Stage> {
  percents.flat_map(percent => {
    seconds = 36 * percent / c_rate
    charge = Stage { milliamps: "{2 * c_rate}", seconds, to: "4.3" }
    [charge, short_rest, Stage { milliamps: "{-2 * c_rate}", seconds, to: down_to }, short_rest]
  })
}

// `now` is when its next stage begins.
pub data Channel { name: Text, now: Moment = Moment.epoch() }

// Registers a cell, and mounts it at time 0 on a channel of the same name.
pub fn start_cell(name: Str, words: Str = "", hold_c: Str = "-", gap_s: Int = 3_600) -> Channel {
  expect ask("CELL {name} {coin_base} hold_c={hold_c} gap_s={gap_s} {words}") == "OK"
  expect ask("MOUNT {name} {name} 0") == "OK 1970-01-01T00:00:00.000Z"
  Channel { name }
}

// Returns the requests for some readings. Each is a time, milliamps and volts, and commas part
// them.
pub fn Channel.lines(self, readings: Str) -> Text {
  readings.split(',').map(reading => "READING {@name} {reading.trim()}").join("\n")
}

// Sends readings on the channel's own connection, and expects the same reply to each.
pub fn Channel.send(self, readings: Str, reply: Str = "OK") {
  expect send(@name, @lines(readings)) == readings.split(',').map(_ => Text(reply)).join("\n")
}

// Returns the readings of the next stages, without sending them. Each stage is logged every 30 s
// and at both ends, and the next begins 0.1 s later.
pub fn Channel.log(edit self, stages: [Stage]) -> Text {
  var readings = List<Text>()
  for stage in stages {
    for tick in 0..=stage.seconds.ceil_div(30) {
      elapsed = min(30 * tick, stage.seconds)
      voltage = if elapsed == stage.seconds { stage.to } else { "3.7" }
      if stage.is_logged {
        readings.push("{@now + 1s * elapsed} {stage.milliamps} {voltage}")
      }
    }

    @now += 1s * stage.seconds + 100ms
  }

  readings.join(", ")
}

pub fn Channel.run(edit self, stages: [Stage]) { @send(@log(stages)) }
