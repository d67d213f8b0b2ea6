// A cell that never fades, for the tests of other modules. It holds 7,200 mA s, and its voltage
// follows its charge.
import ./samples { Bench }
import ./units { Current, Voltage, Volts }

pub type Speed = Int where 1 <= it <= 2
pub type Minutes = Int where 2 <= it <= 90

// Why a channel sees a limit, and stops, before its cell is full or empty.
pub type Cause = pulse | trailing_pulse | loose_lead

pub type Act =
  | fill(Speed)
  | empty(Speed)
  | charge(Speed, Minutes)
  | discharge(Speed, Minutes)
  | pulse(is_charging: Bool, count: u8)
  | pause(Minutes)
  | trip(is_charging: Bool, minutes: Minutes, cause: Cause)
  | unseen(is_charging: Bool, minutes: Minutes)  // The cell runs, and its readings are lost.

const full = 7_200

pub data IdealCell { bench: Bench = Bench(), level: Int = 0 }

fn IdealCell.read(edit self, after: Duration, milliamps: Int) {
  @bench.read(after, Current(milliamps), Volts.units(3_000_000 + 1_300_000 * @level / full))
}

// Runs a current until the time is up or the cell reaches a limit, and returns the time taken.
fn IdealCell.run(edit self, milliamps: Int, seconds: Int, trip: Cause? = none) -> Duration {
  var elapsed = 0
  @read(1ms, milliamps)
  while elapsed < seconds and 0 <= @level + 30 * milliamps <= full {
    @level += 30 * milliamps
    elapsed += 30
    @read(30s, milliamps)
  }

  if trip is some(cause) { @show_limit(milliamps, cause) }
  @read(1ms, 0)
  1s * elapsed + if trip is none { 0s } else { 2ms }
}

fn IdealCell.show_limit(edit self, milliamps: Int, cause: Cause) {
  (limit, far_past): (Voltage, Voltage) = if milliamps > 0 { (4.3, 10) } else { (3, 0) }

  // There are two readings, each at some multiple of the current.
  multiples = match cause {
    :pulse => [10, 10]
    :trailing_pulse => [10, 1]
    :loose_lead => [1, 1]
  }

  for multiple in multiples {
    @bench.read(
      1ms,
      Current(multiple * milliamps),
      if cause is :loose_lead { far_past } else { limit },
    )
  }
}

// Returns the current, if it ran for longer than a pulse, and otherwise 0.
pub fn IdealCell.perform(edit self, act: Act) -> Int {
  (milliamps, minutes): (Int, Int) = match act {
    :fill(speed) => (2 * speed, 60)
    :empty(speed) => (-2 * speed, 60)
    :charge(speed, length) => (2 * speed, length)
    :discharge(speed, length) => (-2 * speed, length)
    :pause(length) => (0, length)
    :trip(is_charging, length, _) => (if is_charging { 2 } else { -2 }, length)
    :pulse(is_charging, count) => {
      for _ in 0..count {
        _ = @run(if is_charging { 2 } else { -2 }, seconds: 60)
      }

      return 0
    }
    :unseen(is_charging, length) => {
      @bench.stay_silent(15 + length)
      @level = (@level + length * if is_charging { 120 } else { -120 }).clamp(0, full)
      return 0
    }
  }

  trip = if act is :trip(_, _, cause) { some(cause) } else { none }
  if @run(milliamps, 60 * minutes, trip) > 60s { milliamps } else { 0 }
}
