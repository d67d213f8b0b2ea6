// What a step or a leg keeps of how its readings neared the voltage limit. quality.stet judges it
// later, since the rate can still rise, and the limits can be corrected.
import ./emptying
import ./late_pulses { LatePulses, PulseReading }
import ./steps { Direction, Reading }
import ./units { Milliamps, Voltage }

pub data Evidence { of_pulses: LatePulses = LatePulses {}, of_rate: RateEvidence = :no_current }

// What shows whether a current met the limit at its own rate.
pub type RateEvidence =
  // A rest or a gap.
  | no_current
  // For `unrated`, the highest voltage within a pulse's length of the step's start. A leg has the
  // lowest of its steps'.
  | charging(opening_peak: Voltage)
  // For `cut_short`, the lowest reading at each current.
  | discharging(lowest: List<Reading>)
  // An older build began the step or the leg, and kept neither.
  | not_saved

// The evidence of a step's first reading.
pub fn Evidence.new(first: Reading, direction: Direction) -> Evidence {
  of_rate: RateEvidence = match direction {
    :resting => return Evidence {}
    :charging => :charging(first.voltage)
    :discharging => :discharging([first])
  }

  Evidence { of_pulses: LatePulses { recent: [PulseReading(first)] }, of_rate }
}

// Adds a step's latest reading. `is_opening` says that it's within a pulse's length of the first.
pub fn RateEvidence.add(edit self, reading: Reading, rate: Milliamps, is_opening: Bool) {
  claim if old self is :charging(before) {
    self is :charging(peak) and peak >= before and if is_opening { peak >= reading.voltage }
  }

  claim if old self is :discharging(before) {
    self is :discharging(lowest) and every kept in lowest { kept == reading or before.has(kept) }
  }

  match edit self {
    :charging(peak) => if is_opening { peak = max(peak, reading.voltage) }
    :discharging(lowest) => emptying.add(edit lowest, reading, rate)
    :no_current | :not_saved => {}
  }
}

// The evidence of a leg that goes on with another step. Only its last step's pulses can be late.
pub fn Evidence.followed_by(self, next: Evidence, rate: Milliamps) -> Evidence {
  claim (result.of_rate is :discharging(_))
    == (@of_rate is :discharging(_) and next.of_rate is :discharging(_))

  of_rate: RateEvidence = match (@of_rate, next.of_rate) {
    (:charging(earlier), :charging(later)) => :charging(min(earlier, later))
    (:discharging(earlier), :discharging(later)) =>
      :discharging(emptying.joined(earlier, later, rate))
    else => :not_saved
  }

  Evidence { of_pulses: next.of_pulses, of_rate }
}
