// Steps, legs and stays as the builds up to saved/0010 wrote them. They're upgraded as they're
// read.
import server/store
import ./cycles { Disturbance }
import ./evidence { Evidence }
import ./late_pulses { LatePulses, PulseReading }
import ./steps { Kind, Reading }
import ./units { Charge, Milliamps, Name, Voltage }

pub data StepV1 {
  kind: Kind,
  start: Moment,
  last: Reading,
  flow: Charge = 0,
  half_ms: Int = 0,
  rate: Milliamps = 0,
  surges: List<PulseReading> = [],
  surge: PulseReading? = none,
  depths: List<Reading>? = none,
  opening_peak: Voltage? = none,
}

pub StepV1 is store.Row

pub data LegV1 {
  start: Moment,
  last: Reading,
  amount: Charge,
  half_ms: Int,
  rate: Milliamps,
  longest_pause: Duration = 0s,
  disturbance: Disturbance,
  guessed_half_ms: Int = 0,
  surges: List<PulseReading> = [],
  surge: PulseReading? = none,
  depths: List<Reading>? = none,
  opening_peak: Voltage? = none,
}

pub LegV1 is store.Row

pub fn StepV1.into_evidence(take self) -> Evidence {
  if @kind is :rest | :gap { return Evidence {} }
  evidence_of(LatePulses { recent: @surges, earlier: @surge }, @depths, @opening_peak)
}

pub fn LegV1.into_evidence(take self) -> Evidence {
  evidence_of(LatePulses { recent: @surges, earlier: @surge }, @depths, @opening_peak)
}

fn evidence_of(
  take of_pulses: LatePulses,
  take depths: List<Reading>?,
  opening_peak: Voltage?,
) -> Evidence {
  if take depths is some(lowest) { return Evidence { of_pulses, of_rate: :discharging(lowest) } }
  if opening_peak is some(peak) { return Evidence { of_pulses, of_rate: :charging(peak) } }
  Evidence { of_pulses, of_rate: :not_saved }
}

pub data StayV1 { cell: Name, until: Moment? = none, progress: ProgressV1 = :untracked }

pub type ProgressV1 = untracked | last_read_at(Moment?)

pub StayV1 is store.Row
