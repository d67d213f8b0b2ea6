// Divides a cell's readings into steps, and integrates the current over each.
import server/store
import ./brief_rises { RiseStart }
import ./evidence { Evidence }
import ./history { History }
import ./late_pulses { PulseReading }
import ./older_rows { StepV1 }
import ./setup { Setup }
import ./units { Charge, Current, Milliamps, Voltage, end_of_time }

// How far a current may be from its step's rate.
pub const rate_slack_percent = 10

// A positive current charges the cell.
pub data Reading { at: Moment, current: Current, voltage: Voltage } where at < end_of_time

// A gap is a time in which we don't know what the cell did.
pub type Kind = rest | charge | discharge | pulse | gap

pub data Step {
  kind: Kind,
  start: Moment,  // the time of its first reading
  last: Reading,
  flow: Charge = 0,     // negative if it left the cell
  half_ms: Int = 0,     // the time over which `flow` was integrated
  rate: Milliamps = 0,  // the highest current that it held for longer than a pulse
  evidence: Evidence = Evidence {},
}

pub Step is store.Row {
  version = 2

  fn upgrade(take old: StepV1) -> Step {
    StepV1 { kind, start, last, flow, half_ms, rate, .. } = old
    Step { kind, start, last, flow, half_ms, rate, evidence: old.into_evidence() }
  }
}

pub fn is_above_rate(current: Milliamps, rate: Milliamps) -> Bool {
  i128(current.units).abs() * 100 > i128(rate.units) * (100 + rate_slack_percent)
}

pub fn is_below_rate(current: Milliamps, rate: Milliamps) -> Bool {
  i128(current.units).abs() * 100 < i128(rate.units) * (100 - rate_slack_percent)
}

pub spec fn Step.is_sustained(self) -> Bool { @kind is :charge | :discharge }

pub type Direction = resting | charging | discharging

// The step that's under way. Any current begins as a pulse, and only becomes a charge or a
// discharge once its readings span more time than a pulse may take.
//
// To find its rate, a run is cut into windows that are each longer than a pulse. No pulse can
// raise the lowest current of a whole window, and nor can the tail of a constant-voltage hold.
pub data Run {
  step: Step,
  direction: Direction,
  window_start: Moment,
  window_low: Milliamps,
  rise_starts: List<RiseStart> = [],  // if it's charging
} where step.start <= window_start <= step.last.at and direction.allows(step.kind)

pub Run is store.Row { rise_starts as "troughs" }

table Direction.allows(self, kind: Kind) -> Bool {
  :resting     | :rest                => true
  :charging    | :pulse or :charge    => true
  :discharging | :pulse or :discharge => true
  _            | _                    => false
}

pub fn Run.new(first: Reading, setup: Setup) -> Run {
  direction = direction_of(first, setup)
  kind: Kind = if direction is :resting { :rest } else { :pulse }
  step = Step { kind, start: first.at, last: first, evidence: Evidence(first, direction) }
  Run { step, direction, window_start: first.at, window_low: first.current.abs() }
}

fn direction_of(reading: Reading, setup: Setup) -> Direction {
  if reading.current.abs() <= setup.current_at(setup.rest) { return :resting }
  if reading.current > 0 { :charging } else { :discharging }
}

// Adds the next reading, and returns the steps that it ends. `has_moved` says that the cell was
// taken off its channel since the previous one.
//
// This is the trapezoid rule: each of two readings stands for half of the time between them. So
// that time is shared fairly if they belong to different steps.
pub fn Run.add(edit self, reading: Reading, setup: Setup, has_moved: Bool) -> List<Step> {
  require reading.at > @step.last.at

  // The steps hold all the charge that the trapezoid rule gives, and a gap holds none.
  spec before = old @step
  spec is_gap = has_moved or reading.at - before.last.at > setup.max_interval()
  spec trapezoid =
    (before.last.current.units + reading.current.units) * (reading.at - before.last.at).ms()
  claim result.sum(step => step.flow) + @step.flow
    == before.flow + if is_gap { 0 } else { trapezoid }
  claim result.any(step => step.kind is :gap) or not is_gap

  // A step ends as what it was, and only a gap can come between it and the next.
  claim result.size <= 2 and @step.last == reading
  claim if result.size >= 1 { result[0].kind == before.kind and not @step.is_sustained() }
  claim if result.size == 2 { result[1].kind is :gap }

  // A current has to outlast a pulse to become a charge or a discharge.
  claim if result.is_empty() and @step.kind != before.kind {
    reading.at - before.start > setup.max_pulse()
      and if reading.current > 0 { @step.kind is :charge } else { @step.kind is :discharge }
  }

  claim if result.is_empty() { @step.start == before.start }

  // The step that's under way stays true to the readings, and so are those that end.
  claim every past: History {
    if past.matches_run(old self) {
      present = past.with_reading(reading, setup, has_moved)
      present.matches_run(self) and every step in result { present.matches_step(step) }
    }
  } by {
    if past.matches_run(old self) {
      present = past.with_reading(reading, setup, has_moved)
      prove present.extends(past)
      history.rate_stays_held(
        past,
        present,
        old @direction,
        before.rate,
        before.start,
        before.last.at,
        before.last.at,
      )
      history.rate_stays_held(
        past,
        present,
        old @direction,
        before.rate,
        before.start,
        before.last.at,
        reading.at,
      )
    }
  }

  previous = @step.last
  interval = reading.at - previous.at
  if has_moved or interval > setup.max_interval() {
    ended = replace(edit self, Run(reading, setup)).step
    return [ended, Step { kind: :gap, start: previous.at, last: reading }]
  }

  @step.integrate(previous.current, interval)
  var ended = List<Step>()
  if direction_of(reading, setup) == @direction {
    @extend(reading, setup.max_pulse())
  } else {
    ended.push(replace(edit self, Run(reading, setup)).step)
  }

  @step.integrate(reading.current, interval)
  ended
}

// Counts `current` for half of `interval`.
fn Step.integrate(edit self, current: Current, interval: Duration) {
  @flow += i128(current.units) * interval.ms()
  @half_ms += interval.ms()
}

fn Run.extend(edit self, reading: Reading, max_pulse: Duration) {
  previous = replace(edit @step.last, reading)
  if @direction is :resting { return }

  @window_low = min(@window_low, reading.current.abs())
  if reading.at - @window_start > max_pulse {
    @step.kind = if @direction is :charging { :charge } else { :discharge }
    @step.rate = max(@step.rate, @window_low)
    @window_start = reading.at
    @window_low = reading.current.abs()
  }

  var candidate = PulseReading(reading)
  if @direction is :charging {
    candidate.held = brief_rises.advance(edit @rise_starts, previous, reading, max_pulse)
  }

  @step.evidence.of_pulses.add(candidate, @step.rate, @direction, max_pulse)
  @step.evidence.of_rate.add(reading, @step.rate, is_opening: reading.at - @step.start <= max_pulse)
}
