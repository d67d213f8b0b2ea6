// What it takes for each of the server's records to be true to a history.
part of history

// Whether `run` is the step that the latest readings are part of.
pub spec fn History.matches_run(self, run: Run) -> Bool {
  Step { kind, start, last, rate, .. } = run.step
  @last_at == last.at
    and @since == start
    and @flow == run.step.flow
    and @is_sustained == run.step.is_sustained()
    and @ends_by(last.at)
    and @entries.get(start)?.is_sustained == false
    and @entries.get(last.at)?.reading == last
    and @flows(run.direction, 0, start, last.at)
    and @matches_step(run.step)
    and (if kind is :pulse { rate == 0 and run.window_start == start })
    and if run.direction is not :resting {
      @entries.get(run.window_start) is not none
        and @flows(run.direction, run.window_low, run.window_start, last.at)
        and @has_kept_pulses(run.direction, rate, run.step.evidence.of_pulses, start, last.at)
        and @has_lowest_readings(run.direction, run.step.evidence.of_rate, start, last.at)
        and if run.direction is :charging { @has_opening_peak(run.step) }
    }
}

spec fn History.ends_by(self, end: Moment) -> Bool {
  every at: Moment {
    (at <= end or @entries.get(at) is none) and (at < end or not @gaps.has(at))
  }
}

// Whether `step` is true to the readings that it spans. It has to be in the latest cycle.
pub spec fn History.matches_step(self, step: Step) -> Bool {
  Step { kind, start, last, rate, .. } = step
  if kind is :gap { return start < last.at and @is_quiet(start, last.at) }
  direction: Direction = if kind is :charge { :charging } else { :discharging }
  start <= last.at
    and @has_no_gap(start, last.at)
    and if step.is_sustained() {
      @entries.get(start) is not none
        and @entries.get(last.at) is some(entry)
        and entry.reading == last
        and entry.is_sustained
        and entry.cycle == @cycle
        and @flows(direction, 0, start, last.at)
        and @has_held(direction, rate, start, last.at)
        and entry.since == start
        and @has_kept_pulses(direction, rate, step.evidence.of_pulses, start, last.at)
        and @has_lowest_readings(direction, step.evidence.of_rate, start, last.at)
        and (if kind is :charge { @has_opening_peak(step) })
        and @is_in_latest_cycle(start)
        and @is_charged == (kind is :charge)
    } else {
      @is_quiet(start, last.at)
    }
}

// Whether `pulses` keeps each reading between two times that was over 10% above `rate`.
spec fn History.has_kept_pulses(
  self,
  direction: Direction,
  rate: Milliamps,
  pulses: LatePulses,
  start: Moment,
  end: Moment,
) -> Bool {
  every at: Moment {
    if start <= at <= end
        and @entries.get(at)?.reading is some(reading)
        and 10 * reading.current.units.abs() > 11 * rate.units {
      reading.at == at and pulses.keeps(reading, direction)
    }
  }
}

// Whether a discharge has kept its lowest readings, and each is one that it had between two times.
spec fn History.has_lowest_readings(
  self,
  direction: Direction,
  kept: RateEvidence,
  start: Moment,
  end: Moment,
) -> Bool {
  if direction is :discharging {
    kept is :discharging(readings) and every reading in readings {
      start <= reading.at <= end
        and @entries.get(reading.at) is some(entry)
        and entry.reading == reading
        and entry.direction == direction
    }
  }
}

spec fn History.has_opening_peak(self, step: Step) -> Bool {
  step.evidence.of_rate is :charging(peak)
    and @opens_below(peak.units + 1, step.start, step.last.at)
}

spec fn History.has_no_gap(self, start: Moment, end: Moment) -> Bool {
  every at: Moment {
    if start <= at < end { not @gaps.has(at) }
  }
}

// Whether there was no charge or discharge after `start`, up to `end`.
spec fn History.is_quiet(self, start: Moment, end: Moment) -> Bool {
  every at: Moment {
    if start < at <= end and @entries.get(at) is some(entry) { not entry.is_sustained }
  }
}

spec fn History.is_in_latest_cycle(self, start: Moment) -> Bool {
  every at: Moment {
    if start < at and @entries.get(at) is some(entry) and entry.is_sustained {
      entry.cycle == @cycle
    }
  }
}

// Whether `counter` has counted all that happened up to `end`.
pub spec fn History.matches_counter(self, counter: Counter, end: Moment) -> Bool {
  Counter { cycle, disturbance } = counter
  @matches_cycle(cycle, end)
    and @has_no_cycle_after(cycle.number, end)
    and if not disturbance.has_gap and (cycle.discharge else cycle.charge) is some(leg) {
      @has_no_gap(leg.last.at, end)
    }
}

// Whether `step` is the next thing that `counter` has to count.
pub spec fn History.leads_to(self, counter: Counter, step: Step) -> Bool {
  @matches_counter(counter, step.start)
    and @matches_step(step)
    and (step.kind is :gap or counter.cycle.has_no_discharge_from(step.start))
    and if step.is_sustained() { @cycle == counter.number_with(step.kind) }
}

// Whether `counter` has counted everything but the step that's under way.
pub spec fn History.ends_in(self, counter: Counter, under_way: Step) -> Bool {
  @leads_to(counter, under_way)
    and @matches_capacity(counter.cycle)
    and @last_at == under_way.last.at
    and under_way.kind is not :gap
}

spec fn History.has_no_cycle_after(self, number: Int, end: Moment) -> Bool {
  every at: Moment {
    if at <= end and @entries.get(at) is some(entry) and entry.is_sustained {
      entry.cycle <= number
    }
  }
}

// Whether `cycle` is true to the readings up to `end`.
pub spec fn History.matches_cycle(self, cycle: Cycle, end: Moment) -> Bool {
  @matches_leg(cycle.charge, :charging, cycle.number, end)
    and @matches_leg(cycle.discharge, :discharging, cycle.number, end)
    and if cycle.charge is some(charge) and cycle.discharge is some(discharge) {
      stopped_at = discharge.last.at
      charge.last.at <= discharge.start
        and if not discharge.disturbance.has_gap {
          @has_no_gap(charge.last.at, stopped_at) and if stopped_at < end { @stops.has(stopped_at) }
        }
    }
}

pub spec fn History.matches_leg(
  self,
  leg: Leg?,
  direction: Direction,
  number: Int,
  end: Moment,
) -> Bool {
  opaque
  @is_all_in(leg, direction, number, end)
    and if leg is some(known) {
      Leg { start, last, rate, longest_pause, .. } = known
      start <= last.at <= end
        and @entries.get(last.at) is some(entry)
        and entry.reading == last
        and entry.direction == direction
        and entry.cycle == number
        and @has_held(direction, rate, start, last.at)
        and entry.since <= last.at
        and @flows(direction, 0, entry.since, last.at)
        and @has_kept_pulses(direction, rate, known.evidence.of_pulses, entry.since, last.at)
        and @has_lowest_readings(direction, known.evidence.of_rate, start, last.at)
        and (if direction is :charging {
          known.evidence.of_rate is :charging(peak)
            and @has_charge_from_below(peak.units + 1, number, last.at)
        })
        and @pauses_within(direction, longest_pause, start, last.at)
    }
}

// Whether `leg` spans all of a cycle's charge or discharge, up to `end`.
spec fn History.is_all_in(self, leg: Leg?, direction: Direction, number: Int, end: Moment) -> Bool {
  every at: Moment {
    if at <= end
        and @entries.get(at) is some(entry)
        and entry.is_sustained
        and entry.direction == direction
        and entry.cycle == number {
      leg is some(known) and known.start <= at <= known.last.at
    }
  }
}

// Whether a cell's step and latest cycle are true to these readings.
pub spec fn History.matches_cell(self, under_way: Run?, counter: Counter) -> Bool {
  opaque

  claim if result { @last_at == under_way?.step.last.at }
  claim if result and @last_at is some(end) { @ends_by(end) and @entries.get(end) is not none }
  claim if result and @last_at is none { identical(self, History {}) }
  claim if result {
    @cycle == counter.number_with(under_way?.step.kind else :rest)
  }

  run = under_way else return identical(self, History {}) and counter == Counter {}
  Cycle { charge, discharge, .. } = counter.cycle
  @matches_run(run)
    and @ends_in(counter, run.step)
    and @cycle == counter.number_with(run.step.kind)
    and @discharged == (if @cycle == counter.cycle.number { amount_of(discharge) } else { 0 })
    and if not run.step.is_sustained() { @is_charged == (charge is not none and discharge is none) }
}

// Whether a cycle that's reported is true to all of the readings, and says so if its discharge is
// still under way.
pub spec fn History.bears_out(self, cycle: Cycle) -> Bool {
  @last_at is some(end)
    and @matches_cycle(cycle, end)
    and (cycle.is_discharging or (cycle.has_no_discharge_from(end) and @matches_capacity(cycle)))
}

pub spec fn History.matches_capacity(self, cycle: Cycle) -> Bool {
  if cycle.discharge is some(leg) {
    @capacities.get(leg.last.at) is some(total) and total.charge == leg.amount
  }
}

pub spec fn History.has_finished(self, cycle: Cycle) -> Bool {
  opaque

  claim if result { cycle.number < @cycle }

  @last_at is some(end)
    and @matches_cycle(cycle, end)
    and cycle.has_no_discharge_from(end)
    and @matches_capacity(cycle)
    and cycle.number < @cycle
}

// ## Lemmas

// Whether this history is `earlier` with only later readings added.
pub spec fn History.extends(self, earlier: History) -> Bool {
  earlier.last_at is some(end)
    and (every at: Moment {
      if at <= end { @entries.get(at) == earlier.entries.get(at) }
    })
    and (every at: Moment {
      if at < end { @gaps.has(at) == earlier.gaps.has(at) }
    })
    and (every at: Moment {
      if at < end { @stops.has(at) == earlier.stops.has(at) }
    })
    and (every at: Moment {
      if at < end { @capacities.get(at) == earlier.capacities.get(at) }
    })
}

pub proof fn rate_stays_held(
  before: History,
  after: History,
  direction: Direction,
  rate: Milliamps,
  start: Moment,
  end: Moment,
  later: Moment,
) {
  claim if after.extends(before)
      and before.last_at is some(last_at)
      and end <= last_at
      and end <= later
      and before.has_held(direction, rate, start, end) {
    after.has_held(direction, rate, start, later)
  }
}

// `after` is `before` with `step` joined to it.
pub proof fn longer_leg_matches(
  history: History,
  before: Leg?,
  step: Step,
  after: Leg,
  direction: Direction,
) {
  require step.is_sustained(),
    direction == if step.kind is :charge { Direction.charging } else { :discharging }
  require history.matches_leg(before, direction, history.cycle, step.start),
    history.matches_step(step)
  require after.last == step.last, after.start == (before?.start else step.start)
  require after.evidence.of_pulses == step.evidence.of_pulses
  require after.rate >= step.rate
  require history.has_lowest_readings(direction, after.evidence.of_rate, after.start, after.last.at)
  require if direction is :charging {
    after.evidence.of_rate == step.evidence.of_rate
      or (before is some(earlier) and after.evidence.of_rate == earlier.evidence.of_rate)
  }

  require after.rate == step.rate or before?.rate == after.rate
  require if before is some(leg) {
    after.longest_pause >= max(leg.longest_pause, step.start - leg.last.at)
  }

  claim history.matches_leg(after, direction, history.cycle, step.last.at)
}

proof fn leg_still_matches(
  before: History,
  after: History,
  leg: Leg?,
  direction: Direction,
  number: Int,
  end: Moment,
) {
  require after.extends(before), before.last_at is some(last_at) and end <= last_at
  require before.matches_leg(leg, direction, number, end)

  claim after.matches_leg(leg, direction, number, end)

  if leg is some(known) {
    prove after.pauses_within(direction, known.longest_pause, known.start, known.last.at)
  }
}

pub proof fn cycle_still_matches(before: History, after: History, cycle: Cycle, end: Moment) {
  require after.extends(before), before.last_at is some(last_at) and end <= last_at
  require before.matches_cycle(cycle, end)

  claim after.matches_cycle(cycle, end)

  leg_still_matches(before, after, cycle.charge, :charging, cycle.number, end)
  leg_still_matches(before, after, cycle.discharge, :discharging, cycle.number, end)
}

// A cycle that was true up to `start` is finished if all that has happened since is in a later one.
pub proof fn cycle_is_finished(history: History, cycle: Cycle, start: Moment, end: Moment) {
  require history.last_at == end, start <= end
  require history.matches_cycle(cycle, start), cycle.has_no_discharge_from(start)
  require history.is_in_latest_cycle(start), cycle.number < history.cycle
  require history.matches_capacity(cycle)

  claim history.has_finished(cycle)
}

// Nothing happens between a step's last reading and the next step's first, unless there's a gap.
pub proof fn counter_matches_at_next(
  history: History,
  counter: Counter,
  last: Moment,
  next: Moment,
) {
  require history.matches_counter(counter, last), last < next
  require history.stops.has(last), history.is_quiet(last, next), history.has_no_gap(last, next)

  claim history.matches_counter(counter, next)
}

pub proof fn cycle_stays_finished(
  past: History,
  cycle: Cycle,
  reading: Reading,
  setup: Setup,
  has_moved: Bool,
) {
  about past.with_reading(reading, setup, has_moved).has_finished(cycle)

  require past.has_finished(cycle),
    if past.last_at is some(end) { past.ends_by(end) and end < reading.at }

  claim past.with_reading(reading, setup, has_moved).has_finished(cycle)

  present = past.with_reading(reading, setup, has_moved)
  if past.last_at is some(end) { cycle_still_matches(past, present, cycle, end) }
}

pub proof fn whole_discharge_is_shown(
  history: History,
  cycle: Cycle,
  measured: Measurement,
  setup: Setup,
) {
  require if history.last_at is some(end) { history.ends_by(end) }

  claim if history.bears_out(cycle) and measured.is_of_whole(cycle, setup) {
    history.shows_whole_discharge(measured, setup)
  } by {
    if history.last_at is some(end)
        and cycle.charge is some(charge)
        and cycle.discharge is some(discharge) {
      prove history.is_whole_discharge(measured, setup, charge.last.at, discharge.start)
    }
  }
}
