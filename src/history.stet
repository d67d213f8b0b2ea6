// All that a cell's readings have shown. The server doesn't keep readings, so this is only for
// claims, which hold what it does keep against it. It's worded from README.md, apart from the code.
import ./cycles { Counter, Cycle, Leg, amount_of }
import ./evidence { RateEvidence }
import ./fade { Measurement }
import ./late_pulses { LatePulses }
import ./setup { Setup }
import ./steps { Direction, Reading, Run, Step }
import ./units { Milliamps }

part matching

pub spec data Entry {
  reading: Reading,
  direction: Direction,
  max_pulse: Duration,  // as the cell's setup had it then
  since: Moment,        // when its current or rest began
  is_sustained: Bool,   // whether the current had by then outlasted a pulse
  cycle: Int,
}

// An amount of charge, with no limit on its size.
pub spec data Total { charge: Int }

// Each reading is known by its time.
pub spec data History {
  entries: SpecMap<Moment, Entry> = SpecMap<Moment, Entry>(),
  gaps: SpecSet<Moment> = SpecSet<Moment>(),  // the readings that a silence or a move came after
  // those whose next came with no gap, and went another way
  stops: SpecSet<Moment> = SpecSet<Moment>(),

  // For each reading that ended a discharge, all that its cycle had discharged.
  capacities: SpecMap<Moment, Total> = SpecMap<Moment, Total>(),

  last_at: Moment? = none,
  since: Moment = Moment.epoch(),  // when the latest current or rest began
  flow: Int = 0,                   // the charge that it has passed
  is_sustained: Bool = false,      // whether it has outlasted a pulse
  is_charged: Bool = false,        // whether the last current to outlast one was a charge
  cycle: Int = 0,
  discharged: Int = 0,  // by this cycle's discharges that have ended
}

// `has_moved` says that the cell was moved between the previous reading and this one.
pub spec fn History.with_reading(self, reading: Reading, setup: Setup, has_moved: Bool) -> History {
  direction = direction_of(reading, setup)
  max_pulse = 1s * setup.pulse_seconds
  var next = @up_to(reading, setup, has_moved)
  if direction is not :resting and reading.at - next.since > max_pulse {
    next.is_sustained = true
    next.is_charged = direction is :charging
  }

  if next.is_charged and not @is_charged {
    next.cycle += 1
    next.discharged = 0
  }

  entry = Entry {
    reading,
    direction,
    max_pulse,
    since: next.since,
    is_sustained: next.is_sustained,
    cycle: next.cycle,
  }

  History { ..next, entries: @entries.with_entry(reading.at, entry), last_at: reading.at }
}

// Accounts for the time between the latest reading and a new one.
spec fn History.up_to(self, reading: Reading, setup: Setup, has_moved: Bool) -> History {
  last_at = @last_at else return History { ..self, since: reading.at }
  if has_moved or reading.at - last_at > 1s * setup.gap_seconds {
    return History { ..self, gaps: @gaps.with_key(last_at) }.with_new_step(last_at, reading.at)
  }

  // Each of the two readings stands for half of the time.
  half_ms = (reading.at - last_at).ms()
  var next = self
  if @entries.get(last_at) is some(last) { next.flow += last.reading.current.units * half_ms }
  if @direction_at(last_at) != direction_of(reading, setup) {
    next = History { ..next, stops: @stops.with_key(last_at) }.with_new_step(last_at, reading.at)
  }

  History { ..next, flow: next.flow + reading.current.units * half_ms }
}

spec fn History.with_new_step(self, ended_at: Moment, since: Moment) -> History {
  var next = History { ..self, since, flow: 0, is_sustained: false }
  if @is_sustained and not @is_charged {
    next.discharged += @flow.abs()
    next.capacities = @capacities.with_entry(ended_at, Total { charge: next.discharged })
  }

  next
}

spec fn direction_of(reading: Reading, setup: Setup) -> Direction {
  rest = setup.current_at(setup.rest).units
  if -rest <= reading.current.units <= rest { return :resting }
  if reading.current > 0 { :charging } else { :discharging }
}

// Whether there's a cycle for each number that the readings have reached, and none beyond.
pub spec fn History.has_numbers_of(self, cycles: [Cycle]) -> Bool {
  cycles.all(cycle => cycle.number <= @cycle) and every number: Int {
    if 1 <= number <= @cycle {
      any cycle in cycles { cycle.number == number }
    }
  }
}

// Whether some step of a cycle's charge stayed below the upper limit for longer than a pulse, from
// its first reading on. Otherwise the limit may have held down every current that was seen.
pub spec fn History.shows_charge_rate(self, number: Int, setup: Setup) -> Bool {
  @last_at is some(end)
    and @has_charge_from_below(setup.upper.units - setup.margin.units, number, end)
}

spec fn History.has_charge_from_below(self, microvolts: Int, number: Int, by: Moment) -> Bool {
  any end: Moment {
    end <= by
      and @entries.get(end) is some(last)
      and last.direction is :charging
      and last.is_sustained
      and last.cycle == number
      and @opens_below(microvolts, last.since, end)
  }
}

// Whether a step's readings were below a voltage, until a pulse's length after its start.
spec fn History.opens_below(self, microvolts: Int, start: Moment, end: Moment) -> Bool {
  every at: Moment {
    if start <= at <= end and @entries.get(at) is some(entry) and at - start <= entry.max_pulse {
      entry.reading.voltage.units < microvolts
    }
  }
}

// Whether the readings themselves show that a measured discharge wasn't interrupted.
pub spec fn History.shows_whole_discharge(self, measured: Measurement, setup: Setup) -> Bool {
  opaque
  any charged_at: Moment, start: Moment { @is_whole_discharge(measured, setup, charged_at, start) }
}

// `charged_at` is when the cycle's charge ended, and `start` is when its discharge began.
spec fn History.is_whole_discharge(
  self,
  measured: Measurement,
  setup: Setup,
  charged_at: Moment,
  start: Moment,
) -> Bool {
  end = measured.at
  last = @entries.get(end) else return false

  // Those times are this cycle's. All of its discharge is between them, and is in the capacity.
  is_the_cycle = charged_at <= start
    and @direction_at(charged_at) == :charging
    and @entries.get(charged_at)?.cycle == measured.number
    and last.direction is :discharging
    and last.cycle == measured.number
    and @discharges_only_in(measured.number, start, end)
    and @capacities.get(end) is some(total)
    and total.charge == measured.capacity

  // There was no silence or move from the end of the charge until the current was seen to stop.
  was_watched = @has_no_gap(charged_at, end) and @stops.has(end)

  // It reached the limit at a current that it had held, or within 10% of one, and not in a pulse.
  has_emptied = has_reached_limit(last, setup)
    and @has_held(:discharging, measured.discharge_rate, start, end)
    and @has_emptied_at(measured.discharge_rate, setup, start, end)
    and @has_no_late_pulse_at_limit(measured.discharge_rate, setup, end)

  // So had the charge, or the discharge began partway down.
  has_filled = @entries.get(charged_at) is some(top)
    and has_reached_limit(top, setup)
    and @has_no_late_pulse_at_limit(measured.charge_rate, setup, charged_at)

  is_the_cycle
    and was_watched
    and has_filled
    and has_emptied
    and @pauses_within(:discharging, 1s * setup.pulse_seconds, start, end)
}

// Whether a reading had reached the limit that its current was heading for.
spec fn has_reached_limit(entry: Entry, setup: Setup) -> Bool {
  microvolts = entry.reading.voltage.units
  if entry.direction is :charging { return microvolts >= setup.upper.units - setup.margin.units }
  microvolts <= setup.lower.units + setup.margin.units
}

// Whether a reading between two times was at the lower limit, with a current within 10% of `rate`.
spec fn History.has_emptied_at(
  self,
  rate: Milliamps,
  setup: Setup,
  start: Moment,
  end: Moment,
) -> Bool {
  any at: Moment {
    start <= at <= end
      and @entries.get(at) is some(entry)
      and entry.direction is :discharging
      and has_reached_limit(entry, setup)
      and 9 * rate.units <= 10 * entry.reading.current.units.abs() <= 11 * rate.units
  }
}

// Of the step that ended at `end`, whether each reading at the limit had no more than 10% over
// `rate`, from a pulse's length before that.
spec fn History.has_no_late_pulse_at_limit(
  self,
  rate: Milliamps,
  setup: Setup,
  end: Moment,
) -> Bool {
  last = @entries.get(end) else return false
  last.since <= end and every at: Moment {
    if last.since <= at <= end
        and end - at <= 1s * setup.pulse_seconds
        and @entries.get(at) is some(entry)
        and has_reached_limit(entry, setup) {
      10 * entry.reading.current.units.abs() <= 11 * rate.units
    }
  }
}

spec fn History.discharges_only_in(self, number: Int, start: Moment, end: Moment) -> Bool {
  every at: Moment {
    if @entries.get(at) is some(entry)
        and entry.is_sustained
        and entry.direction is :discharging
        and entry.cycle == number {
      start <= at <= end
    }
  }
}

pub spec fn History.ends_before(self, at: Moment) -> Bool { @last_at is some(end) and end < at }

// Whether `last` is the time of the latest reading from `start` until just before `end`, if any.
pub spec fn History.is_last_in(self, last: Moment?, start: Moment, end: Moment) -> Bool {
  (if last is some(known) { start <= known < end and @entries.get(known) is not none })
    and every at: Moment {
      if start <= at < end and @entries.get(at) is not none { last is some(known) and at <= known }
    }
}

spec fn History.direction_at(self, at: Moment) -> Direction? { @entries.get(at)?.direction }

// Whether at least this current flowed for longer than a pulse, somewhere between two times.
spec fn History.has_held(
  self,
  direction: Direction,
  rate: Milliamps,
  start: Moment,
  end: Moment,
) -> Bool {
  any first: Moment, last: Moment {
    start <= first < last <= end and @is_window(direction, rate, first, last)
  }
}

spec fn History.is_window(
  self,
  direction: Direction,
  rate: Milliamps,
  first: Moment,
  last: Moment,
) -> Bool {
  @entries.get(first) is not none
    and @entries.get(last) is some(entry)
    and last - first > entry.max_pulse
    and @flows(direction, rate, first, last)
}

// Whether every reading between two times had at least this current.
spec fn History.flows(
  self,
  direction: Direction,
  rate: Milliamps,
  start: Moment,
  end: Moment,
) -> Bool {
  every at: Moment {
    if start <= at <= end and @entries.get(at) is some(entry) {
      entry.direction == direction and entry.reading.current.units.abs() >= rate.units
    }
  }
}

// Whether the current always came back within `limit`, if it stopped between two times.
spec fn History.pauses_within(
  self,
  direction: Direction,
  limit: Duration,
  start: Moment,
  end: Moment,
) -> Bool {
  every at: Moment {
    if start <= at <= end and @direction_at(at) is some(other) and other != direction {
      @is_brief_pause(direction, limit, at)
    }
  }
}

spec fn History.is_brief_pause(self, direction: Direction, limit: Duration, at: Moment) -> Bool {
  any stopped: Moment, resumed: Moment {
    @direction_at(stopped) == direction
      and @direction_at(resumed) == direction
      and stopped < at < resumed
      and resumed - stopped <= limit
  }
}
