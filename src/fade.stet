// Compares each sound cycle with the first that ran at the same rates.
import ./cycles { Cycle }
import ./quality
import ./setup { Setup }
import ./units { Charge, Milliamps }

// Two rates are the same if the lower is at least this share of the higher.
pub const same_rate_percent = 95

// What a sound cycle says about its cell.
pub data Measurement {
  number: Int,
  at: Moment,  // when the discharge ended
  charge_rate: Milliamps,
  discharge_rate: Milliamps,
  capacity: Charge,
}

pub data Comparison { cycle: Measurement, baseline: Measurement }

// Whether these are the figures of a cycle whose discharge ran down to the lower limit and stopped,
// with no gap in its readings, no pause, and no pulse to take it there. It's worded apart from the
// rules in quality.stet, so that a slip there can't change it.
spec fn Measurement.is_of_whole(self, cycle: Cycle, setup: Setup) -> Bool {
  cycle.charge is some(charge)
    and cycle.discharge is some(discharge)
    and not cycle.is_discharging
    and discharge.last.voltage.units <= setup.lower.units + setup.margin.units
    and discharge.last.current.units.abs() * 10 <= discharge.rate.units * 11
    and not discharge.disturbance.has_gap
    and discharge.longest_pause <= 1s * setup.pulse_seconds
    and @number == cycle.number
    and @at == discharge.last.at
    and @capacity == discharge.amount
    and @charge_rate == charge.rate
    and @discharge_rate == discharge.rate
}

spec fn Measurement.is_of_any_whole(self, cycles: [Cycle], setup: Setup) -> Bool {
  any cycle in cycles { @is_of_whole(cycle, setup) }
}

spec fn is_within_a_twentieth(a: Milliamps, b: Milliamps) -> Bool {
  (a.units - b.units).abs() * 20 <= max(a.units.abs(), b.units.abs())
}

spec fn Comparison.is_fair(self, cycles: [Cycle], setup: Setup) -> Bool {
  @cycle.is_of_any_whole(cycles, setup)
    and @baseline.is_of_any_whole(cycles, setup)
    and is_within_a_twentieth(@cycle.charge_rate, @baseline.charge_rate)
    and is_within_a_twentieth(@cycle.discharge_rate, @baseline.discharge_rate)
}

// Returns none if the cycle has a flaw.
pub fn measure(cycle: Cycle, setup: Setup) -> Measurement? {
  claim (result is not none) == quality.is_sound(cycle, setup)
  claim if result is some(measured) { measured.is_of_whole(cycle, setup) }

  if quality.flaw_of(cycle, setup) is not none { return none }
  charge = cycle.charge else panic("a sound cycle has a charge")
  discharge = cycle.discharge else panic("a sound cycle has a discharge")
  Measurement {
    number: cycle.number,
    at: discharge.last.at,
    charge_rate: charge.rate,
    discharge_rate: discharge.rate,
    capacity: discharge.amount,
  }
}

// Returns a comparison for each sound cycle after formation, in order. A cycle whose rates match no
// earlier baseline becomes one, and is compared with itself.
pub fn compare(cycles: [Cycle], setup: Setup) -> List<Comparison> {
  claim every comparison in result { comparison.is_fair(cycles, setup) }

  var baselines = List<Measurement>(), comparisons = List<Comparison>()
  for cycle in cycles {
    if cycle.number <= setup.formation { continue }
    measured = measure(cycle, setup) else continue
    if baselines.first_where(baseline => baseline.has_rates_of(measured)) is some(baseline) {
      comparisons.push(Comparison { cycle: measured, baseline })
    } else {
      baselines.push(measured)
      comparisons.push(Comparison { cycle: measured, baseline: measured })
    }
  }

  comparisons
}

spec fn Comparison.has_worn_out(self, setup: Setup) -> Bool {
  (@baseline.capacity - @cycle.capacity) * 100
    > @baseline.capacity * (100 - setup.end_of_life_percent)
}

// Returns the first comparison that's below the cell's threshold.
pub fn end_of_life(comparisons: [Comparison], setup: Setup) -> Comparison? {
  claim if result is none {
    every each in comparisons { not each.has_worn_out(setup) }
  }

  claim if result is some(worn) {
    any index in 0..comparisons.size {
      comparisons[index] == worn
        and worn.has_worn_out(setup)
        and every earlier in comparisons[..index] { not earlier.has_worn_out(setup) }
    }
  }

  comparisons.first_where(comparison => comparison.is_below(setup.end_of_life_percent))
}

fn Comparison.is_below(self, percent: Int) -> Bool {
  @cycle.capacity * 100 < @baseline.capacity * percent
}

// The capacity as a percentage of the baseline's.
pub fn Comparison.retention(self) -> F64 { 100.0 * F64(@cycle.capacity) / F64(@baseline.capacity) }

// The mean percentage lost in each cycle since the baseline, or none for the baseline itself.
pub fn Comparison.loss_per_cycle(self) -> F64? {
  if @cycle.number == @baseline.number { return none }
  (100.0 - @retention()) / F64(@cycle.number - @baseline.number)
}

fn Measurement.has_rates_of(self, other: Measurement) -> Bool {
  is_same_rate(@charge_rate, other.charge_rate)
    and is_same_rate(@discharge_rate, other.discharge_rate)
}

fn is_same_rate(a: Milliamps, b: Milliamps) -> Bool {
  i128(min(a, b).units) * 100 >= i128(max(a, b).units) * same_rate_percent
}
