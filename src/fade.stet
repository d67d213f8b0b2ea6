// Compares each sound cycle with a baseline that ran at the same rates.
import ./cycles { Cycle }
import ./exclusions { Exclusions }
import ./quality
import ./setup { CRate, Setup }
import ./units { Charge, Milliamps }

// Two rates are the same if the lower is at least this share of the higher.
const same_rate_percent = 95

pub type Rate = Milliamps where it >= 0

// What a sound cycle says about its cell. Only `measure` makes one, so no report can compare a
// cycle that has a flaw or is excluded.
pub type Measurement {
  pub readonly number: Int,
  pub readonly at: Moment,  // when the discharge ended
  pub readonly charge_rate: Rate,
  pub readonly discharge_rate: Rate,
  pub readonly capacity: Charge,
}

pub data Comparison { cycle: Measurement, baseline: Measurement }

// Whether these are the figures of a cycle whose discharge ran from limit to limit and stopped,
// with no gap in its readings, no pause, and no pulse to take it to either. It's worded apart from
// the code in quality.stet, so that a slip there can't change it.
pub spec fn Measurement.is_of_whole(self, cycle: Cycle, setup: Setup) -> Bool {
  cycle.charge is some(charge)
    and cycle.discharge is some(discharge)
    and not cycle.is_discharging
    and discharge.last.voltage.units <= setup.lower.units + setup.margin.units
    and discharge.last.current.units.abs() * 10 <= discharge.rate.units * 11
    and quality.is_emptied_at_rate(discharge, setup)
    and not quality.is_pulsed_to_bottom(discharge, setup)
    and charge.last.voltage.units >= setup.upper.units - setup.margin.units
    and not quality.is_pulsed_to_top(charge, setup)
    and not discharge.disturbance.has_gap
    and discharge.longest_pause <= 1s * setup.pulse_seconds
    and @number == cycle.number
    and @at == discharge.last.at
    and @capacity == discharge.amount
    and @charge_rate == charge.rate
    and @discharge_rate == discharge.rate
}

spec fn Measurement.is_of_any_whole(self, cycles: [Cycle], setup: Setup) -> Bool {
  any cycle in cycles { @is_of_whole(cycle, setup) }
}

pub spec fn is_within_a_twentieth(a: Int, b: Int) -> Bool { (a - b).abs() * 20 <= max(a, b) }

spec fn Comparison.is_fair(self, cycles: [Cycle], setup: Setup) -> Bool {
  @cycle.is_of_any_whole(cycles, setup)
    and @baseline.is_of_any_whole(cycles, setup)
    and @cycle.ran_like(@baseline)
}

// Returns none if the cycle has a flaw or is excluded.
pub fn measure(cycle: Cycle, setup: Setup, excluded: Exclusions) -> Measurement? {
  claim (result is not none) == (quality.is_sound(cycle, setup) and not excluded.has(cycle.number))
  claim if result is some(measured) { measured.is_of_whole(cycle, setup) }

  if quality.flaw_of(cycle, setup) is not none or excluded.has(cycle.number) { return none }
  charge = cycle.charge else panic("a sound cycle has a charge")
  discharge = cycle.discharge else panic("a sound cycle has a discharge")
  Measurement {
    number: cycle.number,
    at: discharge.last.at,
    charge_rate: charge.rate,
    discharge_rate: discharge.rate,
    capacity: discharge.amount,
  }
}

spec fn Measurement.ran_like(self, other: Measurement) -> Bool {
  is_within_a_twentieth(@charge_rate.units, other.charge_rate.units)
    and is_within_a_twentieth(@discharge_rate.units, other.discharge_rate.units)
}

spec fn Measurement.was_discharged_at(self, rate: CRate, setup: Setup) -> Bool {
  is_within_a_twentieth(
    @discharge_rate.units * 1_000_000_000,
    rate.units * setup.mass.units * setup.nominal.units,
  )
}

// The cycles that have to be compared.
pub spec fn comparable(cycles: [Cycle], setup: Setup, excluded: Exclusions) -> [Cycle] {
  cycles.filter(cycle => {
    cycle.number > setup.formation
      and quality.is_sound(cycle, setup)
      and not excluded.has(cycle.number)
  })
}

// The earliest baseline of these comparisons that ran at a cycle's rates.
spec fn baseline_among(comparisons: [Comparison], cycle: Measurement) -> Measurement? {
  comparisons.first_where(each => each.baseline.ran_like(cycle))?.baseline
}

// The cycle that `baseline_cycle` names, if it's one of those that are compared.
spec fn named_among(comparisons: [Comparison], setup: Setup) -> Measurement? {
  comparisons.first_where(each => each.cycle.number == setup.baseline_cycle)?.cycle
}

// What a cycle has to be compared with. It's only its own baseline if no other would do.
spec fn baseline_for(
  cycle: Measurement,
  named: Measurement?,
  earlier: [Comparison],
) -> Measurement {
  if named is some(baseline) and baseline.ran_like(cycle) { return baseline }
  baseline_among(earlier, cycle) else cycle
}

// Returns a comparison for each sound cycle after formation that isn't excluded, in order. If one
// of them is named, it's the baseline of all that ran at its rates. Any other cycle whose rates
// match no earlier baseline becomes one, and is compared with itself.
pub fn compare(cycles: [Cycle], setup: Setup, excluded: Exclusions) -> List<Comparison> {
  claim every comparison in result { comparison.is_fair(cycles, setup) }
  claim every each in result {
    not excluded.has(each.cycle.number) and not excluded.has(each.baseline.number)
  }

  // No cycle that's fit to compare is left out.
  spec wanted = comparable(cycles, setup, excluded)
  claim result.size == wanted.size
  claim every index, cycle in wanted { result[index].cycle.is_of_whole(cycle, setup) }

  // No formation cycle is compared or is a baseline, even if it's named.
  claim every each in result {
    each.cycle.number > setup.formation and each.baseline.number > setup.formation
  }

  claim every index, each in result {
    each.baseline == baseline_for(each.cycle, named_among(result, setup), result[..index])
  }

  measurements = cycles.filter_map(cycle => {
    if cycle.number > setup.formation { measure(cycle, setup, excluded) } else { none }
  })

  // The named cycle is tried first, even for the cycles before it.
  named = measurements.first_where(each => each.number == setup.baseline_cycle)
  var baselines = List<Measurement>(), comparisons = List<Comparison>()
  if named is some(baseline) { baselines.push(baseline) }
  for done, measured in measurements {
    invariant comparisons.size == done
    invariant every index, each in comparisons {
      each.cycle == measurements[index]
        and each.baseline == baseline_for(each.cycle, named, comparisons[..index])
    }

    invariant every next: Measurement {
      baselines.first_where(each => each.ran_like(next))
        == if named?.ran_like(next) == true { named } else { baseline_among(comparisons, next) }
    }

    if baselines.first_where(baseline => baseline.has_rates_of(measured)) is some(baseline) {
      comparisons.push(Comparison { cycle: measured, baseline })
    } else {
      baselines.push(measured)
      comparisons.push(Comparison { cycle: measured, baseline: measured })
    }
  }

  comparisons
}

// Returns the comparisons of the series that decide a cell's retention and end of life, in order.
pub fn deciding(take comparisons: List<Comparison>, setup: Setup) -> List<Comparison> {
  claim if setup.end_of_life_rate is some(rate) {
    result == (old comparisons).filter(each => each.baseline.was_discharged_at(rate, setup))
  } else {
    result == old comparisons
  }

  rate = setup.end_of_life_rate else return comparisons
  comparisons.filter(each => each.baseline.has_discharge_rate(rate, setup))
}

spec fn Comparison.has_worn_out(self, setup: Setup) -> Bool {
  @cycle.number > @baseline.number
    and (@baseline.capacity - @cycle.capacity) * 100
      > @baseline.capacity * (100 - setup.end_of_life_percent)
}

// Whether the first of these comparisons begins a run of `eol_run` that are all after its baseline,
// and below its threshold. Those with other baselines are passed over.
pub spec fn is_start_of_wear(comparisons: [Comparison], setup: Setup) -> Bool {
  first = comparisons.first() else return false
  series = comparisons.filter(each => each.baseline == first.baseline)
  series.size >= setup.end_of_life_run
    and every index in 0..setup.end_of_life_run { series[index].has_worn_out(setup) }
}

// Returns the first comparison that begins a long enough run of low cycles in its own series.
pub fn end_of_life(comparisons: [Comparison], setup: Setup) -> Comparison? {
  // A cell can't have worn out while it was still gaining.
  claim if result is some(worn) { worn.cycle.number > worn.baseline.number }

  claim if result is none {
    every index in 0..comparisons.size { not is_start_of_wear(comparisons[index..], setup) }
  }

  claim if result is some(worn) {
    any index in 0..comparisons.size {
      comparisons[index] == worn
        and worn.has_worn_out(setup)
        and is_start_of_wear(comparisons[index..], setup)
        and every earlier in 0..index { not is_start_of_wear(comparisons[earlier..], setup) }
    }
  }

  for index, comparison in comparisons {
    if begins_low_run(comparisons[index..], setup) { return comparison }
  }

  none
}

fn begins_low_run(comparisons: [Comparison], setup: Setup) -> Bool {
  claim result == is_start_of_wear(comparisons, setup)

  var length = 0
  for done, each in comparisons {
    spec series = comparisons[..done].filter(one => one.baseline == comparisons[0].baseline)

    invariant length == series.size and length < setup.end_of_life_run
    invariant every one in series { one.has_worn_out(setup) }

    if each.baseline != comparisons[0].baseline { continue }
    if not each.is_low(setup.end_of_life_percent) { return false }
    length += 1
    if length == setup.end_of_life_run { return true }
  }

  false
}

// How many of a series' latest cycles in a row are low.
pub fn low_run(series: [Comparison], setup: Setup) -> Size {
  claim result <= series.size
  claim every each in series[series.size - result..] { each.has_worn_out(setup) }
  claim if result < series.size { not series[series.size - result - 1].has_worn_out(setup) }

  last_good = series.find_last_where(each => not each.is_low(setup.end_of_life_percent))
  if last_good is some(index) { series.size - index - 1 } else { series.size }
}

// A cell that has faded is found out. Take the named cycle if it's comparable, or else the first
// that is. If `eol_run` later ones in a row ran at its rates, and are below the threshold, the cell
// has an end of life, there or before.
pub proof fn wear_is_noticed(
  cycles: [Cycle],
  setup: Setup,
  excluded: Exclusions,
  index: Size,
  baseline: Measurement,
  run: [Measurement],
) {
  spec wanted = comparable(cycles, setup, excluded)
  spec origin = wanted.find_where(cycle => cycle.number == setup.baseline_cycle) else 0

  require run.size == setup.end_of_life_run, index + run.size <= wanted.size
  require baseline.is_of_whole(wanted[origin], setup)
  require every offset, faded in run {
    faded.is_of_whole(wanted[index + offset], setup)
      and faded.number > baseline.number
      and faded.ran_like(baseline)
      and 100 * faded.capacity < setup.end_of_life_percent * baseline.capacity
  }

  claim if compare(cycles, setup, excluded) returns comparisons {
    end_of_life(comparisons, setup) is some(worn)
      and any earlier in 0..=index { worn.cycle.number == wanted[earlier].number }
  }

  if compare(cycles, setup, excluded) returns comparisons {
    prove comparisons[origin].cycle == baseline
    prove named_among(comparisons, setup) == baseline
      or (named_among(comparisons, setup) is none and comparisons[0].baseline == baseline)
    prove every at in index..index + run.size {
      comparisons[at].baseline == baseline and comparisons[at].has_worn_out(setup)
    } by {
      prove comparisons[at].cycle == run[at - index]
      prove baseline.ran_like(comparisons[at].cycle)
    }

    unbroken_run_is_wear(comparisons[index..], setup)
  }
}

proof fn unbroken_run_is_wear(comparisons: [Comparison], setup: Setup) {
  require setup.end_of_life_run <= comparisons.size
  require every index in 0..setup.end_of_life_run {
    comparisons[index].baseline == comparisons[0].baseline
      and comparisons[index].has_worn_out(setup)
  }

  claim is_start_of_wear(comparisons, setup)
}

// A cycle before its baseline is never low, since the cell was still gaining.
fn Comparison.is_low(self, percent: Int) -> Bool {
  @cycle.number > @baseline.number and @cycle.capacity * 100 < @baseline.capacity * percent
}

// The capacity as a percentage of the baseline's.
pub fn Comparison.retention(self) -> F64 { 100.0 * F64(@cycle.capacity) / F64(@baseline.capacity) }

// The mean percentage lost in each cycle since the baseline, or none for the baseline itself.
pub fn Comparison.loss_per_cycle(self) -> F64? {
  if @cycle.number == @baseline.number { return none }
  (100.0 - @retention()) / F64(@cycle.number - @baseline.number)
}

fn Measurement.has_rates_of(self, other: Measurement) -> Bool {
  claim result == @ran_like(other)

  is_same_rate(@charge_rate.units, other.charge_rate.units)
    and is_same_rate(@discharge_rate.units, other.discharge_rate.units)
}

// Both currents are in billionths of a nanoamp, so that neither has to be rounded.
fn Measurement.has_discharge_rate(self, rate: CRate, setup: Setup) -> Bool {
  claim result == @was_discharged_at(rate, setup)

  chosen = i128(rate.units) * setup.mass.units * setup.nominal.units
  is_same_rate(i128(@discharge_rate.units) * 1_000_000_000, chosen)
}

// The two may be in any one unit.
pub fn is_same_rate(a: i128, b: i128) -> Bool { min(a, b) * 100 >= max(a, b) * same_rate_percent }
