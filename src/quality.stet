// Decides whether a cycle measured what its cell can hold.
import ./cycles { Cycle, Disturbance, Leg }
import ./late_pulses { PulseReading }
import ./setup { Setup }
import ./steps { is_above_rate, is_below_rate, rate_slack_percent }
import ./units { Charge, Milliamps, Voltage, Volts }

// How far past a voltage limit, beyond the cell's margin, a charge and a discharge may end. A cell
// holds much more just above its upper limit than just below its lower one.
const max_overfill: Volts = 0.02
const max_overdrain: Volts = 0.1

// How long a charged cell may wait for its discharge, before self-discharge could look like wear.
const max_storage = 24h

// Why a cycle's capacity can't be compared with another's.
pub type Flaw =
  | unfinished    // the discharge hasn't begun, or is still going
  | gap           // readings are missing between the end of the charge and the end of the discharge
  | cut_short     // the discharge stopped above the lower limit, or wasn't there at its own rate
  | paused        // the discharge stopped for longer than a pulse, and went on later
  | undercharged  // the charge didn't fill the cell
  | overshot      // the charge or the discharge ended well outside the limits
  | pulsed        // pulses took or gave a share of the charge
  | varied        // the discharge didn't keep to one current
  | stored        // the cell was left charged for too long
  | sparse        // readings were too far apart to tell when the discharge began or stopped
  | unrated       // the charge was at the upper limit too soon to show its rate

// Whether a cycle has none of the flaws in README.md's table. It's worded apart from the code, with
// limits of its own, so that a slip there can't change it.
pub spec fn is_sound(cycle: Cycle, setup: Setup) -> Bool {
  cycle.charge is some(charge)
    and cycle.discharge is some(discharge)
    and not cycle.is_discharging
    and is_full_charge(charge, setup)
    and is_rated_charge(charge, setup)
    and is_full_discharge(discharge, setup)
    and discharge.start - charge.last.at <= 24h
}

spec fn is_full_charge(leg: Leg, setup: Setup) -> Bool {
  ends_cleanly(leg, leg.last.voltage.units - setup.upper.units, allowed: 20_000, setup)
    and not is_pulsed_to_top(leg, setup)
    and if setup.hold is some(hold) { leg.last.current <= setup.current_at(hold) }
}

// Whether some step outlasted a pulse below the upper limit, or an older build saved too little to
// tell.
spec fn is_rated_charge(leg: Leg, setup: Setup) -> Bool {
  if leg.evidence.of_rate is :charging(peak) { peak.units < setup.upper.units - setup.margin.units }
}

spec fn is_full_discharge(leg: Leg, setup: Setup) -> Bool {
  at_rate = leg.rate.units * leg.half_ms
  ends_cleanly(leg, setup.lower.units - leg.last.voltage.units, allowed: 100_000, setup)
    and is_emptied_at_rate(leg, setup)
    and not is_pulsed_to_bottom(leg, setup)
    and not leg.disturbance.has_gap
    and leg.longest_pause <= 1s * setup.pulse_seconds
    and -setup.nominal_charge() <= 100 * leg.disturbance.pulse_flow <= setup.nominal_charge()
    and 9 * at_rate <= 10 * leg.amount <= 11 * at_rate
    and 10 * leg.rate.units * leg.guessed_half_ms <= setup.nominal_charge()
}

// Whether a leg that ended this far past its limit was at it, and at no more than its own current.
spec fn ends_cleanly(leg: Leg, microvolts_past: Int, allowed: Int, setup: Setup) -> Bool {
  -setup.margin.units <= microvolts_past <= setup.margin.units + allowed
    and 10 * leg.last.current.units.abs() <= 11 * leg.rate.units
}

pub spec fn is_emptied_at_rate(leg: Leg, setup: Setup) -> Bool {
  if leg.evidence.of_rate is :discharging(lowest) {
    any reading in lowest {
      reading.voltage.units <= setup.lower.units + setup.margin.units
        and 9 * leg.rate.units <= 10 * reading.current.units.abs() <= 11 * leg.rate.units
    }
  }
}

pub spec fn is_pulsed_to_top(leg: Leg, setup: Setup) -> Bool {
  any pulse: PulseReading {
    is_late_pulse(pulse, leg, setup)
      and pulse.highest.units >= setup.upper.units - setup.margin.units
  }
}

pub spec fn is_pulsed_to_bottom(leg: Leg, setup: Setup) -> Bool {
  any pulse: PulseReading {
    is_late_pulse(pulse, leg, setup)
      and pulse.lowest.units <= setup.lower.units + setup.margin.units
  }
}

spec fn is_late_pulse(pulse: PulseReading, leg: Leg, setup: Setup) -> Bool {
  kept = leg.evidence.of_pulses
  (kept.recent.has(pulse) or kept.earlier == pulse)
    and (10 * pulse.strongest.units.abs() > 11 * leg.rate.units
      or (pulse.held is some(held) and 10 * (pulse.strongest.units - held.units) > leg.rate.units))
    and leg.last.at - pulse.latest <= 1s * setup.pulse_seconds
}

// Any two cycles that can be compared were charged to the same voltage, give or take the margin on
// each side of the limit, and 0.02 V.
pub proof fn sound_charges_end_alike(one: Cycle, other: Cycle, setup: Setup) {
  claim if is_sound(one, setup) and is_sound(other, setup) {
    one.charge is some(first)
      and other.charge is some(second)
      and first.last.voltage.units - second.last.voltage.units <= 2 * setup.margin.units + 20_000
  }
}

// Returns the first flaw that a cycle has, or none if it's sound.
pub fn flaw_of(cycle: Cycle, setup: Setup) -> Flaw? {
  claim (result is none) == is_sound(cycle, setup)

  discharge = cycle.discharge else return :unfinished
  if cycle.is_discharging { return :unfinished }
  if discharge.disturbance.has_gap { return :gap }
  if not has_emptied(discharge, setup) { return :cut_short }
  if discharge.longest_pause > setup.max_pulse() { return :paused }

  charge = cycle.charge else return :undercharged
  if not has_filled(charge, setup) { return :undercharged }
  if has_overfilled(charge, setup) or has_overdrained(discharge, setup) { return :overshot }
  if has_large_pulses(discharge.disturbance, setup) { return :pulsed }
  if not is_steady(discharge) { return :varied }
  if discharge.start - charge.last.at > max_storage { return :stored }
  if is_largely_guessed(discharge, setup) { return :sparse }
  if charge_rate(charge, setup) is none { return :unrated }
  none
}

// Returns none if every step was at the upper limit before it had outlasted a pulse. The limit then
// held its current down, so the rate that was measured may not be the one that it was set to.
pub fn charge_rate(charge: Leg, setup: Setup) -> Milliamps? {
  if charge.evidence.of_rate is :charging(peak) and is_at_top(peak, setup) {
    none
  } else {
    charge.rate
  }
}

// Returns the discharge of one of a cell's cycles as a percentage of its charge. That only means
// something if the cycle began and ended empty, and all that went in and out was counted.
pub fn efficiency(cycles: [Cycle], index: Size, setup: Setup) -> F64? {
  cycle = cycles[index]
  charge = try cycle.charge
  discharge = try cycle.discharge
  if index > 0 and not has_ended_empty(cycles[index - 1], setup) { return none }
  if not has_ended_empty(cycle, setup) { return none }
  for leg in [charge, discharge] {
    if leg.disturbance.has_gap or has_large_pulses(leg.disturbance, setup) { return none }
    if is_largely_guessed(leg, setup) { return none }
  }

  100.0 * F64(discharge.amount) / F64(charge.amount)
}

fn has_ended_empty(cycle: Cycle, setup: Setup) -> Bool {
  cycle.discharge is some(discharge)
    and not cycle.is_discharging
    and has_emptied(discharge, setup)
    and not has_overdrained(discharge, setup)
}

fn is_at_bottom(voltage: Voltage, setup: Setup) -> Bool { voltage <= setup.lower + setup.margin }

fn is_at_top(voltage: Voltage, setup: Setup) -> Bool { voltage >= setup.upper - setup.margin }

fn has_emptied(discharge: Leg, setup: Setup) -> Bool {
  is_at_bottom(discharge.last.voltage, setup)
    and not has_ended_in_pulse(discharge)
    and not has_late_pulse(discharge, setup, pulse => is_at_bottom(pulse.lowest, setup))
    and has_reached_bottom_at_rate(discharge, setup)
}

// A loose clip can log a weak current at the limit, however much the cell still holds.
fn has_reached_bottom_at_rate(discharge: Leg, setup: Setup) -> Bool {
  // An older build saved too little to tell.
  :discharging(lowest) = discharge.evidence.of_rate else return true
  lowest.any(reading => {
    is_at_bottom(reading.voltage, setup)
      and not is_below_rate(reading.current, discharge.rate)
      and not is_above_rate(reading.current, discharge.rate)
  })
}

fn has_filled(charge: Leg, setup: Setup) -> Bool {
  if setup.hold is some(rate) and charge.last.current > setup.current_at(rate) { return false }
  if has_late_pulse(charge, setup, pulse => is_at_top(pulse.highest, setup)) { return false }
  is_at_top(charge.last.voltage, setup) and not has_ended_in_pulse(charge)
}

// A strong pulse can push the voltage to a limit long before the cell is full or empty. It can then
// stay there for a while, as the current falls.
fn has_late_pulse(leg: Leg, setup: Setup, has_reached_limit: fn(PulseReading) -> Bool) -> Bool {
  leg.evidence.of_pulses.any(pulse => {
    pulse.is_pulse(leg.rate)
      and leg.last.at - pulse.latest <= setup.max_pulse()
      and has_reached_limit(pulse)
  })
}

// `has_late_pulse` covers this, except in a leg from the first build (saved/0001). That kept no
// readings of its pulses, so its last reading is all that can show one.
fn has_ended_in_pulse(leg: Leg) -> Bool { is_above_rate(leg.last.current, leg.rate) }

fn has_overfilled(charge: Leg, setup: Setup) -> Bool {
  charge.last.voltage > setup.upper + setup.margin + max_overfill
}

fn has_overdrained(discharge: Leg, setup: Setup) -> Bool {
  discharge.last.voltage < setup.lower - setup.margin - max_overdrain
}

// Whether pulses moved over a hundredth of the nominal capacity, on balance.
fn has_large_pulses(disturbance: Disturbance, setup: Setup) -> Bool {
  disturbance.pulse_flow.abs() * 100 > setup.nominal_charge()
}

// Whether a leg's amount could be out by over a tenth of the nominal capacity. A share of its own
// amount would begin to refuse a cell's cycles just as they faded.
fn is_largely_guessed(leg: Leg, setup: Setup) -> Bool {
  i128(leg.rate.units) * leg.guessed_half_ms * 10 > setup.nominal_charge()
}

// Whether the mean current was close to the rate.
fn is_steady(leg: Leg) -> Bool {
  at_rate: Charge = i128(leg.rate.units) * leg.half_ms
  (leg.amount - at_rate).abs() * 100 <= at_rate * rate_slack_percent
}
