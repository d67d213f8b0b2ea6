// Keeps the readings of a step that may be part of a pulse on top of it. One at the limit, late in
// the step, makes a discharge `cut_short` and a charge `undercharged`. That's only decided later,
// since the rate can still rise, and the limits can be corrected.
import ./merging { is_same_tick, max_unmerged }
import ./steps { Direction, Reading, is_above_rate, rate_slack_percent }
import ./units { Milliamps, Voltage }

pub data LatePulses {
  recent: List<PulseReading> = [],

  // The oldest can be merged into this, which also has all of those that an older build saw.
  earlier: PulseReading? = none,
}

// The extremes of one reading, or of several that were merged.
pub data PulseReading {
  latest: Moment,
  strongest: Milliamps,
  lowest: Voltage,
  highest: Voltage,

  // In a charge, the highest current that has been held through it for longer than a pulse.
  held: Milliamps? = none,
}

pub fn PulseReading.new(reading: Reading) -> PulseReading {
  Reading { at, current, voltage } = reading
  PulseReading { latest: at, strongest: current.abs(), lowest: voltage, highest: voltage }
}

// A charge may have slowed from its rate, so a pulse on top of it needn't be above that.
pub fn PulseReading.is_pulse(self, rate: Milliamps) -> Bool {
  if is_above_rate(@strongest, rate) { return true }
  held = @held else return false
  (i128(@strongest.units) - held.units) * 100 > i128(rate.units) * rate_slack_percent
}

// Whether this is as late and as strong as `other`, and as far toward the limit.
fn PulseReading.covers(self, other: PulseReading, direction: Direction) -> Bool {
  @latest >= other.latest
    and @strongest >= other.strongest
    and if direction is :charging { @highest >= other.highest } else { @lowest <= other.lowest }
}

fn PulseReading.merged_with(self, other: PulseReading) -> PulseReading {
  PulseReading {
    latest: max(@latest, other.latest),
    strongest: max(@strongest, other.strongest),
    lowest: min(@lowest, other.lowest),
    highest: max(@highest, other.highest),
    held: @held.map(held => min(held, other.held else held)) else other.held,
  }
}

pub fn LatePulses.any(self, is_wanted: fn(PulseReading) -> Bool) -> Bool {
  @recent.any(is_wanted) or (@earlier is some(merged) and is_wanted(merged))
}

// Whether one of these is as late and as strong as a reading, and as far toward the limit.
pub spec fn LatePulses.keeps(self, reading: Reading, direction: Direction) -> Bool {
  (@earlier is some(merged) and merged.takes_in(reading, direction))
    or any kept in @recent { kept.takes_in(reading, direction) }
}

spec fn PulseReading.takes_in(self, reading: Reading, direction: Direction) -> Bool {
  reading.at <= @latest
    and reading.current.units.abs() <= @strongest.units
    and if direction is :charging {
      reading.voltage <= @highest
    } else {
      reading.voltage >= @lowest
    }
}

// Adds a step's latest reading, and drops those that can no longer matter.
pub fn LatePulses.add(
  edit self,
  next: PulseReading,
  rate: Milliamps,
  direction: Direction,
  max_pulse: Duration,
) {
  // No reading that's over 10% above the rate is forgotten.
  claim every reading: Reading {
    if 10 * reading.current.units.abs() > 11 * rate.units
        and (next.takes_in(reading, direction) or (old self).keeps(reading, direction)) {
      @keeps(reading, direction)
    }
  }

  // A rise that has now outlasted a pulse turns out not to be one.
  for edit kept in @recent {
    if kept.held is some(before)
        and next.held is some(now)
        and next.latest - kept.latest <= max_pulse {
      kept.held = max(before, now)
    }
  }

  @recent.retain(kept => kept.is_pulse(rate))
  if not next.is_pulse(rate) { return }
  @recent.retain(kept => not next.covers(kept, direction))
  @recent.push(next)
  if @recent.size > max_unmerged { @thin_out(max_pulse) }
}

// Merging can give one reading's time to another's voltage. So those of the last `max_pulse` are
// only merged within a tick.
fn LatePulses.thin_out(edit self, max_pulse: Duration) {
  require @recent.size >= 2

  claim every reading: Reading, direction: Direction {
    if (old self).keeps(reading, direction) { @keeps(reading, direction) }
  }

  end = @recent.size - 1
  if @recent[end].latest - @recent[0].latest > max_pulse {
    oldest = @recent.remove(0)
    @earlier = oldest.merged_with(@earlier else oldest)
  } else if is_same_tick(@recent[end - 1].latest, @recent[end].latest, max_pulse) {
    newest = @recent.remove(end)
    @recent[end - 1] = newest.merged_with(@recent[end - 1])
  }
}
