// Keeps the readings of a step that may be part of a pulse on top of it. Whether one spoils the
// step is only decided later, since the rate can still rise, and the limits can be corrected.
import ./steps { Direction, Reading, is_above_rate, rate_slack_percent }
import ./units { Milliamps, Voltage }

// A step's surges, or its troughs, are only merged once it has this many.
pub const crowd = 16

// A tick is a sixtieth of a pulse, so a step keeps few of either, however fast its channel is.
pub fn is_same_tick(one: Moment, other: Moment, max_pulse: Duration) -> Bool {
  one.ms() * 60 / max_pulse.ms() == other.ms() * 60 / max_pulse.ms()
}

// The extremes of one reading, or of several that were merged.
pub data Surge {
  latest: Moment,
  strongest: Milliamps,
  lowest: Voltage,
  highest: Voltage,

  // In a charge, the highest current that has been held through it for longer than a pulse.
  held: Milliamps? = none,
}

pub fn Surge.new(reading: Reading) -> Surge {
  Reading { at, current, voltage } = reading
  Surge { latest: at, strongest: current.abs(), lowest: voltage, highest: voltage }
}

// A charge may have slowed from its rate, so a pulse on top of it needn't be above that.
pub fn Surge.is_pulse(self, rate: Milliamps) -> Bool {
  if is_above_rate(@strongest, rate) { return true }
  held = @held else return false
  (i128(@strongest.units) - held.units) * 100 > i128(rate.units) * rate_slack_percent
}

// Whether this is as late and as strong as `other`, and as far toward the limit.
fn Surge.covers(self, other: Surge, direction: Direction) -> Bool {
  @latest >= other.latest
    and @strongest >= other.strongest
    and if direction is :charging { @highest >= other.highest } else { @lowest <= other.lowest }
}

fn Surge.merged_with(self, other: Surge) -> Surge {
  Surge {
    latest: max(@latest, other.latest),
    strongest: max(@strongest, other.strongest),
    lowest: min(@lowest, other.lowest),
    highest: max(@highest, other.highest),
    held: @held.map(held => min(held, other.held else held)) else other.held,
  }
}

// Whether some surge is as late and as strong as a reading, and as far toward the limit.
pub spec fn is_kept(
  reading: Reading,
  surges: [Surge],
  earlier: Surge?,
  direction: Direction,
) -> Bool {
  (earlier is some(merged) and merged.takes_in(reading, direction))
    or any surge in surges { surge.takes_in(reading, direction) }
}

spec fn Surge.takes_in(self, reading: Reading, direction: Direction) -> Bool {
  reading.at <= @latest
    and reading.current.units.abs() <= @strongest.units
    and if direction is :charging {
      reading.voltage <= @highest
    } else {
      reading.voltage >= @lowest
    }
}

// Adds a step's latest reading, and drops the surges that can no longer matter.
pub fn add(
  edit surges: List<Surge>,
  edit earlier: Surge?,
  next: Surge,
  rate: Milliamps,
  direction: Direction,
  max_pulse: Duration,
) {
  // No reading that's over 10% above the rate is forgotten.
  claim every reading: Reading {
    if 10 * reading.current.units.abs() > 11 * rate.units
        and (next.takes_in(reading, direction)
          or is_kept(reading, old surges, old earlier, direction)) {
      is_kept(reading, surges, earlier, direction)
    }
  }

  // A rise that has now outlasted a pulse turns out not to be one.
  for edit surge in surges {
    if surge.held is some(before)
        and next.held is some(now)
        and next.latest - surge.latest <= max_pulse {
      surge.held = max(before, now)
    }
  }

  surges.retain(surge => surge.is_pulse(rate))
  if not next.is_pulse(rate) { return }
  surges.retain(surge => not next.covers(surge, direction))
  surges.push(next)
  if surges.size > crowd { thin_out(edit surges, edit earlier, max_pulse) }
}

// A merged surge has one reading's time and another's voltage. So those of the last `max_pulse` are
// only merged within a tick.
fn thin_out(edit surges: List<Surge>, edit earlier: Surge?, max_pulse: Duration) {
  require surges.size >= 2

  claim every reading: Reading, direction: Direction {
    if is_kept(reading, old surges, old earlier, direction) {
      is_kept(reading, surges, earlier, direction)
    }
  }

  end = surges.size - 1
  if surges[end].latest - surges[0].latest > max_pulse {
    oldest = surges.remove(0)
    earlier = oldest.merged_with(earlier else oldest)
  } else if is_same_tick(surges[end - 1].latest, surges[end].latest, max_pulse) {
    newest = surges.remove(end)
    surges[end - 1] = newest.merged_with(surges[end - 1])
  }
}
