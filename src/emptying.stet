// Keeps a discharge's lowest reading at each of its currents. It's `cut_short` unless one of them
// is at the lower limit, and at its rate. A single reading wouldn't do, since the rate can still
// rise, and the limit can be corrected.
import ./steps { Reading, is_above_rate, is_below_rate }
import ./units { Milliamps }

// Adds a reading, and keeps those that could be the lowest at `rate` or at a higher one.
pub fn add(edit lowest: List<Reading>, reading: Reading, rate: Milliamps) {
  claim every kept in lowest { kept == reading or (old lowest).has(kept) }

  lowest.retain(kept => not is_below_rate(kept.current, rate))
  if is_below_rate(reading.current, rate) { return }
  if lowest.any(kept => stands_for(kept, reading, rate)) { return }
  lowest.retain(kept => not stands_for(reading, kept, rate))
  lowest.push(reading)
}

// Returns the lowest readings of a discharge, given those of its two parts.
pub fn joined(earlier: [Reading], later: [Reading], rate: Milliamps) -> List<Reading> {
  claim every kept in result { earlier.has(kept) or later.has(kept) }

  var lowest = List<Reading>()
  for reading in earlier + later { add(edit lowest, reading, rate) }
  lowest
}

// Nearly equal currents share a reading, or a noisy channel's would all be kept.
fn stands_for(one: Reading, other: Reading, rate: Milliamps) -> Bool {
  one.voltage <= other.voltage
    and coarse(one.current) == coarse(other.current)
    and is_above_rate(one.current, rate) == is_above_rate(other.current, rate)
}

// Keeps the first seven bits of a current's size, which changes it by under 2%.
fn coarse(current: Milliamps) -> Int {
  nanoamps = current.units.abs()
  dropped = max(64 - nanoamps.leading_zeros() - 7, 0)
  (nanoamps >> dropped) << dropped
}
