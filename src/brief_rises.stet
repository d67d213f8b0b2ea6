// Follows the currents that a charge has lately risen from. A brief rise is a pulse even if it's
// below the rate, and so can make the charge `undercharged`.
import ./merging { is_same_tick, max_unmerged }
import ./steps { Reading }
import ./units { Milliamps }

// A current that every reading has been above since the time `left_at`.
pub data RiseStart { current: Milliamps, left_at: Moment }

// Goes on to the next reading. Returns the highest current that the charge has now held for longer
// than a pulse, or since its step began.
pub fn advance(
  edit starts: List<RiseStart>,
  previous: Reading,
  next: Reading,
  max_pulse: Duration,
) -> Milliamps {
  starts.retain(start => start.current < next.current and next.at - start.left_at <= max_pulse)
  if previous.current < next.current {
    end = starts.size - 1
    if starts.size >= max_unmerged and is_same_tick(starts[end].left_at, next.at, max_pulse) {
      starts[end].left_at = next.at
    } else {
      starts.push(RiseStart { current: previous.current, left_at: next.at })
    }
  }

  starts.first()?.current else next.current
}
