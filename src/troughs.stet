// Follows the lowest current that a charge has had lately, which is what a pulse rises from.
import ./steps { Reading }
import ./surges { crowd, is_same_tick }
import ./units { Milliamps }

// A current that every reading has been above since the time `left_at`.
pub data Trough { current: Milliamps, left_at: Moment }

// Goes on to the next reading. Returns the highest current that the charge has now held for longer
// than a pulse, or since its step began.
pub fn advance(
  edit troughs: List<Trough>,
  previous: Reading,
  next: Reading,
  max_pulse: Duration,
) -> Milliamps {
  troughs.retain(trough => trough.current < next.current and next.at - trough.left_at <= max_pulse)
  if previous.current < next.current {
    end = troughs.size - 1
    if troughs.size >= crowd and is_same_tick(troughs[end].left_at, next.at, max_pulse) {
      troughs[end].left_at = next.at
    } else {
      troughs.push(Trough { current: previous.current, left_at: next.at })
    }
  }

  troughs.first()?.current else next.current
}
