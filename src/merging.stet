// When a step merges what it keeps of its pulses or its rises. So it keeps little of either,
// however fast its channel is.

// Nothing is merged until a step has this many.
pub const max_unmerged = 16

// A tick is a sixtieth of a pulse.
pub fn is_same_tick(one: Moment, other: Moment, max_pulse: Duration) -> Bool {
  one.ms() * 60 / max_pulse.ms() == other.ms() * 60 / max_pulse.ms()
}
