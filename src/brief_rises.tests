fn on_ramp(tick: Int) -> Reading {
  current = Milliamps.units(1_000_000 + max(tick, 0))
  Reading { at: Moment.from_ms(100 * tick), current, voltage: 4 }
}

test "a fast channel's ramp keeps about one start a second, and is followed to within a second" {
  var starts = List<RiseStart>()
  for tick in 1..3_000 {
    held = advance(edit starts, on_ramp(tick - 1), on_ramp(tick), 60s)
    expect on_ramp(tick - 611).current <= held <= on_ramp(tick - 601).current
    expect starts.size <= max_unmerged + 61
  }
}
