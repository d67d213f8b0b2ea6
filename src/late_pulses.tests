import ./samples { Bench }
import ./units { Volts }

test "a fast channel's step keeps few readings of its pulses, however long a pulse may be" {
  var bench = Bench("pulse_s={each(1, 60, 86_400)}")
  for tick in 0..3_000 {
    bench.read(100ms, Milliamps.units(4_000_000 - 1_000 * tick), Volts.units(4_300_000 - tick))
    expect bench.cell.run is some(run)
      and run.step.evidence.of_pulses.recent.size <= max_unmerged + 61
  }
}
