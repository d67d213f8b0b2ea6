import ./samples { reading }
import ./units { Volts }

test "a discharge whose current drifts keeps few of its readings" {
  drift = each(-20, 20)
  var lowest = List<Reading>()
  for at in 0..10_000 {
    current = Milliamps.units(-2_000_000 + drift * at)
    add(edit lowest, reading(at, current, Volts.units(4_000_000 - 100 * at)), rate: 2)
    expect lowest.size <= 14
  }
}
