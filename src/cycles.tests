import ./samples { Bench }
import ./units { Current, Milliamps, milliamp_hours }

fn capacity(leg: Leg?) -> Text { milliamp_hours(leg?.amount else 0).to_fixed(3) }

test "a cycle is a charge and the discharge after it" {
  var bench = Bench()
  bench.cycle(minutes: 60)
  bench.cycle(minutes: 54)
  bench.hold(2, minutes: 30, to: 3.9)

  cycles = bench.cycles()
  expect cycles.map(cycle => cycle.number) == [1, 2, 3]
  expect cycles.map(cycle => capacity(cycle.charge)) == ["2.000", "1.800", "1.000"]
  expect cycles.map(cycle => capacity(cycle.discharge)) == ["2.000", "1.800", "0.000"]
}

test "a discharge before the first charge is cycle 0" {
  var bench = Bench()
  bench.hold(-2, minutes: 10, to: 3)
  bench.cycle(minutes: 60)
  expect bench.cycles().map(cycle => cycle.number) == [0, 1]
}

test "pulses, pauses and gaps add no cycle and no capacity" {
  var bench = Bench()
  for current in [2, -2] {
    for _ in 0..2 {
      bench.hold(Current(current), minutes: 30, to: 3.7)
      bench.hold(0, minutes: each(1, 600), to: 3.7)
      bench.pulse(10, seconds: 60)
      bench.pulse(-10, seconds: 60)
      bench.stay_silent(minutes: each(0, 600))
    }
  }

  [cycle] = bench.cycles() else panic("there should be one cycle")
  expect (capacity(cycle.charge), capacity(cycle.discharge), cycle.pulses) == ("2.000", "2.000", 8)
}

type WholeMilligrams = Int where 1 <= it <= 100_000
type Offset = Int where -1_000 <= it <= 1_000  // in nanoamps for each milligram, so up to 0.005C

test "by default, no pause with an offset up to 0.005C adds a cycle, whatever the cell's size" (
  mass: WholeMilligrams,
  offsets: List<Offset>,
) {
  var bench = Bench("mass_mg={mass}")
  for sign in [1, -1, 1, -1] {
    for _ in 0..2 {
      bench.hold(Milliamps.units(sign * 200_000 * mass), minutes: 30, to: 3.7)
      for offset in offsets {
        bench.hold(Milliamps.units(offset * mass), minutes: 3, to: 3.7)
      }
    }
  }

  expect bench.cycles().map(cycle => (cycle.number, cycle.pulses)) == [(1, 0), (2, 0)]
}

test "a leg's rate is the highest of its steps', in either order" {
  var bench = Bench()
  currents: List<Current> = each([2, 1], [1, 2])
  for current in currents {
    bench.hold(current, minutes: 10, to: 3.9)
    bench.rest()
  }

  expect bench.cycles()[0].charge?.rate == 2
}
