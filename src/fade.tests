import ./samples { Bench }

// Returns the numbers of the cycle at which the cell wore out, and of its baseline.
fn Bench.worn_out_at(self) -> (Int, Int)? {
  worn = try end_of_life(compare(@cycles(), @cell.setup), @cell.setup)
  (worn.cycle.number, worn.baseline.number)
}

fn cycled(lengths: [Int], changes: Str = "") -> Bench {
  var bench = Bench(changes)
  for minutes in lengths { bench.cycle(minutes) }
  bench
}

// Exactly at the threshold isn't below it, and a recovery doesn't undo the verdict.
expect cycled([60, 48]).worn_out_at() is none
expect cycled([60, 48, 47, 60, 40]).worn_out_at() == (3, 1)
expect cycled([60, 53], "eol_pct=90").worn_out_at() == (2, 1)
expect cycled([80, 60, 50, 47], "formation=1").worn_out_at() == (4, 2)
expect cycled([]).worn_out_at() is none

test "a faster cycle isn't compared with a slower one" {
  var bench = cycled([60])
  bench.cycle(minutes: 10, current: 4)
  bench.cycle(minutes: 59)
  expect bench.worn_out_at() is none

  bench.cycle(minutes: 7, current: 4.1)
  expect bench.worn_out_at() == (4, 2)
}

test "a cycle that was charged faster isn't compared either" {
  var bench = cycled([60])
  bench.hold(8, minutes: 8, to: 4.3)
  bench.hold(-2, minutes: 32, to: 3)
  bench.rest()
  expect bench.worn_out_at() is none
}

test "an interrupted discharge is neither the end of life nor a baseline" {
  var bench = Bench()
  for _ in 0..2 {
    bench.hold(2, minutes: 60, to: 4.3)
    bench.hold(-2, minutes: 20, to: 3.7)
    bench.rest()
    expect bench.worn_out_at() is none
    bench.cycle(minutes: 60)
  }

  bench.cycle(minutes: 40)
  expect bench.worn_out_at() == (5, 2)
}

test "a rate that drifts is measured against the baseline, and not the cycle before" {
  var bench = cycled([60])
  bench.cycle(minutes: 50, current: 2.1)
  bench.cycle(minutes: 30, current: 2.2)
  expect compare(bench.cycles(), bench.cell.setup).map(each => each.baseline.number) == [1, 1, 3]
}
