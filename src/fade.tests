import ./ideal_cell { Act, IdealCell }
import ./samples { Bench }
import ./units { Current, Voltage }

fn Bench.comparisons(self) -> List<Comparison> { compare(@cycles(), @cell.setup, Exclusions()) }

// Returns the numbers of the cycle at which the cell wore out, and of its baseline.
fn Bench.worn_out_at(self) -> (Int, Int)? {
  worn = try end_of_life(deciding(@comparisons(), @cell.setup), @cell.setup)
  (worn.cycle.number, worn.baseline.number)
}

fn cycled(lengths: [Int], changes: Str = "") -> Bench {
  var bench = Bench(changes)
  for minutes in lengths { bench.cycle(minutes) }
  bench
}

// Exactly at the threshold isn't below it, and a recovery doesn't undo the verdict.
expect cycled([60, 48]).worn_out_at() is none
expect cycled([60, 48, 47, 60, 40]).worn_out_at() == (3, 1)
expect cycled([60, 53], "eol_pct=90").worn_out_at() == (2, 1)
expect cycled([80, 60, 50, 47], "formation=1").worn_out_at() == (4, 2)
expect cycled([]).worn_out_at() is none

// A run is dated by its first cycle, and one that's exactly at the threshold breaks it.
expect cycled([60, 47, 48, 47], "eol_run=2").worn_out_at() is none
expect cycled([60, 47, 48, 47, 46, 60, 40, 40], "eol_run=2").worn_out_at() == (4, 1)
expect cycled([5] + List.filled(99, 3), "eol_run=100").worn_out_at() is none
expect cycled([5] + List.filled(100, 3), "eol_run=100").worn_out_at() == (2, 1)

test "the run that began first decides, even if another rate's was complete before it" {
  var bench = cycled([60, 40], "eol_run=2")
  for minutes in [30, 20, 20] { bench.cycle(minutes, current: 4) }
  expect bench.worn_out_at() == (4, 3)

  bench.cycle(minutes: 40)
  expect bench.worn_out_at() == (2, 1)
}

test "a baseline decides if its discharge is up to exactly 5% from eol_c, on either side" {
  cases: List<(Current, Size)> = [(1.899999, 0), (1.9, 1), (2.105263, 1), (2.105264, 0)]
  (current, expected) = each(cases)
  var bench = Bench("eol_c=1")
  bench.cycle(minutes: 60, current)
  expect deciding(bench.comparisons(), bench.cell.setup).size == expected
}

test "a series decides by its baseline's discharge, whatever its charge or its later rates" {
  var bench = cycled([60], "eol_c=0.95")
  for minutes in [60, 40] {
    bench.hold(8, minutes: minutes / 4, to: 4.3)
    bench.hold(if minutes == 60 { -2 } else { -2.1 }, minutes, to: 3)
    bench.rest()
  }

  bench.cycle(minutes: 40)
  expect bench.worn_out_at() == (3, 2)
}

test "a faster cycle isn't compared with a slower one" {
  var bench = cycled([60])
  bench.cycle(minutes: 10, current: 4)
  bench.cycle(minutes: 59)
  expect bench.worn_out_at() is none

  bench.cycle(minutes: 7, current: 4.1)
  expect bench.worn_out_at() == (4, 2)
}

test "a cycle that was charged faster isn't compared either" {
  var bench = cycled([60])
  bench.hold(8, minutes: 8, to: 4.3)
  bench.hold(-2, minutes: 32, to: 3)
  bench.rest()
  expect bench.worn_out_at() is none
}

test "an interrupted discharge is neither the end of life nor a baseline" {
  var bench = Bench()
  for _ in 0..2 {
    bench.hold(2, minutes: 60, to: 4.3)
    bench.hold(-2, minutes: 20, to: 3.7)
    bench.rest()
    expect bench.worn_out_at() is none
    bench.cycle(minutes: 60)
  }

  bench.cycle(minutes: 40)
  expect bench.worn_out_at() == (5, 2)
}

test "a discharge whose first half was missed isn't the end of life" {
  var bench = Bench()
  bench.cycle(minutes: 30, current: 4)
  bench.hold(4, minutes: 30, to: 4.3)
  bench.rest()
  bench.stay_silent(minutes: 14)
  bench.hold(-4, minutes: 16, to: 3)
  bench.rest()
  expect bench.worn_out_at() is none
}

test "a discharge between two silent rests isn't a baseline" {
  var bench = Bench()
  bench.hold(4, minutes: 30, to: 4.3)
  bench.rest()
  bench.stay_silent(minutes: 10)
  bench.hold(-4, minutes: 30, to: 3)
  bench.stay_silent(minutes: 10)
  bench.rest()
  bench.cycle(minutes: 30, current: 4)
  expect bench.worn_out_at() is none
}

test "a rate that drifts is measured against the baseline, and not the cycle before" {
  var bench = cycled([60])
  bench.cycle(minutes: 50, current: 2.1)
  bench.cycle(minutes: 30, current: 2.2)
  expect bench.comparisons().map(each => each.baseline.number) == [1, 1, 3]
}

test "a cycle between two baselines gets the earlier, and exactly 5% is the same rate" {
  var bench = Bench()
  currents: List<Current> = [2, 1.899999, 1.9, 1.85]
  for current in currents { bench.cycle(minutes: 60, current) }
  expect bench.comparisons().map(each => each.baseline.number) == [1, 2, 1, 2]
}

fn Bench.baselines(self) -> List<Int> { @comparisons().map(each => each.baseline.number) }

fn cycled_at(currents: List<Current>, changes: Str) -> Bench {
  var bench = Bench(changes)
  for current in currents { bench.cycle(minutes: 60, current) }
  bench
}

// Only the cycles after a named baseline can be low.
expect cycled([40, 40, 60, 48], "baseline_cycle=3").worn_out_at() is none
expect cycled([40, 40, 60, 47], "baseline_cycle=3").worn_out_at() == (4, 3)
expect cycled([40, 60], "baseline_cycle=2 eol_pct=100").worn_out_at() is none

// An end of life stands until the named cycle has run.
expect cycled([60, 40], "baseline_cycle=3").worn_out_at() == (2, 1)
expect cycled([60, 40, 60], "baseline_cycle=3").worn_out_at() is none

// The named cycle comes before an earlier baseline, but only for cycles within 5% of its rates.
expect cycled_at([1.899999, 1.9, 2, 1.9, 1.85], "baseline_cycle=3").baselines() == [1, 3, 3, 3, 1]

// A cycle that's measured against it is no baseline for others.
expect cycled_at([2, 2.1, 1.92], "baseline_cycle=-").baselines() == [1, 1, 1]
expect cycled_at([2, 2.1, 1.92], "baseline_cycle=2").baselines() == [2, 2, 3]

test "an interrupted discharge isn't a baseline, even if it's named" {
  var bench = cycled([60], "baseline_cycle=2")
  bench.hold(2, minutes: 90, to: 4.3)
  bench.hold(-2, minutes: 90, to: 3.7)
  bench.rest()
  bench.cycle(minutes: 60)
  expect bench.baselines() == [1, 1] and bench.worn_out_at() is none
}

test "a cell can wear out at other rates before the named cycle" {
  var bench = cycled([60, 40], "baseline_cycle=3")
  bench.cycle(minutes: 30, current: 4)
  expect bench.worn_out_at() == (2, 1)
}

test "whatever interrupts it, a cell that doesn't fade never wears out" (acts: List<Act>) {
  // With a threshold this near, anything that passes for a whole discharge has to be close to one.
  var cell = IdealCell { bench: Bench("eol_pct=94") }, charges = 0, is_charging = false
  start: List<Act> = [:fill(1), :empty(1), :fill(1)]
  for act in start + acts + [:empty(1)] {
    milliamps = cell.perform(act)
    if milliamps > 0 and not is_charging { charges += 1 }
    if milliamps != 0 { is_charging = milliamps > 0 }

    expect cell.bench.cycles().map(cycle => cycle.number) == List.filled_by(charges, i => i + 1)
    expect cell.bench.worn_out_at() is none
  }
}

// Runs three equal cycles with a reading each minute, apart from those that are lost.
fn cycled_with_losses(c_rate: Int, is_lost: fn(Int) -> Bool) -> Bench {
  var bench = Bench(), now = 0, silence = 0s
  steps: List<(Int, Voltage)> = [(2 * c_rate, 4.3), (0, 4.2), (-2 * c_rate, 3), (0, 3.2)]
  for (milliamps, end) in steps + steps + steps {
    minutes = if milliamps == 0 { 10 } else { 60 / c_rate }
    for minute in 0..=minutes {
      if minute > 0 { now += 1 }
      silence += if minute > 0 { 1m } else { 1ms }
      if is_lost(now) { continue }
      bench.read(silence, Current(milliamps), if minute == minutes { end } else { 3.7 })
      silence = 0s
    }
  }

  bench
}

test "whenever its channel drops out, a cell that doesn't fade never wears out" {
  c_rate = each(1..=6)
  minutes = each(1..=20)
  for start in 0..3 * (20 + 120 / c_rate) {
    bench = cycled_with_losses(c_rate, now => start <= now < start + minutes)
    expect bench.worn_out_at() is none
  }
}
