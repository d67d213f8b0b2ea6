import ./ideal_cell { Act, IdealCell }
import ./samples { Bench }
import ./steps { Reading }
import ./units { Current, Milliamps, milliamp_hours }

fn Bench.last_cycle(self) -> Cycle { @cycles().last() else panic("there's no cycle") }
fn Bench.flaw(self) -> Flaw? { flaw_of(@last_cycle(), @cell.setup) }

fn Bench.efficiency(self) -> Text? {
  cycles = @cycles()
  efficiency(cycles, cycles.size - 1, @cell.setup).map(e => e.to_fixed(1))
}

// A cell that has been charged at 1C for an hour.
fn charged(changes: Str = "") -> Bench {
  var bench = Bench(changes)
  bench.hold(2, minutes: 60, to: 4.3)
  bench.rest()
  bench
}

fn Bench.drain(edit self, minutes: Int, to: Voltage = 3) {
  @hold(-2, minutes, to)
  @rest()
}

test "a cycle is sound once its discharge has stopped at the lower limit" {
  var bench = charged()
  expect bench.flaw() == :unfinished
  bench.hold(-2, minutes: 57, to: 3.02)
  expect bench.flaw() == :unfinished and bench.efficiency() is none
  bench.rest()
  expect bench.flaw() is none and bench.efficiency() == "95.0"
}

test "a discharge that stops early is cut short, and the next cycle has no efficiency" {
  var bench = charged()
  bench.drain(minutes: 30, to: 3.021)
  expect bench.flaw() == :cut_short and bench.efficiency() is none
  bench.cycle(minutes: 60)
  expect bench.flaw() is none and bench.efficiency() is none
  bench.cycle(minutes: 60)
  expect bench.efficiency() == "100.0"
}

test "a pulse that reaches a limit doesn't finish a discharge or a charge" {
  var bench = charged()
  bench.hold(-2, minutes: 30, to: 3.7)
  bench.read(10s, -20, 3)
  bench.rest()
  expect bench.flaw() == :cut_short

  bench.hold(2, minutes: 10, to: 3.9)
  bench.read(10s, 20, 4.3)
  bench.drain(minutes: 30)
  expect bench.flaw() == :undercharged
}

test "a pulse that reaches a limit finishes nothing, even if weaker readings trail it" {
  tail: Current = each(2, 1)
  var bench = charged()
  bench.hold(-2, minutes: 40, to: 3.5)
  bench.read(5s, -20, 2.95)
  for _ in 0..2 { bench.read(100ms, -tail, 3.01) }
  bench.rest()
  expect bench.flaw() == :cut_short

  bench.hold(2, minutes: 10, to: 3.9)
  bench.read(5s, 20, 4.35)
  for _ in 0..2 { bench.read(100ms, tail, 4.29) }
  bench.drain(minutes: 30)
  expect bench.flaw() == :undercharged
}

test "a late pulse only spoils a discharge if it reached the limit in the last minute" {
  voltage: Voltage = each(3.02, 3.021)
  before_end = each(60s, 61s)
  var bench = charged()
  bench.hold(-2, minutes: 58, to: 3.2)
  bench.read(5s, -4, voltage)
  bench.read(before_end, -2, 3)
  bench.rest()
  is_spoiled = voltage == 3.02 and before_end == 60s
  expect bench.flaw() == if is_spoiled { some(Flaw.cut_short) } else { none }
}

test "however many readings its pulses have, only a late one at the limit spoils a discharge" {
  spoiled_at = each(-1, 0, 150, 299)
  var bench = charged()
  bench.hold(-2, minutes: 40, to: 3.5)
  for tick in 0..300 { bench.read(100ms, Milliamps.units(tick - 10_000_000), 3.01) }
  bench.hold(-2, minutes: 18, to: 3.3)
  for tick in 0..300 {
    bench.read(
      100ms,
      Milliamps.units(tick - 3_000_000),
      if tick == spoiled_at { 3.01 } else { 3.2 },
    )
  }

  bench.read(1s, -2, 3)
  bench.rest()
  expect bench.flaw() == if spoiled_at >= 0 { some(Flaw.cut_short) } else { none }
}

test "a rise in a charge is a pulse for up to a minute, even if it comes in small steps" {
  length = each(60s, 60_001ms)
  var bench = Bench()
  bench.hold(4, minutes: 15, to: 4.1)
  bench.hold(1, minutes: 30, to: 4.1)
  for tenths in 11..=20 { bench.read(1s, Milliamps.units(100_000 * tenths), 4.3) }

  // It came within 0.4 mA of its top four seconds ago.
  bench.read(length - 4s, 2, 4.3)
  bench.drain(minutes: 45)
  expect bench.flaw() == if length == 60s { some(Flaw.undercharged) } else { none }
}

test "a discharge that only just outlasts a pulse isn't spoiled by its own first readings" {
  var bench = charged()
  bench.hold(-100, minutes: 1, to: 3.01)
  bench.read(1s, -100, 3)
  bench.rest()
  expect bench.flaw() is none
}

test "a reading that's exactly 10% from the rate finishes a discharge, even beside a lower one" {
  (inside, outside): (Current, Current) = each((-1.8, -1.799999), (-2.2, -2.200001))
  voltage: Voltage = each(3.02, 3.020001)
  var bench = charged()
  bench.hold(-2, minutes: 58, to: 3.2)
  bench.read(1s, outside, 2.99)
  bench.read(1s, inside, voltage)
  bench.read(1s, outside, 2.98)
  bench.read(61s, -0.5, 3)
  bench.rest()
  expect bench.flaw() == if voltage == 3.02 { none } else { some(Flaw.cut_short) }
}

test "a discharge can end in a short hold, even if a brief pause came just before the limit" {
  var bench = charged()
  bench.hold(-2, minutes: 58, to: 3.1)
  if each(false, true) { bench.read(1s, 0, 3.2) }
  bench.read(1s, -2, 3.1)
  for second in 0..90 {
    bench.read(1s, Milliamps.units(-2_000_000 + 20_000 * second), 3)
  }

  bench.rest()
  expect bench.flaw() is none
}

test "a discharge that goes on after a pause is flawed, even if it had touched the limit" {
  var bench = charged()
  bench.drain(minutes: 30, to: each(3.7, 3))
  bench.drain(minutes: 30)
  expect bench.flaw() == :paused and bench.efficiency() == "100.0"
}

test "a brief pulse inside a discharge leaves it sound" {
  var bench = charged()
  bench.hold(-2, minutes: 30, to: 3.7)
  bench.pulse(each(-4, 0, 4), seconds: 10)
  bench.drain(minutes: 30)
  expect bench.flaw() is none
}

test "a gap before, in or at the end of a discharge is a flaw" {
  var bench = charged()
  place = each(0..3)
  for half in 0..2 {
    if place == half { bench.stay_silent(minutes: 16) }
    bench.hold(-2, minutes: 30, to: 3)
  }

  if place == 2 { bench.stay_silent(minutes: 16) }
  bench.rest()
  expect bench.flaw() == :gap and bench.efficiency() is none
}

test "a gap while an empty cell rests only costs the next cycle its efficiency" {
  var bench = Bench()
  bench.cycle(minutes: 60)
  bench.stay_silent(minutes: 600)
  bench.rest()
  expect bench.flaw() is none and bench.efficiency() == "100.0"
  bench.cycle(minutes: 60)
  expect bench.flaw() is none and bench.efficiency() is none
}

test "a charge has to reach the upper limit" {
  var bench = Bench()
  if each(false, true) { bench.hold(2, minutes: 30, to: 4.279) }
  bench.drain(minutes: 30)
  expect bench.flaw() == :undercharged
}

test "a charge has to finish its hold" {
  var bench = Bench("hold_c=0.05")
  has_finished = each(false, true)
  bench.hold(2, minutes: 50, to: 4.3)
  bench.read(5m, if has_finished { 0.1 } else { 0.11 }, 4.3)
  bench.drain(minutes: 50)
  expect bench.flaw() == if has_finished { none } else { some(Flaw.undercharged) }
}

test "a cycle over a wider range of voltage isn't comparable" {
  var bench = Bench()
  (top, bottom): (Voltage, Voltage) = each((4.5, 3), (4.3, 2.5))
  bench.hold(2, minutes: 70, to: top)
  bench.drain(minutes: 70, to: bottom)
  expect bench.flaw() == :overshot
}

test "a discharge may end 0.1 V below its limit and margin" {
  bottom: Voltage = each(2.88, 2.879999)
  var bench = charged()
  bench.drain(minutes: 60, to: bottom)
  expect bench.flaw() == if bottom == 2.88 { none } else { some(Flaw.overshot) }
}

test "pulses that drain a charged cell are a flaw" {
  var bench = charged()
  for _ in 0..2 { bench.pulse(-2, seconds: 30) }
  bench.drain(minutes: 59)
  expect bench.flaw() == :pulsed and bench.efficiency() is none
}

test "a discharge at two rates is a flaw" {
  var bench = charged()
  bench.hold(-0.2, minutes: 300, to: 3.7)
  bench.drain(minutes: 30)
  expect bench.flaw() == :varied
}

test "a discharge after storage is a flaw" {
  var bench = charged()
  bench.hold(0, minutes: 24 * 60, to: 4.1)
  bench.drain(minutes: 40)
  expect bench.flaw() == :stored
}

test "at 1C, the silences at the edges of a discharge may come to 12 minutes" {
  extra = each(0ms, 1ms)
  var bench = charged()
  bench.read(5m, -2, 4.2)
  bench.hold(-2, minutes: each(54, 10), to: 3)
  bench.read(7m + extra, 0, 3.2)
  expect bench.flaw() == if extra == 0ms { none } else { some(Flaw.sparse) }
  expect (bench.efficiency() is none) == (extra > 0ms)
}

test "a charge whose start was missed only costs its cycle the efficiency" {
  var bench = Bench()
  bench.rest()
  bench.stay_silent(minutes: 14)
  bench.cycle(minutes: 60)
  expect bench.flaw() is none and bench.efficiency() is none
}

test "an unrated cycle keeps its efficiency, and any other flaw is named first" {
  is_sparse = each(false, true)
  var bench = Bench()
  bench.read(1s, 2, 4.28)
  bench.hold(2, minutes: 60, to: 4.3)
  if is_sparse { bench.stay_silent(minutes: 13) }
  bench.drain(minutes: 57)
  expect bench.flaw() == if is_sparse { Flaw.sparse } else { :unrated }
  expect is_sparse or bench.efficiency() == "95.0"
}

test "a first cycle is taken to begin empty, even if its charge was already under way" {
  var bench = Bench()
  bench.hold(2, minutes: 57, to: 4.3)
  bench.drain(minutes: 60)
  expect bench.efficiency() == "105.3"
}

test "whatever interrupts it, a cell that loses no charge never seems to" (acts: List<Act>) {
  var cell = IdealCell {}, first_level = 0
  for act in acts + [:fill(1), :empty(1), :fill(1), :empty(1)] {
    if cell.bench.cell.run is none { first_level = cell.level }
    _ = cell.perform(act)
  }

  cycles = cell.bench.cycles()
  for index, cycle in cycles {
    percent = efficiency(cycles, index, cell.bench.cell.setup) else {
      // The last cycle has one, unless the discharge before it was at 2C, and only finished at 1C.
      expect index < cycles.size - 1 or cycles[index - 1].discharge?.rate == 4
      continue
    }

    // The first cycle is taken to begin empty, so it gains whatever the cell came with.
    gained = if index == 0 { F64(first_level) } else { 0.0 }

    // The margin is worth 110 mA s, and each leg's pulses may move 72.
    lost = milliamp_hours(cycle.charge?.amount else 0) * 3_600.0 * (1.0 - percent / 100.0)
    expect (lost + gained).abs() <= 254.0
  }
}

test "a discharge that's only finished at a slower rate costs the next cycle its efficiency" {
  var cell = IdealCell {}
  acts: List<Act> = [:fill(1), :discharge(2, 2), :unseen(true, 3)]
  for act in acts + [:fill(1), :empty(1), :fill(1), :empty(1), :fill(1), :empty(1)] {
    _ = cell.perform(act)
  }

  (cycles, setup) = (cell.bench.cycles(), cell.bench.cell.setup)
  expect cycles[0].discharge is some(leg) and leg.rate == 4 and leg.last.current == -2
  expect efficiency(cycles, 1, setup) is none
  expect efficiency(cycles, 2, setup) == 100.0
}

// ## Drawn steps, which are judged again from all of their readings

table Wait | time: Duration {
  instant  | 1ms
  brief    | 10s
  half     | 30s
  whole    | 60s
  long     | 61s
}

// Several of these are exactly a tenth of one rate from another.
table Level | current: Current {
  off       | 0
  trickle   | 0.5
  slow      | 1
  raised    | 1.2
  high      | 1.4
  under     | 1.8
  usual     | 2
  over      | 2.2
  fast      | 4
}

table Place | from_limit: Volts {
  far       | 0.5
  near      | 0.021
  in_margin | 0.02
  reached   | 0
}

data Point { wait: Wait, level: Level, place: Place }
type Points = List<Point> where it.size <= 14

// Sends points as a charge or a discharge, and then a rest. Returns the readings of each step that
// outlasted a pulse.
fn Bench.play(edit self, points: [Point], is_charge: Bool) -> List<List<Reading>> {
  var readings = List<Reading>()
  for Point { wait, level, place } in points {
    if is_charge {
      @read(wait.time, level.current, 4.3 - place.from_limit)
    } else {
      @read(wait.time, -level.current, 3 + place.from_limit)
    }

    readings.push(@cell.run?.step.last else panic("it has a reading"))
  }

  @rest()
  readings
    .split_where(reading => reading.current == 0)
    .filter(step => not step.is_empty() and step[step.size - 1].at - step[0].at > 60s)
    .map(step => copy step)
}

test "a discharge is whole just if it reached the limit at its rate, with no late pulse there" (
  points: Points,
  ending: Points,
) {
  // The margin is corrected once the readings are in.
  var bench = charged("margin_v={each("0", "1")}")
  steady = Point { wait: :long, level: :usual, place: :far }
  stray = Point { wait: :long, level: :trickle, place: :reached }
  last = Point { wait: :instant, level: :usual, place: :reached }
  rest: List<Point> = each([], [stray, stray], [steady, steady] + ending + [last])
  steps = bench.play(points + rest, is_charge: false)
  bench.cell.setup.margin = 0.02
  rate = bench.last_cycle().discharge?.rate else return
  readings = steps.flat_map(step => step)
  end = readings[readings.size - 1]
  at_limit = readings.filter(reading => reading.voltage <= 3.02)
  is_whole = at_limit.has(end)
    and at_limit.any(reading => (reading.current.abs() - rate).abs() * 10 <= rate)
    and at_limit.all(
      reading => end.at - reading.at > 60s or reading.current.abs() * 10 <= rate * 11
    )
  expect (bench.flaw() == :cut_short) == not is_whole
}

test "a charge has a rate just if one of its steps outlasted a pulse below the limit" (
  points: Points,
  resumed: Points,
) {
  var bench = Bench("margin_v={each("0", "1")}")
  steps = bench.play(points, is_charge: true) + bench.play(resumed, is_charge: true)
  bench.cell.setup.margin = 0.02
  bench.drain(minutes: 60)
  charge = bench.last_cycle().charge else return
  is_unrated = steps.all(step => {
    step.any(reading => reading.at - step[0].at <= 60s and reading.voltage >= 4.28)
  })

  expect charge_rate(charge, bench.cell.setup) == if is_unrated { none } else { some(charge.rate) }
  if bench.flaw() is not some(:undercharged | :pulsed) {
    expect bench.flaw() == if is_unrated { some(Flaw.unrated) } else { none }
  }
}

// Whether the current rose to this reading's by over a tenth of the rate, and stayed that near to
// it, or above, for no longer than a pulse.
fn is_in_brief_rise(step: [Reading], index: Size, rate: Milliamps) -> Bool {
  top = step[index].current
  before = step[..index].find_last_where(each => (top - each.current) * 10 > rate) else return false
  rest = step[before + 1..]
  length = rest.find_where(each => (top - each.current) * 10 > rate) else rest.size
  rest[length - 1].at - rest[0].at <= 60s
}

test "a charge is full just if it ended at the limit, with no late pulse there" (
  points: Points,
  ending: Points,
  level: Level,
) {
  var bench = Bench("margin_v={each("0", "1")}")
  first_stage = List.filled(each(0, 2), Point { wait: :long, level: :fast, place: :far })
  steady = Point { wait: :long, level, place: :far }
  last = Point { wait: :instant, level, place: :reached }
  pulses =
    ending.flat_map(point => [Point { ..point, level: :fast }, Point { ..steady, wait: :instant }])
  rest: List<Point> = each([], [last], [steady, steady] + pulses + [last])
  steps = bench.play(first_stage + points + rest, is_charge: true)
  bench.cell.setup.margin = 0.02
  bench.drain(minutes: 60)
  rate = bench.last_cycle().charge?.rate else return
  step = steps[steps.size - 1]
  end = step[step.size - 1]
  var is_full = end.voltage >= 4.28
  for index, reading in step {
    is_pulse = reading.current * 10 > rate * 11 or is_in_brief_rise(step, index, rate)
    if is_pulse and reading.voltage >= 4.28 and end.at - reading.at <= 60s { is_full = false }
  }

  expect (bench.flaw() == :undercharged) == not is_full
}
