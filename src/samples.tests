// A cell and its readings, for the tests of other modules.
import ./cell { Cell }
import ./cycles { Cycle }
import ./setup { Setup }
import ./steps { Reading }
import ./units { Current, Voltage }

// 1C is 2 mA for this cell.
pub const coin_base = "mass_mg=10 nominal_mah_g=200 lower_v=3 upper_v=4.3"
pub const coin_cell: Text = "{coin_base} hold_c=- gap_s=900"

pub fn coin_setup(changes: Str = "") -> Setup {
  setup.parse("a", words_of(coin_cell)).changed_by(words_of(changes))
}

pub fn words_of(line: Str) -> List<Text> { line.words().map(word => Text(word)) }

pub fn reading(seconds: Int, current: Current, voltage: Voltage = 3.7) -> Reading {
  Reading { at: Moment.from_seconds(seconds), current, voltage }
}

// Runs a test schedule on one cell. Each step gets a reading as it begins, a millisecond after the
// step before, and then one every minute.
pub type Bench { pub cell: Cell, past: List<Cycle> = [], now: Moment = Moment.epoch() }

pub fn Bench.new(changes: Str = "") -> Bench { Bench { cell: Cell { setup: coin_setup(changes) } } }

pub fn Bench.cycles(self) -> List<Cycle> { @cell.all_cycles(@past) }

pub fn Bench.read(edit self, after: Duration, current: Current, voltage: Voltage) {
  @now += after
  ended = @cell.record(Reading { at: @now, current, voltage }, mounted_at: Moment.epoch())
  if ended.cycle is some(cycle) { @past.push(cycle) }
}

// Holds a current, and ends at the voltage `to`.
pub fn Bench.hold(edit self, current: Current, minutes: Int, to: Voltage) {
  @read(1ms, current, 3.7)
  for minute in 1..=minutes {
    @read(1m, current, if minute == minutes { to } else { 3.7 })
  }
}

pub fn Bench.rest(edit self) { @hold(0, minutes: 10, to: 3.7) }

pub fn Bench.pulse(edit self, current: Current, seconds: Int) {
  @read(1ms, current, 3.7)
  @read(1s * seconds, current, 3.7)
  @read(1ms, 0, 3.7)
}

pub fn Bench.stay_silent(edit self, minutes: Int) { @now += 1m * minutes }

// A full charge and a full discharge, which each take `minutes`.
pub fn Bench.cycle(edit self, minutes: Int, current: Current = 2) {
  @hold(current, minutes, to: 4.3)
  @rest()
  @hold(-current, minutes, to: 3)
  @rest()
}
