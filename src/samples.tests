// A cell and its readings, for the tests of other modules.
import ./setup { Setup }
import ./steps { Reading }
import ./units { Current, Voltage }

// 1C is 2 mA for this cell.
pub const coin_cell = "mass_mg=10 nominal_mah_g=200 lower_v=3 upper_v=4.3"

pub fn coin_setup(changes: Str = "") -> Setup {
  setup.parse("a", words_of(coin_cell)).changed_by(words_of(changes))
}

fn words_of(line: Str) -> List<Text> { line.words().map(word => Text(word)) }

pub fn reading(seconds: Int, current: Current, voltage: Voltage = 3.7) -> Reading {
  Reading { at: Moment.from_seconds(seconds), current, voltage }
}
