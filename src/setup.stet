// What a researcher says about a cell and its test, as words of the form key=value.
import ./rejection { Rejection }
import ./units {
  Charge, Milliamps, Name, Voltage, Volts, half_ms_per_hour, milliamp_hours, parse_decimal,
}

pub type Milligrams = Decimal(4)
pub type Mass = Milligrams where 0.001 <= it <= 1_000_000
pub type MilliampHoursPerGram = Decimal(2)
pub type Nominal = MilliampHoursPerGram where 1 <= it <= 10_000

// A current as a multiple of 1C, which would pass the nominal capacity in an hour.
pub type Multiple = Decimal(6)
pub type CRate = Multiple where 0 <= it <= 1_000
pub type PositiveCRate = CRate where it > 0

pub type Margin = Volts where 0 <= it <= 1
pub type Percent = Int where 1 <= it <= 100
pub type RunLength = Int where 1 <= it <= 100
pub type BaselineCycle = Int where 1 <= it <= 1_000_000
pub type WholeSeconds = Int where 1 <= it <= 86_400

pub data Setup {
  group: Name,            // Cells in one group are sisters.
  mass: Mass,             // of the active material
  nominal: Nominal,       // the capacity that defines 1C
  lower: Voltage,         // where a full discharge ends
  upper: Voltage,         // where a full charge ends
  margin: Margin = 0.02,  // how near to a limit counts as reaching it
  hold: CRate?,           // A full charge ends with no more current than this.
  rest: CRate = 0.005,    // Any current up to this is a rest.
  pulse_seconds: WholeSeconds = 60,
  gap_seconds: WholeSeconds,
  end_of_life_percent: Percent = 80,  // of the baseline's capacity
  formation: Size = 0,                // This many cycles are left out before a baseline is taken.
  end_of_life_run: RunLength = 1,     // It takes this many low cycles in a row to wear out.

  // The discharge rate that decides whether the cell has worn out, or none if any rate may.
  end_of_life_rate: PositiveCRate? = none,

  // The cycle to measure retention against, or none to take the first at each pair of rates.
  baseline_cycle: BaselineCycle? = none,
}

// The longest that a pulse can be.
pub fn Setup.max_pulse(self) -> Duration { 1s * @pulse_seconds }

// The longest time between two readings that is still integrated.
pub fn Setup.max_interval(self) -> Duration { 1s * @gap_seconds }

// The nominal capacity, which is also the current at 1C.
fn Setup.nominal_milliamp_hours(self) -> Milliamps {
  // Milligrams times mAh/g are thousandths of a mAh, and the two have six places between them.
  Milliamps.units((@mass.units * @nominal.units).ceil_div(1_000))
}

pub fn Setup.nominal_charge(self) -> Charge {
  i128(@nominal_milliamp_hours().units) * half_ms_per_hour
}

pub fn Setup.current_at(self, rate: CRate) -> Milliamps {
  @nominal_milliamp_hours().mul(Multiple(rate), :half_even) else panic("the ranges keep this small")
}

// In mAh for each gram of active material.
pub fn Setup.per_gram(self, amount: Charge) -> F64 { milliamp_hours(amount) * 1_000.0 / F64(@mass) }

pub fn Setup.c_rate(self, current: Milliamps) -> F64 {
  F64(current) / F64(@nominal_milliamp_hours())
}

const required_keys: List<Text> = [
  "mass_mg", "nominal_mah_g", "lower_v", "upper_v", "hold_c", "gap_s",
]

// Reads the setup of a new cell. Unless the words give it a group, it's in one of its own.
pub fn parse(cell: Name, words: [Text]) -> Setup {
  // Readings can't settle its hold or its longest silence, so both are the researcher's own.
  claim if succeeds { words.any(word => result.has_hold_of(word)) }
  claim if succeeds { words.any(word => result.has_gap_of(word)) }

  for key in required_keys {
    if not words.any(word => key_of(word) == key) { fail Rejection.missing(key) }
  }

  // The words replace all of these but the group, since their keys are required.
  blank = Setup { group: cell, mass: 1, nominal: 1, lower: 0, upper: 0, hold: none, gap_seconds: 1 }
  blank.changed_by(words)
}

pub fn Setup.changed_by(self, words: [Text]) -> Setup {
  claim if succeeds { words.all(word => result.keeps_hold_or_gap(word)) }
  claim if succeeds and result.baseline_cycle is some(number) { number > result.formation }

  var changed = copy self
  var seen = Set<Text>()
  for index, word in words {
    invariant every done in words[..index] {
      seen.has(key_of(done)) and changed.keeps_hold_or_gap(done)
    }

    (key, value) = word.cut('=')
    if not seen.add(key) { fail Rejection.invalid(key) }
    changed = changed.with_value(key, value else "") else fail Rejection.invalid(key)
  }

  if changed.lower >= changed.upper { fail Rejection.invalid("lower_v") }
  if changed.baseline_cycle is some(number) and number <= changed.formation {
    fail Rejection.invalid("baseline_cycle")
  }

  changed
}

fn key_of(word: Str) -> Str { word.cut('=').0 }

spec fn Setup.has_hold_of(self, word: Str) -> Bool {
  key_of(word) == "hold_c"
    and word.cut('=').1 is some(value)
    and if @hold is some(rate) { parse_decimal<Multiple>(value) == rate } else { value == "-" }
}

spec fn Setup.has_gap_of(self, word: Str) -> Bool {
  key_of(word) == "gap_s" and word.cut('=').1?.to_int() == @gap_seconds
}

spec fn Setup.keeps_hold_or_gap(self, word: Str) -> Bool {
  (if key_of(word) == "hold_c" { @has_hold_of(word) })
    and if key_of(word) == "gap_s" { @has_gap_of(word) }
}

// Returns none if the key is unknown, or the value doesn't suit it.
fn Setup.with_value(self, key: Str, value: Str) -> Setup? {
  var setup = copy self
  match key {
    "group" => setup.group = try Name.of(value)
    "mass_mg" => setup.mass = try Mass.of(try parse_decimal<Milligrams>(value))
    "nominal_mah_g" =>
      setup.nominal = try Nominal.of(try parse_decimal<MilliampHoursPerGram>(value))
    "lower_v" => setup.lower = try Voltage.of(try parse_decimal<Volts>(value))
    "upper_v" => setup.upper = try Voltage.of(try parse_decimal<Volts>(value))
    "margin_v" => setup.margin = try Margin.of(try parse_decimal<Volts>(value))
    "hold_c" if value == "-" => setup.hold = none
    "hold_c" => setup.hold = try CRate.of(try parse_decimal<Multiple>(value))
    "rest_c" => setup.rest = try CRate.of(try parse_decimal<Multiple>(value))
    "pulse_s" => setup.pulse_seconds = try WholeSeconds.of(try value.to_int())
    "gap_s" => setup.gap_seconds = try WholeSeconds.of(try value.to_int())
    "eol_pct" => setup.end_of_life_percent = try Percent.of(try value.to_int())
    "formation" => setup.formation = try Size.of(try value.to_int())
    "eol_run" => setup.end_of_life_run = try RunLength.of(try value.to_int())
    "eol_c" if value == "-" => setup.end_of_life_rate = none
    "eol_c" => setup.end_of_life_rate = try PositiveCRate.of(try parse_decimal<Multiple>(value))
    "baseline_cycle" if value == "-" => setup.baseline_cycle = none
    "baseline_cycle" => setup.baseline_cycle = try BaselineCycle.of(try value.to_int())
    else => return none
  }

  setup
}

// Returns the words that `parse` reads as this setup.
pub fn Setup.words(self) -> List<Text> {
  [
    "group={@group}",
    "mass_mg={short(@mass)}",
    "nominal_mah_g={short(@nominal)}",
    "lower_v={short(@lower)}",
    "upper_v={short(@upper)}",
    "margin_v={short(@margin)}",
    "hold_c={@hold.map(rate => short(rate)) else "-"}",
    "rest_c={short(@rest)}",
    "pulse_s={@pulse_seconds}",
    "gap_s={@gap_seconds}",
    "eol_pct={@end_of_life_percent}",
    "formation={@formation}",
    "eol_run={@end_of_life_run}",
    "eol_c={@end_of_life_rate.map(rate => short(rate)) else "-"}",
    "baseline_cycle={@baseline_cycle.map(number => "{number}") else "-"}",
  ]
}

fn short<D: Decimal>(number: D) -> Text { number.text().without_trailing_zeros() }
