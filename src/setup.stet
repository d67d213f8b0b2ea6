// What a researcher says about a cell and its test, as words of the form key=value.
import ./rejection { Rejection }
import ./units { Name, Voltage, Volts, parse_decimal }

pub type Milligrams = Decimal(4)
pub type Mass = Milligrams where 0.001 <= it <= 1_000_000
pub type MilliampHoursPerGram = Decimal(2)
pub type Nominal = MilliampHoursPerGram where 1 <= it <= 10_000

pub data Setup {
  group: Name,       // Cells in one group are sisters.
  mass: Mass,        // of the active material
  nominal: Nominal,  // the capacity that defines 1C
  lower: Voltage,    // where a full discharge ends
  upper: Voltage,    // where a full charge ends
}

const required_keys: List<Text> = ["mass_mg", "nominal_mah_g", "lower_v", "upper_v"]

// Reads the setup of a new cell. Unless the words give it a group, it's in one of its own.
pub fn parse(cell: Name, words: [Text]) -> Setup {
  for key in required_keys {
    if not words.any(word => key_of(word) == key) { fail Rejection.missing(key) }
  }

  // The words replace every number here, since those keys are required.
  Setup { group: cell, mass: 1, nominal: 1, lower: 0, upper: 0 }.changed_by(words)
}

pub fn Setup.changed_by(self, words: [Text]) -> Setup {
  var changed = copy self
  var seen = Set<Text>()
  for word in words {
    (key, value) = word.cut('=')
    if not seen.add(key) { fail Rejection.invalid(key) }
    changed = changed.with_value(key, value else "") else fail Rejection.invalid(key)
  }

  if changed.lower >= changed.upper { fail Rejection.invalid("lower_v") }
  changed
}

fn key_of(word: Str) -> Str { word.cut('=').0 }

// Returns none if the key is unknown, or the value doesn't suit it.
fn Setup.with_value(self, key: Str, value: Str) -> Setup? {
  var setup = copy self
  match key {
    "group" => setup.group = try Name.of(value)
    "mass_mg" => setup.mass = try Mass.of(try parse_decimal<Milligrams>(value))
    "nominal_mah_g" =>
      setup.nominal = try Nominal.of(try parse_decimal<MilliampHoursPerGram>(value))
    "lower_v" => setup.lower = try Voltage.of(try parse_decimal<Volts>(value))
    "upper_v" => setup.upper = try Voltage.of(try parse_decimal<Volts>(value))
    else => return none
  }

  setup
}

// Returns the words that `parse` reads as this setup.
pub fn Setup.words(self) -> List<Text> {
  [
    "group={@group}",
    "mass_mg={short(@mass)}",
    "nominal_mah_g={short(@nominal)}",
    "lower_v={short(@lower)}",
    "upper_v={short(@upper)}",
  ]
}

fn short<D: Decimal>(number: D) -> Text { number.text().without_trailing_zeros() }
