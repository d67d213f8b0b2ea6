// The names and quantities that clients send, with their ranges.
import ./rejection { Rejection }

const name_characters =
  ascii_set_where(c => c is 'a'..='z' | 'A'..='Z' | '0'..='9' | '_' | '-' | '.')

// The name of a cell, a group of sister cells or a channel.
pub type Name = Text where 1 <= it.size <= 64 and it.bytes.all(c => name_characters.has(c))

pub type Volts = Decimal(6)
pub type Voltage = Volts where -100 <= it <= 100

// Reads a number as an instrument prints it, such as 1.2345678e-01, rounded to D's places.
pub fn parse_decimal<D: Decimal>(word: Str) -> D? { D.from_float(try word.to_float(), :half_even) }

pub fn parse_name(word: Str) -> Name { Name.of(word) else fail Rejection.invalid("name") }
