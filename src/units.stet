// The names and quantities that clients send, with their ranges.
import time
import ./rejection { Rejection }

const name_characters =
  ascii_set_where(c => c is 'a'..='z' | 'A'..='Z' | '0'..='9' | '_' | '-' | '.')

// The name of a cell, a group of sister cells or a channel.
pub type Name = Text where 1 <= it.size <= 64 and it.bytes.all(c => name_characters.has(c))

pub type Volts = Decimal(6)
pub type Voltage = Volts where -100 <= it <= 100
pub type Milliamps = Decimal(6)
pub type Current = Milliamps where -1_000_000 <= it <= 1_000_000

// An exact amount of charge, as nanoamps times half milliseconds.
pub type Charge = i128

pub const half_ms_per_hour = 2 * 3_600_000

pub fn milliamp_hours(charge: Charge) -> F64 { F64(charge) / F64(1_000_000 * half_ms_per_hour) }

// Reads a number as an instrument prints it, such as 1.2345678e-01, rounded to D's places.
pub fn parse_decimal<D: Decimal>(word: Str) -> D? { D.from_float(try word.to_float(), :half_even) }

pub fn parse_name(word: Str) -> Name { Name.of(word) else fail Rejection.invalid("name") }

// The start of the year 10000, which RFC 3339 can't write.
pub const end_of_time = Moment.from_seconds(253_402_300_800)

// Times are printed to the millisecond, so they're kept that way too.
pub fn whole_ms(moment: Moment) -> Moment { Moment.from_ms(moment.ms()) }

// Reads seconds since 1970, or an RFC 3339 timestamp, and drops any part of a millisecond.
pub fn parse_time(word: Str) -> Moment? {
  moment = if word.to_float() is some(number) {
    // A zero may have a minus sign, or any exponent at all.
    if number == 0.0 { Moment.epoch() } else { try Moment.checked_from_ms(try ms_in(word)) }
  } else {
    whole_ms(try time.parse(word))
  }

  if Moment.epoch() <= moment < end_of_time { moment } else { none }
}

// Returns the whole milliseconds in a number of seconds, or none if it's negative or huge. It goes
// by the digits, since the nearest float can be in the next millisecond.
fn ms_in(seconds: Str) -> Int? {
  (mantissa, exponent) = seconds.trim_prefix("+").cut(if seconds.has('E') { 'E' } else { 'e' })
  (whole, fraction) = mantissa.cut('.')
  if whole.starts_with("-") { return none }
  digits = whole + (fraction else "")
  length = whole.size + 3 + (try (exponent else "0").to_int())
  if length <= 0 { 0 } else { digits.pad_end(length, '0')[..length].to_int() }
}
