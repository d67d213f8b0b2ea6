// The names and quantities that clients send, with their ranges.
import time
import ./rejection { Rejection }

const name_characters =
  ascii_set_where(c => c is 'a'..='z' | 'A'..='Z' | '0'..='9' | '_' | '-' | '.')

// The name of a cell, a group of sister cells or a channel.
pub type Name = Text where 1 <= it.size <= 64 and it.bytes.all(c => name_characters.has(c))

pub type Volts = Decimal(6)
pub type Voltage = Volts where -100 <= it <= 100
pub type Milliamps = Decimal(6)
pub type Current = Milliamps where -1_000_000 <= it <= 1_000_000

// An exact amount of charge, as nanoamps times half milliseconds.
pub type Charge = i128

pub const half_ms_per_hour = 2 * 3_600_000

pub fn milliamp_hours(charge: Charge) -> F64 { F64(charge) / F64(1_000_000 * half_ms_per_hour) }

// Reads a number as an instrument prints it, such as 1.2345678e-01, rounded to D's places.
pub fn parse_decimal<D: Decimal>(word: Str) -> D? { D.from_float(try word.to_float(), :half_even) }

pub fn parse_name(word: Str) -> Name { Name.of(word) else fail Rejection.invalid("name") }

// The start of the year 10000, which RFC 3339 can't write.
pub const end_of_time = Moment.from_seconds(253_402_300_800)

// Times are printed to the millisecond, so they're kept that way too.
pub fn whole_ms(moment: Moment) -> Moment { Moment.from_ms(moment.ms()) }

// Reads seconds since 1970, or an RFC 3339 timestamp, and drops any part of a millisecond.
pub fn parse_time(word: Str) -> Moment? {
  moment = if word.to_float() is some(number) {
    // A zero may have a minus sign, or any exponent at all.
    if number == 0.0 { Moment.epoch() } else { try Moment.checked_from_ms(try ms_in(word)) }
  } else {
    whole_ms(try time.parse(word))
  }

  if Moment.epoch() <= moment < end_of_time { moment } else { none }
}

// Returns the whole milliseconds in a number of seconds, or none if it's negative or huge. It goes
// by the digits, since the nearest float can be in the next millisecond.
fn ms_in(seconds: Str) -> Int? {
  (mantissa, exponent) = seconds.trim_prefix("+").cut(if seconds.has('E') { 'E' } else { 'e' })
  (whole, fraction) = mantissa.cut('.')
  if whole.starts_with("-") { return none }
  digits = whole + (fraction else "")
  length = whole.size + 3 + (try (exponent else "0").to_int())
  if length <= 0 { 0 } else { digits.pad_end(length, '0')[..length].to_int() }
}

expect parse_time("86400.25") == parse_time("1970-01-02T01:00:00.25+01:00")
expect parse_time("86400.25") == Moment.from_ms(86_400_250)
expect parse_time(each("-1", "1e18", "253402300800", "nan", "noon", "1969-12-31T23:59:59Z")) is none

expect parse_time(
  each("-0", "-.0e5", "0e99999999999999999999", "1e-99999999999999999999", "9e-4", "1e-300")
) == Moment.epoch()

expect parse_time(each("5.", "+5", ".5E+1", "5000e-0003")) == Moment.from_seconds(5)
expect parse_time("253402300799.99999999") == end_of_time - 1ms
expect parse_time(each("-1e-30", "1e300", "1e999", "1e", ".", "1.2.3")) is none

type Millis = Int where 0 <= it < 1_000
type Length = Int where 0 <= it <= 40

test "however a time is written, it's read as the millisecond that it's in" (
  seconds: u32,
  millis: Millis,
  length: Length,
  last_digits: u32?,
) {
  finer = each("0", "9").repeat(length) + (last_digits.map(digits => "{digits}") else "")
  fraction = millis.zero_pad(3) + finer
  whole = Moment.from_seconds(seconds)
  word = each(
    "{seconds}.{fraction}",
    "{seconds}{fraction}e-{fraction.size}",
    "+.{Int(seconds).zero_pad(30)}{fraction}E+30",
    time.format(whole).replace(".000Z", ".{fraction}Z"),
  )
  expect parse_time(word) == whole + 1ms * millis
}
