expect parse_time("86400.25") == parse_time("1970-01-02T01:00:00.25+01:00")
expect parse_time("86400.25") == Moment.from_ms(86_400_250)
expect parse_time(each("-1", "1e18", "253402300800", "nan", "noon", "1969-12-31T23:59:59Z")) is none

expect parse_time(
  each("-0", "-.0e5", "0e99999999999999999999", "1e-99999999999999999999", "9e-4", "1e-300")
) == Moment.epoch()

expect parse_time(each("5.", "+5", ".5E+1", "5000e-0003")) == Moment.from_seconds(5)
expect parse_time("253402300799.99999999") == end_of_time - 1ms
expect parse_time(each("-1e-30", "1e300", "1e999", "1e", ".", "1.2.3")) is none

type Millis = Int where 0 <= it < 1_000
type Length = Int where 0 <= it <= 40

test "however a time is written, it's read as the millisecond that it's in" (
  seconds: u32,
  millis: Millis,
  length: Length,
  last_digits: u32?,
) {
  finer = each("0", "9").repeat(length) + (last_digits.map(digits => "{digits}") else "")
  fraction = millis.zero_pad(3) + finer
  whole = Moment.from_seconds(seconds)
  word = each(
    "{seconds}.{fraction}",
    "{seconds}{fraction}e-{fraction.size}",
    "+.{Int(seconds).zero_pad(30)}{fraction}E+30",
    time.format(whole).replace(".000Z", ".{fraction}Z"),
  )
  expect parse_time(word) == whole + 1ms * millis
}
