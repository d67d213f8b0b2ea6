expect parse_reading("READING ch1 noon 2 3.5") fails :invalid("time")

expect parse_reading("READING ch1 0 {each("1000000.1", "-1000000.1")} 3.5") fails :invalid(
  "current"
)

expect parse_reading("READING ch1 0 2 {each("high", "100.1", "-100.1")}") fails :invalid("voltage")

expect parse_reading("READING ch1 1.0004 -1e6 100").1
  == Reading { at: Moment.from_seconds(1), current: -1_000_000, voltage: 100 }

// A move with a bad time mustn't be taken for one that happens now.
expect parse(each("MOUNT a ch1 noon", "UNMOUNT a -1")) fails :invalid("time")
expect parse(each("CYCLES a -1", "SISTERS nmc last")) fails :invalid("cycle")
expect parse("INCLUDE a {each("-1 1", "1 1.5", "x 1", "2 1")}") fails :invalid("cycle")
expect parse("EXCLUDE a 1 1 {each("-", "a/b", "x".repeat(65))}") fails :invalid("reason")
expect parse("INCIDENT g {each("noon 9", "8 noon", "-1 9", "8.001 8")} x") fails :invalid("time")
expect parse("INCIDENT g 8 9 -") fails :invalid("reason")
expect parse(each("", " ", "cells")) fails :unknown_command
expect parse([0xff]) fails :unknown_command

test "a command with the wrong number of words is told its form" {
  line = each(
    "CELL",
    "SET a",
    "MOUNT a",
    "UNMOUNT",
    "EXCLUDE a 1 1 two words",
    "INCLUDE a 1 1 cold",
    "INCIDENT g 8 9",
    "STEPS",
    "CYCLES",
    "FADE a b",
    "CELLS a b",
    "SISTERS",
  )
  reply = {
    _ = parse(line)
    Text("OK")
  } catch rejection {
    rejection.reply()
  }

  expect reply.starts_with("ERR usage {line.cut(' ').0} ")
}
