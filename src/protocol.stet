// Turns a line into a request. README.md describes the protocol.
import ./exclusions { Reason, Span }
import ./incident { Incident }
import ./rejection { Rejection }
import ./setup { Setup }
import ./steps { Reading }
import ./units { Current, Milliamps, Name, Voltage, Volts, parse_decimal, parse_name, parse_time }

pub type Request = command(Command) | query(Query)

pub type Command =
  | add_cell(cell: Name, setup: Setup)
  | change_setup(cell: Name, words: List<Text>)
  | mount(cell: Name, channel: Name, at: Moment?)
  | unmount(cell: Name, at: Moment?)
  | exclude(cell: Name, span: Span, reason: Reason)
  | include(cell: Name, span: Span)
  | incident(group: Name, incident: Incident)

pub type Query =
  | setup(cell: Name)
  | steps(cell: Name)
  | cycles(cell: Name, first: Size)
  | fade(cell: Name)
  | cells(group: Name?)
  | sisters(group: Name, cycle: Size?)

// Reads any line but a reading.
pub fn parse(line: [u8]) -> Request {
  text = line.utf8() else fail Rejection.unknown_command
  words = text.words().map(word => Text(word))
  match words {
    ["CELL", cell, ..] => {
      name = parse_name(cell)
      :command(:add_cell(name, setup.parse(name, words[2..])))
    }
    ["SET", cell, _, ..] => :command(:change_setup(parse_name(cell), words[2..]))
    ["MOUNT", cell, channel] => :command(:mount(parse_name(cell), parse_name(channel), none))
    ["MOUNT", cell, channel, at] =>
      :command(:mount(parse_name(cell), parse_name(channel), time_field(at)))
    ["UNMOUNT", cell] => :command(:unmount(parse_name(cell), none))
    ["UNMOUNT", cell, at] => :command(:unmount(parse_name(cell), time_field(at)))
    ["EXCLUDE", cell, first, last, reason] =>
      :command(:exclude(parse_name(cell), span_fields(first, last), reason_field(reason)))
    ["INCLUDE", cell, first, last] => :command(:include(parse_name(cell), span_fields(first, last)))
    ["INCIDENT", group, from, to, reason] =>
      :command(:incident(parse_name(group), incident_fields(from, to, reason)))
    ["SETUP", cell] => :query(:setup(parse_name(cell)))
    ["STEPS", cell] => :query(:steps(parse_name(cell)))
    ["CYCLES", cell] => :query(:cycles(parse_name(cell), 0))
    ["CYCLES", cell, first] => :query(:cycles(parse_name(cell), cycle_field(first)))
    ["FADE", cell] => :query(:fade(parse_name(cell)))
    ["CELLS"] => :query(:cells(none))
    ["CELLS", group] => :query(:cells(parse_name(group)))
    ["SISTERS", group] => :query(:sisters(parse_name(group), none))
    ["SISTERS", group, cycle] => :query(:sisters(parse_name(group), cycle_field(cycle)))
    [verb, ..] => fail Rejection.usage(form_of(verb) else fail Rejection.unknown_command)
    [] => fail Rejection.unknown_command
  }
}

pub fn is_reading(line: [u8]) -> Bool { line.words().first() is some(verb) and verb == "READING" }

// Returns the channel and its reading.
pub fn parse_reading(line: [u8]) -> (Name, Reading) {
  text = line.utf8_lossy()
  [_, channel, at, current, voltage] =
    text.words().list() else fail Rejection.usage("READING channel time milliamps volts")
  milliamps = parse_decimal<Milliamps>(current) else fail Rejection.invalid("current")
  volts = parse_decimal<Volts>(voltage) else fail Rejection.invalid("voltage")
  reading = Reading {
    at: time_field(at),
    current: Current.of(milliamps) else fail Rejection.invalid("current"),
    voltage: Voltage.of(volts) else fail Rejection.invalid("voltage"),
  }

  (parse_name(channel), reading)
}

fn time_field(word: Str) -> Moment { parse_time(word) else fail Rejection.invalid("time") }

fn cycle_field(word: Str) -> Size {
  Size.of(word.to_int() else fail Rejection.invalid("cycle")) else fail Rejection.invalid("cycle")
}

fn span_fields(first_word: Str, last_word: Str) -> Span {
  (first, last) = (cycle_field(first_word), cycle_field(last_word))
  if first > last { fail Rejection.invalid("cycle") }
  Span { first, last }
}

fn reason_field(word: Str) -> Reason { Reason.of(word) else fail Rejection.invalid("reason") }

fn incident_fields(from_word: Str, to_word: Str, reason: Str) -> Incident {
  (from, to) = (time_field(from_word), time_field(to_word))
  if from > to { fail Rejection.invalid("time") }
  Incident { from, to, reason: reason_field(reason) }
}

table form_of(verb: Str) -> Str? {
  "CELL"     => "CELL cell key=value..."
  "SET"      => "SET cell key=value..."
  "MOUNT"    => "MOUNT cell channel [time]"
  "UNMOUNT"  => "UNMOUNT cell [time]"
  "EXCLUDE"  => "EXCLUDE cell first last reason"
  "INCLUDE"  => "INCLUDE cell first last"
  "INCIDENT" => "INCIDENT group from to reason"
  "STEPS"    => "STEPS cell"
  "SETUP"    => "SETUP cell"
  "CYCLES"   => "CYCLES cell [first]"
  "FADE"     => "FADE cell"
  "CELLS"    => "CELLS [group]"
  "SISTERS"  => "SISTERS group [cycle]"
  else       => none
}
