// Turns a line into a request. README.md describes the protocol.
import ./rejection { Rejection }
import ./setup { Setup }
import ./units { Name, parse_name, parse_time }

pub type Request = command(Command) | query(Query)

pub type Command =
  | add_cell(cell: Name, setup: Setup)
  | change_setup(cell: Name, words: List<Text>)
  | mount(cell: Name, channel: Name, at: Moment?)
  | unmount(cell: Name, at: Moment?)

pub type Query = setup(cell: Name)

pub fn parse(line: [u8]) -> Request {
  text = line.utf8() else fail Rejection.unknown_command
  words = text.words().map(word => Text(word))
  match words {
    ["CELL", cell, ..] => {
      name = parse_name(cell)
      :command(:add_cell(name, setup.parse(name, words[2..])))
    }
    ["SET", cell, _, ..] => :command(:change_setup(parse_name(cell), words[2..]))
    ["MOUNT", cell, channel] => :command(:mount(parse_name(cell), parse_name(channel), none))
    ["MOUNT", cell, channel, at] =>
      :command(:mount(parse_name(cell), parse_name(channel), time_field(at)))
    ["UNMOUNT", cell] => :command(:unmount(parse_name(cell), none))
    ["UNMOUNT", cell, at] => :command(:unmount(parse_name(cell), time_field(at)))
    ["SETUP", cell] => :query(:setup(parse_name(cell)))
    [verb, ..] => fail Rejection.usage(form_of(verb) else fail Rejection.unknown_command)
    [] => fail Rejection.unknown_command
  }
}

fn time_field(word: Str) -> Moment { parse_time(word) else fail Rejection.invalid("time") }

table form_of(verb: Str) -> Str? {
  "CELL"    => "CELL cell key=value..."
  "SET"     => "SET cell key=value..."
  "MOUNT"   => "MOUNT cell channel [time]"
  "UNMOUNT" => "UNMOUNT cell [time]"
  "SETUP"   => "SETUP cell"
  else      => none
}
