// Why a request is refused. A refused request changes nothing.

pub type Rejection =
  | unknown_command
  | usage(Text)    // the command has the wrong number of words, and this is its form
  | invalid(Text)  // this field is malformed, out of range or repeated
  | missing(Text)  // this setting has no default
  | exists
  | no_such_cell
  | no_such_group
  | no_such_cycle
  | too_many_cells
  | occupied(cell: Text)  // the channel holds this cell
  | not_mounted
  | too_early(earliest: Moment)  // the move would rewrite what's already recorded
  | future                       // the time is ahead of the server's clock
  | vacant                       // no cell was on the channel at that time
  | old                          // its stay already has a reading from that time or later
  | late                         // it doesn't, but a later stay of its cell has a reading

pub fn Rejection.reply(self) -> Text {
  match self {
    :unknown_command => "ERR unknown_command"
    :usage(form) => "ERR usage {form}"
    :invalid(field) => "ERR invalid {field}"
    :missing(setting) => "ERR missing {setting}"
    :exists => "ERR exists"
    :no_such_cell => "ERR no_such_cell"
    :no_such_group => "ERR no_such_group"
    :no_such_cycle => "ERR no_such_cycle"
    :too_many_cells => "ERR too_many_cells"
    :occupied(cell) => "ERR occupied {cell}"
    :not_mounted => "ERR not_mounted"
    :too_early(earliest) => "ERR too_early {earliest}"
    :future => "ERR future"
    :vacant => "ERR vacant"
    :old => "ERR old"
    :late => "ERR late"
  }
}
