// Why a request is refused. A refused request changes nothing.

pub type Rejection =
  | unknown_command
  | usage(Text)    // the command has the wrong number of words, and this is its form
  | invalid(Text)  // this field is malformed, out of range or repeated
  | missing(Text)  // this setting has no default
  | exists
  | no_such_cell
  | too_many_cells

pub fn Rejection.reply(self) -> Text {
  match self {
    :unknown_command => "ERR unknown_command"
    :usage(form) => "ERR usage {form}"
    :invalid(field) => "ERR invalid {field}"
    :missing(setting) => "ERR missing {setting}"
    :exists => "ERR exists"
    :no_such_cell => "ERR no_such_cell"
    :too_many_cells => "ERR too_many_cells"
  }
}
