// The saved data, and the changes that can be made to it.
import server/saved_state
import server/store
import ./rejection { Rejection }
import ./setup { Setup }
import ./units { Name }

const max_cells = 10_000

pub data Cell { setup: Setup }

pub type State { pub readonly cells: store.Table<Name, Cell> = store.Table(max_rows: max_cells) }

pub State is store.Tables

pub const database = saved_state.Database<State>.new()

pub State is saved_state.Stored {
  fn rules(_before: State, _after: State, edit _tx: saved_state.Tx) {}
}

pub fn State.cell(self, name: Name) -> Cell { @cells.get(name) else fail Rejection.no_such_cell }

pub fn State.add_cell(edit self, name: Name, setup: Setup) {
  if @cells.has(name) { fail Rejection.exists }
  if @cells.size() >= max_cells { fail Rejection.too_many_cells }
  @cells.insert(name, Cell { setup })
}

pub fn State.change_setup(edit self, name: Name, words: [Text]) {
  var cell = @cell(name)
  cell.setup = cell.setup.changed_by(words)
  @cells.put(name, cell)
}
