// Registers cells, and finds their settings and cycles.
part of state

pub fn State.cell(self, name: Name) -> Cell { @cells.get(name) else fail Rejection.no_such_cell }

// Returns the names of a group's cells in order, or of every cell if there's no group.
pub fn State.names_in(self, group: Name?) -> List<Name> {
  var names = List<Name>()
  for row in @cells.all() {
    if group is none or group == row.value().setup.group { names.push(row.key()) }
  }

  names
}

pub fn State.cycles(self, name: Name) -> List<Cycle> {
  claim every seen: History {
    if succeeds and @is_true_to(name, seen) {
      every cycle in result { seen.bears_out(cycle) }
    }
  }

  claim every seen: History {
    if succeeds and @is_true_to(name, seen) { seen.has_numbers_of(result) }
  }

  past = @past_cycles.all().under(name).values()
  prove every cycle in past {
    any key: (Name, Int) { key.0 == name and @past_cycles.row(key) == cycle }
  }

  prove every number: Int {
    if @past_cycles.row((name, number)) is some(cycle) { past.has(cycle) }
  }

  @cell(name).all_cycles(past)
}

pub fn State.add_cell(edit self, name: Name, setup: Setup) {
  claim if (old self).is_valid() { @is_valid() }
  claim identical(@exclusions, old @exclusions)
  claim identical(@stays, old @stays)
  claim if succeeds { @setup_of(name) == setup }
  claim @has_setups_of(old self, except: name)

  if @cells.has(name) { fail Rejection.exists }
  if @cells.size() >= max_cells { fail Rejection.too_many_cells }
  @cells.insert(name, Cell { setup })
}

pub fn State.change_setup(edit self, name: Name, words: [Text]) {
  claim if (old self).is_valid() { @is_valid() }
  claim identical(@exclusions, old @exclusions)
  claim identical(@stays, old @stays)
  claim @has_setups_of(old self, except: name)
  claim if (old self).setup_of(name) is some(before) and before.changed_by(words) returns after {
    succeeds and @setup_of(name) == after
  }

  var cell = @cell(name)
  cell.setup = cell.setup.changed_by(words)
  @cells.put(name, cell)
}
