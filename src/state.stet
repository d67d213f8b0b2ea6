// The saved data. The changes that can be made to it are in state/, by subject.
import server/saved_state
import server/store
import ./cell { Cell }
import ./cycles { Counter, Cycle }
import ./exclusions { Exclusions, Reason, Span }
import ./history { History }
import ./incident { Incident }
import ./older_rows { StayV1 }
import ./rejection { Rejection }
import ./setup { Setup }
import ./steps { Reading, Step }
import ./units { Name, whole_ms }

part state/cells, state/excluding, state/readings, state/specs, state/stays

const max_cells = 10_000

// How far a client's clock may be ahead of ours. Without a limit, one mistaken time would make
// every later one look old.
const max_clock_lead = 5m

fn is_in_future(at: Moment, now: Moment) -> Bool { at - now > max_clock_lead }

pub type State {
  pub readonly cells: store.Table<Name, Cell> = store.Table(max_rows: max_cells),
  stays: store.Table<(Name, Moment), Stay> = store.Table(),
  pub readonly steps: store.Table<(Name, Int), Step> = store.Table(),
  past_cycles: store.Table<(Name, Int), Cycle> = store.Table(),
  exclusions: store.Table<Name, Exclusions> = store.Table(),
}

pub State is store.Tables

pub fn State.new() -> State { State {} }

pub const database = saved_state.Database<State>.new()

pub State is saved_state.Stored {
  // This runs after every change, and nothing is saved if a rule is broken.
  fn rules(before: State, after: State, edit tx: saved_state.Tx) {
    history_is_fixed = after.past_cycles.all_old_rows(before.past_cycles, _ => false)
    tx.guard_rule("a past cycle is never changed or removed", history_is_fixed)

    numbers_are_kept = after.cells.all_changes(before.cells, (_, old_cell, new_cell) => {
      old_number = old_cell?.counter.cycle.number else return true
      new_cell is some(cell) and cell.counter.cycle.number >= old_number
    })

    tx.guard_rule("a cell's cycle number never goes back", numbers_are_kept)

    if not tx.skips_proof {
      proved require if before.is_valid() { after.is_valid() }
    }
  }
}
