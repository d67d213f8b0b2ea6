// Joins the other modules' claims into one about a cell's whole life, whatever the clients send.
// The server doesn't run any of this.
import ./cycles { Cycle }
import ./exclusions { Exclusions }
import ./fade { Comparison, Measurement }
import ./history { History }
import ./protocol { Command }
import ./quality
import ./rejection { Rejection }
import ./setup { Setup }
import ./state { State }
import ./steps { Reading }
import ./units { Name }

// A request that can change the state, which a query can't.
pub type Change = command(Command) | reading(channel: Name, reading: Reading)

// What the server has for a cell, beside the readings that it confirmed for it.
pub data Listing { cycles: List<Cycle>, history: ProofOnly<History> }

pub data Verdict {
  worn: Comparison,
  comparisons: List<Comparison>,  // all those that it was chosen from
  setup: Setup,
  excluded: Exclusions,
  history: ProofOnly<History>,
}

// Finds a cell's cycles as each report does, once a new server has had these requests.
pub fn cycles_after(requests: [(Change, Moment)], name: Name) -> Listing {
  // Wherever it has been, its cycles are those of its own readings, and are numbered by them.
  claim if succeeds {
    result.history.has_numbers_of(result.cycles)
      and every cycle in result.cycles { result.history.bears_out(cycle) }
  }

  // A cycle whose charge rate is unknown is never sound, and so is never compared with any other.
  claim if succeeds {
    every cycle in result.cycles {
      every setup: Setup {
        if quality.is_sound(cycle, setup) { result.history.shows_charge_rate(cycle.number, setup) }
      }
    }
  }

  (state, life) = follow(name, requests)
  Listing { cycles: state.cycles(name), history: proof_only(life.history) }
}

// Finds a cell's end of life as CELLS does, once a new server has had these requests.
pub fn end_of_life_after(requests: [(Change, Moment)], name: Name) -> Verdict? {
  // An interrupted discharge never shows wear, either as the low cycle or as the baseline.
  claim if result is some(Verdict { worn, setup, history: seen, .. }) {
    seen.shows_whole_discharge(worn.cycle, setup)
      and seen.shows_whole_discharge(worn.baseline, setup)
  }

  // It's never before its own baseline.
  claim if result is some(Verdict { worn, .. }) { worn.cycle.number > worn.baseline.number }

  // It rests on a whole run, in which no cycle is interrupted or excluded, and nor is the baseline.
  claim if result is some(Verdict { worn, comparisons, setup, .. }) {
    any index in 0..comparisons.size {
      comparisons[index] == worn and fade.is_start_of_wear(comparisons[index..], setup)
    }
  }

  claim if result is some(Verdict { comparisons, setup, excluded, history: seen, .. }) {
    every each in comparisons {
      seen.shows_whole_discharge(each.cycle, setup)
        and not excluded.has(each.cycle.number)
        and not excluded.has(each.baseline.number)
    }
  }

  (state, life) = follow(name, requests)
  spec seen = life.history
  setup = try state.cells.get(name)?.setup
  cycles = state.cycles(name) catch _ { return none }
  excluded = state.excluded(name)
  comparisons = fade.deciding(fade.compare(cycles, setup, excluded), setup)
  worn = try fade.end_of_life(comparisons, setup)
  prove every cycle in cycles {
    every measured: Measurement {
      if measured.is_of_whole(cycle, setup) { seen.shows_whole_discharge(measured, setup) }
    }
  } by {
    history.whole_discharge_is_shown(seen, cycle, measured, setup)
  }

  Verdict { worn, comparisons, setup, excluded, history: proof_only(seen) }
}

pub data Reply { refusal: Rejection?, life: ProofOnly<Life> }

// Answers one more reading, once a new server has had these requests.
pub fn reply_after(
  requests: [(Change, Moment)],
  name: Name,
  channel: Name,
  reading: Reading,
  now: Moment,
) -> Reply {
  // A lost backlog is never taken for a resend, nor a resend for a lost backlog.
  claim if result.life.was_on(channel, reading.at) and reading.at - now <= 5m {
    is_covered = result.life.has_reading_in_stay_from(reading.at)
    (result.refusal is some(:old)) == is_covered
      and (result.refusal is some(:late))
        == (result.life.has_reading_in_later_stay(reading.at) and not is_covered)
  }

  // Wherever the cell has been since, a reading that was counted is never late.
  claim if result.life.sources.get(reading.at) == channel { result.refusal is not some(:late) }

  var (state, life) = follow(name, requests)
  proof if last_move(life.moves, reading.at) is some(latest) and latest.to == channel {
    prove state.was_on(name, channel, latest.at, reading.at)

    // The reading's stay lasts until the cell's next move.
    prove every later: Moment {
      if reading.at <= later {
        state.was_on(name, channel, latest.at, later) == not life.has_moved(reading.at, later)
      }
    } by {
      last_move_lasts(life, reading.at, later)
    }
  }

  // allow(lost-edit): only the reply matters here
  state.record(channel, reading, now) catch refusal { return Reply { refusal, life } }
  Reply { refusal: none, life }
}

spec data Move { to: Name?, at: Moment }

// What the server has confirmed about one cell. It's made from the requests and their replies.
spec data Life {
  moves: List<Move> = [],
  history: History = History {},
  sources: SpecMap<Moment, Name> = SpecMap<Moment, Name>(),  // the channel that sent each reading
}

// A cell is wherever its latest move up to that time put it.
spec fn last_move(moves: [Move], by: Moment) -> Move? { moves.last_where(move => move.at <= by) }

spec fn Life.was_on(self, channel: Name, at: Moment) -> Bool {
  last_move(@moves, at)?.to == channel
}

spec fn Life.has_moved(self, after: Moment, by: Moment) -> Bool {
  @moves.any(move => after < move.at <= by)
}

// Whether the stay that `at` is in has a reading from then or later.
spec fn Life.has_reading_in_stay_from(self, at: Moment) -> Bool {
  any read_at: Moment {
    @history.entries.get(read_at) is not none and at <= read_at and not @has_moved(at, read_at)
  }
}

spec fn Life.has_reading_in_later_stay(self, at: Moment) -> Bool {
  any read_at: Moment {
    @history.entries.get(read_at) is not none and @has_moved(at, read_at)
  }
}

spec fn Life.with_move(self, to: Name?, at: Moment) -> Life {
  Life { ..self, moves: @moves + [Move { to, at }] }
}

// A reading is only the cell's if it was on that channel at the time.
spec fn Life.with_reading(self, channel: Name, reading: Reading, setup: Setup?) -> Life {
  known = setup else return self
  if not @was_on(channel, reading.at) { return self }
  has_moved = @history.last_at is some(previous) and @has_moved(previous, reading.at)
  sources = @sources.with_entry(reading.at, channel)
  Life { ..self, history: @history.with_reading(reading, known, has_moved), sources }
}

spec fn Life.is_kept_in(self, state: State, name: Name) -> Bool {
  state.is_valid()
    and state.is_true_to(name, @history)
    and state.stays_are_true_to(name, @history)
    and are_kept_in(@moves, state, name)
    and are_in_order(@moves, state, name)
    and @has_kept_sources()
}

// Whether the moves still have the cell on the channel that sent each of its readings.
spec fn Life.has_kept_sources(self) -> Bool {
  every at: Moment {
    if @sources.get(at) is some(channel) {
      @history.entries.get(at) is not none and @was_on(channel, at)
    }
  }
}

spec fn are_kept_in(moves: [Move], state: State, name: Name) -> Bool {
  every channel: Name, mounted_at: Moment, at: Moment {
    state.was_on(name, channel, mounted_at, at)
      == (last_move(moves, at) == Move { to: channel, at: mounted_at })
  }
}

spec fn are_in_order(moves: [Move], state: State, name: Name) -> Bool {
  every index, move in moves {
    state.cells.row(name) is some(cell)
      and move.at <= cell.moved_at
      and every earlier in 0..index { moves[earlier].at <= move.at }
  }
}

proof fn last_move_lasts(life: Life, at: Moment, later: Moment) {
  require at <= later
  require every index, move in life.moves {
    every earlier in 0..index { life.moves[earlier].at <= move.at }
  }

  claim (last_move(life.moves, at) == last_move(life.moves, later)) == not life.has_moved(at, later)
}

// Runs any requests at any times on a new server, and follows the life of one cell.
fn follow(name: Name, requests: [(Change, Moment)]) -> (State, ProofOnly<Life>) {
  claim result.1.is_kept_in(result.0, name)

  var state = State(), life: ProofOnly<Life> = proof_only(Life {})
  for (request, now) in requests {
    invariant life.is_kept_in(state, name)

    match request {
      :command(:add_cell(cell, setup)) => state.add_cell(cell, setup) catch _ {}
      :command(:change_setup(cell, words)) => state.change_setup(cell, words) catch _ {}
      :command(:mount(cell, channel, at)) =>
        life = mount(edit state, cell, channel, at, now, name, life)
      :command(:unmount(cell, at)) => life = unmount(edit state, cell, at, now, name, life)
      :command(:exclude(cell, span, reason)) => state.set_exclusion(cell, span, reason) catch _ {}
      :command(:include(cell, span)) => state.set_exclusion(cell, span, none) catch _ {}
      :command(:incident(group, incident)) => _ = state.record_incident(group, incident) catch _ {}
      :reading(channel, reading) => life = record(edit state, channel, reading, now, name, life)
    }
  }

  (state, life)
}

// This and the next two make a request about any cell, and return the life of the cell `name`.
fn mount(
  edit state: State,
  cell: Name,
  channel: Name,
  requested: Moment?,
  now: Moment,
  name: Name,
  life: ProofOnly<Life>,
) -> ProofOnly<Life> {
  proved require life.is_kept_in(state, name)
  claim result.is_kept_in(state, name)

  at = state.mount(cell, channel, requested, now) catch _ { return life }
  proof_only(if cell == name { life.with_move(channel, at) } else { life })
}

fn unmount(
  edit state: State,
  cell: Name,
  requested: Moment?,
  now: Moment,
  name: Name,
  life: ProofOnly<Life>,
) -> ProofOnly<Life> {
  proved require life.is_kept_in(state, name)
  claim result.is_kept_in(state, name)

  at = state.unmount(cell, requested, now) catch _ { return life }
  proof_only(if cell == name { life.with_move(none, at) } else { life })
}

fn record(
  edit state: State,
  channel: Name,
  reading: Reading,
  now: Moment,
  name: Name,
  life: ProofOnly<Life>,
) -> ProofOnly<Life> {
  proved require life.is_kept_in(state, name)
  claim result.is_kept_in(state, name)

  spec before = state
  state.record(channel, reading, now) catch _ { return life }
  proof if last_move(life.moves, reading.at) is some(latest) and latest.to == channel {
    prove before.was_on(name, channel, latest.at, reading.at)
  }

  proof_only(life.with_reading(channel, reading, before.cells.row(name)?.setup))
}
