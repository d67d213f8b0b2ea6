// The terms of the claims about the state. The server doesn't run any of this.
part of state

// ## Cells

spec fn State.setup_of(self, name: Name) -> Setup? { @cells.row(name)?.setup }

// Whether each cell is judged by the same settings as in `other`.
spec fn State.has_setups_of(self, other: State, except: Name?) -> Bool {
  every name: Name { name == except or @setup_of(name) == other.setup_of(name) }
}

// Whether all that's saved of a cell's cycles is true to these readings.
pub spec fn State.is_true_to(self, name: Name, seen: History) -> Bool {
  seen.matches_cell(@cells.row(name)?.run, @cells.row(name)?.counter else Counter {})
    and @has_every_cycle(name)
    and every number: Int {
      if @past_cycles.row((name, number)) is some(cycle) { seen.has_finished(cycle) }
    }
}

// Whether each of a cell's cycles from 1 to its latest is saved, and has a charge.
spec fn State.has_every_cycle(self, name: Name) -> Bool {
  latest = @cells.row(name)?.counter.cycle else return true
  (latest.number == 0 or latest.charge is not none) and every number: Int {
    if 1 <= number < latest.number {
      @past_cycles.row((name, number)) is some(cycle)
        and cycle.number == number
        and cycle.charge is not none
    }
  }
}

// Whether every cell has the same cycles as it does in `other`, including the one under way.
spec fn State.has_cycles_of(self, other: State) -> Bool {
  identical(@past_cycles, other.past_cycles) and every name: Name {
    @cells.row(name)?.counter == other.cells.row(name)?.counter
      and @cells.row(name)?.run == other.cells.row(name)?.run
  }
}

spec fn State.has_no_reading_from(self, name: Name, at: Moment) -> Bool {
  if @cells.row(name)?.run is some(run) { run.step.last.at < at }
}

// ## Exclusions

spec fn State.reason_for(self, name: Name, number: Int) -> Reason? {
  @exclusions.row(name)?.reason_for(number)
}

spec fn is_among(spans: [(Name, Span?)], name: Name, number: Int) -> Bool {
  spans.any(each => each.0 == name and each.1 is some(span) and span.first <= number <= span.last)
}

spec fn State.differs_only_in_exclusions(self, other: State) -> Bool {
  identical(self, State { ..other, exclusions: @exclusions })
}

// ## Stays

// Whether a cell was put on a channel at `mounted_at`, and was still there at `at`.
pub spec fn State.was_on(self, name: Name, channel: Name, mounted_at: Moment, at: Moment) -> Bool {
  @stays.row((channel, mounted_at)) is some(stay)
    and stay.cell == name
    and mounted_at <= at
    and if stay.end is some(end) { at < end.at }
}

spec fn State.is_vacant(self, channel: Name) -> Bool {
  every name: Name { @cells.row(name)?.channel != channel }
}

// Whether the record is as it was `before`, except that from `moved_at` on, one cell is on the
// channel `to`, or on none.
pub spec fn State.has_moved(self, before: State, name: Name, to: Name?, moved_at: Moment) -> Bool {
  every cell: Name, channel: Name, mounted_at: Moment, at: Moment {
    @was_on(cell, channel, mounted_at, at)
      == if cell == name and at >= moved_at {
        to == channel and mounted_at == moved_at
      } else {
        before.was_on(cell, channel, mounted_at, at)
      }
  }
}

// Whether each channel has held the same cells as in `other`, and at the same times.
spec fn State.has_stays_of(self, other: State) -> Bool {
  every channel: Name, mounted_at: Moment {
    @stays.row((channel, mounted_at))?.cell == other.stays.row((channel, mounted_at))?.cell
      and @stays.row((channel, mounted_at))?.end?.at
        == other.stays.row((channel, mounted_at))?.end?.at
  }
}

// Whether each stay that a cell has ended knows which of these readings was its last.
pub spec fn State.stays_are_true_to(self, name: Name, seen: History) -> Bool {
  every channel: Name, mounted_at: Moment {
    if @stays.row((channel, mounted_at)) is some(stay)
        and stay.cell == name
        and stay.end is some(end) {
      end.progress is :last_read_at(last) and seen.is_last_in(last, mounted_at, end.at)
    }
  }
}

// A new state is valid, and `rules` has every change prove that it keeps it so.
pub spec fn State.is_valid(self) -> Bool {
  @stays_are_in_turn()
    and @stays_match_cells()
    and @cells_have_stays()
    and @cells_are_in_one_place()
}

pub proof fn new_state_is_valid() { claim State {}.is_valid() }

// Each of a channel's stays ends before the next begins.
spec fn State.stays_are_in_turn(self) -> Bool {
  every channel: Name, first: Moment, next: Moment {
    if first < next
        and @stays.row((channel, first)) is some(stay)
        and @stays.row((channel, next)) is not none {
      stay.end is some(end) and end.at <= next
    }
  }
}

// A stay that hasn't ended is where its cell is now. Any other had ended by the cell's latest move.
spec fn State.stays_match_cells(self) -> Bool {
  every channel: Name, mounted_at: Moment {
    if @stays.row((channel, mounted_at)) is some(stay) {
      @cells.row(stay.cell) is some(cell)
        and if stay.end is some(end) {
          mounted_at <= end.at <= cell.moved_at
        } else {
          cell.channel == channel and cell.moved_at == mounted_at
        }
    }
  }
}

spec fn State.cells_have_stays(self) -> Bool {
  every name: Name {
    if @cells.row(name) is some(cell) and cell.channel is some(channel) {
      @stays.row((channel, cell.moved_at)) is some(stay) and stay.cell == name and stay.end is none
    }
  }
}

// A cell is on one channel at a time.
spec fn State.cells_are_in_one_place(self) -> Bool {
  every name: Name, at: Moment, here: Name, there: Name, here_since: Moment, there_since: Moment {
    if @was_on(name, here, here_since, at) and @was_on(name, there, there_since, at) {
      here == there
    }
  }
}

pub proof fn channel_holds_one_cell(state: State, channel: Name, at: Moment) {
  require state.is_valid()

  claim every one: Name, other: Name, one_since: Moment, other_since: Moment {
    if state.was_on(one, channel, one_since, at) and state.was_on(other, channel, other_since, at) {
      one == other and one_since == other_since
    }
  }
}

// ## Readings
//
// In these, `before` is the state that was sent a reading, and self is the one that came of it.

// Whether all that researchers have chosen is as in `other`: the exclusions, settings and moves.
spec fn State.has_choices_of(self, other: State) -> Bool {
  identical(@exclusions, other.exclusions)
    and @has_setups_of(other, except: none)
    and @has_stays_of(other)
    and every name: Name {
      @cells.row(name)?.moved_at == other.cells.row(name)?.moved_at
    }
}

// Whether a cell was on a channel at some time, whenever it had been put there.
spec fn State.had_channel(self, name: Name, channel: Name, at: Moment) -> Bool {
  any mounted_at: Moment { @was_on(name, channel, mounted_at, at) }
}

// Only a cell that was on the channel at the reading's time has changed. It hadn't counted the
// reading yet, and won't count it again.
spec fn State.has_only_counted(self, before: State, channel: Name, reading: Reading) -> Bool {
  every name: Name {
    if not identical(@cells.row(name), before.cells.row(name)) {
      before.had_channel(name, channel, reading.at)
        and if before.cells.row(name) is some(earlier) and @cells.row(name) is some(later) {
          earlier.is_new(reading) and not later.is_new(reading)
        }
    }
  }
}

// A cell that wasn't on the channel is still true to the readings that it had.
spec fn State.keeps_other_histories(self, before: State, channel: Name, at: Moment) -> Bool {
  every name: Name, past: History {
    if not before.had_channel(name, channel, at) {
      (if before.is_true_to(name, past) { @is_true_to(name, past) })
        and if before.stays_are_true_to(name, past) { @stays_are_true_to(name, past) }
    }
  }
}

// The cell that was on the channel has taken the reading into its history.
spec fn State.has_extended_history(self, before: State, channel: Name, reading: Reading) -> Bool {
  every name: Name, past: History, mounted_at: Moment {
    if before.is_true_to(name, past)
        and before.was_on(name, channel, mounted_at, reading.at)
        and before.cells.row(name) is some(cell) {
      present = past.with_reading(reading, cell.setup, past.ends_before(mounted_at))
      @is_true_to(name, present)
        and if before.stays_are_true_to(name, past) { @stays_are_true_to(name, present) }
    }
  }
}

// A reading that's later than all of its cell's others is neither refused nor dropped.
spec fn State.has_taken_if_new(
  self,
  before: State,
  channel: Name,
  reading: Reading,
  is_confirmed: Bool,
) -> Bool {
  every name: Name, mounted_at: Moment {
    if before.was_on(name, channel, mounted_at, reading.at)
        and before.has_no_reading_from(name, reading.at) {
      is_confirmed and @cells.row(name)?.run?.step.last == reading
    }
  }
}

// A reading is old if its stay has one from then or after, and late if only another stay has.
spec fn State.tells_old_from_late(
  self,
  channel: Name,
  at: Moment,
  is_old: Bool,
  is_late: Bool,
) -> Bool {
  every name: Name, past: History, mounted_at: Moment {
    if @is_true_to(name, past)
        and @stays_are_true_to(name, past)
        and @was_on(name, channel, mounted_at, at) {
      is_covered = any later: Moment {
        at <= later
          and past.entries.get(later) is not none
          and @was_on(name, channel, mounted_at, later)
      }

      is_old == is_covered and is_late == (not is_covered and not @has_no_reading_from(name, at))
    }
  }
}
