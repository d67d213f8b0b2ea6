// The saved data, and the changes that can be made to it.
import server/saved_state
import server/store
import ./cell { Cell }
import ./cycles { Counter, Cycle }
import ./exclusions { Exclusions, Reason, Span }
import ./history { History }
import ./incident { Incident }
import ./steps { Reading, Step }
import ./rejection { Rejection }
import ./setup { Setup }
import ./units { Name, whole_ms }

part occupancy

const max_cells = 10_000

// A noisy channel can make a step of every reading, so only each cell's latest are kept.
const steps_kept = 200

// How far a client's clock may be ahead of ours. Without a limit, one mistaken time would make
// every later one look old.
const max_clock_lead = 5m

// The time that a cell spent on a channel. Its key has the channel and the time that it began.
data Stay { cell: Name, until: Moment? = none, progress: Progress = :untracked }

// How far a stay's own readings have got. Until it ends, its cell keeps track of that.
type Progress =
  | untracked  // The stay hasn't ended, or an older build ended it.
  | last_read_at(Moment?)

// Whether a stay has ended, and is known to have no reading from this time or later.
fn Stay.is_unread_from(self, at: Moment) -> Bool {
  @progress is :last_read_at(last) and at > (last else return true)
}

pub type State {
  pub readonly cells: store.Table<Name, Cell> = store.Table(max_rows: max_cells),
  stays: store.Table<(Name, Moment), Stay> = store.Table(),
  pub readonly steps: store.Table<(Name, Int), Step> = store.Table(),
  past_cycles: store.Table<(Name, Int), Cycle> = store.Table(),
  exclusions: store.Table<Name, Exclusions> = store.Table(),
}

pub State is store.Tables

pub fn State.new() -> State { State {} }

pub const database = saved_state.Database<State>.new()

pub State is saved_state.Stored {
  // This runs after every change, and nothing is saved if a rule is broken.
  fn rules(before: State, after: State, edit tx: saved_state.Tx) {
    history_is_fixed = after.past_cycles.all_old_rows(before.past_cycles, _ => false)
    tx.guard_rule("a past cycle is never changed or removed", history_is_fixed)

    numbers_are_kept = after.cells.all_changes(before.cells, (_, old_cell, new_cell) => {
      old_number = old_cell?.counter.cycle.number else return true
      new_cell is some(cell) and cell.counter.cycle.number >= old_number
    })

    tx.guard_rule("a cell's cycle number never goes back", numbers_are_kept)

    if not tx.skips_proof {
      proved require if before.is_valid() { after.is_valid() }
    }
  }
}

// ## Cells

pub fn State.cell(self, name: Name) -> Cell { @cells.get(name) else fail Rejection.no_such_cell }

// Returns the names of a group's cells in order, or of every cell if there's no group.
pub fn State.names_in(self, group: Name?) -> List<Name> {
  var names = List<Name>()
  for row in @cells.all() {
    if group is none or group == row.value().setup.group { names.push(row.key()) }
  }

  names
}

// Whether all that's saved of a cell's cycles is true to these readings.
pub spec fn State.is_true_to(self, name: Name, seen: History) -> Bool {
  seen.matches_cell(@cells.row(name)?.run, @cells.row(name)?.counter else Counter {})
    and @has_every_cycle(name)
    and every number: Int {
      if @past_cycles.row((name, number)) is some(cycle) { seen.has_finished(cycle) }
    }
}

// Whether each of a cell's cycles from 1 to its latest is saved, and has a charge.
spec fn State.has_every_cycle(self, name: Name) -> Bool {
  latest = @cells.row(name)?.counter.cycle else return true
  (latest.number == 0 or latest.charge is not none) and every number: Int {
    if 1 <= number < latest.number {
      @past_cycles.row((name, number)) is some(cycle)
        and cycle.number == number
        and cycle.charge is not none
    }
  }
}

pub fn State.cycles(self, name: Name) -> List<Cycle> {
  claim every seen: History {
    if succeeds and @is_true_to(name, seen) {
      every cycle in result { seen.bears_out(cycle) }
    }
  }

  claim every seen: History {
    if succeeds and @is_true_to(name, seen) { seen.has_numbers_of(result) }
  }

  past = @past_cycles.all().under(name).values()
  prove every cycle in past {
    any key: (Name, Int) { key.0 == name and @past_cycles.row(key) == cycle }
  }

  prove every number: Int {
    if @past_cycles.row((name, number)) is some(cycle) { past.has(cycle) }
  }

  @cell(name).all_cycles(past)
}

pub fn State.add_cell(edit self, name: Name, setup: Setup) {
  claim if (old self).is_valid() { @is_valid() }
  claim identical(@exclusions, old @exclusions)
  claim identical(@stays, old @stays)
  claim if succeeds { @setup_of(name) == setup }
  claim @has_setups_of(old self, except: name)

  if @cells.has(name) { fail Rejection.exists }
  if @cells.size() >= max_cells { fail Rejection.too_many_cells }
  @cells.insert(name, Cell { setup })
}

pub fn State.change_setup(edit self, name: Name, words: [Text]) {
  claim if (old self).is_valid() { @is_valid() }
  claim identical(@exclusions, old @exclusions)
  claim identical(@stays, old @stays)
  claim @has_setups_of(old self, except: name)
  claim if (old self).setup_of(name) is some(before) and before.changed_by(words) returns after {
    succeeds and @setup_of(name) == after
  }

  var cell = @cell(name)
  cell.setup = cell.setup.changed_by(words)
  @cells.put(name, cell)
}

spec fn State.setup_of(self, name: Name) -> Setup? { @cells.row(name)?.setup }

// Whether each cell is judged by the same settings as in `other`.
spec fn State.has_setups_of(self, other: State, except: Name?) -> Bool {
  every name: Name { name == except or @setup_of(name) == other.setup_of(name) }
}

// ## Exclusions

pub fn State.excluded(self, name: Name) -> Exclusions { @exclusions.get(name) else Exclusions() }

// Excludes a span of a cell's cycles, or takes their exclusions back if there's no reason.
pub fn State.set_exclusion(edit self, name: Name, span: Span, reason: Reason?) {
  claim @differs_only_in_exclusions(old self)
  claim if fails { identical(self, old self) }
  claim if succeeds {
    every cell: Name, number: Int {
      @reason_for(cell, number)
        == if cell == name and span.first <= number <= span.last {
          reason
        } else {
          (old self).reason_for(cell, number)
        }
    }
  }

  // Other changes wait for this one, so it doesn't read the cell's whole past.
  past_ends = [span.first, span.last].filter_map(number => @past_cycles.get((name, number)))
  numbers = @cell(name).all_cycles(past_ends).map(cycle => cycle.number)
  if not numbers.has(span.first) or not numbers.has(span.last) { fail Rejection.no_such_cycle }
  @put_exclusion(name, span, reason)
}

// Returns each of the group's cells in order, with the cycles that the incident has excluded.
pub fn State.record_incident(edit self, group: Name, incident: Incident) -> List<(Name, Span?)> {
  claim @differs_only_in_exclusions(old self)
  claim if fails { identical(self, old self) }

  // It excludes just what it reports.
  claim if succeeds {
    every cell: Name, number: Int {
      @reason_for(cell, number)
        == if is_among(result, cell, number) {
          some(incident.reason)
        } else {
          (old self).reason_for(cell, number)
        }
    }
  }

  names = @names_in(group)
  if names.is_empty() { fail Rejection.no_such_group }
  overlaps = names.map(name => (name, incident.span_of(@cycles(name))))
  for done, (name, overlap) in overlaps {
    invariant every cell: Name, number: Int {
      @reason_for(cell, number)
        == if is_among(overlaps[..done], cell, number) {
          some(incident.reason)
        } else {
          (old self).reason_for(cell, number)
        }
    }

    if overlap is some(span) { @put_exclusion(name, span, incident.reason) }
  }

  overlaps
}

fn State.put_exclusion(edit self, name: Name, span: Span, reason: Reason?) {
  var excluded = @excluded(name)
  excluded.set(span, reason)
  @exclusions.put(name, excluded)
}

spec fn State.reason_for(self, name: Name, number: Int) -> Reason? {
  @exclusions.row(name)?.reason_for(number)
}

spec fn is_among(spans: [(Name, Span?)], name: Name, number: Int) -> Bool {
  spans.any(each => each.0 == name and each.1 is some(span) and span.first <= number <= span.last)
}

spec fn State.differs_only_in_exclusions(self, other: State) -> Bool {
  identical(self, State { ..other, exclusions: @exclusions })
}

// ## Channels

// Puts a cell on an empty channel, taking it off any other. Returns the time of the move.
pub fn State.mount(
  edit self,
  name: Name,
  channel: Name,
  requested: Moment?,
  now: Moment,
) -> Moment {
  claim @has_cycles_of(old self) and @has_setups_of(old self, except: none)
  claim if succeeds { (old self).has_no_reading_from(name, result) }
  claim if fails { identical(self, old self) }
  claim if (old self).is_valid() and succeeds { @has_moved(old self, name, channel, result) }
  claim if succeeds and requested is some(at) { result == at }
  claim if (old self).is_valid() { @is_valid() }
  claim identical(@exclusions, old @exclusions)

  // A move without a time is only refused for an unknown cell, or a channel that holds one.
  claim if (old self).is_valid() and requested is none {
    succeeds == ((old @cells).row(name) is not none and (old self).is_vacant(channel))
  }

  var cell = @cell(name)
  at = time_of_move(requested, max(cell.earliest_move(), @vacant_since(channel)), now)
  @end_stay(cell, at)

  // This can only replace a stay that ended as it began, and so had no readings.
  @stays.put((channel, at), Stay { cell: name })
  cell.channel = channel
  cell.moved_at = at
  @cells.put(name, cell)
  at
}

// Returns the time of the move.
pub fn State.unmount(edit self, name: Name, requested: Moment?, now: Moment) -> Moment {
  claim @has_cycles_of(old self) and @has_setups_of(old self, except: none)
  claim if succeeds { (old self).has_no_reading_from(name, result) }
  claim if fails { identical(self, old self) }
  claim if (old self).is_valid() and succeeds { @has_moved(old self, name, none, result) }
  claim if succeeds and requested is some(at) { result == at }
  claim if (old self).is_valid() { @is_valid() }
  claim identical(@exclusions, old @exclusions)
  claim if requested is none { succeeds == ((old @cells).row(name)?.channel is not none) }

  var cell = @cell(name)
  if cell.channel is none { fail Rejection.not_mounted }
  at = time_of_move(requested, cell.earliest_move(), now)
  @end_stay(cell, at)
  cell.channel = none
  cell.moved_at = at
  @cells.put(name, cell)
  at
}

// Whether every cell has the same cycles as it does in `other`, including the one under way.
spec fn State.has_cycles_of(self, other: State) -> Bool {
  identical(@past_cycles, other.past_cycles) and every name: Name {
    @cells.row(name)?.counter == other.cells.row(name)?.counter
      and @cells.row(name)?.run == other.cells.row(name)?.run
  }
}

spec fn State.has_no_reading_from(self, name: Name, at: Moment) -> Bool {
  if @cells.row(name)?.run is some(run) { run.step.last.at < at }
}

// A move without a time happens now, or as soon after as it can if a client's clock is ahead.
fn time_of_move(requested: Moment?, earliest: Moment, now: Moment) -> Moment {
  claim if requested is some(time) { succeeds == (earliest <= time and time - now <= 5m) }

  at = requested else return max(whole_ms(now), earliest)
  if is_in_future(at, now) { fail Rejection.future }
  if at < earliest { fail Rejection.too_early(earliest) }
  at
}

fn is_in_future(at: Moment, now: Moment) -> Bool { at - now > max_clock_lead }

// Fails if the channel holds a cell.
fn State.vacant_since(self, channel: Name) -> Moment {
  claim if @is_valid() { succeeds == @is_vacant(channel) }
  claim if @is_valid() and succeeds {
    every mounted_at: Moment {
      if @stays.row((channel, mounted_at)) is some(stay) {
        stay.until is some(until) and until <= result
      }
    }
  }

  (_, latest) = @last_stay(channel) else return Moment.epoch()
  latest.until else fail Rejection.occupied(latest.cell)
}

// Returns a channel's last stay, and when it began. With `by`, it's the last that had begun by
// then.
fn State.last_stay(self, channel: Name, by: Moment? = none) -> (Moment, Stay)? {
  claim if result is some((mounted_at, stay)) {
    @stays.row((channel, mounted_at)) == stay and mounted_at <= (by else mounted_at)
  }

  claim every mounted_at: Moment {
    if @stays.row((channel, mounted_at)) is not none and mounted_at <= (by else mounted_at) {
      result is some((latest, _)) and mounted_at <= latest
    }
  }

  var stays = @stays.all().under(channel)
  if by is some(at) { stays = stays.through((channel, at)) }
  stays = stays.reversed()
  latest = try stays.next()
  (latest.key().1, latest.value())
}

fn State.end_stay(edit self, cell: Cell, at: Moment) {
  channel = cell.channel else return
  has_stay = @stays.update((channel, cell.moved_at), stay => {
    stay.until = at
    stay.progress = :last_read_at(cell.last_read_since_move())
  })

  if not has_stay { panic("a mounted cell has a stay") }
}

// ## Readings

// Gives a reading to the cell that was on the channel when it was taken, which may have left since.
pub fn State.record(edit self, channel: Name, reading: Reading, now: Moment) {
  claim if (old self).is_valid() { @is_valid() }
  claim identical(@exclusions, old @exclusions)
  claim @has_setups_of(old self, except: none)

  // No cell is moved.
  claim @has_stays_of(old self)
  claim every name: Name {
    @cells.row(name)?.moved_at == (old @cells).row(name)?.moved_at
  }

  // The caller goes on with the same change after a refusal.
  claim if fails { identical(self, old self) }

  // Only a cell that was on this channel at the reading's time is changed.
  claim every name: Name {
    if not identical(@cells.row(name), (old @cells).row(name)) {
      any mounted_at: Moment { (old self).was_on(name, channel, mounted_at, reading.at) }
    }
  }

  // The cell hadn't counted it yet, and won't count it again.
  claim every name: Name {
    if (old @cells).row(name) is some(before) and @cells.row(name) is some(after) {
      identical(before, after) or (before.is_new(reading) and not after.is_new(reading))
    }
  }

  // A new reading is never refused or dropped, unless it's dated too far ahead.
  claim if (old self).is_valid() and reading.at - now <= 5m {
    every name: Name, mounted_at: Moment {
      if (old self).was_on(name, channel, mounted_at, reading.at)
          and (old self).has_no_reading_from(name, reading.at) {
        succeeds and @cells.row(name)?.run?.step.last == reading
      }
    }
  }

  // The cell on the channel takes the reading into its history, and no other does.
  claim every name: Name, past: History, mounted_at: Moment {
    if succeeds
        and (old self).is_valid()
        and (old self).is_true_to(name, past)
        and (old self).was_on(name, channel, mounted_at, reading.at)
        and (old @cells).row(name) is some(before) {
      present = past.with_reading(reading, before.setup, past.ends_before(mounted_at))
      @is_true_to(name, present)
        and if (old self).stays_are_true_to(name, past) { @stays_are_true_to(name, present) }
    }
  }

  claim every name: Name, past: History {
    if (old self).is_true_to(name, past) {
      @is_true_to(name, past)
        or any mounted_at: Moment { (old self).was_on(name, channel, mounted_at, reading.at) }
    }
  }

  claim every name: Name, past: History {
    if (old self).stays_are_true_to(name, past) {
      @stays_are_true_to(name, past)
        or any mounted_at: Moment { (old self).was_on(name, channel, mounted_at, reading.at) }
    }
  }

  claim (fails Rejection.future) == (reading.at - now > 5m)

  // It's old if its stay has a reading from then or after, and late if only another stay has.
  claim every name: Name, past: History, mounted_at: Moment {
    if (old self).is_valid()
        and (old self).is_true_to(name, past)
        and (old self).stays_are_true_to(name, past)
        and (old self).was_on(name, channel, mounted_at, reading.at)
        and reading.at - now <= 5m {
      is_covered = any at: Moment {
        reading.at <= at
          and past.entries.get(at) is not none
          and (old self).was_on(name, channel, mounted_at, at)
      }

      (fails Rejection.old) == is_covered
        and (fails Rejection.late)
          == (not is_covered and not (old self).has_no_reading_from(name, reading.at))
    }
  }

  if is_in_future(reading.at, now) { fail Rejection.future }
  (mounted_at, stay) = @stay_at(channel, reading.at) else fail Rejection.vacant
  name = stay.cell
  var cell = @cell(name)
  if not cell.is_new(reading) {
    fail if stay.is_unread_from(reading.at) { Rejection.late } else { Rejection.old }
  }

  if stay.until is not none {
    @stays.put((channel, mounted_at), Stay { ..stay, progress: :last_read_at(reading.at) })
  }

  first_index = cell.steps_ended
  ended = cell.record(reading, mounted_at)
  if ended.cycle is some(cycle) { @past_cycles.insert((name, cycle.number), cycle) }
  for offset, step in ended.steps {
    @steps.insert((name, first_index + offset), step)
    @steps.remove((name, first_index + offset - steps_kept))
  }

  @cells.put(name, cell)
}

// Returns the stay that a channel had at some time, and when it began.
fn State.stay_at(self, channel: Name, at: Moment) -> (Moment, Stay)? {
  claim if result is some((mounted_at, stay)) {
    @stays.row((channel, mounted_at)) == stay and @was_on(stay.cell, channel, mounted_at, at)
  }

  claim if @is_valid() {
    every name: Name, mounted_at: Moment {
      if @was_on(name, channel, mounted_at, at) { result?.0 == mounted_at }
    }
  }

  (mounted_at, stay) = try @last_stay(channel, by: at)
  if stay.until is some(until) and until <= at { return none }
  (mounted_at, stay)
}
