// Keeps the record of which cell was on each channel, and when.
part of state

// The time that a cell spent on a channel. Its key has the channel and the time that it began.
data Stay { cell: Name, end: StayEnd? = none }

Stay is store.Row {
  version = 2

  fn upgrade(take old: StayV1) -> Stay {
    progress: Progress = if old.progress is :last_read_at(at) {
      :last_read_at(at)
    } else {
      :not_saved
    }

    Stay { cell: old.cell, end: old.until.map(at => StayEnd { at, progress }) }
  }
}

data StayEnd { at: Moment, progress: Progress }

// How far a stay's own readings have got. Until it ends, its cell keeps track of that.
type Progress =
  | not_saved  // An older build ended the stay.
  | last_read_at(Moment?)

// Whether a stay has ended, and is known to have no reading from this time or later.
fn Stay.is_unread_from(self, at: Moment) -> Bool {
  @end?.progress is some(:last_read_at(last)) and at > (last else return true)
}

// Puts a cell on an empty channel, taking it off any other. Returns the time of the move.
pub fn State.mount(
  edit self,
  name: Name,
  channel: Name,
  requested: Moment?,
  now: Moment,
) -> Moment {
  claim @has_cycles_of(old self) and @has_setups_of(old self, except: none)
  claim if succeeds { (old self).has_no_reading_from(name, result) }
  claim if fails { identical(self, old self) }
  claim if (old self).is_valid() and succeeds { @has_moved(old self, name, channel, result) }
  claim if succeeds and requested is some(at) { result == at }
  claim if (old self).is_valid() { @is_valid() }
  claim identical(@exclusions, old @exclusions)

  // A move without a time is only refused for an unknown cell, or a channel that holds one.
  claim if (old self).is_valid() and requested is none {
    succeeds == ((old @cells).row(name) is not none and (old self).is_vacant(channel))
  }

  cell = @cell(name)
  at = time_of_move(requested, max(cell.earliest_move(), @vacant_since(channel)), now)
  @move_cell(name, cell, to: channel, at)
  at
}

// Returns the time of the move.
pub fn State.unmount(edit self, name: Name, requested: Moment?, now: Moment) -> Moment {
  claim @has_cycles_of(old self) and @has_setups_of(old self, except: none)
  claim if succeeds { (old self).has_no_reading_from(name, result) }
  claim if fails { identical(self, old self) }
  claim if (old self).is_valid() and succeeds { @has_moved(old self, name, none, result) }
  claim if succeeds and requested is some(at) { result == at }
  claim if (old self).is_valid() { @is_valid() }
  claim identical(@exclusions, old @exclusions)
  claim if requested is none { succeeds == ((old @cells).row(name)?.channel is not none) }

  cell = @cell(name)
  if cell.channel is none { fail Rejection.not_mounted }
  at = time_of_move(requested, cell.earliest_move(), now)
  @move_cell(name, cell, to: none, at)
  at
}

fn State.move_cell(edit self, name: Name, take cell: Cell, to: Name?, at: Moment) {
  @end_stay(cell, at)

  // This can only replace a stay that ended as it began, and so had no readings.
  if to is some(channel) { @stays.put((channel, at), Stay { cell: name }) }
  cell.channel = to
  cell.moved_at = at
  @cells.put(name, cell)
}

fn State.end_stay(edit self, cell: Cell, at: Moment) {
  channel = cell.channel else return
  has_stay = @stays.update((channel, cell.moved_at), stay => {
    stay.end = StayEnd { at, progress: :last_read_at(cell.last_read_since_move()) }
  })

  if not has_stay { panic("a mounted cell has a stay") }
}

// A move without a time happens now, or as soon after as it can if a client's clock is ahead.
fn time_of_move(requested: Moment?, earliest: Moment, now: Moment) -> Moment {
  claim if requested is some(time) { succeeds == (earliest <= time and time - now <= 5m) }

  at = requested else return max(whole_ms(now), earliest)
  if is_in_future(at, now) { fail Rejection.future }
  if at < earliest { fail Rejection.too_early(earliest) }
  at
}

// Fails if the channel holds a cell.
fn State.vacant_since(self, channel: Name) -> Moment {
  claim if @is_valid() { succeeds == @is_vacant(channel) }
  claim if @is_valid() and succeeds {
    every mounted_at: Moment {
      if @stays.row((channel, mounted_at)) is some(stay) {
        stay.end is some(end) and end.at <= result
      }
    }
  }

  (_, latest) = @last_stay(channel) else return Moment.epoch()
  latest.end?.at else fail Rejection.occupied(latest.cell)
}

// Returns the stay that a channel had at some time, and when it began.
fn State.stay_at(self, channel: Name, at: Moment) -> (Moment, Stay)? {
  claim if result is some((mounted_at, stay)) {
    @stays.row((channel, mounted_at)) == stay and @was_on(stay.cell, channel, mounted_at, at)
  }

  claim if @is_valid() {
    every name: Name, mounted_at: Moment {
      if @was_on(name, channel, mounted_at, at) { result?.0 == mounted_at }
    }
  }

  (mounted_at, stay) = try @last_stay(channel, by: at)
  if stay.end is some(end) and end.at <= at { return none }
  (mounted_at, stay)
}

// Returns a channel's last stay, and when it began. With `by`, it's the last that had begun by
// then.
fn State.last_stay(self, channel: Name, by: Moment? = none) -> (Moment, Stay)? {
  claim if result is some((mounted_at, stay)) {
    @stays.row((channel, mounted_at)) == stay and mounted_at <= (by else mounted_at)
  }

  claim every mounted_at: Moment {
    if @stays.row((channel, mounted_at)) is not none and mounted_at <= (by else mounted_at) {
      result is some((latest, _)) and mounted_at <= latest
    }
  }

  var stays = @stays.all().under(channel)
  if by is some(at) { stays = stays.through((channel, at)) }
  stays = stays.reversed()
  latest = try stays.next()
  (latest.key().1, latest.value())
}
