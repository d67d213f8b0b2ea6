// Keeps the record of which cell was on each channel, and when.
part of state

// The time that a cell spent on a channel. Its key has the channel and the time that it began.
data Stay { cell: Name, until: Moment? = none, progress: Progress = :untracked }

// How far a stay's own readings have got. Until it ends, its cell keeps track of that.
type Progress =
  | untracked  // The stay hasn't ended, or an older build ended it.
  | last_read_at(Moment?)

// Whether a stay has ended, and is known to have no reading from this time or later.
fn Stay.is_unread_from(self, at: Moment) -> Bool {
  @progress is :last_read_at(last) and at > (last else return true)
}

// Puts a cell on an empty channel, taking it off any other. Returns the time of the move.
pub fn State.mount(
  edit self,
  name: Name,
  channel: Name,
  requested: Moment?,
  now: Moment,
) -> Moment {
  claim @has_cycles_of(old self) and @has_setups_of(old self, except: none)
  claim if succeeds { (old self).has_no_reading_from(name, result) }
  claim if fails { identical(self, old self) }
  claim if (old self).is_valid() and succeeds { @has_moved(old self, name, channel, result) }
  claim if succeeds and requested is some(at) { result == at }
  claim if (old self).is_valid() { @is_valid() }
  claim identical(@exclusions, old @exclusions)

  // A move without a time is only refused for an unknown cell, or a channel that holds one.
  claim if (old self).is_valid() and requested is none {
    succeeds == ((old @cells).row(name) is not none and (old self).is_vacant(channel))
  }

  var cell = @cell(name)
  at = time_of_move(requested, max(cell.earliest_move(), @vacant_since(channel)), now)
  @end_stay(cell, at)

  // This can only replace a stay that ended as it began, and so had no readings.
  @stays.put((channel, at), Stay { cell: name })
  cell.channel = channel
  cell.moved_at = at
  @cells.put(name, cell)
  at
}

// Returns the time of the move.
pub fn State.unmount(edit self, name: Name, requested: Moment?, now: Moment) -> Moment {
  claim @has_cycles_of(old self) and @has_setups_of(old self, except: none)
  claim if succeeds { (old self).has_no_reading_from(name, result) }
  claim if fails { identical(self, old self) }
  claim if (old self).is_valid() and succeeds { @has_moved(old self, name, none, result) }
  claim if succeeds and requested is some(at) { result == at }
  claim if (old self).is_valid() { @is_valid() }
  claim identical(@exclusions, old @exclusions)
  claim if requested is none { succeeds == ((old @cells).row(name)?.channel is not none) }

  var cell = @cell(name)
  if cell.channel is none { fail Rejection.not_mounted }
  at = time_of_move(requested, cell.earliest_move(), now)
  @end_stay(cell, at)
  cell.channel = none
  cell.moved_at = at
  @cells.put(name, cell)
  at
}

// A move without a time happens now, or as soon after as it can if a client's clock is ahead.
fn time_of_move(requested: Moment?, earliest: Moment, now: Moment) -> Moment {
  claim if requested is some(time) { succeeds == (earliest <= time and time - now <= 5m) }

  at = requested else return max(whole_ms(now), earliest)
  if is_in_future(at, now) { fail Rejection.future }
  if at < earliest { fail Rejection.too_early(earliest) }
  at
}

// Fails if the channel holds a cell.
fn State.vacant_since(self, channel: Name) -> Moment {
  claim if @is_valid() { succeeds == @is_vacant(channel) }
  claim if @is_valid() and succeeds {
    every mounted_at: Moment {
      if @stays.row((channel, mounted_at)) is some(stay) {
        stay.until is some(until) and until <= result
      }
    }
  }

  (_, latest) = @last_stay(channel) else return Moment.epoch()
  latest.until else fail Rejection.occupied(latest.cell)
}

// Returns a channel's last stay, and when it began. With `by`, it's the last that had begun by
// then.
fn State.last_stay(self, channel: Name, by: Moment? = none) -> (Moment, Stay)? {
  claim if result is some((mounted_at, stay)) {
    @stays.row((channel, mounted_at)) == stay and mounted_at <= (by else mounted_at)
  }

  claim every mounted_at: Moment {
    if @stays.row((channel, mounted_at)) is not none and mounted_at <= (by else mounted_at) {
      result is some((latest, _)) and mounted_at <= latest
    }
  }

  var stays = @stays.all().under(channel)
  if by is some(at) { stays = stays.through((channel, at)) }
  stays = stays.reversed()
  latest = try stays.next()
  (latest.key().1, latest.value())
}

fn State.end_stay(edit self, cell: Cell, at: Moment) {
  channel = cell.channel else return
  has_stay = @stays.update((channel, cell.moved_at), stay => {
    stay.until = at
    stay.progress = :last_read_at(cell.last_read_since_move())
  })

  if not has_stay { panic("a mounted cell has a stay") }
}
