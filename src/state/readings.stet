// Counts each reading for its cell.
part of state

// A noisy channel can make a step of every reading, so only each cell's latest are kept.
const steps_kept = 200

// Gives a reading to the cell that was on the channel when it was taken, which may have left since.
pub fn State.record(edit self, channel: Name, reading: Reading, now: Moment) {
  claim if (old self).is_valid() { @is_valid() }
  claim identical(@exclusions, old @exclusions)
  claim @has_setups_of(old self, except: none)

  // No cell is moved.
  claim @has_stays_of(old self)
  claim every name: Name {
    @cells.row(name)?.moved_at == (old @cells).row(name)?.moved_at
  }

  // The caller goes on with the same change after a refusal.
  claim if fails { identical(self, old self) }

  // Only a cell that was on this channel at the reading's time is changed.
  claim every name: Name {
    if not identical(@cells.row(name), (old @cells).row(name)) {
      any mounted_at: Moment { (old self).was_on(name, channel, mounted_at, reading.at) }
    }
  }

  // The cell hadn't counted it yet, and won't count it again.
  claim every name: Name {
    if (old @cells).row(name) is some(before) and @cells.row(name) is some(after) {
      identical(before, after) or (before.is_new(reading) and not after.is_new(reading))
    }
  }

  // A new reading is never refused or dropped, unless it's dated too far ahead.
  claim if (old self).is_valid() and reading.at - now <= 5m {
    every name: Name, mounted_at: Moment {
      if (old self).was_on(name, channel, mounted_at, reading.at)
          and (old self).has_no_reading_from(name, reading.at) {
        succeeds and @cells.row(name)?.run?.step.last == reading
      }
    }
  }

  // The cell on the channel takes the reading into its history, and no other does.
  claim every name: Name, past: History, mounted_at: Moment {
    if succeeds
        and (old self).is_valid()
        and (old self).is_true_to(name, past)
        and (old self).was_on(name, channel, mounted_at, reading.at)
        and (old @cells).row(name) is some(before) {
      present = past.with_reading(reading, before.setup, past.ends_before(mounted_at))
      @is_true_to(name, present)
        and if (old self).stays_are_true_to(name, past) { @stays_are_true_to(name, present) }
    }
  }

  claim every name: Name, past: History {
    if (old self).is_true_to(name, past) {
      @is_true_to(name, past)
        or any mounted_at: Moment { (old self).was_on(name, channel, mounted_at, reading.at) }
    }
  }

  claim every name: Name, past: History {
    if (old self).stays_are_true_to(name, past) {
      @stays_are_true_to(name, past)
        or any mounted_at: Moment { (old self).was_on(name, channel, mounted_at, reading.at) }
    }
  }

  claim (fails Rejection.future) == (reading.at - now > 5m)

  // It's old if its stay has a reading from then or after, and late if only another stay has.
  claim every name: Name, past: History, mounted_at: Moment {
    if (old self).is_valid()
        and (old self).is_true_to(name, past)
        and (old self).stays_are_true_to(name, past)
        and (old self).was_on(name, channel, mounted_at, reading.at)
        and reading.at - now <= 5m {
      is_covered = any at: Moment {
        reading.at <= at
          and past.entries.get(at) is not none
          and (old self).was_on(name, channel, mounted_at, at)
      }

      (fails Rejection.old) == is_covered
        and (fails Rejection.late)
          == (not is_covered and not (old self).has_no_reading_from(name, reading.at))
    }
  }

  if is_in_future(reading.at, now) { fail Rejection.future }
  (mounted_at, stay) = @stay_at(channel, reading.at) else fail Rejection.vacant
  name = stay.cell
  var cell = @cell(name)
  if not cell.is_new(reading) {
    fail if stay.is_unread_from(reading.at) { Rejection.late } else { Rejection.old }
  }

  if stay.end?.at is some(at) {
    end = StayEnd { at, progress: :last_read_at(reading.at) }
    @stays.put((channel, mounted_at), Stay { ..stay, end })
  }

  first_index = cell.steps_ended
  ended = cell.record(reading, mounted_at)
  if ended.cycle is some(cycle) { @past_cycles.insert((name, cycle.number), cycle) }
  for offset, step in ended.steps {
    @steps.insert((name, first_index + offset), step)
    @steps.remove((name, first_index + offset - steps_kept))
  }

  @cells.put(name, cell)
}
