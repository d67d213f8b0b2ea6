// Counts each reading for its cell.
part of state

// A noisy channel can make a step of every reading, so only each cell's latest are kept.
const steps_kept = 200

// Gives a reading to the cell that was on the channel when it was taken, which may have left since.
pub fn State.record(edit self, channel: Name, reading: Reading, now: Moment) {
  spec before = old self
  claim if before.is_valid() { @is_valid() }
  claim @has_choices_of(before)
  claim @has_only_counted(before, channel, reading)
  claim @keeps_other_histories(before, channel, reading.at)
  claim if before.is_valid() and succeeds { @has_extended_history(before, channel, reading) }

  // The caller goes on with the same change after a refusal.
  claim if fails { identical(self, before) }
  claim (fails Rejection.future) == (reading.at - now > 5m)
  claim if before.is_valid() and reading.at - now <= 5m {
    @has_taken_if_new(before, channel, reading, is_confirmed: succeeds)
      and before.tells_old_from_late(channel, reading.at, fails Rejection.old, fails Rejection.late)
  }

  if is_in_future(reading.at, now) { fail Rejection.future }
  (mounted_at, stay) = @stay_at(channel, reading.at) else fail Rejection.vacant
  name = stay.cell
  var cell = @cell(name)
  if not cell.is_new(reading) {
    fail if stay.is_unread_from(reading.at) { Rejection.late } else { Rejection.old }
  }

  if stay.end?.at is some(at) {
    end = StayEnd { at, progress: :last_read_at(reading.at) }
    @stays.put((channel, mounted_at), Stay { ..stay, end })
  }

  first_index = cell.steps_ended
  ended = cell.record(reading, mounted_at)
  if ended.cycle is some(cycle) { @past_cycles.insert((name, cycle.number), cycle) }
  for offset, step in ended.steps {
    @steps.insert((name, first_index + offset), step)
    @steps.remove((name, first_index + offset - steps_kept))
  }

  @cells.put(name, cell)
}
