// One cell: what it is, where it is, and how far its test has got.
import ./setup { Setup }
import ./steps { Reading, Run, Step }
import ./units { Name }

pub data Cell {
  setup: Setup,
  channel: Name? = none,              // where it is now
  moved_at: Moment = Moment.epoch(),  // when it was last mounted or unmounted
  run: Run? = none,                   // none until its first reading
  steps_ended: Int = 0,
}

pub fn Cell.last_read_at(self) -> Moment? { @run?.step.last.at }

pub fn Cell.is_new(self, reading: Reading) -> Bool {
  reading.at > (@last_read_at() else return true)
}

// A reading can't be taken back, so a move has to come after the last one.
pub fn Cell.earliest_move(self) -> Moment {
  max(@moved_at, (@last_read_at() else return @moved_at) + 1ms)
}

// Counts a reading from the channel that the cell was put on at `mounted_at`, and returns the steps
// that it ends.
pub fn Cell.record(edit self, reading: Reading, mounted_at: Moment) -> List<Step> {
  require @is_new(reading)

  var run = @run else {
    @run = Run(reading, @setup)
    return []
  }

  ended = run.add(reading, @setup, has_moved: run.step.last.at < mounted_at)
  @run = run
  @steps_ended += ended.size
  ended
}
