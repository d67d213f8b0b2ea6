// What it takes for each of the server's records to be true to a history.
part of history

// Whether `run` is the step that the latest readings are part of.
pub spec fn History.matches_run(self, run: Run) -> Bool {
  Step { kind, start, last, rate, .. } = run.step
  @last_at == last.at
    and @since == start
    and @ends_by(last.at)
    and @entries.get(start)?.is_sustained == false
    and @entries.get(last.at)?.reading == last
    and @flows(run.direction, 0, start, last.at)
    and @matches_step(run.step)
    and (if kind is :pulse { rate == 0 and run.window_start == start })
    and if run.direction is not :resting {
      @entries.get(run.window_start) is not none
        and @flows(run.direction, run.window_low, run.window_start, last.at)
    }
}

spec fn History.ends_by(self, end: Moment) -> Bool {
  (every at: Moment {
    if at > end { @entries.get(at) is none }
  })
    and every at: Moment {
      if @gaps.has(at) { at < end }
    }
}

// Whether `step` is true to the readings that it spans. It has to be in the latest cycle.
pub spec fn History.matches_step(self, step: Step) -> Bool {
  Step { kind, start, last, rate, .. } = step
  if kind is :gap { return start < last.at and @is_quiet(start, last.at) }
  direction: Direction = if kind is :charge { :charging } else { :discharging }
  start <= last.at
    and @has_no_gap(start, last.at)
    and if step.is_sustained() {
      @entries.get(start) is not none
        and @entries.get(last.at) is some(entry)
        and entry.reading == last
        and entry.cycle == @cycle
        and @flows(direction, 0, start, last.at)
        and @has_held(direction, rate, start, last.at)
        and @is_in_latest_cycle(start)
        and @is_charged == (kind is :charge)
    } else {
      @is_quiet(start, last.at)
    }
}

spec fn History.has_no_gap(self, start: Moment, end: Moment) -> Bool {
  every at: Moment {
    if start <= at < end { not @gaps.has(at) }
  }
}

// Whether there was no charge or discharge after `start`, up to `end`.
spec fn History.is_quiet(self, start: Moment, end: Moment) -> Bool {
  every at: Moment {
    if start < at <= end and @entries.get(at) is some(entry) { not entry.is_sustained }
  }
}

spec fn History.is_in_latest_cycle(self, start: Moment) -> Bool {
  every at: Moment {
    if start < at and @entries.get(at) is some(entry) and entry.is_sustained {
      entry.cycle == @cycle
    }
  }
}

// Whether this history is `earlier` with only later readings added.
pub spec fn History.extends(self, earlier: History) -> Bool {
  earlier.last_at is some(end)
    and (every at: Moment {
      if at <= end { @entries.get(at) == earlier.entries.get(at) }
    })
    and (every at: Moment {
      if at < end { @gaps.has(at) == earlier.gaps.has(at) }
    })
    and (every at: Moment {
      if at < end { @stops.has(at) == earlier.stops.has(at) }
    })
}

pub proof fn rate_stays_held(
  before: History,
  after: History,
  direction: Direction,
  rate: Milliamps,
  start: Moment,
  end: Moment,
  later: Moment,
) {
  claim if after.extends(before)
      and before.last_at is some(last_at)
      and end <= last_at
      and end <= later
      and before.has_held(direction, rate, start, end) {
    after.has_held(direction, rate, start, later)
  }
}
