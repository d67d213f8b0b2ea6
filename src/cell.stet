// One cell: what it is, where it is, and how far its test has got.
import ./cycles { Counter, Cycle }
import ./history { History }
import ./setup { Setup }
import ./steps { Reading, Run, Step }
import ./units { Name }

pub data Cell {
  setup: Setup,
  channel: Name? = none,              // where it is now
  moved_at: Moment = Moment.epoch(),  // when it was last mounted or unmounted
  run: Run? = none,                   // none until its first reading
  steps_ended: Int = 0,
  counter: Counter = Counter {},
}

// What a reading brought to an end. It's for the caller to keep.
pub data Ended { steps: List<Step> = [], cycle: Cycle? = none }

// The number of the latest cycle that `all_cycles` gives.
pub spec fn Cell.cycle_number(self) -> Int { @counter.number_with(@run?.step.kind else :rest) }

pub fn Cell.last_read_at(self) -> Moment? { @run?.step.last.at }

pub fn Cell.last_read_since_move(self) -> Moment? {
  at = try @last_read_at()
  if at >= @moved_at { at } else { none }
}

pub fn Cell.is_new(self, reading: Reading) -> Bool {
  reading.at > (@last_read_at() else return true)
}

// A reading can't be taken back, so a move has to come after the last one.
pub fn Cell.earliest_move(self) -> Moment {
  max(@moved_at, (@last_read_at() else return @moved_at) + 1ms)
}

// Counts a reading from the channel that the cell was put on at `mounted_at`.
pub fn Cell.record(edit self, reading: Reading, mounted_at: Moment) -> Ended {
  require @is_new(reading)

  claim not @is_new(reading)
  claim @setup == old @setup and @channel == old @channel and @moved_at == old @moved_at

  // The number only changes when a charging current has outlasted a pulse, and then by one.
  claim if @cycle_number() != old @cycle_number() {
    @cycle_number() == old @cycle_number() + 1
      and reading.current > 0
      and @run is some(charging)
      and reading.at - charging.step.start > @setup.max_pulse()
  }

  // A cycle is given up just when a charge takes its place.
  spec latest = old @counter.cycle
  claim if result.cycle is some(cycle) {
    cycle == latest
      and @counter.cycle.number == latest.number + 1
      and @counter.cycle.charge is not none
  } else {
    @counter.cycle.number == latest.number
      and (@counter.cycle.charge is none) == (latest.charge is none)
  }

  // What the cell keeps, and any cycle that it gives up, stay true to its readings.
  claim every past: History {
    if past.matches_cell(old @run, old @counter) {
      present = past.with_reading(reading, @setup, past.ends_before(mounted_at))
      present.matches_cell(@run, @counter)
        and if result.cycle is some(cycle) { present.has_finished(cycle) }
    }
  } by {
    if past.matches_cell(old @run, old @counter)
        and (old @run) is some(before)
        and @run is some(after) {
      present = past.with_reading(reading, @setup, past.ends_before(mounted_at))
      prove present.matches_run(after)
      history.cycle_still_matches(past, present, old @counter.cycle, before.step.start)
      prove present.matches_counter(old @counter, before.step.start)
      if result.steps.size > 0 {
        prove present.leads_to(old @counter, result.steps[0])
        if result.steps.size == 1 {
          history.counter_matches_at_next(present, @counter, before.step.last.at, reading.at)
        }

        prove present.matches_counter(@counter, reading.at)
        if result.cycle is some(cycle) {
          history.cycle_is_finished(present, cycle, before.step.start, reading.at)
        }
      }
    }
  }

  var run = @run else {
    @run = Run(reading, @setup)
    return Ended {}
  }

  steps = run.add(reading, @setup, has_moved: run.step.last.at < mounted_at)
  @run = run
  @steps_ended += steps.size
  var cycle: Cycle? = none
  for step in steps { cycle = @counter.add(step) else cycle }
  Ended { steps, cycle }
}

// Returns the cell's cycles in order, given those that `record` has returned.
pub fn Cell.all_cycles(self, take past: List<Cycle>) -> List<Cycle> {
  claim every seen: History {
    if seen.matches_cell(@run, @counter) and (old past).all(cycle => seen.has_finished(cycle)) {
      every cycle in result { seen.bears_out(cycle) }
    }
  }

  // None is left out, unless it's empty.
  claim if @run is not none {
    every cycle in old past { cycle.is_empty() or result.has(cycle) }
  }

  claim if @run is not none and @counter.cycle.charge is not none {
    result.any(cycle => cycle.number == @counter.cycle.number)
  }

  claim if @cycle_number() != @counter.cycle.number {
    result.any(cycle => cycle.number == @cycle_number())
  }

  claim every cycle in result { (old past).has(cycle) or cycle.number <= @cycle_number() }

  run = @run else return []
  past.append(@counter.latest_cycles(run.step))
  past.retain(cycle => not cycle.is_empty())
  past
}
