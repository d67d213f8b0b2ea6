// Gathers steps into cycles. A cycle only holds what was measured, so that it can be judged again
// if the cell's setup is corrected.
import server/store
import ./evidence { Evidence }
import ./history { History }
import ./older_rows { LegV1 }
import ./steps { Kind, Reading, Step }
import ./units { Charge, Milliamps }

// What happened outside of charges and discharges, other than rest.
pub data Disturbance { pulse_flow: Charge = 0, has_gap: Bool = false }

// All of a cycle's charge, or all of its discharge, however many steps that took.
pub data Leg {
  start: Moment,
  last: Reading,
  amount: Charge,
  half_ms: Int,
  rate: Milliamps,
  longest_pause: Duration = 0s,
  disturbance: Disturbance,  // from the end of the previous leg to the end of this one
  evidence: Evidence,

  // The part of `half_ms` that was before a step's first reading or after its last. The current may
  // have flowed for that much less time, or that much more.
  guessed_half_ms: Int = 0,
}

pub Leg is store.Row {
  version = 2

  fn upgrade(take old: LegV1) -> Leg {
    Leg {
      start: old.start,
      last: old.last,
      amount: old.amount,
      half_ms: old.half_ms,
      rate: old.rate,
      longest_pause: old.longest_pause,
      disturbance: old.disturbance,
      guessed_half_ms: old.guessed_half_ms,
      evidence: old.into_evidence(),
    }
  }
}

// A charge and the discharge after it. Whatever comes before the first charge is cycle 0.
pub data Cycle {
  number: Int = 0,
  charge: Leg? = none,
  discharge: Leg? = none,
  pulses: Int = 0,
  is_discharging: Bool = false,
}

pub Cycle is store.Row { removed = ["previous_end"] }

pub data Counter {
  cycle: Cycle = Cycle {},                    // the latest
  disturbance: Disturbance = Disturbance {},  // since the last charge or discharge
}

// The latest cycle's number, once a step of this kind is counted. Only a charge raises it, and only
// if it's the first, or there's been a discharge since the one before.
pub spec fn Counter.number_with(self, kind: Kind) -> Int {
  is_due = @cycle.charge is none or @cycle.discharge is not none
  if kind is :charge and is_due { @cycle.number + 1 } else { @cycle.number }
}

pub spec fn Cycle.has_no_discharge_from(self, at: Moment) -> Bool {
  if @discharge is some(leg) { leg.last.at < at }
}

pub spec fn amount_of(leg: Leg?) -> Int {
  if leg is some(known) { known.amount } else { 0 }
}

// Adds a step that has ended. If that begins a cycle, it returns the one before.
pub fn Counter.add(edit self, step: Step) -> Cycle? {
  claim @cycle.number == (old self).number_with(step.kind)
  claim result == if @cycle.number == old @cycle.number { none } else { some(old @cycle) }

  // Rests, pulses and gaps add nothing to a capacity, and a charge or a discharge adds all it has.
  spec earlier = if result is none { old @cycle } else { Cycle {} }
  claim amount_of(@cycle.charge)
    == amount_of(earlier.charge) + if step.kind is :charge { step.flow.abs() } else { 0 }
  claim amount_of(@cycle.discharge)
    == amount_of(earlier.discharge) + if step.kind is :discharge { step.flow.abs() } else { 0 }

  // A discharge never forgets a gap or a pause.
  claim if step.kind is :gap { @disturbance.has_gap }
  claim if not step.is_sustained() and old @disturbance.has_gap { @disturbance.has_gap }
  claim if step.kind is :discharge and old @disturbance.has_gap {
    @cycle.discharge?.disturbance.has_gap == true
  }

  claim if earlier.discharge is some(before) {
    @cycle.discharge is some(after)
      and (after.disturbance.has_gap or not before.disturbance.has_gap)
      and after.longest_pause >= before.longest_pause
      and if step.kind is :discharge { after.longest_pause >= step.start - before.last.at }
  }

  // Nor does it forget any time that was only guessed.
  claim if step.kind is :discharge {
    @cycle.discharge is some(after)
      and after.guessed_half_ms - (earlier.discharge?.guessed_half_ms else 0)
        == step.half_ms - 2 * (step.last.at - step.start).ms()
  }

  // If the step is true to the readings, the cycle stays so.
  claim every seen: History {
    if seen.leads_to(old self, step) { seen.matches_counter(self, step.last.at) }
  } by {
    if seen.leads_to(old self, step) {
      // The step lengthens one leg, and leaves the other as it was.
      if step.kind is :charge and @cycle.charge is some(leg) {
        history.longer_leg_matches(seen, earlier.charge, step, leg, :charging)
      } else if step.kind is :discharge and @cycle.discharge is some(leg) {
        history.longer_leg_matches(seen, earlier.discharge, step, leg, :discharging)
      }
    }
  }

  match step.kind {
    :rest => {}
    :pulse => {
      @cycle.pulses += 1
      @disturbance.pulse_flow += step.flow
    }
    :gap => {
      @disturbance.has_gap = true

      // The discharge may have gone on unseen, even if the next thing that we see is a charge.
      if edit @cycle.discharge is some(leg) and leg.last.at == step.start {
        leg.disturbance.has_gap = true
      }
    }
    :discharge => {
      leg = @take_leg(step)
      @cycle.discharge = joined(@cycle.discharge, leg)
    }
    :charge => {
      past = if @cycle.is_charging() { none } else { some(@begin_cycle()) }
      leg = @take_leg(step)
      @cycle.charge = joined(@cycle.charge, leg)
      return past
    }
  }

  none
}

// Returns the cycles that `add` hasn't returned yet, as far as they've got with the step that's
// under way.
pub fn Counter.latest_cycles(self, under_way: Step) -> List<Cycle> {
  claim result.last()?.number == @number_with(under_way.kind)
  claim every seen: History {
    if seen.ends_in(self, under_way) {
      every cycle in result { seen.bears_out(cycle) }
    }
  }

  var counter = copy self
  past = counter.add(under_way)
  latest = Cycle { ..counter.cycle, is_discharging: under_way.kind is :discharge }
  if past is some(cycle) { [cycle, latest] } else { [latest] }
}

// Only cycle 0 can be empty.
pub fn Cycle.is_empty(self) -> Bool { @charge is none and @discharge is none }

pub fn Cycle.start(self) -> Moment? { @charge?.start else @discharge?.start }

// The rest that follows a cycle isn't part of it.
pub fn Cycle.end(self) -> Moment? { @discharge?.last.at else @charge?.last.at }

fn Cycle.is_charging(self) -> Bool { @charge is not none and @discharge is none }

// Returns the cycle that this ends.
fn Counter.begin_cycle(edit self) -> Cycle {
  next = Cycle { number: @cycle.number + 1 }
  replace(edit @cycle, next)
}

// Makes a leg of one step, and of whatever has disturbed the cell since the step before.
fn Counter.take_leg(edit self, step: Step) -> Leg {
  Leg {
    start: step.start,
    last: step.last,
    amount: step.flow.abs(),
    half_ms: step.half_ms,
    rate: step.rate,
    evidence: step.evidence,
    guessed_half_ms: step.half_ms - 2 * (step.last.at - step.start).ms(),
    disturbance: replace(edit @disturbance, Disturbance {}),
  }
}

fn joined(so_far: Leg?, next: Leg) -> Leg {
  earlier = so_far else return next
  rate = max(earlier.rate, next.rate)
  Leg {
    start: earlier.start,
    last: next.last,
    amount: earlier.amount + next.amount,
    half_ms: earlier.half_ms + next.half_ms,
    rate,
    evidence: earlier.evidence.followed_by(next.evidence, rate),
    guessed_half_ms: earlier.guessed_half_ms + next.guessed_half_ms,
    longest_pause: max(earlier.longest_pause, next.start - earlier.last.at),
    disturbance: Disturbance {
      pulse_flow: earlier.disturbance.pulse_flow + next.disturbance.pulse_flow,
      has_gap: earlier.disturbance.has_gap or next.disturbance.has_gap,
    },
  }
}
