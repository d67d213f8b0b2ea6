// Finds the cycles that were running while something went wrong in the lab.
import ./cycles { Cycle }
import ./exclusions { Reason, Span }

pub data Incident { from: Moment, to: Moment, reason: Reason } where from <= to

// Returns none if no cycle overlaps. A cell runs its cycles in turn, so any that's between two
// overlapping ones overlaps too.
pub fn Incident.span_of(self, cycles: [Cycle]) -> Span? {
  claim every cycle in cycles {
    if @overlaps(cycle) {
      result is some(span) and span.first <= cycle.number <= span.last
    }
  }

  claim if result is some(span) {
    cycles.any(cycle => cycle.number == span.first and @overlaps(cycle))
      and cycles.any(cycle => cycle.number == span.last and @overlaps(cycle))
  }

  numbers = cycles.filter_map(cycle => if @overlaps(cycle) { some(cycle.number) } else { none })
  Span { first: try numbers.min(), last: try numbers.max() }
}

// Touching at one instant is enough.
fn Incident.overlaps(self, cycle: Cycle) -> Bool {
  cycle.start() is some(start) and cycle.end() is some(end) and start <= @to and @from <= end
}
