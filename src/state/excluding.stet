// Changes which of a cell's cycles are left out.
part of state

pub fn State.excluded(self, name: Name) -> Exclusions { @exclusions.get(name) else Exclusions() }

// Excludes a span of a cell's cycles, or takes their exclusions back if there's no reason.
pub fn State.set_exclusion(edit self, name: Name, span: Span, reason: Reason?) {
  claim @differs_only_in_exclusions(old self)
  claim if fails { identical(self, old self) }
  claim if succeeds {
    every cell: Name, number: Int {
      @reason_for(cell, number)
        == if cell == name and span.first <= number <= span.last {
          reason
        } else {
          (old self).reason_for(cell, number)
        }
    }
  }

  // Other changes wait for this one, so it doesn't read the cell's whole past.
  past_ends = [span.first, span.last].filter_map(number => @past_cycles.get((name, number)))
  numbers = @cell(name).all_cycles(past_ends).map(cycle => cycle.number)
  if not numbers.has(span.first) or not numbers.has(span.last) { fail Rejection.no_such_cycle }
  @put_exclusion(name, span, reason)
}

// Returns each of the group's cells in order, with the cycles that the incident has excluded.
pub fn State.record_incident(edit self, group: Name, incident: Incident) -> List<(Name, Span?)> {
  claim @differs_only_in_exclusions(old self)
  claim if fails { identical(self, old self) }

  // It excludes just what it reports.
  claim if succeeds {
    every cell: Name, number: Int {
      @reason_for(cell, number)
        == if is_among(result, cell, number) {
          some(incident.reason)
        } else {
          (old self).reason_for(cell, number)
        }
    }
  }

  names = @names_in(group)
  if names.is_empty() { fail Rejection.no_such_group }
  overlaps = names.map(name => (name, incident.span_of(@cycles(name))))
  for done, (name, overlap) in overlaps {
    invariant every cell: Name, number: Int {
      @reason_for(cell, number)
        == if is_among(overlaps[..done], cell, number) {
          some(incident.reason)
        } else {
          (old self).reason_for(cell, number)
        }
    }

    if overlap is some(span) { @put_exclusion(name, span, incident.reason) }
  }

  overlaps
}

fn State.put_exclusion(edit self, name: Name, span: Span, reason: Reason?) {
  var excluded = @excluded(name)
  excluded.set(span, reason)
  @exclusions.put(name, excluded)
}
