// Compares sister cells at one cycle number, for each gram of active material.
import ./fade { Measurement, Rate, is_same_rate, is_within_a_twentieth }
import ./setup { Setup }
import ./units { Name }

// A cell's cycle at the number that's being compared, which is sound and isn't excluded.
pub data Sister {
  name: Name,
  setup: Setup,
  cycle: Measurement,
  details: Text,  // the report's words about that cycle
}

// Sisters whose cycles all ran between the same limits, and at the same rates.
pub type Peers { pub readonly members: List<Sister> } where not members.is_empty()
  claim every one in @members {
    every other in @members { one.ran_like(other) }
  }

// This is worded apart from `is_run_like`, so that a slip there can't change it.
spec fn Sister.ran_like(self, other: Sister) -> Bool {
  size = @setup.mass.units * @setup.nominal.units
  other_size = other.setup.mass.units * other.setup.nominal.units
  (@setup.lower, @setup.upper) == (other.setup.lower, other.setup.upper)
    and is_within_a_twentieth(
      @cycle.charge_rate.units * other_size,
      other.cycle.charge_rate.units * size,
    )
    and is_within_a_twentieth(
      @cycle.discharge_rate.units * other_size,
      other.cycle.discharge_rate.units * size,
    )
}

// Returns the latest of the cycle numbers that the most cells have a measurement at. It's given
// the numbers of each cell's measurements.
pub fn best_cycle_to_compare(measured_numbers: [List<Int>]) -> Int? {
  var cells_at = Map<Int, Int>()
  for numbers in measured_numbers {
    for number in numbers { cells_at.increment(number) }
  }

  cells_at.entry_list().max_by(entry => (entry.value, entry.key))?.key
}

pub fn sort_into_peers(sisters: [Sister]) -> List<Peers> {
  // Each sister is in exactly one set.
  claim every sister: Sister {
    result.sum(set => set.members.count_of(sister)) == sisters.count_of(sister)
  }

  // She's only kept out of an earlier set by a member that ran differently.
  claim every index, set in result {
    every sister in set.members {
      every earlier in 0..index {
        any member in result[earlier].members { not member.ran_like(sister) }
      }
    }
  }

  var sets = List<Peers>()
  for sister in sisters {
    if sets.find_where(set => set.members.all(member => member.is_run_like(sister)))
        is some(index) {
      sets[index].members.push(sister)
    } else {
      sets.push(Peers { members: [sister] })
    }
  }

  sets
}

// Sisters differ in mass, so it's their C-rates that have to match, and not their currents.
fn Sister.is_run_like(self, other: Sister) -> Bool {
  claim result == @ran_like(other)

  @setup.lower == other.setup.lower
    and @setup.upper == other.setup.upper
    and is_same_c_rate(@cycle.charge_rate, @setup, other.cycle.charge_rate, other.setup)
    and is_same_c_rate(@cycle.discharge_rate, @setup, other.cycle.discharge_rate, other.setup)
}

// Each current is multiplied by the other cell's capacity, since dividing by its own would round.
fn is_same_c_rate(rate: Rate, setup: Setup, other_rate: Rate, other_setup: Setup) -> Bool {
  a = i128(rate.units) * (other_setup.mass.units * other_setup.nominal.units)
  b = i128(other_rate.units) * (setup.mass.units * setup.nominal.units)
  is_same_rate(a, b)
}

fn Sister.per_gram(self) -> F64 { @setup.per_gram(@cycle.capacity) }

// In mAh/g.
pub fn Peers.mean(self) -> F64 {
  @members.sum(member => member.per_gram()) / F64(@members.size)
}

// The sample standard deviation in mAh/g, which one cell doesn't have.
pub fn Peers.standard_deviation(self) -> F64? {
  if @members.size == 1 { return none }
  mean = @mean()
  (@members.sum(member => (member.per_gram() - mean).powi(2)) / F64(@members.size - 1)).sqrt()
}

pub fn Sister.percent_above(self, mean: F64) -> F64 { 100.0 * (@per_gram() - mean) / mean }
