// Compares sister cells at one cycle number, for each gram of active material.
import ./fade { Measurement, same_rate_percent }
import ./setup { Setup }
import ./units { Name }

// A cell's sound cycle at the number that's being compared.
pub data Sister { name: Name, setup: Setup, cycle: Measurement }

// Sisters whose cycles all ran between the same limits, and at the same rates.
pub type Peers { pub readonly members: List<Sister> } where not members.is_empty()

// Returns the latest of the cycle numbers that the most cells have a sound cycle at. It's given
// each cell's sound numbers.
pub fn best_cycle_to_compare(sound_numbers: [List<Int>]) -> Int? {
  var cells_at = Map<Int, Int>()
  for numbers in sound_numbers {
    for number in numbers { cells_at.increment(number) }
  }

  cells_at.entry_list().max_by(entry => (entry.value, entry.key))?.key
}

pub fn sort_into_peers(sisters: [Sister]) -> List<Peers> {
  var sets = List<Peers>()
  for sister in sisters {
    if sets.find_where(set => set.members.all(member => member.is_run_like(sister)))
        is some(index) {
      sets[index].members.push(sister)
    } else {
      sets.push(Peers { members: [sister] })
    }
  }

  sets
}

// Sisters differ in mass, so it's their C-rates that have to match, and not their currents.
fn Sister.is_run_like(self, other: Sister) -> Bool {
  @setup.lower == other.setup.lower
    and @setup.upper == other.setup.upper
    and is_same_c_rate(@charge_c(), other.charge_c())
    and is_same_c_rate(@discharge_c(), other.discharge_c())
}

fn is_same_c_rate(a: F64, b: F64) -> Bool {
  min(a, b) * 100.0 >= max(a, b) * F64(same_rate_percent)
}

fn Sister.charge_c(self) -> F64 { @setup.c_rate(@cycle.charge_rate) }
fn Sister.discharge_c(self) -> F64 { @setup.c_rate(@cycle.discharge_rate) }
fn Sister.per_gram(self) -> F64 { @setup.per_gram(@cycle.capacity) }

// In mAh/g.
pub fn Peers.mean(self) -> F64 {
  @members.sum(member => member.per_gram()) / F64(@members.size)
}

// The sample standard deviation in mAh/g, which one cell doesn't have.
pub fn Peers.standard_deviation(self) -> F64? {
  if @members.size == 1 { return none }
  mean = @mean()
  (@members.sum(member => (member.per_gram() - mean).powi(2)) / F64(@members.size - 1)).sqrt()
}

pub fn Sister.percent_above(self, mean: F64) -> F64 { 100.0 * (@per_gram() - mean) / mean }
