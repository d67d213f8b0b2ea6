import ./samples { Bench }
import ./units { Current }

fn sister(name: Name, changes: Str, minutes: Int, current: Current = 2) -> Sister {
  var bench = Bench(changes)
  bench.cycle(minutes, current)
  cycle = fade.measure(bench.cycles()[0], bench.cell.setup) else panic("the cycle is sound")
  Sister { name, setup: bench.cell.setup, cycle }
}

expect best_cycle_to_compare([[1, 2, 3, 4], [1, 2, 4, 5], [1, 2, 3]]) == 2
expect best_cycle_to_compare([[1], [2]]) == 2
expect best_cycle_to_compare([[], []]) is none

test "sisters are peers if their C-rates and limits match, whatever their masses" {
  sets = sort_into_peers([
    sister("a", "", minutes: 60),
    sister("fast", "", minutes: 20, current: 4),
    sister("heavy", "mass_mg=20", minutes: 54, current: 4),
    sister("narrow", "upper_v=4.25", minutes: 60),
  ])
  names = sets.map(set => set.members.map(member => member.name).join(" "))
  expect names == ["a heavy", "fast", "narrow"]

  expect sets[0].mean().to_fixed(2) == "190.00"
  expect sets[0].standard_deviation()?.to_fixed(2) == "14.14"
  expect sets[0].members[1].percent_above(190.0).to_fixed(2) == "-5.26"
  expect sets[1].standard_deviation() is none
}
