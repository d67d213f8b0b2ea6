import ./exclusions { Exclusions }
import ./samples { Bench }
import ./units { Current, Milliamps }

fn sister(name: Name, changes: Str, minutes: Int, current: Current = 2) -> Sister {
  var bench = Bench(changes)
  bench.cycle(minutes, current)
  cycle =
    fade.measure(bench.cycles()[0], bench.cell.setup, Exclusions()) else panic("the cycle is sound")
  Sister { name, setup: bench.cell.setup, cycle, details: "" }
}

expect best_cycle_to_compare([[1, 2, 3, 4], [1, 2, 4, 5], [1, 2, 3]]) == 2
expect best_cycle_to_compare([[1], [2]]) == 2
expect best_cycle_to_compare([[], []]) is none

test "sisters are peers if their C-rates and limits match, whatever their masses" {
  sets = sort_into_peers([
    sister("a", "", minutes: 60),
    sister("fast", "", minutes: 20, current: 4),
    sister("heavy", "mass_mg=20", minutes: 54, current: 4),
    sister("narrow", "upper_v=4.26", minutes: 60),
  ])
  names = sets.map(set => set.members.map(member => member.name).join(" "))
  expect names == ["a heavy", "fast", "narrow"]

  expect sets[0].mean().to_fixed(2) == "190.00"
  expect sets[0].standard_deviation()?.to_fixed(2) == "14.14"
  expect sets[0].members[1].percent_above(190.0).to_fixed(2) == "-5.26"
  expect sets[1].standard_deviation() is none
}

test "C-rates that are exactly 5% apart are the same, and a nanoamp further they aren't" {
  mass = each(1..=20)
  nanoamps_less = each(0, 1)
  fast = Milliamps.units(200_000 * mass)
  slow = Milliamps.units(190_000 * mass - nanoamps_less)
  sets = sort_into_peers([
    sister("fast", "mass_mg={mass}", minutes: 60, current: fast),
    sister("slow", "mass_mg={mass}", minutes: 60, current: slow),
  ])
  expect sets.size == 1 + nanoamps_less
}

test "a sister has to match all of her peers, and not just one" {
  sets = sort_into_peers([
    sister("middle", "", minutes: 60),
    sister("slow", "", minutes: 60, current: 1.92),
    sister("fast", "", minutes: 60, current: 2.08),
  ])
  expect sets.map(set => set.members.size) == [2, 1]
}
