import ./samples { coin_setup, reading }
import ./units { Current, Voltage }

// Two cycles, of which the second has half the capacity. Each point has the seconds before it.
const points: List<(Int, Current, Voltage)> = [
  (1, 2, 3.5),
  (600, 2, 4.3),
  (1, 0, 4.2),
  (1, -2, 4.1),
  (600, -2, 3),
  (1, 0, 3.2),
  (1, 2, 3.5),
  (300, 2, 4.3),
  (1, 0, 4.2),
  (1, -2, 4.1),
  (100, -2, 3.8),
  (100, -2, 3.5),
  (100, -2, 3),
  (1, 0, 3.2),
  (1, 0, 3.2),
]

// The requests for a cell that changes channel just before one of the points.
fn with_move(moved_before: Int) -> List<(Change, Moment)> {
  var requests: List<Change> = [:command(:add_cell("a", coin_setup()))], at = 0
  requests.push(:command(:mount("a", "ch1", Moment.epoch())))
  for index, (seconds, current, voltage) in points {
    at += seconds
    if index == moved_before {
      requests.push(:command(:mount("a", "ch2", Moment.from_seconds(at))))
    }

    channel: Name = if index < moved_before { "ch1" } else { "ch2" }
    requests.push(:reading(channel, reading(at, current, voltage)))
  }

  requests.map(request => (request, Moment.from_seconds(at)))
}

test "a worn cell that moves has an end of life only if the move was between cycles" {
  moved_before = each(0..points.size)
  verdict = end_of_life_after(with_move(moved_before), "a")
  expect verdict?.worn.cycle.number == if moved_before is 0 | 6 | 14 { some(2) } else { none }
}

test "a cell keeps its cycle numbers, whenever it moves" {
  moved_before = each(0..points.size)
  numbers = cycles_after(with_move(moved_before), "a").cycles.map(cycle => cycle.number)

  // A step that has just two readings is wholly inside the gap, if the move comes between them.
  expected: List<Int> = match moved_before {
    1 => [0, 1]
    4 | 7 => [1]
    else => [1, 2]
  }

  expect numbers == expected
}
