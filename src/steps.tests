import ./samples { coin_setup, reading }
import ./units { milliamp_hours }

// Returns the steps of these seconds and currents, including the one that's under way.
fn steps_of(points: [(Int, Current)]) -> List<Step> {
  setup = coin_setup()
  var run = Run(reading(points[0].0, points[0].1), setup), steps = List<Step>()
  for (seconds, current) in points[1..] {
    steps.append(run.add(reading(seconds, current), setup, has_moved: false))
  }

  steps + [run.step]
}

fn kinds_of(points: [(Int, Current)]) -> List<Kind> { steps_of(points).map(step => step.kind) }

test "a current is a pulse for up to a minute" {
  expect kinds_of([(0, 0), (1, -2), (61, -2), (62, 0)]) == [:rest, :pulse, :rest]
  expect kinds_of([(0, 0), (1, -2), (62, -2), (63, 0)]) == [:rest, :discharge, :rest]
  expect kinds_of([(0, 2), (61, 2), (62, -2), (72, -2)]) == [:charge, :pulse]
}

test "a pulse isn't lengthened by the slow readings of the rests around it" {
  expect kinds_of([(0, 0), (600, 2), (610, 2), (1_200, 0)]) == [:rest, :pulse, :rest]
}

test "an instrument's offset is a rest" {
  expect kinds_of([(0, 0.01), (100, -0.01), (200, 0.01)]) == [:rest]
  expect kinds_of([(0, 0.010001), (100, 0.010001)]) == [:charge]
}

test "two pulses aren't joined across a gap, and nothing flows in it" {
  steps = steps_of([(0, 2), (901, 2)])
  expect steps.map(step => step.kind) == [:pulse, :gap, :pulse]
  expect steps.all(step => step.flow == 0)
  expect kinds_of([(0, 2), (900, 2)]) == [:charge]
}

test "a ramp is integrated exactly" {
  steps = steps_of([(0, 1), (900, 2), (1_800, 3)])
  expect milliamp_hours(steps[0].flow) == 1.0
}

test "the time between two steps is shared" {
  steps = steps_of([(0, 2), (900, 2), (1_800, -4), (2_700, -4)])
  expect steps.map(step => milliamp_hours(step.flow)) == [0.75, -1.5]
}

test "neither a pulse nor a hold changes a step's rate" {
  steps = steps_of([(0, 2), (70, 2), (71, 20), (131, 20), (132, 2), (200, 2), (300, 1), (400, 0.1)])
  expect steps.map(step => step.rate) == [2]
}
