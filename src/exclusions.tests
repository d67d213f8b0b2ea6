type Number = Int where 0 <= it <= 9
type Cause = cold | door

test "ranges agree with a reason for each cycle, and leave no trace once they're taken back" (
  changes: List<(Number, Number, Cause?)>,
) {
  var excluded = Exclusions(), model: List<Reason?> = List.filled(10, none)
  for (one, other, cause) in changes {
    span = Span { first: min(one, other), last: max(one, other) }
    reason = cause.map(given => Reason(given.name))
    excluded.set(span, reason)
    for number in span.first..=span.last { model[number] = reason }
    for number, expected in model { expect excluded.reason_for(number) == expected }
    expect not excluded.has(-1) and not excluded.has(10)
  }

  for number in 0..10 { excluded.set(Span { first: number, last: number }, none) }
  expect excluded == Exclusions()
}
