// The cycles of one cell that a researcher has left out. They're kept as ranges, so that a long
// incident in a large group is still a small enough change to save at once.
import server/store
import ./units { Name }

// A dash is what reports show for a cycle that isn't excluded.
pub type Reason = Name where it != "-"

// A range of cycle numbers, with both ends.
pub data Span { first: Int, last: Int } where first <= last

pub fn Span.has(self, number: Int) -> Bool { @first <= number <= @last }

data Exclusion { span: Span, reason: Reason }

pub type Exclusions { in_order: List<Exclusion> = [] }
  claim every index in 1..@in_order.size {
    @in_order[index - 1].span.last < @in_order[index].span.first
  }

pub Exclusions is store.Row

pub fn Exclusions.new() -> Exclusions { Exclusions {} }

// Returns none if the cycle isn't excluded.
pub fn Exclusions.reason_for(self, number: Int) -> Reason? {
  claim every each in @in_order {
    if each.span.has(number) { result == each.reason }
  }

  claim if result is not none {
    any each in @in_order { each.span.has(number) }
  }

  nearest = try @in_order.get(@in_order.partition_point(each => each.span.last < number))
  if nearest.span.has(number) { nearest.reason } else { none }
}

pub fn Exclusions.has(self, number: Int) -> Bool { @reason_for(number) is not none }

// Excludes a span's cycles, or takes their exclusions back if there's no reason.
pub fn Exclusions.set(edit self, span: Span, reason: Reason?) {
  claim every number: Int {
    @reason_for(number)
      == if span.first <= number <= span.last { reason } else { (old self).reason_for(number) }
  }

  var kept = @in_order.filter_map(each => each.part_before(span.first))
  if reason is some(given) { kept.push(Exclusion { span, reason: given }) }
  @in_order = kept + @in_order.filter_map(each => each.part_after(span.last))
}

// Exclusions that have all been taken back leave no trace.
pub proof fn nothing_is_left(excluded: Exclusions) {
  require every number: Int { not excluded.has(number) }

  claim excluded == Exclusions()

  prove if excluded.in_order.first() is some(each) { excluded.has(each.span.first) }
}

fn Exclusion.part_before(self, number: Int) -> Exclusion? {
  if @span.first >= number { return none }
  Exclusion { ..self, span: Span { first: @span.first, last: min(@span.last, number - 1) } }
}

fn Exclusion.part_after(self, number: Int) -> Exclusion? {
  if @span.last <= number { return none }
  Exclusion { ..self, span: Span { first: max(@span.first, number + 1), last: @span.last } }
}
