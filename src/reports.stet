// Answers queries. Each row of an answer is a line of key=value words.
import ./cell { Cell }
import ./cycles { Cycle }
import ./exclusions { Exclusions, Span }
import ./fade { Comparison, Measurement }
import ./protocol { Query }
import ./quality
import ./rejection { Rejection }
import ./setup { Setup }
import ./sisters { Sister }
import ./state { State }
import ./steps { Step }
import ./units { Name, milliamp_hours }

const cycles_per_page = 10_000

// All that's saved about one cell and its cycles.
data CellRecord { name: Name, cell: Cell, cycles: List<Cycle>, excluded: Exclusions }

fn CellRecord.new(state: State, name: Name) -> CellRecord {
  CellRecord {
    name,
    cell: state.cell(name),
    cycles: state.cycles(name),
    excluded: state.excluded(name),
  }
}

fn CellRecord.comparisons(self) -> List<Comparison> {
  fade.compare(@cycles, @cell.setup, @excluded)
}

// Returns none if the cycle has a flaw or is excluded.
fn CellRecord.measure(self, cycle: Cycle) -> Measurement? {
  fade.measure(cycle, @cell.setup, @excluded)
}

pub fn rows(state: State, query: Query) -> List<Text> {
  match query {
    :setup(cell) => [state.cell(cell).setup.words().join(" ")]
    :steps(cell) => step_rows(state, cell)
    :cycles(cell, first) => cycle_rows(CellRecord(state, cell), first)
    :fade(cell) => fade_rows(CellRecord(state, cell))
    :cells(group) => state.names_in(group).map(cell => cell_row(CellRecord(state, cell)))
    :sisters(group, cycle) => sister_rows(state, group, cycle)
  }
}

pub fn incident_rows(overlaps: [(Name, Span?)]) -> List<Text> {
  overlaps.map(((name, span)) => "cell={name} first={shown(span?.first)} last={shown(span?.last)}")
}

fn step_rows(state: State, name: Name) -> List<Text> {
  cell = state.cell(name)
  var steps = state.steps.all().under(name).values()
  if cell.run is some(run) { steps.push(run.step) }
  steps.map(step => step_row(step, cell.setup))
}

fn step_row(step: Step, setup: Setup) -> Text {
  [
    "step={step.kind.name}",
    "from={step.start}",
    "to={step.last.at}",
    "mah={milliamp_hours(step.flow).to_fixed(6)}",
    "rate_c={setup.c_rate(step.rate).to_fixed(3)}",
    "end_v={F64(step.last.voltage).to_fixed(3)}",
  ].join(" ")
}

fn cycle_rows(record: CellRecord, first: Int) -> List<Text> {
  comparisons = Map.of(record.comparisons(), each => (each.cycle.number, each))
  var page = List<Text>()
  for index, cycle in record.cycles {
    if cycle.number >= first and page.size < cycles_per_page {
      page.push(cycle_row(record, index, comparisons.get(cycle.number)))
    }
  }

  page
}

fn cycle_row(record: CellRecord, index: Size, comparison: Comparison?) -> Text {
  setup = record.cell.setup
  cycle = record.cycles[index]
  Cycle { charge, discharge, .. } = cycle
  charge_rate = if charge is some(leg) { quality.charge_rate(leg, setup) } else { none }
  [
    "cycle={cycle.number}",
    "from={shown(cycle.start())}",
    "charge_c={fixed(charge_rate.map(rate => setup.c_rate(rate)), 3)}",
    "discharge_c={fixed(discharge.map(leg => setup.c_rate(leg.rate)), 3)}",
    "charge_mah_g={fixed(charge.map(leg => setup.per_gram(leg.amount)), 3)}",
    "discharge_mah_g={fixed(discharge.map(leg => setup.per_gram(leg.amount)), 3)}",
    "discharge_mah={fixed(discharge.map(leg => milliamp_hours(leg.amount)), 6)}",
    "efficiency_pct={fixed(quality.efficiency(record.cycles, index, setup), 3)}",
    "retention_pct={fixed(comparison?.retention(), 2)}",
    "baseline={shown(comparison?.baseline.number)}",
    "pulses={cycle.pulses}",
    "flaw={shown(quality.flaw_of(cycle, setup)?.name)}",
    "excluded={shown(record.excluded.reason_for(cycle.number))}",
  ].join(" ")
}

// Has a row for each baseline, in order of their numbers.
fn fade_rows(record: CellRecord) -> List<Text> {
  by_baseline = record.comparisons().group_by(each => each.baseline.number)
  by_baseline.keys().sorted().map(number => fade_row(by_baseline[number], record.cell.setup))
}

fn fade_row(series: [Comparison], setup: Setup) -> Text {
  latest = series.last() else panic("a baseline is in its own series")
  [
    "baseline={latest.baseline.number}",
    "charge_c={fixed(setup.c_rate(latest.baseline.charge_rate), 3)}",
    "discharge_c={fixed(setup.c_rate(latest.baseline.discharge_rate), 3)}",
    "cycles={series.size}",
    "baseline_mah_g={fixed(setup.per_gram(latest.baseline.capacity), 3)}",
    "latest={latest.cycle.number}",
    "latest_mah_g={fixed(setup.per_gram(latest.cycle.capacity), 3)}",
    "retention_pct={fixed(latest.retention(), 2)}",
    "loss_pct_per_cycle={fixed(latest.loss_per_cycle(), 4)}",
    end_of_life_words(series, setup),
    "low_run={fade.low_run(series, setup)}",
  ].join(" ")
}

fn cell_row(record: CellRecord) -> Text {
  CellRecord { name, cell, cycles, excluded } = record
  comparisons = fade.deciding(record.comparisons(), cell.setup)
  flaws = cycles.filter_map(cycle => quality.flaw_of(cycle, cell.setup))
  [
    "cell={name}",
    "group={cell.setup.group}",
    "channel={shown(cell.channel)}",
    "last_reading={shown(cell.last_read_at())}",
    "step={shown(cell.run?.step.kind.name)}",
    "cycle={shown(cycles.last()?.number)}",
    "flawed={flaws.count(flaw => flaw is not :unfinished)}",
    "retention_pct={fixed(comparisons.last()?.retention(), 2)}",
    end_of_life_words(comparisons, cell.setup),
    "baseline={shown(comparisons.last()?.baseline.number)}",
    "excluded={cycles.count(cycle => excluded.has(cycle.number))}",
  ].join(" ")
}

fn end_of_life_words(comparisons: [Comparison], setup: Setup) -> Text {
  worn = fade.end_of_life(comparisons, setup)
  "eol_cycle={shown(worn?.cycle.number)} eol_at={shown(worn?.cycle.at)}"
}

// Has a row for each cell of the group: first each set of peers, and then the cells whose cycle at
// that number is missing, flawed or excluded. It's empty if no number was given and no cell has a
// cycle to compare.
fn sister_rows(state: State, group: Name, requested: Int?) -> List<Text> {
  names = state.names_in(group)
  if names.is_empty() { fail Rejection.no_such_group }
  number = requested else default_cycle(state, names) else return []

  var measured = List<Sister>(), left_out = List<Text>()
  for name in names {
    match standing_at(CellRecord(state, name), number) {
      :measured(sister) => measured.push(sister)
      :left_out(details) => left_out.push("cell={name} set=- {details}")
    }
  }

  peer_rows(measured) + left_out
}

// A large group's cycles may not all fit in memory twice, so this reads one cell's at a time.
fn default_cycle(state: State, names: [Name]) -> Int? {
  sisters.best_cycle_to_compare(names.map(name => {
    record = CellRecord(state, name)
    record.cycles.filter_map(cycle => record.measure(cycle)?.number)
  }))
}

// Whether a cell can be compared with its sisters at some cycle.
type Standing = measured(Sister) | left_out(details: Text)

fn standing_at(record: CellRecord, number: Int) -> Standing {
  index = record.cycles.find_where(each => each.number == number)
    else return :left_out("cycle={number} flaw=no_such_cycle")
  comparisons = record.comparisons()
  details = cycle_row(record, index, comparisons.first_where(each => each.cycle.number == number))
  cycle = record.measure(record.cycles[index]) else return :left_out(details)
  :measured(Sister { name: record.name, setup: record.cell.setup, cycle, details })
}

fn peer_rows(measured: [Sister]) -> List<Text> {
  var lines = List<Text>()
  for index, peers in sisters.sort_into_peers(measured) {
    mean = peers.mean()
    deviation = peers.standard_deviation()
    for sister in peers.members {
      words = [
        "cell={sister.name}",
        "set={index + 1}",
        "peers={peers.members.size}",
        "mean_mah_g={fixed(mean, 3)}",
        "sd_mah_g={fixed(deviation, 3)}",
        "from_mean_pct={fixed(sister.percent_above(mean), 2)}",
        sister.details,
      ]
      lines.push(words.join(" "))
    }
  }

  lines
}

// A dash stands for a value that isn't known.
fn shown<T: Shown>(value: T?) -> Text {
  if value is some(known) { "{known}" } else { "-" }
}

fn fixed(value: F64?, places: Size) -> Text { shown(value.map(known => known.to_fixed(places))) }
