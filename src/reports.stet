// Answers queries. Each row of an answer is a line of key=value words.
import ./cycles { Cycle }
import ./protocol { Query }
import ./quality
import ./setup { Setup }
import ./state { State }
import ./steps { Step }
import ./units { Name, milliamp_hours }

pub fn rows(state: State, query: Query) -> List<Text> {
  match query {
    :setup(cell) => [state.cell(cell).setup.words().join(" ")]
    :steps(cell) => step_rows(state, cell)
    :cycles(cell, first) => cycle_rows(state, cell, first)
  }
}

fn step_rows(state: State, name: Name) -> List<Text> {
  cell = state.cell(name)
  var steps = state.steps.all().under(name).values()
  if cell.run is some(run) { steps.push(run.step) }
  steps.map(step => step_row(step, cell.setup))
}

fn step_row(step: Step, setup: Setup) -> Text {
  [
    "step={step.kind.name}",
    "from={step.start}",
    "to={step.last.at}",
    "mah={milliamp_hours(step.flow).to_fixed(6)}",
    "rate_c={setup.c_rate(step.rate).to_fixed(3)}",
    "end_v={F64(step.last.voltage).to_fixed(3)}",
  ].join(" ")
}

fn cycle_rows(state: State, name: Name, first: Int) -> List<Text> {
  setup = state.cell(name).setup
  cycles = state.cycles(name).filter(cycle => cycle.number >= first)
  cycles.map(cycle => cycle_row(cycle, setup))
}

fn cycle_row(cycle: Cycle, setup: Setup) -> Text {
  Cycle { charge, discharge, .. } = cycle
  [
    "cycle={cycle.number}",
    "from={shown(charge?.start else discharge?.start)}",
    "charge_c={fixed(charge.map(leg => setup.c_rate(leg.rate)), 3)}",
    "discharge_c={fixed(discharge.map(leg => setup.c_rate(leg.rate)), 3)}",
    "charge_mah_g={fixed(charge.map(leg => setup.per_gram(leg.amount)), 3)}",
    "discharge_mah_g={fixed(discharge.map(leg => setup.per_gram(leg.amount)), 3)}",
    "discharge_mah={fixed(discharge.map(leg => milliamp_hours(leg.amount)), 6)}",
    "efficiency_pct={fixed(quality.efficiency(cycle, setup), 3)}",
    "pulses={cycle.pulses}",
    "flaw={shown(quality.flaw_of(cycle, setup)?.name)}",
  ].join(" ")
}

// A dash stands for a value that isn't known.
fn shown<T: Shown>(value: T?) -> Text {
  if value is some(known) { "{known}" } else { "-" }
}

fn fixed(value: F64?, places: Size) -> Text { shown(value.map(known => known.to_fixed(places))) }
