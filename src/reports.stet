// Answers queries. Each row of an answer is a line of key=value words.
import ./protocol { Query }
import ./setup { Setup }
import ./state { State }
import ./steps { Step }
import ./units { Name, milliamp_hours }

pub fn rows(state: State, query: Query) -> List<Text> {
  match query {
    :setup(cell) => [state.cell(cell).setup.words().join(" ")]
    :steps(cell) => step_rows(state, cell)
  }
}

fn step_rows(state: State, name: Name) -> List<Text> {
  cell = state.cell(name)
  var steps = state.steps.all().under(name).values()
  if cell.run is some(run) { steps.push(run.step) }
  steps.map(step => step_row(step, cell.setup))
}

fn step_row(step: Step, setup: Setup) -> Text {
  [
    "step={step.kind.name}",
    "from={step.start}",
    "to={step.last.at}",
    "mah={milliamp_hours(step.flow).to_fixed(6)}",
    "rate_c={setup.c_rate(step.rate).to_fixed(3)}",
    "end_v={F64(step.last.voltage).to_fixed(3)}",
  ].join(" ")
}
