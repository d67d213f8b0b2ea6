// Answers queries. Each row of an answer is a line of key=value words.
import ./protocol { Query }
import ./state { State }

pub fn rows(state: State, query: Query) -> List<Text> {
  match query {
    :setup(cell) => [state.cell(cell).setup.words().join(" ")]
  }
}
