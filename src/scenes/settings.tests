// Registering a cell, and correcting its settings.
import tasks
import server/scenarios
import ../samples { coin_base, coin_cell }
import ./channel { cycles_of, start_cell }
import ./client { ask, column, cut_power_and_restart, send, with_server }

with scenarios

test "a cell is only registered once its hold and its longest silence are stated" {
  with_server(() => {
    expect ask("CELL a {coin_base}") == "ERR missing hold_c"
    expect ask("CELL a {coin_base} gap_s=45") == "ERR missing hold_c"
    expect ask("CELL a {coin_base} hold_c=-") == "ERR missing gap_s"
    expect ask("CELL a mass_mg=10") == "ERR missing nominal_mah_g"
    expect ask("SETUP a") == "ERR no_such_cell"

    for line in ["CELL a {coin_base} hold_c=- gap_s=45", "SET a eol_pct=70"] {
      expect ask(line) == "OK"
      expect column(ask("SETUP a"), "hold_c") == ["-"]
      expect column(ask("SETUP a"), "rest_c") == ["0.005"]
      expect column(ask("SETUP a"), "gap_s") == ["45"]
    }
  })
}

test "when two researchers take one name at once, only one gets it" {
  with_server(() => {
    replies = simulate(only: [], () => tasks.map_index(2, i => send("r{i}", "CELL a {coin_cell}")))
    expect replies.sorted() == ["ERR exists", "OK"]
  })
}

test "a cell's setup can be corrected, and survives a power failure" {
  with_server(() => {
    expect ask("CELL a {coin_cell}") == "OK"
    expect ask("SET a mass_mg=10.5 group=nmc") == "OK"
    expect ask("SET a mass_mg=99 lower_v=5") == "ERR invalid lower_v"

    cut_power_and_restart()
    expect ask("SETUP a").starts_with("OK 1\ngroup=nmc mass_mg=10.5 nominal_mah_g=200 ")
  })
}

test "correcting a cell's setup judges its cycles again" {
  with_server(() => {
    var a = start_cell("a")
    _ = ask("SET a lower_v=2.5")
    a.run(cycles_of([100, 95]))
    expect column(ask("CYCLES a"), "flaw") == ["cut_short", "cut_short"]

    _ = ask("SET a lower_v=3 mass_mg=20")
    expect column(ask("CYCLES a"), "flaw") == ["-", "-"]
    expect column(ask("CYCLES a"), "efficiency_pct") == ["100.001", "100.000"]
    expect column(ask("CYCLES a"), "discharge_mah_g") == ["100.003", "95.003"]
  })
}

test "a baseline cycle is refused unless it's a whole number after formation" {
  with_server(() => {
    refusal = "ERR invalid baseline_cycle"
    _ = start_cell("a", "formation=2")
    for value in ["0", "2", "2.5", "x", "1000001"] {
      expect ask("SET a baseline_cycle={value}") == refusal
    }

    expect ask("SETUP a").ends_with(" formation=2 eol_run=1 eol_c=- baseline_cycle=-")
    expect ask("SET a baseline_cycle=3") == "OK"
    expect ask("SET a formation=3") == refusal
    expect ask("SETUP a").ends_with(" formation=2 eol_run=1 eol_c=- baseline_cycle=3")
    expect ask("SET a formation=3 baseline_cycle=4") == "OK"
    expect ask("SETUP a").ends_with(" formation=3 eol_run=1 eol_c=- baseline_cycle=4")

    expect ask("CELL b {coin_cell} baseline_cycle=1 formation=1") == refusal
    expect ask("SETUP b") == "ERR no_such_cell"
  })
}

test "two researchers at once can't leave the baseline cycle within formation" {
  with_server(() => {
    _ = start_cell("a")
    lines = ["SET a baseline_cycle=3", "SET a formation=3"]
    replies = simulate(only: [], () => tasks.map(lines, line => send(line, line)))
    expect replies.sorted() == ["ERR invalid baseline_cycle", "OK"]

    (formation, named) = if replies[0] == "OK" { ("0", "3") } else { ("3", "-") }
    expect ask("SETUP a")
      .ends_with(" formation={formation} eol_run=1 eol_c=- baseline_cycle={named}")
  })
}
