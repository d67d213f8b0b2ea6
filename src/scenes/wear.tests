// Retention and end of life, and the settings that decide them.
import server/scenarios
import ../samples { coin_cell }
import ./channel { Stage, cycles_of, full_charge, full_discharge, short_rest, start_cell }
import ./client { ask, column, expect_same_reports_after_restart, with_server }

with scenarios

test "a researcher sees how each rate has faded, and when the cell wore out" {
  with_server(() => {
    var a = start_cell("a", "group=nmc")
    _ = ask("CELL b {coin_cell}")
    a.run(cycles_of([100, 90]) + cycles_of([50], c_rate: 2))
    expect column(ask("CELLS"), "eol_cycle") == ["-", "-"]

    a.run(cycles_of([75]))
    expect column(ask("CYCLES a"), "retention_pct") == ["100.00", "90.00", "100.00", "75.00"]
    expect column(ask("CYCLES a 2"), "baseline") == ["1", "3", "1"]
    expect ask("FADE a") == """
      OK 2
      baseline=1 charge_c=1.000 discharge_c=1.000 cycles=3 baseline_mah_g=200.006 latest=4 latest_mah_g=150.006 retention_pct=75.00 loss_pct_per_cycle=8.3331 eol_cycle=4 eol_at=1970-01-01T06:23:01.400Z low_run=1
      baseline=3 charge_c=2.000 discharge_c=2.000 cycles=1 baseline_mah_g=100.011 latest=3 latest_mah_g=100.011 retention_pct=100.00 loss_pct_per_cycle=- eol_cycle=- eol_at=- low_run=0
      """
    expect ask("CELLS nmc") == """
      OK 1
      cell=a group=nmc channel=a last_reading=1970-01-01T06:28:01.500Z step=rest cycle=4 flawed=0 retention_pct=75.00 eol_cycle=4 eol_at=1970-01-01T06:23:01.400Z baseline=1 excluded=0
      """
  })
}

test "flawed cycles, excluded ones and other rates neither add to a low run nor break it" {
  with_server(() => {
    var a = start_cell("a", "eol_run=3")
    a.run(cycles_of([100, 79, 81, 79]))
    a.run(cycles_of([50], down_to: "3.7") + cycles_of([60], c_rate: 2) + cycles_of([78]))
    expect column(ask("CELLS"), "eol_cycle") == ["-"]
    expect column(ask("FADE a"), "baseline") == ["1", "6"]
    expect column(ask("FADE a"), "low_run") == ["2", "0"]

    a.run(cycles_of([77]))
    expect column(ask("CELLS\nFADE a"), "eol_cycle") == ["4", "4", "-"]
    expect column(ask("FADE a"), "low_run") == ["3", "0"]

    expect ask("EXCLUDE a 3 3 warm") == "OK"
    expect column(ask("CELLS\nFADE a"), "eol_cycle") == ["2", "2", "-"]
    expect column(ask("FADE a"), "low_run") == ["4", "0"]
  })
}

test "CELLS goes by the chosen rate, and FADE still shows every series" {
  with_server(() => {
    stages = [(100, 1), (60, 2), (95, 1), (45, 2)].flat_map(
      ((percent, c_rate)) => cycles_of([percent], c_rate)
    )
    start_cell("a").run(stages)
    at_first = ask("CELLS")
    expect at_first.contains(" retention_pct=75.00 eol_cycle=4 ")
    expect column(at_first, "baseline") == ["2"]
    series = ask("FADE a")
    expect column(series, "baseline") == ["1", "2"] and column(series, "eol_cycle") == ["-", "4"]

    for (rate, ending) in [
      ("1", "retention_pct=95.00 eol_cycle=- eol_at=- baseline=1 excluded=0"),
      ("0.95", "retention_pct=95.00 eol_cycle=- eol_at=- baseline=1 excluded=0"),
      ("0.949", "retention_pct=- eol_cycle=- eol_at=- baseline=- excluded=0"),
    ] {
      expect ask("SET a eol_c={rate}") == "OK"
      expect ask("CELLS").ends_with(ending)
      expect ask("FADE a") == series
    }

    expect ask("SET a eol_c=-\nCELLS") == "OK\n{at_first}"
  })
}

// ## Naming the baseline

test "a cell can be measured against its peak, stays so after a restart, and can go back" {
  with_server(() => {
    start_cell("a").run(cycles_of([70, 90, 100, 95, 78]))
    queries = "CELLS\nCYCLES a\nFADE a"
    at_first = ask(queries)
    expect ask("CELLS")
      .ends_with(" retention_pct=111.43 eol_cycle=- eol_at=- baseline=1 excluded=0")

    expect ask("SET a baseline_cycle=3") == "OK"
    expect column(ask("CYCLES a"), "retention_pct")
      == ["70.00", "90.00", "100.00", "95.00", "78.00"]
    expect column(ask("CYCLES a"), "baseline") == ["3", "3", "3", "3", "3"]
    expect ask("CELLS").contains(" retention_pct=78.00 eol_cycle=5 ")
    expect column(ask("CELLS"), "baseline") == ["3"]
    series = ask("FADE a")
    expect series.starts_with("OK 1\nbaseline=3 ") and series.ends_with(" low_run=1")
    expect series.contains(" cycles=5 baseline_mah_g=200.006 latest=5 ")
    expect series.contains(" loss_pct_per_cycle=10.9997 eol_cycle=5 ")

    expect_same_reports_after_restart()
    expect ask("SET a baseline_cycle=-") == "OK"
    expect ask(queries) == at_first
  })
}

test "a named cycle only becomes the baseline once it has ended" {
  with_server(() => {
    var a = start_cell("a", "baseline_cycle=3")
    a.run(cycles_of([70, 90]))
    unnamed = " retention_pct=128.57 eol_cycle=- eol_at=- baseline=1 excluded=0"
    expect ask("CELLS").ends_with(unnamed)

    a.run([Stage { milliamps: "2", seconds: 600 }])
    expect ask("CELLS").ends_with(" cycle=3 flawed=0{unnamed}")

    a.run([Stage { ..full_charge, seconds: 3_000 }, short_rest, full_discharge, short_rest])
    expect ask("CELLS")
      .ends_with(" retention_pct=100.00 eol_cycle=- eol_at=- baseline=3 excluded=0")
    expect ask("CYCLES a").lines()[1].contains(" retention_pct=70.00 baseline=3 ")
    expect ask("FADE a").ends_with(" loss_pct_per_cycle=- eol_cycle=- eol_at=- low_run=0")
  })
}

test "the cycles before a named baseline are no part of a low run" {
  with_server(() => {
    var a = start_cell("a", "baseline_cycle=3 eol_run=2")
    a.run(cycles_of([70, 75, 100, 79]))
    expect column(ask("CELLS"), "eol_cycle") == ["-"]
    expect column(ask("FADE a"), "low_run") == ["1"]

    a.run(cycles_of([77]))
    expect column(ask("CELLS\nFADE a"), "eol_cycle") == ["4", "4"]
    expect column(ask("FADE a"), "low_run") == ["2"]
  })
}

test "a formation cycle isn't measured against a named baseline" {
  with_server(() => {
    start_cell("a", "formation=1 baseline_cycle=3").run(cycles_of([60, 90, 100, 104]))
    expect column(ask("CYCLES a"), "retention_pct") == ["-", "90.00", "100.00", "104.00"]
    expect column(ask("CYCLES a"), "baseline") == ["-", "3", "3", "3"]
    expect column(ask("FADE a"), "cycles") == ["3"]
  })
}

test "other rates keep their own baselines, and FADE is in order of the baselines' numbers" {
  with_server(() => {
    stages = [(70, 1), (60, 2), (100, 1), (45, 2), (40, 4)].flat_map(
      ((percent, c_rate)) => cycles_of([percent], c_rate)
    )
    start_cell("a", "baseline_cycle=3").run(stages)
    expect column(ask("CYCLES a"), "baseline") == ["3", "2", "3", "2", "5"]
    expect column(ask("FADE a"), "baseline") == ["2", "3", "5"]
    expect column(ask("FADE a"), "eol_cycle") == ["4", "-", "-"]
  })
}

test "while the named cycle is excluded, answers are as if none were named" {
  with_server(() => {
    start_cell("a").run(cycles_of([70, 100, 78]))
    queries = "CELLS\nCYCLES a\nFADE a\nSISTERS a"
    expect ask("EXCLUDE a 2 2 warm") == "OK"
    unnamed = ask(queries)
    expect ask("SET a baseline_cycle=2") == "OK"
    expect ask(queries) == unnamed

    expect ask("INCLUDE a 2 2") == "OK"
    expect column(ask("CYCLES a"), "baseline") == ["2", "2", "2"]
    expect column(ask("CELLS"), "eol_cycle") == ["3"]
  })
}
