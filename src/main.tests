// These tests run the real main on a simulated network, disk and clock.
import tasks
import server/scenarios { write_bytes }
import ./samples { coin_cell }
import ./scenes/channel {
  Channel, Stage, cycles_of, full_charge, full_discharge, short_rest, start_cell,
}
import ./scenes/client {
  ask, column, cut_power_and_restart, cycle_row, expect_same_reports_after_restart, send,
  with_server,
}

with scenarios

test "a mistake gets an error, and the connection stays open" {
  with_server(() => {
    expect ask("SETUP") == "ERR usage SETUP cell"
    expect ask("SETUP a") == "ERR no_such_cell"
    expect ask("CELL a/b {coin_cell}") == "ERR invalid name"
    expect ask("CELL a") == "ERR missing mass_mg"
  })
}

test "a line that isn't a command closes the connection, and the lines after it aren't run" {
  with_server(() => {
    reply = write_bytes("stranger", "HELLO\nCELL a {coin_cell}\n", 1s)
    expect reply.bytes() == "ERR unknown_command\n"
    expect reply.is_closed()
    expect ask("SETUP a") == "ERR no_such_cell"
    expect send("rambler", "CELL {"a".repeat(2_000)}") == "ERR too_long"
  })
}

test "a researcher sees how each rate has faded, and when the cell wore out" {
  with_server(() => {
    var a = start_cell("a", "group=nmc")
    _ = ask("CELL b {coin_cell}")
    a.run(cycles_of([100, 90]) + cycles_of([50], c_rate: 2))
    expect column(ask("CELLS"), "eol_cycle") == ["-", "-"]

    a.run(cycles_of([75]))
    expect column(ask("CYCLES a"), "retention_pct") == ["100.00", "90.00", "100.00", "75.00"]
    expect column(ask("CYCLES a 2"), "baseline") == ["1", "3", "1"]
    expect ask("FADE a") == """
      OK 2
      baseline=1 charge_c=1.000 discharge_c=1.000 cycles=3 baseline_mah_g=200.006 latest=4 latest_mah_g=150.006 retention_pct=75.00 loss_pct_per_cycle=8.3331 eol_cycle=4 eol_at=1970-01-01T06:23:01.400Z low_run=1
      baseline=3 charge_c=2.000 discharge_c=2.000 cycles=1 baseline_mah_g=100.011 latest=3 latest_mah_g=100.011 retention_pct=100.00 loss_pct_per_cycle=- eol_cycle=- eol_at=- low_run=0
      """
    expect ask("CELLS nmc") == """
      OK 1
      cell=a group=nmc channel=a last_reading=1970-01-01T06:28:01.500Z step=rest cycle=4 flawed=0 retention_pct=75.00 eol_cycle=4 eol_at=1970-01-01T06:23:01.400Z baseline=1 excluded=0
      """
  })
}

test "sisters are compared at the latest cycle that most have finished" {
  with_server(() => {
    var channels = ["a", "b", "c", "d"].map(name => start_cell(name, "group=nmc"))
    expect ask("SISTERS lfp") == "ERR no_such_group"
    expect ask("SISTERS nmc") == "OK 0"

    _ = ask("SET c lower_v=2.5")
    channels[0].run(cycles_of([100, 100, 100]))
    channels[1].run(cycles_of([100, 90]))
    channels[2].run(cycles_of([50, 50]))
    report = ask("SISTERS nmc")
    expect column(report, "cycle") == ["2", "2", "2", "2"]
    expect column(report, "flaw") == ["-", "-", "cut_short", "no_such_cycle"]
    expect column(report, "mean_mah_g") == ["190.006", "190.006"]
    expect column(report, "from_mean_pct") == ["5.26", "-5.26"]
    expect column(report, "retention_pct") == ["100.00", "90.00", "-"]
    expect column(ask("SISTERS nmc 1"), "sd_mah_g") == ["0.000", "0.000"]
  })
}

test "sisters that ran at different rates each get a mean of their own" {
  with_server(() => {
    for (name, percent, c_rate) in [("a", 100, 1), ("b", 50, 2), ("c", 90, 1), ("d", 40, 2)] {
      start_cell(name, "group=nmc").run(cycles_of([percent], c_rate))
    }

    // This one ran like a and c, but isn't their sister.
    start_cell("other", "group=nmc2").run(cycles_of([50]))

    report = ask("SISTERS nmc")
    expect column(report, "cell") == ["a", "c", "b", "d"]
    expect column(report, "set") == ["1", "1", "2", "2"]
    expect column(report, "peers") == ["2", "2", "2", "2"]
    expect column(report, "discharge_mah_g") == ["200.006", "180.006", "100.011", "80.011"]
    expect column(report, "mean_mah_g") == ["190.006", "190.006", "90.011", "90.011"]
  })
}

test "an interrupted discharge shows no wear in any report" {
  with_server(() => {
    var a = start_cell("a")
    a.run(cycles_of([100]))

    // The cell is taken off and put back, halfway through a discharge of half the capacity.
    _ = ask("UNMOUNT a 10800\nMOUNT a {a.name} 10800")
    a.run(cycles_of([50]))

    expect column(ask("CYCLES a"), "flaw") == ["-", "gap"]
    expect column(ask("CYCLES a"), "retention_pct") == ["100.00", "-"]
    expect ask("CELLS")
      .ends_with("cycle=2 flawed=1 retention_pct=100.00 eol_cycle=- eol_at=- baseline=1 excluded=0")
    expect column(ask("FADE a"), "eol_cycle") == ["-"]
    expect column(ask("SISTERS a"), "cycle") == ["1"]
    expect column(ask("SISTERS a 2"), "set") == ["-"]
  })
}

test "a charge that's stopped before its stated hold shows no wear" {
  with_server(() => {
    hold = Stage { milliamps: "0.1", seconds: 600, to: "4.3" }
    stopped = Stage { ..full_charge, seconds: 2_700 }
    given_back = Stage { ..full_discharge, seconds: 2_700 }
    stages = [full_charge, hold, full_discharge, stopped, given_back, short_rest]
    start_cell("a", hold_c: "0.06", gap_s: 45).run(stages)

    expect column(ask("CYCLES a"), "flaw") == ["-", "undercharged"]
    expect column(ask("CELLS"), "eol_cycle") == ["-"]
  })
}

test "a discharge with a longer silence than was stated isn't a baseline" {
  with_server(() => {
    half = Stage { milliamps: "-4", seconds: 900 }
    silence = Stage { milliamps: "0", seconds: 840, is_logged: false }
    whole = Stage { ..half, seconds: 1_800, to: "3" }
    stages = [full_charge, half, silence, Stage { ..half, to: "3" }, full_charge, whole, short_rest]
    start_cell("a", gap_s: 45).run(stages)

    expect column(ask("CYCLES a"), "flaw") == ["gap", "-"]
    expect column(ask("CYCLES a"), "retention_pct") == ["-", "100.00"]
    expect column(ask("CELLS"), "eol_cycle") == ["-"]
  })
}

test "a pause adds no cycle while its channel reads up to 0.005C" {
  with_server(() => {
    offset = each("0.006", "0.010", "0.011")
    half = Stage { milliamps: "-2", seconds: 1_800 }
    pause = Stage { milliamps: offset, seconds: 600 }
    stages = [full_charge, half, pause, Stage { ..half, to: "3" }, short_rest]
    start_cell("a", gap_s: 45).run(stages)

    report = ask("CYCLES a")
    if offset == "0.011" {
      expect column(report, "cycle") == ["1", "2"]
    } else {
      expect column(report, "discharge_mah_g") == ["200.011"]
      expect column(report, "flaw") == ["paused"]
    }
  })
}

test "a cycle has no efficiency if it only seemed to end empty, or to begin so" {
  with_server(() => {
    // The channel stops because a pulse reaches the limit, or a voltage lead falls off.
    ending = each("-20 3", "-2 0")
    var a = start_cell("a")
    a.send(a.log(cycles_of([50])).replace("-2 3,", "{ending},"))
    a.run(cycles_of([100, 100]))

    expect column(ask("CYCLES a"), "efficiency_pct") == ["-", "-", "100.000"]
    expect column(ask("CYCLES a 2"), "efficiency_pct") == ["-", "100.000"]
    expect column(ask("SISTERS a 2"), "efficiency_pct") == ["-"]
    expect column(ask("SISTERS a 3"), "efficiency_pct") == ["100.000"]
  })
}

test "lines that arrive together are answered in order, and a bad reading doesn't spoil the rest" {
  with_server(() => {
    _ = ask("CELL a {coin_cell}\nMOUNT a ch1 0")
    replies = send(
      "ch1",
      """
        READING ch1 0 2 3.5
        READING ch1 1
        READING ch1 0 9 3.5
        READING ch1 900 2 3.6
        UNMOUNT a 901
        READING ch1 902 2 3.6
        """,
    )
    expect replies == """
      OK
      ERR usage READING channel time milliamps volts
      ERR old
      OK
      OK 1970-01-01T00:15:01.000Z
      ERR vacant
      """
    expect column(ask("CYCLES a"), "charge_mah_g") == ["50.000"]
  })
}

test "with TOKENS set, nothing can be read or changed without one" {
  token = "0123456789abcdef0123456789abcdef"
  scenarios.run(main, settings: ["--listen", "127.0.0.1:8090", "TOKENS=lab:{token}"], () => {
    first_line = each("CELLS", "AUTH", "AUTH ", "AUTH lab", "READING ch1 0 2 3.5")
    reply = write_bytes("stranger", "{first_line}\nCELL a {coin_cell}\n", 1s)
    expect reply.bytes() == "ERR denied\n" and reply.is_closed()
    expect ask("AUTH {token}\nCELLS") == "OK\nOK 0"
  })
}

test "with an empty or malformed TOKENS, the server exits before it listens" {
  scenarios.run(main, autostart: false, () => {
    tokens = each("", " ", ",", "lab", "lab:")
    server = scenarios.start_command("TOKENS='{tokens}' --listen 127.0.0.1:8090")
    expect server.wait_for_exit(10s) == 2
    expect server.stderr().contains("TOKENS") and server.stdout() == ""
  })
}

test "a cold cycle can be left out, stays so after a restart, and can be taken back" {
  with_server(() => {
    start_cell("a").run(cycles_of([100, 99, 78, 98]))
    queries = "CELLS\nCYCLES a\nFADE a"
    at_first = ask(queries)
    expect column(ask("CELLS"), "eol_cycle") == ["3"]

    expect ask("EXCLUDE a 3 3 cold") == "OK"
    ending = "flawed=0 retention_pct=98.00 eol_cycle=- eol_at=- baseline=1 excluded=1"
    expect ask("CELLS").ends_with(ending)
    row = Text(ask("CYCLES a 3").lines()[1])
    expect column(row, "discharge_mah_g") == ["156.006"]
    expect row.ends_with("retention_pct=- baseline=- pulses=0 flaw=- excluded=cold")
    expect column(ask(queries), "efficiency_pct") == column(at_first, "efficiency_pct")

    expect_same_reports_after_restart()
    expect ask("INCLUDE a 1 4") == "OK"
    expect ask(queries) == at_first
  })
}

test "when a baseline is excluded, the next cycle takes its place" {
  with_server(() => {
    start_cell("a").run(cycles_of([110, 100, 87]))
    expect ask("CELLS").contains(" retention_pct=79.09 eol_cycle=3 ")
    expect column(ask("CELLS"), "baseline") == ["1"]

    expect ask("EXCLUDE a 1 1 warm") == "OK"
    expect ask("CELLS").contains(" retention_pct=87.00 eol_cycle=- ")
    expect column(ask("CELLS"), "baseline") == ["2"]
  })
}

test "an excluded cycle is in no set of sisters, and doesn't choose their cycle" {
  with_server(() => {
    for (name, second) in [("a", 98), ("b", 96), ("c", 70)] {
      start_cell(name, "group=g").run(cycles_of([100, second]))
    }

    expect ask("EXCLUDE c 2 2 loose_clip") == "OK"
    report = ask("SISTERS g 2")
    expect column(report, "cell") == ["a", "b", "c"]
    expect column(report, "set") == ["1", "1", "-"]
    expect report.count(" peers=2 mean_mah_g=194.006 ") == 2
    expect report.ends_with(" flaw=- excluded=loose_clip")

    expect column(ask("SISTERS g"), "cycle") == ["1", "1", "1"]
    expect column(ask("SISTERS g"), "peers") == ["3", "3", "3"]
    expect ask("SISTERS g 3").ends_with("\ncell=c set=- cycle=3 flaw=no_such_cycle")
  })
}

test "an unfinished cycle stays excluded through later readings, a move and a SET" {
  with_server(() => {
    var a = start_cell("a")
    a.run(cycles_of([100]) + [Stage { milliamps: "2", seconds: 600 }])
    expect ask("EXCLUDE a 2 2 door") == "OK"
    expect ask("CYCLES a").ends_with(" flaw=unfinished excluded=door")

    a.run(cycles_of([70]))
    expect ask("SET a eol_pct=81\nMOUNT a other {a.now}").starts_with("OK\nOK")
    Channel { name: "other", now: a.now }.run([short_rest] + cycles_of([99]))
    expect column(ask("CYCLES a"), "flaw") == ["-", "-", "-"]
    expect column(ask("CYCLES a"), "excluded") == ["-", "door", "-"]
    expect ask("CELLS").contains(" retention_pct=99.00 eol_cycle=- ")
  })
}

test "a flawed cycle can be excluded, even cycle 0, and is still counted as flawed" {
  with_server(() => {
    start_cell("a").run([full_discharge] + cycles_of([100, 99]))
    expect ask("EXCLUDE a 0 2 cold\nEXCLUDE a 0 0 door\nINCLUDE a 1 1") == "OK\nOK\nOK"
    expect column(ask("CYCLES a"), "flaw") == ["undercharged", "-", "-"]
    expect column(ask("CYCLES a"), "excluded") == ["door", "-", "cold"]
    expect column(ask("CELLS"), "flawed") == ["1"]
    expect column(ask("CELLS"), "excluded") == ["2"]
  })
}

test "an incident excludes whichever cycles each sister was running, even for an instant" {
  with_server(() => {
    _ = start_cell("c", "group=h")
    start_cell("a", "group=h").run(cycles_of([100, 100, 100]))
    var b = start_cell("b", "group=h")
    b.now += 4_000s
    b.run(cycles_of([100, 100, 100]))
    start_cell("other").run(cycles_of([100, 100]))

    expect ask("INCIDENT h 8000 12000 cold")
      == "OK 3\ncell=a first=2 last=2\ncell=b first=1 last=2\ncell=c first=- last=-"
    expect ask("INCIDENT h 7500.201 7800.399 door")
      == "OK 3\ncell=a first=- last=-\ncell=b first=1 last=1\ncell=c first=- last=-"
    expect column(ask("CYCLES a"), "excluded") == ["-", "cold", "-"]
    expect column(ask("CYCLES b"), "excluded") == ["door", "cold", "-"]

    expect ask("INCIDENT h 7500.2 7500.2 door")
      == "OK 3\ncell=a first=1 last=1\ncell=b first=1 last=1\ncell=c first=- last=-"
    expect ask("INCIDENT h 7800.4 7800.4 door")
      == "OK 3\ncell=a first=2 last=2\ncell=b first=1 last=1\ncell=c first=- last=-"
    expect column(ask("CELLS"), "excluded") == ["2", "2", "0", "0"]
  })
}

test "an incident only reaches a backlog's cycles if it's repeated" {
  with_server(() => {
    var a = start_cell("a")
    a.run([full_discharge, full_charge, short_rest])

    // Cycle 0 has no charge, and cycle 1 has no discharge yet.
    expect ask("INCIDENT a 7200.101 20000 cold") == "OK 1\ncell=a first=- last=-"
    expect ask("INCIDENT a 0 20000 cold") == "OK 1\ncell=a first=0 last=1"

    a.run([full_discharge, short_rest] + cycles_of([70]))
    expect column(ask("CYCLES a"), "excluded") == ["cold", "cold", "-"]
    expect ask("INCIDENT a 0 20000 cold") == "OK 1\ncell=a first=0 last=2"
  })
}

test "whatever fails, an incident is saved for every sister or none, and a confirmed one is kept" {
  with_server(() => {
    for name in ["a", "b", "c"] { start_cell(name, "group=g").run(cycles_of([5])) }
    reply = simulate(() => send("first", "INCIDENT g 0 100 cold"))

    cut_power_and_restart()
    counts = column(ask("CELLS"), "excluded")
    expect counts == ["1", "1", "1"] or (counts == ["0", "0", "0"] and not reply.starts_with("OK"))
  })
}

test "researchers who exclude at once lose none of each other's changes, and see no half incident" {
  with_server(() => {
    for name in ["a", "b"] { start_cell(name, "group=g").run(cycles_of([5, 5, 5])) }
    expect ask("EXCLUDE a 3 3 warm") == "OK"
    lines = ["SISTERS g 1", "INCIDENT g 0 100 cold", "EXCLUDE a 2 2 door", "INCLUDE a 3 3"]
    replies = simulate(only: [], () => tasks.map(lines, line => send(line, line)))

    expect column(replies[0], "excluded") is ["-", "-"] | ["cold", "cold"]
    expect replies[1..] == ["OK 2\ncell=a first=1 last=1\ncell=b first=1 last=1", "OK", "OK"]
    expect column(ask("CYCLES a"), "excluded") == ["cold", "door", "-"]
  })
}

test "flawed cycles, excluded ones and other rates neither add to a low run nor break it" {
  with_server(() => {
    var a = start_cell("a", "eol_run=3")
    a.run(cycles_of([100, 79, 81, 79]))
    a.run(cycles_of([50], down_to: "3.7") + cycles_of([60], c_rate: 2) + cycles_of([78]))
    expect column(ask("CELLS"), "eol_cycle") == ["-"]
    expect column(ask("FADE a"), "baseline") == ["1", "6"]
    expect column(ask("FADE a"), "low_run") == ["2", "0"]

    a.run(cycles_of([77]))
    expect column(ask("CELLS\nFADE a"), "eol_cycle") == ["4", "4", "-"]
    expect column(ask("FADE a"), "low_run") == ["3", "0"]

    expect ask("EXCLUDE a 3 3 warm") == "OK"
    expect column(ask("CELLS\nFADE a"), "eol_cycle") == ["2", "2", "-"]
    expect column(ask("FADE a"), "low_run") == ["4", "0"]
  })
}

test "CELLS goes by the chosen rate, and FADE still shows every series" {
  with_server(() => {
    stages = [(100, 1), (60, 2), (95, 1), (45, 2)].flat_map(
      ((percent, c_rate)) => cycles_of([percent], c_rate)
    )
    start_cell("a").run(stages)
    at_first = ask("CELLS")
    expect at_first.contains(" retention_pct=75.00 eol_cycle=4 ")
    expect column(at_first, "baseline") == ["2"]
    series = ask("FADE a")
    expect column(series, "baseline") == ["1", "2"] and column(series, "eol_cycle") == ["-", "4"]

    for (rate, ending) in [
      ("1", "retention_pct=95.00 eol_cycle=- eol_at=- baseline=1 excluded=0"),
      ("0.95", "retention_pct=95.00 eol_cycle=- eol_at=- baseline=1 excluded=0"),
      ("0.949", "retention_pct=- eol_cycle=- eol_at=- baseline=- excluded=0"),
    ] {
      expect ask("SET a eol_c={rate}") == "OK"
      expect ask("CELLS").ends_with(ending)
      expect ask("FADE a") == series
    }

    expect ask("SET a eol_c=-\nCELLS") == "OK\n{at_first}"
  })
}

test "a mistaken choice of what counts is refused, and changes nothing" {
  with_server(() => {
    start_cell("a").run(cycles_of([100, 99]))
    for (line, reply) in [
      ("EXCLUDE a 1 3 x", "ERR no_such_cycle"),
      ("EXCLUDE a 0 1 x", "ERR no_such_cycle"),
      ("INCLUDE a 3 3", "ERR no_such_cycle"),
      ("EXCLUDE a 2 1 x", "ERR invalid cycle"),
      ("EXCLUDE a 1 1 -", "ERR invalid reason"),
      ("EXCLUDE nope 1 1 x", "ERR no_such_cell"),
      ("EXCLUDE a 1 1", "ERR usage EXCLUDE cell first last reason"),
      ("INCIDENT a 9 8 x", "ERR invalid time"),
      ("INCIDENT nope 8 9 x", "ERR no_such_group"),
      ("SET a eol_run=0", "ERR invalid eol_run"),
      ("SET a eol_run=101", "ERR invalid eol_run"),
      ("SET a eol_c=0", "ERR invalid eol_c"),
    ] {
      expect ask(line) == reply
    }

    expect ask("CELLS").ends_with(" excluded=0")
    expect ask("SETUP a").ends_with(" formation=0 eol_run=1 eol_c=- baseline_cycle=-")
  })
}

test "a cell can be measured against its peak, stays so after a restart, and can go back" {
  with_server(() => {
    start_cell("a").run(cycles_of([70, 90, 100, 95, 78]))
    queries = "CELLS\nCYCLES a\nFADE a"
    at_first = ask(queries)
    expect ask("CELLS")
      .ends_with(" retention_pct=111.43 eol_cycle=- eol_at=- baseline=1 excluded=0")

    expect ask("SET a baseline_cycle=3") == "OK"
    expect column(ask("CYCLES a"), "retention_pct")
      == ["70.00", "90.00", "100.00", "95.00", "78.00"]
    expect column(ask("CYCLES a"), "baseline") == ["3", "3", "3", "3", "3"]
    expect ask("CELLS").contains(" retention_pct=78.00 eol_cycle=5 ")
    expect column(ask("CELLS"), "baseline") == ["3"]
    series = ask("FADE a")
    expect series.starts_with("OK 1\nbaseline=3 ") and series.ends_with(" low_run=1")
    expect series.contains(" cycles=5 baseline_mah_g=200.006 latest=5 ")
    expect series.contains(" loss_pct_per_cycle=10.9997 eol_cycle=5 ")

    expect_same_reports_after_restart()
    expect ask("SET a baseline_cycle=-") == "OK"
    expect ask(queries) == at_first
  })
}

test "a named cycle only becomes the baseline once it has ended" {
  with_server(() => {
    var a = start_cell("a", "baseline_cycle=3")
    a.run(cycles_of([70, 90]))
    unnamed = " retention_pct=128.57 eol_cycle=- eol_at=- baseline=1 excluded=0"
    expect ask("CELLS").ends_with(unnamed)

    a.run([Stage { milliamps: "2", seconds: 600 }])
    expect ask("CELLS").ends_with(" cycle=3 flawed=0{unnamed}")

    a.run([Stage { ..full_charge, seconds: 3_000 }, short_rest, full_discharge, short_rest])
    expect ask("CELLS")
      .ends_with(" retention_pct=100.00 eol_cycle=- eol_at=- baseline=3 excluded=0")
    expect ask("CYCLES a").lines()[1].contains(" retention_pct=70.00 baseline=3 ")
    expect ask("FADE a").ends_with(" loss_pct_per_cycle=- eol_cycle=- eol_at=- low_run=0")
  })
}

test "the cycles before a named baseline are no part of a low run" {
  with_server(() => {
    var a = start_cell("a", "baseline_cycle=3 eol_run=2")
    a.run(cycles_of([70, 75, 100, 79]))
    expect column(ask("CELLS"), "eol_cycle") == ["-"]
    expect column(ask("FADE a"), "low_run") == ["1"]

    a.run(cycles_of([77]))
    expect column(ask("CELLS\nFADE a"), "eol_cycle") == ["4", "4"]
    expect column(ask("FADE a"), "low_run") == ["2"]
  })
}

test "a formation cycle isn't measured against a named baseline" {
  with_server(() => {
    start_cell("a", "formation=1 baseline_cycle=3").run(cycles_of([60, 90, 100, 104]))
    expect column(ask("CYCLES a"), "retention_pct") == ["-", "90.00", "100.00", "104.00"]
    expect column(ask("CYCLES a"), "baseline") == ["-", "3", "3", "3"]
    expect column(ask("FADE a"), "cycles") == ["3"]
  })
}

test "sisters with different baselines are still peers" {
  with_server(() => {
    start_cell("a", "group=g baseline_cycle=2").run(cycles_of([80, 100]))
    start_cell("b", "group=g").run(cycles_of([80, 100]))
    report = ask("SISTERS g 1")
    expect report.count(" peers=2 mean_mah_g=160.006 ") == 2
    expect column(report, "cell") == ["a", "b"]
    expect column(report, "retention_pct") == ["80.00", "100.00"]
    expect column(report, "baseline") == ["2", "1"]
  })
}

test "other rates keep their own baselines, and FADE is in order of the baselines' numbers" {
  with_server(() => {
    stages = [(70, 1), (60, 2), (100, 1), (45, 2), (40, 4)].flat_map(
      ((percent, c_rate)) => cycles_of([percent], c_rate)
    )
    start_cell("a", "baseline_cycle=3").run(stages)
    expect column(ask("CYCLES a"), "baseline") == ["3", "2", "3", "2", "5"]
    expect column(ask("FADE a"), "baseline") == ["2", "3", "5"]
    expect column(ask("FADE a"), "eol_cycle") == ["4", "-", "-"]
  })
}

test "while the named cycle is excluded, answers are as if none were named" {
  with_server(() => {
    start_cell("a").run(cycles_of([70, 100, 78]))
    queries = "CELLS\nCYCLES a\nFADE a\nSISTERS a"
    expect ask("EXCLUDE a 2 2 warm") == "OK"
    unnamed = ask(queries)
    expect ask("SET a baseline_cycle=2") == "OK"
    expect ask(queries) == unnamed

    expect ask("INCLUDE a 2 2") == "OK"
    expect column(ask("CYCLES a"), "baseline") == ["2", "2", "2"]
    expect column(ask("CELLS"), "eol_cycle") == ["3"]
  })
}

const stray_ending = """
  0 2 3.4, 3600 2 4.3, 3601 -2 4.2, 7201 -2 3,
  7202 2 3.4, 10802 2 4.3, 10803 -2 4.2, 12603 -2 3.7, 12604 -0.5 2.95, 12605 0 3.7
  """

test "a stray reading doesn't finish an interrupted discharge" {
  with_server(() => {
    start_cell("a").send(stray_ending)
    expect column(cycle_row(2), "discharge_mah_g") == ["100.069"]
    expect cycle_row(2)
      .contains(" efficiency_pct=- retention_pct=- baseline=- pulses=0 flaw=cut_short ")
    expect ask("CELLS").contains(" flawed=1 retention_pct=100.00 eol_cycle=- ")
    expect_same_reports_after_restart()
  })
}

test "a stray reading doesn't spoil a discharge that had reached the limit, even a corrected one" {
  with_server(() => {
    if each(false, true) {
      start_cell("a").send(stray_ending)
      expect ask("SET a lower_v=3.3 margin_v=0.4") == "OK"
    } else {
      start_cell("a").send(stray_ending.replace("12603 -2 3.7", "12603 -2 3"))
    }

    expect cycle_row(2).contains(" retention_pct=50.02 baseline=1 pulses=0 flaw=- ")
    expect column(ask("CELLS"), "eol_cycle") == ["2"]
    expect_same_reports_after_restart()
  })
}

const held_charge = "0 2 3.4, 3300 2 4.3, 3600 0.8 4.3, 3900 0.1 4.3, 3901 -2 4.2"

// A gap hides the second charge until the readings `first`, which its hold follows.
fn hidden_charge(first: Str = "") -> Text {
  """
    {held_charge}, 7501 -2 3, 7502 0 3.2, {first}
    11200 0.8 4.3, 11300 0.5 4.3, 11400 0.1 4.3, 11401 -2 4.2, 14101 -2 3, 14102 0 3.2
    """
}

test "a charge that a gap hides until its hold has no rate, and isn't compared" {
  with_server(() => {
    start_cell("a", hold_c: "0.06").send(hidden_charge(each("", "11111 2 4.2, 11171 2 4.3,")))
    expect column(cycle_row(2), "charge_c") == ["-"]
    expect column(cycle_row(2), "discharge_mah_g") == ["150.056"]
    expect cycle_row(2).contains(" retention_pct=- baseline=- pulses=0 flaw=unrated ")
    expect column(ask("CELLS"), "flawed") == ["1"]
    expect column(ask("FADE a"), "cycles") == ["1"]
    expect column(ask("SISTERS a 2"), "set") == ["-"]
    expect_same_reports_after_restart()
  })
}

test "a gap alone doesn't cost a charge its rate" {
  with_server(() => {
    start_cell("a", hold_c: "0.06").send(hidden_charge("11110 2 4.2, 11171 2 4.3,"))
    expect column(cycle_row(2), "charge_c") == ["1.000"]
    expect ask("CELLS").contains(" flawed=0 retention_pct=75.01 eol_cycle=2 ")

    expect ask("SET a margin_v=0.1") == "OK"
    expect column(ask("CYCLES a"), "flaw") == ["-", "unrated"]
    expect ask("SET a margin_v=0.099999") == "OK"
    expect column(ask("CYCLES a"), "flaw") == ["-", "-"]
    expect_same_reports_after_restart()
  })
}

test "a top-up after an interrupted discharge isn't a baseline" {
  with_server(() => {
    a = start_cell("a", hold_c: "0.06")
    a.send("{held_charge}, 4021 -2 4.1")
    a.send("4022 2 4.2, 4042 2 4.3, 4102 1.4 4.3, 4242 0.1 4.3")
    expect column(ask("CYCLES a"), "charge_c") == ["1.000", "-"]
    expect column(ask("CYCLES a"), "flaw") == ["cut_short", "unfinished"]

    a.send("4243 -2 4.2, 7843 -2 3, 7844 0 3.2")
    expect column(ask("CYCLES a"), "charge_c") == ["1.000", "-"]
    expect column(ask("CYCLES a"), "flaw") == ["cut_short", "unrated"]
    expect column(cycle_row(2), "discharge_mah_g") == ["200.056"]
    expect ask("FADE a") == "OK 0"
    expect_same_reports_after_restart()
  })
}

fn first_charged_to(volts: Str) -> Text {
  """
    0 2 3.4, 3600 2 {volts}, 3601 -2 4.2, 7201 -2 3,
    7202 2 3.4, 10010 2 4.3, 10011 -2 4.2, 12819 -2 3, 12820 0 3.2
    """
}

test "a charge to a higher voltage isn't a baseline, unless the margin allows for it" {
  with_server(() => {
    volts = each("4.4", "4.341", "4.34")
    start_cell("a").send(first_charged_to(volts))
    if volts != "4.34" {
      expect column(ask("CYCLES a"), "flaw") == ["overshot", "-"]
      expect cycle_row(2).contains(" retention_pct=100.00 baseline=2 ")
      expect column(ask("CELLS"), "eol_cycle") == ["-"]
      expect ask("SET a margin_v=0.08") == "OK"
    }

    expect ask("CELLS").contains(" flawed=0 retention_pct=78.01 eol_cycle=2 ")
    expect_same_reports_after_restart()
  })
}

const two_pulses = """
  0 2 3.4, 3600 2 4.3, 3601 -2 4.2, 6000 -2 3.5, 6001 -10 3.01, 6002 -2 3.5,
  7150 -2 3.3, 7151 -3 3.2, 7152 -2 3.3, 7201 -2 3, 7202 0 3.2
  """

test "an early pulse at the limit and a late one far from it don't cut a discharge short" {
  with_server(() => {
    start_cell("a").send(two_pulses)
    expect cycle_row(1)
      .contains(" efficiency_pct=100.139 retention_pct=100.00 baseline=1 pulses=0 flaw=- ")

    // Each correction brings one of the two pulses to the limit in the last pulse_s, or nearly.
    for (words, flaw) in [
      ("margin_v=0.2", "cut_short"),
      ("margin_v=0.199999", "-"),
      ("pulse_s=1200", "cut_short"),
      ("pulse_s=1199", "-"),
    ] {
      expect ask("SET a {words}") == "OK"
      expect column(cycle_row(1), "flaw") == [flaw]
    }

    expect_same_reports_after_restart()
  })
}

test "a late pulse at the limit cuts a discharge short, even after a stronger one" {
  with_server(() => {
    start_cell("a").send(two_pulses.replace("7151 -3 3.2", "7151 -3 3.01"))
    expect column(cycle_row(1), "flaw") == ["cut_short"]
    expect_same_reports_after_restart()
  })
}

// Two charges at 2C and then 0.5C, of which the second goes on from 4.1 V with `ending`.
fn two_stages(ending: Str) -> Text {
  """
    0 4 3.4, 900 4 4.1, 901 1 3.9, 4500 1 4.3, 4501 -2 4.2, 8101 -2 3,
    8102 4 3.4, 9002 4 4.1, 9003 1 3.9, 10800 1 4.1, {ending}, 10812 -2 4, 13512 -2 3, 13513 0 3.2
    """
}

test "a pulse doesn't finish a two-stage charge, but a rise of just 10% of its rate does" {
  with_server(() => {
    milliamps = each("4", "1.400001", "1.4")
    points = two_stages("10801 {milliamps} 4.25, 10811 {milliamps} 4.3")
    start_cell("a").send(each(points, points.replace("9003 1", "9002.5 0 4, 9003 1")))
    expect column(cycle_row(2), "pulses") == ["0"]
    if milliamps == "1.4" {
      expect ask("CELLS").contains(" flawed=0 retention_pct=75.01 eol_cycle=2 ")
    } else {
      expect column(ask("CYCLES a"), "flaw") == ["-", "undercharged"]
      expect ask("CELLS").contains(" flawed=1 retention_pct=100.00 eol_cycle=- ")
    }

    expect_same_reports_after_restart()
  })
}
