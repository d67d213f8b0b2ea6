// Leaving cycles out, by their numbers or by the time of an incident.
import tasks
import server/scenarios
import ./channel { Channel, Stage, cycles_of, full_charge, full_discharge, short_rest, start_cell }
import ./client {
  ask, column, cut_power_and_restart, expect_same_reports_after_restart, send, with_server,
}

with scenarios

test "a cold cycle can be left out, stays so after a restart, and can be taken back" {
  with_server(() => {
    start_cell("a").run(cycles_of([100, 99, 78, 98]))
    queries = "CELLS\nCYCLES a\nFADE a"
    at_first = ask(queries)
    expect column(ask("CELLS"), "eol_cycle") == ["3"]

    expect ask("EXCLUDE a 3 3 cold") == "OK"
    ending = "flawed=0 retention_pct=98.00 eol_cycle=- eol_at=- baseline=1 excluded=1"
    expect ask("CELLS").ends_with(ending)
    row = Text(ask("CYCLES a 3").lines()[1])
    expect column(row, "discharge_mah_g") == ["156.006"]
    expect row.ends_with("retention_pct=- baseline=- pulses=0 flaw=- excluded=cold")
    expect column(ask(queries), "efficiency_pct") == column(at_first, "efficiency_pct")

    expect_same_reports_after_restart()
    expect ask("INCLUDE a 1 4") == "OK"
    expect ask(queries) == at_first
  })
}

test "when a baseline is excluded, the next cycle takes its place" {
  with_server(() => {
    start_cell("a").run(cycles_of([110, 100, 87]))
    expect ask("CELLS").contains(" retention_pct=79.09 eol_cycle=3 ")
    expect column(ask("CELLS"), "baseline") == ["1"]

    expect ask("EXCLUDE a 1 1 warm") == "OK"
    expect ask("CELLS").contains(" retention_pct=87.00 eol_cycle=- ")
    expect column(ask("CELLS"), "baseline") == ["2"]
  })
}

test "an unfinished cycle stays excluded through later readings, a move and a SET" {
  with_server(() => {
    var a = start_cell("a")
    a.run(cycles_of([100]) + [Stage { milliamps: "2", seconds: 600 }])
    expect ask("EXCLUDE a 2 2 door") == "OK"
    expect ask("CYCLES a").ends_with(" flaw=unfinished excluded=door")

    a.run(cycles_of([70]))
    expect ask("SET a eol_pct=81\nMOUNT a other {a.now}").starts_with("OK\nOK")
    Channel { name: "other", now: a.now }.run([short_rest] + cycles_of([99]))
    expect column(ask("CYCLES a"), "flaw") == ["-", "-", "-"]
    expect column(ask("CYCLES a"), "excluded") == ["-", "door", "-"]
    expect ask("CELLS").contains(" retention_pct=99.00 eol_cycle=- ")
  })
}

test "a flawed cycle can be excluded, even cycle 0, and is still counted as flawed" {
  with_server(() => {
    start_cell("a").run([full_discharge] + cycles_of([100, 99]))
    expect ask("EXCLUDE a 0 2 cold\nEXCLUDE a 0 0 door\nINCLUDE a 1 1") == "OK\nOK\nOK"
    expect column(ask("CYCLES a"), "flaw") == ["undercharged", "-", "-"]
    expect column(ask("CYCLES a"), "excluded") == ["door", "-", "cold"]
    expect column(ask("CELLS"), "flawed") == ["1"]
    expect column(ask("CELLS"), "excluded") == ["2"]
  })
}

test "a mistaken choice of what counts is refused, and changes nothing" {
  with_server(() => {
    start_cell("a").run(cycles_of([100, 99]))
    for (line, reply) in [
      ("EXCLUDE a 1 3 x", "ERR no_such_cycle"),
      ("EXCLUDE a 0 1 x", "ERR no_such_cycle"),
      ("INCLUDE a 3 3", "ERR no_such_cycle"),
      ("EXCLUDE a 2 1 x", "ERR invalid cycle"),
      ("EXCLUDE a 1 1 -", "ERR invalid reason"),
      ("EXCLUDE nope 1 1 x", "ERR no_such_cell"),
      ("EXCLUDE a 1 1", "ERR usage EXCLUDE cell first last reason"),
      ("INCIDENT a 9 8 x", "ERR invalid time"),
      ("INCIDENT nope 8 9 x", "ERR no_such_group"),
      ("SET a eol_run=0", "ERR invalid eol_run"),
      ("SET a eol_run=101", "ERR invalid eol_run"),
      ("SET a eol_c=0", "ERR invalid eol_c"),
    ] {
      expect ask(line) == reply
    }

    expect ask("CELLS").ends_with(" excluded=0")
    expect ask("SETUP a").ends_with(" formation=0 eol_run=1 eol_c=- baseline_cycle=-")
  })
}

// ## Incidents

test "an incident excludes whichever cycles each sister was running, even for an instant" {
  with_server(() => {
    _ = start_cell("c", "group=h")
    start_cell("a", "group=h").run(cycles_of([100, 100, 100]))
    var b = start_cell("b", "group=h")
    b.now += 4_000s
    b.run(cycles_of([100, 100, 100]))
    start_cell("other").run(cycles_of([100, 100]))

    expect ask("INCIDENT h 8000 12000 cold")
      == "OK 3\ncell=a first=2 last=2\ncell=b first=1 last=2\ncell=c first=- last=-"
    expect ask("INCIDENT h 7500.201 7800.399 door")
      == "OK 3\ncell=a first=- last=-\ncell=b first=1 last=1\ncell=c first=- last=-"
    expect column(ask("CYCLES a"), "excluded") == ["-", "cold", "-"]
    expect column(ask("CYCLES b"), "excluded") == ["door", "cold", "-"]

    expect ask("INCIDENT h 7500.2 7500.2 door")
      == "OK 3\ncell=a first=1 last=1\ncell=b first=1 last=1\ncell=c first=- last=-"
    expect ask("INCIDENT h 7800.4 7800.4 door")
      == "OK 3\ncell=a first=2 last=2\ncell=b first=1 last=1\ncell=c first=- last=-"
    expect column(ask("CELLS"), "excluded") == ["2", "2", "0", "0"]
  })
}

test "an incident only reaches a backlog's cycles if it's repeated" {
  with_server(() => {
    var a = start_cell("a")
    a.run([full_discharge, full_charge, short_rest])

    // Cycle 0 has no charge, and cycle 1 has no discharge yet.
    expect ask("INCIDENT a 7200.101 20000 cold") == "OK 1\ncell=a first=- last=-"
    expect ask("INCIDENT a 0 20000 cold") == "OK 1\ncell=a first=0 last=1"

    a.run([full_discharge, short_rest] + cycles_of([70]))
    expect column(ask("CYCLES a"), "excluded") == ["cold", "cold", "-"]
    expect ask("INCIDENT a 0 20000 cold") == "OK 1\ncell=a first=0 last=2"
  })
}

test "whatever fails, an incident is saved for every sister or none, and a confirmed one is kept" {
  with_server(() => {
    for name in ["a", "b", "c"] { start_cell(name, "group=g").run(cycles_of([5])) }
    reply = simulate(() => send("first", "INCIDENT g 0 100 cold"))

    cut_power_and_restart()
    counts = column(ask("CELLS"), "excluded")
    expect counts == ["1", "1", "1"] or (counts == ["0", "0", "0"] and not reply.starts_with("OK"))
  })
}

test "researchers who exclude at once lose none of each other's changes, and see no half incident" {
  with_server(() => {
    for name in ["a", "b"] { start_cell(name, "group=g").run(cycles_of([5, 5, 5])) }
    expect ask("EXCLUDE a 3 3 warm") == "OK"
    lines = ["SISTERS g 1", "INCIDENT g 0 100 cold", "EXCLUDE a 2 2 door", "INCLUDE a 3 3"]
    replies = simulate(only: [], () => tasks.map(lines, line => send(line, line)))

    expect column(replies[0], "excluded") is ["-", "-"] | ["cold", "cold"]
    expect replies[1..] == ["OK 2\ncell=a first=1 last=1\ncell=b first=1 last=1", "OK", "OK"]
    expect column(ask("CYCLES a"), "excluded") == ["cold", "door", "-"]
  })
}
