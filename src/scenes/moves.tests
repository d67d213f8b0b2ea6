// Moving cells between channels, and whose a reading then is.
import tasks
import server/scenarios
import ../samples { coin_cell }
import ./channel { cycles_of, start_cell }
import ./client {
  ask, column, cut_power_and_restart, expect_same_reports_after_restart, send, with_server,
}

with scenarios

test "a channel holds one cell at a time" {
  with_server(() => {
    expect ask("CELL a {coin_cell}\nCELL b {coin_cell}") == "OK\nOK"
    expect ask("MOUNT a ch1 60") == "OK 1970-01-01T00:01:00.000Z"
    expect ask("MOUNT b ch1 70") == "ERR occupied a"
    expect ask("UNMOUNT b") == "ERR not_mounted"

    // Moving a frees its channel, but only from then on.
    expect ask("MOUNT a ch2 120") == "OK 1970-01-01T00:02:00.000Z"
    expect ask("MOUNT b ch1 119") == "ERR too_early 1970-01-01T00:02:00.000Z"
    expect ask("MOUNT b ch1 120") == "OK 1970-01-01T00:02:00.000Z"
    expect ask("UNMOUNT a 119") == "ERR too_early 1970-01-01T00:02:00.000Z"
    expect ask("UNMOUNT a 9999-01-01T00:00:00Z") == "ERR future"
    expect ask("UNMOUNT a").starts_with("OK 20")
  })
}

test "a mistaken mount can be taken back" {
  with_server(() => {
    _ = ask("CELL a {coin_cell}\nCELL b {coin_cell}\nMOUNT a ch1 60")
    expect ask("UNMOUNT a 60\nMOUNT b ch1 60")
      == "OK 1970-01-01T00:01:00.000Z\nOK 1970-01-01T00:01:00.000Z"
    expect ask("MOUNT a ch1") == "ERR occupied b"
  })
}

test "when two cells are mounted on one channel at once, only one gets it" {
  with_server(() => {
    _ = ask("CELL a {coin_cell}\nCELL b {coin_cell}")
    replies =
      simulate(only: [], () => tasks.map(["a", "b"], cell => send(cell, "MOUNT {cell} ch1 0")))
    mounted = "OK 1970-01-01T00:00:00.000Z"
    expect replies == [mounted, "ERR occupied a"] or replies == ["ERR occupied b", mounted]
  })
}

test "whatever fails, a move is saved whole or not at all, and a confirmed one is kept" {
  with_server(() => {
    _ = ask("CELL a {coin_cell}\nMOUNT a ch1 0")
    reply = simulate(() => send("mover", "MOUNT a ch2 100"))

    cut_power_and_restart()
    has_moved = column(ask("CELLS"), "channel") == ["ch2"]
    expect has_moved or not reply.starts_with("OK")
    expect ask("READING ch1 200 0 3.5\nREADING ch2 201 0 3.5")
      == if has_moved { "ERR vacant\nOK" } else { "OK\nERR vacant" }
  })
}

test "two cells that swap channels keep their own cycles" {
  with_server(() => {
    var first = start_cell("a"), second = start_cell("b")
    first.run(cycles_of([100, 95]))
    second.run(cycles_of([50]))

    at = first.now
    _ = ask("UNMOUNT a {at}\nMOUNT b {first.name} {at}\nMOUNT a {second.name} {at}")
    second.now = at
    second.run(cycles_of([90]))
    first.run(cycles_of([45]))

    expect column(ask("CYCLES a"), "cycle") == ["1", "2", "3"]
    expect column(ask("CYCLES a"), "discharge_mah_g") == ["200.006", "190.006", "180.006"]
    expect column(ask("CYCLES b"), "cycle") == ["1", "2"]
    expect column(ask("CYCLES b"), "discharge_mah_g") == ["100.006", "90.006"]
    expect column(ask("CYCLES a 3"), "cycle") == ["3"]
  })
}

test "a reading that arrives after a move goes to the cell that it was taken from" {
  with_server(() => {
    _ = ask("CELL a {coin_cell}\nCELL b {coin_cell}\nMOUNT a ch1 0\nREADING ch1 0 2 3.5")
    expect ask("UNMOUNT a 0") == "ERR too_early 1970-01-01T00:00:00.001Z"
    _ = ask("MOUNT a ch2 200\nMOUNT b ch1 200")
    expect send("ch1", "READING ch1 199 2 3.6\nREADING ch1 200 0 3.1") == "OK\nOK"
    expect send("ch2", "READING ch2 199 0 0\nREADING ch2 201 0 3.55") == "ERR vacant\nOK"

    expect column(ask("STEPS a"), "step") == ["charge", "gap", "rest"]
    expect column(ask("STEPS a"), "end_v") == ["3.600", "3.550", "3.550"]
    expect column(ask("STEPS b"), "end_v") == ["3.100"]
  })
}

test "a reading from just before a move isn't rounded into the next cell's stay" {
  with_server(() => {
    _ = ask("CELL a {coin_cell}\nCELL b {coin_cell}\nMOUNT a ch1 0\nUNMOUNT a 200\nMOUNT b ch1 200")
    expect send("ch1", "READING ch1 {each("199.9996", "1970-01-01T00:03:19.9996Z")} 2 3.5") == "OK"
    expect column(ask("CELLS"), "last_reading") == ["1970-01-01T00:03:19.999Z", "-"]
  })
}

test "a time with seven decimals isn't rounded into the next cell's stay" {
  with_server(() => {
    _ = ask("CELL a {coin_cell}\nCELL b {coin_cell}")
    _ = ask("MOUNT a x 0\nUNMOUNT a 1700000000\nMOUNT b x 1700000000")
    expect ask("READING x 1699999999.9999999 -2 3\nREADING x 1700000000 0 3.4") == "OK\nOK"
    expect column(ask("CELLS"), "last_reading")
      == ["2023-11-14T22:13:19.999Z", "2023-11-14T22:13:20.000Z"]

    expect ask("READING x 1.7000000015e9 0 3.4") == "OK"
    expect column(ask("CELLS b"), "last_reading") == ["2023-11-14T22:13:21.500Z"]
    expect_same_reports_after_restart()
  })
}

test "a reading that races with a move is counted only if the move is refused" {
  with_server(() => {
    _ = ask("CELL a {coin_cell}\nMOUNT a ch1 0")
    replies = simulate(
      only: [],
      () => tasks.map(["READING ch1 100 2 3.5", "MOUNT a ch2 50"], line => send(line, line)),
    )
    expect replies == ["OK", "ERR too_early 1970-01-01T00:01:40.001Z"]
      or replies == ["ERR vacant", "OK 1970-01-01T00:00:50.000Z"]
  })
}
