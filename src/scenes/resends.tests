// Counting each reading once, and telling a resend from a lost backlog.
import tasks
import server/scenarios { set_disk_fault, write_bytes, write_bytes_until }
import ../samples { coin_base, coin_cell }
import ./channel { cycles_of, start_cell }
import ./client { ask, column, cut_power_and_restart, replies_to, send, with_server }

with scenarios

test "a reading is counted once, and a bad one not at all" {
  with_server(() => {
    _ = ask("CELL a {coin_cell}\nMOUNT a ch1 100")
    expect send("ch1", "READING ch1 100 2 3.5\nREADING ch1 1000 2.0e0 3.9") == "OK\nOK"
    expect send("again", "READING ch1 100 2 3.5\nREADING ch1 1000 2 3.9") == "ERR old\nERR old"
    expect send("ch1", "READING ch1 99 2 3.5") == "ERR vacant"
    expect send("ch1", "READING ch2 1100 2 3.5") == "ERR vacant"
    expect send("ch1", "READING ch1 1100 nan 3.5") == "ERR invalid current"
    expect send("ch1", "READING ch1 1100 2 3500") == "ERR invalid voltage"
    expect send("ch1", "READING ch1 99999999999 2 3.5") == "ERR future"
    expect ask("STEPS a")
      == "OK 1\nstep=charge from=1970-01-01T00:01:40.000Z to=1970-01-01T00:16:40.000Z mah=0.500000 rate_c=1.000 end_v=3.900"
  })
}

// Waits for a reply to every line, where `send` would return at a pause between them.
fn send_and_wait(connection: Str, lines: Str) -> Text {
  count = lines.lines().size
  reply = write_bytes_until(
    connection,
    "{lines}\n",
    10s,
    so_far => so_far.bytes().count(byte => byte == '\n') == count,
  )
  reply.bytes().utf8_lossy()
}

test "two connections that send the same readings at once count them once" {
  with_server(() => {
    var a = start_cell("a")
    lines = a.lines(a.log(cycles_of([100])))
    replies =
      simulate(only: [], () => tasks.map(["old", "new"], link => send_and_wait(link, lines)))
    expect replies.join("\n").lines().count(reply => reply == "OK") == lines.lines().size
    expect column(ask("CYCLES a"), "discharge_mah_g") == ["200.006"]
  })
}

test "a channel is cut off when its readings can't be saved, and can send them again" {
  with_server(() => {
    var a = start_cell("a")
    readings = a.log(cycles_of([100]))
    set_disk_fault(:full)
    reply = write_bytes("first", "{a.lines(readings)}\n", 10s)
    expect reply.bytes() == "ERR down\n" and reply.is_closed()
    expect ask("CYCLES a") == "OK 0"

    set_disk_fault(:ok)
    a.send(readings)
    expect column(ask("CYCLES a"), "discharge_mah_g") == ["200.006"]
  })
}

// This runs many times, each with a crash, a power loss or a disk fault at a different moment.
test "whatever fails, confirmed readings are kept, and sending them all again counts each once" {
  with_server(() => {
    var a = start_cell("a")
    a.run(cycles_of([100]))
    lines = a.lines(a.log(cycles_of([75])))
    first_replies = simulate(() => send("first", lines)).lines().map(reply => Text(reply))

    second_replies = send("second", lines)
    for index, reply in second_replies.lines() {
      if first_replies.get(index) == "OK" { expect reply == "ERR old" }
    }

    cut_power_and_restart()
    expect column(ask("CYCLES a"), "discharge_mah_g") == ["200.006", "150.006"]
    expect column(ask("CELLS"), "eol_cycle") == ["2"]
  })
}

test "a backlog that comes after a later stay's reading is late, and a resend is old" {
  with_server(() => {
    _ = ask("CELL m {coin_base} hold_c=- gap_s=45\nMOUNT m x 0")
    expect replies_to("first", ["x 0", "x 30"]) == ["OK", "OK"]
    expect ask("MOUNT m y 1000").starts_with("OK")
    expect replies_to("first", ["x 60", "y 1000"]) == ["OK", "OK"]

    reports = ask("CELLS\nSTEPS m")
    points: List<Text> = ["x 60", "x 90", "y 1000", "x 1000"]
    refusals: List<Text> = ["ERR old", "ERR late", "ERR old", "ERR vacant"]
    expect replies_to("first", points) == refusals
    expect send("first", "CELLS\nSTEPS m") == reports

    cut_power_and_restart()
    expect replies_to("later", points) == refusals

    for move in ["z 2000", "x 3000"] { expect ask("MOUNT m {move}").starts_with("OK") }
    expect replies_to("later", ["x 3000", "x 90", "z 2500", "x 30"])
      == ["OK", "ERR late", "ERR late", "ERR old"]
  })
}

test "a backlog that races with the new channel's first reading is counted, or else late" {
  with_server(() => {
    _ = ask("CELL a {coin_cell}\nMOUNT a x 0\nMOUNT a y 1000")
    points: List<Text> = ["x 30", "y 1000"]
    replies = simulate(only: [], () => tasks.map(points, point => replies_to(point, [point])[0]))
    is_counted = column(ask("STEPS a"), "step") == ["rest", "gap", "rest"]
    expect replies == [if is_counted { "OK" } else { "ERR late" }, "OK"]
    expect replies_to("again", points)
      == [if is_counted { "ERR old" } else { "ERR late" }, "ERR old"]
  })
}

test "whatever fails, a backlog is later answered as old just if it was counted" {
  with_server(() => {
    _ = ask("CELL a {coin_cell}\nMOUNT a x 0\nREADING x 0 0 3.7\nMOUNT a y 1000")
    replies = simulate(() => replies_to("first", ["x 30"]))

    cut_power_and_restart()
    is_counted = column(ask("CELLS"), "last_reading") == ["1970-01-01T00:00:30.000Z"]
    expect is_counted or replies != ["OK"]
    expect replies_to("later", ["y 1000", "x 0", "x 30"])
      == ["OK", "ERR old", if is_counted { "ERR old" } else { "ERR late" }]
  })
}
