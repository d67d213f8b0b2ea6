// Data that older builds saved. Each folder of test/ is named for the last file that its build had
// in saved/, and holds what that build wrote, without its padding.
import server/scenarios { start }
import ../main
import ./channel { Channel, cycles_of }
import ./client {
  ask, column, cut_power_and_restart, expect_same_reports_after_restart, replies_to, send,
}

with scenarios

fn with_data(files: [(Str, [u8])], scenario: fn()) {
  scenarios.run(main.main, autostart: false, () => {
    for (name, contents) in files { scenarios.write_file("data/{name}", contents) }
    start(["--listen", "127.0.0.1:8090"])
    scenario()
  })
}

// ## Cycles from before any readings of a pulse were kept

// It was sent `start_cell("a")` and these readings:
//     0 2 3.4, 3600 2 4.3, 3601 -2 4.2, 7201 -2 3,
//     7202 2 3.4, 9000 2 4.3, 9001 -2 4.2, 9900 -2 3.7, 9901 -20 3,
//     9902 2 3.4, 10500 2 3.9, 10501 20 4.3, 10502 -2 4, 11000 -2 3, 11001 0 3.2
const saved_0001 = embed "../../test/saved_0001/"

test "a pulse in a leg's last reading still spoils the oldest saved cycles" {
  with_data(saved_0001, () => {
    expect column(ask("CYCLES a"), "flaw") == ["-", "cut_short", "undercharged"]
    expect column(ask("CYCLES a"), "discharge_mah_g") == ["200.056", "50.556", "27.722"]
  })
}

// ## A cell from before hold_c and gap_s were required

// It was sent these requests:
//     CELL a mass_mg=10 nominal_mah_g=200 lower_v=3 upper_v=4.3
//     MOUNT a x 0
//     READING x 0 2 3.4
//     READING x 900 2 4.3
//     READING x 901 -2 4.2
//     READING x 1801 -2 3
//     READING x 1802 0 3.2
//     MOUNT a y 2000
//     READING y 2000 0 3.2
const saved_0004 = embed "../../test/saved_0004/"

test "a cell that an older build saved keeps its defaults and its cycles, and takes readings" {
  with_data(saved_0004, () => {
    expect ask("SETUP a\nCYCLES a") == """
      OK 1
      group=a mass_mg=10 nominal_mah_g=200 lower_v=3 upper_v=4.3 margin_v=0.02 hold_c=- rest_c=0.002 pulse_s=60 gap_s=900 eol_pct=80 formation=0 eol_run=1 eol_c=- baseline_cycle=-
      OK 1
      cycle=1 from=1970-01-01T00:00:00.000Z charge_c=1.000 discharge_c=1.000 charge_mah_g=50.028 discharge_mah_g=50.056 discharge_mah=0.500556 efficiency_pct=100.056 retention_pct=100.00 baseline=1 pulses=0 flaw=- excluded=-
      """
    Channel { name: "y", now: Moment.from_seconds(3_600) }.run(cycles_of([25]))
    expect ask("SET a eol_pct=70") == "OK"

    start([])
    expect column(send("later", "CYCLES a"), "flaw") == ["-", "-"]
    expect send("later", "SETUP a").contains(" hold_c=- rest_c=0.002 pulse_s=60 gap_s=900 ")
  })
}

test "nothing that an older build counted is late, but the rest of a stay that it began can be" {
  with_data(saved_0004, () => {
    expect ask("MOUNT a z 3000").starts_with("OK")
    expect replies_to("all", ["z 3000", "x 0", "x 1802", "y 2000", "y 2030"])
      == ["OK", "ERR old", "ERR old", "ERR old", "ERR late"]
  })
}

test "a cell that an older build saved can be given exclusions and the new settings" {
  with_data(saved_0004, () => {
    expect ask("CELLS").ends_with(" eol_cycle=- eol_at=- baseline=1 excluded=0")
    expect ask("EXCLUDE a 1 1 cold\nSET a eol_run=100 eol_c=0.5") == "OK\nOK"

    cut_power_and_restart()
    expect ask("CELLS").ends_with(" baseline=- excluded=1")
    expect ask("SETUP a").ends_with(" eol_run=100 eol_c=0.5 baseline_cycle=-")
  })
}

test "a cell that an older build saved can be given a baseline cycle" {
  with_data(saved_0004, () => {
    Channel { name: "y", now: Moment.from_seconds(3_600) }.run(cycles_of([50]))
    expect ask("SET a baseline_cycle=2") == "OK"

    cut_power_and_restart()
    expect column(ask("CYCLES a"), "retention_pct") == ["50.05", "100.00"]
  })
}

// ## Cycles from before the flaw `unrated`

// It was sent `start_cell("a")` and these readings:
//     0 2 3.4, 3600 2 4.4, 3601 -2 4.2, 7201 -2 3,
//     7202 2 3.4, 9000 2 4.3, 9001 -2 4.2, 9900 -2 3.7, 9901 -0.5 2.95,
//     9902 1 4.3, 10000 1 4.3, 10001 -2 4.2, 11000 -2 3,
//     11001 4 3.4, 11100 4 4, 11200 1 4.1, 11201 4 4.3, 11202 -2 4, 12000 -2 3,
//     12001 2 3.4, 13000 2 4.3, 13001 -2 4.2, 13500 -2 3.5, 13501 -10 3, 13502 -2 3.5,
//     13990 -2 3.3, 13991 -3 3.2, 14000 -2 3,
//     14001 2 3.4, 15000 2 4.3, 15001 -2 4.2, 16000 -2 3, 16001 -1 3
const saved_0009 = embed "../../test/saved_0009/"

test "an older build's cycles are judged as before, even one under way, unless a charge overshot" {
  with_data(saved_0009, () => {
    a = Channel { name: "a" }
    a.send("16002 -0.5 3, 16003 2 3.4, 17000 2 4.3")
    a.send("17001 -2 4.2, 17500 -2 3.7, 17501 -0.5 2.95, 17502 0 3.7")
    report = ask("CYCLES a")
    expect column(report, "cycle") == ["1", "2", "3", "4", "5", "6", "7"]
    expect column(report, "discharge_mah_g")[..5]
      == ["200.056", "50.014", "55.556", "44.389", "55.917"]
    expect column(report, "charge_c")[2] == "0.500"
    expect column(report, "flaw") == ["overshot", "-", "-", "-", "cut_short", "-", "cut_short"]
    expect_same_reports_after_restart()
  })
}

// ## Cycles from the first build that had `unrated`

// Its cell a was sent the same as saved_0009's. Three more were started in the same way, and sent:
//     b: 0 2 4.3, 100 2 4.3
//     c: 0 2 3.4, 100 2 4.3, 101 -2 4.2, 110 -2 4.1
//     d: 30 0 3.7, and then MOUNT d y 100
const saved_0010 = embed "../../test/saved_0010/"

test "what an older build kept of its readings still decides each flaw, even in a step under way" {
  with_data(saved_0010, () => {
    Channel { name: "a" }.send("16002 -0.5 3, 16003 0 3.2")
    expect column(ask("CYCLES a"), "flaw")
      == ["overshot", "cut_short", "unrated", "undercharged", "-", "-"]
    expect column(ask("CYCLES a"), "discharge_mah_g")[..5]
      == ["200.056", "50.014", "55.556", "44.389", "55.917"]

    Channel { name: "b" }.send("200 2 4.3, 201 -2 4.2, 300 -2 3, 301 0 3.2")
    expect column(ask("CYCLES b"), "flaw") == ["unrated"]
    Channel { name: "c" }.send("200 -2 3.7, 201 -0.5 2.95, 202 0 3.7")
    expect column(ask("CYCLES c"), "flaw") == ["cut_short"]
    expect_same_reports_after_restart()
  })
}

test "a stay that an older build ended keeps its end and its last reading" {
  with_data(saved_0010, () => {
    expect replies_to("all", ["y 100", "d 30", "d 31", "d 100"])
      == ["OK", "ERR old", "ERR late", "ERR vacant"]
  })
}
