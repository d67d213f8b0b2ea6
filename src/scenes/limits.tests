// Answers that can mislead a researcher, and that README.md's Limits warns of.
import server/scenarios
import ./channel { start_cell }
import ./client { ask, column, cycle_row, with_server }

with scenarios

const first_cycle = "0 2 3.4, 3600 2 4.3, 3601 -2 4.2, 7201 -2 3"
const second_charge = "7202 2 3.4, 10802 2 4.3"
const worn_out = " cycle=2 flawed=0 retention_pct=75.01 eol_cycle=2 "

test "two steps that share a timestamp lose a reading, which inflates a capacity" {
  with_server(() => {
    a = start_cell("a")
    a.send(first_cycle)
    a.send("7201 0 3.1", reply: "ERR old")
    a.send("7801 0 3.2")
    expect column(cycle_row(1), "discharge_mah_g") == ["216.694"]
    expect column(cycle_row(1), "flaw") == ["-"]
  })
}

test "a millisecond between two steps is enough to keep both readings" {
  with_server(() => {
    start_cell("a").send("{first_cycle}, 7201.001 0 3.1, 7801 0 3.2")
    expect column(cycle_row(1), "discharge_mah_g") == ["200.028"]
  })
}

test "a clock that's set back loses readings, which shows false wear" {
  with_server(() => {
    a = start_cell("a")
    a.send("{first_cycle}, {second_charge}, 10803 -2 4.2, 12603 -2 3.7")
    a.send("11704 -2 3.7", reply: "ERR old")
    a.send("13503 -2 3, 13504 0 3.2")
    expect ask("CELLS").contains(worn_out)
  })
}

test "an incident in the rest after a charge misses that cycle, until it's sent again" {
  with_server(() => {
    a = start_cell("a")
    a.send("{first_cycle}, {second_charge}, 10803 0 4.2, 11402 0 4.2")
    expect ask("INCIDENT a 11000 11100 cold") == "OK 1\ncell=a first=- last=-"
    a.send("11403 -2 4.2, 14103 -2 3, 14104 0 3.2")
    expect ask("CELLS").contains(worn_out)

    expect ask("INCIDENT a 11000 11100 cold") == "OK 1\ncell=a first=2 last=2"
    expect column(ask("CELLS"), "eol_cycle") == ["-"]
    expect column(ask("CELLS"), "excluded") == ["1"]
  })
}

test "a test that stops on its last discharge's reading needs one more to count that cycle" {
  with_server(() => {
    a = start_cell("a")
    a.send("{first_cycle}, {second_charge}, 10803 -2 4.2, 13503 -2 3")
    expect ask("UNMOUNT a 14000") == "OK 1970-01-01T03:53:20.000Z"
    expect column(cycle_row(2), "flaw") == ["unfinished"]
    expect ask("CELLS").contains(" flawed=0 retention_pct=100.00 eol_cycle=- ")

    a.send("13504 0 3.2")
    expect ask("CELLS").contains(worn_out)
  })
}

test "a live reading that's sent ahead of a backlog loses it, so three cycles pass for two" {
  with_server(() => {
    a = start_cell("a")
    a.send("{first_cycle}, 7202 0 3.2, 14405 2 3.4")
    a.send("7203 2 3.4, 10803 2 4.3, 10804 -2 4.2, 14404 -2 3", reply: "ERR old")
    a.send("18005 2 4.3, 18006 -2 4.2, 20706 -2 3, 20707 0 3.2")
    expect ask("CELLS").contains(worn_out)
  })
}
