// Readings that could pass for wear, or hide it.
import server/scenarios
import ./channel { Stage, cycles_of, full_charge, full_discharge, short_rest, start_cell }
import ./client { ask, column, cycle_row, expect_same_reports_after_restart, with_server }

with scenarios

// ## Discharges

test "an interrupted discharge shows no wear in any report" {
  with_server(() => {
    var a = start_cell("a")
    a.run(cycles_of([100]))

    // The cell is taken off and put back, halfway through a discharge of half the capacity.
    _ = ask("UNMOUNT a 10800\nMOUNT a {a.name} 10800")
    a.run(cycles_of([50]))

    expect column(ask("CYCLES a"), "flaw") == ["-", "gap"]
    expect column(ask("CYCLES a"), "retention_pct") == ["100.00", "-"]
    expect ask("CELLS")
      .ends_with("cycle=2 flawed=1 retention_pct=100.00 eol_cycle=- eol_at=- baseline=1 excluded=0")
    expect column(ask("FADE a"), "eol_cycle") == ["-"]
    expect column(ask("SISTERS a"), "cycle") == ["1"]
    expect column(ask("SISTERS a 2"), "set") == ["-"]
  })
}

test "a discharge with a longer silence than was stated isn't a baseline" {
  with_server(() => {
    half = Stage { milliamps: "-4", seconds: 900 }
    silence = Stage { milliamps: "0", seconds: 840, is_logged: false }
    whole = Stage { ..half, seconds: 1_800, to: "3" }
    stages = [full_charge, half, silence, Stage { ..half, to: "3" }, full_charge, whole, short_rest]
    start_cell("a", gap_s: 45).run(stages)

    expect column(ask("CYCLES a"), "flaw") == ["gap", "-"]
    expect column(ask("CYCLES a"), "retention_pct") == ["-", "100.00"]
    expect column(ask("CELLS"), "eol_cycle") == ["-"]
  })
}

test "a pause adds no cycle while its channel reads up to 0.005C" {
  with_server(() => {
    offset = each("0.006", "0.010", "0.011")
    half = Stage { milliamps: "-2", seconds: 1_800 }
    pause = Stage { milliamps: offset, seconds: 600 }
    stages = [full_charge, half, pause, Stage { ..half, to: "3" }, short_rest]
    start_cell("a", gap_s: 45).run(stages)

    report = ask("CYCLES a")
    if offset == "0.011" {
      expect column(report, "cycle") == ["1", "2"]
    } else {
      expect column(report, "discharge_mah_g") == ["200.011"]
      expect column(report, "flaw") == ["paused"]
    }
  })
}

test "a cycle has no efficiency if it only seemed to end empty, or to begin so" {
  with_server(() => {
    // The channel stops because a pulse reaches the limit, or a voltage lead falls off.
    ending = each("-20 3", "-2 0")
    var a = start_cell("a")
    a.send(a.log(cycles_of([50])).replace("-2 3,", "{ending},"))
    a.run(cycles_of([100, 100]))

    expect column(ask("CYCLES a"), "efficiency_pct") == ["-", "-", "100.000"]
    expect column(ask("CYCLES a 2"), "efficiency_pct") == ["-", "100.000"]
    expect column(ask("SISTERS a 2"), "efficiency_pct") == ["-"]
    expect column(ask("SISTERS a 3"), "efficiency_pct") == ["100.000"]
  })
}

const stray_ending = """
  0 2 3.4, 3600 2 4.3, 3601 -2 4.2, 7201 -2 3,
  7202 2 3.4, 10802 2 4.3, 10803 -2 4.2, 12603 -2 3.7, 12604 -0.5 2.95, 12605 0 3.7
  """

test "a stray reading doesn't finish an interrupted discharge" {
  with_server(() => {
    start_cell("a").send(stray_ending)
    expect column(cycle_row(2), "discharge_mah_g") == ["100.069"]
    expect cycle_row(2)
      .contains(" efficiency_pct=- retention_pct=- baseline=- pulses=0 flaw=cut_short ")
    expect ask("CELLS").contains(" flawed=1 retention_pct=100.00 eol_cycle=- ")
    expect_same_reports_after_restart()
  })
}

test "a stray reading doesn't spoil a discharge that had reached the limit, even a corrected one" {
  with_server(() => {
    if each(false, true) {
      start_cell("a").send(stray_ending)
      expect ask("SET a lower_v=3.3 margin_v=0.4") == "OK"
    } else {
      start_cell("a").send(stray_ending.replace("12603 -2 3.7", "12603 -2 3"))
    }

    expect cycle_row(2).contains(" retention_pct=50.02 baseline=1 pulses=0 flaw=- ")
    expect column(ask("CELLS"), "eol_cycle") == ["2"]
    expect_same_reports_after_restart()
  })
}

const two_pulses = """
  0 2 3.4, 3600 2 4.3, 3601 -2 4.2, 6000 -2 3.5, 6001 -10 3.01, 6002 -2 3.5,
  7150 -2 3.3, 7151 -3 3.2, 7152 -2 3.3, 7201 -2 3, 7202 0 3.2
  """

test "an early pulse at the limit and a late one far from it don't cut a discharge short" {
  with_server(() => {
    start_cell("a").send(two_pulses)
    expect cycle_row(1)
      .contains(" efficiency_pct=100.139 retention_pct=100.00 baseline=1 pulses=0 flaw=- ")

    // Each correction brings one of the two pulses to the limit in the last pulse_s, or nearly.
    for (words, flaw) in [
      ("margin_v=0.2", "cut_short"),
      ("margin_v=0.199999", "-"),
      ("pulse_s=1200", "cut_short"),
      ("pulse_s=1199", "-"),
    ] {
      expect ask("SET a {words}") == "OK"
      expect column(cycle_row(1), "flaw") == [flaw]
    }

    expect_same_reports_after_restart()
  })
}

test "a late pulse at the limit cuts a discharge short, even after a stronger one" {
  with_server(() => {
    start_cell("a").send(two_pulses.replace("7151 -3 3.2", "7151 -3 3.01"))
    expect column(cycle_row(1), "flaw") == ["cut_short"]
    expect_same_reports_after_restart()
  })
}

// ## Charges

test "a charge that's stopped before its stated hold shows no wear" {
  with_server(() => {
    hold = Stage { milliamps: "0.1", seconds: 600, to: "4.3" }
    stopped = Stage { ..full_charge, seconds: 2_700 }
    given_back = Stage { ..full_discharge, seconds: 2_700 }
    stages = [full_charge, hold, full_discharge, stopped, given_back, short_rest]
    start_cell("a", hold_c: "0.06", gap_s: 45).run(stages)

    expect column(ask("CYCLES a"), "flaw") == ["-", "undercharged"]
    expect column(ask("CELLS"), "eol_cycle") == ["-"]
  })
}

const held_charge = "0 2 3.4, 3300 2 4.3, 3600 0.8 4.3, 3900 0.1 4.3, 3901 -2 4.2"

// A gap hides the second charge until the readings `first`, which its hold follows.
fn hidden_charge(first: Str = "") -> Text {
  """
    {held_charge}, 7501 -2 3, 7502 0 3.2, {first}
    11200 0.8 4.3, 11300 0.5 4.3, 11400 0.1 4.3, 11401 -2 4.2, 14101 -2 3, 14102 0 3.2
    """
}

test "a charge that a gap hides until its hold has no rate, and isn't compared" {
  with_server(() => {
    start_cell("a", hold_c: "0.06").send(hidden_charge(each("", "11111 2 4.2, 11171 2 4.3,")))
    expect column(cycle_row(2), "charge_c") == ["-"]
    expect column(cycle_row(2), "discharge_mah_g") == ["150.056"]
    expect cycle_row(2).contains(" retention_pct=- baseline=- pulses=0 flaw=unrated ")
    expect column(ask("CELLS"), "flawed") == ["1"]
    expect column(ask("FADE a"), "cycles") == ["1"]
    expect column(ask("SISTERS a 2"), "set") == ["-"]
    expect_same_reports_after_restart()
  })
}

test "a gap alone doesn't cost a charge its rate" {
  with_server(() => {
    start_cell("a", hold_c: "0.06").send(hidden_charge("11110 2 4.2, 11171 2 4.3,"))
    expect column(cycle_row(2), "charge_c") == ["1.000"]
    expect ask("CELLS").contains(" flawed=0 retention_pct=75.01 eol_cycle=2 ")

    expect ask("SET a margin_v=0.1") == "OK"
    expect column(ask("CYCLES a"), "flaw") == ["-", "unrated"]
    expect ask("SET a margin_v=0.099999") == "OK"
    expect column(ask("CYCLES a"), "flaw") == ["-", "-"]
    expect_same_reports_after_restart()
  })
}

test "a top-up after an interrupted discharge isn't a baseline" {
  with_server(() => {
    a = start_cell("a", hold_c: "0.06")
    a.send("{held_charge}, 4021 -2 4.1")
    a.send("4022 2 4.2, 4042 2 4.3, 4102 1.4 4.3, 4242 0.1 4.3")
    expect column(ask("CYCLES a"), "charge_c") == ["1.000", "-"]
    expect column(ask("CYCLES a"), "flaw") == ["cut_short", "unfinished"]

    a.send("4243 -2 4.2, 7843 -2 3, 7844 0 3.2")
    expect column(ask("CYCLES a"), "charge_c") == ["1.000", "-"]
    expect column(ask("CYCLES a"), "flaw") == ["cut_short", "unrated"]
    expect column(cycle_row(2), "discharge_mah_g") == ["200.056"]
    expect ask("FADE a") == "OK 0"
    expect_same_reports_after_restart()
  })
}

test "a new pulse_s only gives a rate to later charges" {
  with_server(() => {
    a = start_cell("a")
    a.send("0 2 4.2, 30 2 4.3, 3600 2 4.3, 3601 -2 4.2, 7201 -2 3, 7202 0 3.2")
    before = cycle_row(1)
    expect column(before, "charge_c") == ["-"] and column(before, "flaw") == ["unrated"]
    expect ask("SET a pulse_s=10") == "OK"
    expect cycle_row(1) == before

    a.send("7203 2 4.2, 7233 2 4.3, 10803 2 4.3, 10804 -2 4.2, 14404 -2 3, 14405 0 3.2")
    expect column(cycle_row(2), "charge_c") == ["1.000"]
    expect cycle_row(2).contains(" baseline=2 pulses=0 flaw=- ")
  })
}

fn first_charged_to(volts: Str) -> Text {
  """
    0 2 3.4, 3600 2 {volts}, 3601 -2 4.2, 7201 -2 3,
    7202 2 3.4, 10010 2 4.3, 10011 -2 4.2, 12819 -2 3, 12820 0 3.2
    """
}

test "a charge to a higher voltage isn't a baseline, unless the margin allows for it" {
  with_server(() => {
    volts = each("4.4", "4.341", "4.34")
    start_cell("a").send(first_charged_to(volts))
    if volts != "4.34" {
      expect column(ask("CYCLES a"), "flaw") == ["overshot", "-"]
      expect cycle_row(2).contains(" retention_pct=100.00 baseline=2 ")
      expect column(ask("CELLS"), "eol_cycle") == ["-"]
      expect ask("SET a margin_v=0.08") == "OK"
    }

    expect ask("CELLS").contains(" flawed=0 retention_pct=78.01 eol_cycle=2 ")
    expect_same_reports_after_restart()
  })
}

// Two charges at 2C and then 0.5C, of which the second goes on from 4.1 V with `ending`.
fn two_stages(ending: Str) -> Text {
  """
    0 4 3.4, 900 4 4.1, 901 1 3.9, 4500 1 4.3, 4501 -2 4.2, 8101 -2 3,
    8102 4 3.4, 9002 4 4.1, 9003 1 3.9, 10800 1 4.1, {ending}, 10812 -2 4, 13512 -2 3, 13513 0 3.2
    """
}

test "a pulse doesn't finish a two-stage charge, but a rise of just 10% of its rate does" {
  with_server(() => {
    milliamps = each("4", "1.400001", "1.4")
    points = two_stages("10801 {milliamps} 4.25, 10811 {milliamps} 4.3")
    start_cell("a").send(each(points, points.replace("9003 1", "9002.5 0 4, 9003 1")))
    expect column(cycle_row(2), "pulses") == ["0"]
    if milliamps == "1.4" {
      expect ask("CELLS").contains(" flawed=0 retention_pct=75.01 eol_cycle=2 ")
    } else {
      expect column(ask("CYCLES a"), "flaw") == ["-", "undercharged"]
      expect ask("CELLS").contains(" flawed=1 retention_pct=100.00 eol_cycle=- ")
    }

    expect_same_reports_after_restart()
  })
}

test "coming back from a brief dip in a charge's last minute is a pulse" {
  with_server(() => {
    (dip, flaw) = each((3_539, "undercharged"), (3_538, "-"))
    a = start_cell("a")
    a.send("0 2 3.4, {dip - 1} 2 4.2, {dip} 1.7 4.2, {dip + 1} 2 4.2, 3600 2 4.3")
    a.send("3601 -2 4.2, 7201 -2 3, 7202 0 3.2")
    expect cycle_row(1).contains(" pulses=0 flaw={flaw} ")
  })
}
