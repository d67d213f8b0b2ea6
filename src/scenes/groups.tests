// Comparing sister cells.
import server/scenarios
import ./channel { cycles_of, start_cell }
import ./client { ask, column, with_server }

with scenarios

test "sisters are compared at the latest cycle that most have finished" {
  with_server(() => {
    var channels = ["a", "b", "c", "d"].map(name => start_cell(name, "group=nmc"))
    expect ask("SISTERS lfp") == "ERR no_such_group"
    expect ask("SISTERS nmc") == "OK 0"

    _ = ask("SET c lower_v=2.5")
    channels[0].run(cycles_of([100, 100, 100]))
    channels[1].run(cycles_of([100, 90]))
    channels[2].run(cycles_of([50, 50]))
    report = ask("SISTERS nmc")
    expect column(report, "cycle") == ["2", "2", "2", "2"]
    expect column(report, "flaw") == ["-", "-", "cut_short", "no_such_cycle"]
    expect column(report, "mean_mah_g") == ["190.006", "190.006"]
    expect column(report, "from_mean_pct") == ["5.26", "-5.26"]
    expect column(report, "retention_pct") == ["100.00", "90.00", "-"]
    expect column(ask("SISTERS nmc 1"), "sd_mah_g") == ["0.000", "0.000"]
  })
}

test "sisters that ran at different rates each get a mean of their own" {
  with_server(() => {
    for (name, percent, c_rate) in [("a", 100, 1), ("b", 50, 2), ("c", 90, 1), ("d", 40, 2)] {
      start_cell(name, "group=nmc").run(cycles_of([percent], c_rate))
    }

    // This one ran like a and c, but isn't their sister.
    start_cell("other", "group=nmc2").run(cycles_of([50]))

    report = ask("SISTERS nmc")
    expect column(report, "cell") == ["a", "c", "b", "d"]
    expect column(report, "set") == ["1", "1", "2", "2"]
    expect column(report, "peers") == ["2", "2", "2", "2"]
    expect column(report, "discharge_mah_g") == ["200.006", "180.006", "100.011", "80.011"]
    expect column(report, "mean_mah_g") == ["190.006", "190.006", "90.011", "90.011"]
  })
}

test "an excluded cycle is in no set of sisters, and doesn't choose their cycle" {
  with_server(() => {
    for (name, second) in [("a", 98), ("b", 96), ("c", 70)] {
      start_cell(name, "group=g").run(cycles_of([100, second]))
    }

    expect ask("EXCLUDE c 2 2 loose_clip") == "OK"
    report = ask("SISTERS g 2")
    expect column(report, "cell") == ["a", "b", "c"]
    expect column(report, "set") == ["1", "1", "-"]
    expect report.count(" peers=2 mean_mah_g=194.006 ") == 2
    expect report.ends_with(" flaw=- excluded=loose_clip")

    expect column(ask("SISTERS g"), "cycle") == ["1", "1", "1"]
    expect column(ask("SISTERS g"), "peers") == ["3", "3", "3"]
    expect ask("SISTERS g 3").ends_with("\ncell=c set=- cycle=3 flaw=no_such_cycle")
  })
}

test "sisters with different baselines are still peers" {
  with_server(() => {
    start_cell("a", "group=g baseline_cycle=2").run(cycles_of([80, 100]))
    start_cell("b", "group=g").run(cycles_of([80, 100]))
    report = ask("SISTERS g 1")
    expect report.count(" peers=2 mean_mah_g=160.006 ") == 2
    expect column(report, "cell") == ["a", "b"]
    expect column(report, "retention_pct") == ["80.00", "100.00"]
    expect column(report, "baseline") == ["2", "1"]
  })
}
