# Notes

## Open questions
None.

## Rules that must always hold
1. A diagnostic pulse or a pause never adds a cycle.
2. An interrupted discharge never shows that a cell has worn out, either as the low cycle or as the baseline.
3. A cell that moves to another channel keeps its cycle numbers, and never gets a reading of that channel's previous occupant.
4. Cycles are only compared with cycles that ran at the same rates.
5. Each reading is counted once, however often it's sent, and no charge is made up for a time without readings.
6. Whatever the server has confirmed survives a crash, and a past cycle's measurements never change.
7. No new cell is registered with a hold or a longest silence that its researcher didn't state.
8. A reading that was counted never gets `ERR late` when it's sent again, even after moves and restarts.
9. A refused request changes nothing.
10. An excluded cycle is never a baseline, part of a low run, or part of a sisters' mean.
11. Once a cell's exclusions are all taken back, every answer is as if they'd never been made, whatever arrived in between.
12. Every end of life rests on `eol_run` sound cycles in a row, all below the threshold of one baseline.
13. An incident is saved for all of its group's cells, or for none.
14. An end of life is never at a cycle before its own baseline.
15. Once `baseline_cycle` is `-` again, every answer is as if it had never been set.
16. A discharge never shows wear unless a reading had it at the lower limit at its own rate.
17. A cycle whose charge rate is unknown is never compared with another cycle, or with a sister's.
18. A reading goes to the same cell however its time is written.

## Other rules
- A pulse lasts up to 60 seconds, unless the cell's `pulse_s` says otherwise.
- A discharge that was paused for longer than a pulse is interrupted, even if it then ran to its end. It stays one cycle with one capacity, but can't show wear. So a schedule that pauses every discharge, or ends each with a long hold at the lower limit, gets capacities and no fade.
- Of a discharge's readings whose currents are within 2% of each other, only the lowest may be kept. So if its rate was still to rise when it reached the limit, and its only readings there were 8 to 10% from that rate, it may be `cut_short`.
- A rise in a charge is measured within one step, over any number of readings, and lasts until the current is again over 10% of the rate below it. So a step's first current is no rise, and coming back from a brief dip is one.
- Once a step has over 16 different readings in pulses, or in one rise, the oldest are merged, and so are those within a sixtieth of `pulse_s`. That can only add a flaw: a pulse's time can be out by that much, or, after `pulse_s` is raised, two harmless ones can be taken for one.
- Half the time between two steps' readings is counted for each. So a 10 s pulse at 1C, between rest readings a minute away, makes its cycle `pulsed`.
- A discharge is only `sparse` once it could be out by over 10% of the nominal capacity. A smaller error can still move an end of life.
- Each pair of charge and discharge rates has its own baseline, and a cell is worn out at the first cycle that begins a run of `eol_run` low ones at any of the rates that `eol_c` allows.
- `eol_at` is when the first cycle of that run ended. A later recovery sets `low_run` back to 0, but doesn't withdraw the end of life.
- `eol_c` is kept to six places, like the other C-rates, so one that rounds to 0 is invalid.
- Rules 2, 4 and 10 outrank `baseline_cycle`. While the cycle that it names is flawed or excluded, answers are as with `-`, and no neighbor stands in for it. Cycles at other rates aren't measured against it.
- A cycle whose rates match both the named cycle and an earlier baseline is measured against the named one.
- A cycle that's measured against the named one is no longer a baseline for others. So with cycles at 2.0, 2.1 and 1.92 mA and `baseline_cycle=2`, the third is a new baseline, though with `-` it's compared with the first.
- An end of life that's shown before the named cycle has run can be withdrawn once it has. One at other rates stays, even if it's before the named cycle.
- A `CELL` or `SET` is checked against `formation` once all its words are read, and after `lower_v` is checked against `upper_v`.
- An excluded cycle still counts as one of the `formation` cycles. One that's also flawed is in both of CELLS' counts.
- `INCLUDE` gets `OK` even if nothing in its range was excluded.
- `EXCLUDE`, `INCLUDE` and `INCIDENT` check their words from left to right, and only then look for the cell, the cycles or the group.
- An incident may reach into the future, but never excludes a cycle that's counted later. That includes a charge that hadn't yet outlasted a pulse.
- A cycle is only compared with a baseline, and never with another cycle of that baseline's series. So after cycles at 2.0, 2.1 and 2.2 mA, the third is a new baseline, and fade is counted afresh from it.
- A cell that fails so suddenly that its whole discharge is as brief as a pulse gets no more cycles, and no end of life from them.
- A discharge after a gap joins the latest cycle, even one that had finished. That makes it flawed, which can withdraw an end of life.
- A cell's first cycle is taken to begin empty. So one that was partly charged before its first reading gets too high a first efficiency.
- A move that's dated at or before its cell's last counted reading is refused, so a swap can't be reported late. Record a move before the channel starts again.
- A move can't be dated before the latest move of its cell or of the channel that it goes to, even a mount that was taken back. So a cell that was mounted too late by mistake can't be given its earlier readings.
- A discharge before the first charge is cycle 0, and is never sound.
- Cycles that run wholly inside a gap aren't numbered. If a gap hides a charge, the discharges on each side of it are one flawed cycle. If it hides a discharge, the charges are added together, and the cycle can still be sound.
- The latest cycle counts as soon as its discharge stops. If that discharge goes on later, the cycle is judged again, which can withdraw an end of life.
- A step is cut into windows that each just outlast a pulse, and its rate is the highest current that it held through a whole window. So one that's held for under two windows may be missed. A pulse on top of a step, in the same direction and with no rest, is part of that step's capacity.
- A charge that has a rate takes the highest of all its steps', including any that began at the upper limit. STEPS shows each step's measured rate, even in an `unrated` charge.
- A discharge that slows by over 10% before it reaches the lower limit is `cut_short`, even if that's its schedule. So neither its cycle nor the next has an efficiency.
- Efficiency is only given for a cycle that began and ended at the lower limit, and was neither `cut_short` nor `overshot` there. Neither leg may have a gap or large pulses, or be `sparse`.
- `SET` applies to all of a cell's past cycles, so it corrects a mistake, and doesn't record a change of schedule. Past readings aren't divided again for a new `pulse_s`, `gap_s` or rest current, which comes from `rest_c`, the mass and the nominal capacity. Nor does a new `pulse_s` change which past charges are `unrated`, or which past rises were brief.
- `ERR missing` names the first required key that's left out, in the order of README.md's table.
- A saved cell keeps all its settings, including those that it got by default.
- Of two readings in the same millisecond, the first is counted.
- A reading that was skipped gets `ERR old`, and not `ERR late`, once its own stay has a later one. Putting a cell back on the same channel begins a new stay.
- A reading for an empty channel isn't kept, so mount a cell before its channel starts.
- Currents are kept to the nanoamp, up to 1,000 A, and voltages to the microvolt, up to 100 V.
- Every token has the same rights, and a cell can't be removed.
- A blank line is an unknown command. `CELLS` gives no rows for an unknown group, where `SISTERS` gives an error.
- A connection that's silent for two hours is closed.
