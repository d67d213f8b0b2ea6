# Notes

## Open questions
None.

## Rules that must always hold
1. A diagnostic pulse or a pause never adds a cycle.
2. An interrupted discharge never shows that a cell has worn out, either as the low cycle or as the baseline. Nor does one that no reading had at the lower limit at its own rate.
3. A cell that moves to another channel keeps its cycle numbers, and never gets a reading of that channel's previous occupant. A reading goes to the same cell however its time is written.
4. A cycle is only compared with cycles that ran at the same rates, whether its own cell's or a sister's. So one whose charge rate is unknown is never compared.
5. Each reading is counted once, however often it's sent, and no charge is made up for a time without readings. One that was counted never gets `ERR late`, even after moves and restarts.
6. Whatever the server has confirmed survives a crash, and a past cycle's measurements never change.
7. No new cell is registered with a hold or a longest silence that its researcher didn't state.
8. A refused request changes nothing, and an incident is saved for all of its group's cells or for none.
9. An excluded cycle is never a baseline, part of a low run, or part of a sisters' mean.
10. Once a cell's exclusions are all taken back, or its `baseline_cycle` is `-` again, every answer is as if that choice had never been made, whatever arrived in between.
11. Every end of life rests on `eol_run` sound cycles in a row, all below the threshold of one baseline, and is never before that baseline.

## Other rules
These are the ones that neither SPEC.md nor README.md gives.

### Requests
- Currents are kept to the nanoamp, up to 1,000 A, and voltages to the microvolt, up to 100 V. C-rates are kept to six places, so an `eol_c` that rounds to 0 is invalid.
- `ERR missing` names the first required key that's left out, in the order of README.md's table. Once all the words of a `CELL` or `SET` are read, `lower_v` is checked against `upper_v`, and then `baseline_cycle` against `formation`.
- `EXCLUDE`, `INCLUDE` and `INCIDENT` check their words from left to right, and only then look for the cell, the cycles or the group. `INCLUDE` gets `OK` even if nothing in its range was excluded.
- An incident may reach into the future, but doesn't exclude a cycle whose charge hasn't yet outlasted a pulse.
- `SET` applies to all of a cell's past cycles, so it corrects a mistake, and doesn't record a change of schedule. Past readings aren't divided again for a new `pulse_s`, `gap_s` or rest current, which comes from `rest_c`, the mass and the nominal capacity. Nor does a new `pulse_s` change which past charges are `unrated`, or which past rises were brief.
- A cell has the defaults of the build that registered it.
- A blank line is an unknown command. `CELLS` gives no rows for an unknown group, where `SISTERS` gives an error.
- Every token has the same rights, and a cell can't be removed.
- A connection that's silent for two hours is closed.

### Moves and readings
- A reading for an empty channel isn't kept, so mount a cell before its channel starts.
- A move that's dated at or before its cell's last counted reading is refused, so a swap can't be reported late. Record a move before the channel starts again.
- A move can't be dated before the latest move of its cell or of the channel that it goes to, even a mount that was taken back. So a cell that was mounted too late by mistake can't be given its earlier readings.
- Putting a cell back on the same channel begins a new stay.

### Steps and rates
- Half the time between two steps' readings is counted for each. So a 10 s pulse at 1C, between rest readings a minute away, makes its cycle `pulsed`. An error of this kind that's too small to be `sparse` can still move an end of life.
- A step is cut into windows that each just outlast a pulse, and its rate is the highest current that it held through a whole window. So one that's held for under two windows may be missed. A pulse on top of a step, in the same direction and with no rest, is part of that step's capacity.
- A charge that has a rate takes the highest of all its steps', including any that began at the upper limit. STEPS shows each step's measured rate, even in an `unrated` charge.
- A rise in a charge is measured within one step, over any number of readings, and lasts until the current is again over 10% of the rate below it. So a step's first current is no rise, and coming back from a brief dip is one.
- Once a step has over 16 different readings in pulses, or in one rise, the oldest are merged, and so are those within a sixtieth of `pulse_s`. That can only add a flaw: a pulse's time can be out by that much, or, after `pulse_s` is raised, two harmless ones can be taken for one.
- Of a discharge's readings whose currents are within 2% of each other, only the lowest may be kept. So if its rate was still to rise when it reached the limit, and its only readings there were 8 to 10% from that rate, it may be `cut_short`.

### Cycles
- A discharge before the first charge is cycle 0, and is never sound.
- A `paused` discharge stays one cycle with one capacity. So a schedule that pauses every discharge, or ends each with a long hold at the lower limit, gets capacities and no fade.
- A discharge that slows by over 10% before it reaches the lower limit is `cut_short`, even if that's its schedule. So neither its cycle nor the next has an efficiency.
- A cell that fails so suddenly that its whole discharge is as brief as a pulse gets no more cycles, and no end of life from them.
- Cycles that run wholly inside a gap aren't numbered. If a gap hides a charge, the discharges on each side of it are one flawed cycle, even if the first had finished. If it hides a discharge, the charges are added together, and the cycle can still be sound.
- Efficiency is only given for a cycle that began and ended at the lower limit, and was neither `cut_short` nor `overshot` there. Neither leg may have a gap or large pulses, or be `sparse`. A cell's first cycle is taken to begin empty, so one that was partly charged before its first reading gets too high a first efficiency.

### Baselines and end of life
- An excluded cycle counts as one of the `formation` cycles. One that's also flawed is in both of CELLS' counts.
- A cycle that's measured against another is no baseline itself. So after cycles at 2.0, 2.1 and 2.2 mA, the third is a new baseline, and fade is counted afresh from it. So is the third of 2.0, 2.1 and 1.92 mA with `baseline_cycle=2`, though with `-` it's compared with the first.
- `eol_at` is when the first cycle of the low run ended. A later recovery sets `low_run` back to 0, but doesn't withdraw the end of life.
- The latest cycle counts as soon as its discharge stops. If that discharge goes on later, even after a gap, the cycle is judged again, which can withdraw an end of life.
- An end of life that's shown before the named cycle has run can be withdrawn once it has. One at other rates stays, even if it's before the named cycle.
