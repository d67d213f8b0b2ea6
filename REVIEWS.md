# Reviews

## 2027-01-08, at 968a8c6
One bug was found. Unless it's said otherwise, a cell below has `mass_mg=10 nominal_mah_g=200 lower_v=3 upper_v=4.3 hold_c=- gap_s=45`, and a cycle of "p" is as in the tickets: at 1C, it gives p% of the nominal capacity.

### Bug: a charge that's mostly in a gap gets a false rate, which hides wear or invents it
This cell always charges at 1C, and then holds at 4.3 V. Its channel's readings are lost from the rest after cycle 1 until partway through cycle 2's hold. Cycle 2 then gives 75% of cycle 1.

    CELL a mass_mg=10 nominal_mah_g=200 lower_v=3 upper_v=4.3 hold_c=0.06 gap_s=3600
    MOUNT a x 0
    READING x 0 2 3.4
    READING x 3300 2 4.3
    READING x 3600 0.8 4.3
    READING x 3900 0.1 4.3
    READING x 3901 -2 4.2
    READING x 7501 -2 3
    READING x 7502 0 3.2
    READING x 11200 0.8 4.3
    READING x 11300 0.5 4.3
    READING x 11400 0.1 4.3
    READING x 11401 -2 4.2
    READING x 14101 -2 3
    READING x 14102 0 3.2
    CYCLES a
    CELLS

**The right answer** is either a retention of 75% with `eol_cycle=2`, or a flaw on cycle 2 and no retention for it. The server knows that there was a gap, so it can't know that charge's rate. SPEC.md and rule 4 of NOTES.md only allow comparing cycles that ran at the same rates, and neither README.md nor NOTES.md says that a gap can change a rate.

**The program** gives cycle 2 `charge_c=0.250 charge_mah_g=2.640 retention_pct=100.00 baseline=2 flaw=-`. CELLS has `flawed=0 retention_pct=100.00 eol_cycle=-`.

It does the same with readings every 30 s, `gap_s=45` and a hold that falls evenly to 0.05C in 600 s, if they're lost until halfway through that hold:
- With cycles of 100, 90 and 75, and the gap in the third, FADE gains a series at `charge_c=0.383`, which the cell never ran. SISTERS parts the cell from an identical sister. A fourth cycle of 74 gives `eol_cycle=4`, where without the gap it's 3.
- **It can show false wear.** Cycle 1 is charged at 0.4C and gives 100. Cycles 2 and 3 are charged at 1C, and both give 78. CELLS rightly has `retention_pct=100.00 eol_cycle=-`. With the gap in cycle 3, that cycle is compared with cycle 1, and CELLS has `flawed=0 retention_pct=78.00 eol_cycle=3`.

### For the owner to decide
Each of these was seen, follows from the rules as they're written, and could hurt a user. The first four are the likeliest to be unwanted.
1. **One stray reading can finish a step.** After a cycle of 100, a discharge is stopped halfway at 3.7 V, and 0.1 s later the channel logs -0.5 mA at 2.95 V, as a loose clip might. The cycle is sound, and CELLS has `eol_cycle=2`, even after a third cycle of 100. Likewise, with `hold_c=0.06`, a charge that's stopped before its hold passes as full if it's followed by one reading of 0.1 mA at 4.29 V.
2. **A move without a time trusts the server's clock.** With a channel's clock 2 minutes behind, `UNMOUNT old` and `MOUNT new z` give the new cell's first 2 minutes of readings to the old cell. Each gets `OK`, and the old cell gains a cycle. README.md doesn't warn of this.
3. **An aging cell can change its own charge rate.** With a fixed 6C charge and a hold, cycles of 100, 85 and 70 stay at 6C for 300, 100 and 10 s. The third gets `charge_c=5.598` and becomes a baseline, so CELLS has `retention_pct=100.00 eol_cycle=-`.
4. **`SET` can't undo a large mistake in the mass.** With `mass_mg=10000` for 10, every current is a rest. Cycles of 100 and 70 are confirmed and never numbered. After `SET mass_mg=10`, the next 70 is cycle 1, with a retention of 100.
5. **A named baseline that's flawed is passed over without an error.** With `baseline_cycle=4`, and cycles of 70, 90, 100, one cut short, 95, 78 and 60, CELLS has `retention_pct=85.71 eol_cycle=- baseline=1`.
6. **Naming a baseline can hide another cycle's wear.** Cycles of 100, 100 and 70 at 2.0, 2.1 and 1.92 mA have `eol_cycle=3`. With `baseline_cycle=2`, the third is its own baseline, and there's no end of life. The ticket's "gets its baseline as today" could mean that it keeps baseline 1. Drift does the same with no setting: 100, 90 and 75 at 2.0, 2.1 and 2.2 mA end with a retention of 100.
7. **An end of life can be withdrawn.** With `baseline_cycle=3`, cycles of 100 and 75 show `eol_cycle=2` until cycle 3 has run. Without it, 100 and 70 show `eol_cycle=2` until a gap is followed by part of a discharge, which also raises cycle 2 from 140 to 173 mAh/g.
8. **A charge's rate is its highest.** One at 1C for 3 minutes and C/10 for the rest is the baseline for a plain 1C charge. A 100 and a 75 then give `eol_cycle=2`.
9. **A cell that fails suddenly looks healthy.** After a cycle of 100, four discharges that reach 3 V in 40 s leave `flawed=0 retention_pct=100.00 eol_cycle=-`.
10. **What's unseen, or below `rest_c`, leaves no flaw.** With `gap_s=3600`, a silent pause of 25 minutes in cycle 1 puts a healthy cycle 2 at 70.59%. A drain of 0.005C for 22 hours before a discharge gives `eol_cycle=2`. A gap that hides a discharge gives a sound cycle with `charge_mah_g=400.008`.

### What else was tried, with no bug found
- **Reports.** CELLS, CYCLES and FADE agreed with a separate model for 240 cells, through 1,500 random `SET`s, `EXCLUDE`s, `INCLUDE`s and `INCIDENT`s, with kills in between. That took in `baseline_cycle` with the other settings, and rates just 5% apart. SISTERS' means and deviations matched its rows.
- **Input.** Pulses of 60 and 60.01 s, odd numbers and times, CR LF, bad UTF-8, lines of 1,023 to 1,025 bytes, and a reading cut off by a closed connection.
- **Callers.** Strangers with `TOKENS` set, an HTTP request, six connections with the same readings at once, and a second server on the same folder, also through a link.
- **Damage.** Each data file was cut, emptied, removed and given a wrong bit, and the folder was removed while in use. The server answered as before, exited with 4 or replied `ERR down`, with one exception. A journal that's cut short after a *kill* is taken for a torn write, so the server logs that and starts without the lost part. After a clean stop, it's refused.
- **Size.** 200 cells of 5,000 cycles, and 10,000 cells of 20. Each report and `INCIDENT` took under a second alone, and a reading didn't wait for 45 reports at once. 5,000 separate exclusions of one cell took 10 s in all.
