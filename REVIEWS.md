# Reviews
Each review describes the program as it then was. Their four bugs have since been fixed, and cases 1, 3, 12 and 15 have new rules. README.md has those, and the limits that remain.

## 2027-01-08, at 968a8c6
One bug was found. Unless it's said otherwise, a cell below has `mass_mg=10 nominal_mah_g=200 lower_v=3 upper_v=4.3 hold_c=- gap_s=45`, and a cycle of "p" is as in the tickets: at 1C, it gives p% of the nominal capacity.

### Bug: a charge that's mostly in a gap gets a false rate, which hides wear or invents it
This cell always charges at 1C, and then holds at 4.3 V. Its channel's readings are lost from the rest after cycle 1 until partway through cycle 2's hold. Cycle 2 then gives 75% of cycle 1.

    CELL a mass_mg=10 nominal_mah_g=200 lower_v=3 upper_v=4.3 hold_c=0.06 gap_s=3600
    MOUNT a x 0
    READING x 0 2 3.4
    READING x 3300 2 4.3
    READING x 3600 0.8 4.3
    READING x 3900 0.1 4.3
    READING x 3901 -2 4.2
    READING x 7501 -2 3
    READING x 7502 0 3.2
    READING x 11200 0.8 4.3
    READING x 11300 0.5 4.3
    READING x 11400 0.1 4.3
    READING x 11401 -2 4.2
    READING x 14101 -2 3
    READING x 14102 0 3.2
    CYCLES a
    CELLS

**The right answer** is either a retention of 75% with `eol_cycle=2`, or a flaw on cycle 2 and no retention for it. The server knows that there was a gap, so it can't know that charge's rate. SPEC.md and rule 4 of NOTES.md only allow comparing cycles that ran at the same rates, and neither README.md nor NOTES.md says that a gap can change a rate.

**The program** gives cycle 2 `charge_c=0.250 charge_mah_g=2.640 retention_pct=100.00 baseline=2 flaw=-`. CELLS has `flawed=0 retention_pct=100.00 eol_cycle=-`.

It does the same with readings every 30 s, `gap_s=45` and a hold that falls evenly to 0.05C in 600 s, if they're lost until halfway through that hold:
- With cycles of 100, 90 and 75, and the gap in the third, FADE gains a series at `charge_c=0.383`, which the cell never ran. SISTERS parts the cell from an identical sister. A fourth cycle of 74 gives `eol_cycle=4`, where without the gap it's 3.
- **It can show false wear.** Cycle 1 is charged at 0.4C and gives 100. Cycles 2 and 3 are charged at 1C, and both give 78. CELLS rightly has `retention_pct=100.00 eol_cycle=-`. With the gap in cycle 3, that cycle is compared with cycle 1, and CELLS has `flawed=0 retention_pct=78.00 eol_cycle=3`.

### For the owner to decide
Each of these was seen, follows from the rules as they're written, and could hurt a user. The first four are the likeliest to be unwanted.
1. **One stray reading can finish a step.** After a cycle of 100, a discharge is stopped halfway at 3.7 V, and 0.1 s later the channel logs -0.5 mA at 2.95 V, as a loose clip might. The cycle is sound, and CELLS has `eol_cycle=2`, even after a third cycle of 100. Likewise, with `hold_c=0.06`, a charge that's stopped before its hold passes as full if it's followed by one reading of 0.1 mA at 4.29 V.
2. **A move without a time trusts the server's clock.** With a channel's clock 2 minutes behind, `UNMOUNT old` and `MOUNT new z` give the new cell's first 2 minutes of readings to the old cell. Each gets `OK`, and the old cell gains a cycle. README.md doesn't warn of this.
3. **An aging cell can change its own charge rate.** With a fixed 6C charge and a hold, cycles of 100, 85 and 70 stay at 6C for 300, 100 and 10 s. The third gets `charge_c=5.598` and becomes a baseline, so CELLS has `retention_pct=100.00 eol_cycle=-`.
4. **`SET` can't undo a large mistake in the mass.** With `mass_mg=10000` for 10, every current is a rest. Cycles of 100 and 70 are confirmed and never numbered. After `SET mass_mg=10`, the next 70 is cycle 1, with a retention of 100.
5. **A named baseline that's flawed is passed over without an error.** With `baseline_cycle=4`, and cycles of 70, 90, 100, one cut short, 95, 78 and 60, CELLS has `retention_pct=85.71 eol_cycle=- baseline=1`.
6. **Naming a baseline can hide another cycle's wear.** Cycles of 100, 100 and 70 at 2.0, 2.1 and 1.92 mA have `eol_cycle=3`. With `baseline_cycle=2`, the third is its own baseline, and there's no end of life. The ticket's "gets its baseline as today" could mean that it keeps baseline 1. Drift does the same with no setting: 100, 90 and 75 at 2.0, 2.1 and 2.2 mA end with a retention of 100.
7. **An end of life can be withdrawn.** With `baseline_cycle=3`, cycles of 100 and 75 show `eol_cycle=2` until cycle 3 has run. Without it, 100 and 70 show `eol_cycle=2` until a gap is followed by part of a discharge, which also raises cycle 2 from 140 to 173 mAh/g.
8. **A charge's rate is its highest.** One at 1C for 3 minutes and C/10 for the rest is the baseline for a plain 1C charge. A 100 and a 75 then give `eol_cycle=2`.
9. **A cell that fails suddenly looks healthy.** After a cycle of 100, four discharges that reach 3 V in 40 s leave `flawed=0 retention_pct=100.00 eol_cycle=-`.
10. **What's unseen, or below `rest_c`, leaves no flaw.** With `gap_s=3600`, a silent pause of 25 minutes in cycle 1 puts a healthy cycle 2 at 70.59%. A drain of 0.005C for 22 hours before a discharge gives `eol_cycle=2`. A gap that hides a discharge gives a sound cycle with `charge_mah_g=400.008`.

### What else was tried, with no bug found
- **Reports.** CELLS, CYCLES and FADE agreed with a separate model for 240 cells, through 1,500 random `SET`s, `EXCLUDE`s, `INCLUDE`s and `INCIDENT`s, with kills in between. That took in `baseline_cycle` with the other settings, and rates just 5% apart. SISTERS' means and deviations matched its rows.
- **Input.** Pulses of 60 and 60.01 s, odd numbers and times, CR LF, bad UTF-8, lines of 1,023 to 1,025 bytes, and a reading cut off by a closed connection.
- **Callers.** Strangers with `TOKENS` set, an HTTP request, six connections with the same readings at once, and a second server on the same folder, also through a link.
- **Damage.** Each data file was cut, emptied, removed and given a wrong bit, and the folder was removed while in use. The server answered as before, exited with 4 or replied `ERR down`, with one exception. A journal that's cut short after a *kill* is taken for a torn write, so the server logs that and starts without the lost part. After a clean stop, it's refused.
- **Size.** 200 cells of 5,000 cycles, and 10,000 cells of 20. Each report and `INCIDENT` took under a second alone, and a reading didn't wait for 45 reports at once. 5,000 separate exclusions of one cell took 10 s in all.

## 2027-01-08, at 30fef0a
This review looked where the one above didn't, and found three more bugs. The code hasn't changed since then, so that review's bug is still open. Cells and cycles of "p" are as above.

### Bug 1: a pulse can finish a two-stage charge, which shows false wear
This healthy cell charges at 2C, and then at 0.5C. In cycle 2 it's only at 4.1 V when a 10 s pulse of 2C takes it to 4.3 V, and so ends the charge.

    CELL a mass_mg=10 nominal_mah_g=200 lower_v=3 upper_v=4.3 hold_c=- gap_s=3600
    MOUNT a x 0
    READING x 0 4 3.4
    READING x 900 4 4.1
    READING x 901 1 3.9
    READING x 4500 1 4.3
    READING x 4501 -2 4.2
    READING x 8101 -2 3
    READING x 8102 4 3.4
    READING x 9002 4 4.1
    READING x 9003 1 3.9
    READING x 10800 1 4.1
    READING x 10801 4 4.25
    READING x 10811 4 4.3
    READING x 10812 -2 4
    READING x 13512 -2 3
    READING x 13513 0 3.2
    CYCLES a
    CELLS

**The right answer** is `flaw=undercharged` for cycle 2, and no end of life. README.md's table gives that flaw if a pulse had the charge at its limit in its last `pulse_s`, and this pulse is four times the current that it interrupts. The claims miss it, since they only count a current over 10% above the charge's *highest* rate as a pulse.

**The program** gives cycle 2 `flaw=-`, and CELLS has `flawed=0 retention_pct=75.01 eol_cycle=2`. It does likewise with readings every 30 s and a rest between the stages, and a third cycle of 100 leaves `eol_cycle=2`. The cycle is rightly `undercharged` if the pulse is 4.5 mA, or if the whole charge is at 0.5C.

### Bug 2: two harmless pulses make a whole discharge `cut_short`
A strong pulse comes within the margin of the lower limit, 20 minutes before the end. A weak one in the last minute only reaches 3.2 V. The discharge then reaches 3 V at its own rate. After the same `CELL` and `MOUNT`:

    READING x 0 2 3.4
    READING x 3600 2 4.3
    READING x 3601 -2 4.2
    READING x 6000 -2 3.5
    READING x 6001 -10 3.01
    READING x 6002 -2 3.5
    READING x 7150 -2 3.3
    READING x 7151 -3 3.2
    READING x 7152 -2 3.3
    READING x 7201 -2 3
    READING x 7202 0 3.2
    CYCLES a

**The right answer** is `flaw=-`, as it is with either pulse alone. No pulse had the discharge at its limit in its last `pulse_s`.

**The program** gives `flaw=cut_short`, with no retention or efficiency. That can hide wear: with two such 10 s pulses in a 75 that follows a 100, CELLS has `flawed=1 retention_pct=100.00 eol_cycle=-`.

### Bug 3: a time with seven decimals can be rounded up, into the next cell's stay
This is minor, since it takes a time within about 100 ns of the next millisecond. With cells a and b registered:

    MOUNT a x 0
    UNMOUNT a 1700000000
    MOUNT b x 1700000000
    READING x 1699999999.9999999 -2 3
    READING x 1700000000 0 3.4
    CELLS

**The right answer** is `OK` for both readings, with one for each cell, since README.md says that a time is rounded down. Written as `2023-11-14T22:13:19.9999999Z`, the first does go to a.

**The program** gives a's reading to b, and refuses b's own with `ERR old`.

### For the owner to decide
These go on from the list above. Each was seen, follows from the rules as they're written, and could hurt a user. The first five are the likeliest to be unwanted.

11. **Steps that share a timestamp inflate a capacity.** If a channel logs one step's last reading and the next one's first at the same time, the second gets `ERR old`. With `gap_s=700`, and cycle 1's rests logged every 10 minutes, a 100 then has 215.833 mAh/g for 200. An 85 after it gives `flawed=0 eol_cycle=2`.
12. **Starting again after an interrupted discharge gives a false rate, with no gap.** With `hold_c=0.06`, a discharge is stopped after 2 minutes. The 1C charge that follows reaches 4.3 V in 20 s, holds for 200 s, and gets `charge_c=0.729`. Its cycle is sound, so a 75 after a 100 shows `retention_pct=100.00`. With an earlier series at 0.75C, a healthy cell gets an end of life.
13. **A channel's clock that's set back shows wear.** After a 100 at C/4, the clock goes back an hour in the next discharge, as at the end of summer time. That hour's readings get `ERR old`, like a harmless resend, and CELLS has `flawed=0 retention_pct=75.00 eol_cycle=2`.
14. **An incident can miss a cycle even if it's over, and there's no backlog.** One that's wholly within the rest after a charge gets `first=- last=-` if it's sent before the discharge begins. A 70 then gives `eol_cycle=2`. Sent after the discharge, it excludes that cycle. README.md's advice on when to repeat it leaves this out.
15. **Unlike charges are compared.** A 115 that's charged to 4.4 V is the baseline for a 100 and a 90 at 4.3 V, which gives `eol_cycle=3`. With `hold_c=-`, a cycle with a hold is the baseline for one without. Sisters with `hold_c=0.06` and `hold_c=-` are peers.
16. **A test that stops on its last discharge never counts it.** If cycles of 100, 90 and 75 end with the reading at 3 V, CELLS has `flawed=0 retention_pct=90.00 eol_cycle=-`, even after `UNMOUNT`.
17. **A brief break in a step's last minute turns the rest of it into a pulse.** A 75 with a 10 s charging pulse, 50 s before it reaches 3 V, is `cut_short`. With a 1 s pause every 5 minutes, to measure resistance, an 85 and a 76 are flawed. With one every minute, the cell has no cycles at all.
18. **A slow check of what's left spoils a finished cycle.** Cycles of 100, 85 and 70 have no end of life if the first is followed by a rest and a C/20 discharge to 3 V. It's `paused`, so the 85 is the baseline.
19. **Cycle numbers can fall behind with no flaw.** If a channel sends a live reading ahead of a backlog of two cycles, the backlog gets `ERR old`, and the fourth cycle is reported as `eol_cycle=2`. A 20C discharge of 54 s is a pulse, so its cycle and the next are one sound cycle, with both charges.
20. **A swap that's reported late mixes two cells for good.** The new cell's 70 is the old cell's `eol_cycle=2`, and the backdated `UNMOUNT` gets `ERR too_early`.
21. **The allowances go by the nominal capacity.** With `gap_s=900`, a steady cell that only holds 30% gets `flawed=0 eol_cycle=2` if a discharge's first 10 minutes are lost. A 10 s pulse at 3C after the charge gives a lossless cell `efficiency_pct=99.168`.

### What else was tried, with no bug found
- **From readings to cycles.** Every reply, cycle number, capacity and count of pulses agreed with a separate model, for 450 cells and 920,000 requests. Those had random moves, backlogs, resends and kills, and currents and silences at the edges of `rest_c` and `gap_s`.
- **Stopping while busy.** After SIGTERM, SIGINT, SIGHUP, SIGKILL or a failed write, just the confirmed readings were kept. Sending everything again gave the same reports as an unbroken run.
- **Other builds.** Data from ef79579, 0ae1596, dbb8e3d and 435f873 was carried on from a random reading, after a stop or a kill, and gave the same reports. Each of those builds refused today's data, and left it whole.
- **Callers.** 500 connections from one address, 20 of which stopped reading their replies. A long or blank line among waiting readings, the year 9999, and huge cycle numbers.
- **Memory.** With a limit of 48 MB and one cell of 200,000 cycles, reports and `INCIDENT` lost their connection with no reply. The server stayed up, and lost no data.
