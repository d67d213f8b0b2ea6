# Battery Cycle Bookkeeper

This server keeps the records of long battery tests. Your test channels send it each cell's time, current and voltage over TCP. It recognizes charges, rests, discharges and diagnostic pulses, and numbers each cell's cycles. You can then ask it for capacity per gram, charge efficiency, fade, the differences among sister cells, and when each cell wore out.

Its answers rest on a few ideas, which "Cycles and fade" gives in full:
- A *cycle* is a charge and the discharge after it.
- A cycle is *sound* if its readings show no flaw, such as an interrupted discharge or an incomplete charge. Only sound cycles are compared. You can also *exclude* one that you don't trust, which leaves it sound, but not compared.
- A cycle's *baseline* is the cycle that it's compared with. By default, that's the cell's first sound cycle at the same charge and discharge rates. Its *retention* is its capacity as a percentage of the baseline's.
- By default, a cell's *end of life* is its first cycle with a retention below 80%.

It's proved that a pulse or a pause never adds a cycle, that a discharge never shows wear if its readings show an interruption, and that a cell which changes channel keeps its cycle numbers and gets only its own readings. Reading requests, printing reports, the arithmetic of efficiency, retention and means, and surviving a crash are only tested. "What's proved" has the details. Readings can still mislead the server, so read "Limits" before you rely on an end of life.

## Try it
Run this in bash, from this folder. It starts a server with no data, registers a cell, and sends three cycles at 2 mA, which is 1C for this cell. Each reading has a time in seconds, milliamps and volts. The first cycle has a pulse in its rest, and each discharge is shorter than the one before.

    stet build
    tmp/main --listen 127.0.0.1:7070 --data "$(mktemp -d)" &
    until exec 3<> /dev/tcp/127.0.0.1/7070; do sleep 0.1; done 2> /dev/null
    cat >&3 <<END
    CELL a1 group=nmc mass_mg=10 nominal_mah_g=200 lower_v=3 upper_v=4.3 hold_c=- gap_s=3600
    MOUNT a1 ch7 0
    READING ch7 0 2 3.4
    READING ch7 3600 2 4.3
    READING ch7 3601 0 4.28
    READING ch7 3602 -4 4.1
    READING ch7 3612 -4 4.1
    READING ch7 3613 0 4.27
    READING ch7 3614 -2 4.2
    READING ch7 7034 -2 3.0
    READING ch7 7035 2 3.4
    READING ch7 10455 2 4.3
    READING ch7 10456 -2 4.2
    READING ch7 13516 -2 3.0
    READING ch7 13517 2 3.4
    READING ch7 16577 2 4.3
    READING ch7 16578 -2 4.2
    READING ch7 19278 -2 3.0
    READING ch7 19279 0 3.2
    CYCLES a1
    CELLS
    END
    head -n 25 <&3 | tail -n 6
    kill $!

The last lines that it prints are the replies to `CYCLES` and `CELLS`:

    OK 3
    cycle=1 from=1970-01-01T00:00:00.000Z charge_c=1.000 discharge_c=1.000 charge_mah_g=200.028 discharge_mah_g=190.056 discharge_mah=1.900556 efficiency_pct=95.015 retention_pct=100.00 baseline=1 pulses=1 flaw=- excluded=-
    cycle=2 from=1970-01-01T01:57:15.000Z charge_c=1.000 discharge_c=1.000 charge_mah_g=190.056 discharge_mah_g=170.056 discharge_mah=1.700556 efficiency_pct=89.477 retention_pct=89.48 baseline=1 pulses=0 flaw=- excluded=-
    cycle=3 from=1970-01-01T03:45:17.000Z charge_c=1.000 discharge_c=1.000 charge_mah_g=170.056 discharge_mah_g=150.056 discharge_mah=1.500556 efficiency_pct=88.239 retention_pct=78.95 baseline=1 pulses=0 flaw=- excluded=-
    OK 1
    cell=a1 group=nmc channel=ch7 last_reading=1970-01-01T05:21:19.000Z step=rest cycle=3 flawed=0 retention_pct=78.95 eol_cycle=3 eol_at=1970-01-01T05:21:18.000Z baseline=1 excluded=0

All three cycles are sound (`flaw=-`), and cycle 1 is their baseline. The third gave under 80% of its capacity, so `eol_cycle=3` is the cell's end of life, and `eol_at` is when that discharge ended.

## Running it in a lab
Give the server a folder to keep its records in, and give it the same one whenever you start it again:

    tmp/main --listen 127.0.0.1:7070 --data data

Register each cell with `CELL`, and `MOUNT` it before its channel begins to send readings. A newer build opens an older build's folder, but the older one may refuse it afterward. So stop the server and copy the folder before you upgrade.

Anyone who can reach that address can use it. On a network, set `TOKENS=name:token,name:token`, with long random tokens. Each connection then has to begin with `AUTH token`. Nothing is encrypted. If `TOKENS` is set but empty or malformed, the server exits with 2 before it listens.

## The protocol
A request is one line of words. Each gets a reply, in order, and a client may send ahead so long as it goes on reading them. `OK` means that a change is on disk. A query's reply is `OK n` and then n rows of `key=value` words, with `-` for what isn't known.

A name has up to 64 letters, digits, `_`, `-` or `.`. A time is in seconds since 1970 or in RFC 3339, and is rounded down to the millisecond.

| Request | What it does |
|-|-|
| `CELL cell key=value...` | Registers a cell, with the settings below. |
| `SET cell key=value...` | Corrects just the settings that it gives. |
| `MOUNT cell channel [time]` | Puts it on an empty channel, and takes it off any other. The time is now, unless it's given. |
| `UNMOUNT cell [time]` | Takes it off its channel. To swap two cells, unmount one first. |
| `READING channel time milliamps volts` | Counts a reading for the cell that was on the channel at that time. A positive current charges. One connection may carry many channels. |
| `EXCLUDE cell first last reason` | Leaves those cycles out of all comparisons, with both ends. The reason is a name other than `-`, and replaces any earlier one. |
| `INCLUDE cell first last` | Takes back any exclusions in that range. |
| `INCIDENT group from to reason` | Excludes each of the group's cycles that overlaps that time. It replies as a query does, with a row such as `cell=a first=2 last=3` for each cell. |
| `CELLS [group]` | Shows where each cell is, what it's doing, its latest retention and the baseline of that, the cycle and time at which it wore out, and how many cycles are flawed and excluded. |
| `CYCLES cell [first]` | Shows each cycle's rates, capacities, efficiency, retention, flaw and reason for exclusion, for up to 10,000 cycles from `first`. |
| `FADE cell` | Shows a row for each pair of rates, in order of their baselines' numbers. It has the baseline, the latest cycle, the loss per cycle, the end of life, and `low_run`, which is how many of its latest cycles in a row are after the baseline and below the threshold. |
| `SISTERS group [cycle]` | Shows each cell's distance from the mean of the sisters that ran that cycle at the same C-rates and limits. By default it's the latest cycle that's sound and not excluded in the most cells. |
| `STEPS cell` | Shows the last 200 charges, rests, discharges, pulses and gaps, and the step that's under way. |
| `SETUP cell` | Shows its settings. |

**A channel should send** the first and last reading of every step, and go on sending while it rests or is paused. Each reading needs a later time than the one before.

**A channel that loses its connection** should send again, in order, everything that had no reply. Nothing is counted twice. A *stay* is the time from a cell's `MOUNT` to its next move, and two errors refer to the stay that a reading is from:
- `ERR old` means that the stay already has a reading from that time or later. A harmless resend gets this.
- `ERR late` means that it doesn't, but the cell has a reading from a later stay. **The reading is lost,** and cycles may be missing. See Limits.

Neither changes anything, or closes the connection.

The other errors are `vacant` (no cell was on the channel), `future` (over 5 minutes ahead of the server's clock), `occupied CELL`, `too_early TIME` (the earliest that the move can be), `not_mounted`, `exists`, `no_such_cell`, `no_such_group`, `no_such_cycle` (for either end of a range), `too_many_cells` (over 10,000), `invalid FIELD`, `missing KEY` and `usage FORM`. None of those changes anything. The server closes the connection after `unknown_command`, `too_long` (over 1,024 bytes), `denied`, `busy` and `down`. After `down`, the change may or may not have been saved.

### A cell's settings
| Key | Default | Meaning |
|-|-|-|
| `mass_mg` | required | The mass of active material. |
| `nominal_mah_g` | required | The capacity that defines 1C. |
| `lower_v`, `upper_v` | required | Where a full discharge and a full charge end. |
| `hold_c` | required | A little above the C-rate that ends a charge's constant-voltage hold, or `-` if charges have no hold. |
| `gap_s` | required | A longer silence is a gap, and isn't integrated. |
| `group` | the cell's name | Cells in one group are sisters. |
| `eol_pct` | 80 | The end-of-life threshold, as a percentage of the baseline's capacity. |
| `eol_run` | 1 | How many cycles in a row have to be below that threshold, from 1 to 100. |
| `eol_c` | `-` | The discharge C-rate that decides CELLS' retention and end of life, above 0 and up to 1,000, or `-` for all rates. |
| `formation` | 0 | How many cycles to leave out before taking a baseline. |
| `baseline_cycle` | `-` | The cycle to measure retention against, from 1 to 1,000,000 and above `formation`, or `-` for the first at each pair of rates. |
| `margin_v` | 0.02 | How near to a limit counts as reaching it. Raise it if a channel doesn't log the last point of a step. |
| `pulse_s` | 60 | A current whose readings span no more than this is a pulse. Set it somewhat above your longest. |
| `rest_c` | 0.005 | A current up to this C-rate is a rest. Keep it below your slowest current, including the end of a hold. |

## Cycles and fade
A cycle is a charge and the discharge after it. Pulses between steps are counted, but are part of neither capacity. A cycle is *sound* unless it has one of these flaws:

| Flaw | Meaning |
|-|-|
| `unfinished` | The discharge hasn't begun, or no reading has shown that it stopped. |
| `gap` | There was a gap or a move between the end of the charge and the end of the discharge. |
| `cut_short` | The discharge stopped above the lower limit, no reading had it there with a current within 10% of its rate, or a pulse had it there in its last `pulse_s`. |
| `paused` | The discharge stopped for longer than a pulse, and went on later. |
| `undercharged` | The charge didn't reach the upper limit, a pulse had it there in its last `pulse_s`, or it didn't finish its hold. |
| `overshot` | The charge ended over 0.02 V above its limit and margin, or the discharge over 0.1 V below its own. |
| `pulsed` | After the charge, pulses moved over 1% of the nominal capacity, on balance. |
| `varied` | The discharge's mean current was over 10% from its rate. |
| `stored` | The discharge began over 24 hours after the charge. |
| `sparse` | Readings were so far apart as the discharge began or stopped that it could be out by over 10% of the nominal capacity. At 1C, that's 12 minutes in all. |
| `unrated` | Every step of the charge had a reading at the upper limit within `pulse_s` of its first, so its rate is unknown. That's only named if there's no other flaw, but always shows as `charge_c=-`. |

For `cut_short` and `undercharged`, a pulse is a current over 10% above the rate. In a charge, it's also any rise in the current by over 10% of the rate that lasts no longer than `pulse_s`.

Only sound cycles that aren't excluded are compared. After formation, and unless `baseline_cycle` says otherwise, each is compared with the earliest *baseline* whose charge and discharge rates are both within 5% of its own. If there's none, it becomes a baseline itself. A baseline and the cycles that are compared with it are a *series*. A cycle is *low* if it's after its baseline, and below `eol_pct` of it. A series wears out once `eol_run` of its cycles in a row are low, and its end of life is the first cycle of the first such run. A cell's is the lowest-numbered of those. The best time to move a cell is in the rest after a discharge, which spoils no cycle.

### Choosing what counts
- **To leave cycles out,** send `EXCLUDE a1 111 112 cold`. An excluded cycle keeps its number, rates, capacities, efficiency and flaw. It has no retention, is never a baseline, and is in no set of sisters. It may be flawed or unfinished, and stays excluded until an `INCLUDE`.
- **When a chamber fails,** sisters are at different cycles, so give `INCIDENT` the times. A cycle lasts from its `from` until its discharge's last reading, or its charge's if it has no discharge, and touching at one instant is overlapping. It's saved for all the cells or none. It acts once, on the readings counted so far, so **repeat it after a backlog,** if it wasn't over when you sent it, or if a cell was resting after a charge.
- **To see through scatter,** raise `eol_run`. Flawed cycles, excluded cycles and other series' cycles neither count toward a run nor break it.
- **To ignore checks at other rates,** set `eol_c`. CELLS then only uses the series whose baseline's discharge rate is within 5% of it, and shows dashes if there's none. FADE still shows every series, each with its own end of life.
- **To measure against a later cycle,** such as a cathode's peak, set `baseline_cycle`. That cycle is then the baseline of every compared cycle whose rates are within 5% of its own, earlier or later. An earlier one shows its retention and counts in FADE's `cycles`, but is never part of a low run. Cycles at other rates get their baselines among themselves, as above. While the named cycle hasn't run, is flawed or is excluded, answers are as with `-`, so check a row's `baseline`. Naming a cycle that had already faded hides that fade.

These settings apply to all past cycles.

## Limits
The server only knows what its readings show. These are the likeliest ways for that to give you a wrong answer, and NOTES.md has the finer rules.

### Readings that are lost or missing
- **Two steps that share a timestamp lose a reading,** which can inflate a capacity. The second reading gets `ERR old`, so the first step is counted for half the time until the next one, and its cycle can still be sound. Date each step's first reading at least a millisecond after the one before.
- **A channel's clock that's set back loses readings,** which can show false wear. They get `ERR old`, as a harmless resend does, until the clock has caught up, so a discharge seems shorter than it was. Send times in UTC, which has no summer time, and don't set a clock back during a test. If a reading gets `ERR old` the first time that it's sent, use `EXCLUDE` on its cycle.
- **A live reading that's sent ahead of a backlog loses the backlog, and its cycles.** The backlog gets `ERR old`, and later cycles get numbers that are too low, with no flaw. That can't be undone, so have a channel send all of its backlog, in order, before any live reading.
- **A backlog has to arrive before the new channel's first reading.** After that, a moved cell's unsent readings from its old channel get `ERR late`, and their cycles are never numbered. To check that it has arrived, send `CELLS` before the new channel can send anything for the cell, and see that the cell's `last_reading` is the time of the last reading that the old channel logged for it. To check afterward, send that reading again: `ERR old` means that it arrived, and `ERR late` that it didn't. A stay that was ended by a build without `ERR late` may answer `ERR old` either way.
- **A test that stops on its last discharge's reading never counts that cycle.** It stays `unfinished`, even after `UNMOUNT`, so it shows no wear and isn't in CELLS' `flawed`. End each test with a resting reading, just after the discharge. You can still send one after the `UNMOUNT`, if it's dated before that, and the cell has no reading from a later stay.
- **A silence of up to `gap_s` passes for unbroken current.** A pause with no readings can then inflate a baseline and show false wear, or join two pulses into a cycle. Set `gap_s` just above the channel's longest interval.

### Cycles that are misjudged
- **An offset above `rest_c` passes for a charge or a discharge,** once it has outlasted a pulse. A pause can then add a cycle. Check what a resting channel reads: the default allows 0.01 mA for a 2 mAh cell.
- **`hold_c=-` takes any charge that reached the upper limit as full.** If charges do have a hold, one that's stopped before it ends can then show false wear.
- **A stray reading at the full rate can still finish a discharge.** If a loose clip logs one at the lower limit just as a discharge is interrupted, the cycle is sound, and can show false wear. Use `EXCLUDE` on it.
- **A stray reading can still finish a hold, or a charge.** One weak reading at the upper limit is enough, and can show false wear too.
- **A fast charge of an aged cell can be `unrated`,** once it reaches the upper limit within `pulse_s`. Its cycles then show no wear, so watch CELLS' `flawed`.
- **A charge can still get too low a rate.** If a gap hides its faster stage, and the slower one outlasts a pulse below the upper limit, it's compared at the slower rate.
- **A pulse is only known by its size and length.** A rise that's too small or too long for one can finish a charge, and a real last stage that's as brief as one makes it `undercharged`.
- **An incident in the rest after a charge misses that cycle, if it's sent before the discharge.** Until then, the cycle only lasts to the end of its charge. Its cell's row has `first=- last=-`, and the cycle can go on to show false wear. Send the same `INCIDENT` again once each of the group's cells has discharged.
- **An older build's cycles can't all be judged again.** A build without `unrated` saved too little to tell whether a charge had a rate or a brief rise, whether a discharge reached the limit at its rate, or whether two pulses were harmless. Those are judged as before, even in a step that was under way. Today's `overshot` applies to them all.

## What's proved
The proofs are about what a cell's readings show, which may not be what the cell did. "Where the proofs stop" says more.

These hold for a new server, after any sequence of requests (src/lifetime.stet):
- **A discharge never shows wear if its readings show an interruption.** An end of life rests on `eol_run` cycles in a row of one series, all below its threshold. Neither they nor their baseline are excluded, and the readings of each show that:
  - there was no gap and no move from the end of the charge until the discharge was seen to stop
  - no pause in the discharge was longer than a pulse
  - the charge's last reading had reached the upper limit, and the discharge's the lower
  - no pulse had it at either limit just before the end. That means a current over 10% above the rate, in the step's last `pulse_s`.
  - the discharge held its rate for longer than a pulse, and had a reading at the lower limit with a current within 10% of that rate
  - its capacity is what the trapezoid rule gives for all of that cycle's discharging, apart from pulses between steps.
- **A cycle whose charge rate is unknown is never compared,** with another cycle or a sister's. It's only sound if some step of its charge had no reading at the upper limit in its first `pulse_s`.
- **An end of life is always after its own baseline,** and so is every cycle of its run.
- **A cell's cycles come from its own readings.** Those are the confirmed readings of whichever channel its moves had put it on at the time. However it has moved, it has a cycle for each number that they've reached, and none beyond.
- **A lost backlog is told from a resend.** A reading from one of a cell's stays gets `old` or `late` exactly as "The protocol" says, unless it's over 5 minutes ahead. One that was counted is never `late`, however its cell has moved since.

These hold for each request or calculation:
- **Pulses and pauses.** A cell's cycle number only rises when a charging current has outlasted a pulse, and then by one. A charge that resumes with no discharge in between doesn't raise it.
- **Charge.** Steps hold exactly the charge that the trapezoid rule gives, with none for a gap. Only a charge or a discharge adds to a capacity, and it adds just what it holds.
- **Channels.** A channel never holds two cells at once, and a cell is never on two channels. A move only changes where that cell is from then on. It changes no cycles, and always comes after the cell's last reading. Without a time, it's only refused for an unknown cell, an occupied channel, or an `UNMOUNT` of a cell that isn't mounted.
- **Readings.** A reading only changes the cell that was on that channel at that time. It's counted exactly when it's later than all of that cell's others, and no more than 5 minutes ahead. A refused reading or move changes nothing.
- **Settings.** A new cell's `hold_c` and `gap_s` are the ones that its `CELL` states. Only a `CELL` or a `SET` that names a cell can change its settings, and those that it gives never have `baseline_cycle` at or below `formation`. It's only tested that a second `CELL` for a name is refused, and that a refused `CELL` or `SET` changes nothing.
- **Exclusions.** `EXCLUDE` and `INCLUDE` change the exclusions of just that cell and range, and `INCIDENT` of just the ranges that it reports. They change nothing else, and nothing at all if they're refused. No other request changes an exclusion. Once a cell's are all taken back, they're the same as a new cell's.
- **Which cycles are compared.** A cycle is sound exactly when what's recorded of it has none of the flaws above. Every sound cycle after formation that isn't excluded is compared, and no other is. The charges of any two of them ended within twice `margin_v`, plus 0.02 V, of each other.
- **Baselines.** If `baseline_cycle` names a compared cycle, that's the baseline of all whose rates are within 5% of its own. Any other gets the earliest baseline within 5% of its rates, or is its own if there's none.
- **End of life.** It's the first cycle that begins a run of `eol_run` low ones in its series, so such a run is never missed. With `eol_c`, a series only counts if its baseline's discharge rate is within 5% of that. `low_run` counts back to a series' latest cycle that isn't low.
- **Sisters.** An excluded cycle gives no capacity for a mean. Any two cells in a set have the same voltage limits, and sound cycles whose charge and discharge C-rates are both within 5%. Each cell that's compared is in just one set, and is only kept out of an earlier set by a member that ran differently.

### Where the proofs stop
They take readings at their word, so all that's under Limits applies to them too. So do these:
- **A rate is worked out from the readings that arrived.** Nothing proves that it's the rate that the cell ran at.
- **A reading's time decides whose it is.** If a move has no time, and the channel's clock differs from the server's, readings from around the move can go to the wrong cell.

The proofs begin once a request has been parsed, and end before its reply is put together. Only those about a new cell's `hold_c` and `gap_s` go back to the request's words. They trust the store, and say nothing of a request that panics. They also trust the code's conversions from a cell's mass and nominal capacity to its rest current, its hold current and its 1% limit on pulses.

Nothing checks the rules about channels or readings against data that's already on disk. A cycle that was saved by a build without the `sparse` flaw never gets it, and only the last readings of its charge and discharge are checked for a pulse.

Two rules are checked at every change, and nothing is saved if one is broken: a cycle number never goes back, and a cycle's measurements never change once the next cycle's charge has stopped. The latest cycle can still change, if its discharge goes on.

## What's only tested
Tests check the following on chosen or generated cases, but nothing proves it:
- A line's words become the right numbers and settings, and a time is rounded down however it's written. The rest of the protocol is only tested too.
- Each report passes the right cell, group, cycle, series and exclusions to the proved code, and prints its answer.
- A cell's cycles are listed once each and in order. The words "earliest", "first" and "in a row" above rely on that.
- A good cycle's readings make a sound cycle. That is, its record shows no gap, pause or pulse that didn't happen, and keeps its discharge's reading at the limit and its charge's rate. NOTES.md has two narrow exceptions, where readings are merged.
- A brief rise in a charge is found, even if it isn't over 10% above the rate.
- A rate is the *highest* current held, the totals behind `pulsed`, `varied` and `sparse` are right, and the right flaw is named.
- A move with a time is only refused for good cause, and a range only gets `no_such_cycle` if one of its ends is missing.
- An incident finds the cells and cycles that it overlaps, and is saved for all of them or none.
- Once exclusions are taken back, or `baseline_cycle` is `-` again, answers are as if that choice had never been made, whatever arrived in between.
- FADE's rows are in order.
- One dropout can't wear out a cell that still has its nominal capacity, at the default threshold.
- Efficiency, retention, the figures per gram and the sisters' statistics are worked out correctly.
- Confirmed readings, moves and exclusions survive a crash, and `old` and `late` are still told apart after one.
- A cell from an older build keeps its settings, cycles and stays, and none of its counted readings is `late`.

test/readme.py runs the example above. test/lab.py runs 48 noisy channels against the built server. With 60 channels and 1,500 cycles each, it took 23 million readings in about a minute.
