# Notes

## Open questions
- **Is a discharge that was paused, and then ran to its end, "interrupted"?** We take it to be, if the pause was longer than a pulse. It stays one cycle with one capacity, but it can't show wear. So a schedule that pauses every discharge, or ends each with a long hold at the lower limit, gets capacities and no fade.
- **What if cells are swapped before anyone tells the server?** Readings don't name their cell, and they aren't kept once they're integrated, so they can't be handed to another cell afterward. A move that's dated before a counted reading is refused. Record a move before the channel starts again.
- **Which rate decides the end of life?** Each pair of charge and discharge rates has its own baseline, and the cell is worn out at the first cycle that falls below the threshold at any of them. One such cycle is enough.
- **How brief is a pulse?** 60 seconds, unless the cell's `pulse_s` says otherwise.

## Rules that must always hold
1. A diagnostic pulse or a pause never adds a cycle.
2. An interrupted discharge never shows that a cell has worn out, either as the low cycle or as the baseline.
3. A cell that moves to another channel keeps its cycle numbers, and never gets a reading of that channel's previous occupant.
4. Cycles are only compared with cycles that ran at the same rates.
5. Each reading is counted once, however often it's sent, and no charge is made up for a time without readings.
6. Whatever the server has confirmed survives a crash, and a past cycle's measurements never change.
