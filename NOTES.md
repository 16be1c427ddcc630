# Notes

## Open questions
- **How nearly must an outline close?** The spec gives no tolerance, so it has to close to the millimetre. The server points out a gap that looks like tape error, but never changes a measurement by itself.
- **Should rooms be saved?** The spec doesn't ask for it, so a room lasts as long as its connection, and a dropped connection loses it. `export` gives lines that enter it again, and the server sends those unasked before it hangs up for a shutdown or a long silence.
- **Is trim more than skirting?** It's taken to be skirting alone, with no casings or coving.
- **Should the list include spares?** It has what the plans use, rounded up to whole packs, and no percentage on top.

## Rules that must always hold
1. I never get an estimate for an outline that crosses itself or doesn't close, or for measurements that I've changed since they were checked.
2. Every door and window fits its wall, and none overlaps another, whatever I correct later.
3. Every strip or piece comes whole out of one roll, board or length, and no two need the same part of it.
4. The pattern lines up from one strip to the next.
5. I buy whole packs and rolls: enough for the plan, and none that it leaves unopened.
6. The plans leave no floor or wall bare.
7. A line that's refused costs me none of my measurements.
