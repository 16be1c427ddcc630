# Notes

## Rules that must always hold
1. I never get an estimate for an outline that crosses itself or doesn't close, or for measurements that I've changed since they were checked.
2. Every door and window fits its wall, and none overlaps another, whatever I correct later.
3. Every strip or piece comes whole out of one roll, board or length, and no two need the same part of it.
4. The pattern lines up from one strip to the next.
5. I buy whole packs and rolls: enough for the plan, and none that it leaves unopened.
6. The plans leave no floor or wall bare. Skirting covers the foot of every wall, except that it never crosses an opening whose sill is under 100 mm.
7. A line that's refused costs me none of my measurements.
8. If I type a hint's commands in order, each is accepted, the outline then passes `check`, and I still have every door and window, apart from one that overlaps an opening on the kept entry of a doubled wall.
9. Every length that I gave for a product is in its line of the shopping list.
10. Once a change to a saved room gets its `OK`, no dropped connection, crash or restart loses it, and no connection with an older view overwrites it.
11. I never get an order while any of the job's rooms is unchecked since its last change.
12. An order covers every chosen finish of every room exactly once, and has no pack that would stay unopened.
13. A swap reaches every room of the job that has that product, or none of them.
14. A swap changes no measurement, no room's check and no other product.
15. If `check` doubts a room's size, every shopping list for that room says so.
16. Typing a hint's commands leaves wall 1 as the wall where I started.
17. If one wrong length is all that keeps the outline open, by over 20 mm, and the true room would pass, `check` names that wall.

## Other rules
- An outline closes to the millimetre, and the server never changes a measurement itself.
- Walls that only touch count as crossing. Openings may touch, and one may be above another.
- Changing a wall or the height, or entering a wall, calls for another `check`. The chosen finishes stay, and are planned afresh. `new` forgets them.
- An unsaved room lasts as long as its connection, so a dropped connection loses it. So does leaving a long reply unread for a minute, or through a shutdown. The server sends the export unasked before it hangs up for a shutdown, a long silence, or a wait for memory that fails. That's the room as this connection last had it, even if it's saved or gone.
- A shutdown doesn't wait for lines that haven't been answered. The export has every measurement that got an `OK`, and no others. A change that never got its reply may have been saved or not.
- After `ERR storage:`, the room at hand is as it was. If the reply says that the change may not have been saved, the saved room may have it, until the next change that gets an `OK`.
- Entering a wall of a saved room saves it as not checked.
- A name's letters are a to z. A line that can't be read gets its usual refusal, even if the room is gone.
- `save` gives the first refusal that applies of `gone`, no height, `taken` and `limit`. A room's own name is taken too. Forgetting my own room leaves it gone, as it would anyone's.
- If a room is changed while its job's order is being worked out, the order is for the rooms as they were. But if any is unchecked by the time it's ready, there's no list.
- An order counts the rooms with no finishes among its rooms, and gives a hint about a product's size once for each line that has it.
- Whoever has a room at hand when it's swapped has the new product from their next line on, and stays in any wall that they've entered. A copy that they save has it too. Only choosing or skipping that finish undoes the swap there, even if another change was already under way.
- A swap that may not have been saved can turn up after a restart, in all of its rooms or in none.
- A swap for the very same product is saved and answered like any other.
- A swap's line is read before its job is looked for. A floor's direction or stagger gets `ERR usage:` whatever else is wrong with the product.
- Adding or correcting a wall steps out of the one that was entered.
- A gap of up to 20 mm each way is put down to tape error, and that hint only ever lengthens walls. A hint about a wrong length gives the one that closes the outline, which may differ from the tape by that much.
- `also measure` names a wall even if its hint would have closed some tape error too, or another hint is about its turn.
- The hint for a wall that was entered twice running deletes the second entry, or the first if only the second has openings. README.md says what it does if both have.
- Deleting wall 1 makes the next one wall 1, which is then what `along` and `across` go by.
- A room that closes gets a warning if every wall is under 1 m, or its ceiling is under 1.5 m or over 6 m.
- A repeat of 0 means plain paper, so its line gives no repeat and no half drop.
- If any chosen finish can't be planned, there's no estimate at all. A refusal has no hints about unlikely sizes.
- The list has what the plans use, rounded up to whole packs, with nothing on top for spares or thresholds. An order rounds up once for each line, and offcuts don't move between rooms.
- A saw cut takes 3 mm from boards and skirting.
- Flooring is measured from wall to wall, with no expansion gap taken off.
- A piece of flooring is cut from the part of a board that it would be if that board were laid whole, so tongues, grooves and printed patterns are where they belong. What's ripped off a board's side isn't reused.
- The floor starts with a whole board, unless that leaves under a quarter of one against some wall. Then the rows or joints are slid to leave as much as they can.
- Trim is skirting alone, with no casings or coving. Each piece is cut 50 mm over.
- Paper goes on every wall, in the order walked, and loses 20 mm to an overlap at each corner. Sideways, the pattern needn't meet at the corner where it started.
- Each piece of paper has 50 mm over at both ends. An opening saves paper only in strips that lie wholly within its width. A strip that needs no paper keeps its number, and is left out of the plan.
- Each roll is taken to lose almost one repeat at its start. Positions on a roll are from the first time that the fitter's chosen motif appears, also for a half drop. So a dropped strip can cost a repeat and a half at the roll's start.
