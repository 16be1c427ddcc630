# Notes

## Rules that must always hold
1. I never get an estimate or an order that covers a room whose outline crosses itself or doesn't close, or whose measurements have changed since they were checked.
2. Every door and window fits its wall, and none overlaps another, whatever I correct later.
3. Every strip or piece comes whole out of one roll, board or length, and no two need the same part of it.
4. The pattern lines up from one strip to the next.
5. I buy whole packs and rolls: enough for the plans, and none that they leave unopened. An order covers every chosen finish of every room exactly once.
6. The plans leave no floor or wall bare. Skirting covers the foot of every wall, except that it never crosses an opening whose sill is under 100 mm.
7. A line that's refused costs me none of my measurements.
8. If I type a hint's commands in order, each is accepted, the outline then passes `check`, and wall 1 is still the wall where I started. I also still have every door and window, apart from one that overlaps an opening on the kept entry of a doubled wall.
9. If one wrong length is all that keeps the outline open, by over 20 mm, and the true room would pass, `check` names that wall.
10. Every length that I gave for a product is in its line of the shopping list.
11. If `check` doubts a room's size, every shopping list for that room says so.
12. Once a change to a saved room gets its `OK`, no dropped connection, crash or restart loses it, and no connection with an older view overwrites it.
13. A swap reaches every room of the job that has that product, or none of them. It changes no measurement, no room's check and no other product.

## Other rules

### Measuring
- An outline closes to the millimetre, and the server never changes a measurement itself.
- Openings may touch, and one may be above another.
- Changing a wall or the height, or entering a wall, calls for another `check`, and a saved room is saved as not checked. The chosen finishes stay, and are planned afresh. `new` forgets them.
- Adding or correcting a wall steps out of the one that was entered.
- Deleting wall 1 makes the next one wall 1, which is then what `along` and `across` go by.

### Hints
- A gap of up to 20 mm each way is put down to tape error, and that hint only ever lengthens walls. A hint about a wrong length gives the one that closes the outline, which may differ from the tape by that much.
- If a wall was entered twice running, the hint keeps the entry that has openings. If both have, it keeps the longer. If neither has, or they're equally long, it keeps the first.
- If the last wall repeats wall 1, the hint always keeps wall 1. It gives wall 1 the last one's length if that one is longer and has openings.
- Either of those hints enters the deleted wall's openings in the kept one. An opening that overlaps one that's already there is taken to be that one measured again, and is left out, even if it's of another kind or size. The hint isn't offered if the kept wall would have over 20 openings.
- A wall that was missed before wall 1 goes after the last, so no hint says `insert 1`.
- `also measure` names a wall even if its hint would have closed some tape error too, or another hint is about its turn.

### Plans and their allowances
- A saw cut takes 3 mm from boards and skirting.
- Flooring is measured from wall to wall, with no expansion gap taken off.
- A piece of flooring is cut from the part of a board that it would be if that board were laid whole, so tongues, grooves and printed patterns are where they belong. What's ripped off a board's side isn't reused.
- The floor starts with a whole board, unless that leaves under a quarter of one against some wall. Then the rows or joints are slid to leave as much as they can.
- Trim is skirting alone, with no casings or coving.
- Paper goes on the walls in the order walked. Sideways, the pattern needn't meet at the corner where it started.
- Each piece of paper has 50 mm over at both ends. An opening saves paper only in strips that lie wholly within its width. A strip that needs no paper keeps its number, and is left out of the plan.
- Each roll is taken to lose almost one repeat at its start. Positions on a roll are from the first time that the fitter's chosen motif appears, also for a half drop. So a dropped strip can cost a repeat and a half at the roll's start.

### Shopping lists
- A list has nothing on top for spares or thresholds, and offcuts don't move between rooms.
- A repeat of 0 means plain paper, so its line gives no repeat and no half drop.
- If any chosen finish can't be planned, there's no estimate at all. A refusal has no hints about unlikely sizes.
- An order counts the rooms with no finishes among its rooms, and gives a hint about a product's size once for each line that has it.
- If a room is changed while its job's order is being worked out, the order is for the rooms as they were. But if any is unchecked by the time it's ready, there's no list.

### Saving and swapping
- A line is read before its room or job is looked for, so one that can't be read gets that refusal even if the room is gone. In a swap, a floor's direction or stagger gets `ERR usage:` whatever else is wrong with the product.
- `save` gives the first refusal that applies of `gone`, no height, `taken` and `limit`. A room's own name is taken too. Forgetting my own room leaves it gone, as it would anyone's.
- A change may have been saved or not if it never got its reply, or if its `ERR storage:` says so. The saved room may then have it until the next change that gets an `OK`, and such a swap can turn up after a restart.
- Whoever has a room at hand when it's swapped has the new product from their next line on, even if another change was already under way. They stay in any wall that they've entered, and a copy that they save has the new product too.
- A swap for the very same product is saved and answered like any other.

### Hanging up
- A worker who leaves a long reply unread for a minute, or through a shutdown, is dropped, and loses an unsaved room.
- The server sends the export unasked before it hangs up for a shutdown, a long silence, or a wait for memory that fails. That's the room as this connection last had it, even if it's saved or gone.
- A shutdown doesn't wait for lines that haven't been answered. The export has every measurement that got an `OK`, and no others.
