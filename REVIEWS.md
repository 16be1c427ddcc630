# Reviews

## 2027-01-08, at d6e1133
**No bug found.**

### What I tried
All of it was against the built server, over sockets.

- 1,500 random rooms, walked either way, with openings and walls down to a few millimetres. A separate checker followed each printed floor, trim and paper plan. Each room then got one slip, and all 2,422 hints were typed in.
- 30,000 random steps by three connections, with kills between, against a model of saving, taking over, forgetting, swapping and ordering.
- Six workers measuring while a seventh swapped, through 20 kills and 20 shutdowns. No `OK` was lost, and no swap was left half done.
- 2,000 of the largest rooms, with every job swapped, 12 orders at once and a restart. That took 400 MB, and a bystander's slowest reply during the orders was 16 ms. With every plan near its limit, one order took 15 seconds, where README.md says about 9.
- Odd numbers, names (`as`, `half`, `-`, one that begins another), bytes and line lengths, a line cut off by a hang-up, and HTTP posts.
- Data files cut short, damaged, removed or replaced while in use, or reached through a link. A second server on the same folder, and a disk that refuses writes.

### For the owner to decide
README.md or NOTES.md allows each of these, but each could hurt a user. The worst come first.

1. **In a square room, the first hint can delete a real window.** Enter five walls of `3000 right`, having walked past the start, with `door 400 840 2040` in wall 1 and `window 900 1200 1200 900` in wall 2. `check` offers `delete 2` first, and the right one, `delete 5`, last. After `delete 2` the room passes with no window, since that's taken to be the door measured again. Should a hint say which opening it leaves out?
2. **A hint can turn the floor through a right angle.** In a checked 4000 by 3000 room, `floor 1285 192 9 along` takes 6 packs. Enter wall 1 again as wall 5, with a door, and follow the hint `delete 1`. The boards now run the other way, and take 7 packs. No reply says that they've turned.
3. **An order can be out of date when it arrives, and doesn't say so.** While the largest job's order was under way, another worker swapped oak for ash, and raised and rechecked a ceiling. The order came 14 seconds after those `OK`s, and was for the oak. With ordinary rooms, there's far less time for this.
4. **A swap can make two products into one.** With oak in the hall and ash in the lounge, `swap s oak floor 1380 193 8 as ash` gives no warning. Swapping ash back to oak then replaces the lounge's floor too, and its old sizes are lost.
5. **Retyping a floor can dodge or undo a swap.** A worker who only turns the boards, with `floor 1285 192 9 across`, drops the name, so a later swap of oak passes that room by. One who has the room during a swap isn't told, and `floor 1285 192 9 across as oak` puts the oak back. Either way, the order still has the old boards.
6. **After a kill, a data file that's been cut short is accepted.** With the last 800 bytes of its data gone, as from a bad copy, the server started without two swaps and two rooms that had got their `OK`. Only its log mentioned a cut. After a clean stop, it refuses the same file.
7. **An unsaved room is easy to lose.** `open`, `new` and `quit` drop it without asking, and so does leaving long replies unread for a minute. The export at a shutdown has no finishes. Anyone's `forget` is final, and the room's holder can't even `export` it afterwards.
8. **Just looking into a wall stops the job's order.** `enter 1` and `leave` in a saved room change nothing, but `order` is refused until someone checks that room again.
9. **A refused swap might turn up after a restart,** as NOTES.md says. I got `ERR storage: that may not have been saved`, but couldn't make the swap turn up.
10. **With very little memory, swapping hangs up on the worker.** With `STET_MEMORY=32M`, the 24th swap of the largest job got `BYE the server is full`. Nothing that had got an `OK` was lost. At 64M, 100 swaps passed.

I left out the limits that the owner has already settled: no sign-in, no spares, the 100 mm sill and the half drop's allowance.
