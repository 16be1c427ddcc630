# Reviews

## 2027-01-08, at d6e1133
**No bug found.**

### What I tried
All of it was against the built server, over sockets.

- 1,500 random rooms, walked either way, with openings and walls down to a few millimetres. A separate checker followed each printed floor, trim and paper plan. Each room then got one slip, and all 2,422 hints were typed in.
- 30,000 random steps by three connections, with kills between, against a model of saving, taking over, forgetting, swapping and ordering.
- Six workers measuring while a seventh swapped, through 20 kills and 20 shutdowns. No `OK` was lost, and no swap was left half done.
- 2,000 of the largest rooms, with every job swapped, 12 orders at once and a restart. That took 400 MB, and a bystander's slowest reply during the orders was 16 ms. With every plan near its limit, one order took 15 seconds, where README.md says about 9.
- Odd numbers, names (`as`, `half`, `-`, one that begins another), bytes and line lengths, a line cut off by a hang-up, and HTTP posts.
- Data files cut short, damaged, removed or replaced while in use, or reached through a link. A second server on the same folder, and a disk that refuses writes.

### For the owner to decide
README.md or NOTES.md allows each of these, but each could hurt a user. The worst come first.

1. **In a square room, the first hint can delete a real window.** Enter five walls of `3000 right`, having walked past the start, with `door 400 840 2040` in wall 1 and `window 900 1200 1200 900` in wall 2. `check` offers `delete 2` first, and the right one, `delete 5`, last. After `delete 2` the room passes with no window, since that's taken to be the door measured again. Should a hint say which opening it leaves out?
2. **A hint can turn the floor through a right angle.** In a checked 4000 by 3000 room, `floor 1285 192 9 along` takes 6 packs. Enter wall 1 again as wall 5, with a door, and follow the hint `delete 1`. The boards now run the other way, and take 7 packs. No reply says that they've turned.
3. **An order can be out of date when it arrives, and doesn't say so.** While the largest job's order was under way, another worker swapped oak for ash, and raised and rechecked a ceiling. The order came 14 seconds after those `OK`s, and was for the oak. With ordinary rooms, there's far less time for this.
4. **A swap can make two products into one.** With oak in the hall and ash in the lounge, `swap s oak floor 1380 193 8 as ash` gives no warning. Swapping ash back to oak then replaces the lounge's floor too, and its old sizes are lost.
5. **Retyping a floor can dodge or undo a swap.** A worker who only turns the boards, with `floor 1285 192 9 across`, drops the name, so a later swap of oak passes that room by. One who has the room during a swap isn't told, and `floor 1285 192 9 across as oak` puts the oak back. Either way, the order still has the old boards.
6. **After a kill, a data file that's been cut short is accepted.** With the last 800 bytes of its data gone, as from a bad copy, the server started without two swaps and two rooms that had got their `OK`. Only its log mentioned a cut. After a clean stop, it refuses the same file.
7. **An unsaved room is easy to lose.** `open`, `new` and `quit` drop it without asking, and so does leaving long replies unread for a minute. The export at a shutdown has no finishes. Anyone's `forget` is final, and the room's holder can't even `export` it afterwards.
8. **Just looking into a wall stops the job's order.** `enter 1` and `leave` in a saved room change nothing, but `order` is refused until someone checks that room again.
9. **A refused swap might turn up after a restart,** as NOTES.md says. I got `ERR storage: that may not have been saved`, but couldn't make the swap turn up.
10. **With very little memory, swapping hangs up on the worker.** With `STET_MEMORY=32M`, the 24th swap of the largest job got `BYE the server is full`. Nothing that had got an `OK` was lost. At 64M, 100 swaps passed.

I left out the limits that the owner has already settled: no sign-in, no spares, the 100 mm sill and the half drop's allowance.

## 2027-01-08, again, at e364ed6
**No bug found.**

### What I tried
All of it was against the built server, where the last review didn't look.

- Whether plans buy more than they need: 391 half-drop papers against the fewest possible rolls, 3,000 rooms before and after adding an opening, and 3,000 floors against their area.
- 3,766 rooms with alcoves and windows, each with one slip. Every hint was accepted and closed the outline. For a wrong turn, a missed wall or a doubled wall, one of them always gave the true room back.
- Products, openings and ceilings in the wrong unit, followed through to the order.
- Filling the server and restarting it, with memory limits from 16 to 550 MB.
- Jobs saved by the version before `swap`, then swapped, and read by that version again. 20,000 changes to the largest room, which kept the data folder under 7 MB.
- 2,000 workers at once, who each got their own room back at Ctrl-C. The server's replies piped back into it, an export pasted twice, lines sent after `quit`, and first lines that look like HTTP or telnet.
- Hints and plans for rooms of 200 walls, shaped as stairs or a comb. None took over a quarter of a second.

### For the owner to decide
These go on from the list above, with the worst first.

11. **A size that's ten times too large gets no hint, and the order comes up short.** A 4000 by 3000 room with a 2400 ceiling takes 6 packs of `floor 1285 192 9` and 7 rolls of `paper 10.05m 53cm`. After `swap s oak floor 1285 192cm 9` and `swap s fern paper 10.05m 530cm`, the order has 1 pack and 1 roll. The sizes are in its lines, but README.md's table doubts only small ones. Nor is an opening doubted: a sill of `90`, meant as 90cm, leaves out a length of skirting.
12. **A half drop can buy 17 rolls where 13 would do.** Take a 5000 by 4000 room with a 2800 ceiling, and `paper 10.05m 53cm 686 half-drop`. With the same allowances, nine rolls cut at 0, 3087 and 6174, and four cut at 343 and 3773, give all 35 strips. Of the 391 that I tried, 59 bought too many, and 50 of those by three or four rolls. README.md says only that another plan might need fewer. Skirting can be out too: in a 5590 by 2460 room, adding `door 2150 840 2040` to wall 1 takes `trim 4200` from 4 lengths to 5.
13. **A doubt about the ceiling never reaches the list.** With `height 240` in a room with no openings, only `check` asks about it. `estimate` and `order` give 1 roll in place of 7, with no hint, so whoever places the order never sees the doubt.
14. **With 512 MB, a full server works until it's restarted, and then answers nobody.** README.md says that 2,000 of the largest rooms take about 400 MB. With `STET_MEMORY=512M`, all 2,000 were saved and `order` worked. After a clean restart, every line that I tried, even `help` and `forget`, got `BYE the server is full`, after up to 30 seconds. Waiting four minutes or restarting again didn't help. At 256M and 400M it's the same, once the rooms fill the memory. Nothing was lost, a higher limit brought it back, and 550M was enough. I don't count it as a bug, since it takes rooms of 4,000 windows each: 2,000 ordinary ones were fine in 20 MB.
15. **The hints can leave out the wrong wall, and don't say that there are more.** That happened for 124 of 1,016 wrong lengths, each time because five others came first. With walls of 3240, 4580, 630, 380, 1090, 380, 3320, 4580, 400, 340, 1130 and 340, turning left after walls 4, 5, 10 and 11, wall 7 should be 3050. The hints name all five of the other walls that run that way, and not wall 7.
