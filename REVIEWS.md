# Reviews

## 2027-01-08, at 55b50ea
**No bug found.** The first question below matters most: the program follows the ticket's rule, but that rule defeats one of the ticket's two purposes.

### What I tried
All of it in the built program, on a terminal.
- Scaling 1,200 random plans with pins and exceptions, with sides from 1 to 1,000,000,000, against a model in exact fractions. Also scaling twice, there and back, and to the same size between undo and redo.
- 400 runs of 200 random keys. Keys typed ahead into forms, pastes, odd names, Ctrl-C in a form, Ctrl-Z, a resize, and terminals from 1×1 to 300×100.
- Files that are empty, cut short, doubled, deeply nested, or have unknown or repeated members. Links, a missing folder, and a file that's replaced twice while it's open.
- Up to 300 boxes in grids, rings, diagonals, bars and nests. A search took 0.03 s or less for 60. For 300 in a grid it took up to 1.1 s, and for 600 small ones 6 s. That's about twice what README.md gives.

### For the owner to decide
Each of these was seen, and each is as TICKET.md, README.md or NOTES.md says.

1. **Should `c` accept the original of a proof whose size was rounded?** Start a plan at 1024x683, which is a 6000×4000 photograph shrunk to 1024 wide, and give `c` 6000x4000. It says "That isn't the same picture as 1024×683. For that width, try 6000x4002." Yet the ticket begins with "I plan on a small proof, and the original comes later", and `c` does accept 1024x683 from 6000×4000.
   - Proofs of 640×427, 800×533, 1280×853 and 1600×1067 are refused too, and so is the way back from the ticket's own 2560x1706. 1200×800 and 2048×1365 work.
   - Taking the advice saves a Square tile of 4002×4002, which the real photograph can't hold, and nothing warns of that. Following it with `z` and 6000x4000 puts it right, unless a box or a pin reaches the last two rows.
   - The other choice is to accept a size if scaling in either direction would be accepted.
2. **Should a scaled pin go on honoring the boxes that it honored?** On 6000×4000, keep Tower, 1100×1700 at 3700,0, and pin the suggested 9:16 crop, 2250×4000 at 3125,0. `c` with 2560x1707 makes it 954×1696 at 1336,6, and "Tower is cut." The same crop at 1336,0 would keep it. The warning is on the screen, but not in the file.
3. **Should boxes that only touched still allow a crop after scaling?** Keep Tower, 1100×1700 at 3700,700, and leave out Crane, 1700×1700 at 2000,700. A 9:16 shape has a crop. After `c` with 2560x1707 the boxes share a column, and no crop works. Both are named.
4. **Should `m` show what it did while the shape has an exception for the box?** With Phone shown and Sign as `whole*`, `m` changes Sign's own mark from keep to leave out, which leaves Banner with no crop. Sign's row and the status line still say `whole*`.
5. **Should a copy that's too small for a pinned shape be refused?** 15x10 with a 9:16 pin is. This is the open question in NOTES.md.

These can hurt too, but NOTES.md already has them as accepted rules:
- If the file is deleted after a save, `q` quits without asking, and the work is gone. So is unsaved work when the terminal closes.
- With 600 boxes, Esc and then `s` 0.4 s later, during a search, were both ignored.
- If the boxes leave a strip one pixel wide, a 1×1 crop is suggested, and no box is named.
