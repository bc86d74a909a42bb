# Reviews

## 2027-01-08, at 55b50ea
**No bug found.** The first question below matters most: the program follows the ticket's rule, but that rule defeats one of the ticket's two purposes.

### What I tried
All of it in the built program, on a terminal.
- Scaling 1,200 random plans with pins and exceptions, with sides from 1 to 1,000,000,000, against a model in exact fractions. Also scaling twice, there and back, and to the same size between undo and redo.
- 400 runs of 200 random keys. Keys typed ahead into forms, pastes, odd names, Ctrl-C in a form, Ctrl-Z, a resize, and terminals from 1×1 to 300×100.
- Files that are empty, cut short, doubled, deeply nested, or have unknown or repeated members. Links, a missing folder, and a file that's replaced twice while it's open.
- Up to 300 boxes in grids, rings, diagonals, bars and nests. A search took 0.03 s or less for 60. For 300 in a grid it took up to 1.1 s, and for 600 small ones 6 s. That's about twice what README.md gives.

### For the owner to decide
Each of these was seen, and each is as TICKET.md, README.md or NOTES.md says.

1. **Should `c` accept the original of a proof whose size was rounded?** Start a plan at 1024x683, which is a 6000×4000 photograph shrunk to 1024 wide, and give `c` 6000x4000. It says "That isn't the same picture as 1024×683. For that width, try 6000x4002." Yet the ticket begins with "I plan on a small proof, and the original comes later", and `c` does accept 1024x683 from 6000×4000.
   - Proofs of 640×427, 800×533, 1280×853 and 1600×1067 are refused too, and so is the way back from the ticket's own 2560x1706. 1200×800 and 2048×1365 work.
   - Taking the advice saves a Square tile of 4002×4002, which the real photograph can't hold, and nothing warns of that. Following it with `z` and 6000x4000 puts it right, unless a box or a pin reaches the last two rows.
   - The other choice is to accept a size if scaling in either direction would be accepted.
2. **Should a scaled pin go on honoring the boxes that it honored?** On 6000×4000, keep Tower, 1100×1700 at 3700,0, and pin the suggested 9:16 crop, 2250×4000 at 3125,0. `c` with 2560x1707 makes it 954×1696 at 1336,6, and "Tower is cut." The same crop at 1336,0 would keep it. The warning is on the screen, but not in the file.
3. **Should boxes that only touched still allow a crop after scaling?** Keep Tower, 1100×1700 at 3700,700, and leave out Crane, 1700×1700 at 2000,700. A 9:16 shape has a crop. After `c` with 2560x1707 the boxes share a column, and no crop works. Both are named.
4. **Should `m` show what it did while the shape has an exception for the box?** With Phone shown and Sign as `whole*`, `m` changes Sign's own mark from keep to leave out, which leaves Banner with no crop. Sign's row and the status line still say `whole*`.
5. **Should a copy that's too small for a pinned shape be refused?** 15x10 with a 9:16 pin is. This is the open question in NOTES.md.

These can hurt too, but NOTES.md already has them as accepted rules:
- If the file is deleted after a save, `q` quits without asking, and the work is gone. So is unsaved work when the terminal closes.
- With 600 boxes, Esc and then `s` 0.4 s later, during a search, were both ignored.
- If the boxes leave a strip one pixel wide, a 1×1 crop is suggested, and no box is named.

## 2027-01-08, second review, at 5ad792e
**No bug found.** The first question below matters most, since it loses someone's work.

### What I tried
All of it in the built program, on a terminal, and where the review above didn't look.
- Which of the equally large crops is chosen, and which quiet spot, on photographs of real sizes. 3,665 crops from 1,000 random plans with exceptions agreed with a model of my own.
- Holding an arrow key down, with group portraits of 30 to 200 people and 3 or 12 shapes. The program fell behind by 0.4 s at most.
- Two editors on one file. A save onto a folder or a pipe, or past a limit on file size. Permissions, and file names that are very long or not UTF-8.
- Files with a byte-order mark, CRLF, UTF-16 or fractions. Names with line breaks, escape codes and joiners, from a file and from a paste.
- Alt as other terminals send it, twice in a row, and with its bytes apart. One form straight after another that was refused, and the selection after Esc and undo.

### For the owner to decide
Each of these was seen.

1. **Should the question on quitting say that someone else has changed the file?** A and B open one plan. B adds Bins and saves. A pins a crop and types `s` and `q`, as usual. The save is refused, but `q` wipes that warning and asks only "Save p.json before you quit?". `y` then replaces B's file, and Bins is gone.
   - If `s` and `q` arrive together, the warning is never drawn at all.
   - B's screen still says "Saved in", and B's `q` quits without asking, so neither of them learns of the loss.
   - This is as NOTES.md says: one refusal, and the next save replaces the file. The other choice is to repeat the warning in the question.
2. **Should a headline be a reason to cut a trimmed box that would fit whole?** On 6000×4000, keep Dean, 2000×3000 at 2000,500. A 16:9 shape with a headline of 40x25 gets 6000×3375 at 0,312, with all of Dean and no room for the headline. Let it trim Dean, and it gets 4992×2808 at 3,596, which has room but takes 96 rows off both his head and his feet. That's what NOTES.md's rules 2 and 7 ask for together, and there's no warning.
3. **Should Esc on a new box bring back the selection?** With the boxes Tower, Sign and Bins, select Sign or a shape, and press `k` and Esc. Bins is now selected, so `d` deletes Bins. The screen shows the selection, and no rule says where it should be.
4. **Should trouble that's off the screen be pointed out?** At 80×24:
   - A fourth shape with no crop shows only as "Shapes 1–3 of 4", and the plan is saved and closed without a word about it.
   - If a pin cuts 15 whole boxes and shows a 16th that's marked leave out, the warnings end in "…" before they reach it, and its row is below the part of the list that's in view.

Smaller things, which I didn't count as bugs:
- Alt-Esc closes a form if its two bytes arrive 5 to 40 ms apart, though rule 8 says that Alt never does. I had to split them by hand, and sent together they're ignored. Alt-D, Alt-Delete and Alt-Backspace are safe with the same gaps.
- A pasted size with no-break or hair spaces is refused, though it looks just like `6000 × 4000`, and the message doesn't say what's wrong with it.
- A save parts the file from its hard links, so the other name keeps the old plan.
