# Notes

## Open questions
The spec is a short brief. These are the readings that the program follows until the owner says otherwise.

- **What is the best crop?** The largest that honors every box and has room for the headline. Among equally large ones, it's the one most nearly centered on the things to keep, or on the photograph if there are none.
- **Is room for the headline a must?** No. A smaller crop with room beats a larger one without. But if no crop has room, the largest is still suggested, and the screen says that the headline doesn't fit.
- **Can a crop be too small to suggest?** No. A 1×1 gap between two boxes to leave out is suggested, and the boxes aren't named. And if a box marked whole takes the middle 4000×3000 of a 6000×4000 photograph, the square tile is a 1000×1000 piece of the margin, since the 4000×4000 one has no room for the headline. The alternative is a least size for each shape.
- **What is a quiet spot?** The program never sees the picture, so it's a spot that no box overlaps.
- **May a pinned crop break a box's rule?** Yes, since the spec promises that only of suggested crops. The editor is told which boxes it breaks.
- **Does Ctrl-C keep a box or a crop that's still being placed?** Yes. It counts as unsaved work, so it's accepted before the question, as a step that can be undone.
- **Does Ctrl-C keep what's typed in an open form?** No. It's dropped, as by Esc, and isn't asked about. The alternative is to accept the answers if they can be used.
- **Should quitting look at the file again?** It doesn't. If someone replaces or deletes the file after a save, the screen still says "Saved in", and `q` quits without asking, though that work is then nowhere. The alternative is to read the file at `q`, and ask if it has changed.
- **What should Alt and a letter do?** It's read as Esc and then that letter, so that a key which quickly follows Esc isn't lost. So Alt-D closes a form and deletes the selected box or shape, which `u` undoes. The alternative is to ignore Alt outside a form, and with it a key that comes within 50 ms of Esc.
- **Should unsaved work outlive a closed terminal or a signal?** It doesn't. The alternative is a recovery file beside the plan.

## Rules that must always hold
1. Every crop, suggested or pinned, lies inside the photograph, in whole pixels and at exactly the proportions that I asked for.
2. A suggested crop never cuts through a box marked whole, loses part of a box marked keep, or shows part of one marked leave out.
3. I'm told that no crop works only when none does, and then the boxes that are named really are in the way.
4. The headline's spot is inside its crop, and covers nothing that I outlined.
5. A crop that I pinned stays where I put it.
6. The coordinates that are saved are the ones that I saw, and a failed save or an unreadable file doesn't cost me my work.

## Other rules
- A new plan has three shapes: a 3:1 banner, a 1:1 tile and a 9:16 phone header, each with a headline. If the first question is dismissed, the photograph is 6000×4000.
- Proportions are two whole numbers, and only their ratio counts. A 1200x630 shape may get a crop that's smaller than 1200 by 630.
- A headline's size is a percentage of its crop's width and height, rounded up. It goes in the middle of the gap that leaves the widest margin around it.
- A crop or a headline may touch a box's edge.
- If several groups of boxes clash, groups are named until the boxes that are left allow a crop. A list that's too long for the screen is cut short there, but each of its boxes is marked in the list of boxes and named in the file.
- A name that's too long for its row is cut short with an ellipsis, so that a box's numbers and a shape's "pinned" tag stay in view.
- Boxes have names that differ, and so do shapes. A box that isn't given one is called Box 1, Box 2 and so on.
- A side of the photograph is from 1 to 1,000,000,000 pixels.
- A new size for the photograph doesn't scale anything, and is refused if a box or a pinned crop wouldn't fit. A pinned shape has to be unpinned before its proportions change.
- Nothing is written until the editor saves. `q` and Ctrl-C ask about unsaved work. Ctrl-C while that question is up drops it.
- A folder that isn't there is noticed only at the first save, which fails until the folder is made.
- A file that isn't a valid plan is left alone, and the program exits with 1. Ctrl-C exits with 130.
- When a file is opened, only its pinned crops are taken from it. The other coordinates are worked out again.
- If someone else has changed the file since it was opened or saved, a save is refused once, and the next one replaces it, however much later that comes.
