# Notes

## Open questions
- **May the tenth of a second after Esc stretch while the program is busy?** It does. Keys that are typed during a search are read together when it ends, so Esc and the next key look like Alt however far apart they were, and both are ignored. That takes a search of over a tenth of a second, and so a few hundred boxes. Reading them as two keys would break rule 8. The alternative is to search in the background, so that keys are read as they come.

## Rules that must always hold
1. Every crop, suggested or pinned, lies inside the photograph, in whole pixels and at exactly the proportions that I asked for.
2. A suggested crop never cuts through a box marked whole, loses part of a box marked keep, or shows part of one marked leave out.
3. I'm told that no crop works only when none does, and then the boxes that are named really are in the way.
4. The headline's spot is inside its crop, and covers nothing that I outlined.
5. A crop that I pinned stays where I put it.
6. The coordinates that are saved are the ones that I saw, and a failed save or an unreadable file doesn't cost me my work.
7. A suggested crop is never less than three quarters as wide as the largest that honors every box. Within that limit it has room for the headline if any such crop has, and is the largest that does.
8. Alt with a key never deletes, moves or unpins anything, and never closes the form that I'm typing in.

## Other rules
- A new plan has three shapes: a 3:1 banner, a 1:1 tile and a 9:16 phone header, each with a headline. If the first question is dismissed, the photograph is 6000×4000.
- Proportions are two whole numbers, and only their ratio counts. A 1200x630 shape may get a crop that's smaller than 1200 by 630.
- Exactly three quarters of the width is enough, and nothing is rounded. If no crop that wide has room for the headline, the shape gets the crop that it would get with no headline. The screen then says "No room for the headline.", and the file has no spot for it.
- Among equally large crops, the best is the one most nearly centered on the things to keep, or on the photograph if there are none.
- If the boxes themselves leave only a small crop, even 1×1, it's still suggested, and they aren't named.
- A pinned crop may be of any size, and may break a box's rule. The editor is told which boxes it breaks.
- A quiet spot is one that no box overlaps, since the program never sees the picture.
- A headline's size is a percentage of its crop's width and height, rounded up. It goes in the middle of the gap that leaves the widest margin around it.
- A crop or a headline may touch a box's edge.
- If several groups of boxes clash, groups are named until the boxes that are left allow a crop. A list that's too long for the screen is cut short there, but each of its boxes is marked in the list of boxes and named in the file.
- A name that's too long for its row is cut short with an ellipsis, so that a box's numbers and a shape's "pinned" tag stay in view.
- Boxes have names that differ, and so do shapes. A box that isn't given one is called Box 1, Box 2 and so on.
- A side of the photograph is from 1 to 1,000,000,000 pixels.
- A new size for the photograph doesn't scale anything, and is refused if a box or a pinned crop wouldn't fit. A pinned shape has to be unpinned before its proportions change.
- Nothing is written until the editor saves. `q` and Ctrl-C ask about unsaved work. Ctrl-C while that question is up drops it.
- Ctrl-C accepts a box or a crop that's still being placed before it asks, as a step that can be undone. It drops what's typed in an open form, as Esc does, and doesn't ask about that.
- Unsaved work doesn't outlive a closed terminal or a signal.
- Quitting doesn't look at the file again. If someone replaces or deletes it after a save, the screen still says "Saved in", and `q` quits without asking.
- In a form, Alt with a key may edit the current field's text. Otherwise it does nothing. A key that follows Esc may be taken for Alt, but only within a tenth of a second.
- A folder that isn't there is noticed only at the first save, which fails until the folder is made.
- A file that isn't a valid plan is left alone, and the program exits with 1. Ctrl-C exits with 130.
- When a file is opened, only its pinned crops are taken from it. The other coordinates are worked out again.
- If someone else has changed the file since it was opened or saved, a save is refused once, and the next one replaces it, however much later that comes.
