# Notes

## Open questions
None.

## Rules that must always hold
1. Every crop, suggested or pinned, lies inside the photograph, in whole pixels and at exactly the proportions that I asked for.
2. A suggested crop honors every box as it's marked for that shape. It never cuts through a box marked whole, loses part of a box marked keep, shows part of one marked leave out, or loses the middle pixel of one marked trim. It cuts a box only if I let that shape trim it, and never one whose own mark is whole.
3. I'm told that no crop works only when none does, and then the boxes that are named really are in the way.
4. The headline's spot is inside its crop, and covers nothing that I outlined.
5. A crop that I pinned stays where I put it. If I scale the plan, it stays pinned, and frames the same part of the picture as nearly as it can.
6. The coordinates that are saved are the ones that I saw, and a failed save or an unreadable file doesn't cost me my work.
7. A suggested crop is never less than three quarters as wide as the largest that honors every box. Within that limit it has room for the headline if any such crop has, and is the largest that does.
8. Alt with a key never deletes, moves or unpins anything, and never closes the form that I'm typing in.
9. One shape's exceptions never change another shape's crop, headline or boxes in the way.
10. An exception stays with its box and its shape, through saving and reopening too, until I change it or delete one of them.
11. After scaling, every box still covers all of what it outlined.
12. Scaling loses no box, shape, pin or exception, and one undo brings back exactly what I had.
13. `q` and Ctrl-C never drop my plan without asking, unless the file holds it at that moment.
14. If I can scale a plan to a size, I can scale it straight back.
15. At 80×24 or more, the screen never looks as if all is well while a shape has no crop.

## Other rules
- A new plan has three shapes: a 3:1 banner, a 1:1 tile and a 9:16 phone header, each with a headline. If the first question is dismissed, the photograph is 6000×4000.
- Proportions are two whole numbers, and only their ratio counts. A 1200x630 shape may get a crop that's smaller than 1200 by 630.
- Exactly three quarters of the width is enough, and nothing is rounded. If no crop that wide has room for the headline, the shape gets the crop that it would get with no headline. The screen then says "No room for the headline.", and the file has no spot for it.
- Among equally large crops, the best is the one most nearly centered on the things to keep, or on the photograph if there are none. All of a box that the shape trims counts as a thing to keep.
- If the boxes themselves leave only a small crop, even 1×1, it's still suggested, and they aren't named.
- A pinned crop may be of any size, and may break a box's rule. The editor is told which boxes it breaks, as they're marked for that shape. A trimmed box is "lost" if the pin lacks its middle pixel, and otherwise gets no warning.
- A quiet spot is one that no box overlaps, whatever its mark or exception, since the program never sees the picture.
- A headline's size is a percentage of its crop's width and height, rounded up. It goes in the middle of the gap that leaves the widest margin around it.
- A crop or a headline may touch a box's edge.
- If several groups of boxes clash, groups are named until the boxes that are left allow a crop. A list that's too long for the screen is cut short there, but each of its boxes is marked in the list of boxes and named in the file.
- A name that's too long for its row is cut short with an ellipsis, so that a box's numbers, a shape's "pinned" tag and an exception's star stay in view.
- In the question on quitting, after "trouble in" and in what `m` says under an exception, a name is cut short only as far as the terminal's width needs, and to no less than 4 columns. Of two names, the longer is cut first. A control character in one is shown as �.
- If a box with an exception is in the way, and the sentence that names those boxes doesn't fit, its names are cut short, to as little as 10 columns, before the list is.
- In the list of boxes, a warning takes the place of the mark, so an exception's star follows the warning, as in `in the way*`.
- A shape that the photograph is too small for has no crop, so it's trouble too. Trouble goes by the plan that's shown, so it follows a placement before that's accepted.
- With no shapes, the screen shows the boxes' own marks.
- A box's middle pixel is at x plus half its width and y plus half its height, both rounded down.
- An exception that has come to equal its box's own mark is still an exception, and has a star. `o` steps on from it.
- A new box or shape has no exceptions, even under an old name.
- Boxes have names that differ, and so do shapes. A box that isn't given one is called Box 1, Box 2 and so on.
- A side of the photograph is from 1 to 1,000,000,000 pixels.
- A new size from `z` doesn't scale anything, and is refused if a box or a pinned crop wouldn't fit. A pinned shape has to be unpinned before its proportions change.
- `c` takes a size if either it or the photograph's could have been made from the other: its height is the one that its width implies, rounded down or up, or its width is the one that its height implies. So a photograph of only a few pixels is the same picture as sizes of quite other proportions. It's compared with the size that the photograph has now. That size itself changes nothing, and isn't a step to undo.
- `c` refuses a copy that's too small for any crop of a pinned shape, such as 15×10 with a 9:16 pin, and names the shape. Once it's unpinned, the size is accepted.
- A box is scaled across by the change in width, and down by the change in height. Its left and top edges are rounded down, and its right and bottom edges up. So boxes that touched may come to overlap, and scaling back doesn't restore them as undo does.
- A scaled pin has the size, of those that have its exact proportions and fit in the copy, whose longer side is nearest to that side's scaled length. A square goes by its width. Its middle is then as near to its scaled middle as the copy's edges allow. A tie goes to the larger size, and to the right or down.
- A scaled pin takes no account of the boxes, so it may come to break one that was close to its edge. It then gets the usual warning.
- Nothing is written until the editor saves. `q` and Ctrl-C ask about unsaved work. Ctrl-C while that question is up drops it.
- Ctrl-C accepts a box or a crop that's still being placed before it asks, as a step that can be undone. It drops what's typed in an open form, as Esc does, and doesn't ask about that.
- Unsaved work doesn't outlive a closed terminal or a signal.
- If someone replaces or deletes the file, the screen still says "Saved in" until `q`, Ctrl-C or a save looks at it. From then on the plan isn't saved until the next save that works, even if the file is put back.
- On quitting, anything but a regular file counts as unreadable. What one of my own saves had begun to write when it failed is never taken for someone else's change, so it gets the usual question and no refusal.
- In a form, Alt with a key may edit the current field's text. Otherwise it does nothing. A key that follows Esc may be taken for Alt, but only within a tenth of a second, or if both are typed during a slow search.
- A folder that isn't there is noticed only at the first save, which fails until the folder is made.
- A file that isn't a valid plan is left alone, and the program exits with 1. Ctrl-C exits with 130.
- A file isn't a valid plan if an exception names no box of the plan, if a shape names a box twice, or if it trims a box whose own mark isn't keep. The message names the shape and the box. Nor is it valid if a box's own mark is trim.
- A file with a member that the program doesn't know isn't a valid plan. The message names the first such member, in JSON's quotes, with control characters escaped. A name of over 100 bytes is cut short.
- When a file is opened, its pinned crops are the only crops taken from it. The other coordinates are worked out again. It can count as saved whatever the order of its exceptions.
- If someone else has changed the file since it was opened or saved, a save is refused once, and the next one replaces it, however much later that comes.
