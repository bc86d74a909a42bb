# Notes

## Open questions
None.

## Rules that must always hold
- **Crops.** Every crop, suggested or pinned, lies inside the photograph, in whole pixels and at exactly the proportions that I asked for.
- **Boxes.** A suggested crop honors every box as it's marked for that shape. It never cuts through a box marked whole, loses part of a box marked keep, shows part of one marked leave out, or loses the middle pixel of one marked trim. It cuts a box only if I let that shape trim it, and never one whose own mark is whole.
- **Headlines.** The headline's spot is inside its crop, and covers nothing that I outlined. A suggested crop is never less than three quarters as wide as the largest that honors every box. Within that limit it has room for the headline if any such crop has, and is the largest that does.
- **No crop.** I'm told that no crop works only when none does, and then the boxes that are named really are in the way. At 80×24 or more, the screen never looks as if all is well while a shape has no crop.
- **Pins.** A crop that I pinned stays where I put it.
- **Exceptions.** An exception stays with its box and its shape, through saving and reopening too, until I change it or delete one of them. It never changes another shape's crop, headline or boxes in the way.
- **Scaling.** Scaling loses no box, shape, pin or exception. Every box still covers all of what it outlined, and every pin frames the same part of the picture as nearly as it can. One undo brings back exactly what I had, and I can always scale straight back to the size that I came from.
- **My work.** The coordinates that are saved are the ones that I saw, and a failed save or an unreadable file doesn't cost me my work. `q` and Ctrl-C never drop my plan without asking, unless the file holds it at that moment.
- **Alt.** Alt with a key never deletes, moves or unpins anything, and never closes the form that I'm typing in.

## Other rules
### The plan
- Each of a new plan's three shapes has a headline. If the first question is dismissed, the photograph is 6000×4000.
- A side of the photograph is from 1 to 1,000,000,000 pixels.
- Proportions are two whole numbers, and only their ratio counts. A 1200x630 shape may get a crop that's smaller than 1200 by 630.
- A box that isn't given a name is called Box 1, Box 2 and so on.
- A box's middle pixel is at x plus half its width and y plus half its height, both rounded down.
- An exception that has come to equal its box's own mark is still an exception, and has a star. `o` steps on from it.

### Crops and headlines
- Among equally large crops, the best is the one most nearly centered on the things to keep, or on the photograph if there are none. All of a box that the shape trims counts as a thing to keep.
- If the boxes themselves leave only a small crop, even 1×1, it's still suggested, and they aren't named.
- If several groups of boxes clash, groups are named until the boxes that are left allow a crop.
- A pinned crop may be of any size. A trimmed box is "lost" if the pin lacks its middle pixel, and otherwise gets no warning.
- A headline's size is a percentage of its crop's width and height, rounded up. It goes in the middle of the gap that leaves the widest margin around it.
- A crop or a headline may touch a box's edge.

### Scaling
- A photograph of only a few pixels counts as the same picture as sizes of quite other proportions.
- A box is scaled across by the change in width, and down by the change in height. Boxes that touched may come to overlap.
- A square pin's width counts as its longer side. A tie goes to the larger size, and to the right or down.
- If a copy is too small for a pinned shape, the refusal names that shape.

### The screen
- A deletion selects the item that takes its place, or the one before if it was last. Once no boxes are left, the shown shape is selected.
- A list that's too long for the screen scrolls to keep the selected item in its middle.
- The step that `f` sets lasts from one placement to the next, but each placement begins by moving, not resizing.
- A name that's too long for its row is cut short with an ellipsis, so that a box's numbers, a shape's "pinned" tag and an exception's star stay in view.
- In the question on quitting, after "trouble in" and in what `m` says under an exception, a name is cut short only as far as the terminal's width needs, and to no less than 4 columns. Of two names, the longer is cut first. A control character in one is shown as �.
- If the sentence on the boxes in the way is too long, it's cut short, but each of them is marked in the list of boxes and named in the file. If any has an exception, their names are cut first, to as little as 10 columns.
- In the list of boxes, a warning takes the place of the mark, and an exception's star follows it. With no shapes, the screen shows the boxes' own marks.
- Trouble goes by the plan that's shown, so it follows a placement before that's accepted. A shape that the photograph is too small for is in trouble too.

### Saving and quitting
- Ctrl-C accepts a box or a crop that's still being placed before it asks, as a step that can be undone. It drops what's typed in an open form, as Esc does, and doesn't ask about that.
- If someone replaces or deletes the file, the screen still says "Saved in" until `q`, Ctrl-C or a save looks at it. From then on the plan isn't saved until the next save that works, even if the file is put back.
- Once a save has been refused for someone else's change, the next one replaces that change, however much later it comes.
- On quitting, anything but a regular file counts as unreadable. What one of my own saves had begun to write when it failed is never taken for someone else's change, so it gets the usual question and no refusal.
- A folder that isn't there is noticed only at the first save, which fails until the folder is made.
- Unsaved work doesn't outlive a signal. Ctrl-C exits with 130.

### Opening a file
- A file's pinned crops are the only crops taken from it, and the other coordinates are worked out again. It can count as saved whatever the order of its exceptions.
- A file that's refused is left alone, and the program exits with 1. One in which a box's own mark is trim is refused too.
- The message for a bad exception names its shape and its box. The one for unknown members names the first, in JSON's quotes, with control characters escaped. A name of over 100 bytes is cut short.
