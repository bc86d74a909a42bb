# One Photo, Many Crops
Outline what matters in a photograph, and see the best crop for every banner and thumbnail shape, with room kept for a headline. It's a full-screen terminal program, and needs only the photograph's size.

    stet build
    tmp/main campus.json

If campus.json is already there, the work carries on from it. It's laid out for a terminal of 80 by 24 or more.

```
       ┌ 6000×4000 ──────────────────────┐        ╭ Boxes ─────────────────────╮
       │░░░░░░░░░░░░░░░░░░░░░░░░░░░░░░░░░│        │█ Tower                 keep│
       │░░░░░░░░░░░░░░░░░░░░░░░░░░░░░░░░░│        │▒ Students             whole│
       │                    ┏Tower┓      │        │× Bins             leave out│
       │    ≡≡HEADLINE≡≡    ┃     ┃      │        │                            │
       │    ≡≡≡≡≡≡≡≡≡≡≡≡    ┃     ┃      │        │                            │
       │                    ┃     ┃      │        │                            │
       │                    ┗━━━━━┛      │        │                            │
       │░░░░░░░░░░░░░░░░░░░░░░░░░░░░░░░░░│        │                            │
       │░░░╔Students╗░░░░░░░░░░░░░░░░░░░░│        │                            │
       │░░░╚════════╝░░░░░░░░░░░░░░░×Bi…×│        │                            │
       │░░░░░░░░░░░░░░░░░░░░░░░░░░░░×××××│        │                            │
       └─────────────────────────────────┘        ╰────────────────────────────╯
╭ Shapes ──────────────────────────────────────────────────────────────────────╮
│     Wide banner 3:1           Square tile 1:1          Phone header 9:16     │
│··············██████····          ········                    ·····           │
│···HEADLINE···██████····          ··████··                    ··███           │
│···≡≡≡≡≡≡≡≡···██████····          ··████··                    ·····           │
│··············██████····          ··≡Aa≡··                    ·≡Aa≡           │
╰──────────────────────────────────────────────────────────────────────────────╯
Suggested crop 6000×2000 at 0,550. Headline 2100×600 at 750,1250.
```
The shaded part is what the selected shape's crop leaves out. The picture is rounded to character cells, and the numbers are exact.

A suggested crop shrinks to make room for its headline, but never to less than three quarters of the width that the boxes allow. If that isn't enough, the shape gets the crop that it would with no headline, and the screen says "No room for the headline."

If a shape that's out of view has no crop, or a pin that breaks a box, the heading says so, as in "Shapes 1–3 of 5, trouble in Phone and 1 more". No room for a headline isn't trouble, and saving and quitting ask nothing about it. A form may cover the heading and the previews, so while one is open the last line says the same of all the shapes, in view or not.

A shape may make an **exception** for a box: whole, trim, leave out or keep. For that shape alone, it takes the place of the box's own mark. Trim is only for a box whose own mark is keep, and lets the crop cut it so long as its middle pixel stays. A headline still avoids all of every box, and no exception moves a pin.

The picture and the list of boxes have the marks of the selected shape, and each preview has its own shape's. An exception has a star, as in `whole*` or `in the way*`, and so does the name of a shape that has any. A trimmed box is drawn with dashes, or as `▚`.

If the site shrinks your upload, or the original comes after a proof, `c` **scales** the plan to that copy's size. It has to be the same picture: one of the two sizes, scaled to the other's width or height and rounded down or up, gives the other. So 6000×4000 goes to 1024×683, and back. Each box's edges are rounded outward, so it still covers what it outlined. A pin stays pinned, and frames the same part as nearly as its exact proportions allow. The suggested crops are worked out again. A copy that's too small for any crop of a pinned shape is refused until you unpin it.

| Key | What it does |
|-|-|
| `k` `x` `w` | Draws a box around something to keep, to leave out, or that may appear only whole |
| `←` `→`, `↑` `↓` | Selects a shape, or a box |
| `Enter` | Places the selected box by hand, or the selected shape's crop, which pins it. The arrows then move it, `Space` switches between moving and resizing, `f` changes the step, down to one pixel, and `Enter` accepts or `Esc` cancels |
| `p` | Pins the shape's crop where it is, or unpins it |
| `e` | Edits a box's name and exact pixels, or a shape's name, proportions and headline size |
| `m` | Changes a box's own mark, and leaves its exceptions. If the shown shape has one for the box, the status line gives both marks until the next key. It's refused while any shape trims the box |
| `o` | Steps the selected box's exception, for the shape that's shown, through whole, trim, leave out, keep and none. It skips the box's own mark, and trim unless that mark is keep |
| `d` | Deletes the selected box or shape, with its exceptions |
| `a`, `z` | Adds a shape, or changes the photograph's size without scaling anything |
| `c` | Scales the plan to a larger or smaller copy of the photograph |
| `u`, `r` | Undoes, or redoes |
| `s`, `q` | Saves, or quits |

Alt with another key does nothing, except that in a form it may edit the current field's text, as Alt-B, Alt-F and Alt-D do at a command line. A terminal sends Alt as Esc and then the key, so a key that follows Esc within a twentieth of a second is taken for Alt. With hundreds of boxes a search can take longer than that, and if you type Esc and another key before it ends, those are taken for Alt too.

Nothing is written until you save, so closing the terminal drops unsaved work. `q` and Ctrl-C look at the file again. If it's missing or unreadable, or has other contents than you opened or last saved, the plan no longer counts as saved, and they ask. For other contents the question is "Someone else has changed campus.json. Save over it before you quit?" Your `y` is a save like any other, and the first one after each such change is refused.

The file is JSON, with the `photo`, its `boxes` and its `shapes`. Coordinates are pixels from the photograph's top left corner. A shape with no crop, or no spot for a headline, leaves that member out. This is the banner above:

```json
{
  "name": "Wide banner",
  "ratio": {"width": 3, "height": 1},
  "headline_percent": {"width": 35, "height": 30},
  "pinned": false,
  "crop": {"x": 0, "y": 550, "width": 6000, "height": 2000},
  "headline": {"x": 750, "y": 1250, "width": 2100, "height": 600},
  "in_the_way": []
}
```

A shape that has exceptions also has a member such as `"exceptions": [{"box": "Sign", "mark": "whole"}]`, where a mark is `whole`, `trim`, `leave_out` or `keep`. They're saved in the order of the boxes, and read in any order. A file is refused if an exception names no box, if a shape names a box twice, or if it trims a box whose own mark isn't keep.

A file with a member that the program doesn't know is refused too, and the message says which it is and where, as in `boxes[0].note`.

## What's proved
**Crops.** These hold of every plan, whether it was drawn or read from a file. A box's mark here is the one that it has for the shape:
- Every crop, suggested or pinned, lies inside the photograph, in whole pixels and at exactly its shape's proportions. A pinned shape's crop is its pin.
- A suggested crop has all of each box marked keep, none of one marked leave out, and all or none of one marked whole. It has the middle pixel of a box that its shape trims, and only a box whose own mark is keep can be trimmed.
- It's at least three quarters as wide as the largest such crop. If any that wide has room for the headline, the suggested one does, and it's the largest that does. Otherwise it's the largest of all.
- A shape goes without a crop only if none works. Unless the photograph itself is too small, boxes are then named, and those alone rule out every crop. Each is a needed part of some group of boxes that rules out every crop. With all of them deleted, the shape gets a crop.
- A headline's spot has the size that was asked for, lies inside its crop and overlaps no box. It's missing only if the crop has no such spot.
- One shape's exceptions never change another's crop, headline or boxes in the way.
- A box gets a warning if it's named as in the way or a pinned crop breaks its rule, and never otherwise. Putting that on the screen, with the right shape's marks, is only tested.
- A shape counts as in trouble if it has no crop or its crop breaks a box's rule, and never otherwise. Naming those that are out of view is only tested.

**Edits.**
- Apart from scaling, an edit stores the size, the box or the shape that it was given, and keeps all the rest, in order.
- Such an edit is refused if a box or a pin wouldn't fit, a pin would have the wrong proportions, a name would be blank or used twice, an exception would have no box, or trim would be anything but an exception for a box to keep. The plan accepts every other one.
- A form stores its answers, changes only what it's about, and never changes an exception. Only the form for scaling moves a pin.
- A pin changes only by `p`, by accepting a placement, by deleting its shape, by scaling, or by undo and redo. `p`, a placement and a deletion touch only the selected shape. Pinning takes the crop that was suggested, and a placement is accepted as it's shown.
- An exception changes only by `o`, by deleting its box or its shape, or by undo and redo. `o` changes just the selected shape's exception for the selected box, and a deletion leaves every other exception with its box and its shape. A new box or shape has none.
- `m` is refused, with a warning, if a shape trims the box, and never otherwise. The warning's words are only tested, and so is what the status line says of a change under an exception.
- A box goes only by being deleted, or by undo and redo.
- Outside a form, a key that's read as having Alt changes nothing, saves nothing and doesn't quit. Telling Alt from Esc, and what it does in a form, are only tested.
- Undo brings back the plan from before the last change. The first size isn't a step of its own, and nor is a new box's name.

**Scaling.**
- The plan accepts a size if it's the same picture as the size that the plan has now, by the rule above, and has room for a crop of each pinned shape. It refuses every other size.
- A plan that was scaled never refuses the size that it came from. Its boxes may be larger once it's back.
- A refusal leaves the plan as it was. So does scaling to the size that it already has, which isn't a step to undo.
- Each box's left and top edges are scaled and rounded down, and its right and bottom edges up. It has every pixel of the copy that shows any part of what it outlined.
- A pin stays pinned. Its longer side is as near to its scaled length as exact proportions and the copy's size allow, and its middle is then as near as it can be to its scaled middle. That takes no account of the boxes, so it may come to cut one.
- Every box and shape is still there, in order, with its name, mark, proportions, headline size and exceptions. No shape gains a pin, and one undo brings back the plan from before.

**The file.**
- The saved text has all of the plan: the photograph, the boxes and their marks, and each shape's name, proportions, headline size, exceptions, pin, crop, headline spot and boxes in the way.
- That text decodes to the same plan, with the same suggested crops. Any other text that decodes, such as one edited by hand, keeps its boxes, its pins and its exceptions. It has no exception that names a missing box, repeats a box or trims one that it may not.
- Only a missing file is taken for a new plan, and opening writes nothing.
- Only `s`, or `y` when quitting, writes the file, and what it writes is the plan that's being shown. A plan counts as saved only after a write that worked, or if the file had all of it when it was opened. It stops counting if the file is looked at again, and those same contents aren't read there. A failed save keeps the plan, and sets a warning.
- `q` and `y` quit only if that very key has read the plan from the file, or saved it there. Ctrl-C asks first unless it has just read the plan there, the photograph has no size yet or the question is already up. Which question is asked is only tested. What's typed in an open form isn't yet part of the plan.
- No file's contents can crash the code that decodes them and finds the crops, except by running out of stack or memory.

**Where the proofs stop.** The rules above are proved of the code that handles a key, applies a form, changes the plan, and encodes or decodes the file. These steps around it are only tested:
- Passing each key and form from the screen to that code. So it isn't proved that Ctrl-C reaches the code that asks about unsaved work, or that Enter submits the form that's shown.
- Reading a form's answers from the typed text, and that a form refuses no edit or size that the plan would accept.
- That opening accepts every file that decodes, and that a file edited by hand opens as the plan that it decodes to.
- Drawing the plan on the screen, and getting the saved text onto the disk.

The proofs take Stet's own libraries, such as JSON's, at their word. They don't show that the search ends, only that its answer is right when it does. That's why `stet prove` lists `Shape.outcome` and a few other functions as assumed to return.

## What's only tested
- Which of several equally large crops is chosen, with or without trimmed boxes, and which quiet spot. Both are compared with a model that tries every rectangle of a small photograph.
- Which way a tie goes when a pin is scaled, against the same model, and that each of its edges ends up within its shape's smallest crop, plus a pixel, of where it should be. From a rounded proof to its original, that's counted in the proof's pixels. Also that scaling keeps the selection, and that a refusal leaves the form open and says why.
- The screen's numbers, names, marks, stars and warnings. As random keys edit, save, quit and reopen a plan, each screen is compared with what a model makes of the file's text. Names and numbers of every length are tried at 80 columns.
- That every shape in trouble is in view or pointed out, as random keys edit plans of up to a dozen shapes, on screens of 80 by 24 and more.
- The picture and the previews, pixel by pixel for small photographs. Rounding to cells has one example.
- That each key does its job, the order that `o` goes in, how far an arrow moves things, which plan redo has waiting, and that main passes the opened plan to the interface.
- Alt. The whole program is sent what terminals send for Alt with some 200 keys, in forms, in placements, at the question on quitting and with a box or a shape selected.
- The order in which exceptions are saved, that a shape with none leaves the member out, and the message for a file that's refused.
- The disk: a full one, a power cut, a save that fails at any step, a file that someone else has changed, and editors who save at once. Three windows also edit, save and quit at random, while their file is deleted, replaced, put back and made unreadable.
- That the interface doesn't crash, and that nothing hangs. Its ranges and indexes are checked as it runs.
- Speed. Each edit, and each arrow key in a placement, repeats the search. That took about 0.01 s for 60 boxes and up to 0.6 s for 300. It grows quickly from there, to 3 s for 600 small boxes and 20 s for 1,000.

## The code
| Modules in src/ | What they have |
|-|-|
| geometry, boxes | Rectangles, proportions, and what each mark asks of a crop |
| region, search, headline, blockers | Finding a crop, a quiet spot, and the boxes in the way |
| scaling | What a box or a pin becomes in a copy of the photograph |
| exceptions, shapes, plan | Each shape's exceptions and its outcome, kept in step with the boxes |
| plan_json, plan_file | The saved file |
| app, placing, forms | The state of the interface, and what the editor can do |
| view, keys, keyboard, drawing, report, main | The screen and the keys |
