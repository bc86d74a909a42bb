# One Photo, Many Crops
A web editor often has to make one photograph serve as a wide banner, a square tile and a tall phone header. With this program you outline what matters in the photograph, and it finds the best crop for each shape, with room kept for a headline. It saves the coordinates as JSON.

It's a full-screen terminal program, laid out for 80 columns by 24 rows or more. It never reads the photograph itself, and needs only its size.

## A first plan
Build the program, and start it on a file that doesn't exist yet:

    stet build
    tmp/main campus.json

1. It asks how large the photograph is. Type `6000x4000` and press `Enter`. A new plan already has a banner, a tile and a phone header.
2. Press `k` to draw a box around something to **keep**, and `Enter` to accept it where it is. Type its name, `Tower`, and press `Enter`.
3. Press `e` to give that box its exact pixels. Press `Tab` and `Ctrl-U`, and type `3700,700`. Press `Tab` and `Ctrl-U` again, type `1100x1700`, and press `Enter`.
4. Press `w` to draw a box around something that may appear only **whole**. Hold `←` and then `↓` until it's in the bottom left corner, and press `Enter`. Type `Students`, and press `Enter`.
5. Press `x` to draw a box around something to **leave out**. Hold `→` and then `↓` until it's in the bottom right corner, and press `Enter`. Type `Bins`, and press `Enter`.
6. Press `s` to save. The screen now looks like this:

```
       ┌ 6000×4000 ──────────────────────┐        ╭ Boxes ─────────────────────╮
       │░░░░░░░░░░░░░░░░░░░░░░░░░░░░░░░░░│        │█ Tower                 keep│
       │░░░░░░░░░░░░░░░░░░░░░░░░░░░░░░░░░│        │▒ Students             whole│
       │                    ┏Tow…┓       │        │× Bins             leave out│
       │    ≡≡HEADLINE≡≡    ┃    ┃       │        │                            │
       │    ≡≡≡≡≡≡≡≡≡≡≡≡    ┃    ┃       │        │                            │
       │                    ┃    ┃       │        │                            │
       │                    ┗━━━━┛       │        │                            │
       │░░░░░░░░░░░░░░░░░░░░░░░░░░░░░░░░░│        │                            │
       │╔Stu…╗░░░░░░░░░░░░░░░░░░░░░░×Bi…×│        │                            │
       │║░░░░║░░░░░░░░░░░░░░░░░░░░░░×░░░×│        │                            │
       │╚════╝░░░░░░░░░░░░░░░░░░░░░░×××××│        │                            │
       └─────────────────────────────────┘        ╰────────────────────────────╯
╭ Shapes ──────────────────────────────────────────────────────────────────────╮
│     Wide banner 3:1           Square tile 1:1          Phone header 9:16     │
│···············████·····          ········                    ·····           │
│···HEADLINE≡···████·····          ·····███                    ··███           │
│···≡≡≡≡≡≡≡≡≡···████·····          ········                    ·····           │
│···············████·····          ··≡Aa≡··                    ·≡Aa≡           │
╰──────────────────────────────────────────────────────────────────────────────╯
Suggested crop 6000×2000 at 0,550. Headline 2100×600 at 800,1250.
Bins (leave out) is 1000×1000 at 5000,3000.                 Saved in campus.json
←→ shapes  ↑↓ boxes  Enter move  m mark  o exception  e edit  d delete
k x w draw box  a add shape  z size  c scale  u r undo, redo  s save  q quit
```

The picture is a stand-in for the photograph, and its shaded part is what the selected shape's crop leaves out. Below it is a preview of each shape, and `←` and `→` select another. The pictures are rounded to character cells, but the numbers are exact.

Press `q` to quit. campus.json now has the `photo`, its `boxes` and its `shapes`, with coordinates in pixels from the photograph's top left corner. This is the banner, though the file spreads it over more lines:

```json
{
  "name": "Wide banner",
  "ratio": {"width": 3, "height": 1},
  "headline_percent": {"width": 35, "height": 30},
  "pinned": false,
  "crop": {"x": 0, "y": 550, "width": 6000, "height": 2000},
  "headline": {"x": 800, "y": 1250, "width": 2100, "height": 600},
  "in_the_way": []
}
```

Run `tmp/main campus.json` again to carry on from there.

## Crops and headlines
A suggested crop has all of each box marked keep, none of one marked leave out, and all or none of one marked whole. If no crop can do that, the screen names the boxes that are **in the way**.

The headline goes in a quiet spot, which is one that no box overlaps. A suggested crop shrinks to make room for it, but never to less than three quarters of the width that the boxes allow. If that isn't enough, the shape gets the crop that it would with no headline, and the screen says "No room for the headline."

You can also place a crop by hand, which **pins** it. A pin stays where you put it even if it breaks a box's rule, and the screen says which boxes it breaks.

A shape is in **trouble** if it has no crop, or a pin that breaks a box. If that shape is out of view, the heading says so, as in "Shapes 1–3 of 5, trouble in Phone and 1 more". A form may cover the heading and the previews, so while one is open the last line says the same of all the shapes, in view or not. No room for a headline isn't trouble, and saving and quitting ask nothing about either.

## Keys
| Key | What it does |
|-|-|
| `k` `x` `w` | Draws a box around something to keep, to leave out, or that may appear only whole |
| `←` `→`, `↑` `↓` | Selects a shape, or a box |
| `Enter` | Places the selected box by hand, or the selected shape's crop, which pins it. The arrows then move it, `Space` switches between moving and resizing, `f` changes the step, down to one pixel, and `Enter` accepts or `Esc` cancels |
| `p` | Pins the shape's crop where it is, or unpins it |
| `e` | Edits a box's name and exact pixels, or a shape's name, proportions and headline size. A pinned shape has to be unpinned before its proportions change |
| `m` | Changes a box's own mark, and leaves its exceptions. If the shown shape has one for the box, the status line gives both marks until the next key. It's refused while any shape trims the box |
| `o` | Steps the selected box's exception, for the shape that's shown, through whole, trim, leave out, keep and none. It skips the box's own mark, and trim unless that mark is keep |
| `d` or `Delete` | Deletes the selected box or shape, with its exceptions |
| `a`, `z` | Adds a shape, or changes the photograph's size without scaling anything. That's refused if a box or a pin wouldn't fit |
| `c` | Scales the plan to a larger or smaller copy of the photograph |
| `u`, `r` | Undoes, or redoes |
| `s` | Saves |
| `q` or `Ctrl-C` | Quits, and first asks about any unsaved work |

## Saving and quitting
Nothing is written until you save, so closing the terminal drops unsaved work.

`q` and Ctrl-C look at the file again. If it's missing or unreadable, or has other contents than you opened or last saved, the plan no longer counts as saved. They ask about a plan that isn't saved, and Ctrl-C at that question quits without saving.

For other contents the question is "Someone else has changed campus.json. Save over it before you quit?" Your `y` is a save like any other, and the first one after each such change is refused.

In the file, a shape with no crop, or no spot for a headline, leaves that member out. A file with a member that the program doesn't know is refused, and the message says which it is and where, as in `boxes[0].note`.

## Exceptions for one shape
If one shape can't honor a box, `o` lets it make an **exception** for that box: whole, trim, leave out or keep. For that shape alone, it takes the place of the box's own mark. Trim is only for a box whose own mark is keep, and lets the crop cut it so long as its middle pixel stays. A headline still avoids all of every box, and no exception moves a pin.

The picture and the list of boxes have the marks of the selected shape, and each preview has its own shape's. An exception has a star, as in `whole*` or `in the way*`, and so does the name of a shape that has any. A trimmed box is drawn with dashes, or as `▚`.

In the file, a shape that has exceptions has a member such as `"exceptions": [{"box": "Sign", "mark": "whole"}]`, where a mark is `whole`, `trim`, `leave_out` or `keep`. They're saved in the order of the boxes, and read in any order. A file is refused if an exception names no box, if a shape names a box twice, or if it trims a box whose own mark isn't keep.

## Scaling to another copy
If the site shrinks your upload, or the original comes after a proof, `c` **scales** the plan to that copy's size. It has to be the same picture: one of the two sizes, scaled to the other's width or height and rounded down or up, gives the other. So 6000×4000 goes to 1024×683, and back. Each box's edges are rounded outward, so it still covers what it outlined. A pin stays pinned, and frames the same part as nearly as its exact proportions allow. The suggested crops are worked out again. A copy that's too small for any crop of a pinned shape is refused until you unpin it.

## Alt
Alt with another key does nothing, except that in a form it may edit the current field's text, as Alt-B, Alt-F and Alt-D do at a command line. A terminal sends Alt as Esc and then the key, so a key that follows Esc within a twentieth of a second is taken for Alt. With hundreds of boxes a search can take longer than that, and if you type Esc and another key before it ends, those are taken for Alt too.

## What's proved
In short, these are proved for every plan and every key:
- Every crop lies inside the photograph, in whole pixels and at exactly its shape's proportions.
- A suggested crop honors every box as it's marked for that shape, and a shape goes without one only if none works.
- Pins and exceptions change only when you ask, and scaling loses none of them.
- The saved text has all of the plan and decodes to the same plan, and `q` doesn't drop unsaved work without asking.

Drawing the screen, getting each key to the code that handles it, reading what you type in a form and getting the text onto the disk are only tested. The rest of this section gives the exact rules, and the next says what the tests do. `stet prove` checks the proofs, and `stet test --scripts` runs the tests.

### Crops
These hold of every plan, whether it was drawn or read from a file. A box's mark here is the one that it has for the shape:
- Every crop, suggested or pinned, lies inside the photograph, in whole pixels and at exactly its shape's proportions. A pinned shape's crop is its pin.
- A suggested crop has all of each box marked keep, none of one marked leave out, and all or none of one marked whole. It has the middle pixel of a box that its shape trims, and only a box whose own mark is keep can be trimmed.
- It's at least three quarters as wide as the largest such crop. If any that wide has room for the headline, the suggested one does, and it's the largest that does. Otherwise it's the largest of all.
- A shape goes without a crop only if none works. Unless the photograph itself is too small, boxes are then named, and those alone rule out every crop. Each is a needed part of some group of boxes that rules out every crop. With all of them deleted, the shape gets a crop.
- A headline's spot has the size that was asked for, lies inside its crop and overlaps no box. It's missing only if the crop has no such spot.
- One shape's exceptions never change another's crop, headline or boxes in the way.
- A box gets a warning if it's named as in the way or a pinned crop breaks its rule, and never otherwise. Putting that on the screen, with the right shape's marks, is only tested.
- A shape counts as in trouble if it has no crop or its crop breaks a box's rule, and never otherwise. Naming those that are out of view is only tested.

### Edits
- Apart from scaling, an edit stores the size, the box or the shape that it was given, and keeps all the rest, in order.
- Such an edit is refused if a box or a pin wouldn't fit, a pin would have the wrong proportions, a name would be blank or used twice, an exception would have no box, or trim would be anything but an exception for a box to keep. The plan accepts every other one.
- A form stores its answers, changes only what it's about, and never changes an exception. Only the form for scaling moves a pin.
- A pin changes only by `p`, by accepting a placement, by deleting its shape, by scaling, or by undo and redo. `p`, a placement and a deletion touch only the selected shape. Pinning takes the crop that was suggested, and a placement is accepted as it's shown.
- An exception changes only by `o`, by deleting its box or its shape, or by undo and redo. `o` changes just the selected shape's exception for the selected box, and a deletion leaves every other exception with its box and its shape. A new box or shape has none, even under an old name.
- `m` is refused, with a warning, if a shape trims the box, and never otherwise. The warning's words are only tested, and so is what the status line says of a change under an exception.
- A box goes only by being deleted, or by undo and redo.
- Outside a form, a key that's read as having Alt changes nothing, saves nothing and doesn't quit. Telling Alt from Esc, and what it does in a form, are only tested.
- Undo brings back the plan from before the last change. The first size isn't a step of its own, and nor is a new box's name.

### Scaling
- The plan accepts a size if it's the same picture as the size that the plan has now, by the rule above, and has room for a crop of each pinned shape. It refuses every other size.
- A plan that was scaled never refuses the size that it came from. Its boxes may be larger once it's back.
- A refusal leaves the plan as it was. So does scaling to the size that it already has, which isn't a step to undo.
- Each box's left and top edges are scaled and rounded down, and its right and bottom edges up. It has every pixel of the copy that shows any part of what it outlined.
- A pin stays pinned. Its longer side is as near to its scaled length as exact proportions and the copy's size allow, and its middle is then as near as it can be to its scaled middle. That takes no account of the boxes, so it may come to cut one.
- Every box and shape is still there, in order, with its name, mark, proportions, headline size and exceptions. No shape gains a pin, and one undo brings back the plan from before.

### The file
- The saved text has all of the plan: the photograph, the boxes and their marks, and each shape's name, proportions, headline size, exceptions, pin, crop, headline spot and boxes in the way.
- That text decodes to the same plan, with the same suggested crops. Any other text that decodes, such as one edited by hand, keeps its boxes, its pins and its exceptions. It has no exception that names a missing box, repeats a box or trims one that it may not.
- Only a missing file is taken for a new plan, and opening writes nothing.
- Only `s`, or `y` when quitting, writes the file, and what it writes is the plan that's being shown. A plan counts as saved only after a write that worked, or if the file had all of it when it was opened. It stops counting if the file is looked at again, and those same contents aren't read there. A failed save keeps the plan, and sets a warning.
- `q` and `y` quit only if that very key has read the plan from the file, or saved it there. Ctrl-C asks first unless it has just read the plan there, the photograph has no size yet or the question is already up. Which question is asked is only tested. What's typed in an open form isn't yet part of the plan.
- No file's contents can crash the code that decodes them and finds the crops, except by running out of stack or memory.

### Where the proofs stop
The rules above are proved of the code that handles a key, applies a form, changes the plan, and encodes or decodes the file. These steps around it are only tested:
- Passing each key and form from the screen to that code. So it isn't proved that Ctrl-C reaches the code that asks about unsaved work, or that Enter submits the form that's shown.
- Reading a form's answers from the typed text, and that a form refuses no edit or size that the plan would accept.
- That opening accepts every file that decodes, and that a file edited by hand opens as the plan that it decodes to.
- Drawing the plan on the screen, and getting the saved text onto the disk.

The proofs take Stet's own libraries, such as JSON's, at their word. They don't show that the search ends, only that its answer is right when it does. That's why `stet prove` lists `Shape.outcome` and a few other functions as assumed to return.

## What's only tested
- The tests check which of several equally large crops is chosen, with or without trimmed boxes, and which quiet spot. Both are compared with a model that tries every rectangle of a small photograph.
- The same model checks which way a tie goes when a pin is scaled. Another test checks that each of the pin's edges ends up within its shape's smallest crop, plus a pixel, of where it should be. From a rounded proof to its original, that's counted in the proof's pixels. Others check that scaling keeps the selection, and that a refusal leaves the form open and says why.
- The screen's numbers, names, marks, stars and warnings are tested as random keys edit, save, quit and reopen a plan. Each screen is compared with what a model makes of the file's text. Names and numbers of every length are tried at 80 columns.
- Random keys also edit plans of up to a dozen shapes, on screens of 80 by 24 and more, to check that every shape in trouble is in view or pointed out.
- The picture and the previews are checked pixel by pixel for small photographs. Rounding to cells has only a few examples, and the screen above is one of them.
- Examples show that each key does its job, the order that `o` goes in, how far an arrow moves things, which plan redo has waiting, and that main passes the opened plan to the interface.
- The whole program is sent what terminals send for Alt with some 200 keys, in forms, in placements, at the question on quitting and with a box or a shape selected.
- Examples cover the order in which exceptions are saved, that a shape with none leaves the member out, and the message for a file that's refused.
- Saving is tried with a full disk, a power cut, a failure at any step, a file that someone else has changed, and editors who save at once. Three windows also edit, save and quit at random, while their file is deleted, replaced, put back and made unreadable.
- It's only tested that the interface doesn't crash, and that nothing hangs. Its ranges and indexes are checked as it runs.

## Speed
Each edit, and each arrow key in a placement, repeats the search. Its time depends far more on how the boxes lie than on how many there are, and the slowest case that was found is many tiny boxes marked whole, scattered at random.

These are the times for one arrow key in the built program. They come from about 150 random and grid layouts of each size, on a 6000×4000 photograph with three or four shapes.

| Boxes | Typical | Slowest |
|-|-|-|
| 60 | under 0.01 s | under 0.01 s |
| 300 | under 0.01 s | 0.2 s |
| 600 | under 0.1 s | 2 s |
| 1,000 | under 0.1 s | 8 s |

They aren't limits. An earlier review, with layouts of its own, saw up to 1.1 s for 300 boxes and 6 s for 600.

## The code
| In src/ | What's there |
|-|-|
| geometry, boxes | Rectangles, proportions, and what each mark asks of a crop |
| region, search, headline, blockers | Finding a crop, a quiet spot, and the boxes in the way |
| scaling | What a box or a pin becomes in a copy of the photograph |
| exceptions, shapes, plan, refusals | Each shape's exceptions and its outcome, the plan's edits, and why one is refused |
| plan_json, json_errors, plan_file | The saved text, what's said if it's wrong, and the file on the disk |
| app, placing, forms | The state of the interface, and what the editor can do |
| keys, quitting, alt_filter | What each key does, how the program ends, and telling Alt from Esc |
| view, drawing, report, hints, fitting, main | The screen, its pictures and its words |
| proofs/ | The terms that the plan's claims use, the harms that are ruled out, and the lemmas on proportions |
| view_tests/ | The tests of the screen and the keys, in a file for each subject. editor.tests runs the view for them |
| model.tests, screen_model.tests | Slow models of the search and the screen. Keep them, like the spec functions and test/crowd.py, apart from the code that they check |
| samples.tests, typing.tests | The plans and the keys that tests share |
