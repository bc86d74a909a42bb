# One Photo, Many Crops
Outline what matters in a photograph, and see the best crop for every banner and thumbnail shape, with room kept for a headline. It's a full-screen terminal program, and needs only the photograph's size.

    stet build
    tmp/main campus.json

If campus.json is already there, the work carries on from it. It's laid out for a terminal of 80 by 24 or more.

```
       ┌ 6000×4000 ──────────────────────┐        ╭ Boxes ─────────────────────╮
       │░░░░░░░░░░░░░░░░░░░░░░░░░░░░░░░░░│        │█ Tower                 keep│
       │░░░░░░░░░░░░░░░░░░░░░░░░░░░░░░░░░│        │▒ Students             whole│
       │                    ┏Tower┓      │        │× Bins             leave out│
       │    ≡≡HEADLINE≡≡    ┃     ┃      │        │                            │
       │    ≡≡≡≡≡≡≡≡≡≡≡≡    ┃     ┃      │        │                            │
       │                    ┃     ┃      │        │                            │
       │                    ┗━━━━━┛      │        │                            │
       │░░░░░░░░░░░░░░░░░░░░░░░░░░░░░░░░░│        │                            │
       │░░░╔Students╗░░░░░░░░░░░░░░░░░░░░│        │                            │
       │░░░╚════════╝░░░░░░░░░░░░░░░×Bi…×│        │                            │
       │░░░░░░░░░░░░░░░░░░░░░░░░░░░░×××××│        │                            │
       └─────────────────────────────────┘        ╰────────────────────────────╯
╭ Shapes ──────────────────────────────────────────────────────────────────────╮
│     Wide banner 3:1           Square tile 1:1          Phone header 9:16     │
│··············██████····          ········                    ·····           │
│···HEADLINE···██████····          ··████··                    ··███           │
│···≡≡≡≡≡≡≡≡···██████····          ··████··                    ·····           │
│··············██████····          ··≡Aa≡··                    ·≡Aa≡           │
╰──────────────────────────────────────────────────────────────────────────────╯
Suggested crop 6000×2000 at 0,550. Headline 2100×600 at 750,1250.
```
The shaded part is what the selected shape's crop leaves out. The picture is rounded to character cells, and the numbers are exact.

| Key | What it does |
|-|-|
| `k` `x` `w` | Draws a box around something to keep, to leave out, or that may appear only whole |
| `←` `→`, `↑` `↓` | Selects a shape, or a box |
| `Enter` | Places the selected box by hand, or the selected shape's crop, which pins it. The arrows then move it, `Space` switches between moving and resizing, `f` changes the step, down to one pixel, and `Enter` accepts or `Esc` cancels |
| `p` | Pins the shape's crop where it is, or unpins it |
| `e` | Edits a box's name and exact pixels, or a shape's name, proportions and headline size |
| `m`, `d` | Changes a box's mark, or deletes the selected box or shape |
| `a`, `z` | Adds a shape, or changes the photograph's size |
| `u`, `r` | Undoes, or redoes |
| `s`, `q` | Saves, or quits |

The file is JSON, with the `photo`, its `boxes` and its `shapes`. Coordinates are pixels from the photograph's top left corner. A shape with no crop, or no spot for a headline, leaves that member out. This is the banner above:

```json
{
  "name": "Wide banner",
  "ratio": {"width": 3, "height": 1},
  "headline_percent": {"width": 35, "height": 30},
  "pinned": false,
  "crop": {"x": 0, "y": 550, "width": 6000, "height": 2000},
  "headline": {"x": 750, "y": 1250, "width": 2100, "height": 600},
  "in_the_way": []
}
```

## What's proved
These hold of every plan, whether it was drawn or read from a file:
- Every crop, suggested or pinned, lies inside the photograph, in whole pixels and at exactly its shape's proportions.
- A suggested crop cuts through no box. It has all of each box marked keep, and none of one marked leave out.
- If any such crop has room for the headline, the suggested one does, and it's the largest that does. Otherwise it's the largest of all.
- A shape goes without a crop only if none works. Unless the photograph itself is too small, boxes are then named, and those alone rule out every crop. Each belongs to a group that rules out every crop, but wouldn't without it.
- A headline's spot has the size that was asked for, lies inside its crop and overlaps no box. It's missing only if the crop has no such spot.
- A pinned shape's crop is its pin. Changing the boxes, the photograph's size or another shape doesn't move it.
- The JSON that's made for saving has the plan's own crops and headline spots.

## What's only tested
- Which of several equally large crops is chosen, and which quiet spot. Both are compared with a model that tries every rectangle of a small photograph.
- The keys, the forms, undo, the drawing and the wording on the screen.
- Reading and writing the file, including a full disk, a power cut and editors who save at once.
- That the program doesn't crash or hang, and accepts every plan that fits. Ranges and indexes are checked as it runs.
- Speed. A plan with 300 boxes and four shapes took up to 0.2 s to open and save, and each edit repeats that search. It grows quickly from there, to seconds for 600 small boxes.

## The code
| Modules in src/ | What they have |
|-|-|
| geometry, boxes | Rectangles, proportions, and what each mark asks of a crop |
| region, search, headline, blockers | Finding a crop, a quiet spot, and the boxes in the way |
| shapes, plan | The outcome for each shape, kept in step with the boxes |
| plan_json, plan_file | The saved file |
| app, placing, forms | The state of the interface, and what the editor can do |
| view, keys, drawing, report, main | The screen and the keys |
