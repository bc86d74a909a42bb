# Notes

## Open questions
The spec is a short brief. These are the readings that the program follows until the owner says otherwise.

- **What is the best crop?** The largest that honors every box and has room for the headline. Among equally large ones, it's the one most nearly centered on the things to keep, or on the photograph if there are none.
- **Is room for the headline a must?** No. A smaller crop with room beats a larger one without. But if no crop has room, the largest is still suggested, and the screen says that the headline doesn't fit.
- **What is a quiet spot?** The program never sees the picture, so it's a spot that no box overlaps.
- **May a pinned crop break a box's rule?** Yes, since the spec promises that only of suggested crops. The editor is told which boxes it breaks.

## Rules that must always hold
1. Every crop, suggested or pinned, lies inside the photograph, in whole pixels and at exactly the proportions that I asked for.
2. A suggested crop never cuts through a box marked whole, loses part of a box marked keep, or shows part of one marked leave out.
3. I'm told that no crop works only when none does, and then the boxes that are named really are in the way.
4. The headline's spot is inside its crop, and covers nothing that I outlined.
5. A crop that I pinned stays where I put it.
6. The coordinates that are saved are the ones that I saw, and a failed save or an unreadable file doesn't cost me my work.
