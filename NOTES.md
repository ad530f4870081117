# Notes

## Open questions
The spec is silent on these. Each says what the program does today.

- **Should a due date ever outweigh running time?** It doesn't. Due dates break ties between plates,
  and tell the operator which plate to start first. No part is refused for being late, and a tall
  part may lengthen the run of a plate that has an urgent one.
- **Is the inside of an outline free?** No. An outline may be just the rim of a solid part, so all
  that it encloses belongs to the part. Other parts may use a bay that's open to the outside.
- **Whose clearance is it?** The printer has a minimum, and a part may ask for more. Two parts keep
  the larger of their two. None is kept from the plate's edge, since the grid is the printable area.
- **May a part be turned?** Yes, by quarter turns. It's never mirrored.
- **May rearranging move a part to another plate?** No. It stays on the plate that accepted it.

## Rules that must always hold
1. All the parts on a plate are of one alloy.
2. My part lies wholly on the plate, and no other part comes within its clearance.
3. Once my part is accepted it's never dropped or altered, by a rearrangement, a race or a crash.
4. While my part is pinned, it's neither moved nor turned.
5. If I submit while the operator seals, my part is on the sealed drawing or on another plate.
6. My part is placed once, however often my script submits it.
7. Of the plates where the search finds room, my part goes on the one where it adds the least time.

## Other rules
