# Notes

## Open questions
There are none.

## Rules that must always hold
1. The parts on a plate are of one alloy and lie wholly on it, and none comes within another's clearance.
2. Once my part is accepted, only a `withdraw` or a `revise` that names it may drop it, alter it or
   change its plate. No rearrangement, race or crash does.
3. While my part is pinned, it's neither moved nor turned.
4. Unless I name its plate, my part goes where it adds the least time, of the plates where the search
   finds room. A plate with no pinned part has room if its parts and mine fit in plain rows.
5. My part is printed at most once, whatever races or crashes, and even if plates are archived, or set
   aside and put back. However often I submit or revise it, it's on one plate in one version, and it's
   only placed again if that plate is taken out with no drawing. It's never on two drawings that `seal`
   or `draw` has headed "(sealed)". Once I withdraw it, it's on none, and its name is never free again.
6. My answer is true even if the operator seals meanwhile, by `seal` or by renaming. After exit 0, what
   I sent is on the sealed drawing or on another plate, and what I withdrew or replaced is on no sealed
   drawing. If I named a plate, my part is on that one and no other.
7. Commands on one name act as if they ran in turn. One that's killed has taken effect wholly or not at
   all, with nothing to rerun or mend. One that's refused has changed and moved no part.
8. A new plate's number is above that of every plate that has had a sealed drawing or lost its last
   part, even with a race or a crash. A plate that loses its last part never gets another, or a drawing.
9. If the operator moves a plate by hand while my command runs, I get the answer from wholly before the
   move or wholly after it.
10. Opening a plate never changes or moves anything that I put in the shop.

## Other rules
### Parts
- All that an outline encloses belongs to the part, but other parts may use a bay that's open to the
  outside. Empty margins are cut off, and separate pieces move as one part.
- A part may be turned by quarter turns, and is never mirrored.
- A clearance of N means N empty columns or N empty rows between any two cells of different parts. A part
  may ask for more than the printer's, and two parts keep the larger of theirs. None is kept from the edge.
- The time to melt a part is that for its whole outline, solid to its full height.
- Names and alloys are compared exactly, so Ti64 and ti64 never share a plate. Each is 1 to 200 ASCII
  letters, digits, dots, dashes or underscores, and starts with a letter or a digit.
- Plates and outlines are at most 2000 cells on a side, and heights at most 10,000 mm.
- A part that's sent again gets its present place, with `added_seconds=0`, and its pin is left alone. One
  that differs from the present version is refused. A submission that died before placing its part leaves
  its name free.

### Placing
- A due date never outweighs running time, and no part is refused for being late. Between plates that
  would gain the same time, a part takes the one whose due date is nearest its own, and then the oldest.
  A plate is due when its earliest part is.
- Plates are compared as they were when the search read them. A spot that still fits is taken, even if
  another plate has become quicker meanwhile.
- A plate is rearranged only if the part doesn't fit as it lies. A receipt's `moved` counts the other
  parts that this command itself moved or turned.
- A rearrangement tries up to 16 packings of the unpinned parts, and then plain rows if none is pinned.
- In plain rows, each part's box lies with its long side across, at turn 0 if that does it and otherwise
  at 90. Slots are as wide as the widest box and as deep as the deepest, with the largest clearance between
  them. Parts fill them from the plate's top left, across and then down, in the order accepted, each in its
  slot's top left corner. If there are too few slots, the same is tried with long sides down.

### Revising and withdrawing
- A revised part's own plate wins a tie, whatever the due dates. If the part was alone there, that plate
  takes any alloy, costs what a new one would and is used instead of one.
- A revised part that keeps its spot keeps its place in the order of acceptance, which the rows and a
  drawing's list follow. Otherwise it comes last.
- A revision that changes nothing prints the part's place, even on a sealed plate, and even if `--plate`
  names that plate. On an archived one it's refused.
- A version that the printer can't make is refused as that, even if the part is pinned.
- With `--plate`, the part's own refusals come first, then the plate's being sealed, archived, empty or
  unknown, then "alloy", and then "room". For a pinned part, those last two also say "pinned". A number
  that doesn't fit in 63 bits exits with 2, as it does for `seal`.
- A part that's sent to another plate gets the spot that a new part would, rearranging if need be.
- Withdrawing a part again gives `saved_seconds=0`, and any other command on it says "withdrawn".

### Sharing a shop
- Anyone may pin, unpin, withdraw, revise or seal.
- A shop's printer is fixed. `init` may be repeated only with the same settings.
- A command never gives up waiting for a lock, and says what it's waiting for after 10 s. So a submission
  that's suspended while it holds a plate's lock holds up that plate's drawing. A command on a part's
  name, `find` too, waits for any revision of that part. Seals take turns to save their drawings.
- A new plate's number is one more than the highest that's in the shop, archived or emptied. A command
  that was stopped just before it drew a plate, or took its last part, may use up that number too.
- An emptied plate's folder moves to drawn/N/emptied. After a kill it may stay until a `seal`, a `draw` or
  a `--plate` names it. If it's deleted before that, they say that there's no such plate, and not "empty".

### Plates that are moved by hand
- A plate that's deleted, or moved anywhere but straight into open/ or sealed/, has been taken out. If
  `seal` is at work on it just then, it either gets its drawing and is archived, or gets none and is
  forgotten, and that `seal` exits with 1.
- A plate in open/ that still has its drawing stops any command that would change it. A part that joins
  a reopened plate is remembered only once that plate is sealed again.
- A renumbered plate's parts are reported under its new number, which is remembered once `seal` is run
  on it, or `draw` if it's sealed. An archived part is reported under the highest that it was drawn under.
- `draw` leaves a sealed plate's layout.svg alone if the shop remembers that drawing. If it doesn't, as
  after renumbering, `draw` replaces the file as `seal` would.
- A command on a part's name acts on the copy that counts. If the newer copy is out of the shop with no
  drawing, the older one counts. Once that's drawn, revised or withdrawn, it's the newer of the two.
- An outdated copy still takes up its room, is counted by `list` and shows when its open plate is drawn.
  If `--plate` names that plate for the part, it's reported as damaged.
- A `seal` that's refused for an outdated part leaves the plate in sealed/, so that no part joins it. If
  sealed/ has that number already, it stays in open/.

### Damage
- If printer.json, open/, sealed/ or parts/ is missing, every command stops, `init` too, even once all
  the plates are gone. Put it back, or make an empty folder, or copy printer.json from a new shop with
  the same settings. Only a shop that never took a part is no shop without its printer.json.
- A damaged open plate, or a plate that was renamed to anything but a number, stops `submit`, `list`, a
  revision that searches all the plates and any lookup that finds nothing, until it's mended or taken
  out. It's never overwritten.
- If a part isn't where its entry in parts/ says, every plate and record is searched, and a damaged one
  stops that. A missing entry is reported if the part is on an open plate.
- Drawing a sealed plate reads its parts' entries. A damaged one stops that, and a missing one is made
  again.
