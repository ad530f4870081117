# Notes

## Open questions
- What if the newer copy of a part is itself out of the shop, with no drawing, when the older one is put
  back? For now the older one counts. Once it's drawn, revised or withdrawn it's the newer of the two, so
  the other plate is refused if that's put back too.

## Rules that must always hold
1. All the parts on a plate are of one alloy.
2. My part lies wholly on the plate, and no other part comes within its clearance.
3. Once my part is accepted, only a `withdraw` or a `revise` that names it may drop it, alter it or
   change its plate. No rearrangement, race or crash does.
4. While my part is pinned, it's neither moved nor turned.
5. If I submit while the operator seals, my part is on the sealed drawing or on another plate.
6. My part is placed once, however often my script submits it, unless its plate is taken out of the shop
   with no drawing.
7. Of the plates where the search finds room, my part goes on the one where it adds the least time,
   unless I name its plate.
8. Once I have a drawing headed "(sealed)", from `seal` or from `draw`, archiving that plate never gets
   one of its parts placed again or its number reused, even with a race or a crash.
9. If a plate has no pinned part, and my part would fit with its parts in plain rows, that plate counts
   as having room.
10. Whatever races or crashes, a part that I revise is on exactly one plate, as its old version or its
    new one. It's never on two sealed drawings.
11. If I withdraw or revise while the operator seals either plate, by `seal` or by renaming, my answer
    is true: after exit 0 what I withdrew or replaced is on no sealed drawing, and after a refusal the
    part is as it was.
12. A withdrawn part never comes back, and its name is never free again.
13. Commands on one name act as if they ran in turn. One that's killed has taken effect wholly or not at
    all, with nothing to rerun or mend.
14. A plate that loses its last part never gets another or a drawing, and new plates get higher numbers.
15. If I name a plate and get exit 0, my part went on that plate and is on no other, even while the
    operator seals either one.
16. If my revision is refused, none of my changes was made, and nobody's part was moved.
17. Opening a plate never changes or moves anything that I put in the shop.
18. If the operator moves a plate by hand while my command runs, I get the answer from wholly before
    the move or wholly after it.
19. A part that I withdrew is on no sealed drawing, and no part is on two, even if a plate is set aside
    and put back.

## Other rules
- A due date never outweighs running time. It breaks ties between plates, and tells the operator which
  plate to start first. No part is refused for being late, and a tall part may lengthen the run of a
  plate that has an urgent one.
- All that an outline encloses belongs to the part. Other parts may use a bay that's open to the
  outside.
- An outline has no end mark.
- The printer has a least clearance, and a part may ask for more. Two parts keep the larger of their
  two. None is kept from the plate's edge.
- A part may be turned by quarter turns. It's never mirrored.
- A part stays on its plate, however that's rearranged, unless it's revised.
- A revision leaves a pinned part where it lies or is refused. Without `--plate`, one that only changes
  the due date moves nothing, and any other places an unpinned part as a new submission with the old
  version gone.
- With `--plate`, only that plate is tried, and the choice isn't remembered. The part's own refusals
  come first, then the plate's being sealed, archived, empty or unknown, then "alloy", and then "room".
  For a pinned part, those last two also say "pinned".
- `--plate` reads a number as `seal` does, so one that doesn't fit in 63 bits exits with 2.
- A revised part's own plate wins a tie, whatever the due dates. If the part was alone there, that plate
  takes any alloy, costs what a new one would and is used instead of one. A part that stays on its plate
  keeps its spot if it still fits there.
- A revised part that keeps its spot keeps its place in the order of acceptance, which the rows and a
  drawing's list follow. Otherwise it comes last.
- A revision that changes nothing succeeds, even on a sealed plate, and even if `--plate` names that
  plate. On an archived one it's refused.
- A version that the printer can't make is refused as that, even if the part is pinned.
- A command never gives up waiting for a lock, and says what it's waiting for after 10 s. So a
  submission that's suspended while it holds a plate's lock holds up that plate's drawing. A command
  on a part's name, `find` too, waits for any revision of that part to finish its search.
- Between plates that would gain the same time, a part takes the one whose due date is nearest its
  own, and then the oldest. A plate is due when its earliest part is.
- Plates are compared as they were when the search read them. A spot that still fits is taken, even
  if another plate has become quicker meanwhile.
- A plate is rearranged only if the part doesn't fit as it lies. Any of its unpinned parts may move.
  A receipt's `moved` counts the parts that this submission itself moved or turned.
- A part's name is unique in the shop, sealed and archived plates included. Unless it's archived, the
  same part sent again gets its present place, with `added_seconds=0`, and its pin is left alone. A
  part that differs from the present version is refused.
- Names and alloys are compared exactly, so Ti64 and ti64 never share a plate. Each is 1 to 200 ASCII
  letters, digits, dots, dashes or underscores, and starts with a letter or a digit.
- A clearance of N means N empty columns or N empty rows between any two cells of different parts.
- An outline's empty margins are cut off. Separate pieces in one outline move as one part.
- The time to melt a part is that for its whole outline, solid to its full height.
- Plates and outlines are at most 2000 cells on a side, and heights at most 10,000 mm.
- Anyone may pin, unpin, withdraw, revise or seal. Parts and pins on a sealed plate can't be changed.
- A plate that has a drawing is never changed. If it's moved back to open/, a command that would
  change it stops, until its layout.svg is removed or it's sealed again.
- A shop's printer is fixed. `init` may be repeated only with the same settings.
- If printer.json, open/, sealed/ or parts/ is missing from a shop, every command stops, `init` too.
  Put it back, or make an empty folder, or copy printer.json from a new shop with the same settings.
  That holds even once all its plates are archived, emptied or taken out. Only a shop that never took a
  part is no shop without its printer.json.
- A new plate's number is one more than the highest that's in the shop, archived or emptied. A seal
  that was stopped just before its drawing may use up its number too, and so may a command that was
  stopped just before it took a plate's last part.
- A plate that's deleted, or moved anywhere but straight into open/ or sealed/, has been taken out of
  the shop. If it never had a drawing it's forgotten. If `seal` is at work on it just then, it either
  gets its drawing and is archived, or gets none and is forgotten, and that `seal` exits with 1.
- If a command is killed just after a plate's last part has left, the empty folder may stay until a
  `seal`, a `draw` or a `--plate` names it. If it's deleted before that, they say that there's no such
  plate, and not "empty". Its number stays used.
- A command on a part's name acts on the copy that counts. An outdated copy still takes up its room, is
  counted by `list` and shows when its open plate is drawn.
- A `seal` that's refused for an outdated part leaves the plate in sealed/, so that no part joins it. If
  sealed/ has that number already, it stays in open/.
- Seals of different plates, and draws of sealed ones, take turns to save their drawings.
- The shop remembers the names that were on a drawing. So a part that joined a reopened plate is
  remembered only once that plate is sealed again.
- A submission that died before placing its part leaves its name free.
- A damaged open plate, or a plate that was renamed to anything but a number, stops `submit`, `list`,
  a revision that searches all the plates and any lookup that finds nothing, until it's mended or taken
  out. It's never overwritten.
- If the plate that `--plate` names has a second part of that name, as it may if it was taken out and put
  back, it's reported as damaged.
- A plate that's renamed to another number keeps its parts, and they're reported under that number.
  Its new number is remembered once `seal` is run on it, or `draw` if it's sealed. An archived part is
  reported under the highest number that it was drawn under.
- `draw` leaves a sealed plate's layout.svg alone if the shop remembers that drawing. If it doesn't, as
  after renumbering, `draw` replaces the file as `seal` would.
- Parts are looked up through the shop's parts/ folder, so a backup has to include it. If a part isn't
  where its entry says, every plate and record is searched, and a damaged one stops that. A missing
  entry is reported if the part is on an open plate. If it's on a sealed or archived one, or was
  withdrawn, its name is free.
- Drawing a sealed plate reads its parts' entries. A damaged one stops that, and a missing one is made
  again.
