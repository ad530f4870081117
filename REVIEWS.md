# Reviews

## 2027-01-08, of 5ac549f
**Tried,** on the built program:
- 44,000 random commands, of which 5,800 were killed midway. Cells, clearances, pins, the choice of
  plate and every receipt were checked against the drawings by a separate model. Nothing was wrong.
- 3,800 races, each pausing one command at a file that it opens while two others run. These found
  bugs 2 and 5.
- Odd numbers, dates and names, links and pipes, files cut short or lost, and plates that were reopened,
  renumbered or put back.
- Filling plates of up to 2000 by 2000 with discs, gears, fins and rods, and with up to 1,296 parts.

No bug turned up in a shop where plates are only sealed and archived, apart from the wrong word in 5.
The others need a file or a folder to be moved or lost.

### Bugs, worst first
Each begins in a new shop, made by `plate init --width 20 --depth 10 --clearance 1`. `$A` is
`b.txt --height 10 --alloy Ti64 --due 2027-03-15`, `$Q` is the same with `--alloy Q`, and b.txt is 2 by 2.

**1. Once a plate is put back, a withdrawn part is printed, or a revised one is printed twice.**

    plate submit a $A; plate submit z $Q    # plates 1 and 2
    mv shop/open/1 held                     # the operator sets plate 1 aside
    plate submit a $A                       # a script sends it again: plate 3
    mv held shop/open/1
    plate withdraw a                        # exit 0, status=withdrawn
    plate seal 1                            # exit 0

- Right: a is on no sealed drawing (rules 11 and 12), or else a command stops and reports the second a,
  as `revise --plate` does.
- Seen: a is on plate 1's drawing, while `find a` says that it was withdrawn. With `revise a --height 20`
  in place of the withdrawal, sealing 1 and 3 puts a on both drawings, at 10 and at 20 mm (rule 10).
  With neither, it's on both too (rule 6). Nothing warns of it.

**2. A plate that's renumbered or taken out while a command waits for it is called sealed.**

    plate submit a $A
    flock shop/open/1 sleep 2 &             # stands for any command that has the lock
    sleep 0.5; plate submit a $A &
    sleep 0.5; mv shop/open/1 scrapped      # or to shop/open/7

- Right: `plate=1 status=open`, as before the move, or the part's place after it. Plate 1 was never sealed.
- Seen: `plate=1 status=sealed` and exit 0, which tells a script that its part is final. In fact the
  part is forgotten, or is on open plate 7. `find a` says the same, `draw 1` is headed "(sealed)", and
  `withdraw a` is refused with "plate 1 is sealed", though plate 7 is open and would let it go. `pin` and
  `revise` were refused in that way too.

**3. A shop that has archived all its plates and lost printer.json takes another printer.** Add
`--cell 0.5` to the first `init`.

    plate submit a $A; plate seal 1
    rm -r shop/sealed/1 shop/printer.json
    plate list                              # exit 2: "there's no shop at shop. Make one with init"
    plate init                              # exit 0
    plate submit b $A                       # exit 0, plate=2

- Right: exit 3 from all three. NOTES.md says that if printer.json is missing, "every command stops,
  `init` too", and that a shop's printer is fixed.
- Seen: the same shop, with its names and numbers, now has plates of 250 by 250 and cells of 1 mm, so
  outlines are taken at twice their size. An archived plate that's put back is reported as damaged.

**4. An archived part is reported on the wrong plate, and an open plate is called archived.**

    plate submit x $A; plate submit a $Q; plate submit b $Q; plate seal 2
    mv shop/sealed/2 shop/open/; rm shop/open/2/layout.svg    # reopens plate 2
    plate revise a --alloy Ti64             # plate=1
    plate seal 1; mv shop/sealed/1 archive
    plate find a

- Right: a is on plate 1, which is archived. That's where it was printed.
- Seen: "a is on plate 2, which is archived", while `list` shows plate 2 as open. It's the same once 2
  is sealed again without a. NOTES.md does say "the highest number that it was drawn under", but here
  both halves of the answer are false, and they send someone to the wrong build.

**5. `draw` and `seal` can call a new plate archived.** In a shop whose last plate is 3, pause `draw 4`
or `seal 4` just after it has looked for sealed/4. Submit a part that opens plate 4, run `seal 4`, and
resume. (`strace -e inject=openat2:signal=STOP:when=N` pauses it, with N at 4 for `draw` and 6 for `seal`.)
- Right: "there's no plate 4", or its drawing.
- Seen: "plate 4 is archived" and exit 1, while it's in sealed/. The window is tiny and nothing is lost.

### Gaps for the owner to decide
Each was tried, does what the documents say or allow, and could hurt someone.
- **An outline that's cut short is accepted,** by `revise` too. Piping in the first 7 bytes of a 4 by 3
  outline replaced the whole part with a smaller one, with exit 0. The rest of it has no clearance.
- **`draw` of a plate that was sealed by `mv` prints the sealed drawing, byte for byte, but the shop
  doesn't remember it.** If the operator prints from that and archives the plate without running `seal`,
  its number is used again, and a part that's sent again is printed again.
- **Removing a NAME.draft loses a part silently.** After a `withdraw a` was killed before its last
  rename, a was still on its plate. Once a.draft was tidied away, there was "no part a", and the drawing
  left it out.
- **Losing parts/NAME frees a sealed or withdrawn part's name,** and losing drawn/ frees archived names
  and numbers. The part was placed again each time, with no warning.
- **A pinned part's new outline is held by its box's corner.** Revising `..##/..##` to `####/..##` kept
  x=3, so the cells that the two share moved two to the right.
- **`--plate` refuses a pinned part,** even if the plate has room. That's the open question in NOTES.md.
- **A full plate is searched again by every submission.** One of 2000 by 2000, with 202 gears whose
  clearances were 3 to 24, cost each later submission 18 s. One with 156 sloping rods cost about as much.

## 2027-01-08, of 744ff20
The code is as it was in the review above, so its five bugs stand. This one looked elsewhere.

**Tried,** on the built program, with nothing wrong unless it's listed below:
- 6,260 failing system calls (EIO, EACCES, ENOSPC), one at a time in 16 commands. Each command gave its
  true answer or an error, took effect wholly or not at all, and could be run again after exit 3.
- In traces of ten commands, every file and folder that was changed was synced before exit 0.
- Up to 300 submissions at once, lookups among 1000 full sealed plates, and an outline and a lock that
  each took over five minutes to come.
- Filling plates of up to 2000 by 2000 with spirals, heat sinks and arrays of pins. The slowest
  submission took 13 s.
- The rims and the labels of 149 drawings, as geometry. I had nothing to view them with.
- Odd shop paths, line ends and closed standard streams, a shop made in a folder that's in use, and a
  shop from the version before `revise`.

I didn't try real power cuts or a second user account. A file of another owner's was replaced correctly
when `fchown` was made to fail. Again, no bug turned up in a shop where plates are only sealed and
archived elsewhere, apart from the path in 4.

### Bugs, worst first
Each begins in a new shop, with `$A` and `$Q` as above.

**1. Opening a plate takes over any folder named `next` in the shop, and overwrites a plate that's there.**

    plate submit a $A
    mv shop/open/1 shop/next    # the operator sets plate 1 aside, to print next
    plate submit z $Q           # exit 0

- Right: the folder is left alone, or the command stops. Neither README.md nor NOTES.md reserves that
  name, a new shop has no such folder, and a plate that's set aside under another name can be put back.
- Seen: shop/next is gone, and its plate.json was overwritten, so the plate's parts are lost for good.
  Nothing warns of it.
- If the plate had its drawing, no new plate can be opened, and the error says to remove its layout.svg.
  After that it's overwritten too.
- After `seal 1; mkdir shop/next; mv shop/sealed/1 shop/next/`, the submission moved the sealed plate
  and its drawing to shop/open/2/1, where they'd be deleted with plate 2. With `init --shop .` in a folder
  that had next/todo.txt, the first submission moved that file into plate 1.

**2. Two revisions can wait for each other for ever if a plate is renumbered.**

    plate submit a $A; plate submit b $A; plate submit y $Q; plate submit z $Q
    flock shop/open/2 sleep 2 &                      # stands for any command that has the lock
    sleep 0.5; plate revise a --alloy Q --plate 2 &
    sleep 0.5; mv shop/open/1 shop/open/3
    plate revise z --alloy Ti64 --plate 3

- Right: both end once the `flock` does. NOTES.md allows renumbering, and nobody else has a lock.
- Seen, in 3 runs of 8: both hung until I killed one, after 130 s. Meanwhile `submit c $A` and `seal 2`
  hung too, so plate 2 was sealed and couldn't get its drawing. Nothing was lost.

**3. An archived plate is called empty if it was given an emptied plate's number.**

    plate submit a $A; plate submit z $Q; plate withdraw a
    mv shop/open/2 shop/open/1    # closes the gap in the numbers
    plate seal 1; mv shop/sealed/1 archive
    plate draw 1

- Right: "plate 1 is archived", as `find z` says. It was drawn with z on it.
- Seen: "plate 1 is empty", from `draw 1`, `seal 1` and `revise --plate 1`. That says that nothing was
  printed.

**4. `seal` prints a path that doesn't exist if the shop's path isn't UTF-8.** With
`PLATE_SHOP=$'b\xfcro'`, which is Latin-1, run `init`, `submit a $A` and `ls "$(plate seal 1)"`.
- Right: the drawing's path, byte for byte.
- Seen: exit 0, with the byte FC printed as F4 8F BB BC, so `ls` finds no such file. The drawing is saved.

### Gaps for the owner to decide
Each was tried, does what the documents say or allow, and could hurt someone.
- **An older `plate` brings a withdrawn part back.** README.md warns of it, but nothing stops it. One
  resend by the version before `revise` put the part on the sealed drawing, while `find` said "withdrawn".
- **A plate that's moved into another's folder is forgotten.** With plate 2 sealed,
  `mv shop/open/1 shop/sealed/2` makes sealed/2/1. There was then "no part a", and a resend placed it again.
- **Saving a preview as shop/open/1/layout.svg stops every submission that picks plate 1,** with exit 3
  and "it was sealed". `list` shows nothing wrong.
- **A part that's due next year can make an urgent plate late.** One of 300 mm took a plate that was due
  the next day from 2h16m to 17h05m. `submit` has no way to keep it off.
- **`list` waits until the open plates stop changing.** With 200 of them, and three scripts revising due
  dates, it answered only when the scripts had ended, after 16 s in place of 0.07 s. With 40 it was quick.
- **The message after 10 s of waiting doesn't say who has the lock.** It says to end that run, and goes
  on about WASI and files that end in .saving~, neither of which applies here.
