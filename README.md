# The Old Survey Mark

This is a map game for the terminal, in which you find brass survey disks from directions that were
written a century ago. They say that a disk lies 97 paces east of the schoolhouse, beside the railway.
The school is now one of three barns, and the railway is a curved line of hedges. You work out which
of these traces was which landmark, lay measuring lines and circles from them, and probe.

You have three probes for each disk, and one within 10 paces finds it. A find peels back the new map
to show the old one, while three misses show only the disk and its landmarks' traces. A season is five
disks, each in a new valley and harder than the last. Nothing is saved when you quit.

## How to play

You need a terminal of at least 80 by 24 that has braille characters. Build the game and start season
0, which is the same every time. If you leave out the number, you get a random season.

    stet build
    tmp/main 0

1. Read the notebook on the right. Its field guide says that the schoolhouse is now a barn, `■`.
2. Press Tab to visit a barn. This one has a row of coat pegs at waist height, so it was the school.
3. Type `m97,90` and press Enter. The ruler reads `line: 97 paces at 90° (back 270°)`.
4. Press `p` to probe. The game says `Brass!`, and the old map shows through.

| Key | What it does |
|-|-|
| arrows or `hjkl` | Move the cursor, which lands exactly on any symbol that it steps onto. Hold Shift to pan the map. |
| `+`, `-` | Zoom in or out. |
| Tab, Shift-Tab | Visit the traces that could be a landmark, or after a search the true landmarks. The row under the map gives you a close look at each. |
| `s`, `y`, `e` | Strike out or restore this trace, choose it and strike out the others, or erase all these guesses. |
| `m`, `c` | Start a line or a circle. Move the cursor, or type the paces (and for a line `,` and a bearing), and press Enter. For a sighting, type only the bearing, as in `m,130`. |
| Backspace or Ctrl-H, Esc | Take back one digit, point or comma, or cancel the measurement. |
| `r` | Repeat the last measurement from the cursor. |
| `u`, `x` | Take up the last measurement on the map in view, or all of them on both maps. |
| `z` | Take back your last change to the measurements or guesses, and then the one before. |
| `g` | Go to the nearest crossing of two measurements, and then the next nearest. |
| `p` | Probe. The hole is `*` if the detector murmured at a near miss, and otherwise `×`. |
| `o` | After a find, switch between the old map and the new. What you measure now shows on both. |
| `n` | After a search, go on to the next disk. |
| `?`, `q` | Read the help, or quit. |

Tab skips a trace for the landmark that you've struck it for. One that's struck for every landmark
that it could be turns gray, and its measurements are put away until you restore it or measure from it
again. When the search ends they all return, and the field guide marks your choices right or wrong.

### Limits
- Near the sheet's edge, the first presses of a pan may move only the cursor.
- Two circles with the same center and radius may count as two measurements, if they were made in
  different ways.
- A line's second comma goes back to its paces, so `m97,22,5` makes a line of 975 paces at 22°.
- A typed line ends on a whole pace, less than a pace from the exact spot. Its bearing reads as typed
  if it's over 80 paces long. From 27 to 80 paces it may read 1° off, and below that further off.
- With fewer than 256 colors, a trace that's lit up looks like any other.

## What's proved
The compiler proves these rules of the game's state and commands. They don't rule out a panic.
- A search has three probes, each at the cursor, and is won exactly when one lands within 10 paces of
  the disk. A miss murmurs exactly when it's within 25 paces. Probing a hole again is free.
- A search can't be skipped or restarted, and goes on the season's record as it ended. It gives out
  the old map only after a find, and the disk and its landmarks only once it's over.
- During a search, two disks with the same modern map and directions give the same map, rows under it,
  facts in the notebook and moves of the cursor, until a probe ends the search or tells them apart.
- A guess spends no probe and loses no measurement, and you can't strike out a landmark's last trace.
  You can't guess while you measure, and nothing changes a guess after the search.
- `z` puts your measurements, their order and your guesses back exactly as they were before your last
  change. It passes over probes without giving them back, and stops at the end of the search.
- `u` takes up just the last of the measurements that the game lists for the map in view.
- A distance is the true one, to the nearest pace. Zooming and resizing change only the view, and never
  the ruler's reading or the spot that `g` goes to.
- A measurement is refused while a number has a decimal point, or is over 999 paces or 360°. Otherwise
  it has exactly the paces that the game read from your typing, and repeating it keeps its length and
  bearing.

The directions are checked each time that a disk is set, and it's proved that no disk is played without
passing. They have to fit the disk on the old map. Those with traces have to fit it on the modern map
too, and fit nowhere there more than 10 paces from it, whichever look-alikes you pick, even with a pace
and a degree to spare. That check goes by the lines that are drawn, so the middle of a gap in the
railway's hedges may not count as "beside the railway".

## What's only tested
The tests check these rules, and no proof covers them in full.
- Every season has five disks that pass the checks, and the checks mean what the printed directions
  say. The clues can be seen on the screen, and a close look at a trace never misleads.
- Each key does its job, on the right trace or measurement. Numbers are read as you typed them, and
  bearings are right.
- The right measurements are put away, listed for each map and drawn. `g` finds every crossing, the
  cursor lands on symbols, and the field guide marks your choices correctly.
- The maps, names, messages and scale bar are drawn correctly, and the screen's layout, title bar and
  dialogs don't give the disk away.

To run the proofs and tests, use `stet prove --thorough` and `stet test --thorough --scripts`. NOTES.md
has the finer rules, and AGENTS.md is a guide to the code.
