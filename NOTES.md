# Notes

## Rules that must always hold
1. The directions never lie. Each was true on the old map, within the precision that it states.
2. I can always work it out from what I can see. Some spot fits the traces on the modern map, and a
   probe at any spot that fits them finds the disk, whichever look-alikes I took for the landmarks.
3. A distance is the same at every zoom, and zooming never moves my cursor or my measurements. The
   scale bar always fits the map that's drawn.
4. I get three probes for each disk, no more and no fewer, and one that is in reach finds it.
5. A find shows me the old map. While I am still searching, nothing gives away it or the disk, beyond
   what my own probes told me.
6. No measurement is laid from a number other than the one that I typed.
7. Every season keeps its valleys, directions and disks.
8. A guess never loses a measurement. Each returns exactly as I laid it, in its place in the order.
9. Guessing costs no probe. Until the search ends, a right guess is treated exactly like a wrong one.
   Once it ends, nothing changes my guesses or their verdicts.
10. `g` lands within one pace of both measurements, on the same spot at every zoom.
11. Taking back a change leaves my measurements, their order and my guesses exactly as they were
    before it.
12. A landmark's name is never beside the wrong look-alike.
13. `u` takes up no measurement that isn't on the map in view.

## Other rules

### Seasons and searches
- Each kind of trace appears three times. Timber landmarks leave none, and the notebook says so.
- A close look at a trace may confirm it, rule it out or say nothing. Later disks say nothing more
  often, and no disk depends on a close look. Tab's order gives no hint.
- Precision is ±2 paces (±3 from 120 paces up), ±3° for a compass point, ±1° for a sighting, ±2
  paces for "in line between", and 10 paces for "beside".
- `p` does nothing while a measurement is being made. Probing a hole again adds `The detector
  murmured.` or `The detector was silent.` Holes show on both maps, the find's is `×`, and the help
  explains them.
- When a search ends, the map zooms out and the cursor goes to the disk.
- After the report, Enter starts the season with the next number, or season 0 after the largest.
- Quitting asks first, except from the report, and prints the season's tally.

### The map and the cursor
- The lines that could be a route in the directions are drawn over the other routes, on either map
  and at every zoom. Symbols, measurements and the names that go over lines may cover them. At the
  closest zoom, one is drawn within 12 paces of the disk, clear of the other routes, though it may be
  a look-alike.
- On the modern map, no two kinds of trace share a symbol, and in full color no two kinds of line
  share a color.
- Where symbols share a cell, the disk is on top, then a trace or an old landmark, then a probe's
  hole, and last a line's end. Of several ends or holes, the cursor lands on the latest.
- The cursor starts in the middle of the map, or on a trace if one is within 40 paces of there.
- After any search, Tab takes the true landmarks in the directions' order, starting from the first
  (Shift-Tab from the last). On the modern map it skips those that left no trace. Switching maps keeps
  its place in the order.
- While one map peels back, the *map in view* is the one that's coming.

### Names
- A name is whole, and next to its symbol, in that row or the one above or below. It never covers a
  symbol or another name, and the cursor's brackets give way to it.
- A name is *beside* a symbol in its row if there's one cell or none between them, so two cells are
  enough to keep them apart. A landmark's name, with or without `?`, is never beside another symbol
  like its own, which for the old map's great oak includes a tree. Nor is a plain name, such as
  `barn`, beside a barn that bears a landmark's name. This holds for each map, but not along the
  moving edge while one peels back from the other.
- A name with no clear room is left out, except for these, which then go over lines and are left out
  only if no place remains:
  - during a search, each chosen trace's, and that of the one that Tab last visited, unless it's
    struck. These traces are lit, and named as in `schoolhouse?`.
  - after a search, the disk's, and that of each of its landmarks with a symbol in the window, on
    either map.
  - any landmark's whose only clear room is beside a look-alike.

### The rows under the map
- During a search, off a trace, the first row begins with the nearest trace within 35 paces (before
  rounding), as in `barn: 10 paces away`. The lines within 20 paces follow, as far as it has room:
  those that could be a route in the directions and then the others, each group nearest first. After
  a search it gives only the lines, nearest first. With nothing to say, it says `open country`.
- The reading of a line that ends off the map ends with `, ends off the map`, while it's being made
  and once it's laid or repeated.
- After any search, laying a measurement replaces the closing message with the ruler's reading. The
  message comes back if all those laid since the search are taken up.
- `s` on a chosen trace says `It has to be one of them.`, `g` with no crossing says `No measurements
  cross on the map.`, and `z` with no change says `Nothing to take back.` The cursor stays, and the
  words take the place of the ruler or the closing message.
- Any command, even one that has nothing to do, clears those words and the detector's news, and any
  but `g` ends a round of `g`. A zoom does neither, nor does `.` with no measurement being made.

### Measuring
- Laying a line takes the cursor to its end, if that's on the map. A line that's given only a
  bearing is 250 paces long, or as long as the cursor has stretched it.
- Tab and `g` stretch a measurement that's being made. Repeating the last one, or taking the other
  tool, drops it.
- Each comma switches between a line's paces and its bearing. In a circle it counts as a point, and
  shows as a comma. A point shows as typed, with up to three digits after it, and a second in that
  number does nothing. A whole number that's too large shows as typed, and takes no more digits.
- While a number needs correcting, the measurement isn't drawn. The ruler says `whole numbers only` if
  either number has a point, and otherwise `too large: 999 paces at most` or `too large: 360° at most`
  (the paces, if both are).
- Measurements laid during the search stay off the old map, even if `z` brings them back, unless the
  same one is laid again. Taking back that second laying takes it off the old map again. `u`, `g` and
  the cursor go by the measurements on the map in view, even those outside the window.

### Guesses
- `s` and `y` act with the cursor exactly on a trace that could be a landmark in the directions, and
  `y` restores it if it's struck. `e` acts from anywhere. Each disk starts with no guesses.
- Each landmark has its own guesses, and its only remaining trace is *chosen*. One trace can be chosen
  for two, and then has both names. On a trace that could be two, the keys apply to the landmark that
  Tab last visited, or if that's neither, to the first in the directions.
- A trace that's struck for a landmark isn't lit or named as that one, but keeps its symbol and its
  close look, and the cursor still lands on it.
- A landmark's line in the field guide gains `, 2 left` or `, chosen`. After the search, `, chosen`
  becomes `, right` or `, wrong`, and `, 2 left` is dropped.
- During a search, a trace that's struck for every landmark in the directions that it could be is
  *out*. It's gray under the cursor too.
- A measurement that starts on a trace that's out, or a line that ends on one, is *put away* until
  none of its traces is out. It isn't drawn or landed on, and `u`, `g` and the ruler pass over it, but
  `r` still repeats it and `x` takes it up. The other circles keep their colors. Laying one that would
  be put away restores its out traces for every landmark.

### Crossings
- In a *round*, each `g` goes to the next nearest crossing from where it was first pressed, and after
  the last to the first again. A measurement that's still being made makes no crossings.
- Nearness is the exact distance to the rounded crossing. Ties go north first, then west. One that
  the cursor started on comes last.
- A crossing is rounded to the nearest whole pace, and a half goes away from the map's northwest
  corner. Those that round to one spot count once, and those that round off the map don't count.
- A line reaches only to its ends, and a circle's radius is its reading. Touching counts, but parallel
  lines never cross, even end to end, nor do circles with one center.

### Taking back
- A *change* is a key that laid a measurement (even an earlier one again), took any up or altered a
  guess, and `z` takes it back whole. `z` itself can't be taken back, and each disk starts with
  nothing to take back.
- A key that left everything as it was isn't a change. That includes `u` with nothing to take up, `y`
  on a chosen trace, and laying the very last measurement again, unless that restores a trace or is
  its first laying since the search.
- While a measurement is being made, `z` does nothing, but `u` and `x` are changes, even if it's then
  canceled.
- `z` takes the cursor to where it was at the change, or to the start of a measurement that was laid.
  The zoom, the map in view and Tab's place in its order stay as they are.
