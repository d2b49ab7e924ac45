# Notes

## Open questions
- Should every landmark's name cover lines when it has no clear room? The ticket says that one "is
  left out only if no place remains". For now that's read as being about the names that a look-alike
  displaces, and those that already went over lines. The wider reading would put more names over the
  lines of most maps at 80 by 24.
- Are two cells enough between a name and a look-alike? They meet the ticket's rule, but after losing
  season 216's first disk, the steel barn's row reads `schoolhouse  ■`, under the true barn.
- Should a line's second comma be refused? It goes back to the paces, so someone who writes 22.5° as
  `22,5` and types `m97,22,5` gets 975 paces at 22°. The ticket makes only a circle's comma a point.

## Rules that must always hold
1. The directions never lie. Each was true on the old map, within the precision that it states.
2. I can always work it out from what I can see. Some spot fits the traces on the modern map, and a
   probe at any spot that fits them finds the disk, whichever look-alikes I took for the landmarks.
3. A distance is the same at every zoom, and zooming never moves my cursor or my measurements.
4. I get three probes for each disk, no more and no fewer, and one that is in reach finds it.
5. A find shows me the old map. While I am still searching, nothing gives away it or the disk, beyond
   what my own probes told me.
6. No measurement is laid from a number other than the one that I typed.
7. Every season keeps its valleys, directions and disks.
8. A guess never loses a measurement. Each returns exactly as I laid it, in its place in the order.
9. Guessing costs no probe, and until the search ends a right guess is treated exactly like a wrong
   one.
10. `g` lands within one pace of both measurements, on the same spot at every zoom.
11. Taking back a change leaves my measurements, their order and my guesses exactly as they were
    before it.
12. A landmark's name is never beside the wrong look-alike, and the scale bar always fits the map
    that's drawn.
13. Once a search ends, nothing changes my guesses or their verdicts.
14. `u` takes up no measurement that isn't on the map in view.

## Other rules
- Each disk has a valley of its own, so that a find can reveal the whole old map.
- After three misses the player is shown the disk and the traces of its landmarks, but not the old map.
- SPEC.md's "one small area" is one probe's reach, 10 paces.
- A miss within 25 paces of the disk makes the detector murmur. A farther one says nothing. What
  it said stays on the screen until the next command other than a zoom.
- A hole that murmured is drawn as `*`, and any other as `×` (the find's too), on both maps. The help
  explains them. Probing a hole again adds `The detector murmured.` or `The detector was silent.`
- Each kind of trace appears three times. Timber landmarks leave none, and the notebook says so.
- A close look at a trace may confirm it, rule it out or say nothing. Later disks say nothing more
  often, and no disk depends on a close look.
- Precision is ±2 paces (±3 from 120 paces up), ±3° for a compass point, ±1° for a sighting, ±2
  paces for "in line between", and 10 paces for "beside".
- The lines that could be a route in the directions are drawn over the other routes, on either map
  and at every zoom. Symbols, measurements and the names that go over lines may cover them. At the
  closest zoom, one is drawn within 12 paces of the disk.
- During a search, off a trace, the row under the map begins with the nearest trace within 35 paces
  (before rounding), as in `barn: 10 paces away`. The lines within 20 paces follow, as far as it has
  room: those that could be a route in the directions and then the others, each group nearest first.
  After a search it gives only the lines, nearest first. With nothing to say, it says `open country`.
- The cursor starts in the middle of the map, or on a trace if one is within 40 paces of there.
- When the cursor steps into a cell that shows a symbol, it lands exactly there: on a trace, an old
  landmark, a line's end, a hole or the disk. Of several ends or holes, it takes the latest.
- Laying a line takes the cursor to its end, if that's on the map. A line that's given only a
  bearing is 250 paces long, or as long as the cursor has stretched it. README.md says how near
  a typed line comes to its bearing.
- The reading of a line that ends off the map ends with `, ends off the map`, while it's being made
  and once it's laid or repeated.
- Each comma switches between a line's paces and its bearing. In a circle it counts as a point, and
  shows as a comma. Backspace takes back the last digit, point or comma, and only that.
- A point shows as typed, with up to three digits after it, and a second in that number does nothing.
  While either number has one, the ruler says `whole numbers only`, even if a number is also too large,
  and the measurement isn't drawn and can't be laid. With no measurement being made, `.` is ignored.
- A whole number over 999 paces or 360° shows as typed, and takes no more digits. The ruler then says
  `too large: 999 paces at most` or `too large: 360° at most` (the paces, if both are). That
  measurement isn't drawn and can't be laid until it's corrected. Esc cancels it.
- `p` does nothing while a measurement is being made. Repeating the last one, or taking the other
  tool, drops it.
- A name on the map is whole, or is left out if it has no room. The cursor's brackets give way to it.
- Once a search ends, the disk and each of its landmarks that has a symbol in the window are named,
  on either map. With no clear room these names cover lines, but never a symbol or each other. One
  is left out only if no place remains next to its symbol, in that row or the one above or below.
- A name is *beside* a symbol in its row, with one cell or none between them. A landmark's name, with
  or without `?`, is never beside another symbol like its own. On the old map that includes a tree,
  for the great oak. Nor is a plain name, such as `barn`, beside a barn that bears a landmark's name.
  This holds for each map, but not along the moving edge while one peels back from the other.
- Any landmark's name whose only clear room is beside a look-alike goes over lines if need be, as the
  answer's do. A plain name never does.
- Where symbols share a cell, the disk is on top, then a trace or an old landmark, then a probe's
  hole, and last a line's end.
- When a search ends, the map zooms out and the cursor goes to the disk.
- Measurements laid after a find show on both maps, and the cursor lands on their ends on both. Those
  laid during the search stay off the old map, unless the same one is laid again.
- `u` takes up the last measurement on the map in view, even if it's outside the window. With none, it
  isn't a change. While one map peels back, the one in view is the one that's coming. `x` takes up
  everything, on either map.
- After any search, laying a measurement replaces the closing message with the ruler's reading. The
  message comes back if all those laid since the search are taken up.
- After any search, Tab visits only the directions' true landmarks, in their order, starting from the
  first (Shift-Tab from the last). On the modern map it skips those that left no trace. Switching
  maps keeps its place in the order.
- After the report, Enter starts the season with the next number.
- Nothing is saved. Quitting asks first, except from the report, and prints the season's tally.

### Guesses
- With the cursor exactly on a trace that could be a landmark in the directions, `s` strikes it out
  for that landmark or restores it, and `y` restores it and strikes out the others. `e` erases all
  guesses from anywhere. None of them acts while a measurement is being made or after the search, and
  each disk starts with no guesses.
- A landmark's only remaining trace is *chosen*, and `s` there just says `It has to be one of them.`
- Each landmark has its own guesses, so one trace can be chosen for two, and then has both names. On
  a trace that could be two, the keys apply to the landmark that Tab last visited, or if that's
  neither, to the first in the directions.
- Tab and Shift-Tab skip a trace that's struck for the landmark in turn. It isn't lit or named as that
  landmark, but keeps its symbol and its close look, and the cursor still lands on it.
- A landmark's line in the field guide gains `, 2 left` or `, chosen`. After the search, `, chosen`
  becomes `, right` or `, wrong`, and `, 2 left` is dropped.
- The trace that Tab last visited, unless struck, and each chosen one are lit, and are named as in
  `schoolhouse?`. These names go over lines if need be, as the answer's do.
- A trace that's struck for every landmark in the directions that it could be is *out*. It's drawn
  gray, under the cursor too.
- A measurement that starts on a trace that's out, or a line that ends on one, is *put away* until
  none of its traces is out. It isn't drawn or landed on, and `u`, `g` and the ruler pass over it. The
  other circles keep their colors.
- `r` repeats the last measurement even if it's put away, and `x` takes up everything. Laying one that
  would be put away restores its out traces for every landmark.
- After the search no trace is out, so everything returns, and measuring changes no guess.

### Crossings
- `g` goes to the nearest crossing of two laid measurements that show on the map in view. Pressed
  again with only zooms between, it goes to the next nearest from where it was first pressed, and so
  round again. Any other command ends the round, even one that has nothing to do.
- Nearness is the exact distance to the rounded crossing. Ties go north first, then west. One that
  the cursor started on comes last.
- While a measurement is being made, `g` stretches it as Tab does. That one makes no crossings.
- A crossing is rounded to the nearest whole pace, and a half goes away from the map's northwest
  corner. Those that round to one spot count once, and those that round off the map don't count.
- A line reaches only to its ends, and a circle's radius is its reading. Touching counts, but parallel
  lines never cross, even end to end, nor do circles with one center.
- With no crossing, the cursor stays and the game says `No measurements cross on the map.` That and
  `It has to be one of them.` take the place of the ruler or the closing message, until the next
  command other than a zoom.

### Taking back
- A *change* is a key that laid a measurement (even an earlier one again), took any up or altered a
  guess. `z` takes back the last one, whole, and each further `z` the one before. `z` itself can't be
  taken back, and each disk starts with nothing to take back.
- `z` passes over a probe during a search, and stops at the search's end. After that, only changes
  made since can be taken back.
- A key that left everything as it was isn't a change. That includes `y` on a chosen trace, and laying
  the very last measurement again, unless that restores a trace or is its first laying since the search.
- `u` and `x` are changes even while a measurement is being made, and even if that's then canceled.
- `z` takes the cursor to where it was at the change, or to the start of a measurement that was laid.
  The zoom, the map in view and Tab's place in its order stay as they are.
- A measurement from the search that `z` brings back stays off the old map. Taking back its second
  laying, after a find, takes it off the old map again.
- With nothing to take back, the cursor stays and the game says `Nothing to take back.`, in the same
  way as `No measurements cross on the map.`
- `z` does nothing while a measurement is being made. Like any command with nothing to do, it still
  ends a round of `g` and clears the last message.
