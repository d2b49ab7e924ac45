# Notes

## Open questions
None.

## Rules that must always hold
1. The directions never lie. Each was true on the old map, within the precision that it states.
2. I can always work it out from what I can see. Some spot fits the traces on the modern map, and a
   probe at any spot that fits them finds the disk, whichever look-alikes I took for the landmarks.
3. A distance is the same at every zoom, and zooming never moves my cursor or my measurements.
4. I get three probes for each disk, no more and no fewer, and one that is in reach finds it.
5. A find shows me the old map. While I am still searching, nothing gives away it or the disk, beyond
   what my own probes told me.
6. No measurement is laid from a number other than the one that I typed.
7. Every season keeps its valleys, directions and disks.

## Other rules
- Each disk has a valley of its own, so that a find can reveal the whole old map.
- After three misses the player is shown the disk and the traces of its landmarks, but not the old map.
- SPEC.md's "one small area" is one probe's reach, 10 paces.
- A miss within 25 paces of the disk makes the detector murmur. A farther one says nothing. What
  it said stays on the screen until the next command other than a zoom.
- A hole that murmured is drawn as `*`, and any other as `×` (the find's too), on both maps. The help
  explains them. Probing a hole again adds `The detector murmured.` or `The detector was silent.`
- Each kind of trace appears three times. Timber landmarks leave none, and the notebook says so.
- A close look at a trace may confirm it, rule it out or say nothing. Later disks say nothing more
  often, and no disk depends on a close look.
- Precision is ±2 paces (±3 from 120 paces up), ±3° for a compass point, ±1° for a sighting, ±2
  paces for "in line between", and 10 paces for "beside".
- The lines that could be a route in the directions are drawn over the other routes, on either map
  and at every zoom. Symbols and measurements may cover them. At the closest zoom, one is drawn
  within 12 paces of the disk.
- During a search, off a trace, the row under the map begins with the nearest trace within 35 paces
  (before rounding), as in `barn: 10 paces away`. The lines within 20 paces follow, as far as it has
  room: those that could be a route in the directions and then the others, each group nearest first.
  After a search it gives only the lines, nearest first. With nothing to say, it says `open country`.
- The cursor starts in the middle of the map, or on a trace if one is within 40 paces of there.
- When the cursor steps into a cell that shows a symbol, it lands exactly there: on a trace, an old
  landmark, a line's end, a hole or the disk. Of several ends or holes, it takes the latest.
- Laying a line takes the cursor to its end, if that's on the map. A line that's given only a
  bearing is 250 paces long, or as long as the cursor has stretched it. README.md says how near
  a typed line comes to its bearing.
- The reading of a line that ends off the map ends with `, ends off the map`, while it's being made
  and once it's laid or repeated.
- Each comma switches between a line's paces and its bearing, and does nothing in a circle. Backspace
  takes back the last digit or comma, and only that.
- A number over 999 paces or 360° shows as typed, and takes no more digits. The ruler then says
  `too large: 999 paces at most` or `too large: 360° at most` (the paces, if both are). That
  measurement isn't drawn and can't be laid until it's corrected. Esc cancels it.
- `p` does nothing while a measurement is being made. Repeating the last one, or taking the other
  tool, drops it.
- A name on the map is whole, or is left out if it has no room. The cursor's brackets give way to it.
- Once a search ends, the disk and each of its landmarks that has a symbol in the window are named,
  on either map. With no clear room these names cover lines, but never a symbol or each other. One
  is left out only if it can't fit even so, in its symbol's row or the one above or below.
- Where symbols share a cell, the disk is on top, then a trace or an old landmark, then a probe's
  hole, and last a line's end.
- When a search ends, the map zooms out and the cursor goes to the disk.
- Measurements laid after a find show on both maps, and the cursor lands on their ends on both. Those
  laid during the search stay off the old map, unless the same one is laid again.
- After any search, laying a measurement replaces the closing message with the ruler's reading. The
  message comes back if all those laid since the search are taken up.
- After the report, Enter starts the season with the next number.
- Nothing is saved. Quitting asks first, except from the report, and prints the season's tally.
