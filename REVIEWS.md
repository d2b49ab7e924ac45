# Reviews

## 2027-01-08, at 978c969

### What I tried
- I played the built game on terminals from 1 by 1 to 700 by 260: whole seasons, the largest season
  number, resizing, oddly typed numbers, and `u` and `z` before and after a search's end.
- Some 60,000 random keys caused no panic. For a quarter of them I also checked that the screen was
  up to date, and only bug 1 showed.
- I read the directions of 15,000 disks (seasons 0 to 2999) with separate geometry. All were true on
  the old map, and those with traces fit the modern one. I also searched the first 1,500 for a spot
  that fits but is out of a probe's reach, and found none. The slowest disk took 0.6 s to set.

### Bugs, worst first
Each starts season 0, at 80 by 24 unless it says otherwise.

1. **The scale bar gives the wrong distance after a resize, and when a new season starts.**
   - Input: enlarge the terminal to 200 by 60, and press nothing. Or start at 200 by 60, type
     `hhphhphhpn` five times, and press Enter on the report.
   - Right: `50 paces`, since the map is then drawn at 5 paces to a column. SPEC.md asks for the
     same ground distance at every zoom.
   - Seen: `140 paces` after the resize, and `160 paces` in the new season, so the map reads about
     three times too large. It stays so until the next key. At 80 by 24 a new season also says
     `160 paces`, for 140.

2. **A number with a decimal point is laid ten times too large.**
   - Input: Tab, `m97,22.5`, Enter. Or Tab, `c12.5`, Enter. Or Tab, `m97.0,90`, Enter.
   - Right: lay the number that was typed, or lay nothing. NOTES.md's rule 6 is "No measurement is
     laid from a number other than the one that I typed."
   - Seen: it lays `line: 97 paces at 225°`, almost the opposite way, `circle: radius 125 paces`, and
     `line: 970 paces at 90°`. The ruler shows those numbers as they're typed, with no warning.

3. **On the old map, `u` takes up measurements that don't show.**
   - Input: Tab, `c30`, Enter, `c50`, Enter, `m97,90`, Enter, `p`. Once the old map is in view, with
     no measurement on it, type `uuu` and then `o`.
   - Right: the modern map still has all three. README.md says that `u` takes up "the last
     measurement that shows".
   - Seen: `uuu` changes nothing on the screen, and all three are gone from the modern map. `zzz`
     brings them back.

### For the owner to decide
- **Is a gap in the railway's hedges "beside the railway"?** In season 722, Tab three times, `m68,180`
  and Enter follow the directions from the wrong barn to the middle of a gap, where the railway
  plainly ran. A probe there misses. The check for "one small area" counts only the hedges that are
  drawn. 6 of 3,000 first disks have such a spot, among them those of seasons 598 and 2540.
- **Should `q`, `y` end the season?** `q` is next to Tab, and Tab, `y` is how you choose a trace. That
  one slip quits and confirms it, and nothing is saved. After a find, `n` for `m` also leaves the old
  map for good.
- **Should `z` change the marks after a search?** (NOTES.md asks this too.) In season 0, Tab, `y`, `e`,
  Tab, `y`, `hhphhphhp` ends with `barn, wrong`, and `zz` turns that into `barn, right`.
- **Should `z` say that it passed over a probe?** After Tab, `c30`, Enter, `j` and a stray `p`, `z`
  takes the circle away, and the probe stays spent.
- **Should a stray comma join two numbers?** As NOTES.md allows, `c40,9` lays a circle of 409 paces,
  and `m40,90,5` a line of 405.
- **Should a trace hide a murmur?** In season 0, Tab, `m120,90`, Enter, `p` murmurs, but no `*` shows
  on the whole map, since a ruin shares its cell.
- **Should the right circles always cross?** In season 1492, type `hhphhphhpn`, Tab twice, `c34`, Enter,
  Tab three times, `c45`, Enter. Those are the true landmarks and the stated distances, yet `g` says
  `No measurements cross on the map.` They miss by less than their precision. Of 1,483 second disks
  with two distances, that one and season 2285's do this.

## 2027-01-08, a second review, at b56ef2b
No code has changed since the review above, so its three bugs are still open.

### What I tried
- I drew 5,000 disks (seasons 0 to 999) at 80 by 24 in a scratch copy, with traces chosen, after a loss
  and after a find, and read the names on them. Four lost maps leave out a name that has no room, as
  NOTES.md allows. The disk never hid one of its landmarks.
- For the 3,003 of them that are found by crossing measurements, I worked out where the right ones
  cross. Three have no crossing, as in the last question above. The rest have one in a probe's reach.
- I ran the built game in 256 colors, 16 and none. I tried other terminals' keys, Esc with a key close
  behind it, panning, Ctrl-Z and `fg`, signals, pipes and bad arguments. Nothing panicked. With 300
  circles on the map, a key takes a tenth of a second at most.

### Bugs, worst first
Each was seen in the built game, in season 0 at 80 by 24 unless it says otherwise.

1. **The map puts a landmark's name on the wrong look-alike.**
   - Input: in season 216, `hhphhphhp`, which loses the search.
   - Right: the barn with the coat pegs is named `schoolhouse`. NOTES.md says that the disk's
     landmarks are named once a search ends, and the game says that the map now shows them.
   - Seen: the two names read as swapped. The upper `■` here is the true schoolhouse, and the lower
     is the steel barn. On the map, only their colors say otherwise.

                ■ barn
         schoolhouse ■

   - Seasons 392, 544 and 687 also put `schoolhouse` beside the wrong barn. About 1 lost map in 100
     has a landmark's name beside a look-alike in this way.
   - It happens during a search too. In season 335, Tab, `y` shows `schoolhouse? ■` on a barn that
     was just struck out, and nothing beside the chosen one in the row above.

2. **Backspace is ignored on a terminal that sends it as Ctrl-H, so the erased digit is laid.**
   - Input: with `TERM=vt100` and `stty erase ^H`, type Tab, `m977`, Backspace (byte 8), `,90`, Enter.
     Ctrl-H does the same on any other terminal.
   - Right: `line: 97 paces at 90°`, as with byte 127. README.md says that Backspace takes back a digit.
   - Seen: it lays `line: 977 paces at 90°`. A number that's too large can't be corrected either, only
     canceled.

3. **Near the sheet's edge, the first presses of a pan don't move the map.**
   - Input: at 200 by 60, Tab three times, `+`, and then Shift-Left (or `H`) five times.
   - Right: the map slides at each press, since its western part is out of view. README.md says "With
     Shift, pan the map".
   - Seen: the map stays still, and only the cursor moves. It starts to slide at the sixth press. At
     80 by 24, the same keys lose one press.

4. **The same circle can be laid twice, and then `u` or `z` seems to do nothing.**
   - Input: Tab, `c28`, Enter, `cll`, Enter, and then `u` or `z`. Both layings have the same center,
     and read `circle: radius 28 paces`.
   - Right: the circle is gone, as it is when the second is stretched north, with `ck` for `cll`.
     NOTES.md says that laying the very last measurement again isn't a change.
   - Seen: the circle and its reading stay. It takes a second `u` to remove them.

### For the owner to decide
- **Should a line as long as a circle's radius touch it?** Tab, `c50`, Enter, `m50,30`, Enter, `g` says
  `No measurements cross on the map.`, though with `m50,90` they touch. The line's end is rounded to
  just inside the circle, for 128 of the 360 bearings.
- **Should a struck trace show without color?** With `NO_COLOR=1`, after Tab, `s`, `kk` all three barns
  have the same bold `■`. README.md warns only about the traces that are lit.
- **Should quitting recall a finished season?** After Enter on the report, `q`, `y` prints only
  `Season 1: you found 0 of 0 disks.`, and the season that was played can't be seen again.
