# Reviews

## 2027-01-08, at 978c969

### What I tried
- I played the built game on terminals from 1 by 1 to 700 by 260: whole seasons, the largest season
  number, resizing, oddly typed numbers, and `u` and `z` before and after a search's end.
- Some 60,000 random keys caused no panic. For a quarter of them I also checked that the screen was
  up to date, and only bug 1 showed.
- I read the directions of 15,000 disks (seasons 0 to 2999) with separate geometry. All were true on
  the old map, and those with traces fit the modern one. I also searched the first 1,500 for a spot
  that fits but is out of a probe's reach, and found none. The slowest disk took 0.6 s to set.

### Bugs, worst first
Each starts season 0, at 80 by 24 unless it says otherwise.

1. **The scale bar gives the wrong distance after a resize, and when a new season starts.**
   - Input: enlarge the terminal to 200 by 60, and press nothing. Or start at 200 by 60, type
     `hhphhphhpn` five times, and press Enter on the report.
   - Right: `50 paces`, since the map is then drawn at 5 paces to a column. SPEC.md asks for the
     same ground distance at every zoom.
   - Seen: `140 paces` after the resize, and `160 paces` in the new season, so the map reads about
     three times too large. It stays so until the next key. At 80 by 24 a new season also says
     `160 paces`, for 140.

2. **A number with a decimal point is laid ten times too large.**
   - Input: Tab, `m97,22.5`, Enter. Or Tab, `c12.5`, Enter. Or Tab, `m97.0,90`, Enter.
   - Right: lay the number that was typed, or lay nothing. NOTES.md's rule 6 is "No measurement is
     laid from a number other than the one that I typed."
   - Seen: it lays `line: 97 paces at 225°`, almost the opposite way, `circle: radius 125 paces`, and
     `line: 970 paces at 90°`. The ruler shows those numbers as they're typed, with no warning.

3. **On the old map, `u` takes up measurements that don't show.**
   - Input: Tab, `c30`, Enter, `c50`, Enter, `m97,90`, Enter, `p`. Once the old map is in view, with
     no measurement on it, type `uuu` and then `o`.
   - Right: the modern map still has all three. README.md says that `u` takes up "the last
     measurement that shows".
   - Seen: `uuu` changes nothing on the screen, and all three are gone from the modern map. `zzz`
     brings them back.

### For the owner to decide
- **Is a gap in the railway's hedges "beside the railway"?** In season 722, Tab three times, `m68,180`
  and Enter follow the directions from the wrong barn to the middle of a gap, where the railway
  plainly ran. A probe there misses. The check for "one small area" counts only the hedges that are
  drawn. 6 of 3,000 first disks have such a spot, among them those of seasons 598 and 2540.
- **Should `q`, `y` end the season?** `q` is next to Tab, and Tab, `y` is how you choose a trace. That
  one slip quits and confirms it, and nothing is saved. After a find, `n` for `m` also leaves the old
  map for good.
- **Should `z` change the marks after a search?** (NOTES.md asks this too.) In season 0, Tab, `y`, `e`,
  Tab, `y`, `hhphhphhp` ends with `barn, wrong`, and `zz` turns that into `barn, right`.
- **Should `z` say that it passed over a probe?** After Tab, `c30`, Enter, `j` and a stray `p`, `z`
  takes the circle away, and the probe stays spent.
- **Should a stray comma join two numbers?** As NOTES.md allows, `c40,9` lays a circle of 409 paces,
  and `m40,90,5` a line of 405.
- **Should a trace hide a murmur?** In season 0, Tab, `m120,90`, Enter, `p` murmurs, but no `*` shows
  on the whole map, since a ruin shares its cell.
- **Should the right circles always cross?** In season 1492, type `hhphhphhpn`, Tab twice, `c34`, Enter,
  Tab three times, `c45`, Enter. Those are the true landmarks and the stated distances, yet `g` says
  `No measurements cross on the map.` They miss by less than their precision. Of 1,483 second disks
  with two distances, that one and season 2285's do this.
