# Notes

## Open questions
- SPEC.md doesn't say whether disks share a map. Each disk has a valley of its own here, so that a
  find can reveal the whole old map without giving the next disk away.
- It doesn't say what a player sees after three misses. Here she is shown where the disk lay, but
  not the old map, which is the reward for a find.
- It doesn't say how small "one small area" is. Here it is one probe's reach, 10 paces.

## Rules that must always hold
1. The directions never lie. Each was true on the old map, within the precision that it states.
2. I can always work it out from what I can see. Some spot fits the traces on the modern map, and a
   probe at any spot that fits them finds the disk, whichever look-alikes I took for the landmarks.
3. A distance is the same at every zoom, and zooming never moves my cursor or my measurements.
4. I get three probes for each disk, no more and no fewer, and one that is in reach finds it.
5. A find shows me the old map, and nothing shows me it or the disk while I am still searching.
