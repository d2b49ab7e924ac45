# The Old Survey Mark

A map game for the terminal. Directions written a century ago say that a brass disk lies 97 paces
east of the schoolhouse, beside the railway. The school is now one of three barns, and the railway
is a curved line of hedges. Work out what was what, lay measuring lines and circles, and probe.

You have three probes for each disk, and one within 10 paces finds it. A find peels back the new map
to show the old one. A season is five disks, each in a new valley and harder than the last.

## Playing

    stet build
    tmp/main        # a random season
    tmp/main 0      # season 0, which is the same every time

It needs a terminal of at least 80 by 24 with braille characters, and looks best in full color. With
fewer than 256 colors, a trace that's lit up looks like any other.

To find the first disk of season 0, press Tab, which takes you to a barn with a row of low coat
pegs. Type `m97,90` and Enter to walk 97 paces east, and press `p`.

| Key | What it does |
|-|-|
| arrows or `hjkl` | Move the cursor, which lands exactly on any symbol that it steps onto. With Shift, pan the map |
| `+` `-` | Zoom |
| Tab, Shift-Tab | Visit the traces that could be a landmark, and look at each closely. After a search, visit the true landmarks |
| `s`, `y` | On a trace: strike it out for that landmark (or restore it), or choose it and strike out the others |
| `e` | Erase all guesses |
| `m`, `c` | Start a line or a circle at the cursor. Move, or type the paces (and for a line `,` and a bearing), and then press Enter. Backspace (or Ctrl-H) takes back a digit, a point or a comma, and Esc cancels |
| `r` | Repeat the last measurement from the cursor |
| `u`, `x` | Take up the last measurement that shows on the map in view, or all of them on both maps |
| `z` | Take back your last change to the measurements or guesses. Press it again for the one before |
| `g` | Go to the nearest crossing of two measurements. Press it again for the next nearest |
| `p` | Probe. The hole is `*` if the detector murmured, which means that the disk is within 25 paces, and otherwise `×` |
| `o` | After a find, switch between the old map and the new. What you measure after the find shows on both |
| `n` | After a search, go on to the next disk |
| `?`, `q` | Help, quit |

Tab skips a trace that you've struck, and the field guide counts what's left. One that's struck for
every landmark that it could be turns gray, and its measurements are put away until you restore it
or measure from it again. When the search ends they all return, and the field guide marks each of
your choices right or wrong.

`z` can take back every change that you've made in a search, and takes the cursor to where you made
it, or to a measurement's start. It passes over probes, which are never given back, and does nothing
while you're measuring. Once the search ends, it takes back only what you've changed since.

A typed line ends on a whole pace, less than a pace from the exact spot, and the ruler reads the line
as it lies. Its length is always what you typed, and so is its bearing if it's over 80 paces long.
From 27 to 80 paces the bearing may read 1° off (`m46,130` reads 131°), and a shorter line's may be
further off. For a sighting, type only the bearing (`m,130`), which makes a long line. A number
over 999 paces or 360°, or one with a decimal point, has to be corrected before the measurement can be
laid. In a circle, a comma counts as a point.

## What's proved
The proofs are about the game's state and its commands. They don't rule out a panic. Which key gives
which command is proved for `p`, the zoom keys, digits, the point, the comma, Backspace and Ctrl-H, and
only tested for the others.

The search:
- A search has three probes, each at the cursor. It's lost only after three misses, and won exactly
  when a probe lands within 10 paces of the disk.
- A miss murmurs exactly when it's within 25 paces, and the game remembers which ones did. Probing a
  hole again is free, and gives the same answer.
- Only a probe changes a search. A search can't be skipped or restarted, and goes on the season's
  record as it ended. A new season waits for the end of the fifth.
- You're given a disk's old map only after a find. You're given its place, and the true landmarks
  that its directions name, only once the search is over.

Keeping the disk hidden:
- During a search, two disks with the same modern map and directions can't be told apart, except by
  what a probe finds or hears. The map, the rows under it, the facts in the notebook and the cursor's
  moves are all the same. So a right guess is treated just like a wrong one.
- That leaves out the screen's layout, the title bar and the dialogs. It also leaves out hints in the
  modern map itself: a close look at a trace is meant to give one, and it's only tested that Tab's
  order gives none.

Guesses and taking back:
- A guess spends no probe, and changes no measurement or their order. With no guesses, or once the
  search is over, no measurement is put away. Which ones a guess puts away is only tested.
- Every landmark keeps at least one of its traces. You can't guess while you measure, and nothing
  changes a guess after the search. That the field guide marks each one correctly is only tested.
- `z` puts your measurements, their order and your guesses back exactly as they were before your last
  change. The next `z` takes back the change before that. It passes over commands that changed
  nothing, and probes that didn't end the search. That `y` on a chosen trace changes nothing is only
  tested.
- The end of a search keeps your measurements and guesses, and leaves nothing to take back.
- `z` keeps the zoom, the map in view and Tab's place. While you're measuring, or with nothing to take
  back, it leaves the cursor, measurements and guesses alone. Where it otherwise takes the cursor is
  only tested.
- The next disk starts with no guesses, and nothing to take back.

The map:
- A distance is the true one, to the nearest pace.
- Zooming and resizing change nothing but the view. The ruler's reading, the row under the map and
  the spot that `g` goes to are the same in every view. Finding the crossings is only tested, as are
  the scale bar and the size at which things are drawn.
- On the modern map, no two kinds of trace share a symbol, and in full color no two kinds of line
  share a color.

Each of these actions is proved by itself. It's only tested that its key does just that, and to the
right trace or measurement.
- Laying a measurement is refused while a number has a point, its paces are over 999 or its bearing
  is over 360. Otherwise, if paces were typed, it's exactly that long, and no other is added. Reading
  those numbers from the keys is only tested.
- Repeating a measurement keeps its length and bearing.
- A measurement that has just been laid isn't put away.
- Taking up the last measurement takes the last of those that belong on the map in view, and no other.
  It never takes one that's put away, and with none to take it changes nothing. That the map draws
  just those is only tested.
- Striking or choosing a trace for one landmark changes no guess about another.

The compiler also keeps the drawing code from setting a disk again from its seed, from calling the
search's own probe, and from starting a new game itself (package.stet).

## What's checked as each disk is set
It's proved that no disk can be played without passing these, and that during a search a probe at
any spot which fits the directions on the modern map finds it. There, "beside" a route means beside
a line that's drawn, so the middle of a gap in the railway's hedges may not count.
- Each direction was true on the old map, within its precision.
- The directions whose landmarks left traces fit the disk on the modern map, within the same
  precision.
- They fit nowhere on the map more than 10 paces from it, whichever look-alikes you take for the
  landmarks, even with a pace and a degree to spare.
- If the disk lies beside a route, a line that could be that route passes by it, clear of the other
  routes. It may be a look-alike, such as a field's hedge that crosses a gap in the railway's.

## What's only tested
- That those checks mean what the printed directions and the field guide say. The tests read the
  directions' words and redo the geometry separately.
- That every season has five disks which pass, and that a close look at a trace never misleads.
- That what the directions depend on can be seen. The tests find each landmark's trace on the
  screen by the field guide's symbol, and each route's line by its color. No other route hides it
  at any zoom, though a name that goes over lines may cover some of it.
- That the cursor lands exactly on a symbol that it steps onto or starts on, so that a line between
  two symbols is as long at every zoom, and that no probe or measurement hides a trace.
- That whole screens, with their colors, are the same for two disks with the same clues. This uses
  one such pair, and random keys and window sizes.
- That a find draws the old map, with only the measurements laid since. That the disk's symbol shows
  when a search ends, that it and its landmarks are named where there's room, and that no name hides
  a symbol or is overwritten.
- That a landmark's name is never beside one of its look-alikes, nor a look-alike's name beside a
  named landmark. The tests read both maps, in random seasons and in specially crowded valleys.
- That the scale bar fits the map, and the whole screen is up to date, straight after any key or resize.
- That the guessing keys, Tab, the measuring keys and `z` work together as a plain model of them does,
  and that the field guide, the gray and lit traces and their names follow the guesses.
- That measurements from the search stay off the old map when `z` brings them back after a find.
- That `g` visits every crossing in order, and lands within a pace of both measurements. The tests
  work the crossings out another way, for thousands of small pairs and for random ones of any size.
- That digits, points, commas and Backspace leave just the numbers that you typed.
- Bearings, including the limits above for every line that can be typed.
- The other keys, and the rest of what's drawn, including the wording of the messages, the ruler's
  reading, the row under the map, the holes' symbols, the scale bar, and the size of lines and circles at each zoom.
