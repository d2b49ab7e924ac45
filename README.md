# The Old Survey Mark

A map game for the terminal. Directions written a century ago say that a brass disk lies 97 paces
east of the schoolhouse, beside the railway. The school is now one of three barns, and the railway
is a curved line of hedges. Work out what was what, lay measuring lines and circles, and probe.

You have three probes for each disk, and one within 10 paces finds it. A find peels back the new map
to show the old one. A season is five disks, each in a new valley and harder than the last.

## Playing

    stet build
    tmp/main        # a random season
    tmp/main 0      # season 0, which is the same every time

It needs a terminal of at least 80 by 24 with braille characters, and looks best in full color. With
fewer than 256 colors, a trace that's lit up looks like any other.

To find the first disk of season 0, press Tab, which takes you to a barn with a row of low coat
pegs. Type `m97,90` and Enter to walk 97 paces east, and press `p`.

| Key | What it does |
|-|-|
| arrows or `hjkl` | Move the cursor, which lands exactly on any symbol that it steps onto. With Shift, pan the map |
| `+` `-` | Zoom |
| Tab, Shift-Tab | Visit the traces that could be a landmark, and look at each closely. After a search, visit the true landmarks |
| `s`, `y` | On a trace: strike it out for that landmark (or restore it), or choose it and strike out the others |
| `e` | Erase all guesses |
| `m`, `c` | Start a line or a circle at the cursor. Move, or type the paces (and for a line `,` and a bearing), and then press Enter. Backspace takes back a digit or a comma, and Esc cancels |
| `r` | Repeat the last measurement from the cursor |
| `u`, `x` | Take up the last measurement that shows, or all of them |
| `z` | Take back your last change to the measurements or guesses. Press it again for the one before |
| `g` | Go to the nearest crossing of two measurements. Press it again for the next nearest |
| `p` | Probe. The hole is `*` if the detector murmured, which means that the disk is within 25 paces, and otherwise `×` |
| `o` | After a find, switch between the old map and the new. What you measure after the find shows on both |
| `n` | After a search, go on to the next disk |
| `?`, `q` | Help, quit |

Tab skips a trace that you've struck, and the field guide counts what's left. One that's struck for
every landmark that it could be turns gray, and its measurements are put away until you restore it
or measure from it again. When the search ends they all return, and the field guide marks each of
your choices right or wrong.

`z` can take back every change that you've made on this disk, even after the search, and takes the
cursor to where you made it, or to a measurement's start. It passes over probes, which are never
given back, and does nothing while you're measuring.

A typed line ends on a whole pace, less than a pace from the exact spot, and the ruler reads the line
as it lies. Its length is always what you typed, and so is its bearing if it's over 80 paces long.
From 27 to 80 paces the bearing may read 1° off (`m46,130` reads 131°), and a shorter line's may be
further off. For a sighting, type only the bearing (`m,130`), which makes a long line. A number
over 999 paces or 360° has to be corrected before the measurement can be laid.

## What's proved
These cover the game's state and every command that the keys can give it. They don't rule out a
panic.
- A search has three probes, each at the cursor. It's lost only after three misses, and won exactly
  when a probe lands within 10 paces of the disk. A second probe at the same spot is free. A miss
  murmurs exactly when it's within 25 paces. The search remembers just those probes as murmurs, and
  the detector gives the same answer at an old hole.
- Only a probe changes a search, and of the map's keys only `p` asks for one. A search can't be
  skipped or restarted, and goes on the season's record as it ended. A new season waits for the end
  of the fifth.
- The search gives out the old map only after a find, and the disk's place only once it's over.
  They are that disk's own, and the landmarks that come with them are just those that its directions
  name.
- During a search, two disks with the same modern map and directions can't be told apart, except by
  what a probe finds or hears. The map's symbols, names and colors, what the notebook is written
  from, the rows under the map, and where each command takes the cursor are all the same. This stops
  short of the code that lays those out on the terminal, the title bar and the dialogs. Nor does it
  say that the modern map holds no hint, since a close look at a trace is meant to give one. Guesses
  are among those commands, so a right one is treated just like a wrong one.
- A guess spends no probe, and changes no measurement or their order. With no guesses, or once the
  search is over, none is put away. `u` leaves those that are, and one that has just been laid never
  is. Just which ones a guess puts away is only tested.
- Every landmark keeps at least one of its traces. Striking or choosing a trace for one landmark
  changes no guess about another. You can't guess while you measure, only `z` changes a guess after
  the search, and the next disk starts with none.
- `z` puts your measurements, their order and your guesses back exactly as they were before the last
  command that changed them, and the change before that is then next. It passes over every other
  command, even a probe that ended the search. It keeps the zoom, the map in view and Tab's place.
  While you're measuring, or with nothing to take back, it leaves the cursor, measurements and
  guesses alone. The next disk starts with nothing to take back. Where `z` takes the cursor is only
  tested.
- `g` takes the cursor to the same spot at every zoom and window size. Finding the crossings is only
  tested.
- A distance is the true one to the nearest pace, and a repeated measurement keeps its length and
  bearing. The zoom keys and resizing change nothing in the game but the view, and neither the
  ruler's reading nor what's said to be under the cursor depends on the view.
- A measurement that's being made can't be laid while its paces are over 999 or its bearing is over
  360. Otherwise, if paces were typed, it's exactly that long, and laying it adds no other. Reading
  those numbers from the keys is only tested.
- No two kinds of trace share a symbol, and in full color no two kinds of line share a color.

The compiler also keeps the drawing code from setting a disk again from its seed, from calling the
search's own probe, and from starting a new game itself (package.stet).

## What's checked as each disk is set
It's proved that no disk can be played without passing these, and that during a search a probe at
any spot which fits the directions finds it.
- Each direction was true on the old map, within its precision.
- The directions whose landmarks left traces fit the disk on the modern map, within the same
  precision.
- They fit nowhere on the map more than 10 paces from it, whichever look-alikes you take for the
  landmarks, even with a pace and a degree to spare.
- If the disk lies beside a route, a line that could be that route passes by it, clear of the other
  routes. It may be a look-alike, such as a field's hedge that crosses a gap in the railway's.

## What's only tested
- That those checks mean what the printed directions and the field guide say. The tests read the
  directions' words and redo the geometry separately.
- That every season has five disks which pass, and that a close look at a trace never misleads.
- That what the directions depend on can be seen. The tests find each landmark's trace on the
  screen by the field guide's symbol, and each route's line by its color. No other route hides it
  at any zoom, though a name that goes over lines may cover some of it.
- That the cursor lands exactly on a symbol that it steps onto or starts on, so that a line between
  two symbols is as long at every zoom, and that no probe or measurement hides a trace.
- That whole screens, with their colors, are the same for two disks with the same clues. This uses
  one such pair, and random keys and window sizes.
- That a find draws the old map, with only the measurements laid since. That the disk's symbol shows
  when a search ends, that it and its landmarks are named where there's room, and that no name hides
  a symbol or is overwritten.
- That the guessing keys, Tab, the measuring keys and `z` work together as a plain model of them does,
  and that the field guide, the gray and lit traces and their names follow the guesses.
- That measurements from the search stay off the old map when `z` brings them back after a find.
- That `g` visits every crossing in order, and lands within a pace of both measurements. The tests
  work the crossings out another way, for thousands of small pairs and for random ones of any size.
- That digits, commas and Backspace leave just the numbers that you typed.
- Bearings, including the limits above for every line that can be typed.
- The other keys, and the rest of what's drawn, including the wording of the messages, the ruler's
  reading, the row under the map, the holes' symbols, the scale bar, and the size of lines and circles at each zoom.
