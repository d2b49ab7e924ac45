# The Old Survey Mark

A map game for the terminal. Directions written a century ago say that a brass disk lies 97 paces
east of the schoolhouse, beside the railway. The school is now one of three barns, and the railway
is a curved line of hedges. Work out what was what, lay measuring lines and circles, and probe.

You have three probes for each disk, and one within 10 paces finds it. A find peels back the new map
to show the old one. A season is five disks, each in a new valley and harder than the last.

## Playing

    stet build
    tmp/main        # a random season
    tmp/main 0      # season 0, which is the same every time

It needs a terminal of at least 80 by 24 with braille characters, and looks best in full color.

To find the first disk of season 0, press Tab, which takes you to a barn with a row of low coat
pegs. Type `m97,90` and Enter to walk 97 paces east, and press `p`.

| Key | What it does |
|-|-|
| arrows or `hjkl` | Move the cursor. With Shift, pan the map |
| `+` `-` | Zoom |
| Tab, Shift-Tab | Visit the traces that could be a landmark, and look at each closely |
| `m`, `c` | Start a line or a circle at the cursor. Move, or type the paces (and for a line `,` and a bearing), and then press Enter. Esc cancels |
| `r` | Repeat the last measurement from the cursor |
| `u`, `x` | Take up the last measurement, or all of them |
| `p` | Probe |
| `o` | After a find, switch between the old map and the new |
| `n` | After a search, go on to the next disk |
| `?`, `q` | Help, quit |

A typed line ends on a whole pace, less than a pace from the exact spot, and the ruler reads the line
as it lies. Its length is always what you typed, and so is its bearing if it's over 80 paces long.
From 27 to 80 paces the bearing may read 1° off (`m46,130` reads 131°), and a shorter line's may read
more. For a sighting, type only the bearing (`m,130`), which makes a long line.

## What's proved
- A search has three probes. It's lost only after three misses, and won exactly when a probe lands
  within 10 paces of the disk. A second probe at the same spot is free.
- The search gives out the old map only after a find, and the disk's place only once it's over.
- A distance is the true one to the nearest pace. Zooming and resizing change only the view, and
  never the cursor or a measurement.

## What's checked as each disk is set
These are checked for every disk, on every pace of the map. It's proved that no disk can be played
without passing, and that during a search a probe at any spot which fits the directions finds it.
- Each direction was true on the old map, within its precision.
- The directions whose landmarks left traces still fit the disk on the modern map. They fit nowhere
  more than 10 paces from it, whichever look-alikes you take for the landmarks.

## What's only tested
- That those checks mean what the printed directions and the field guide say. The tests read the
  directions' words and redo the geometry separately.
- That every season has five disks which pass, and that a close look at a trace never misleads.
- Bearings, the keys, and all that's drawn, including the ruler's reading and the size of its lines
  and circles at each zoom.
