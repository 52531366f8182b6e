# Burrow Behind Glass

Makes a cutaway time-lapse of a shrimp digging a burrow, for an aquarium display. You draw the
ground and mark the chambers. The shrimp chooses its tunnels, carries the spoil outside, repairs
collapses and hides when its lookout fish spots a predator.

    stet build
    tmp/main scenes/lagoon.txt tmp/film

That saves `frame-00001.ppm` to `frame-00360.ppm` (480 MB) and `diary.txt` in tmp/film, **in place
of any frames and diary that were there**. They play well at 12 frames a second.

| Option | Default | |
|-|-|-|
| `--frames N` | 360 | How many frames to make. `--frames 1` gives just the final picture. |
| `--scale N` | 16 | How many pixels wide a cell is. Captions need a picture about 400 wide. |
| `--seed N` | 1 | Another number gives another story. |

It exits with 1 for a mistake in the scene, 2 for a wrong option or a scene that can't be read, and
3 if the output can't be saved. A burrow that can't be finished still makes a film, and exits with 0.
The line that's printed and the diary say why.

## Drawing a scene

    // Two slashes start a comment.
    predator shark at 2:00 for 0:30 from left

    ~~~~~~~~~~~~~~~~~~~~~~~~~~~~
    ~~~~~~~~~~~~~~~~~~~~~~~~~~~~
    ~~~~~~~~~~~~~~~~~~~~~~~~~~~~
    ~~~~~~~~~~~~~~~~~~~~~~~~~~~~
    ~~~~~~~~~~~~~~~~~~~~~~~~~~~~
    ~~~~~~~~~~~~~@~~~~~~~~~~~~~~
    ............................
    ............###.............
    ....ssss....................
    ====mmmm=========mmmmm======
    =================mmmmm======
    ============================

| Symbol | |
|-|-|
| `~` | Water. The top row has to be all water. |
| `.` | Loose sand, which slides unless the shrimp has packed it. |
| `=` | Firm mud, which never falls in. |
| `#` | Stone, which can't be dug. |
| `s`, `m` | Sand and mud to dig out. Marks that share a side make one chamber. |
| `@` | Where the shrimp starts, with only water above it. The entrance will be near here. |

A predator is a `shark`, a `grouper` or a `barracuda`, and comes from the `left` or the `right`. Its
times are on the story's clock, where each step takes a second. Leave open seabed on both sides of
the entrance, since the shrimp stops when every place for spoil would roll it back in.

## What's proved
For any tank, and every second of its story:
- The amounts of sand, mud and stone don't change, counting what the shrimp carries.
- No stone is dug or moved.
- The shrimp is in an open cell, and has moved by one cell at most, never diagonally.
- If the shrimp was in the burrow and the lookout's warning is on, it's still in the burrow. The
  warning is on from 20 seconds before each predator arrives until it has gone.

The proofs don't rule out a panic, or say that anything gets dug. Which cells count as the burrow is
only tested.

## What's only tested
- Reading the scene, the sliding of sand, collapses and repairs, the diary's words and the pictures.
- The diary counts each grain of a fall once, and only calls a fall spoil if the shrimp had tipped
  all of it outside. The entries are compared with a slow model that follows every grain.
- Routes are the cheapest, by comparison with a slow search.
- On generated ground with room for the spoil, every chamber that stones don't wall in gets dug.
  When the diary says "finished", the chambers and tunnels are clear and the shrimp carries nothing.
- The shrimp gets inside before the lagoon's predators are overhead. In another scene it may be too
  far away, and the diary then says so.
- The same scene, options and seed give the same files.

Each move that the shrimp plans is checked as it's made, and one that the rules forbid would stop
the program.
