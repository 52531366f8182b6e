# Burrow Behind Glass

Makes a cutaway time-lapse of a shrimp digging a burrow, for an aquarium display. You draw the
ground and mark the chambers. The shrimp chooses its tunnels, carries the spoil outside, repairs
collapses and hides when its lookout fish spots a predator.

    stet build
    tmp/main scenes/lagoon.txt tmp/film

That saves `frame-00001.ppm` to `frame-00360.ppm` (480 MB) and `diary.txt` in tmp/film, **in place
of any frames and diary that were there**. They play well at 12 frames a second.

| Option | Default | |
|-|-|-|
| `--frames N` | 360 | How many frames to make. `--frames 1` gives just the final picture. |
| `--scale N` | 16 | How many pixels wide a cell is. Captions need a picture about 400 wide. |
| `--screen WxH` | | Makes a show for visitors, from 400x200 to 3840x2160. Not with `--scale`. |
| `--length TIME` | | Makes a show last exactly this long, such as `3:00` or `1:08:00`. Needs `--screen`. |
| `--seed N` | 1 | Another number gives another story. |

The tank can be **8,192 pixels wide and high at most**, without the caption. A larger one is refused
before the folder is touched, and the message gives the largest scale that fits, if any does.

It exits with 1 for a mistake in the scene, 2 for a wrong option, a scene that can't be read, a
tank that's too large or a show that's too long or too short, and 3 if the output can't be saved. A
burrow that can't be finished still makes a film, and exits with 0. The line that's printed and the
diary say why.

## A show for visitors

    tmp/main scenes/lagoon.txt tmp/show --screen 1920x1080
    51:49 The burrow is finished.
    1637 frames at scale 32, lasting 2:17.

A show has the same story and diary as the film, with time to read them at 12 frames a second. Each
frame is exactly the screen's size, and the tank is as large as fits above the caption.

- **Captions.** The title comes first, and then every entry of the diary, one at a time. An entry of
  over two lines becomes several captions.
- **Pace.** A caption gets 4 frames a word and 24 at least, or 60 if it's the first or the last. It
  gets more if the film spends more on that stretch, so a larger `--frames` makes a slower show.
- **Labels.** Each chamber has its number and name beside it. During the title, labels point out the
  shrimp, the lookout, and any sand, mud and stone. A ring marks a cell that the caption names.
  Labels may overlap in a crowded scene, and there are none with under 7 pixels above the strip.

**A show takes a lot of disk:** 3 bytes for each pixel of each frame. For the lagoon's 1,637:

| Screen | A frame | The show |
|-|-|-|
| 640x360 | 0.7 MB | 1.1 GB |
| 1280x720 | 2.8 MB | 4.5 GB |
| 1920x1080 | 6.2 MB | 10.2 GB |
| 3840x2160 | 24.9 MB | 40.7 GB |

A show is refused before the folder is touched if its tank fits at no scale, or if it would have
over 99,999 frames.

### Fitting a slot

    tmp/main scenes/lagoon.txt tmp/show --screen 1920x1080 --length 3:00
    51:49 The burrow is finished.
    2160 frames at scale 32, lasting 3:00.

With `--length`, the show has exactly 12 frames for each second, and the same story and diary. It
starts from the pace above, with the same `--frames`. A longer show is stretched evenly. A shorter
one takes frames from its longest captions first, but **never from the time that a caption needs to
be read**.

So each show has a shortest length, which is 2:15 for the lagoon. Anything less is refused before
the folder is touched, and the message gives the shortest. The longest is 2:18:53, since the limit
of 99,999 frames is on the show that's saved, however long it would be without `--length`.

## Drawing a scene

    // Two slashes start a comment.
    title Life under the lagoon
    chamber 2 Nursery
    predator shark at 2:00 for 0:30 from left

    ~~~~~~~~~~~~~~~~~~~~~~~~~~~~
    ~~~~~~~~~~~~~~~~~~~~~~~~~~~~
    ~~~~~~~~~~~~~~~~~~~~~~~~~~~~
    ~~~~~~~~~~~~~~~~~~~~~~~~~~~~
    ~~~~~~~~~~~~~~~~~~~~~~~~~~~~
    ~~~~~~~~~~~~~@~~~~~~~~~~~~~~
    ............................
    ............###.............
    ....ssss....................
    ====mmmm=========mmmmm======
    =================mmmmm======
    ============================

| Symbol | |
|-|-|
| `~` | Water. The top row has to be all water. |
| `.` | Loose sand, which slides unless the shrimp has packed it. |
| `=` | Firm mud, which never falls in. |
| `#` | Stone, which can't be dug. |
| `s`, `m` | Sand and mud to dig out. Marks that share a side make one chamber. |
| `@` | Where the shrimp starts, with only water above it. The entrance will be near here. |

A scene may have one title, of 1 to 40 characters, and one name for each chamber, of 1 to 20. They
may use A to Z in either case, digits, spaces and `. , : ! - '`, and only a show uses them. Chambers
are numbered as in the diary, in the order that you meet them as you read the drawing.

A predator is a `shark`, a `grouper` or a `barracuda`, and comes from the `left` or the `right`. Its
times are on the story's clock, where each step takes a second. Leave open seabed on both sides of
the entrance, since the shrimp stops when every place for spoil would roll it back in. Leave five
rows of water or more above it, or the top of the picture may cut off the lookout's alarm mark.

**Water that's drawn under a stone or an overhang counts as burrow, and is painted dark.** The shrimp
is "inside" there, even if the stone is in mid-water.

## What's proved
For any scene that has been read, any seed, and every second of its story from 0:01:

**Grains**
- The amounts of sand, mud and stone don't change, counting what the shrimp carries.
- No stone is dug or moved.
- A load is three grains at most, and is only put down outside.

**The shrimp**
- It's in an open cell, and has moved by one cell at most, never diagonally.
- It only gets through a grain by wriggling, and only wriggles during a warning or while it's taking
  a load out. So it has to walk to its work. That it walks around when it can is only tested.
- It never plans a move that the rules forbid, or a step to a cell that isn't next to it.

**The warning**
- If the shrimp was in the burrow and the lookout's warning is on, it's still in the burrow. The
  warning is on from 20 seconds before each predator arrives until it has gone.
- Each predator gets exactly one alarm entry, in the first second of its own warning (0:01 at the
  earliest), if the story lasts until then. It records whether the shrimp was in the burrow as that
  second began. Alarms that share a second are in the script's order. The entries for a passing and
  the all-clear are only tested.
- At the start, the outside is exactly the water above the seabed, and the rest is burrow. None of
  the outside ever becomes burrow.
- A cell of the burrow only becomes outside as the sand slides, and only if it has open water of the
  outside just above it, and holds no stone, firm mud or shrimp. When sand slides, a hollow that it
  leaves in the seabed does become outside, and so does an open cell that had lost its roof and a
  wall. That sand slides whenever it can is only tested.

**The diary**
- Every story ends, with a last entry that says how. The proof doesn't say how soon.
- When it says "finished", the shrimp carries nothing, every chamber is clear, and so is every cell
  that it has dug or wriggled into and that's still part of the burrow. Open cells lead from the
  shrimp to each chamber, and to the top of the tank.
- It breaks ground once at most. That it does so at the burrow's first cell is only tested.
- No two grains have the same id, each id follows its grain, and a grain counts as tipped only once
  the shrimp has put it down outside.
- A fall's number is the number of different grains that slid into dug cells during it. It's called
  spoil if, and only if, its first grain came from outside and each had been tipped before it fell.
  When a fall ends is only tested.
- After a fall, more grains only go uncounted while there's something left to clear or to carry out,
  give or take a second.

**A show's plan** (that the saved frames follow it is only tested)
- After the title, its captions have every line of every entry, in order, two at most at a time.
  Wrapping an entry into lines, and giving a caption its entry's second, are only tested.
- Each caption has 4 frames a word and 24 at least, or 60 if it's the first or the last, whatever
  the `--length`. Counting the words, and the frames that it gets from the film, are only tested.
- With `--length`, it has exactly 12 frames for each second. A length is only refused as too short
  if it's less than the captions need. Reading the time, and which captions gain or lose the frames,
  are only tested.
- A caption's first frame is at its own second, and the rest never reach a later caption's second.
  The clock never runs backward, and the story is run to exactly each frame's time.
- It has 99,999 frames at most. Its scale is the largest that fits above the strip, up to 256, and
  there's none only if no scale fits.
- The dark plate that a label is written on is whole within the area for labels. That this lies in
  the frame and above the strip is checked each time that a label is drawn.

A film's size check refuses exactly the tanks that are over 8,192 pixels wide or high, and no file
or folder is made, changed or removed for one, or for a show that's refused. The messages and exit
codes are only tested.

The compiler also checks that the film, the show and the diary read no clock and no fresh random
numbers.

The proofs don't cover reading the scene, the diary's words or what the pictures show. They don't
say that a burrow ever gets finished. Nor do they rule out a panic for another reason than a bad
move, such as an overflow, which is checked at run time. A panic would count as an end.

## What's only tested
- Reading the scene, where sand slides to, collapses and repairs, and the diary's words.
- Each saved frame of a film shows the ground, the grain counts and the news of the time on its
  clock. One scene's frames are read back, cell by cell and letter by letter. The last is the
  story's end.
- The diary's entries for falls, and their times, agree with a slow model that follows every grain.
- Routes are the cheapest, by comparison with a slow search.
- The shrimp walks a long way around rather than wriggle. In the lagoon, it wriggles less than once
  for each hundred steps.
- On generated ground with room for the spoil, every chamber that stones don't wall in gets dug.
- The reason that the diary gives when the shrimp can't finish. "No room" is checked against every
  cell of the tank.
- The diary tells of each chamber that the shrimp turns from or tunnels to, and only says "The way
  is blocked" of a shrimp that's shut in.
- A film's caption ends with the latest entry, and has only whole ones. It's still cut off if one
  entry is too long for the picture.
- A show's saved frames give every entry whole, in order and for long enough. Two scenes' captions
  are read back letter by letter. For one, each frame has the counts of the time on its clock, and
  away from its labels and ring it's compared with a film's picture of that time, pixel by pixel.
- With `--length`, the diary is the same and the planned number of frames is saved. A shortened
  show's captions are read back, and a stretched show's pictures.
- A show's captions are as long as a slow model says, and their frames skip every wait.
- Labels are whole and beside what they name, and neither they nor the ring hide the shrimp. The
  lagoon's don't overlap at 640x360, 1280x720 or 1920x1080, in any second of five seeds' stories.
- A frame shows the predators that the script names, and has the alarm mark exactly when the warning
  is on, given enough water above the entrance to hold it.
- The lookout changes sides at the right edge, so the sides of a tank of six columns or more cut off
  neither it nor its alarm mark.
- The shrimp gets inside before the lagoon's predators are overhead. In another scene it may be too
  far away, and the diary then says so.
- The same scene, options and seed give the same files.
