# Burrow Behind Glass

Makes a cutaway time-lapse of a shrimp digging a burrow, for an aquarium display. You draw the
ground and mark the chambers. The shrimp chooses its tunnels, carries the spoil outside, repairs
collapses and hides when its lookout fish spots a predator.

    stet build
    tmp/main scenes/lagoon.txt tmp/film

That saves `frame-00001.ppm` to `frame-00360.ppm` (480 MB) and `diary.txt` in tmp/film, **in place
of any frames and diary that were there**. They play well at 12 frames a second.

The old frames are removed before the new ones are saved, so **a run that fails loses them**, as on
a full disk. **Two runs at once into one folder mix their frames**, so give each its own.

| Option | Default | |
|-|-|-|
| `--frames N` | 360 | How many frames to make. `--frames 1` gives just the final picture. |
| `--scale N` | 16 | How many pixels wide a cell is. Captions need a picture about 400 wide. |
| `--screen WxH` | | Makes a show for visitors, from 400x200 to 3840x2160. Not with `--scale`. |
| `--length TIME` | | Makes a show last exactly this long, such as `3:00` or `1:08:00`. Needs `--screen`. |
| `--seed N` | 1 | Another number gives another story. |

The tank can be **8,192 pixels wide and high at most**, without the caption. A larger one is refused
before the folder is touched, and the message gives the largest scale that fits, if any does.

It exits with 1 for a mistake in the scene, 2 for a wrong option, a scene that can't be read, a
tank that's too large or a show that's too long or too short, and 3 if the output can't be saved. A
burrow that can't be finished still makes a film, and exits with 0. The line that's printed and the
diary say why.

**The shrimp gives up** once it has dug more grains in a row than the tank has cells, without making
the burrow larger. That counts each grain that it digs or wriggles through outside, or in a cell
that it had already dug. Sand may be running back in, or it may be digging in its own heap.

## A show for visitors

    tmp/main scenes/lagoon.txt tmp/show --screen 1920x1080
    51:49 The burrow is finished.
    1637 frames at scale 32, lasting 2:17.

A show has the same story and diary as the film, with time to read them at 12 frames a second. Each
frame is exactly the screen's size, and the tank is as large as fits above the caption.

- **Captions.** The title comes first, and then every entry of the diary, one at a time. An entry of
  over two lines becomes several captions.
- **Pace.** A caption gets 4 frames a word and 24 at least, or 60 if it's the first or the last. It
  gets more if the film spends more on that stretch, so a larger `--frames` makes a slower show.
- **Labels.** Each chamber has its number and name beside it. During the title, labels point out the
  shrimp, the lookout, and any sand, mud and stone. A ring marks a cell that the caption names.
  Labels may overlap in a crowded scene, and there are none with under 7 pixels above the strip.

**A show takes a lot of disk:** 3 bytes for each pixel of each frame. For the lagoon's 1,637:

| Screen | A frame | The show |
|-|-|-|
| 640x360 | 0.7 MB | 1.1 GB |
| 1280x720 | 2.8 MB | 4.5 GB |
| 1920x1080 | 6.2 MB | 10.2 GB |
| 3840x2160 | 24.9 MB | 40.7 GB |

A show is refused before the folder is touched if its tank fits at no scale, or if it would have
over 99,999 frames.

### Fitting a slot

    tmp/main scenes/lagoon.txt tmp/show --screen 1920x1080 --length 3:00
    51:49 The burrow is finished.
    2160 frames at scale 32, lasting 3:00.

With `--length`, the show has exactly 12 frames for each second, and the same story and diary. It
starts from the pace above, with the same `--frames`. A longer show is stretched evenly. A shorter
one takes frames from its longest captions first, but **never from the time that a caption needs to
be read**.

So each show has a shortest length, which is 2:15 for the lagoon. Anything less is refused before
the folder is touched, and the message gives the shortest. The longest is 2:18:53, since the limit
of 99,999 frames is on the show that's saved, however long it would be without `--length`.

## Drawing a scene

    // Two slashes start a comment.
    title Life under the lagoon
    chamber 2 Nursery
    predator shark at 2:00 for 0:30 from left

    ~~~~~~~~~~~~~~~~~~~~~~~~~~~~
    ~~~~~~~~~~~~~~~~~~~~~~~~~~~~
    ~~~~~~~~~~~~~~~~~~~~~~~~~~~~
    ~~~~~~~~~~~~~~~~~~~~~~~~~~~~
    ~~~~~~~~~~~~~~~~~~~~~~~~~~~~
    ~~~~~~~~~~~~~@~~~~~~~~~~~~~~
    ............................
    ............###.............
    ....ssss....................
    ====mmmm=========mmmmm======
    =================mmmmm======
    ============================

| Symbol | |
|-|-|
| `~` | Water. The top row has to be all water. |
| `.` | Loose sand, which slides unless the shrimp has packed it. |
| `=` | Firm mud, which never falls in. |
| `#` | Stone, which can't be dug. |
| `s`, `m` | Sand and mud to dig out. Marks that share a side make one chamber. |
| `@` | Where the shrimp starts, with only water above it. The entrance will be near here. |

Packed sand only stays put while it's **held**: it has to touch firm mud, stone, or the tank's floor
or side, directly or through other grains, and corners count. Otherwise it comes loose within a
second. So a sandy roof that's cut through at both ends falls in, and makes more spoil.

A scene may have one title, of 1 to 40 characters, and one name for each chamber, of 1 to 20. They
may use A to Z in either case, digits, spaces and `. , : ! - '`, and only a show uses them. Chambers
are numbered as in the diary, in the order that you meet them as you read the drawing.

A predator is a `shark`, a `grouper` or a `barracuda`, and comes from the `left` or the `right`. Its
times are on the story's clock, where each step takes a second. Leave open seabed on both sides of
the entrance, since the shrimp stops when every place for spoil would roll it back in. Leave five
rows of water or more above it, or the top of the picture may cut off the lookout or its mark.

**Water that's drawn under a stone or an overhang counts as burrow, and is painted dark.** The shrimp
is "inside" there, even if the stone is in mid-water.

## What's proved
These hold for any scene that has been read, any seed, and every second of its story from 0:01.

They're about the story and a show's plan. **Reading the scene and the options is only tested, and
so is what gets saved:** the pictures, the diary's words, and that the frames and diary.txt have the
whole story. Nothing proves that a burrow gets finished, or rules out a crash, as from an overflow.

**Grains**
- The amounts of sand, mud and stone don't change, counting what the shrimp carries.
- No stone is dug or moved.
- A load is three grains at most, and is only put down outside.

**The shrimp**
- It's always in an open cell, and moves by one cell a second at most, never diagonally.
- It only gets through a grain by wriggling, and only wriggles during a warning or while it's taking
  a load out. So it has to walk to its work. That it walks around when it can is only tested.
- It never tries a move that these rules forbid.

**The warning**
- The lookout's warning is on from 20 seconds before each predator arrives until it has gone.
- A shrimp that's in the burrow stays there while the warning is on. One that's outside may not get
  back in time.
- Each predator gets exactly one alarm entry, in the first second of its own warning (0:01 at the
  earliest), if the story lasts until then. It tells truly whether the shrimp was in the burrow as
  that second began. Alarms that share a second are in the script's order. The entries for a passing
  and the all-clear are only tested.

**What counts as the burrow**
- At the start, the outside is the water above the first solid cell of each column, and all the rest
  is burrow. None of the outside ever becomes burrow.
- A cell of the burrow can only become outside if the open water is just above it. That never
  happens to a cell with a stone, firm mud or the shrimp in it.
- When sand slides, a hollow that it leaves in the seabed becomes outside. So does an open cell that
  had lost its roof and a wall. That sand slides whenever it can is only tested.

**The diary**
- Unless the program crashes, every story ends, with a last entry that says how. The proof doesn't
  say how soon.
- When it says "finished", the shrimp carries nothing, and every chamber is clear. So is every cell
  that it has dug or wriggled into, unless that's now outside. It could walk to each chamber, and to
  the top of the tank. The reasons that it gives for not finishing are only tested.
- It breaks ground once at most. That it does so at the burrow's first cell is only tested.
- It never says twice running that the shrimp turns to one chamber, "which needs no new tunnel".
  Nor does it say that the shrimp "keeps to its route" if that second already has a "plans again".
  That those sentences are written at other times is only tested.
- An entry for a fall gives the number of different grains that slid into the cells that the shrimp
  had dug. It says spoil exactly when the first came from outside, and the shrimp had tipped them
  all before they fell. When a fall ends, and that each fall gets an entry, are only tested.
- Grains that slide in after a fall has been told only go uncounted while there's still something to
  clear or to carry out, give or take a second.

**A show's plan**

That the plan is made from this story's whole diary, and that each saved frame has its planned
caption and time, are only tested.
- After the title, the captions have every line of every entry, in order, two at most at a time.
  Wrapping an entry into lines, and giving a caption its entry's second, are only tested.
- Whatever the `--length`, each caption gets at least 4 frames a word, and never under 24. The first
  and the last get at least 60. Counting the words, and any frames beyond those, are only tested.
- With `--length`, the show has exactly 12 frames for each second. A length is only refused as too
  short if it's less than the captions need.
- The clock never runs backward. A caption starts at its own second, and stops short of the next
  caption's, unless they share a second.
- The tank is at the largest scale that fits above the caption's strip, up to 256.

**Refusals**
- A film is refused for its size exactly when its tank is over 8,192 pixels wide or high.
- No show has over 99,999 frames. That every other show is accepted, if it fits the screen and has
  time for its captions, is only tested.
- A film or a show that's refused makes, changes and removes no file or folder. The messages and
  exit codes are only tested.

The compiler also checks that running the story, drawing the frames and writing the diary use no
clock and no fresh random numbers. That check leaves out the planning of a show.

That a label is whole in the frame, and above the strip, is checked each time that one is drawn.

## What's only tested
- Reading the scene, where sand slides to, collapses and repairs, and the diary's words.
- Packed sand that isn't held comes loose within a second, and whenever the sand is at rest, every
  grain is held. A slow model checks each second of the lagoon's and of generated stories.
- Each saved frame of a film shows the ground, the grain counts and the news of the time on its
  clock. One scene's frames are read back, cell by cell and letter by letter. The last is the
  story's end.
- The diary's entries for falls, and their times, agree with a slow model that follows every grain.
- Routes are the cheapest, by comparison with a slow search.
- The shrimp walks a long way around rather than wriggle. In the lagoon, it wriggles less than once
  for each hundred steps.
- On generated ground with room for the spoil, every chamber that stones don't wall in gets dug.
- With room elsewhere, nothing that the shrimp tips ends up in a dug chamber that it has already had
  to turn back to. Each grain is followed in a hundred scenes with open pits.
- The reason that the diary gives when the shrimp can't finish. "No room" is checked against every
  cell of the tank, and giving up against a count of its digging.
- The diary tells of each chamber that the shrimp turns from or tunnels to, and only says "The way
  is blocked" of a shrimp that's shut in.
- A film's caption ends with the latest entry, and has only whole ones. It's still cut off if one
  entry is too long for the picture.
- A show's saved frames give every entry whole, in order and for long enough. Two scenes' captions
  are read back letter by letter. For one, each frame has the counts of the time on its clock, and
  away from its labels and ring it's compared with a film's picture of that time, pixel by pixel.
- With `--length`, the diary is the same and the planned number of frames is saved. A shortened
  show's captions are read back, and a stretched show's pictures.
- A show's captions are as long as a slow model says, and their frames skip every wait.
- Labels are whole and beside what they name, and neither they nor the ring hide the shrimp. The
  lagoon's don't overlap at 640x360, 1280x720 or 1920x1080, in any second of five seeds' stories.
- A frame shows the predators that the script names.
- With five rows of water above the entrance, the top of the picture never cuts off the lookout, and
  a frame has the whole alarm mark exactly when the warning is on. Forty scenes with rocks of any
  height are checked in every second.
- The lookout changes sides at the right edge, so the sides of a tank of six columns or more cut off
  neither it nor its alarm mark.
- The shrimp gets inside before the lagoon's predators are overhead. In another scene it may be too
  far away, and the diary then says so.
- The same scene, options and seed give the same files.
