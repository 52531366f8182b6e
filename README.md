# Burrow Behind Glass

This program makes a cutaway time-lapse of a shrimp digging a burrow, for an aquarium display. You
draw the ground in a text file, and mark the chambers. The shrimp chooses its tunnels, carries the
spoil outside, repairs collapses and hides when its lookout fish spots a predator. You get the
frames of a film, as PPM pictures, and a diary of what happened.

## Making a film

A drawing is called a scene, and this one is in scenes/sandbank.txt. It has water (`~`) over sand
(`.`), mud (`=`) and stone (`#`). The shrimp starts at the `@`, and digs out the two chambers that
are marked with `s` and `m`.

    // Two slashes start a comment.
    title A home in the sandbank
    chamber 2 Nursery
    predator shark at 2:00 for 0:30 from left

    ~~~~~~~~~~~~~~~~~~~~~~~~~~~~
    ~~~~~~~~~~~~~~~~~~~~~~~~~~~~
    ~~~~~~~~~~~~~~~~~~~~~~~~~~~~
    ~~~~~~~~~~~~~~~~~~~~~~~~~~~~
    ~~~~~~~~~~~~~~~~~~~~~~~~~~~~
    ~~~~~~~~~~~~~@~~~~~~~~~~~~~~
    ............................
    ............###.............
    ....ssss....................
    ====mmmm=========mmmmm======
    =================mmmmm======
    ============================

From the project's folder, build the program, and then give it the scene and a folder for the film:

    stet build
    tmp/main scenes/sandbank.txt tmp/film

It prints `8:59 The burrow is finished.` That time is on the story's clock, where each of the
shrimp's steps takes a second. In tmp/film are `frame-00001.ppm` to `frame-00360.ppm` (110 MB),
which play well at 12 frames a second, and this `diary.txt`:

    Burrow Behind Glass: the diary

       0:00  The shrimp plans a tunnel of 6 cells to chamber 2.
       0:03  It breaks ground at column 16, row 7.
       0:13  The first load is tipped on the seabed.
       0:57  It breaks through into chamber 2.
       1:40  Alarm! The lookout spots a shark. The shrimp stays inside.
       2:15  The shark passes overhead.
       2:31  The lookout gives the all-clear.
       2:51  Spoil slides back down the entrance: 3 grains.
       3:06  Repairs are done, with 3 grains carried back out.
       4:07  Chamber 2 is dug.
       4:07  The shrimp plans a tunnel of 7 cells to chamber 1.
       5:41  It breaks through into chamber 1.
       6:51  Collapse! The packed sand gives way at column 13, row 9.
       6:59  Sand falls into the burrow: 1 grain.
       7:51  Repairs are done, with 1 grain carried back out.
       8:16  Chamber 1 is dug.
       8:59  The burrow is finished.

    Grains   drawn  at the end
    sand        81          81
    mud         84          84
    stone        3           3

**A run replaces any frames and diary that were in its folder,** so read
[Warnings and limits](#warnings-and-limits) before you use a folder that you care about.

There's a larger scene in scenes/lagoon.txt, and these options change what's made:

| Option | Default | What it does |
|-|-|-|
| `--frames N` | 360 | Sets how many frames to make, from 1 to 99,999. `--frames 1` gives just the final picture. |
| `--scale N` | 16 | Sets how many pixels wide a cell is, from 1 to 256. |
| `--seed N` | 1 | Chooses the story. Another number gives another one. |
| `--screen WxH` | | Makes a show for visitors, from 400x200 to 3840x2160. It can't be given with `--scale`. |
| `--length TIME` | | Makes a show last exactly this long, such as `3:00` or `1:08:00`. It needs `--screen`. |

## Drawing a scene

| Symbol | What it stands for |
|-|-|
| `~` | Water. The top row has to be all water. |
| `.` | Loose sand, which slides unless the shrimp has packed it. |
| `=` | Firm mud, which never falls in. |
| `#` | Stone, which can't be dug. |
| `s`, `m` | Sand and mud to dig out. Marks that share a side make one chamber. |
| `@` | Where the shrimp starts, with only water above it. The entrance will be near here. |

Packed sand only stays put while it's **held**: it has to touch firm mud, stone, or the tank's floor
or side, directly or through other grains, and corners count. Otherwise it comes loose within a
second. So a sandy roof that's cut through at both ends falls in, and makes more spoil.

The `title`, `chamber` and `predator` lines are optional, and are written as in the scene above. A
scene may have one title, of 1 to 40 characters, and one name for each chamber, of 1 to 20. They may
use A to Z in either case, digits, spaces and `. , : ! - '`, and only a show uses them. Chambers are
numbered as in the diary, in the order that you meet them as you read the drawing.

A predator is a `shark`, a `grouper` or a `barracuda`, and comes from the `left` or the `right`. Its
times are on the story's clock.

## A show for visitors

A show has the same story and diary as the film, with time to read them at 12 frames a second. Each
frame is exactly the screen's size, and the tank is as large as fits above the caption.

    tmp/main scenes/lagoon.txt tmp/show --screen 1920x1080

That saves 10 GB of frames, and prints:

    51:49 The burrow is finished.
    1637 frames at scale 32, lasting 2:17.

- **Captions.** The title comes first, and then every entry of the diary, one at a time. An entry of
  over two lines becomes several captions.
- **Pace.** A caption gets 4 frames a word and 24 at least, or 60 if it's the first or the last. It
  gets more if the film spends more on that stretch, so a larger `--frames` makes a slower show.
- **Labels.** Each chamber has its number and name beside it. During the title, labels point out the
  shrimp, the lookout, and any sand, mud and stone. A ring marks a cell that the caption names.

### Fitting a slot

With `--length`, the show has exactly 12 frames for each second, and the same story and diary.

    tmp/main scenes/lagoon.txt tmp/show --screen 1920x1080 --length 3:00

That prints:

    51:49 The burrow is finished.
    2160 frames at scale 32, lasting 3:00.

It starts from the pace above, with the same `--frames`. A longer show is stretched evenly. A
shorter one takes frames from its longest captions first, but never from the time that the title or
any other caption needs to be read. So each show has a shortest length, which is 2:15 for the
lagoon.

## Warnings and limits

### Files
- The old frames are removed before the new ones are saved, so **a run that fails loses them**, as
  on a full disk.
- **Two runs at once into one folder mix their frames**, so give each its own.
- **Frames take a lot of disk:** 3 bytes for each pixel. The lagoon's film takes 480 MB, and the
  table is for the 1,637 frames of its show.

| Screen | A frame | The show |
|-|-|-|
| 640x360 | 0.7 MB | 1.1 GB |
| 1280x720 | 2.8 MB | 4.5 GB |
| 1920x1080 | 6.2 MB | 10.2 GB |
| 3840x2160 | 24.9 MB | 40.7 GB |

### Sizes and lengths
These runs are refused before the folder is touched:
- A film is refused if its tank is over 8,192 pixels wide or high, without the caption. The message
  gives the largest scale that fits, if any does.
- A show is refused if its tank fits at no scale, or if it would have over 99,999 frames. That limit
  is on the show that's saved, however long it would be without `--length`, so the longest length is
  2:18:53.
- A `--length` is refused if it's less than the show's shortest, which the message gives.

A film's caption needs a picture that's about 400 pixels wide. A narrower one cuts it off, even its
line of counts. A show's labels may overlap in a crowded scene, and there are none if the screen
leaves under 7 pixels above the caption's strip.

### Scenes
- Leave open seabed on both sides of the entrance, since the shrimp stops when every place for spoil
  would roll it back in.
- Leave five rows of water or more above the entrance, or the top of the picture may cut off the
  lookout or its alarm mark.
- **Water that's drawn under a stone or an overhang counts as burrow, and is painted dark.** The
  shrimp is "inside" there, even if the stone is in mid-water.
- **The shrimp gives up** once it has dug more grains in a row than the tank has cells, without
  making the burrow larger. That counts each grain that it digs or wriggles through outside, or in a
  cell that it had already dug. Sand may be running back in, or it may be digging in its own heap.

### Exit codes
The program exits with 1 for a mistake in the scene, and with 3 if the output can't be saved. It
exits with 2 for a wrong option, a scene that can't be read, a tank that's too large, or a show
that's too long or too short. A burrow that can't be finished still makes a film, and exits with 0.
The line that's printed and the diary say why.

## What's proved

`stet prove` shows that these hold for any scene that has been read, any seed, and every second of
its story from 0:01. They're about the story and a show's plan, and **not about how a scene is read,
or the pictures and words that are saved.** Nothing proves that a burrow gets finished, or rules out
a crash, as from an overflow.

**Grains**
- The amounts of sand, mud and stone don't change, counting what the shrimp carries.
- No stone is dug or moved.
- A load is three grains at most, and is only put down outside.

**The shrimp**
- It's always in an open cell, and moves by one cell a second at most, never diagonally.
- It only gets through a grain by wriggling, and only wriggles during a warning or while it's taking
  a load out. So it has to walk to its work.
- It never tries a move that these rules forbid.

**The warning**
- The lookout's warning is on from 20 seconds before each predator arrives until it has gone.
- A shrimp that's in the burrow stays there while the warning is on. One that's outside may not get
  back in time.
- Each predator gets exactly one alarm entry, in the first second of its own warning (0:01 at the
  earliest), if the story lasts until then. It tells truly whether the shrimp was in the burrow as
  that second began. Alarms that share a second are in the script's order.

**What counts as the burrow**
- At the start, the outside is the water above the first solid cell of each column, and all the rest
  is burrow. None of the outside ever becomes burrow.
- A cell of the burrow can only become outside if the open water is just above it. That never
  happens to a cell with a stone, firm mud or the shrimp in it.
- When sand slides, a hollow that it leaves in the seabed becomes outside. So does an open cell that
  had lost its roof and a wall.

**The diary**
- Unless the program crashes, every story ends, with a last entry that says how. The proof doesn't
  say how soon.
- When it says "finished", the shrimp carries nothing, and every chamber is clear. So is every cell
  that it has dug or wriggled into, unless that's now outside. It could walk to each chamber, and to
  the top of the tank.
- It breaks ground once at most.
- It never says twice running that the shrimp turns to one chamber, "which needs no new tunnel".
  Nor does it say that the shrimp "keeps to its route" if that second already has a "plans again".
- An entry for a fall gives the number of different grains that slid into the cells that the shrimp
  had dug. It says spoil exactly when the first came from outside, and the shrimp had tipped them
  all before they fell.
- Grains that slide in after a fall has been told only go uncounted while there's still something to
  clear or to carry out, give or take a second.

**A show's plan**
- After the title, the captions have every line of every entry that they're made from, in order, two
  at most at a time.
- Whatever the `--length`, each caption gets at least 4 frames a word, and never under 24. The first
  and the last get at least 60.
- With `--length`, the show has exactly 12 frames for each second. A length is only refused as too
  short if it's less than the captions need.
- The clock never runs backward. A caption starts at its own second, and stops short of the next
  caption's, unless they share a second.
- The tank is at the largest scale that fits above the caption's strip, up to 256.

**Refusals**
- A film is refused for its size exactly when its tank is over 8,192 pixels wide or high.
- No show has over 99,999 frames.
- A film or a show that's refused makes, changes and removes no file or folder.

The compiler also checks that running the story, drawing the frames and writing the diary use no
clock and no fresh random numbers. That check leaves out the planning of a show.

That a label is whole in the frame, and above the strip, is checked each time that one is drawn.

## What's only tested

`stet test --scripts` tries these on chosen and generated scenes. None of them is proved.

**The command**
- The scene and the options are read as this page says, and each failure has its message and its
  exit code.
- A show that isn't too long is accepted, if it fits the screen and has time for its captions.
- The saved frames and diary.txt have the whole story, and the same scene, options and seed give the
  same files.

**The sand**
- Sand slides whenever it can, and goes where it should. Walls collapse, and are repaired.
- Packed sand that isn't held comes loose within a second, and whenever the sand is at rest, every
  grain is held. A slow model checks each second of the lagoon's and of generated stories.

**The shrimp**
- Its routes are the cheapest, by comparison with a slow search.
- It walks a long way around rather than wriggle. In the lagoon, it wriggles less than once for each
  hundred steps.
- On generated ground with room for the spoil, every chamber that stones don't wall in gets dug.
- With room elsewhere, nothing that it tips ends up in a dug chamber that it has already had to turn
  back to. Each grain is followed in a hundred scenes with open pits.
- It gets inside before the lagoon's predators are overhead. In another scene it may be too far
  away, and the diary then says so.

**The diary**
- Each entry has the right words. Ground is broken at the burrow's first cell, and a predator's
  passing and the all-clear get their entries.
- It tells of each chamber that the shrimp turns from or tunnels to. A turn or a "keeps to its
  route" that isn't a repeat is written.
- It only says "The way is blocked" of a shrimp that's shut in.
- Each fall gets an entry when it ends. Those entries and their times agree with a slow model that
  follows every grain.
- It gives the true reason when the shrimp can't finish. "No room" is checked against every cell of
  the tank, and giving up against a count of its digging.

**The pictures**
- Each saved frame of a film shows the ground, the grain counts and the news of the time on its
  clock. One scene's frames are read back, cell by cell and letter by letter. The last is the
  story's end.
- The shrimp holds as many grains as the caption says that it's carrying. They're counted in every
  frame of one show.
- A film's caption ends with the latest entry, and has only whole ones. It's still cut off if one
  entry is too long for the picture.
- A frame shows the predators that the script names.
- With five rows of water above the entrance, the top of the picture never cuts off the lookout, and
  a frame has the whole alarm mark exactly when the warning is on. Forty scenes with rocks of any
  height are checked in every second.
- The lookout changes sides at the right edge, so the sides of a tank of six columns or more cut off
  neither it nor its alarm mark.

**A show**
- Its plan is made from the story's whole diary. Each entry is wrapped into lines that keep all of
  its words, and each caption has its entry's second.
- Its captions are as long as a slow model says, which checks the counting of words and any frames
  beyond the least. Their frames skip every wait.
- Each saved frame has its planned caption and time, so the frames give every entry whole, in order
  and for long enough. Two scenes' captions are read back letter by letter. For one, each frame has
  the counts of the time on its clock, and away from its labels and ring it's compared with a film's
  picture of that time, pixel by pixel.
- With `--length`, the diary is the same and the planned number of frames is saved. A shortened
  show's captions are read back, and a stretched show's pictures.
- Labels are whole and beside what they name, and neither they nor the ring hide the shrimp. The
  lagoon's don't overlap at 640x360, 1280x720 or 1920x1080, in any second of five seeds' stories.
